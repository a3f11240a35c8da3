// Checks that a handler never uses the heap, another level's journal or a level's stock in the
// middle of a call's work on them.
part of rig

// The rig doesn't take the allocator's word for whether a call is under way. It notes each call
// that a handler passes over, by using the heap or that level's stock. That was a fault if the call
// then goes on with what it was doing.
data Nesting {
  // Whether the call has done anything but read the activity word.
  has_begun: Bool = false,
  // Whether it has done something that only the outermost call may.
  is_owner: Bool = false,
  is_passed_over: Bool = false,
  last_area: Area = :activity,
}

fn Rig.check_nesting(edit self, step: Step, area: Area) {
  is_owners = @is_only_for_owner(step, area)
  edit nesting = @running().nesting
  nesting.last_area = area
  nesting.has_begun = nesting.has_begun or area != :activity or step is :store(_, _)
  nesting.is_owner = nesting.is_owner or is_owners

  // The outermost call gives up the heap while it looks for work, and may be passed over then. If
  // it finds some, it starts afresh with a batch.
  if is_start_of_batch(step, area) { nesting.is_passed_over = false }
  verify(
    area == :activity or is_look_for_work(step, area) or not nesting.is_passed_over,
    "a handler used the heap or a level's stock in the middle of a call",
  )

  for edit lower in @calls[..@calls.size - 1] {
    uses_its_stock = area is :stock(plan) and plan.level == lower.level
    if lower.nesting.has_begun and (is_owners or uses_its_stock) {
      lower.nesting.is_passed_over = true
    }
  }
}

// A new call is nested only if it really has cut into another.
fn check_heap_is_given_up(cpu: Processor<Rig>) {
  verify(
    not is_in_use(cpu.ram) or cpu.firmware.calls.any(lower => lower.nesting.has_begun),
    "the heap was never given up",
  )
}

fn check_has_left(cpu: Processor<Rig>, call: OpenCall) {
  verify(activity_in(cpu.ram) == call.outset.activity, "a call returned without leaving")
}

// Whether the running call has to own the heap to take this step.
fn Rig.is_only_for_owner(self, step: Step, area: Area) -> Bool {
  match area {
    :activity | :stock(_) => false
    :unsettled => is_look_for_work(step, area) or is_start_of_batch(step, area)
    :backlog => true
    :roster => @running().request.sharing != :share
    :journal(level) => level != @running().level
    :heap => not @is_own_word(step.address())
  }
}

// Whether the running call may touch this word without owning the heap. Adding to the roster writes
// in the bookkeeping that was added before.
fn Rig.is_own_word(self, address: Address) -> Bool {
  OpenCall { level, request, .. } = @running()
  may_defer = request.freeing is not none or request.sharing == :take_back
  request.freeing.map(link_word) == address
    or (may_defer and address == @newest_entries[level])
    or (@wipe and request.freeing.map(count_word) == address)
    or (request.bookkeeping is some(start)
      and overlaps(address, word_size, start, @bookkeeping_size))
    or (request.sharing == :share
      and @enrolled.any(start => overlaps(address, word_size, start, @bookkeeping_size)))
}

// Keeps up what `is_own_word` goes by.
fn watch_own_words(edit cpu: Processor<Rig>, step: Step, area: Area) {
  if area == :journal(cpu.level) and step is :store(_, entry) {
    Request { freeing, bookkeeping, .. } = cpu.firmware.running().request
    if entry == freeing or bookkeeping.map(journal_entry_for) == entry {
      cpu.firmware.newest_entries[cpu.level] = entry
    }
  }

  if area is :stock(_) and step is :load(address) {
    edit request = cpu.firmware.running().request
    if request.sharing == :share { request.bookkeeping = cpu.ram.word(address) }
  }
}

// Once ordinary code has settled, the roster has only the bookkeeping that's in use.
fn Rig.forget_freed_bookkeeping(edit self) {
  @enrolled = @accounts.filter_map(account => account.bookkeeping)
}

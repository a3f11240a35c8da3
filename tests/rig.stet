// Firmware that makes scripted calls, and panics at the first step that breaks one of the rules. It
// keeps its own account of who holds what, and calls only what a user of the package can. But to
// judge a single step it has to know where some words are, and rig/layout.stet lists those.

part rig/calls, rig/layout, rig/nesting, rig/overlap

import nestalloc {
  Address, Allocator, Area, Block, Census, Config, Level, Ram, Share, SharedBlock, StepBounds,
  StockCount, StockPlan, bookkeeping_size, bytes_of, is_in_use,
}
import nestalloc/driver { Firmware, Interrupt, Processor, Step }

// A u8 picks one of the blocks or shares that are held, whichever level got it.
pub type Action = allocate(u16) | free(u8) | settle | sharing(SharingCall, u8)
pub type SharingCall = share | add_share | release | take_back

pub data Scenario {
  memory_size: u32,
  config: Config,
  // Ordinary code does this first, without interrupts.
  setup: List<Action> = [],
  // What ordinary code does, and then what each level's handler does whenever it runs.
  scripts: List<List<Action>>,
}

// A share counts from when it's returned until its release begins. The block that `share` is
// working on counts as one, and has no bookkeeping yet.
data Account { address: Address, size: u32, shares: Size = 1, bookkeeping: Address? = none }

// A block that has been given back, and still has `left` words of its holder's from `start` on.
data Unwiped {
  start: Address,
  end: Address,
  left: Size,
  level: Level,
  // When the call that gave it back began, if that was the outermost, and when it returned.
  outermost_from: Size?,
  returned_at: Size? = none,
}

type Rig {
  scripts: List<List<Action>>,
  batch: Size,
  wipe: Bool,
  bookkeeping_size: u32,
  held: List<Block> = [],
  // The shares that no call is using, and an account for each block that has any at all.
  shares: List<Share> = [],
  accounts: List<Account> = [],
  // The bookkeeping that may be on the roster. It's kept here until ordinary code has settled.
  enrolled: List<Address> = [],
  // With wiping on, the words that a holder has written in, and the allocator hasn't since.
  written: Set<Address> = Set(),
  // In the order that they were given back.
  unwiped: List<Unwiped> = [],
  // The entry that each level last put in its journal, which its next one is linked to.
  newest_entries: [Address; 16] = [0; 16],
  calls: List<OpenCall> = [],
  // The level that stored to a stock in the last step, and the counts from before that step.
  stock_change: (Level, List<StockCount>)? = none,
}

// Returns the number of steps at which an interrupt could have come.
pub fn run(scenario: Scenario, schedule: [Interrupt]) -> Size {
  rig = Rig {
    scripts: scenario.scripts,
    batch: scenario.config.batch,
    wipe: scenario.config.wipe,
    bookkeeping_size: bookkeeping_size(scenario.config.top_level),
  }

  var cpu = Processor.new(scenario.memory_size, scenario.config, take rig)
  for action in scenario.setup { perform(edit cpu, action) }

  start = cpu.steps
  for planned in schedule {
    cpu.schedule(Interrupt { ..planned, step: start + planned.step })
  }

  for action in scenario.scripts[0] {
    perform(edit cpu, action)
    check_settled(cpu, checked_census(cpu))
    cpu.firmware.check_no_traces()
    cpu.firmware.forget_freed_bookkeeping()
  }

  steps = cpu.steps - start
  cpu.firmware.scripts = scenario.scripts.map(_ => List<Action>())
  while cpu.firmware.shares.size > 0 { perform(edit cpu, :sharing(:release, 0)) }
  while cpu.firmware.held.size > 0 { perform(edit cpu, :free(0)) }
  check_stocks_full(checked_census(cpu))
  steps
}

Rig is Firmware {
  fn handle_interrupt(edit cpu: Processor<Rig>) {
    for action in copy cpu.firmware.scripts[cpu.level] { perform(edit cpu, action) }
  }

  fn watch(edit cpu: Processor<Rig>, step: Step) {
    area = cpu.allocator.area_of(step.address())
    watch_stocks(edit cpu, step, area)
    cpu.firmware.running().steps += 1
    cpu.firmware.check_not_held(step, area)
    cpu.firmware.check_nesting(step, area)
    cpu.firmware.watch_wipes(step)
    watch_own_words(edit cpu, step, area)
  }
}

fn perform(edit cpu: Processor<Rig>, action: Action) {
  match action {
    :allocate(size) => {
      begin_call(edit cpu)
      found = cpu.allocate(size)
      call = end_call(edit cpu)
      block = take found else return check_refusal(cpu, call, size)
      if cpu.firmware.wipe { cpu.firmware.check_clean(block) }
      hold(edit cpu, take block)
    }
    :free(pick) => if cpu.firmware.held.size > 0 {
      block = cpu.firmware.held.remove(Int(pick) % cpu.firmware.held.size)
      begin_call(edit cpu, Request { freeing: block.address })
      cpu.free(take block)
      _ = end_call(edit cpu)
    }
    :settle => {
      begin_call(edit cpu)
      cpu.settle()
      _ = end_call(edit cpu)
    }
    :sharing(:share, pick) => share_block(edit cpu, pick)
    :sharing(:add_share, pick) => add_share(edit cpu, pick)
    :sharing(:release, pick) => release(edit cpu, pick)
    :sharing(:take_back, pick) => take_back(edit cpu, pick)
  }
}

fn share_block(edit cpu: Processor<Rig>, pick: u8) {
  if cpu.firmware.held.is_empty() { return }
  block = cpu.firmware.held.remove(Int(pick) % cpu.firmware.held.size)
  (address, size) = (block.address, block.size)
  cpu.firmware.accounts.push(Account { address, size })
  begin_call(edit cpu, Request { sharing: :share })
  outcome = cpu.share(take block)
  call = end_call(edit cpu)
  match take outcome {
    :shared(share) => {
      is_apart = not cpu.firmware.is_taken(share.bookkeeping, cpu.firmware.bookkeeping_size)
      verify(is_apart, "bookkeeping overlaps another block")
      cpu.firmware.account(address).bookkeeping = share.bookkeeping
      cpu.firmware.enrolled.push(share.bookkeeping)
      cpu.firmware.keep(take share)
    }
    :refused(kept) => {
      check_refusal(cpu, call, cpu.firmware.bookkeeping_size)
      close_account(edit cpu, address, take kept)
    }
  }
}

fn add_share(edit cpu: Processor<Rig>, pick: u8) {
  share = cpu.firmware.pick_share(pick) else return
  begin_call(edit cpu, Request { sharing: :add_share, bookkeeping: share.bookkeeping })
  added = cpu.add_share(share)
  _ = end_call(edit cpu)
  cpu.firmware.account(share.address).shares += 1
  cpu.firmware.keep(take share)
  cpu.firmware.keep(take added)
}

fn release(edit cpu: Processor<Rig>, pick: u8) {
  share = cpu.firmware.pick_share(pick) else return
  cpu.firmware.account(share.address).shares -= 1
  cpu.firmware.accounts.retain(account => account.shares > 0)
  request = Request { freeing: share.address, sharing: :release, bookkeeping: share.bookkeeping }
  begin_call(edit cpu, request)
  cpu.release(take share)
  _ = end_call(edit cpu)
}

fn take_back(edit cpu: Processor<Rig>, pick: u8) {
  share = cpu.firmware.pick_share(pick) else return
  address = share.address
  was_alone = cpu.firmware.is_alone(address)
  begin_call(edit cpu, Request { sharing: :take_back, bookkeeping: share.bookkeeping })
  outcome = cpu.take_back(take share)
  _ = end_call(edit cpu)
  match take outcome {
    :taken(block) => close_account(edit cpu, address, take block)
    :refused(kept) => {
      verify(not was_alone, "the only share couldn't be taken back")
      cpu.firmware.keep(take kept)
    }
  }
}

// Whether a block has just one share, and the releases of all the others have returned.
fn Rig.is_alone(self, address: Address) -> Bool {
  @account(address).shares == 1
    and not @calls.any(
      lower => lower.request.sharing == :release and lower.request.freeing == address
    )
}

fn Rig.account(self, address: Address) -> edit Account {
  @accounts.first_where(account => account.address == address) else panic("a share has no block")
}

fn Rig.pick_share(edit self, pick: u8) -> Share? {
  if @shares.is_empty() { none } else { @shares.remove(Int(pick) % @shares.size) }
}

fn Rig.keep(edit self, take share: Share) {
  verify(share.size == @account(share.address).size, "a share isn't the size of its block")
  @shares.push(take share)
}

fn close_account(edit cpu: Processor<Rig>, address: Address, take block: Block) {
  Account { size, shares, .. } = cpu.firmware.account(address)
  verify(shares == 1, "a block was taken back while another share was held")
  verify(block.address == address and block.size == size, "a different block was handed back")
  cpu.firmware.accounts.retain(account => account.address != address)
  hold(edit cpu, take block)
}

// A call by ordinary code leaves nothing that could be done.
fn check_settled(cpu: Processor<Rig>, census: Census) {
  verify(census.deferred == 0, "ordinary code left a free unsettled")
  verify(
    not census_shows_room_to_refill(census),
    "ordinary code left a stock that the heap has room for",
  )
  verify(
    not trial_finds_room_to_refill(cpu, census),
    "ordinary code left a stock that the heap would fill",
  )
}

// This holds once every block has been given back.
fn check_stocks_full(census: Census) {
  for count in census.stocks {
    verify(count.blocks == count.plan.capacity, "a stock wasn't refilled")
  }
}

// An outermost handler does a whole batch of the work that's waiting, whichever level it's for.
fn check_batch(cpu: Processor<Rig>, call: OpenCall, before: Census) {
  (after, batch) = (cpu.census(), cpu.firmware.batch)
  if cpu.firmware.wipe {
    // Its own free is deferred too.
    own = call.request.freeing is some(address)
      and not after.shared.any(each => each.address == address)
    applied = before.deferred + Int(own) - after.deferred
    verify(
      applied <= batch
        and (after.deferred == 0 or applied + call.work.wiped / words_in_slice >= batch),
      "a handler didn't wipe a batch",
    )
  } else {
    verify(
      after.deferred == max(before.deferred - batch, 0),
      "a handler didn't apply a batch of frees",
    )
  }

  verify(
    call.work.refilled == batch or not census_shows_room_to_refill(after),
    "a handler didn't refill a batch",
  )
}

// Whether some stock is short, though the census shows room for one of its blocks.
fn census_shows_room_to_refill(census: Census) -> Bool {
  census.stocks.any(
    count => count.blocks < count.plan.capacity and census_shows_room(census, count.plan.block_size)
  )
}

// Whether some stock is short, though the heap gives a block of its size in a copy of the memory.
// That's slower than going by the census, but leaves no margin to hide in.
fn trial_finds_room_to_refill(cpu: Processor<Rig>, census: Census) -> Bool {
  census.stocks.any(count => {
    if count.blocks == count.plan.capacity { return false }
    var trial = copy cpu.ram
    _ = cpu.allocator.allocate(edit trial, 0, count.plan.block_size)
    cpu.allocator.census(trial).free_bytes < census.free_bytes
  })
}

// Whether the largest hole is so large that the heap has to serve a request. A large one may need
// a sixteenth and 16 bytes to spare, but if a stock could hold it, the hole that it leaves is
// enough.
fn census_shows_room(census: Census, size: Size) -> Bool {
  if census.largest_free < size + header_size { return false }
  if size + header_size <= exact_room or census.largest_free >= size + size / 16 + 16 {
    return true
  }

  plans = census.stocks.map(count => count.plan)
  plans.any(plan => plan.block_size >= size) and census.largest_free >= measure_block(plans, size)
}

// How much of the heap a block takes, as measured in a new allocator with those sizes of stock.
fn measure_block(plans: [StockPlan], size: Size) -> Int {
  stocks = plans.map(plan => StockPlan { level: 0, block_size: plan.block_size, capacity: 0 })
  var ram = Ram(u32(2 * size + 2048))
  allocator = Allocator(edit ram, Config { top_level: 0, stocks }) catch _ { panic("it has room") }
  before = allocator.census(ram).free_bytes
  _ = allocator.allocate(edit ram, 0, size)
  before - allocator.census(ram).free_bytes
}

// Checks a new block, and counts its words as written from now on.
fn Rig.check_clean(edit self, block: Block) {
  for word in block.address..block.address + block.size by word_size {
    verify(not @written.has(word), "a block was handed out with an earlier holder's bytes")
    @written.add(word)
  }
}

fn Rig.watch_wipes(edit self, step: Step) {
  if step is :store(address, _) and @written.swap_remove(address) {
    @running().work.wiped += 1
    @check_order(address)
  }
}

// Follows a store over a holder's word. Giving a block back takes its first two, and the others
// mustn't be wiped while a block that's due earlier has any left.
fn Rig.check_order(edit self, address: Address) {
  // In a long call, the address that it freed may by now be in the middle of another block.
  index = @unwiped.find_where(block => block.start <= address < block.end) else {
    if address == @running().request.freeing { @note_unwiped(first_word_to_wipe(address)) }
    return
  }

  Unwiped { level, outermost_from, .. } = @unwiped[index]
  for earlier in @unwiped[..index] {
    verify(earlier.level != level, "a level's blocks were wiped out of order")
    verify(
      not (outermost_from is some(began) and earlier.returned_at is some(ended) and ended <= began),
      "an outermost call's block was wiped before one whose free had returned",
    )
  }

  @unwiped[index].left -= 1
  @unwiped.retain(block => block.left > 0)
}

// The next block's header ends the run of written words.
fn Rig.note_unwiped(edit self, start: Address) {
  var end = start
  while @written.has(end) { end += word_size }
  if end == start { return }

  OpenCall { level, outset, .. } = @running()
  outermost_from: Size? = if outset.activity == no_activity { outset.step } else { none }
  @unwiped.push(Unwiped { start, end, left: (end - start) / word_size, level, outermost_from })
}

// A call at `level` has returned, and with it the free of any block that it gave back.
fn Rig.note_return(edit self, level: Level, step: Size) {
  for edit block in @unwiped {
    if block.level == level and block.returned_at is none { block.returned_at = step }
  }
}

// After a call by ordinary code, a holder's words are only in the blocks that are held or shared.
fn Rig.check_no_traces(self) {
  sizes = @held.map(block => block.size) + @accounts.map(account => account.size)
  held_words = sizes.sum(size => Int(size).ceil_div(word_size))
  verify(@written.size <= held_words, "ordinary code left the bytes of a freed block")
}

// The rig sees a step before it's taken, so it checks a store to a stock at the next one.
fn watch_stocks(edit cpu: Processor<Rig>, step: Step, area: Area) {
  if cpu.firmware.stock_change.take() is some((level, before)) {
    cpu.firmware.check_stocks(level, before, cpu.allocator.stock_counts(cpu.ram))
  }

  if area is :stock(_) and step is :store(_, _) {
    cpu.firmware.stock_change = (cpu.level, cpu.allocator.stock_counts(cpu.ram))
  }
}

// Compares the stocks before and after a store by `level`.
fn Rig.check_stocks(edit self, level: Level, before: [StockCount], after: [StockCount]) {
  for index, count in after {
    verify(count.blocks <= count.plan.capacity, "a stock overflowed")
    if count.plan.level != level and count.blocks < before[index].blocks {
      verify(count.blocks > count.plan.minimum, "a loan didn't leave a stock above its minimum")
    }

    if count.blocks > before[index].blocks {
      for edit call in @calls {
        call.work.saw_refill = true
        if call.level == level { call.work.refilled += 1 }
      }
    }
  }
}

fn check_refusal(cpu: Processor<Rig>, call: OpenCall, size: Size) {
  check_heap_had_none(cpu, call, size)
  check_stocks_had_none(cpu, call, size)
}

fn check_heap_had_none(cpu: Processor<Rig>, call: OpenCall, size: Size) {
  if call.outset.census is some(before) and not call.is_interrupted {
    verify(
      not census_shows_room(before, size),
      "an outermost handler was refused what the heap had",
    )
  }

  if call.level == 0 and not call.is_interrupted {
    verify(not census_shows_room(cpu.census(), size), "ordinary code was refused what the heap had")
  }
}

// If nothing was refilled during the call, each stock had at least what it has now when it was
// asked.
fn check_stocks_had_none(cpu: Processor<Rig>, call: OpenCall, size: Size) {
  if call.work.saw_refill { return }
  for count in cpu.allocator.stock_counts(cpu.ram) {
    if count.plan.block_size < size { continue }
    if count.plan.level == call.level {
      verify(count.blocks == 0, "a level was refused a block from its own stock")
    } else if not cpu.firmware.calls.any(lower => lower.may_stop_loan(count.plan.level)) {
      verify(
        count.blocks - 1 <= count.plan.minimum,
        "a call was refused what an idle level could lend",
      )
    }
  }
}

// Whether this call is the lender's own, or may be refilling or borrowing from one of its stocks.
// Each stretch of that begins with a store to the activity word, other than the one that enters.
fn OpenCall.may_stop_loan(self, lender: Level) -> Bool {
  (@level == lender and @nesting.has_begun)
    or (@nesting.last_area is :stock(plan) and plan.level == lender)
    or (@nesting.last_area == :activity and @steps > entering_steps)
}

// The census itself panics at a free that was applied and is still listed.
fn checked_census(cpu: Processor<Rig>) -> Census {
  census = cpu.census()
  cpu.firmware.check_none_lost(census)
  cpu.firmware.check_share_counts(census)
  census
}

fn Rig.check_share_counts(self, census: Census) {
  shared =
    @accounts.map(account => SharedBlock { address: account.address, shares: account.shares })
  verify(census.shared == shared.sorted_by(block => block.address), "the shares were miscounted")
}

fn verify(condition: Bool, problem: Str) {
  if not condition { panic("{problem}") }
}

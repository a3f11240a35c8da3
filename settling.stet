// How a call leaves the allocator, and what the outermost one does on its way out.
part of nestalloc

fn Allocator.leave(self, edit memory: any Memory, call: Call) {
  claim if call.is_by_handler() {
    memory.steps() - old memory.steps()
      <= if call.is_outermost() {
        steps_to_leave_outermost + @steps_for_batch()
      } else {
        steps_to_leave_nested
      }
  }

  if not call.is_outermost() {
    announce(edit memory, call.interrupted)
  } else if call.is_by_handler() {
    @leave_after_one_batch(edit memory, call)
  } else if @stocks_can_compete() {
    @leave_keeping_heap(edit memory, call)
  } else {
    @leave_batch_by_batch(edit memory, call)
  }
}

// A handler doesn't look for work again, since higher levels could keep it here for ever.
fn Allocator.leave_after_one_batch(self, edit memory: any Memory, call: Call) {
  if try_to_leave(edit memory, call) { return }
  @settle_batch(edit memory, call)
  announce(edit memory, quiet)
}

// Ordinary code settles everything, and a handler may take the heap between any two batches.
fn Allocator.leave_batch_by_batch(self, edit memory: any Memory, call: Call) {
  while not try_to_leave(edit memory, call) { @settle_batch(edit memory, call) }
}

// Gives the heap up, and then looks for work. If there's some, it takes the heap again and returns
// false.
//
// In the other order, a handler that came between the two would leave an entry that nobody was
// going to read. This way, it finds the heap free, and does its own work.
fn try_to_leave(edit memory: any Memory, call: Call) -> Bool {
  announce(edit memory, quiet)
  if not is_unsettled(edit memory) { return true }
  announce(edit memory, call.activity())
  false
}

// Settles everything in the middle of a call, which goes on using the heap afterward.
fn Allocator.settle_all(self, edit memory: any Memory, call: Call) {
  while is_unsettled(edit memory) { @settle_batch(edit memory, call) }
}

// The unsettled word is set if the journals or the backlog may have work that can be done.
fn is_unsettled(edit memory: any Memory) -> Bool { memory.load(unsettled_word) != 0 }
fn mark_unsettled(edit memory: any Memory) { memory.store(unsettled_word, 1) }
fn mark_settled(edit memory: any Memory) { memory.store(unsettled_word, 0) }

fn Allocator.settle_batch(self, edit memory: any Memory, call: Call) {
  claim if call.is_by_handler() { memory.steps() - old memory.steps() <= @steps_for_batch() }

  // This is cleared first, so that an entry which the loop below misses sets it again.
  mark_settled(edit memory)
  var requested = @collect_journals(edit memory)
  @apply_frees(edit memory)
  added_any = @refill_stocks(edit memory, call, edit requested)
  pending.set_refills(edit memory, requested)

  // A refill that's left may have run out of batch. If nothing was added, it waits for a free.
  if (added_any and requested != 0) or pending.has_frees(edit memory) {
    mark_unsettled(edit memory)
  }
}

// Puts all that's in the journals in line, ahead of any later entry, and does none of that work.
fn Allocator.move_journals_to_backlog(self, edit memory: any Memory) {
  if is_unsettled(edit memory) {
    pending.set_refills(edit memory, @collect_journals(edit memory))
  }
}

// Moves the journals' frees to the backlog, from the lowest level up. Returns every stock that has
// asked for a refill, which the caller has to put back in the backlog.
fn Allocator.collect_journals(self, edit memory: any Memory) -> StockSet {
  claim memory.steps() - old memory.steps() <= 1 + @steps_to_collect()

  var requested = pending.refills(edit memory)
  for level in 0..=@top_level {
    entries = journal_of(level).collect(edit memory) else continue
    pending.add_frees(edit memory, entries.frees)
    requested |= entries.refills
  }

  requested
}

fn Allocator.apply_frees(self, edit memory: any Memory) {
  claim memory.steps() - old memory.steps() <= @steps_to_apply_frees(@batch)

  for done in 0..@batch {
    // Without this, the prover finds the bound only in some of the programs that use the package.
    invariant memory.steps() - old memory.steps() <= @steps_to_apply_frees(done)

    entry = pending.next_free(edit memory) else return

    // A block stays at the front until it's all wiped. No holder has written in bookkeeping.
    needs_wiping = @wipe and bookkeeping.of_entry(entry) is none
    if needs_wiping and not wiping.wipe_slice(edit memory, entry) { continue }

    pending.remove(edit memory, entry)
    if bookkeeping.of_entry(entry) is some(books) {
      roster_of(@top_level).remove(edit memory, books.member())
    }

    @heap.free(edit memory, bookkeeping.freed_by(entry))
  }
}

// Refills the highest level first, and removes each stock that it fills from `requested`. Returns
// whether it added any block.
fn Allocator.refill_stocks(
  self,
  edit memory: any Memory,
  call: Call,
  edit requested: StockSet,
) -> Bool {
  claim if call.is_by_handler() { memory.steps() - old memory.steps() <= @steps_to_refill() }

  var allowance = Int(@batch)
  for index, stock in reverse @stocks {
    invariant if call.is_by_handler() {
      memory.steps() - old memory.steps()
        <= steps_to_try_refill * (@stocks.size - index) + steps_to_add_block * (@batch - allowance)
    }

    if not has_stock(requested, index) { continue }
    shortfall = stock.shortfall(edit memory)
    if @must_save_room(edit memory, call, requested, index, shortfall) { break }

    added = @add_blocks(edit memory, call, stock, min(Int(shortfall), allowance))
    if added == shortfall { requested = without_stock(requested, index) }
    allowance -= added
  }

  allowance < @batch
}

// Returns how many blocks the heap had room for.
fn Allocator.add_blocks(
  self,
  edit memory: any Memory,
  call: Call,
  stock: Stock,
  wanted: Size,
) -> Size {
  claim result <= wanted
  claim memory.steps() - old memory.steps()
    <= steps_to_add_block * result + steps_to_be_refused_by_heap

  for added in 0..wanted {
    block = @heap.allocate(edit memory, room_of(stock)) else return added
    announce(edit memory, call.activity().reserving(stock.plan.level))
    stock.deposit(edit memory, block)
    announce(edit memory, call.activity())
  }

  wanted
}

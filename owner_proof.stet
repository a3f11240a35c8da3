// Proofs about how a call uses the heap, the stocks and deferred frees, whatever its loads return.
part of nestalloc

import ./core/tally { Tally }
import ./step_proof { Request, Unruly, make_call }

// Whether the latest store to the activity word would tell a handler that it's nested.
spec fn is_shown(level: Level) -> Bool {
  last announce<Unruly>(_, now) returned _ and has_bit32(now.word, level)
}

internal fn Allocator.call_shows_itself_and_leaves(
  self,
  edit memory: Unruly,
  level: Level,
  take request: Request,
) {
  // A call shows itself before it looks for a block. `search_stays_shown` goes on from there.
  claim before Allocator.find_block<Unruly>(_, _, call) { is_shown(level) and call.level == level }

  // The owner reserves a stock while it adds to it, so that nobody borrows from it meanwhile.
  claim before Stock.deposit<Unruly>(stock) {
    last announce<Unruly>(_, now) returned _
      and now == quiet.entered_by(level).reserving(stock.plan.level)
  }

  // It's still shown when it begins to leave. After a search, `search_stays_shown` says so.
  claim before Allocator.leave<Unruly>(_, _, _) {
    Allocator.find_block<Unruly> called or is_shown(level)
  }

  // The call ends by leaving. `leaving_restores_the_activity_word` goes on from there.
  claim after Allocator.enter<Unruly> returned call {
    last Allocator.leave<Unruly>(_, _, leaving) returned _ and leaving == call
  }

  claim before announce<Unruly>(_, _) { Allocator.leave<Unruly> never called }

  make_call(self, edit memory, level, request)
}

// The other claims are each about one way into the heap, a stock, the journals or the backlog. So
// there mustn't be a way around them.
internal fn Allocator.calls_have_no_other_routes(
  self,
  edit memory: Unruly,
  level: Level,
  take request: Request,
) {
  claim never uses Allocator.allocate_from_heap except [Allocator.find_block]
  claim never uses Stock.withdraw except [Allocator.find_block]
  claim never uses Heap.allocate except [Allocator.allocate_from_heap, Allocator.settle_batch]
  claim never uses Heap.has_room except [Allocator.settle_batch]
  claim never uses Allocator.settle_all except [Allocator.allocate_from_heap]
  claim never uses Heap.free except [Allocator.return_to_heap, Allocator.settle_batch]
  claim never uses Allocator.settle_batch except [Allocator.allocate_from_heap, Allocator.leave]
  claim never uses Stock.lend except [Allocator.borrow]
  claim never uses Journal.add_free except [
    Allocator.dispose_of_block,
    Allocator.dispose_of_bookkeeping,
  ]
  claim never uses Allocator.return_to_heap except [
    Allocator.dispose_of_block,
    Allocator.dispose_of_bookkeeping,
  ]
  claim never uses Allocator.dispose_of_block except [Allocator.free, Allocator.release]
  claim never uses Allocator.dispose_of_bookkeeping except [Allocator.release, Allocator.take_back]
  claim never uses wiping.begin except [Allocator.dispose_of_block]
  claim never uses wiping.wipe_slice except [Allocator.settle_batch]
  claim never uses Allocator.find_block except [Allocator.allocate, Allocator.share]
  claim never uses Roster.add except [Allocator.share]
  claim never uses Roster.remove except [Allocator.dispose_of_bookkeeping, Allocator.settle_batch]
  claim never uses Roster.clear
  claim never uses Tally.start except [Allocator.share]
  claim never uses Tally.add except [Allocator.add_share]
  claim never uses Tally.release except [Allocator.release]
  claim never uses Allocator.collect_journals except [
    Allocator.dispose_of_block,
    Allocator.settle_batch,
  ]
  claim never uses Journal.collect except [Allocator.collect_journals]
  claim never uses Backlog.add_frees except [Allocator.collect_journals]
  claim never uses Backlog.next_free except [Allocator.settle_batch]
  claim never uses Backlog.remove except [Allocator.settle_batch]
  claim never uses Journal.clear
  claim never uses Backlog.clear
  claim never uses Stock.clear

  @call_shows_itself_and_leaves(edit memory, level, request)
}

// A call uses a stock only as the proofs about stocks assume, and only if its plan is large enough.
internal fn Allocator.allocating_draws_on_a_fitting_stock(
  self,
  edit memory: Unruly,
  level: Level,
  size: Size,
) {
  claim before Stock.withdraw<Unruly>(stock) {
    stock.plan.level == level and stock.plan.block_size >= size
  }

  claim before Stock.lend<Unruly>(stock) {
    stock.plan.level != level and stock.plan.block_size >= size
  }

  _ = @allocate(edit memory, level, size)
}

// Sharing asks for its bookkeeping in the same way.
internal fn Allocator.sharing_draws_on_a_fitting_stock(
  self,
  edit memory: Unruly,
  level: Level,
  take block: Block,
) {
  claim before Stock.withdraw<Unruly>(stock) {
    stock.plan.level == level and stock.plan.block_size >= bookkeeping_size(@top_level)
  }

  claim before Stock.lend<Unruly>(stock) {
    stock.plan.level != level and stock.plan.block_size >= bookkeeping_size(@top_level)
  }

  _ = @share(edit memory, level, block)
}

// Sharing asks for bookkeeping once, and is refused exactly when that is. Either way, what it
// returns has the block's address and size.
internal fn Allocator.sharing_is_refused_only_without_bookkeeping(
  self,
  edit memory: Unruly,
  level: Level,
  take block: Block,
) -> ShareResult {
  claim Allocator.find_block<Unruly>.calls.size == 1
  claim after Allocator.find_block<Unruly>(_, _, _, size) returned found {
    size == bookkeeping_size(@top_level) and match result {
      :shared(share) =>
        found == share.bookkeeping and share.address == block.address and share.size == block.size
      :refused(kept) => found is none and kept.address == block.address and kept.size == block.size
    }
  }

  claim before Roster.add<Unruly>(_, _, at, _) {
    at == level and Allocator.leave<Unruly> never called
  }

  @share(edit memory, level, block)
}

// The activity word goes on showing the call while it uses the heap and the stocks.
internal fn Allocator.search_stays_shown(self, edit memory: Unruly, call: Call, size: Size) {
  claim before announce<Unruly>(_, now) { has_bit32(now.word, call.level) }

  _ = @find_block(edit memory, call, size)
}

// A call that's leaving uses the heap only in a batch, and has shown itself again before each one,
// unless it's ordinary code that keeps the heap. It puts back the activity word that it found.
internal fn Allocator.leaving_restores_the_activity_word(self, edit memory: Unruly, call: Call) {
  claim before Allocator.settle_batch<Unruly>(_, _, owner) {
    ((call.level == 0 and @stocks.size > 1) or is_shown(call.level)) and owner == call
  }

  // In that case it has yet to give the heap up, and `keeping_the_heap_stays_shown` goes on from
  // there.
  claim before Allocator.leave_keeping_heap<Unruly>(_, _, owner) {
    announce<Unruly> never called and owner == call
  }

  claim Allocator.leave_keeping_heap<Unruly>.calls.size
    == Int(call.is_outermost() and call.level == 0 and @stocks.size > 1)

  claim last announce<Unruly>(_, now) returned _ and now == call.interrupted
  claim never uses Heap.allocate except [Allocator.settle_batch]
  claim never uses Heap.free except [Allocator.settle_batch]

  @leave(edit memory, call)
}

// Between its batches, ordinary code that keeps the heap changes the activity word only when it
// tries to leave. If it has another batch after that, the try has left it shown again.
internal fn Allocator.keeping_the_heap_stays_shown(self, edit memory: Unruly, call: Call) {
  claim never uses announce except [try_to_leave, Allocator.settle_batch]
  claim before Allocator.settle_batch<Unruly>(_, _, _) { try_to_leave<Unruly> never returned true }
  claim before try_to_leave<Unruly>(_, leaving) { leaving == call }

  @leave_keeping_heap(edit memory, call)
}

internal fn failing_to_leave_shows_the_call(edit memory: Unruly, call: Call) -> Bool {
  claim result == (is_unsettled<Unruly> returned false)
  claim result or is_shown(call.level)

  try_to_leave(edit memory, call)
}

// The activity word goes on showing the call from one batch of a run to the next.
internal fn Allocator.settling_all_stays_shown(self, edit memory: Unruly, call: Call) {
  claim before announce<Unruly>(_, now) { has_bit32(now.word, call.level) }

  @settle_all(edit memory, call)
}

// The entry for bookkeeping is the address of its second word.
spec fn block_of(entry: Address) -> Address {
  if entry % 8 == 4 { entry - 4 } else { entry }
}

internal fn Allocator.collected_frees_reach_the_backlog_once(self, edit memory: Unruly) {
  // What's collected from a journal goes into the backlog, once.
  claim after Journal.collect<Unruly> returned some(entries) {
    Backlog.add_frees<Unruly>(frees: entries.frees) called
  }

  claim before Backlog.add_frees<Unruly>(_, _, frees) {
    last Journal.collect<Unruly> returned some(entries) and entries.frees == frees
  }

  claim Backlog.add_frees<Unruly>.calls.size
    == Journal.collect<Unruly>.calls.count(each => each.result is some(some(_)))

  _ = @collect_journals(edit memory)
}

// The activity word shows the call all through a batch.
internal fn Allocator.batch_stays_shown(self, edit memory: Unruly, call: Call) {
  claim before announce<Unruly>(_, now) { has_bit32(now.word, call.level) }

  @settle_batch(edit memory, call)
}

internal fn Allocator.batch_frees_each_entry_once(self, edit memory: Unruly, call: Call) {
  // Only the entry at the front of the backlog is removed from it.
  claim before Backlog.remove<Unruly>(_, _, entry) {
    last Backlog.next_free<Unruly> returned some(next) and next == entry
  }

  // The block of each entry that's removed is freed in the heap, once, and nothing else is.
  claim after Backlog.remove<Unruly>(_, _, next) returned _ {
    Heap.free<Unruly>(block: block_of(next)) called
  }

  claim before Heap.free<Unruly>(_, _, block) {
    last Backlog.remove<Unruly>(_, _, next) returned _ and block_of(next) == block
  }

  claim Heap.free<Unruly>.calls.size == Backlog.remove<Unruly>.calls.size

  // An entry is left at the front only if its wipe isn't done.
  claim Backlog.remove<Unruly>.calls.size
      + wiping.wipe_slice<Unruly>.calls.count(each => each.result is some(false))
    == Backlog.next_free<Unruly>.calls.count(each => each.result is some(some(_)))

  // Bookkeeping leaves the roster before it's freed, and nothing else does.
  claim before Heap.free<Unruly>(_, _, block) {
    last Backlog.next_free<Unruly> returned some(next)
      and (next == block
        or (last Roster.remove<Unruly>(_, _, member) returned _ and member == block + 8))
  }

  claim before Roster.remove<Unruly>(_, _, member) {
    last Backlog.next_free<Unruly> returned some(next) and next % 8 == 4 and member == next + 4
  }

  @settle_batch(edit memory, call)
}

// With wiping on, a batch frees only bookkeeping and blocks that are all wiped. It wipes nothing
// but the block at the front of the backlog, and nothing at all with wiping off.
internal fn Allocator.batch_frees_only_wiped_blocks(self, edit memory: Unruly, call: Call) {
  claim before Heap.free<Unruly>(_, _, block) {
    not @wipe
      or (last Backlog.next_free<Unruly> returned some(next) and next % 8 == 4)
      or (last wiping.wipe_slice<Unruly>(_, wiped) returned true and wiped == block)
  }

  claim before wiping.wipe_slice<Unruly>(_, block) {
    @wipe and last Backlog.next_free<Unruly> returned some(next) and next == block and next % 8 != 4
  }

  @settle_batch(edit memory, call)
}

internal fn Allocator.free_disposes_of_its_block_once(
  self,
  edit memory: Unruly,
  level: Level,
  take block: Block,
) {
  // A nested call writes its block in its own journal, once, and doesn't free it too. With wiping
  // on, the outermost call does the same, and any free is in a batch.
  claim every Allocator.enter<Unruly> returned call {
    Journal.add_free<Unruly>.calls.size == Int(@wipe or not call.is_outermost())
  }

  claim after Allocator.enter<Unruly> returned call {
    call.is_outermost() or Heap.free<Unruly> never called
  }

  claim before Journal.add_free<Unruly>(journal, _, address) {
    journal == journal_of(level) and address == block.address
  }

  // The outermost call shows itself before it frees its block. Any later free is in a batch.
  claim before Heap.free<Unruly>(_, _, address) {
    Backlog.next_free<Unruly> called or (not @wipe and is_shown(level) and address == block.address)
  }

  claim Allocator.dispose_of_block<Unruly>.calls.size == 1
  claim before Allocator.dispose_of_block<Unruly>(_, _, _, address, size) {
    is_shown(level) and address == block.address and size == block.size
  }

  @free(edit memory, level, block)
}

// A new share is counted once, in the tally of its own block.
internal fn Allocator.added_share_is_counted_once(
  self,
  edit memory: Unruly,
  level: Level,
  share: Share,
) -> Share {
  claim Tally.add<Unruly>.calls.size == 1
  claim before Tally.add<Unruly>(tally, _, at) {
    is_own_tally(@top_level, share, tally) and at == level and is_shown(level)
  }

  claim identical(result, share)

  @add_share(edit memory, level, share)
}

// A release frees the block and its bookkeeping, once each, if the tally says that it's the last.
internal fn Allocator.only_the_last_release_frees(
  self,
  edit memory: Unruly,
  level: Level,
  take share: Share,
) {
  claim Tally.release<Unruly>.calls.size == 1
  claim before Tally.release<Unruly>(tally, _, at) {
    is_own_tally(@top_level, share, tally) and at == level and is_shown(level)
  }

  claim Allocator.dispose_of_block<Unruly>.calls.size == Int(Tally.release<Unruly> returned true)
  claim before Allocator.dispose_of_block<Unruly>(_, _, call, address, size) {
    is_shown(level)
      and last Allocator.enter<Unruly> returned entered
      and entered == call
      and address == share.address
      and size == share.size
  }

  claim Allocator.dispose_of_bookkeeping<Unruly>.calls.size
    == Int(Tally.release<Unruly> returned true)
  claim before Allocator.dispose_of_bookkeeping<Unruly>(_, _, call, books) {
    is_shown(level)
      and last Allocator.enter<Unruly> returned entered
      and entered == call
      and books.address == share.bookkeeping
      and Allocator.dispose_of_block<Unruly> returned _
  }

  @release(edit memory, level, share)
}

// Taking back frees just the bookkeeping, and gives the block, if the tally says that it may.
internal fn Allocator.taking_back_frees_only_bookkeeping(
  self,
  edit memory: Unruly,
  level: Level,
  take share: Share,
) -> TakeBackResult {
  claim before Tally.is_only_share<Unruly>(tally, _, at) {
    is_own_tally(@top_level, share, tally) and at == level and is_shown(level)
  }

  claim (result is :taken(_)) == (Tally.is_only_share<Unruly> returned true)
  claim Allocator.dispose_of_bookkeeping<Unruly>.calls.size
    == if result is :taken(_) { 1 } else { 0 }
  claim before Allocator.dispose_of_bookkeeping<Unruly>(_, _, call, books) {
    is_shown(level)
      and last Allocator.enter<Unruly> returned entered
      and entered == call
      and books.address == share.bookkeeping
  }

  claim match result {
    :taken(block) => block.address == share.address and block.size == share.size
    :refused(kept) => identical(kept, share)
  }

  @take_back(edit memory, level, share)
}

spec fn is_own_tally(top_level: Level, share: Share, tally: Tally) -> Bool {
  tally.address == share.bookkeeping + 20 and tally.top_level == top_level
}

// With wiping on, a block's wipe is begun for its whole size, and it then goes to the call's own
// journal, once. So it can reach the heap only through a batch.
internal fn Allocator.block_goes_to_heap_or_journal_once(
  self,
  edit memory: Unruly,
  call: Call,
  block: Address,
  size: u32,
) {
  claim wiping.begin<Unruly>.calls.size == Int(@wipe)
  claim before wiping.begin<Unruly>(_, address, bytes) { address == block and bytes == size }
  claim Heap.free<Unruly>.calls.size == Int(call.is_outermost() and not @wipe)
  claim Journal.add_free<Unruly>.calls.size == Int(@wipe or not call.is_outermost())
  claim before Heap.free<Unruly>(_, _, address) { address == block }
  claim before Journal.add_free<Unruly>(journal, _, address) {
    journal == journal_of(call.level)
      and address == block
      and (wiping.begin<Unruly> called) == @wipe
  }

  // Only the outermost call collects the journals, and it doesn't once its own block is in one.
  claim before Allocator.collect_journals<Unruly>(_, _) {
    call.is_outermost() and Journal.add_free<Unruly> never called
  }

  @dispose_of_block(edit memory, call, block, size)
}

// Bookkeeping goes to the heap or to the call's own journal, once, and never to both.
internal fn Allocator.bookkeeping_goes_to_heap_or_journal_once(
  self,
  edit memory: Unruly,
  call: Call,
  books: Bookkeeping,
) {
  claim Heap.free<Unruly>.calls.size == Int(call.is_outermost())
  claim Journal.add_free<Unruly>.calls.size == Int(not call.is_outermost())
  claim before Heap.free<Unruly>(_, _, block) { block == books.address }
  claim before Journal.add_free<Unruly>(journal, _, entry) {
    journal == journal_of(call.level) and entry == books.address + 4
  }

  // Only the heap's owner takes it off the roster, which it does before it frees it.
  claim before Roster.remove<Unruly>(_, _, member) {
    call.is_outermost() and member == books.address + 8
  }

  claim before Heap.free<Unruly>(_, _, _) { Roster.remove<Unruly> called }

  @dispose_of_bookkeeping(edit memory, call, books)
}

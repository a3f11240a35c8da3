// Proofs that a deferred free goes from its journal to the heap exactly once, and is wiped on the
// way if it should be, whatever the loads return.
part of nestalloc

internal fn Allocator.collected_frees_reach_the_backlog_once(self, edit memory: Unruly) {
  // What's collected from a journal goes into the backlog, once.
  claim after Journal.collect<Unruly> returned some(entries) {
    Backlog.add_frees<Unruly>(frees: entries.frees) called
  }

  claim before Backlog.add_frees<Unruly>(_, _, frees) {
    last Journal.collect<Unruly> returned some(entries) and entries.frees == frees
  }

  claim Backlog.add_frees<Unruly>.calls.size
    == Journal.collect<Unruly>.calls.count(each => each.result is some(some(_)))

  _ = @collect_journals(edit memory)
}

// The entry for bookkeeping is the address of its second word.
spec fn block_of(entry: Address) -> Address {
  if entry % 8 == 4 { entry - 4 } else { entry }
}

internal fn Allocator.batch_frees_each_entry_once(self, edit memory: Unruly, call: Call) {
  // Only the entry at the front of the backlog is removed from it.
  claim before Backlog.remove<Unruly>(_, _, entry) {
    last Backlog.next_free<Unruly> returned some(next) and next == entry
  }

  // The block of each entry that's removed is freed in the heap, once, and nothing else is.
  claim after Backlog.remove<Unruly>(_, _, next) returned _ {
    Heap.free<Unruly>(block: block_of(next)) called
  }

  claim before Heap.free<Unruly>(_, _, block) {
    last Backlog.remove<Unruly>(_, _, next) returned _ and block_of(next) == block
  }

  claim Heap.free<Unruly>.calls.size == Backlog.remove<Unruly>.calls.size

  // An entry is left at the front only if its wipe isn't done.
  claim Backlog.remove<Unruly>.calls.size
      + wiping.wipe_slice<Unruly>.calls.count(each => each.result is some(false))
    == Backlog.next_free<Unruly>.calls.count(each => each.result is some(some(_)))

  // Bookkeeping leaves the roster before it's freed, and nothing else does.
  claim before Heap.free<Unruly>(_, _, block) {
    last Backlog.next_free<Unruly> returned some(next)
      and (next == block
        or (last Roster.remove<Unruly>(_, _, member) returned _ and member == block + 8))
  }

  claim before Roster.remove<Unruly>(_, _, member) {
    last Backlog.next_free<Unruly> returned some(next) and next % 8 == 4 and member == next + 4
  }

  @settle_batch(edit memory, call)
}

// With wiping on, a batch frees only bookkeeping and blocks that are all wiped. It wipes nothing
// but the block at the front of the backlog, and nothing at all with wiping off.
internal fn Allocator.batch_frees_only_wiped_blocks(self, edit memory: Unruly, call: Call) {
  claim before Heap.free<Unruly>(_, _, block) {
    not @wipe
      or (last Backlog.next_free<Unruly> returned some(next) and next % 8 == 4)
      or (last wiping.wipe_slice<Unruly>(_, wiped) returned true and wiped == block)
  }

  claim before wiping.wipe_slice<Unruly>(_, block) {
    @wipe and last Backlog.next_free<Unruly> returned some(next) and next == block and next % 8 != 4
  }

  @settle_batch(edit memory, call)
}

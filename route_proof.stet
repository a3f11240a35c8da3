// The other proofs about calls are each about one way into the heap, a stock, the journals or the
// backlog. These claims show that there's no way around them.
part of nestalloc

internal fn Allocator.calls_have_no_other_routes(
  self,
  edit memory: Unruly,
  level: Level,
  take request: Request,
) {
  // Finding a block.
  claim never uses Allocator.find_block except [Allocator.allocate, Allocator.share]
  claim never uses Allocator.allocate_from_heap except [Allocator.find_block]
  claim never uses Heap.allocate except [Allocator.allocate_from_heap, Allocator.settle_batch]
  claim never uses Stock.withdraw except [Allocator.find_block]
  claim never uses Stock.lend except [Allocator.borrow]

  // Freeing one.
  claim never uses Allocator.dispose_of_block except [Allocator.free, Allocator.release]
  claim never uses Allocator.dispose_of_bookkeeping except [Allocator.release, Allocator.take_back]
  claim never uses Allocator.return_to_heap except [
    Allocator.dispose_of_block,
    Allocator.dispose_of_bookkeeping,
  ]
  claim never uses Heap.free except [Allocator.return_to_heap, Allocator.settle_batch]
  claim never uses Journal.add_free except [
    Allocator.dispose_of_block,
    Allocator.dispose_of_bookkeeping,
  ]
  claim never uses wiping.begin except [Allocator.dispose_of_block]

  // Settling.
  claim never uses Allocator.settle_all except [Allocator.allocate_from_heap]
  claim never uses Allocator.settle_batch except [Allocator.allocate_from_heap, Allocator.leave]
  claim never uses Allocator.collect_journals except [
    Allocator.dispose_of_block,
    Allocator.settle_batch,
  ]
  claim never uses Journal.collect except [Allocator.collect_journals]
  claim never uses Backlog.add_frees except [Allocator.collect_journals]
  claim never uses Backlog.next_free except [Allocator.settle_batch]
  claim never uses Backlog.remove except [Allocator.settle_batch]
  claim never uses wiping.wipe_slice except [Allocator.settle_batch]
  claim never uses Heap.has_room except [Allocator.settle_batch]

  // Sharing.
  claim never uses Roster.add except [Allocator.share]
  claim never uses Roster.remove except [Allocator.dispose_of_bookkeeping, Allocator.settle_batch]
  claim never uses Tally.start except [Allocator.share]
  claim never uses Tally.add except [Allocator.add_share]
  claim never uses Tally.release except [Allocator.release]

  // Only a new allocator clears anything.
  claim never uses Journal.clear
  claim never uses Backlog.clear
  claim never uses Roster.clear
  claim never uses Stock.clear

  @call_shows_itself_and_leaves(edit memory, level, request)
}

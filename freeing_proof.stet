// Proofs about where a free goes, for both nested and outermost calls, whatever their loads return.
part of nestalloc

internal fn Allocator.free_disposes_of_its_block_once(
  self,
  edit memory: Unruly,
  level: Level,
  take block: Block,
) {
  // A nested call writes its block in its own journal, once, and doesn't free it too. With wiping
  // on, the outermost call does the same, and any free is in a batch.
  claim every Allocator.enter<Unruly> returned call {
    Journal.add_free<Unruly>.calls.size == Int(@wipe or not call.is_outermost())
  }

  claim after Allocator.enter<Unruly> returned call {
    call.is_outermost() or Heap.free<Unruly> never called
  }

  claim before Journal.add_free<Unruly>(journal, _, address) {
    journal == journal_of(level) and address == block.address
  }

  // The outermost call shows itself before it frees its block. Any later free is in a batch.
  claim before Heap.free<Unruly>(_, _, address) {
    Backlog.next_free<Unruly> called or (not @wipe and is_shown(level) and address == block.address)
  }

  claim Allocator.dispose_of_block<Unruly>.calls.size == 1
  claim before Allocator.dispose_of_block<Unruly>(_, _, _, address, size) {
    is_shown(level) and address == block.address and size == block.size
  }

  @free(edit memory, level, block)
}

// With wiping on, a block's wipe is begun for its whole size, and it then goes to the call's own
// journal, once. So it can reach the heap only through a batch.
internal fn Allocator.block_goes_to_heap_or_journal_once(
  self,
  edit memory: Unruly,
  call: Call,
  block: Address,
  size: u32,
) {
  claim wiping.begin<Unruly>.calls.size == Int(@wipe)
  claim before wiping.begin<Unruly>(_, address, bytes) { address == block and bytes == size }
  claim Heap.free<Unruly>.calls.size == Int(call.is_outermost() and not @wipe)
  claim Journal.add_free<Unruly>.calls.size == Int(@wipe or not call.is_outermost())
  claim before Heap.free<Unruly>(_, _, address) { address == block }
  claim before Journal.add_free<Unruly>(journal, _, address) {
    journal == journal_of(call.level)
      and address == block
      and (wiping.begin<Unruly> called) == @wipe
  }

  // Only the outermost call collects the journals, and it doesn't once its own block is in one.
  claim before Allocator.collect_journals<Unruly>(_, _) {
    call.is_outermost() and Journal.add_free<Unruly> never called
  }

  @dispose_of_block(edit memory, call, block, size)
}

// Bookkeeping goes to the heap or to the call's own journal, once, and never to both.
internal fn Allocator.bookkeeping_goes_to_heap_or_journal_once(
  self,
  edit memory: Unruly,
  call: Call,
  books: Bookkeeping,
) {
  claim Heap.free<Unruly>.calls.size == Int(call.is_outermost())
  claim Journal.add_free<Unruly>.calls.size == Int(not call.is_outermost())
  claim before Heap.free<Unruly>(_, _, block) { block == books.address }
  claim before Journal.add_free<Unruly>(journal, _, entry) {
    journal == journal_of(call.level) and entry == books.address + 4
  }

  // Only the heap's owner takes it off the roster, which it does before it frees it.
  claim before Roster.remove<Unruly>(_, _, member) {
    call.is_outermost() and member == books.address + 8
  }

  claim before Heap.free<Unruly>(_, _, _) { Roster.remove<Unruly> called }

  @dispose_of_bookkeeping(edit memory, call, books)
}

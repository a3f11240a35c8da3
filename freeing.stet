// Where a block goes when its holder has finished with it.
//
// Every free ends in `return_to_heap` or in `add_to_journal`, from where a batch applies it later.
// The first two functions here choose between them.
//
//                      outermost call      nested call
//     a block          heap                journal
//     with wiping on   journal, to wipe    journal, to wipe
//     bookkeeping      heap                journal
part of nestalloc

fn Allocator.dispose_of_block(
  self,
  edit memory: any Memory,
  call: Call,
  block: Address,
  size: u32,
) {
  if @wipe {
    @queue_wipe(edit memory, call, block, size)
  } else if call.is_outermost() {
    @return_to_heap(edit memory, block)
  } else {
    add_to_journal(edit memory, call.level, block)
  }
}

// A nested call may have cut into a release that's still reading the tally. That's safe, since a
// deferred free writes only the link, and isn't applied until every such call is done with it.
fn Allocator.dispose_of_bookkeeping(self, edit memory: any Memory, call: Call, books: Bookkeeping) {
  if call.is_outermost() {
    roster_of(@top_level).remove(edit memory, books.member())
    @return_to_heap(edit memory, books.address)
  } else {
    add_to_journal(edit memory, call.level, books.entry())
  }
}

// A wipe may be longer than any handler can spend, so it's always left to the batches. Ordinary
// code then refills the stocks as it goes, too.
fn Allocator.queue_wipe(self, edit memory: any Memory, call: Call, block: Address, size: u32) {
  // The frees that have already returned are wiped first, whichever journals they're in.
  if call.is_outermost() { @move_journals_to_backlog(edit memory) }
  wiping.begin(edit memory, block, size)
  add_to_journal(edit memory, call.level, block)
}

fn Allocator.return_to_heap(self, edit memory: any Memory, block: Address) {
  @heap.free(edit memory, block)

  // This may be the room that a stock is waiting for.
  if pending.refills(edit memory) != 0 { mark_unsettled(edit memory) }
}

fn add_to_journal(edit memory: any Memory, level: Level, entry: Address) {
  journal_of(level).add_free(edit memory, entry)
  mark_unsettled(edit memory)
}

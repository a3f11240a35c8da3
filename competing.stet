// When ordinary code settles frees that were waiting together, the highest level has first call on
// the room that they make together.
//
// Those frees may take several batches, and a block that's cut before the last of them could spoil
// that room. So ordinary code saves it for the highest stock that's short, and keeps the heap
// meanwhile. A handler has only its one batch, so it does neither.
part of nestalloc

fn Allocator.stocks_can_compete(self) -> Bool { @stocks.size > 1 }

// Gives the heap up only when nothing is left. A handler that took it over between two batches
// would refill every stock from what had been freed so far.
fn Allocator.leave_keeping_heap(self, edit memory: any Memory, call: Call) {
  loop {
    if is_unsettled(edit memory) {
      @settle_batch(edit memory, call)
    } else if try_to_leave(edit memory, call) {
      return
    }
  }
}

// Whether the stock at `index` and all those below it have to wait for a later batch. They do if
// one of those is short too, and the heap can't fill this one yet, but may after more frees.
fn Allocator.must_save_room(
  self,
  edit memory: any Memory,
  call: Call,
  requested: StockSet,
  index: Size,
  shortfall: Size,
) -> Bool {
  if call.is_by_handler() or not has_stock_below(requested, index) { return false }
  are_frees_waiting = pending.has_frees(edit memory) or is_unsettled(edit memory)
  are_frees_waiting and not @heap.has_room(edit memory, room_of(@stocks[index]), shortfall)
}

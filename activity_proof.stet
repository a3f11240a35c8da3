// Proofs that the activity word shows a call for as long as it's using the allocator, whatever its
// loads return. They follow a call from its start to its end.
part of nestalloc

import ./step_proof { Request, Unruly, make_call }

// Whether the latest store to the activity word would tell a handler that it's nested.
spec fn is_shown(level: Level) -> Bool {
  last announce<Unruly>(_, now) returned _ and has_bit32(now.word, level)
}

internal fn Allocator.call_shows_itself_and_leaves(
  self,
  edit memory: Unruly,
  level: Level,
  take request: Request,
) {
  // A call shows itself before it looks for a block. `search_stays_shown` goes on from there.
  claim before Allocator.find_block<Unruly>(_, _, call) { is_shown(level) and call.level == level }

  // The owner reserves a stock while it adds to it, so that nobody borrows from it meanwhile.
  claim before Stock.deposit<Unruly>(stock) {
    last announce<Unruly>(_, now) returned _
      and now == quiet.entered_by(level).reserving(stock.plan.level)
  }

  // It's still shown when it begins to leave. After a search, `search_stays_shown` says so.
  claim before Allocator.leave<Unruly>(_, _, _) {
    Allocator.find_block<Unruly> called or is_shown(level)
  }

  // The call ends by leaving. `leaving_restores_the_activity_word` goes on from there.
  claim after Allocator.enter<Unruly> returned call {
    last Allocator.leave<Unruly>(_, _, leaving) returned _ and leaving == call
  }

  claim before announce<Unruly>(_, _) { Allocator.leave<Unruly> never called }

  make_call(self, edit memory, level, request)
}

// The activity word goes on showing the call while it uses the heap and the stocks.
internal fn Allocator.search_stays_shown(self, edit memory: Unruly, call: Call, size: Size) {
  claim before announce<Unruly>(_, now) { has_bit32(now.word, call.level) }

  _ = @find_block(edit memory, call, size)
}

// The activity word goes on showing the call from one batch of a run to the next.
internal fn Allocator.settling_all_stays_shown(self, edit memory: Unruly, call: Call) {
  claim before announce<Unruly>(_, now) { has_bit32(now.word, call.level) }

  @settle_all(edit memory, call)
}

// The activity word shows the call all through a batch.
internal fn Allocator.batch_stays_shown(self, edit memory: Unruly, call: Call) {
  claim before announce<Unruly>(_, now) { has_bit32(now.word, call.level) }

  @settle_batch(edit memory, call)
}

// A call that's leaving uses the heap only in a batch, and has shown itself again before each one,
// unless it's ordinary code that keeps the heap. It puts back the activity word that it found.
internal fn Allocator.leaving_restores_the_activity_word(self, edit memory: Unruly, call: Call) {
  claim before Allocator.settle_batch<Unruly>(_, _, owner) {
    ((call.level == 0 and @stocks.size > 1) or is_shown(call.level)) and owner == call
  }

  // In that case it has yet to give the heap up, and `keeping_the_heap_stays_shown` goes on from
  // there.
  claim before Allocator.leave_keeping_heap<Unruly>(_, _, owner) {
    announce<Unruly> never called and owner == call
  }

  claim Allocator.leave_keeping_heap<Unruly>.calls.size
    == Int(call.is_outermost() and call.level == 0 and @stocks.size > 1)

  claim last announce<Unruly>(_, now) returned _ and now == call.interrupted
  claim never uses Heap.allocate except [Allocator.settle_batch]
  claim never uses Heap.free except [Allocator.settle_batch]

  @leave(edit memory, call)
}

// Between its batches, ordinary code that keeps the heap changes the activity word only when it
// tries to leave. If it has another batch after that, the try has left it shown again.
internal fn Allocator.keeping_the_heap_stays_shown(self, edit memory: Unruly, call: Call) {
  claim never uses announce except [try_to_leave, Allocator.settle_batch]
  claim before Allocator.settle_batch<Unruly>(_, _, _) { try_to_leave<Unruly> never returned true }
  claim before try_to_leave<Unruly>(_, leaving) { leaving == call }

  @leave_keeping_heap(edit memory, call)
}

internal fn failing_to_leave_shows_the_call(edit memory: Unruly, call: Call) -> Bool {
  claim result == (is_unsettled<Unruly> returned false)
  claim result or is_shown(call.level)

  try_to_leave(edit memory, call)
}

// How a call leaves the allocator, and what the outermost one does on its way out.
part of nestalloc

fn Allocator.leave(self, edit memory: any Memory, call: Call) {
  memory.store(activity_word, call.interrupted.word)
  if not call.is_outermost() { return }

  // The heap is given up before each look at the journals. In the other order, a handler that came
  // between the two would leave an entry that nobody was going to read. This way, it finds the heap
  // free, and does its own work.
  while is_unsettled(edit memory) {
    memory.store(activity_word, call.activity().word)
    @settle_batch(edit memory)
    memory.store(activity_word, quiet.word)

    // Higher levels could keep a handler here for ever.
    if call.level > 0 { return }
  }
}

fn is_unsettled(edit memory: any Memory) -> Bool { memory.load(unsettled_word) != 0 }

fn Allocator.settle_batch(self, edit memory: any Memory) {
  // This is cleared first, so that an entry which the loop below misses sets it again.
  memory.store(unsettled_word, 0)
  for level in 0..=@top_level {
    if journal_of(level).collect(edit memory) is some(frees) {
      pending.add_frees(edit memory, frees)
    }
  }

  @apply_frees(edit memory)
  if pending.has_frees(edit memory) { memory.store(unsettled_word, 1) }
}

fn Allocator.apply_frees(self, edit memory: any Memory) {
  for _ in 0..@batch {
    block = pending.next_free(edit memory) else return
    @heap.free(edit memory, block)
  }
}

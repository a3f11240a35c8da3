// With wiping on, checks that a holder's bytes reach no other holder, that they're gone once
// ordinary code has made a call, and that blocks are wiped in order.
part of rig

// A block that has been given back, and still has `left` words of its holder's from `start` on.
data Unwiped {
  start: Address,
  end: Address,
  left: Size,
  level: Level,
  // When the call that gave it back began, if that was the outermost, and when it returned.
  outermost_from: Size?,
  returned_at: Size? = none,
}

// Checks a new block, and counts its words as written from now on.
fn Rig.check_clean(edit self, block: Block) {
  for word in block.address..block.address + block.size by word_size {
    verify(not @written.has(word), "a block was handed out with an earlier holder's bytes")
    @written.add(word)
  }
}

// After a call by ordinary code, a holder's words are only in the blocks that are held or shared.
fn Rig.check_no_traces(self) {
  sizes = @held.map(block => block.size) + @accounts.map(account => account.size)
  held_words = sizes.sum(size => Int(size).ceil_div(word_size))
  verify(@written.size <= held_words, "ordinary code left the bytes of a freed block")
}

fn Rig.watch_wipes(edit self, step: Step) {
  if step is :store(address, _) and @written.swap_remove(address) {
    @running().work.wiped += 1
    @check_order(address)
  }
}

// Follows a store over a holder's word. Giving a block back takes its first two, and the others
// mustn't be wiped while a block that's due earlier has any left.
fn Rig.check_order(edit self, address: Address) {
  // In a long call, the address that it freed may by now be in the middle of another block.
  index = @unwiped.find_where(block => block.start <= address < block.end) else {
    if address == @running().request.freeing { @note_unwiped(first_word_to_wipe(address)) }
    return
  }

  Unwiped { level, outermost_from, .. } = @unwiped[index]
  for earlier in @unwiped[..index] {
    verify(earlier.level != level, "a level's blocks were wiped out of order")
    verify(
      not (outermost_from is some(began) and earlier.returned_at is some(ended) and ended <= began),
      "an outermost call's block was wiped before one whose free had returned",
    )
  }

  @unwiped[index].left -= 1
  @unwiped.retain(block => block.left > 0)
}

// The next block's header ends the run of written words.
fn Rig.note_unwiped(edit self, start: Address) {
  var end = start
  while @written.has(end) { end += word_size }
  if end == start { return }

  OpenCall { level, outset, .. } = @running()
  outermost_from: Size? = if outset.activity == no_activity { outset.step } else { none }
  @unwiped.push(Unwiped { start, end, left: (end - start) / word_size, level, outermost_from })
}

// A call at `level` has returned, and with it the free of any block that it gave back.
fn Rig.note_return(edit self, level: Level, step: Size) {
  for edit block in @unwiped {
    if block.level == level and block.returned_at is none { block.returned_at = step }
  }
}

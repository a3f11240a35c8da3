// Proofs that the heap never gives a byte to two blocks, and never touches a block that's held.
//
// A new heap is whole (`Heap.is_whole`), and each call keeps it so. The memory has a fence, which
// is any word that isn't the heap's, and panics at a step there. So a call that never panics has
// kept off every such word, and it can't matter what a handler writes in them meanwhile.
//
// A `staged_` function is a copy of one in heap.stet, with the proof between its steps, and each
// `real_` function proves that the original does just the same. So edit the two together. A
// `proved_` function calls the original, and says what it did.
part of heap

pub fn staged_new(edit memory: Fenced, edit layout: ProofOnly<Layout>, start: Address) -> Heap? {
  proved require start % 4 == 0, memory.fence < start, start < 1 << 31, memory.cells.size < 1 << 32
  claim never panics
  claim terminates

  // A new heap is whole, and none of it is held.
  claim if result is some(heap) {
    heap.summary == start
      and heap.is_whole(memory, layout)
      and every block: Address { layout.room(block) == 0 }
  }

  claim if memory.cells.size >= start + 2048 { result is not none }

  end = memory.size().round_down(alignment)
  bin_count = bin_of(end) + 2
  prove bin_count == bin_for(end) + 2
  bitmap = start + word_size
  bins = bitmap + bin_count.ceil_div(32) * word_size
  first = (bins + bin_count * word_size + word_size).round_up(alignment)
  if end < first + min_span { return none }

  heap = Heap { summary: start, bitmap, bins, first, end }
  prove heap.fits(memory)
  proved_clear(edit memory, start, first)
  prove every done in start..first { done % 4 != 0 or memory.at(done) == 0 }
  memory.store(header_of(end), follows_free_flag)
  spec empty = Lists { bins: SpecMap(), history: [] }
  proof heap.zeros_are_empty(memory, empty)
  prove bin_of(end - first) == bin_for(end - first)
  proof bins_rise(end - first, end)
  heap.proved_link(edit memory, proof_only(empty), first, bin_of(end - first))
  spec lists = empty.with_block(first, bin_of(end - first))
  heap.proved_tag(edit memory, proof_only(lists), first, end - first)
  spec whole = Layout {
    spans: SpecMap<Int, Int>().with_entry(first, end - first),
    gaps: SpecMap<Int, Int>().with_entry(end, end - first),
    lists,
  }

  prove heap.is_tiled(whole) by {
    unfold heap.is_tiled(whole)
    unfold whole.is_apart()
  }

  prove heap.has_tags(memory, whole) by { unfold heap.has_tags(memory, whole) }
  prove heap.can_fence(whole, memory.fence) by { unfold heap.can_fence(whole, memory.fence) }
  layout = proof_only(whole)
  heap
}

pub fn real_new(edit memory: Fenced, edit layout: ProofOnly<Layout>, start: Address) -> Heap? {
  proved require start % 4 == 0, memory.fence < start, start < 1 << 31, memory.cells.size < 1 << 32
  claim same as staged_new except [layout]

  Heap.new(edit memory, start)
}

pub fn Heap.staged_allocate(
  self,
  edit memory: Fenced,
  edit layout: ProofOnly<Layout>,
  size: Size,
) -> Address? {
  proved require @is_whole(memory, layout)
  claim never panics
  claim terminates
  claim @is_whole(memory, layout) and memory.fence == old memory.fence

  // A block is aligned, is large enough, lies in the heap, and shares no byte with one that's held.
  claim if result is some(block) {
    block % 8 == 0
      and layout.room(block) >= size
      and @first <= block <= @end - layout.room(block)
      and every other: Address {
        room = (old layout).room(other)
        room == 0 or other + room <= block or block + layout.room(block) <= other
      }
  }

  // It's now held, and nothing else is held that wasn't, or has changed its size.
  claim every block: Address {
    if result == block {
      layout.room(block) > 0
    } else {
      layout.room(block) == (old layout).room(block)
    }
  }

  // A request is refused only if no free block is a sixteenth plus 16 bytes larger.
  claim if result is none {
    every block, _ in layout.lists.bins { layout.span(block) < size + size / 16 + 16 }
  }

  // One of a rounded size is refused only if no free block could hold it. See `rounding_fits`.
  claim if result is none and starts_bin(span_for(size)) {
    every block, _ in layout.lists.bins { layout.span(block) < size + 4 }
  }

  spec before = memory
  spec was = layout
  if size > @capacity() {
    prove every block, _ in was.lists.bins { was.span(block) <= @end - @first } by {
      @look_at(before, was, block)
    }

    return none
  }

  needed = max((u32(size) + word_size).round_up(alignment), min_span)
  prove needed == span_for(size)
  (found, found_span) = @staged_find(edit memory, layout, needed) else {
    prove every block, _ in was.lists.bins { was.span(block) < size + size / 16 + 16 } by {
      @look_at(before, was, block)
      margin_is_enough(size, was.span(block))
    }

    prove every block, _ in was.lists.bins {
      not starts_bin(needed) or was.span(block) < size + 4
    } by {
      @look_at(before, was, block)
      if was.span(block) >= needed { bins_rise(needed, was.span(block)) }
    }

    return none
  }

  proof @look_at(before, was, found)
  spec stop = found + found_span
  spec after = was.cut(found, u32(stop), needed)
  proof {
    @cut_is_tiled(before, was, found, u32(stop), needed)
    @look_at(before, was, stop)
    @stands_alone(was, found)
    @tags_are_no_links(before, was, found)
    @tags_are_no_links(before, was, stop)
    reads_header(before.at(stop - 4))
    reads_header(needed)
  }

  following = header_of(found + found_span)
  memory.store(following, memory.load(following) & ~follows_free_flag)
  proof @header_is_no_link(before, was.lists, stop, u32(was.header(stop) - 2))

  rest = found_span - needed
  if rest < min_span {
    @proved_unlink(edit memory, proof_only(was.lists), found)
    spec unlinked = memory
    memory.store(header_of(found), found_span)
    proof @header_is_no_link(unlinked, after.lists, found, found_span)
    proof @cut_has_tags(before, memory, was, found, u32(stop), needed)
    layout = proof_only(after)
    return found
  }

  prove not was.lists.has(found + rest - 8)
  @staged_resize(edit memory, proof_only(was.lists), found, found_span, rest)
  spec resized = memory
  memory.store(header_of(found + rest), needed | follows_free_flag)
  proof @header_is_no_link(resized, after.lists, found + rest, u32(needed + 2))
  proof @cut_has_tags(before, memory, was, found, u32(stop), needed)
  layout = proof_only(after)
  found + rest
}

pub fn Heap.real_allocate(
  self,
  edit memory: Fenced,
  edit layout: ProofOnly<Layout>,
  size: Size,
) -> Address? {
  proved require @is_whole(memory, layout)
  claim same as Heap.staged_allocate except [layout]

  @allocate(edit memory, size)
}

pub fn Heap.staged_free(self, edit memory: Fenced, edit layout: ProofOnly<Layout>, block: Address) {
  proved require @is_whole(memory, layout), layout.room(block) > 0
  proved require not (block <= memory.fence < block + layout.room(block) + 4)
  claim never panics
  claim terminates
  claim @is_whole(memory, layout) and memory.fence == old memory.fence

  // The block is no longer held, and every other is as it was.
  claim every other: Address {
    layout.room(other) == if other == block { 0 } else { (old layout).room(other) }
  }

  spec before = memory
  spec was = layout
  proof @look_at(before, was, block)
  header = memory.load(header_of(block))
  prove header == was.header(block)
  proof reads_header(header)
  if is_free(header) {
    panic("a block was freed twice, or came from another allocator")
  }

  var span = span_in(header)
  following = block + span
  prove span == was.span(block)
  proof @look_at(before, was, following)
  following_header = memory.load(header_of(following))
  prove following_header == was.header(following)
  proof reads_header(following_header)
  prove is_free(following_header) == was.lists.has(following)

  spec start = u32(block - was.gap_before(block))
  spec stop = u32(following + if was.lists.has(following) { was.span(following) } else { 0 })
  spec lists = if was.lists.has(following) { was.lists.without(following) } else { was.lists }
  spec after = was.merged(block, following, start, stop)
  spec flagged = if stop == following {
    before.with_word(stop - 4, before.at(stop - 4) | follows_free_flag)
  } else {
    before
  }

  proof {
    @look_at(before, was, start)
    prove was.merges(block, following, start, stop)
    @merge_is_tiled(before, was, block, following, start, stop)
    @tags_are_no_links(before, was, block)
    @tags_are_no_links(before, was, start)
    @tags_are_no_links(before, was, following)
    @tags_are_no_links(before, was, stop)
  }

  if is_free(following_header) {
    @proved_unlink(edit memory, proof_only(was.lists), following)
    span += span_in(following_header)
  } else {
    memory.store(header_of(following), following_header | follows_free_flag)
    proof @header_is_no_link(before, lists, following, following_header | follows_free_flag)
  }

  prove span == stop - block and @has_lists(memory, lists)
  prove @only_lists_differ(flagged, memory, was.lists)
  if (header & follows_free_flag) == 0 {
    prove start == block and bin_of(span) == bin_for(span)
    proof bins_rise(span, @end)
    @proved_link(edit memory, proof_only(lists), block, bin_of(span))
    prove identical(after.lists, lists.with_block(block, bin_of(span))) by {
      unfold lists.moved(start, span)
    }

    prove @only_lists_differ(flagged, memory, was.lists.with_block(start, 0))
    @proved_tag(edit memory, proof_only(after.lists), block, span)
    prove @only_lists_differ(
      with_merged_tags(before, block, following, start, stop),
      memory,
      was.lists.with_block(start, 0),
    )
  } else {
    spec unlinked = memory
    memory.store(header_of(block), free_flag)
    proof @header_is_no_link(unlinked, lists, block, free_flag)
    prove memory.at(block - 8) == block - start
    previous_span = memory.load(header_of(block) - word_size)
    prove previous_span == block - start
    @staged_resize(
      edit memory,
      proof_only(lists),
      block - previous_span,
      previous_span,
      previous_span + span,
    )
    prove @only_lists_differ(
      with_merged_tags(before, block, following, start, stop),
      memory,
      was.lists.with_block(start, 0),
    )
  }

  proof @merge_has_tags(before, memory, was, block, following, start, stop)
  layout = proof_only(after)
}

pub fn Heap.real_free(self, edit memory: Fenced, edit layout: ProofOnly<Layout>, block: Address) {
  proved require @is_whole(memory, layout), layout.room(block) > 0
  proved require not (block <= memory.fence < block + layout.room(block) + 4)
  claim same as Heap.staged_free except [layout]

  @free(edit memory, block)
}

// Whether a word is none of the heap's business: it's below the heap, or in a block that's held.
spec fn Heap.is_foreign(self, layout: Layout, block: Int, address: Int) -> Bool {
  address < @summary or block <= address < block + layout.room(block)
}

// Whatever is written in such a word, the heap is still whole, and any of them can be the fence.
pub proof fn Heap.ignores_foreign_words(
  self,
  memory: Fenced,
  layout: Layout,
  block: Int,
  address: Int,
  value: u32,
) {
  require @is_whole(memory, layout), @is_foreign(layout, block, address)
  claim @is_whole(memory.with_word(address, value), layout)
  claim @is_whole(Fenced { ..memory, fence: address }, layout)

  written = memory.with_word(address, value)
  if layout.spans.has(block) { @stands_alone(layout, block) }
  prove every other, _ in layout.spans { layout.is_clear_of(other, address) }

  prove @can_fence(layout, address)
  prove not layout.lists.has_link_at(address)

  @lists_are_kept(memory, written, layout.lists)
  prove every end, span in layout.gaps { address != end - 8 and memory.at(end - 8) == span } by {
    @look_at(memory, layout, end)
  }

  prove @has_tags(written, layout)
}

fn Heap.staged_find(
  self,
  edit memory: Fenced,
  layout: ProofOnly<Layout>,
  needed: u32,
) -> (Address, u32)? {
  proved require @is_whole(memory, layout), needed <= @end, needed % 8 == 0
  claim never panics
  claim terminates
  claim identical(memory, old memory)
  claim if result is some((block, span)) {
    layout.lists.has(block) and span == layout.span(block) and span >= needed
  }

  claim if result is none {
    every _, bin in layout.lists.bins {
      bin < bin_for(needed) or (bin == bin_for(needed) and needed >= 256 and not starts_bin(needed))
    }
  }

  spec before = memory
  proof bins_rise(needed, @end)
  bin = bin_of(needed)
  prove bin == bin_for(needed)
  prove every each in 0..@bin_count() { leads_on(before, layout.lists, @bins + 4 * each, each) }

  prove every block, _ in layout.lists.bins {
    @head(before, layout.lists.bin(block)) != 0 and layout.lists.bin(block) < @bin_count()
  } by {
    @is_reached(before, layout.lists, block)
  }

  closest = memory.load(@head_of(bin))
  prove closest == @head(before, bin)
  if closest != no_block {
    proof @look_at(before, layout, closest)
    span = span_in(memory.load(header_of(closest)))
    if span >= needed { return (closest, span) }
    proof bins_rise(span, needed - 8)
  }

  filled = try @proved_search(edit memory, bin + 1)
  larger = memory.load(@head_of(filled))
  prove larger == @head(before, filled) and layout.lists.bin(larger) == filled
  proof @look_at(before, layout, larger)
  proof if layout.span(larger) < needed { bins_rise(layout.span(larger), needed) }
  (larger, span_in(memory.load(header_of(larger))))
}

fn Heap.staged_resize(
  self,
  edit memory: Fenced,
  lists: ProofOnly<Lists>,
  block: Address,
  old_span: u32,
  span: u32,
) {
  proved require @has_lists(memory, lists), @can_tag(memory, lists, block, span)
  proved require lists.bin(block) == bin_for(old_span)
  claim never panics
  claim @has_lists(memory, lists.moved(block, span))
  claim @only_lists_differ(with_tags(old memory, block, span), memory, lists)

  spec before = memory
  proof @neighbors_are_linked(before, lists, block)
  proof bins_rise(span, @end)
  prove bin_of(span) == bin_for(span) and bin_of(old_span) == bin_for(old_span)
  if bin_of(span) != bin_of(old_span) {
    @proved_unlink(edit memory, lists, block)
    @proved_link(edit memory, proof_only(lists.without(block)), block, bin_of(span))
  }

  @proved_tag(edit memory, proof_only(lists.moved(block, span)), block, span)
}

fn Heap.proved_tag(self, edit memory: Fenced, lists: ProofOnly<Lists>, block: Address, span: u32) {
  proved require @has_lists(memory, lists), @can_tag(memory, lists, block, span)
  claim never panics
  claim identical(memory, with_tags(old memory, block, span)) and @has_lists(memory, lists)

  spec before = memory
  tag_as_free(edit memory, block, span)
  prove identical(memory, with_tags(before, block, span))
  prove every other, _ in lists.bins { other % 8 == 0 }

  proof @lists_are_kept(before, memory, lists)
}

fn proved_clear(edit memory: Fenced, start: Address, end: Address) {
  proved require start % 4 == 0, memory.fence < start, end <= memory.cells.size
  claim never panics
  claim memory.fence == old memory.fence and memory.cells.size == old memory.cells.size
  claim every address in start..end { address % 4 != 0 or memory.at(address) == 0 }

  clear_words(edit memory, start, end)
}

// What it means for the heap to be cut into blocks whose tags tell the truth, and the lemmas that
// cutting and merging keep that so. heap_proof.stet uses them.
part of heap

// `spans` has every block, and `gaps` has the span of each free one by the address where it ends.
pub spec data Layout { spans: SpecMap<Int, Int>, gaps: SpecMap<Int, Int>, lists: Lists }

spec fn Layout.span(self, block: Int) -> Int { @spans.get(block) else 0 }
spec fn Layout.gap_before(self, block: Int) -> Int { @gaps.get(block) else 0 }
spec fn Layout.is_held(self, block: Int) -> Bool { @spans.has(block) and not @lists.has(block) }

// How many bytes the holder of a block may use, or 0 if there's no such block.
pub spec fn Layout.room(self, block: Int) -> Int {
  if @is_held(block) { @span(block) - 4 } else { 0 }
}

spec fn Layout.header(self, block: Int) -> Int {
  @span(block) + (if @lists.has(block) { 1 } else { 0 }) + (if @gaps.has(block) { 2 } else { 0 })
}

// Whether a block is in the heap, ends where another begins, and is in the right bin if it's free.
spec fn Heap.is_placed(self, layout: Layout, block: Int) -> Bool {
  span = layout.span(block)
  block % 8 == 0
    and span % 8 == 0
    and span >= 16
    and @first <= block
    and block + span <= @end
    and (block + span == @end or layout.spans.has(block + span))
    and (not layout.lists.has(block)
      or (layout.lists.bin(block) == bin_for(span)
        and layout.gap_before(block + span) == span
        and not layout.gaps.has(block)))
}

spec fn Layout.is_apart(self) -> Bool {
  opaque
  every a, span in @spans {
    every b, _ in @spans { b <= a or a + span <= b }
  }
}

// Whether the blocks fill the heap without overlapping, and no two free ones are neighbors.
spec fn Heap.is_tiled(self, layout: Layout) -> Bool {
  opaque
  layout.spans.has(@first)
    and layout.is_apart()
    and (every block, _ in layout.spans { @is_placed(layout, block) })
    and (every block, _ in layout.lists.bins { layout.spans.has(block) })
    and every end, span in layout.gaps {
      layout.lists.has(end - span) and layout.span(end - span) == span
    }
}

spec fn Heap.has_tags(self, memory: Fenced, layout: Layout) -> Bool {
  opaque
  memory.at(@end - 4) == layout.header(@end)
    and (every block, _ in layout.spans { memory.at(block - 4) == layout.header(block) })
    and every end, span in layout.gaps { memory.at(end - 8) == span }
}

spec fn Layout.is_clear_of(self, block: Int, fence: Int) -> Bool {
  fence != block - 4 and not (@lists.has(block) and block <= fence < block + @span(block))
}

// Whether the fence is in no header and no free block.
spec fn Heap.can_fence(self, layout: Layout, fence: Int) -> Bool {
  opaque
  fence != @end - 4 and every block, _ in layout.spans { layout.is_clear_of(block, fence) }
}

spec fn Heap.is_whole(self, memory: Fenced, layout: Layout) -> Bool {
  @has_lists(memory, layout.lists)
    and @is_tiled(layout)
    and @has_tags(memory, layout)
    and @can_fence(layout, memory.fence)
}

// What's known of an address, if it's a block's or the end's.
proof fn Heap.look_at(self, memory: Fenced, layout: Layout, block: Int) {
  require @is_whole(memory, layout)

  spec gap = layout.gap_before(block)
  claim layout.spans.has(block) or not layout.lists.has(block)
  claim if layout.spans.has(block) {
    @is_placed(layout, block) and layout.is_clear_of(block, memory.fence)
  }

  claim if layout.spans.has(block) or block == @end {
    memory.at(block - 4) == layout.header(block) and memory.fence != block - 4
  }

  claim if layout.gaps.has(block) {
    layout.lists.has(block - gap)
      and layout.span(block - gap) == gap
      and memory.at(block - 8) == gap
      and @is_placed(layout, block - gap)
  }
}

// No other block begins inside this one, or reaches into it.
proof fn Heap.stands_alone(self, layout: Layout, block: Int) {
  require @is_tiled(layout), layout.spans.has(block)
  claim every other, span in layout.spans {
    other % 8 == 0
      and span >= 16
      and (other == block or other + span <= block or block + layout.span(block) <= other)
  }

  claim every other, _ in layout.lists.bins { layout.spans.has(other) }
}

// The lists once a block is in the bin for `span`, whether or not it was in one before.
spec fn Lists.moved(self, block: Address, span: Int) -> Lists {
  opaque

  claim every other: Int { result.has(other) == (other == block or @has(other)) }
  claim every other: Int {
    result.bin(other) == if other == block { bin_for(span) } else { @bin(other) }
  }

  if not @has(block) { return @with_block(block, u32(bin_for(span))) }
  if @bin(block) == bin_for(span) {
    self
  } else {
    @without(block).with_block(block, u32(bin_for(span)))
  }
}

spec fn with_tags(memory: Fenced, block: Address, span: Int) -> Fenced {
  require 0 <= span < (1 << 32) - 1

  memory.with_word(block - 4, u32(span + 1)).with_word(block + span - 8, u32(span))
}

// Whether a free block's tags can be written without touching the fence or a link.
spec fn Heap.can_tag(self, memory: Fenced, lists: Lists, block: Int, span: Int) -> Bool {
  span % 8 == 0
    and span >= 16
    and block % 8 == 0
    and @first <= block
    and block + span <= @end
    and memory.fence != block - 4
    and memory.fence != block + span - 8
    and not lists.has(block - 8)
    and not lists.has(block + span - 8)
}

// The span of the block that's cut for a request.
spec fn span_for(size: Int) -> Int { max((size + 11) / 8 * 8, 16) }

proof fn margin_is_enough(size: Int, span: Int) {
  require size >= 0, span < 1 << 32, span % 8 == 0

  spec needed = span_for(size)
  claim if span >= size + size / 16 + 16 {
    bin_for(span) >= bin_for(needed) + if needed >= 256 { 1 } else { 0 }
  }

  if span >= size + size / 16 + 16 {
    if needed >= 256 { next_bin_is_near(u32(needed), u32(span)) }
  }
}

proof fn next_bin_is_near(needed: u32, span: u32) {
  require needed >= 256, span >= needed + needed / 16
  claim bin_of(span) > bin_of(needed) by bits
}

// Whether every block in this span's bin is at least as large.
spec fn starts_bin(span: Int) -> Bool { bin_for(span - 8) < bin_for(span) }

// A rounded size is enough, takes at most a sixteenth more room, and has a span that starts a bin.
pub proof fn rounding_fits(size: Size) {
  require size < 1 << 32

  spec span = (size + 11) / 8 * 8
  claim size <= rounded(size) and rounded(size) + 4 <= span + span / 16
  claim rounded(size) + 4 >= 1 << 32 or starts_bin(span_for(rounded(size)))
}

// The layout once `needed` bytes have been taken from a free block, which ends at `stop`.
spec fn Layout.cut(self, block: Address, stop: Address, needed: u32) -> Layout {
  require block + needed <= stop

  start = u32(stop - needed)
  if start - block < 16 {
    return Layout { ..self, gaps: @gaps.without(stop), lists: @lists.without(block) }
  }

  rest = u32(start - block)
  Layout {
    spans: @spans.with_entry(block, rest).with_entry(start, needed),
    gaps: @gaps.without(stop).with_entry(start, rest),
    lists: @lists.moved(block, rest),
  }
}

// The layout once a block has joined any free neighbors, to make one from `start` to `stop`.
spec fn Layout.merged(
  self,
  block: Address,
  following: Address,
  start: Address,
  stop: Address,
) -> Layout {
  require start <= stop

  span = u32(stop - start)
  absorbs = @lists.has(following)
  Layout {
    spans: (if absorbs { @spans.without(following) } else { @spans }).without(block)
      .with_entry(start, span),
    gaps: @gaps.without(block).with_entry(stop, span),
    lists: (if absorbs { @lists.without(following) } else { @lists }).moved(start, span),
  }
}

proof fn Heap.cut_is_tiled(
  self,
  memory: Fenced,
  layout: Layout,
  block: Address,
  stop: Address,
  needed: u32,
) {
  require @is_whole(memory, layout), layout.lists.has(block), stop == block + layout.span(block)
  require needed % 8 == 0, 16 <= needed <= layout.span(block)

  spec after = layout.cut(block, stop, needed)
  claim @is_tiled(after) and @can_fence(after, memory.fence)

  @look_at(memory, layout, block)
  @stands_alone(layout, block)
  prove after.is_apart() by { unfold @is_tiled(layout) }

  prove every other, _ in after.spans {
    @is_placed(after, other) and after.is_clear_of(other, memory.fence)
  } by {
    @look_at(memory, layout, other)
  }

  prove every end, span in after.gaps {
    after.lists.has(end - span) and after.span(end - span) == span
  } by {
    @look_at(memory, layout, end)
  }

  prove every other, _ in after.lists.bins { after.spans.has(other) }
}

proof fn Heap.merge_is_tiled(
  self,
  memory: Fenced,
  layout: Layout,
  block: Address,
  following: Address,
  start: Address,
  stop: Address,
) {
  require @is_whole(memory, layout), layout.is_held(block), following == block + layout.span(block)
  require start == block - layout.gap_before(block), start <= stop
  require stop == following + if layout.lists.has(following) { layout.span(following) } else { 0 }
  require not (block <= memory.fence < following)

  spec after = layout.merged(block, following, start, stop)
  claim @is_tiled(after) and @can_fence(after, memory.fence)
  claim not (start <= memory.fence < stop) and (stop == @end or layout.is_held(stop))

  @look_at(memory, layout, block)
  @look_at(memory, layout, start)
  @look_at(memory, layout, following)
  @look_at(memory, layout, stop)
  @stands_alone(layout, block)
  @stands_alone(layout, start)
  prove every other, span in layout.spans {
    other == start
      or other == block
      or (other == following and stop != following)
      or other + span <= start
      or stop <= other
  }

  prove after.is_apart()

  prove every other, _ in after.spans {
    @is_placed(after, other) and after.is_clear_of(other, memory.fence)
  } by {
    @look_at(memory, layout, other)
  }

  prove every end, span in after.gaps {
    after.lists.has(end - span) and after.span(end - span) == span
  } by {
    @look_at(memory, layout, end)
  }

  prove every other, _ in after.lists.bins { after.spans.has(other) }
}

// A store to a header leaves the lists as they were.
proof fn Heap.header_is_no_link(self, memory: Fenced, lists: Lists, block: Int, value: u32) {
  require @has_lists(memory, lists), block % 8 == 0, block >= @first, not lists.has(block - 8)
  claim @has_lists(memory.with_word(block - 4, value), lists)

  @lists_are_kept(memory, memory.with_word(block - 4, value), lists)
}

// The tags of a block, or of the end, aren't among the links of any free block.
proof fn Heap.tags_are_no_links(self, memory: Fenced, layout: Layout, block: Int) {
  require @is_whole(memory, layout), layout.spans.has(block) or block == @end
  claim not layout.lists.has_link_at(block - 4) and not layout.lists.has_link_at(block - 8)

  @look_at(memory, layout, block - 8)
}

proof fn reads_header(header: u32) {
  claim span_in(header) == header / 8 * 8 and is_free(header) == (header % 2 == 1)
  claim ((header & follows_free_flag) == 0) == (header % 4 < 2)
  claim (header | follows_free_flag) == header + if header % 4 < 2 { 2 } else { 0 }
  claim (header & ~follows_free_flag) == header - if header % 4 < 2 { 0 } else { 2 }
}

// The tags that `allocate` writes, apart from what it does to the lists.
spec fn with_cut_tags(
  memory: Fenced,
  layout: Layout,
  block: Address,
  stop: Address,
  needed: u32,
) -> Fenced {
  require block + needed <= stop, 2 <= layout.header(stop) < 1 << 32, needed + 2 < 1 << 32

  cleared = memory.with_word(stop - 4, u32(layout.header(stop) - 2))
  rest = stop - block - needed
  if rest < 16 { return cleared.with_word(block - 4, u32(stop - block)) }
  with_tags(cleared, block, rest).with_word(block + rest - 4, u32(needed + 2))
}

proof fn Heap.cut_has_tags(
  self,
  before: Fenced,
  memory: Fenced,
  layout: Layout,
  block: Address,
  stop: Address,
  needed: u32,
) {
  require @is_whole(before, layout), layout.lists.has(block), stop == block + layout.span(block)
  require needed % 8 == 0, 16 <= needed <= layout.span(block), 2 <= layout.header(stop) < 1 << 32
  require @only_lists_differ(
    with_cut_tags(before, layout, block, stop, needed),
    memory,
    layout.lists,
  )

  spec after = layout.cut(block, stop, needed)
  claim @has_tags(memory, after)

  start = stop - needed
  @look_at(before, layout, block)
  @look_at(before, layout, stop)
  @look_at(before, layout, @end)
  @tags_are_no_links(before, layout, @end)
  @stands_alone(layout, block)
  prove start - block < 16
    or not (layout.lists.has_link_at(start - 8)
      or layout.lists.has_link_at(start - 4)
      or layout.spans.has(start))
  prove every other, _ in after.spans { memory.at(other - 4) == after.header(other) } by {
    @look_at(before, layout, other)
    if layout.spans.has(other) { @tags_are_no_links(before, layout, other) }
  }

  prove every end, span in after.gaps { memory.at(end - 8) == span } by {
    @look_at(before, layout, end)
    if layout.gaps.has(end) { @tags_are_no_links(before, layout, end) }
  }
}

// The tags that `free` writes, apart from what it does to the lists.
spec fn with_merged_tags(
  memory: Fenced,
  block: Address,
  following: Address,
  start: Address,
  stop: Address,
) -> Fenced {
  require start <= stop, stop - start < (1 << 32) - 1

  flagged = if stop == following {
    memory.with_word(stop - 4, memory.at(stop - 4) | follows_free_flag)
  } else {
    memory
  }

  marked = if start == block { flagged } else { flagged.with_word(block - 4, free_flag) }
  with_tags(marked, start, stop - start)
}

// Whether freeing `block` makes a free block from `start` to `stop`.
spec fn Layout.merges(
  self,
  block: Address,
  following: Address,
  start: Address,
  stop: Address,
) -> Bool {
  @is_held(block)
    and following == block + @span(block)
    and start == block - @gap_before(block)
    and stop == following + (if @lists.has(following) { @span(following) } else { 0 })
    and start <= stop
    and stop - start < (1 << 32) - 1
}

proof fn Heap.merge_has_tags(
  self,
  before: Fenced,
  memory: Fenced,
  layout: Layout,
  block: Address,
  following: Address,
  start: Address,
  stop: Address,
) {
  require @is_whole(before, layout), layout.merges(block, following, start, stop)
  require not (block <= before.fence < following)
  require @only_lists_differ(
    with_merged_tags(before, block, following, start, stop),
    memory,
    layout.lists.with_block(start, 0),
  )

  spec after = layout.merged(block, following, start, stop)
  claim @has_tags(memory, after)

  @merge_is_tiled(before, layout, block, following, start, stop)
  @look_at(before, layout, block)
  @look_at(before, layout, start)
  @look_at(before, layout, following)
  @look_at(before, layout, stop)
  @look_at(before, layout, @end)
  @tags_are_no_links(before, layout, @end)
  @stands_alone(layout, block)
  @stands_alone(layout, start)
  if layout.lists.has(following) { @stands_alone(layout, following) }
  reads_header(before.at(stop - 4))
  prove every other, span in layout.spans {
    other == start
      or other == block
      or (other == following and stop != following)
      or other + span <= start
      or stop <= other
  }

  prove memory.at(@end - 4) == after.header(@end)
  prove every other, _ in after.spans { memory.at(other - 4) == after.header(other) } by {
    @look_at(before, layout, other)
    @tags_are_no_links(before, layout, other)
  }

  prove every end, span in after.gaps { memory.at(end - 8) == span } by {
    @look_at(before, layout, end)
    @tags_are_no_links(before, layout, end)
  }
}

proof fn Heap.zeros_are_empty(self, memory: Fenced, lists: Lists) {
  require @fits(memory), every block: Int { not lists.has(block) }
  require every address in @summary..@first { address % 4 != 0 or memory.at(address) == 0 }
  claim @has_lists(memory, lists)
}

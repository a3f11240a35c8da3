// The main heap: segregated free lists with boundary tags, in the manner of TLSF. Allocating and
// freeing have no loops. Its lists are half-updated in the middle of a call, so only one call may
// be in it at a time.
//
// A block is known by the address of its first usable byte, and its header is the word before that.
// The header holds two flags and the block's span, which is the distance to the next block.
//
//     in use:  | header | the caller's bytes                 |
//     free:    | header | next | referrer |   ...   | span   |
//
// `next` links the free blocks of one bin, and `referrer` is the address of the word that links to
// this one. Two free blocks are never neighbors.

part heap_proof, layout_proof, list_proof

import ./memory { Address, Memory, Ram, clear_words, no_block, word_size }

const alignment: u32 = 8
const min_span: u32 = 4 * word_size

const free_flag: u32 = 1
const follows_free_flag: u32 = 2

// Where the heap's parts are. `bitmap` has a bit for each bin that holds a block, and `summary` has
// a bit for each word of the bitmap that isn't zero. `end` is an empty block that's always in use.
pub type Heap { summary: Address, bitmap: Address, bins: Address, first: Address, end: Address }

// Makes an empty heap of all the memory from `start` on, or returns none if that's too little.
pub fn Heap.new(edit memory: any Memory, start: Address) -> Heap? {
  end = memory.size().round_down(alignment)

  // The search looks one bin past that of the largest block.
  bin_count = bin_of(end) + 2
  bitmap = start + word_size
  bins = bitmap + bin_count.ceil_div(32) * word_size
  first = (bins + bin_count * word_size + word_size).round_up(alignment)
  if end < first + min_span { return none }

  heap = Heap { summary: start, bitmap, bins, first, end }
  clear_words(edit memory, start, first)
  memory.store(header_of(end), follows_free_flag)
  heap.link(edit memory, first, bin_of(end - first))
  tag_as_free(edit memory, first, end - first)
  heap
}

pub spec fn Heap.start(self) -> Address { @summary }

// The size of the largest block that an empty heap can give.
pub fn Heap.capacity(self) -> u32 { @end - @first - word_size }

// Returns a block of at least `size` bytes.
pub fn Heap.allocate(self, edit memory: any Memory, size: Size) -> Address? {
  claim memory.steps() - old memory.steps() <= if result is none { 4 } else { 27 }

  if size > @capacity() { return none }
  needed = max((u32(size) + word_size).round_up(alignment), min_span)
  (found, found_span) = try @find(edit memory, needed)

  following = header_of(found + found_span)
  memory.store(following, memory.load(following) & ~follows_free_flag)

  rest = found_span - needed
  if rest < min_span {
    @unlink(edit memory, found)
    memory.store(header_of(found), found_span)
    return found
  }

  // Cutting from the far end leaves the rest where it is, and usually in the same bin.
  @resize(edit memory, found, found_span, rest)
  memory.store(header_of(found + rest), needed | follows_free_flag)
  found + rest
}

// Rounds a size up, by at most a sixteenth of its room, so that its span is the least in its bin.
// Every hole in that bin is then enough, so one that's a little too small can't hide the others.
pub fn rounded(size: Size) -> Size {
  span = (size + word_size).round_up(alignment)
  span.round_up(Int(alignment) << (span >> 8).bit_width()) - word_size
}

// Whether `count` blocks of a rounded size could all be allocated. It changes nothing, and looks at
// no more than that many holes.
pub fn Heap.has_room(self, edit memory: any Memory, size: Size, count: Size) -> Bool {
  if size > @capacity() { return count == 0 }
  needed = max(u32(size) + word_size, min_span)

  var found = 0, next_bin = bin_of(needed), hole = no_block
  for _ in 0..count {
    if hole == no_block {
      bin = @first_filled_bin(edit memory, next_bin) else return false
      (hole, next_bin) = (memory.load(@head_of(bin)), bin + 1)
    }

    found += span_in(memory.load(header_of(hole))) / needed
    if found >= count { break }
    hole = memory.load(hole)
  }

  true
}

// Frees a block, and merges it with any free neighbors.
pub fn Heap.free(self, edit memory: any Memory, block: Address) {
  claim memory.steps() - old memory.steps() <= 28

  header = memory.load(header_of(block))
  if is_free(header) {
    panic("a block was freed twice, or came from another allocator")
  }

  var span = span_in(header)
  following = block + span
  following_header = memory.load(header_of(following))
  if is_free(following_header) {
    @unlink(edit memory, following)
    span += span_in(following_header)
  } else {
    memory.store(header_of(following), following_header | follows_free_flag)
  }

  if (header & follows_free_flag) == 0 {
    @link(edit memory, block, bin_of(span))
    tag_as_free(edit memory, block, span)
  } else {
    // This header is about to be swallowed, and is marked only to catch a second free.
    memory.store(header_of(block), free_flag)
    previous_span = memory.load(header_of(block) - word_size)
    @resize(edit memory, block - previous_span, previous_span, previous_span + span)
  }
}

// Returns the blocks that are in use and the spans of the others, for a census between calls.
pub fn Heap.walk(self, ram: Ram) -> (List<Address>, List<Int>) {
  var in_use = List<Address>(), gaps = List<Int>(), block = @first
  while block != @end {
    header = ram.word(header_of(block))
    if span_in(header) < min_span { panic("the header of the block at {block} is damaged") }
    if is_free(header) { gaps.push(span_in(header)) } else { in_use.push(block) }
    block += span_in(header)
  }

  (in_use, gaps)
}

// Returns a free block and its span. It tries the first block of the span's own bin, which lets a
// buffer reuse a hole of exactly its size, and then the higher bins, where every block is enough.
fn Heap.find(self, edit memory: any Memory, needed: u32) -> (Address, u32)? {
  bin = bin_of(needed)
  closest = memory.load(@head_of(bin))
  if closest != no_block {
    span = span_in(memory.load(header_of(closest)))
    if span >= needed { return (closest, span) }
  }

  larger = memory.load(@head_of(try @first_filled_bin(edit memory, bin + 1)))
  (larger, span_in(memory.load(header_of(larger))))
}

fn Heap.first_filled_bin(self, edit memory: any Memory, lowest: u32) -> u32? {
  var row = lowest / 32
  var bits = memory.load(@bitmap + row * word_size) & bits_from(lowest % 32)
  if bits == 0 {
    rows = memory.load(@summary) & bits_from(row + 1)
    if rows == 0 { return none }
    row = u32(rows.trailing_zeros())
    bits = memory.load(@bitmap + row * word_size)
  }

  row * 32 + u32(bits.trailing_zeros())
}

// Moves the end of a free block.
fn Heap.resize(self, edit memory: any Memory, block: Address, old_span: u32, span: u32) {
  claim memory.steps() - old memory.steps() <= 17

  if bin_of(span) != bin_of(old_span) {
    @unlink(edit memory, block)
    @link(edit memory, block, bin_of(span))
  }

  tag_as_free(edit memory, block, span)
}

fn Heap.link(self, edit memory: any Memory, block: Address, bin: u32) {
  head = @head_of(bin)
  next = memory.load(head)
  memory.store(block, next)
  memory.store(block + word_size, head)
  memory.store(head, block)
  if next == no_block { @flip_bin(edit memory, bin) } else { memory.store(next + word_size, block) }
}

fn Heap.unlink(self, edit memory: any Memory, block: Address) {
  next = memory.load(block)
  referrer = memory.load(block + word_size)
  memory.store(referrer, next)
  if next != no_block {
    memory.store(next + word_size, referrer)
  } else if referrer < @first {
    @flip_bin(edit memory, (referrer - @bins) / word_size)
  }
}

// Records that a bin has gained its first block, or lost its last.
fn Heap.flip_bin(self, edit memory: any Memory, bin: u32) {
  row = bin / 32
  address = @bitmap + row * word_size
  before = memory.load(address)
  after = before ^ (1 << (bin % 32))
  memory.store(address, after)
  if before == 0 or after == 0 { memory.store(@summary, memory.load(@summary) ^ (1 << row)) }
}

fn Heap.head_of(self, bin: u32) -> Address { @bins + bin * word_size }

fn tag_as_free(edit memory: any Memory, block: Address, span: u32) {
  memory.store(header_of(block), span | free_flag)
  memory.store(header_of(block + span) - word_size, span)
}

// Spans under 256 bytes have a bin each. After that, there are 16 bins to each power of two.
fn bin_of(span: u32) -> u32 {
  units = span / alignment
  shift = u32((units >> 5).bit_width())
  shift * 16 + (units >> shift)
}

fn bits_from(lowest: u32) -> u32 { u32.max_value() <<% lowest }

fn header_of(block: Address) -> Address { block - word_size }
fn span_in(header: u32) -> u32 { header & ~(alignment - 1) }
fn is_free(header: u32) -> Bool { (header & free_flag) != 0 }

// The memory that the allocator works in. All of the allocator's changing state is kept there, and
// is reached one word at a time, so there's no hidden step that an interrupt couldn't come before.

// A position in memory, counted in bytes.
pub type Address = u32

pub const word_size: u32 = 4

// Ends a linked list. The allocator's own words come first in memory, so no block is here.
pub const no_block: Address = 0

// Each load or store is one memory step. There's no compare-and-swap, and no way to hold off an
// interrupt.
pub trait Memory {
  size(self) -> u32

  load(edit self, address: Address) -> u32
    claim @steps() <= old @steps() + 1

  store(edit self, address: Address, value: u32)
    claim @steps() <= old @steps() + 1

  // The steps taken so far, which claims use to bound a call. Only the memory in step_proof.stet
  // counts them, so other memories can leave this out.
  spec steps(self) -> Int { 0 }
}

pub fn clear_words(edit memory: any Memory, start: Address, end: Address) {
  claim 4 * (memory.steps() - old memory.steps()) <= max(end - start + 3, 0)

  for address in start..end by word_size { memory.store(address, 0) }
}

// Memory in which nothing ever interrupts a call.
pub type Ram { pub bytes: List<u8> }

pub fn Ram.new(size: u32) -> Ram { Ram { bytes: List.filled(size, u8(0)) } }

pub Ram is Memory {
  fn size(self) -> u32 { u32(@bytes.size) }
  fn load(edit self, address: Address) -> u32 { @bytes.load_le32(address) }
  fn store(edit self, address: Address, value: u32) { @bytes.store_le32(address, value) }
}

// Reads a word without taking a step, as a debugger would.
pub fn Ram.word(self, address: Address) -> u32 { @bytes.load_le32(address) }

// Follows a list whose blocks are linked by their first words, from the word that holds its head.
pub fn Ram.linked_from(self, head: Address) -> List<Address> {
  var blocks = List<Address>(), block = @word(head)
  while block != no_block {
    if blocks.size > @bytes.size / Int(word_size) { panic("a list of blocks runs in a circle") }
    blocks.push(block)
    block = @word(block)
  }

  blocks
}

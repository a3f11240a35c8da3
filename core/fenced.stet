// The memory that proofs run the real code on. Nothing else uses it.
import ./memory { Address, Memory, Ram }

// A memory that panics at a step on the word at `fence`, or at an address that isn't a word's. Each
// word is kept at the index of its address, which spares the proofs its bytes.
pub type Fenced { pub cells: List<u32>, pub fence: Int }

pub Fenced is Memory {
  fn size(self) -> u32 { u32(@cells.size) }
  fn load(edit self, address: Address) -> u32 { @cells[@checked(address)] }

  fn store(edit self, address: Address, value: u32) {
    claim identical(self, (old self).with_word(address, value))

    @cells[@checked(address)] = value
  }
}

fn Fenced.checked(self, address: Address) -> Address {
  if address % 4 != 0 or address == @fence { panic("a step touched a word that it mustn't") }
  address
}

pub spec fn Fenced.at(self, address: Int) -> u32 { @cells.get(address) else 0 }

pub spec fn Fenced.with_word(self, address: Int, value: u32) -> Fenced {
  opaque

  claim result.fence == @fence and result.cells.size == @cells.size
  claim every other: Int {
    result.at(other)
      == if other == address and 0 <= address < @cells.size { value } else { @at(other) }
  }

  if 0 <= address < @cells.size {
    Fenced { ..self, cells: @cells.with_item_at(address, value) }
  } else {
    self
  }
}

// A Ram behaves in the same way, as long as addresses are multiples of 4.
pub fn ram_keeps_words(edit ram: Ram, address: Address, value: u32) {
  require address % 4 == 0, address + 4 <= ram.bytes.size
  claim ram.word(address) == value and ram.bytes.size == old ram.bytes.size
  claim every at in 0..ram.bytes.size {
    address <= at < address + 4 or ram.bytes[at] == (old ram.bytes)[at]
  }

  ram.store(address, value)
}

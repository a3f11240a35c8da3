// A memory that proofs run the real code on. Nothing else uses it.
import ./memory { Address, Memory, Ram }

// Each word is kept at the index of its address, which spares the proofs its bytes.
pub type Words { pub cells: List<u32> }

pub Words is Memory {
  fn size(self) -> u32 { u32(@cells.size) }
  fn load(edit self, address: Address) -> u32 { @cells[aligned(address)] }
  fn store(edit self, address: Address, value: u32) { @cells[aligned(address)] = value }
}

fn aligned(address: Address) -> Address {
  if address % 4 != 0 { panic("a word's address is a multiple of 4") }
  address
}

// A Ram behaves in the same way, as long as addresses are multiples of 4.
pub fn ram_keeps_words(edit ram: Ram, address: Address, value: u32) {
  require address % 4 == 0, address + 4 <= ram.bytes.size
  claim ram.word(address) == value and ram.bytes.size == old ram.bytes.size
  claim every at in 0..ram.bytes.size {
    address <= at < address + 4 or ram.bytes[at] == (old ram.bytes)[at]
  }

  ram.store(address, value)
}

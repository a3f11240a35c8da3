// The memory that the proofs run the real code on. Nothing else uses it.
import ./memory { Address, Memory }

// Each word is kept at the index of its address, which spares the proofs its bytes.
pub type Words { pub cells: List<u32> }

pub Words is Memory {
  fn size(self) -> u32 { u32(@cells.size) }
  fn load(edit self, address: Address) -> u32 { @cells[aligned(address)] }
  fn store(edit self, address: Address, value: u32) { @cells[aligned(address)] = value }
}

fn aligned(address: Address) -> Address {
  if address % 4 != 0 { panic("a word's address is a multiple of 4") }
  address
}

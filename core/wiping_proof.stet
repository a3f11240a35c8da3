// Proofs that a wipe leaves none of a holder's bytes, and keeps to its own block. The fence is any
// other word, or the block's link, so it can't matter what a handler writes in those meanwhile.
part of wiping

import ./fenced { Fenced }

// Whether a word is the count, or is after it and has a byte that the holder could write.
spec fn is_to_wipe(block: Address, size: u32, address: Int) -> Bool {
  address % 4 == 0 and block + 4 <= address < block + max(size, 8)
}

spec fn can_wipe(memory: Fenced, block: Address, size: u32) -> Bool {
  block % 4 == 0
    and block + max(size, 8) + 3 <= memory.cells.size < 1 << 32
    and not is_to_wipe(block, size, memory.fence)
}

// Whether the count is right, in that every word from there to the end is zero.
spec fn is_under_way(memory: Fenced, block: Address, size: u32) -> Bool {
  count = memory.at(block + 4)
  count % 4 == 0 and count < size + 4 and every address in block + max(count, 8)..block + size {
    address % 4 != 0 or memory.at(address) == 0
  }
}

pub fn proved_begin(edit memory: Fenced, block: Address, size: u32) {
  proved require can_wipe(memory, block, size)
  claim can_wipe(memory, block, size) and is_under_way(memory, block, size)
  claim never panics

  begin(edit memory, block, size)
}

pub fn proved_slice(edit memory: Fenced, block: Address, size: u32) -> Bool {
  proved require can_wipe(memory, block, size), is_under_way(memory, block, size)
  claim can_wipe(memory, block, size) and is_under_way(memory, block, size)
  claim never panics

  // Each slice takes 256 bytes off the count, so the wipe ends.
  claim memory.at(block + 4) == max((old memory).at(block + 4) - 256, 0)
  claim result == (memory.at(block + 4) == 0)

  // It's then all zeros, up to the holder's very last byte.
  claim if result {
    every address: Int {
      not is_to_wipe(block, size, address) or memory.at(address) == 0
    }
  }

  spec before = memory
  spec count = memory.at(block + 4)
  is_done = wipe_slice(edit memory, block)
  prove every address in block + max(count, 8)..block + size {
    memory.at(address) == before.at(address)
  }

  prove every address in block + max(count - 256, 8)..block + count {
    address % 4 != 0 or memory.at(address) == 0
  }

  is_done
}

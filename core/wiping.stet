// Wipes a block that has been given back, a slice at a time, so that no call has to do it all.
//
// The block itself says how far the wipe has got, so any later owner of the heap can go on with it.
// Its first word is left for a journal's link. That and the count overwrite the holder's bytes too,
// and even the smallest block has room for both.
//
//     | link | count |   the holder's bytes   |   zeros   |
//     |<---------------- count -------------->|

part wiping_proof

import ./memory { Address, Memory, clear_words, word_size }

const count_field: u32 = word_size
const fields_size: u32 = 2 * word_size

pub const slice_size: u32 = 256

// Records that a block's holder could write `size` bytes. A block's room is a whole number of
// words, so the last of those words is all its own.
pub fn begin(edit memory: any Memory, block: Address, size: u32) {
  memory.store(block + count_field, size.round_up(word_size))
}

// Wipes the last slice of what's left, and returns whether the block is now all wiped.
pub fn wipe_slice(edit memory: any Memory, block: Address) -> Bool {
  claim memory.steps() - old memory.steps() <= 66

  count = memory.load(block + count_field)
  rest = count - min(count, slice_size)
  clear_words(edit memory, block + max(rest, fields_size), block + count)
  memory.store(block + count_field, rest)
  rest == 0
}

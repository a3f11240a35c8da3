// What's in the block that keeps the books of a shared one.
//
//     | the shared block's address | a link | a member of the roster | the tally |

import ./activity { Level }
import ./memory { Address, word_size }
import ./roster { member_size }
import ./tally { Tally, tally_size }

pub data Bookkeeping { address: Address }

const link_field: u32 = word_size
const member_field: u32 = 2 * word_size
const tally_field: u32 = member_field + member_size

pub fn size_for(top_level: Level) -> u32 { tally_field + tally_size(top_level) }

pub fn Bookkeeping.block_word(self) -> Address { @address }
pub fn Bookkeeping.member(self) -> Address { @address + member_field }
pub fn of_member(member: Address) -> Bookkeeping { Bookkeeping { address: member - member_field } }

pub fn Bookkeeping.tally(self, top_level: Level) -> Tally {
  Tally { address: @address + tally_field, top_level }
}

// What goes in a journal to free it. Any other entry is a block's address, and so a multiple of 8,
// which is how the heap's owner knows to take this one off the roster first.
pub fn Bookkeeping.entry(self) -> Address { @address + link_field }

pub fn of_entry(entry: Address) -> Bookkeeping? {
  if entry % 8 == link_field { Bookkeeping { address: entry - link_field } } else { none }
}

// The block that an entry of either kind frees.
pub fn freed_by(entry: Address) -> Address { of_entry(entry)?.address else entry }

// The lists by which a census finds the shared blocks. Their bookkeeping couldn't be known by its
// bytes, since the holder of any other block can write the same ones.
//
// Any level may add a member, and only the heap's owner removes one. A roster has two pages, each
// with a list for every level. A level adds to its own list on the open page, and the owner turns
// to the other page before it removes a member. As with a journal, the owner can't run in the
// middle of an addition, so nobody sees a list that's half updated.

import ./activity { Level }
import ./memory { Address, Memory, Ram, clear_words, no_block, word_size }

// Its memory has the number of the open page, and then the heads of each level's two lists.
pub data Roster { address: Address, top_level: Level }

// A member is three words. `referrer` is the address of the word that links to it.
const next_field: u32 = 0
const referrer_field: u32 = word_size
const page_field: u32 = 2 * word_size

pub const member_size: u32 = 3 * word_size

pub fn Roster.end(self) -> Address { @head(@top_level, 1) + word_size }

pub fn Roster.clear(self, edit memory: any Memory) { clear_words(edit memory, @address, @end()) }

pub fn Roster.add(self, edit memory: any Memory, level: Level, member: Address) {
  page = memory.load(@address)
  head = @head(level, page)
  next = memory.load(head)
  memory.store(member + next_field, next)
  memory.store(member + referrer_field, head)
  memory.store(member + page_field, page)
  memory.store(head, member)
  if next != no_block { memory.store(next + referrer_field, member + next_field) }
}

// Only the heap's owner may call this.
pub fn Roster.remove(self, edit memory: any Memory, member: Address) {
  memory.store(@address, memory.load(member + page_field) ^ 1)
  next = memory.load(member + next_field)
  referrer = memory.load(member + referrer_field)
  memory.store(referrer, next)
  if next != no_block { memory.store(next + referrer_field, referrer) }
}

// The members, for a census between calls.
pub fn Roster.members(self, ram: Ram) -> List<Address> {
  var found = List<Address>()
  for head in @head(0, 0)..@end() by word_size { found.append(ram.linked_from(head)) }
  found
}

fn Roster.head(self, level: Level, page: u32) -> Address {
  @address + (1 + 2 * u32(level) + page) * word_size
}

// The work that has been collected from the journals and not yet done. Only the heap's owner
// touches it. It lets a handler stop after one batch, and the next owner go on from there.

part backlog_proof

import ./journal { Chain, StockSet }
import ./memory { Address, Memory, Ram, no_block, word_size }

pub data Backlog { address: Address }

const first_field: u32 = 0
const last_field: u32 = word_size
const refills_field: u32 = 2 * word_size

pub const backlog_size: u32 = 3 * word_size

pub fn Backlog.clear(self, edit memory: any Memory) {
  memory.store(@address + first_field, no_block)
  @set_refills(edit memory, 0)
}

// Adds blocks behind those that are waiting, so that a busy level can't keep old frees waiting.
pub fn Backlog.add_frees(self, edit memory: any Memory, frees: Chain) {
  if frees.first == no_block { return }
  link = if @has_frees(edit memory) {
    memory.load(@address + last_field)
  } else {
    @address + first_field
  }

  memory.store(link, frees.first)
  memory.store(@address + last_field, frees.last)
}

pub fn Backlog.has_frees(self, edit memory: any Memory) -> Bool {
  memory.load(@address + first_field) != no_block
}

// The block that has waited longest. It stays here until it's removed.
pub fn Backlog.next_free(self, edit memory: any Memory) -> Address? {
  block = memory.load(@address + first_field)
  if block == no_block { none } else { block }
}

// Removes the block that `next_free` gave.
pub fn Backlog.remove(self, edit memory: any Memory, block: Address) {
  memory.store(@address + first_field, memory.load(block))
}

// The stocks that have asked for a refill, and haven't had all of it.
pub fn Backlog.refills(self, edit memory: any Memory) -> StockSet {
  memory.load(@address + refills_field)
}

pub fn Backlog.set_refills(self, edit memory: any Memory, stocks: StockSet) {
  memory.store(@address + refills_field, stocks)
}

// The blocks that are waiting here, for a census between calls.
pub fn Backlog.frees(self, ram: Ram) -> List<Address> { ram.linked_from(@address + first_field) }

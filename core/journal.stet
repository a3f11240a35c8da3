// Where a level's nested calls leave frees and refill requests for the heap's owner.
//
// A journal has two pages. Its level writes on the open one, and the owner turns the page with one
// store before it reads the other. The owner can't run in the middle of an entry, since a call that
// interrupts the writer is nested too. So neither of them sees the other's half-done work.
//
// Deferred blocks are linked through their own first words, oldest first, and a refill request is
// one bit for a stock, so a journal can't fill up.

part journal_proof

import ./memory { Address, Memory, Ram, clear_words, no_block, word_size }

// A journal is one word with the address of its open page, and then the two pages.
pub data Journal { address: Address }

// If a page has no frees, its last is no_block, and its first means nothing.
const first_field: u32 = 0
const last_field: u32 = word_size
const refills_field: u32 = 2 * word_size
const page_size: u32 = 3 * word_size

pub const journal_size: u32 = word_size + 2 * page_size

// A list of blocks. If it's empty, `first` is no_block and `last` means nothing.
pub data Chain { first: Address, last: Address }

// A bit for each stock, by its position among the allocator's stocks.
pub type StockSet = u32

pub const max_stocks = 32

pub data Entries { frees: Chain, refills: StockSet }

pub fn Journal.clear(self, edit memory: any Memory) {
  clear_words(edit memory, @address, @address + journal_size)
  memory.store(@address, @page(0))
}

pub fn Journal.add_free(self, edit memory: any Memory, block: Address) {
  page = memory.load(@address)
  last = memory.load(page + last_field)
  memory.store(block, no_block)
  memory.store(if last == no_block { page + first_field } else { last }, block)
  memory.store(page + last_field, block)
}

pub fn Journal.request_refill(self, edit memory: any Memory, stocks: StockSet) {
  field = memory.load(@address) + refills_field
  memory.store(field, memory.load(field) | stocks)
}

// Removes and returns all that has been written, if there's anything. Only the heap's owner may.
pub fn Journal.collect(self, edit memory: any Memory) -> Entries? {
  claim memory.steps() - old memory.steps() <= 9

  page = memory.load(@address)
  if memory.load(page + last_field) == no_block and memory.load(page + refills_field) == 0 {
    return none
  }

  memory.store(@address, if page == @page(0) { @page(1) } else { @page(0) })

  // The page has to be read again, since its level could add to it until it was turned.
  (first, last) = (memory.load(page + first_field), memory.load(page + last_field))
  refills = memory.load(page + refills_field)
  memory.store(page + last_field, no_block)
  memory.store(page + refills_field, 0)
  Entries { frees: Chain { first: if last == no_block { no_block } else { first }, last }, refills }
}

// The blocks that are waiting here, for a census between calls.
pub fn Journal.frees(self, ram: Ram) -> List<Address> {
  page = ram.word(@address)
  if ram.word(page + last_field) == no_block { [] } else { ram.linked_from(page + first_field) }
}

fn Journal.page(self, number: u32) -> Address { @address + word_size + number * page_size }

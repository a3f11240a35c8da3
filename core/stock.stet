// A level's stock of blocks of one size.
//
// It's a ring. The level takes from the front, and refills and loans happen at the back. Each end
// is a word of its own, and one store to it makes a change whole. So the level can take a block in
// the middle of a refill or a loan. Whoever works at the back has to reserve the level's stocks
// first.

part stock_proof

import ./activity { Level }
import ./ends { Back, Ends, back_in, front_in }
import ./memory { Address, Memory, Ram, word_size }

pub data StockPlan {
  level: Level,
  // The stock serves any request of up to this many bytes.
  block_size: u32,
  // How many blocks it has when it's full.
  capacity: u8,
  // It lends a block to another level only if it will still have more than this many.
  minimum: u8 = 0,
}

// Its memory has the two ends and then the slots, whose number is a power of two.
pub type Stock { pub readonly plan: StockPlan, address: Address, slot_mask: u8 }
  claim @plan.capacity <= @slot_mask + 1 and (@slot_mask & (@slot_mask +% 1)) == 0

pub fn Stock.new(plan: StockPlan, address: Address) -> Stock {
  Stock { plan, address, slot_mask: u8((1 << max(Int(plan.capacity) - 1, 0).bit_width()) - 1) }
}

// Whether a word is one of its ends or its slots.
pub spec fn Stock.covers(self, address: Int) -> Bool { @start() <= address < @stop() }
pub spec fn Stock.start(self) -> Int { @address }
pub spec fn Stock.stop(self) -> Int { @address + 4 * (@slot_mask + 3) }

pub fn Stock.end(self) -> Address { @slot(@slot_mask) + word_size }

pub fn Stock.clear(self, edit memory: any Memory) {
  memory.store(@front_word(), 0)
  memory.store(@back_word(), 0)
}

// Only the stock's own level may call this.
pub fn Stock.withdraw(self, edit memory: any Memory) -> Address? {
  current = @load_ends(edit memory)
  if current.size() == 0 { return none }
  block = memory.load(@slot(current.front.position))
  memory.store(@front_word(), current.front_after_withdrawal().word())
  block
}

// Gives a block to another level, if it can be spared.
pub fn Stock.lend(self, edit memory: any Memory) -> Address? {
  claim memory.steps() - old memory.steps() <= if result is none { 5 } else { 6 }

  seen = @load_ends(edit memory)
  if not seen.can_spare() { return none }

  bid = seen.back_with_bid()
  memory.store(@back_word(), bid.word())
  verdict = Ends { ..seen, front: front_in(memory.load(@front_word())), back: bid }
  closed = verdict.back_after_bid()
  memory.store(@back_word(), closed.word())

  // Nothing can refill that slot yet, since the heap's owner is this call or is stopped below it.
  if verdict.is_granted() { memory.load(@slot(closed.position)) } else { none }
}

// How many blocks would fill the stock. For the heap's owner, that can only grow while it refills.
pub fn Stock.shortfall(self, edit memory: any Memory) -> u8 {
  @plan.capacity - @load_ends(edit memory).size()
}

// Only the heap's owner may call this, and only if there's a shortfall.
pub fn Stock.deposit(self, edit memory: any Memory, block: Address) {
  back = back_in(memory.load(@back_word()))
  memory.store(@slot(back.position), block)
  memory.store(@back_word(), Back { position: back.position +% 1 }.word())
}

// The blocks in the stock, read without taking a step.
pub fn Stock.blocks(self, ram: Ram) -> List<Address> {
  current = @ends_in(ram.word(@front_word()), ram.word(@back_word()))
  List.filled_by(current.size(), index => ram.word(@slot(current.front.position +% u8(index))))
}

fn Stock.load_ends(self, edit memory: any Memory) -> Ends {
  front = memory.load(@front_word())
  @ends_in(front, memory.load(@back_word()))
}

fn Stock.ends_in(self, front: u32, back: u32) -> Ends {
  Ends { front: front_in(front), back: back_in(back), minimum: @plan.minimum }
}

fn Stock.front_word(self) -> Address { @address }
fn Stock.back_word(self) -> Address { @address + word_size }

fn Stock.slot(self, position: u8) -> Address {
  @address + (2 + u32(position & @slot_mask)) * word_size
}

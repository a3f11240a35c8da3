// A level's stock of blocks of one size.
//
// It's a ring. The level takes from the front, and the heap's owner adds at the back. Each end is a
// word of its own, and one store to it makes a change whole. So the level can take a block in the
// middle of a refill.
import ./activity { Level }
import ./memory { Address, Memory, Ram, word_size }

pub data StockPlan {
  level: Level,
  // The stock serves any request of up to this many bytes.
  block_size: u32,
  // How many blocks it has when it's full.
  capacity: u8,
}

// Its memory has the two ends and then the slots, whose number is a power of two.
pub type Stock { pub readonly plan: StockPlan, address: Address, slot_mask: u8 }

pub fn Stock.new(plan: StockPlan, address: Address) -> Stock {
  Stock { plan, address, slot_mask: u8((1 << max(Int(plan.capacity) - 1, 0).bit_width()) - 1) }
}

pub fn Stock.end(self) -> Address { @slot(@slot_mask) + word_size }

pub fn Stock.clear(self, edit memory: any Memory) {
  memory.store(@front_word(), 0)
  memory.store(@back_word(), 0)
}

// Only the stock's own level may call this.
pub fn Stock.withdraw(self, edit memory: any Memory) -> Address? {
  front = u8(memory.load(@front_word()))
  if front == u8(memory.load(@back_word())) { return none }
  block = memory.load(@slot(front))
  memory.store(@front_word(), front +% 1)
  block
}

// How many blocks would fill the stock. For the heap's owner, that can only grow while it refills.
pub fn Stock.shortfall(self, edit memory: any Memory) -> u8 {
  @plan.capacity - (u8(memory.load(@back_word())) -% u8(memory.load(@front_word())))
}

// Only the heap's owner may call this, and only if there's a shortfall.
pub fn Stock.deposit(self, edit memory: any Memory, block: Address) {
  back = u8(memory.load(@back_word()))
  memory.store(@slot(back), block)
  memory.store(@back_word(), back +% 1)
}

// The blocks in the stock, read without taking a step.
pub fn Stock.blocks(self, ram: Ram) -> List<Address> {
  front = u8(ram.word(@front_word()))
  size = u8(ram.word(@back_word())) -% front
  List.filled_by(size, index => ram.word(@slot(front +% u8(index))))
}

fn Stock.front_word(self) -> Address { @address }
fn Stock.back_word(self) -> Address { @address + word_size }

fn Stock.slot(self, position: u8) -> Address {
  @address + (2 + u32(position & @slot_mask)) * word_size
}

// An allocator that can be interrupted between any two memory steps, and called again by the
// handler, without waiting or switching interrupts off.
//
// The outermost call owns the main heap. A call that has cut into another is nested: it takes
// blocks from its level's stock or borrows from an idle level's, and leaves frees and refill
// requests in its level's journal. The outermost call settles the journals on its way out.

pub module

part bounds, census, competing, freeing, settling, sharing
part activity_proof, drawing_proof, freeing_proof, nesting_proof, route_proof, settling_proof
part sharing_proof

import ./core/activity { Activity, quiet }
import ./core/backlog { Backlog, backlog_size }
import ./core/bookkeeping { Bookkeeping }
import ./core/heap { Heap }
import ./core/journal { Journal, StockSet, journal_size, max_stocks }
import ./core/memory as words { clear_words, word_size }
import ./core/roster { Roster }
import ./core/stock as stocks { Stock }
import ./core/wiping

pub type Address = words.Address
pub type Level = activity.Level
pub type Ram = words.Ram
pub type StockPlan = stocks.StockPlan
pub trait Memory = words.Memory

pub data Config {
  // The highest priority level that calls the allocator.
  top_level: Level,
  // A level may have several stocks, for blocks of different sizes, or none.
  stocks: List<StockPlan> = [],
  // How many deferred frees a handler applies, and how many blocks it puts in stocks, before it
  // leaves the rest to a later call.
  batch: Batch = 8,
  // Whether a block is wiped when it's given back, and the whole memory when the allocator is made.
  // Each 256 bytes of a block then count as one free toward a batch.
  wipe: Bool = false,
}

pub type Batch = u16 where it >= 1

pub type BadConfig =
  | memory_too_small
  | too_many_stocks
  | unknown_level(Level)
  | minimum_above_capacity

BadConfig is Shown {
  fn text(self) -> Text {
    match self {
      :memory_too_small => "the memory is too small for the allocator and its stocks"
      :too_many_stocks => "there can be at most {max_stocks} stocks"
      :unknown_level(level) => "a stock is for level {level}, which is above top_level"
      :minimum_above_capacity => "a stock's minimum is more than its capacity"
    }
  }
}

// The right to use some bytes. It can't be copied, so it can't be freed twice. Nothing ties it to
// one allocator, so give it back only to the one that it came from.
pub unique type Block { pub readonly address: Address, pub readonly size: u32 }

// The bytes of a block, to read or to write.
pub fn bytes_of(ram: Ram, block: Block) -> edit [u8] {
  ram.bytes[block.address..block.address + block.size]
}

// Says where everything is in the memory that it was made for. It never changes, so every level
// can use the same one.
pub type Allocator {
  pub readonly top_level: Level,
  batch: Batch,
  wipe: Bool,
  // In order of level, and then of block size.
  stocks: List<Stock>,
  // The most that any stock's blocks have room for.
  largest_stocked: Size,
  heap: Heap,
}
  claim is_laid_out(@top_level, @stocks, @heap.start())

// Memory begins with these, and then has a journal for each level, the roster, the stocks and the
// heap.
const activity_word: Address = 0
const unsettled_word: Address = word_size
const pending = Backlog { address: 2 * word_size }

fn journal_of(level: Level) -> Journal {
  Journal { address: pending.address + backlog_size + u32(level) * journal_size }
}

fn roster_of(top_level: Level) -> Roster {
  Roster { address: journal_of(top_level).address + journal_size, top_level }
}

// Takes over the whole of the memory, and fills the stocks. No handler may call the allocator until
// this has returned.
pub fn Allocator.new(edit memory: any Memory, config: Config) -> Allocator fails BadConfig {
  Config { top_level, batch, wipe, .. } = config
  if config.stocks.size > max_stocks { fail :too_many_stocks }

  var placed = List<Stock>(), next = roster_of(top_level).end()
  for plan in config.stocks.sorted_by(each => (each.level, each.block_size)) {
    invariant is_laid_out(top_level, placed, next)

    if plan.level > top_level { fail :unknown_level(plan.level) }
    if plan.minimum > plan.capacity { fail :minimum_above_capacity }
    stock = Stock(plan, next)
    placed.push(stock)
    next = stock.end()
  }

  // An earlier allocator, with any layout, may have had blocks anywhere in this memory.
  if wipe {
    clear_words(edit memory, 0, memory.size().round_down(word_size))
  }

  main_heap = Heap.new(edit memory, next) else fail :memory_too_small
  announce(edit memory, quiet)
  mark_settled(edit memory)
  pending.clear(edit memory)
  for level in 0..=top_level { journal_of(level).clear(edit memory) }
  roster_of(top_level).clear(edit memory)
  for stock in placed {
    stock.clear(edit memory)
    for _ in 0..stock.plan.capacity {
      block = main_heap.allocate(edit memory, room_of(stock)) else fail :memory_too_small
      stock.deposit(edit memory, block)
    }
  }

  largest_stocked = placed.map(room_of).max() else 0
  Allocator { top_level, batch, wipe, stocks: placed, largest_stocked, heap: main_heap }
}

fn room_of(stock: Stock) -> Size { heap.rounded(stock.plan.block_size) }

// Returns a block of `size` bytes whose address is a multiple of 8, or none if there's none to be
// had without waiting. `level` is the caller's own.
pub fn Allocator.allocate(self, edit memory: any Memory, level: Level, size: Size) -> Block? {
  call = @enter(edit memory, level)
  found = @find_block(edit memory, call, size)
  @leave(edit memory, call)
  Block { address: try found, size: u32(size) }
}

// Gives a block back, which always succeeds. Any level may free any level's block.
pub fn Allocator.free(self, edit memory: any Memory, level: Level, take block: Block) {
  call = @enter(edit memory, level)
  @dispose_of_block(edit memory, call, block.address, block.size)
  @leave(edit memory, call)
}

// Does just what every call does on its way out. An idle loop can call this, to finish what
// handlers have left.
pub fn Allocator.settle(self, edit memory: any Memory, level: Level) {
  @leave(edit memory, @enter(edit memory, level))
}

// A call that is under way, and the activity that it found when it began.
data Call { level: Level, interrupted: Activity }

fn Call.is_outermost(self) -> Bool { @interrupted == quiet }
fn Call.is_by_handler(self) -> Bool { @level > 0 }
fn Call.activity(self) -> Activity { @interrupted.entered_by(@level) }

fn Allocator.enter(self, edit memory: any Memory, level: Level) -> Call {
  if level > @top_level { panic("the level is above the allocator's top_level") }
  call = Call { level, interrupted: Activity { word: memory.load(activity_word) } }
  if not call.interrupted.is_below(level) { panic("a call may interrupt only a lower level") }
  announce(edit memory, call.activity())
  call
}

fn announce(edit memory: any Memory, now: Activity) { memory.store(activity_word, now.word) }

fn Allocator.find_block(self, edit memory: any Memory, call: Call, size: Size) -> Address? {
  var found: Address? = none
  if call.is_outermost() { found = @allocate_from_heap(edit memory, call, size) }
  if found is none { found = @take_from_stock(edit memory, call.level, size) }
  if found is none { found = @borrow(edit memory, call, size) }
  found
}

fn Allocator.allocate_from_heap(self, edit memory: any Memory, call: Call, size: Size) -> Address? {
  // A packet is rounded like a stock's blocks, so that its room is sure to serve the next one.
  room = if size <= @largest_stocked { heap.rounded(size) } else { size }
  found = @heap.allocate(edit memory, room)
  if found is not none or call.is_by_handler() { return found }

  // Ordinary code has the time to apply every deferred free before it gives up.
  @settle_all(edit memory, call)
  @heap.allocate(edit memory, room)
}

fn Allocator.take_from_stock(self, edit memory: any Memory, level: Level, size: Size) -> Address? {
  claim memory.steps() - old memory.steps()
    <= steps_to_ask_own_stock * own_stocks(@stocks, level)
      + if result is none { 0 } else { steps_to_withdraw }

  for index, stock in @stocks {
    if stock.plan.level != level or stock.plan.block_size < size { continue }
    block = stock.withdraw(edit memory) else continue
    request_refill(edit memory, level, index)
    return block
  }

  none
}

// Asks the lowest level first. The loan is paid back by a refill, and not by the borrower.
fn Allocator.borrow(self, edit memory: any Memory, call: Call, size: Size) -> Address? {
  claim memory.steps() - old memory.steps()
    <= steps_to_ask_lender * (@stocks.size - own_stocks(@stocks, call.level)) + steps_to_borrow

  for index, stock in @stocks {
    invariant memory.steps() - old memory.steps()
      <= steps_to_ask_lender * (index - own_stocks(@stocks[..index], call.level))

    // What this call saw on entry is still so. Lower levels are stopped, and higher ones have
    // always finished by the time that it takes a step.
    lender = stock.plan.level
    if not call.activity().is_idle(lender) or stock.plan.block_size < size { continue }

    announce(edit memory, call.activity().reserving(lender))
    lent = stock.lend(edit memory)
    announce(edit memory, call.activity())
    block = lent else continue
    request_refill(edit memory, call.level, index)
    return block
  }

  none
}

fn request_refill(edit memory: any Memory, level: Level, stock_index: Size) {
  journal_of(level).request_refill(edit memory, stock_bit(stock_index))
  mark_unsettled(edit memory)
}

fn stock_bit(stock_index: Size) -> StockSet { 1 << stock_index }
fn has_stock(set: StockSet, index: Size) -> Bool { (set & stock_bit(index)) != 0 }
fn without_stock(set: StockSet, index: Size) -> StockSet { set & ~stock_bit(index) }

// Whether the set has a stock of a lower level, or of the same level with smaller blocks.
fn has_stock_below(set: StockSet, index: Size) -> Bool { (set & (stock_bit(index) - 1)) != 0 }

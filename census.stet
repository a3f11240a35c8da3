// Ways to look into an allocator's memory, for tests, for traces and for finding leaks.
part of nestalloc

pub data Census {
  // The bytes in the heap's free blocks, counting their headers.
  free_bytes: Int,
  // The same for the largest of them.
  largest_free: Int,
  // The addresses of the blocks that callers hold, in order.
  held: List<Address>,
  // The blocks that have a share held, in order. Neither they nor their bookkeeping are in `held`.
  shared: List<SharedBlock> = [],
  // How many frees have been deferred and not yet applied.
  deferred: Size,
  stocks: List<StockCount>,
}

pub data SharedBlock { address: Address, shares: Size }
pub data StockCount { plan: StockPlan, blocks: Size }

// Walks the whole heap, without taking a step, so it can only be used while no call is under way.
// It panics if a block is in two places at once.
pub fn Allocator.census(self, ram: Ram) -> Census {
  if is_in_use(ram) { panic("a census can't be taken during a call") }

  var deferred = pending.frees(ram)
  for level in 0..=@top_level { deferred.append(journal_of(level).frees(ram)) }

  var not_held = deferred.map(bookkeeping.freed_by) + @stocks.flat_map(stock => stock.blocks(ram))

  // Bookkeeping stays on the roster until its free is applied.
  var shared = List<SharedBlock>()
  waiting = Set.of(deferred)
  for books in roster_of(@top_level).members(ram).map(bookkeeping.of_member) {
    if waiting.has(books.entry()) { continue }
    address = ram.word(books.block_word())
    shared.push(SharedBlock { address, shares: books.tally(@top_level).shares(ram) })
    not_held.extend([address, books.address])
  }

  (in_use, gaps) = @heap.walk(ram)
  var held = Set.of(in_use)
  for block in not_held {
    if not held.swap_remove(block) { panic("the block at {block} is in two places") }
  }

  Census {
    free_bytes: gaps.sum(),
    largest_free: gaps.max() else 0,
    held: held.keys().sorted(),
    shared: shared.sorted_by(block => block.address),
    deferred: deferred.size,
    stocks: @stock_counts(ram),
  }
}

// Whether some call is under way, so that one which began now would be nested.
pub fn is_in_use(ram: Ram) -> Bool { ram.word(activity_word) != quiet.word }

// How full each stock is, in order of level and then of block size. This can be read at any step.
pub fn Allocator.stock_counts(self, ram: Ram) -> List<StockCount> {
  @stocks.map(stock => StockCount { plan: stock.plan, blocks: stock.blocks(ram).size })
}

// The parts of an allocator's memory. The heap includes the blocks that callers hold, and the
// bookkeeping of those that are shared.
pub type Area = activity | unsettled | backlog | journal(Level) | roster | stock(StockPlan) | heap

pub fn Allocator.area_of(self, address: Address) -> Area {
  if address < unsettled_word { return :activity }
  if address < pending.address { return :unsettled }
  if address < journal_of(0).address { return :backlog }
  for level in 0..=@top_level {
    if address < journal_of(level).address + journal_size { return :journal(level) }
  }

  if address < roster_of(@top_level).end() { return :roster }
  for stock in @stocks {
    if address < stock.end() { return :stock(stock.plan) }
  }

  :heap
}

// Tests of allocating, borrowing and freeing, of the configuration and of the bounds.
//
// Every other topic has one file in tests/, whether a test of it runs in plain memory or on the
// driver. Those files see only what a user does, and the `pub` helpers here.
import sim
import tasks

pub const two_levels = Config { top_level: 1, batch: 2 }

pub const small_and_large = Config {
  top_level: 1,
  batch: 2,
  stocks: [
    StockPlan { level: 1, block_size: 500, capacity: 2 },
    StockPlan { level: 1, block_size: 100, capacity: 3 },
  ],
}

// Runs `handlers` as if they had cut into a call at level 0. That call is then dropped, so their
// entries are left in the journals.
pub fn nested(allocator: Allocator, edit ram: Ram, handlers: fn(edit Ram)) {
  _ = allocator.enter(edit ram, 0)
  handlers(edit ram)
  ram.store(activity_word, quiet.word)
}

pub fn take_all(allocator: Allocator, edit ram: Ram, level: Level, size: Size) -> List<Block> {
  var blocks = List<Block>()
  while allocator.allocate(edit ram, level, size) is some(block) { blocks.push(take block) }
  blocks
}

pub fn stock_sizes(census: Census) -> List<Size> { census.stocks.map(count => count.blocks) }

test "a block's bytes can be used, and freeing it gives them back" {
  var ram = Ram(4096)
  allocator = Allocator(edit ram, two_levels)
  before = allocator.census(ram)

  block = try allocator.allocate(edit ram, each(0, 1), 5)
  bytes_of(edit ram, block).copy_from("hello")
  expect bytes_of(ram, block) == "hello".bytes
  expect allocator.census(ram).held == [block.address]

  allocator.free(edit ram, each(0, 1), take block)
  expect allocator.census(ram) == before
}

test "a census counts the free bytes, and the largest run of them" {
  var ram = Ram(4096)
  allocator = Allocator(edit ram, two_levels)
  whole = allocator.census(ram).free_bytes
  block = try allocator.allocate(edit ram, 0, 100)
  _ = allocator.allocate(edit ram, 0, 20)
  allocator.free(edit ram, 0, take block)

  census = allocator.census(ram)
  expect census.free_bytes == whole - 24 and census.largest_free == whole - 24 - 104
}

test "a memory that's too small is refused" {
  var ram = Ram(u32(each(0..64)))
  expect Allocator(edit ram, two_levels) fails :memory_too_small
}

test "a nested call takes the smallest block that's enough, and is refused when there's none" {
  var ram = Ram(4096)
  allocator = Allocator(edit ram, small_and_large)
  nested(allocator, edit ram, (edit inner) => {
    expect allocator.allocate(edit inner, 1, 501) is none
    _ = allocator.allocate(edit inner, 1, 100)
    _ = allocator.allocate(edit inner, 1, 101)
  })

  expect stock_sizes(allocator.census(ram)) == [2, 1]
  nested(allocator, edit ram, (edit inner) => {
    expect take_all(allocator, edit inner, 1, 1).size == 3
  })
}

test "a block takes at most a sixteenth more room, and no more if it's too large for the stocks" {
  var ram = Ram(8192)
  plan = StockPlan { level: 2, block_size: 1514, capacity: 1 }
  allocator = Allocator(edit ram, Config { top_level: 2, stocks: [plan] })
  (size, whole) = (each(9..2000), allocator.census(ram).free_bytes)
  _ = allocator.allocate(edit ram, 0, size)
  (taken, least) = (whole - allocator.census(ram).free_bytes, (size + 4).round_up(8))
  expect if size <= 1532 { least <= taken <= least + least / 16 } else { taken == least }
}

const packet_stock = StockPlan { level: 1, block_size: 1536, capacity: 8 }

// How far one request lowers the free bytes of a new allocator.
fn room_for(size: Size, stocks: List<StockPlan>) -> Int {
  var ram = Ram(32 * 1024)
  allocator = Allocator(edit ram, Config { top_level: 2, stocks })
  whole = allocator.census(ram).free_bytes
  _ = allocator.allocate(edit ram, 0, size)
  whole - allocator.census(ram).free_bytes
}

test "a request is rounded further only if a stock's blocks have room for it" {
  sizes: List<Size> = [0, 252, 253, 1514, 1536, 1540, 1597]
  expect sizes.map(size => room_for(size, [packet_stock])) == [16, 256, 272, 1536, 1600, 1600, 1608]
  expect sizes.map(size => room_for(size, [])) == [16, 256, 264, 1520, 1544, 1544, 1608]

  // The stock's blocks are rounded too, so they have room for more than the plan says.
  expect room_for(1596, [packet_stock]) == 1600
}

test "stocks that can't be kept are refused" {
  var ram = Ram(4096)
  plan = StockPlan { level: 2, block_size: 2000, capacity: 2 }
  expect Allocator(edit ram, Config { top_level: 1, stocks: [plan] }) fails :unknown_level(2)
  expect Allocator(edit ram, Config { top_level: 2, stocks: [plan] }) fails :memory_too_small
  greedy = StockPlan { ..plan, minimum: 3 }
  expect Allocator(edit ram, Config {
    top_level: 2,
    stocks: [greedy],
  }) fails :minimum_above_capacity

  expect Allocator(edit ram, Config {
    top_level: 2,
    stocks: List.filled(33, plan),
  }) fails :too_many_stocks
}

const lenders = Config {
  top_level: 3,
  stocks: [
    StockPlan { level: 1, block_size: 100, capacity: 4, minimum: 1 },
    StockPlan { level: 3, block_size: 100, capacity: 4, minimum: 2 },
  ],
}

test "a level borrows from below and then from above, while the lender stays above its minimum" {
  var ram = Ram(4096)
  allocator = Allocator(edit ram, lenders)
  nested(allocator, edit ram, (edit inner) => {
    expect allocator.allocate(edit inner, 2, 101) is none
    _ = allocator.allocate(edit inner, 2, 100)
  })

  expect stock_sizes(allocator.census(ram)) == [3, 4]
  nested(allocator, edit ram, (edit inner) => { _ = take_all(allocator, edit inner, 2, 100) })
  expect stock_sizes(allocator.census(ram)) == [2, 3]
  allocator.settle(edit ram, 0)
  expect stock_sizes(allocator.census(ram)) == [4, 4]
}

test "a level that's in a call doesn't lend" {
  var ram = Ram(4096)
  allocator = Allocator(edit ram, lenders)
  nested(allocator, edit ram, (edit inner) => {
    _ = allocator.enter(edit inner, 1)
    _ = take_all(allocator, edit inner, 2, 100)
  })

  expect stock_sizes(allocator.census(ram)) == [4, 3]
}

test "tiny requests borrow a handler's packet blocks, down to one above the minimum" {
  (minimum, left) = each((0, 1), (3, 4), (7, 8))
  var ram = Ram(32 * 1024)
  plan = StockPlan { ..packet_stock, minimum: u8(minimum) }
  allocator = Allocator(edit ram, Config { top_level: 2, stocks: [plan] })
  _ = take_all(allocator, edit ram, 0, 8)
  expect stock_sizes(allocator.census(ram)) == [left]
}

test "the step bounds follow from the configuration alone" {
  var ram = Ram(u32(each(4096, 1 << 20)))
  allocator = Allocator(edit ram, lenders)
  expect allocator.step_bounds(1) == StepBounds { nested: 18, outermost: 666 }
  expect allocator.step_bounds(2) == StepBounds { nested: 23, outermost: 671 }
  expect allocator.sharing_bounds(1) == SharingBounds {
    share: StepBounds { nested: 30, outermost: 678 },
    add_share: StepBounds { nested: 12, outermost: 636 },
    release: StepBounds { nested: 24, outermost: 702 },
    take_back: StepBounds { nested: 15, outermost: 669 },
  }
}

test "with wiping on, the step bounds still follow from the configuration alone" {
  var ram = Ram(u32(each(4096, 1 << 20)))
  allocator = Allocator(edit ram, Config { ..lenders, wipe: true })
  expect allocator.step_bounds(1) == StepBounds { nested: 19, outermost: 1247 }
  expect allocator.sharing_bounds(1) == SharingBounds {
    share: StepBounds { nested: 31, outermost: 1259 },
    add_share: StepBounds { nested: 12, outermost: 1164 },
    release: StepBounds { nested: 25, outermost: 1282 },
    take_back: StepBounds { nested: 15, outermost: 1197 },
  }
}

type StockLevels = List<Level> where it.size <= 32

test "the step bounds are those of the table in the README" (
  stock_levels: StockLevels,
  level: Level,
  top_level: Level,
  batch: Batch,
  wipe: Bool,
) {
  (handler, top) = (max(level, 1), max(max(level, 1), top_level))
  plans = stock_levels.map(at => StockPlan { level: at % (top + 1), block_size: 8, capacity: 1 })
  var ram = Ram(4096)
  allocator = Allocator(edit ram, Config { top_level: top, stocks: plans, batch, wipe })

  (levels, own) = (top + 1, plans.count(plan => plan.level == handler))
  drawing = 2 * own + 7 * (plans.size - own) + Int(wipe)
  settling = 13 * levels + 6 * plans.size + (69 + 66 * Int(wipe)) * Int(batch)
  ordering = 13 * levels * Int(wipe)
  expect allocator.step_bounds(handler)
    == StepBounds { nested: 9 + drawing, outermost: 41 + drawing + settling + ordering }
  expect allocator.sharing_bounds(handler) == SharingBounds {
    share: StepBounds {
      nested: 17 + levels + drawing,
      outermost: 49 + levels + drawing + settling + ordering,
    },
    add_share: StepBounds { nested: 8 + levels, outermost: 16 + levels + settling },
    release: StepBounds {
      nested: 20 + levels + Int(wipe),
      outermost: 82 + levels + settling + ordering,
    },
    take_back: StepBounds { nested: 11 + levels, outermost: 49 + levels + settling },
  }
}

// Calls at `level` from inside a call at level 2.
fn panics_at(level: Level) -> Bool {
  tasks.isolated(() => {
    var ram = Ram(4096)
    allocator = Allocator(edit ram, lenders)
    _ = allocator.enter(edit ram, 2)
    allocator.settle(edit ram, level)
  }) catch tasks.StopReport(_) {
    return true
  }

  false
}

test "a call at a level that couldn't be running panics" {
  sim.allow_panics(3)
  expect panics_at(1) and panics_at(2) and panics_at(4) and not panics_at(3)
}

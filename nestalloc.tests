// Tests of allocating, borrowing and freeing, of the configuration and of the bounds.
//
// Every other topic has one file in tests/, whether a test of it runs in plain memory or on the
// driver. Those files see only what a user does, and the `pub` helpers here.
import sim
import tasks

pub const two_levels = Config { top_level: 1, batch: 2 }

pub const small_and_large = Config {
  top_level: 1,
  batch: 2,
  stocks: [
    StockPlan { level: 1, block_size: 500, capacity: 2 },
    StockPlan { level: 1, block_size: 100, capacity: 3 },
  ],
}

// Runs `handlers` as if they had cut into a call at level 0. That call is then dropped, so their
// entries are left in the journals.
pub fn nested(allocator: Allocator, edit ram: Ram, handlers: fn(edit Ram)) {
  _ = allocator.enter(edit ram, 0)
  handlers(edit ram)
  ram.store(activity_word, quiet.word)
}

pub fn take_all(allocator: Allocator, edit ram: Ram, level: Level, size: Size) -> List<Block> {
  var blocks = List<Block>()
  while allocator.allocate(edit ram, level, size) is some(block) { blocks.push(take block) }
  blocks
}

pub fn stock_sizes(census: Census) -> List<Size> { census.stocks.map(count => count.blocks) }

test "a block's bytes can be used, and freeing it gives them back" {
  var ram = Ram(4096)
  allocator = Allocator(edit ram, two_levels)
  before = allocator.census(ram)

  block = try allocator.allocate(edit ram, each(0, 1), 5)
  bytes_of(edit ram, block).copy_from("hello")
  expect bytes_of(ram, block) == "hello".bytes
  expect allocator.census(ram).held == [block.address]

  allocator.free(edit ram, each(0, 1), take block)
  expect allocator.census(ram) == before
}

test "a census counts the free bytes, and the largest run of them" {
  var ram = Ram(4096)
  allocator = Allocator(edit ram, two_levels)
  whole = allocator.census(ram).free_bytes
  block = try allocator.allocate(edit ram, 0, 100)
  _ = allocator.allocate(edit ram, 0, 20)
  allocator.free(edit ram, 0, take block)

  census = allocator.census(ram)
  expect census.free_bytes == whole - 24 and census.largest_free == whole - 24 - 104
}

test "a memory that's too small is refused" {
  var ram = Ram(u32(each(0..64)))
  expect Allocator(edit ram, two_levels) fails :memory_too_small
}

fn defer_five(allocator: Allocator, edit ram: Ram) {
  var blocks = take_all(allocator, edit ram, 0, 100)
  nested(allocator, edit ram, (edit inner) => {
    for _ in 0..5 { allocator.free(edit inner, 1, blocks.remove(0)) }
  })
}

test "a handler applies one batch of deferred frees, and ordinary code applies them all" {
  var ram = Ram(4096)
  allocator = Allocator(edit ram, two_levels)
  defer_five(allocator, edit ram)
  expect allocator.census(ram).deferred == 5

  allocator.settle(edit ram, 1)
  expect allocator.census(ram).deferred == 3
  allocator.settle(edit ram, 0)
  expect allocator.census(ram).deferred == 0
}

test "ordinary code isn't refused memory that is only waiting to be freed" {
  var ram = Ram(4096)
  allocator = Allocator(edit ram, two_levels)
  defer_five(allocator, edit ram)
  expect allocator.allocate(edit ram, 0, 500) is not none
}

test "a nested call takes the smallest block that's enough, and is refused when there's none" {
  var ram = Ram(4096)
  allocator = Allocator(edit ram, small_and_large)
  nested(allocator, edit ram, (edit inner) => {
    expect allocator.allocate(edit inner, 1, 501) is none
    _ = allocator.allocate(edit inner, 1, 100)
    _ = allocator.allocate(edit inner, 1, 101)
  })

  expect stock_sizes(allocator.census(ram)) == [2, 1]
  nested(allocator, edit ram, (edit inner) => {
    expect take_all(allocator, edit inner, 1, 1).size == 3
  })
}

test "a block takes at most a sixteenth more room, and no more if it's too large for the stocks" {
  var ram = Ram(8192)
  plan = StockPlan { level: 2, block_size: 1514, capacity: 1 }
  allocator = Allocator(edit ram, Config { top_level: 2, stocks: [plan] })
  (size, whole) = (each(9..2000), allocator.census(ram).free_bytes)
  _ = allocator.allocate(edit ram, 0, size)
  (taken, least) = (whole - allocator.census(ram).free_bytes, (size + 4).round_up(8))
  expect if size <= 1532 { least <= taken <= least + least / 16 } else { taken == least }
}

test "stocks that can't be kept are refused" {
  var ram = Ram(4096)
  plan = StockPlan { level: 2, block_size: 2000, capacity: 2 }
  expect Allocator(edit ram, Config { top_level: 1, stocks: [plan] }) fails :unknown_level(2)
  expect Allocator(edit ram, Config { top_level: 2, stocks: [plan] }) fails :memory_too_small
  greedy = StockPlan { ..plan, minimum: 3 }
  expect Allocator(edit ram, Config {
    top_level: 2,
    stocks: [greedy],
  }) fails :minimum_above_capacity

  expect Allocator(edit ram, Config {
    top_level: 2,
    stocks: List.filled(33, plan),
  }) fails :too_many_stocks
}

const lenders = Config {
  top_level: 3,
  stocks: [
    StockPlan { level: 1, block_size: 100, capacity: 4, minimum: 1 },
    StockPlan { level: 3, block_size: 100, capacity: 4, minimum: 2 },
  ],
}

test "a level borrows from below and then from above, while the lender stays above its minimum" {
  var ram = Ram(4096)
  allocator = Allocator(edit ram, lenders)
  nested(allocator, edit ram, (edit inner) => {
    expect allocator.allocate(edit inner, 2, 101) is none
    _ = allocator.allocate(edit inner, 2, 100)
  })

  expect stock_sizes(allocator.census(ram)) == [3, 4]
  nested(allocator, edit ram, (edit inner) => { _ = take_all(allocator, edit inner, 2, 100) })
  expect stock_sizes(allocator.census(ram)) == [2, 3]
  allocator.settle(edit ram, 0)
  expect stock_sizes(allocator.census(ram)) == [4, 4]
}

test "a level that's in a call doesn't lend" {
  var ram = Ram(4096)
  allocator = Allocator(edit ram, lenders)
  nested(allocator, edit ram, (edit inner) => {
    _ = allocator.enter(edit inner, 1)
    _ = take_all(allocator, edit inner, 2, 100)
  })

  expect stock_sizes(allocator.census(ram)) == [4, 3]
}

test "the step bounds follow from the configuration alone" {
  var ram = Ram(u32(each(4096, 1 << 20)))
  allocator = Allocator(edit ram, lenders)
  expect allocator.step_bounds(1) == StepBounds { nested: 18, outermost: 666 }
  expect allocator.step_bounds(2) == StepBounds { nested: 23, outermost: 671 }
  expect allocator.sharing_bounds(1) == SharingBounds {
    share: StepBounds { nested: 30, outermost: 678 },
    add_share: StepBounds { nested: 12, outermost: 636 },
    release: StepBounds { nested: 24, outermost: 702 },
    take_back: StepBounds { nested: 15, outermost: 669 },
  }
}

test "with wiping on, the step bounds still follow from the configuration alone" {
  var ram = Ram(u32(each(4096, 1 << 20)))
  allocator = Allocator(edit ram, Config { ..lenders, wipe: true })
  expect allocator.step_bounds(1) == StepBounds { nested: 19, outermost: 1247 }
  expect allocator.sharing_bounds(1) == SharingBounds {
    share: StepBounds { nested: 31, outermost: 1259 },
    add_share: StepBounds { nested: 12, outermost: 1164 },
    release: StepBounds { nested: 25, outermost: 1282 },
    take_back: StepBounds { nested: 15, outermost: 1197 },
  }
}

// Calls at `level` from inside a call at level 2.
fn panics_at(level: Level) -> Bool {
  tasks.isolated(() => {
    var ram = Ram(4096)
    allocator = Allocator(edit ram, lenders)
    _ = allocator.enter(edit ram, 2)
    allocator.settle(edit ram, level)
  }) catch tasks.StopReport(_) {
    return true
  }

  false
}

test "a call at a level that couldn't be running panics" {
  sim.allow_panics(3)
  expect panics_at(1) and panics_at(2) and panics_at(4) and not panics_at(3)
}

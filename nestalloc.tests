import sim
import tasks

const two_levels = Config { top_level: 1, batch: 2 }

test "a block's bytes can be used, and freeing it gives them back" {
  var ram = Ram(4096)
  allocator = Allocator(edit ram, two_levels)
  before = allocator.census(ram)

  block = try allocator.allocate(edit ram, each(0, 1), 5)
  bytes_of(edit ram, block).copy_from("hello")
  expect bytes_of(ram, block) == "hello".bytes
  expect allocator.census(ram).held == [block.address]

  allocator.free(edit ram, each(0, 1), take block)
  expect allocator.census(ram) == before
}

test "a census counts the free bytes, and the largest run of them" {
  var ram = Ram(4096)
  allocator = Allocator(edit ram, two_levels)
  whole = allocator.census(ram).free_bytes
  block = try allocator.allocate(edit ram, 0, 100)
  _ = allocator.allocate(edit ram, 0, 20)
  allocator.free(edit ram, 0, take block)

  census = allocator.census(ram)
  expect census.free_bytes == whole - 24 and census.largest_free == whole - 24 - 104
}

test "a memory that's too small is refused" {
  var ram = Ram(u32(each(0..64)))
  expect Allocator(edit ram, two_levels) fails :memory_too_small
}

// Runs `handlers` as if they had cut into a call at level 0. That call is then dropped, so their
// entries are left in the journals.
fn nested(allocator: Allocator, edit ram: Ram, handlers: fn(edit Ram)) {
  _ = allocator.enter(edit ram, 0)
  handlers(edit ram)
  ram.store(activity_word, quiet.word)
}

fn take_all(allocator: Allocator, edit ram: Ram, level: Level, size: Size) -> List<Block> {
  var blocks = List<Block>()
  while allocator.allocate(edit ram, level, size) is some(block) { blocks.push(take block) }
  blocks
}

fn defer_five(allocator: Allocator, edit ram: Ram) {
  var blocks = take_all(allocator, edit ram, 0, 100)
  nested(allocator, edit ram, (edit inner) => {
    for _ in 0..5 { allocator.free(edit inner, 1, blocks.remove(0)) }
  })
}

test "a handler applies one batch of deferred frees, and ordinary code applies them all" {
  var ram = Ram(4096)
  allocator = Allocator(edit ram, two_levels)
  defer_five(allocator, edit ram)
  expect allocator.census(ram).deferred == 5

  allocator.settle(edit ram, 1)
  expect allocator.census(ram).deferred == 3
  allocator.settle(edit ram, 0)
  expect allocator.census(ram).deferred == 0
}

test "ordinary code isn't refused memory that is only waiting to be freed" {
  var ram = Ram(4096)
  allocator = Allocator(edit ram, two_levels)
  defer_five(allocator, edit ram)
  expect allocator.allocate(edit ram, 0, 500) is not none
}

fn stock_sizes(allocator: Allocator, ram: Ram) -> List<Size> {
  allocator.census(ram).stocks.map(count => count.blocks)
}

const small_and_large = Config {
  top_level: 1,
  batch: 2,
  stocks: [
    StockPlan { level: 1, block_size: 500, capacity: 2 },
    StockPlan { level: 1, block_size: 100, capacity: 3 },
  ],
}

test "a nested call takes the smallest block that's enough, and is refused when there's none" {
  var ram = Ram(4096)
  allocator = Allocator(edit ram, small_and_large)
  nested(allocator, edit ram, (edit inner) => {
    expect allocator.allocate(edit inner, 1, 501) is none
    _ = allocator.allocate(edit inner, 1, 100)
    _ = allocator.allocate(edit inner, 1, 101)
  })

  expect stock_sizes(allocator, ram) == [2, 1]
  nested(allocator, edit ram, (edit inner) => {
    expect take_all(allocator, edit inner, 1, 1).size == 3
  })
}

test "a handler refills one batch, and ordinary code refills the rest" {
  var ram = Ram(4096)
  allocator = Allocator(edit ram, small_and_large)
  nested(allocator, edit ram, (edit inner) => { _ = take_all(allocator, edit inner, 1, 1) })
  allocator.settle(edit ram, 1)
  expect stock_sizes(allocator, ram) == [0, 2]
  allocator.settle(edit ram, 0)
  expect stock_sizes(allocator, ram) == [3, 2]
}

test "a stock serves an outermost call when the heap is empty, and is refilled by the next free" {
  var ram = Ram(4096)
  allocator = Allocator(edit ram, small_and_large)
  var blocks = take_all(allocator, edit ram, 1, 100)
  expect stock_sizes(allocator, ram) == [0, 0]
  allocator.free(edit ram, 1, blocks.remove(0))
  expect stock_sizes(allocator, ram) == [1, 0]
  for block in take blocks { allocator.free(edit ram, 0, block) }
  expect stock_sizes(allocator, ram) == [3, 2]
}

// The stocks are listed out of order, since their order in a config mustn't matter.
const three_ranks = Config {
  top_level: 3,
  batch: 1,
  stocks: [
    StockPlan { level: 2, block_size: 100, capacity: 1 },
    StockPlan { level: 3, block_size: 100, capacity: 1 },
    StockPlan { level: 1, block_size: 100, capacity: 1 },
  ],
}

// Returns blocks that leave a hole of the stocks' size each. Either end's level may ask first.
fn drain_ranks(allocator: Allocator, edit ram: Ram) -> List<Block> {
  var blocks = List<Block>()
  for level in each([1, 2, 3], [3, 2, 1]) {
    blocks.append(take_all(allocator, edit ram, level, 100))
  }

  expect stock_sizes(allocator, ram) == [0, 0, 0]
  blocks
}

test "when the heap has room for one refill, the highest level gets it, whoever made the room" {
  var ram = Ram(4096)
  allocator = Allocator(edit ram, Config { ..three_ranks, batch: 8 })
  var blocks = drain_ranks(allocator, edit ram)
  level = each(0..=3)
  for filled in [[0, 0, 1], [0, 1, 1], [1, 1, 1]] {
    allocator.free(edit ram, level, blocks.remove(0))
    expect stock_sizes(allocator, ram) == filled
  }
}

test "a handler's batch goes to the highest level that's short, which needn't be its own" {
  var ram = Ram(4096)
  allocator = Allocator(edit ram, three_ranks)
  nested(allocator, edit ram, (edit inner) => {
    for level in 1..=3 { _ = allocator.allocate(edit inner, level, 100) }
  })

  level = each(1..=3)
  for filled in [[0, 0, 1], [0, 1, 1], [1, 1, 1]] {
    allocator.settle(edit ram, level)
    expect stock_sizes(allocator, ram) == filled
  }
}

test "a stock that the heap has no room for doesn't hold up a lower level's" {
  var ram = Ram(4096)
  large = StockPlan { level: 2, block_size: 500, capacity: 1 }
  small = StockPlan { level: 1, block_size: 100, capacity: 1 }
  allocator = Allocator(edit ram, Config { top_level: 2, stocks: [large, small] })
  var blocks = take_all(allocator, edit ram, 1, 100)
  _ = allocator.allocate(edit ram, 2, 500)
  allocator.free(edit ram, 0, blocks.remove(0))
  expect stock_sizes(allocator, ram) == [1, 0]
}

const frame_stock = StockPlan { level: 2, block_size: 1514, capacity: 1 }

// Leaves the heap with just two holes, from blocks of 1,514 and 1,500 bytes. The smaller is freed
// last, so the heap looks at it first.
fn leave_two_holes(allocator: Allocator, edit ram: Ram) {
  larger = allocator.allocate(edit ram, 0, 1514) else panic("the heap has room")
  _ = allocator.allocate(edit ram, 0, 8)
  smaller = allocator.allocate(edit ram, 0, 1500) else panic("the heap has room")
  while allocator.census(ram).free_bytes > 0 { _ = allocator.allocate(edit ram, 0, 8) }
  allocator.free(edit ram, 0, take larger)
  allocator.free(edit ram, 0, take smaller)
}

test "a smaller block's hole doesn't hide the room for a stock" {
  var ram = Ram(8192)
  allocator = Allocator(edit ram, Config { top_level: 2, stocks: [frame_stock] })
  leave_two_holes(allocator, edit ram)
  nested(allocator, edit ram, (edit inner) => { _ = allocator.allocate(edit inner, 2, 1514) })
  allocator.settle(edit ram, 0)
  expect stock_sizes(allocator, ram) == [1]

  expect allocator.allocate(edit ram, each(0..=2), 1500) is not none
  expect stock_sizes(allocator, ram) == [1]
}

test "two stocks of nearly one size are each refilled from one of two holes" {
  var ram = Ram(8192)
  lower = StockPlan { level: 1, block_size: 1500, capacity: 1 }
  allocator = Allocator(edit ram, Config { top_level: 2, stocks: [lower, frame_stock] })
  leave_two_holes(allocator, edit ram)
  nested(allocator, edit ram, (edit inner) => {
    for level in 1..=2 { _ = allocator.allocate(edit inner, level, 1500) }
  })

  // A handler may leave the second refill to the next call.
  allocator.settle(edit ram, each(0..=2))
  allocator.settle(edit ram, 0)
  expect stock_sizes(allocator, ram) == [1, 1]
}

test "a block takes at most a sixteenth more room, and no more if it's too large for the stocks" {
  var ram = Ram(8192)
  allocator = Allocator(edit ram, Config { top_level: 2, stocks: [frame_stock] })
  (size, whole) = (each(9..2000), allocator.census(ram).free_bytes)
  _ = allocator.allocate(edit ram, 0, size)
  (taken, least) = (whole - allocator.census(ram).free_bytes, (size + 4).round_up(8))
  expect if size <= 1532 { least <= taken <= least + least / 16 } else { taken == least }
}

test "stocks that can't be kept are refused" {
  var ram = Ram(4096)
  plan = StockPlan { level: 2, block_size: 2000, capacity: 2 }
  expect Allocator(edit ram, Config { top_level: 1, stocks: [plan] }) fails :unknown_level(2)
  expect Allocator(edit ram, Config { top_level: 2, stocks: [plan] }) fails :memory_too_small
  greedy = StockPlan { ..plan, minimum: 3 }
  expect Allocator(edit ram, Config {
    top_level: 2,
    stocks: [greedy],
  }) fails :minimum_above_capacity

  expect Allocator(edit ram, Config {
    top_level: 2,
    stocks: List.filled(33, plan),
  }) fails :too_many_stocks
}

const lenders = Config {
  top_level: 3,
  stocks: [
    StockPlan { level: 1, block_size: 100, capacity: 4, minimum: 1 },
    StockPlan { level: 3, block_size: 100, capacity: 4, minimum: 2 },
  ],
}

test "a level borrows from below and then from above, while the lender stays above its minimum" {
  var ram = Ram(4096)
  allocator = Allocator(edit ram, lenders)
  nested(allocator, edit ram, (edit inner) => {
    expect allocator.allocate(edit inner, 2, 101) is none
    _ = allocator.allocate(edit inner, 2, 100)
  })

  expect stock_sizes(allocator, ram) == [3, 4]
  nested(allocator, edit ram, (edit inner) => { _ = take_all(allocator, edit inner, 2, 100) })
  expect stock_sizes(allocator, ram) == [2, 3]
  allocator.settle(edit ram, 0)
  expect stock_sizes(allocator, ram) == [4, 4]
}

test "a level that's in a call doesn't lend" {
  var ram = Ram(4096)
  allocator = Allocator(edit ram, lenders)
  nested(allocator, edit ram, (edit inner) => {
    _ = allocator.enter(edit inner, 1)
    _ = take_all(allocator, edit inner, 2, 100)
  })

  expect stock_sizes(allocator, ram) == [4, 3]
}

test "the step bounds follow from the configuration alone" {
  var ram = Ram(u32(each(4096, 1 << 20)))
  allocator = Allocator(edit ram, lenders)
  expect allocator.step_bounds(1) == StepBounds { nested: 18, outermost: 666 }
  expect allocator.step_bounds(2) == StepBounds { nested: 23, outermost: 671 }
  expect allocator.sharing_bounds(1) == SharingBounds {
    share: StepBounds { nested: 30, outermost: 678 },
    add_share: StepBounds { nested: 12, outermost: 636 },
    release: StepBounds { nested: 24, outermost: 702 },
    take_back: StepBounds { nested: 15, outermost: 669 },
  }
}

test "with wiping on, the step bounds still follow from the configuration alone" {
  var ram = Ram(u32(each(4096, 1 << 20)))
  allocator = Allocator(edit ram, Config { ..lenders, wipe: true })
  expect allocator.step_bounds(1) == StepBounds { nested: 19, outermost: 1247 }
  expect allocator.sharing_bounds(1) == SharingBounds {
    share: StepBounds { nested: 31, outermost: 1259 },
    add_share: StepBounds { nested: 12, outermost: 1164 },
    release: StepBounds { nested: 25, outermost: 1282 },
    take_back: StepBounds { nested: 15, outermost: 1197 },
  }
}

// Calls at `level` from inside a call at level 2.
fn panics_at(level: Level) -> Bool {
  tasks.isolated(() => {
    var ram = Ram(4096)
    allocator = Allocator(edit ram, lenders)
    _ = allocator.enter(edit ram, 2)
    allocator.settle(edit ram, level)
  }) catch tasks.StopReport(_) {
    return true
  }

  false
}

test "a call at a level that couldn't be running panics" {
  sim.allow_panics(3)
  expect panics_at(1) and panics_at(2) and panics_at(4) and not panics_at(3)
}

fn share_new(allocator: Allocator, edit ram: Ram, level: Level, size: Size) -> Share {
  block = allocator.allocate(edit ram, level, size) else panic("there's room for the block")
  bytes_of(edit ram, block).fill(0x55)
  :shared(share) = allocator.share(edit ram, level, take block) else panic("there's room to share")
  share
}

test "a shared block is listed once, and is freed by its last release" {
  var ram = Ram(64 * 1024)
  allocator = Allocator(edit ram, Config { top_level: 2 })
  (start, size) = (allocator.census(ram), each(1500, 0))
  block = try allocator.allocate(edit ram, 0, size)
  address = block.address
  bytes_of(edit ram, block).fill(0x55)
  :shared(first) = allocator.share(edit ram, 0, take block) else panic("the heap has room")

  var shares = List.filled_by(4, _ => allocator.add_share(edit ram, 0, first))
  shares.insert(each(0..=4), take first)
  for left in reverse 1..=5 {
    census = allocator.census(ram)
    expect census.shared == [SharedBlock { address, shares: left }] and census.held.is_empty()
    for share in shares {
      expect share.address == address and share.size == size
      expect shared_bytes(ram, share) == List.filled(size, u8(0x55))
    }

    allocator.release(edit ram, 0, shares.remove(0))
  }

  expect allocator.census(ram) == start
}

test "bookkeeping takes at most 16 bytes for each level plus 16, and a stock of that size serves" {
  top_level = each(1..16)
  size = bookkeeping_size(top_level)
  expect size <= 16 * (top_level + 1) + 16 and bookkeeping_size(0) <= 32

  var ram = Ram(4096)
  plan = StockPlan { level: top_level, block_size: size, capacity: 2 }
  allocator = Allocator(edit ram, Config { top_level, stocks: [plan] })
  nested(allocator, edit ram, (edit inner) => {
    _ = share_new(allocator, edit inner, top_level, 8)
  })

  expect allocator.census(ram).shared.size == 1 and stock_sizes(allocator, ram) == [0]
}

test "a nested last release defers the block and its bookkeeping" {
  var ram = Ram(4096)
  allocator = Allocator(edit ram, Config { top_level: 1, batch: 1 })
  start = allocator.census(ram)
  var shares: List<Share> = [share_new(allocator, edit ram, 0, 100)]
  nested(allocator, edit ram, (edit inner) => allocator.release(edit inner, 1, shares.remove(0)))
  for deferred in [2, 1] {
    census = allocator.census(ram)
    expect census.deferred == deferred and census.shared.is_empty() and census.held.is_empty()
    allocator.settle(edit ram, 1)
  }

  expect allocator.census(ram) == start
}

test "the last release refills a stock that was waiting for its room" {
  var ram = Ram(4096)
  plan = StockPlan { level: 1, block_size: 500, capacity: 1 }
  allocator = Allocator(edit ram, Config { top_level: 1, stocks: [plan] })
  share = share_new(allocator, edit ram, 0, 500)
  _ = take_all(allocator, edit ram, 1, 8)
  expect stock_sizes(allocator, ram) == [0]
  allocator.release(edit ram, each(0, 1), take share)
  expect stock_sizes(allocator, ram) == [1]
}

test "a held block isn't taken for bookkeeping, whatever is in it" {
  var ram = Ram(4096)
  allocator = Allocator(edit ram, two_levels)
  share = share_new(allocator, edit ram, 0, 100)
  forged = try allocator.allocate(edit ram, 0, bookkeeping_size(1))
  before = allocator.census(ram)
  ram.bytes.copy_items(share.bookkeeping, forged.address, forged.size)
  expect allocator.census(ram) == before and before.held == [forged.address]
}

test "a block can have a million shares at once, which take no memory" {
  var ram = Ram(4096)
  allocator = Allocator(edit ram, two_levels)
  start = allocator.census(ram)
  first = share_new(allocator, edit ram, 0, 100)
  free_bytes = allocator.census(ram).free_bytes
  var shares = List.filled_by(1_000_000, _ => allocator.add_share(edit ram, 1, first))
  census = allocator.census(ram)
  expect census.shared[0].shares == 1_000_001 and census.free_bytes == free_bytes

  shares.push(take first)
  for share in take shares { allocator.release(edit ram, 0, share) }
  expect allocator.census(ram) == start
}

// Adds a share to a block whose others were all added at the top level, and dropped.
fn panics_with(shares: u32, level: Level) -> Bool {
  tasks.isolated(() => {
    var ram = Ram(4096)
    allocator = Allocator(edit ram, two_levels)
    share = share_new(allocator, edit ram, 0, 100)
    ram.store(share.bookkeeping + bookkeeping_size(1) - word_size, shares - 2)
    _ = allocator.add_share(edit ram, level, share)
    expect allocator.census(ram).shared[0].shares == shares
  }) catch tasks.StopReport(_) {
    return true
  }

  false
}

test "a block can have 2^30 shares at once, and adding one more panics" {
  sim.allow_panics(1)
  level = each(0, 1)
  expect not panics_with(1_073_741_824, level) and panics_with(1_073_741_825, level)
}

test "the only share can be taken back, and its bookkeeping is freed" {
  var ram = Ram(4096)
  allocator = Allocator(edit ram, two_levels)
  start = allocator.census(ram)
  first = share_new(allocator, edit ram, each(0, 1), 100)
  address = first.address
  second = allocator.add_share(edit ram, each(0, 1), first)

  level = each(0, 1)
  :refused(kept) = allocator.take_back(edit ram, level, take first) else panic("there are two")
  expect allocator.census(ram).shared == [SharedBlock { address, shares: 2 }]
  allocator.release(edit ram, each(0, 1), take second)
  :taken(block) = allocator.take_back(edit ram, level, take kept) else panic("there's only one")

  expect block.address == address and bytes_of(ram, block) == List.filled(100, u8(0x55))
  census = allocator.census(ram)
  expect census.held == [address] and census.shared.is_empty()
  expect census.free_bytes == start.free_bytes - 104
}

test "a block that was taken back can be shared again while its old bookkeeping waits" {
  var ram = Ram(4096)
  allocator = Allocator(edit ram, small_and_large)
  start = allocator.census(ram)
  var shares: List<Share> = [share_new(allocator, edit ram, 0, 100)]
  nested(allocator, edit ram, (edit inner) => {
    :taken(block) = allocator.take_back(edit inner, 1, shares.remove(0)) else panic("it's alone")
    :shared(share) = allocator.share(edit inner, 1, take block) else panic("the stock has a block")
    shares.push(take share)
  })

  census = allocator.census(ram)
  expect census.shared == [SharedBlock { address: shares[0].address, shares: 1 }]
  expect census.deferred == 1 and census.held.is_empty()
  allocator.release(edit ram, 0, shares.remove(0))
  expect allocator.census(ram) == start
}

// Tests of how stocks are refilled: first in plain memory, and then on the driver in a full heap.
import nestalloc {
  Allocator, Block, Config, Ram, Share, StockPlan, nested, small_and_large, stock_sizes, take_all,
}
import random
import ./router {
  Cpu, cut_into, first_share, free, keep, land, receive, run_handler, settle, start, take_out,
}

test "a handler refills one batch, and ordinary code refills the rest" {
  var ram = Ram(4096)
  allocator = Allocator(edit ram, small_and_large)
  nested(allocator, edit ram, (edit inner) => { _ = take_all(allocator, edit inner, 1, 1) })
  allocator.settle(edit ram, 1)
  expect stock_sizes(allocator.census(ram)) == [0, 2]
  allocator.settle(edit ram, 0)
  expect stock_sizes(allocator.census(ram)) == [3, 2]
}

test "a stock serves an outermost call when the heap is empty, and is refilled by the next free" {
  var ram = Ram(4096)
  allocator = Allocator(edit ram, small_and_large)
  var blocks = take_all(allocator, edit ram, 1, 100)
  expect stock_sizes(allocator.census(ram)) == [0, 0]
  allocator.free(edit ram, 1, blocks.remove(0))
  expect stock_sizes(allocator.census(ram)) == [1, 0]
  for block in take blocks { allocator.free(edit ram, 0, block) }
  expect stock_sizes(allocator.census(ram)) == [3, 2]
}

// The stocks are listed out of order, since their order in a config mustn't matter.
const three_ranks = Config {
  top_level: 3,
  batch: 1,
  stocks: [
    StockPlan { level: 2, block_size: 100, capacity: 1 },
    StockPlan { level: 3, block_size: 100, capacity: 1 },
    StockPlan { level: 1, block_size: 100, capacity: 1 },
  ],
}

// Returns blocks that leave a hole of the stocks' size each. Either end's level may ask first.
fn drain_ranks(allocator: Allocator, edit ram: Ram) -> List<Block> {
  var blocks = List<Block>()
  for level in each([1, 2, 3], [3, 2, 1]) {
    blocks.append(take_all(allocator, edit ram, level, 100))
  }

  expect stock_sizes(allocator.census(ram)) == [0, 0, 0]
  blocks
}

test "when the heap has room for one refill, the highest level gets it, whoever made the room" {
  var ram = Ram(4096)
  allocator = Allocator(edit ram, Config { ..three_ranks, batch: 8 })
  var blocks = drain_ranks(allocator, edit ram)
  level = each(0..=3)
  for filled in [[0, 0, 1], [0, 1, 1], [1, 1, 1]] {
    allocator.free(edit ram, level, blocks.remove(0))
    expect stock_sizes(allocator.census(ram)) == filled
  }
}

test "a handler's batch goes to the highest level that's short, which needn't be its own" {
  var ram = Ram(4096)
  allocator = Allocator(edit ram, three_ranks)
  nested(allocator, edit ram, (edit inner) => {
    for level in 1..=3 { _ = allocator.allocate(edit inner, level, 100) }
  })

  level = each(1..=3)
  for filled in [[0, 0, 1], [0, 1, 1], [1, 1, 1]] {
    allocator.settle(edit ram, level)
    expect stock_sizes(allocator.census(ram)) == filled
  }
}

test "a stock that the heap has no room for doesn't hold up a lower level's" {
  var ram = Ram(4096)
  large = StockPlan { level: 2, block_size: 500, capacity: 1 }
  small = StockPlan { level: 1, block_size: 100, capacity: 1 }
  allocator = Allocator(edit ram, Config { top_level: 2, stocks: [large, small] })
  var blocks = take_all(allocator, edit ram, 1, 100)
  _ = allocator.allocate(edit ram, 2, 500)
  allocator.free(edit ram, 0, blocks.remove(0))
  expect stock_sizes(allocator.census(ram)) == [1, 0]
}

const frame_stock = StockPlan { level: 2, block_size: 1514, capacity: 1 }

// Leaves the heap with just two holes, from blocks of 1,514 and 1,500 bytes. The smaller is freed
// last, so the heap looks at it first.
fn leave_two_holes(allocator: Allocator, edit ram: Ram) {
  larger = allocator.allocate(edit ram, 0, 1514) else panic("the heap has room")
  _ = allocator.allocate(edit ram, 0, 8)
  smaller = allocator.allocate(edit ram, 0, 1500) else panic("the heap has room")
  while allocator.census(ram).free_bytes > 0 { _ = allocator.allocate(edit ram, 0, 8) }
  allocator.free(edit ram, 0, take larger)
  allocator.free(edit ram, 0, take smaller)
}

test "a smaller block's hole doesn't hide the room for a stock" {
  var ram = Ram(8192)
  allocator = Allocator(edit ram, Config { top_level: 2, stocks: [frame_stock] })
  leave_two_holes(allocator, edit ram)
  nested(allocator, edit ram, (edit inner) => { _ = allocator.allocate(edit inner, 2, 1514) })
  allocator.settle(edit ram, 0)
  expect stock_sizes(allocator.census(ram)) == [1]

  expect allocator.allocate(edit ram, each(0..=2), 1500) is not none
  expect stock_sizes(allocator.census(ram)) == [1]
}

test "two stocks of nearly one size are each refilled from one of two holes" {
  var ram = Ram(8192)
  lower = StockPlan { level: 1, block_size: 1500, capacity: 1 }
  allocator = Allocator(edit ram, Config { top_level: 2, stocks: [lower, frame_stock] })
  leave_two_holes(allocator, edit ram)
  nested(allocator, edit ram, (edit inner) => {
    for level in 1..=2 { _ = allocator.allocate(edit inner, level, 1500) }
  })

  // A handler may leave the second refill to the next call.
  allocator.settle(edit ram, each(0..=2))
  allocator.settle(edit ram, 0)
  expect stock_sizes(allocator.census(ram)) == [1, 1]
}

fn full_of_packets(memory_size: u32, size: u32) -> Cpu {
  plan = StockPlan { level: 1, block_size: size, capacity: 4, minimum: 4 }
  config = Config { top_level: 2, stocks: [plan], wipe: each(false, true) }
  var cpu = start(config, memory_size)
  while cpu.allocate(size) is some(packet) { _ = keep(edit cpu, take packet) }
  cpu
}

fn share_packet(edit cpu: Cpu, number: Size) -> Share {
  packet = take_out(edit cpu, number)
  first_share(edit cpu, take packet)
}

test "a stock is refilled from freed packets' rooms, after other packets were shared" {
  (kib, size, shares) = each((32, 1514, 3), (1024, 1514, 5), (256, 9000, 1))
  var cpu = full_of_packets(u32(kib * 1024), u32(size))
  for number in 2..=cpu.firmware.blocks.size by 2 { free(edit cpu, [number]) }
  for index in 0..shares { _ = share_packet(edit cpu, 2 * index + 1) }
  cut_into(edit cpu, receive(_, 4, size))
  expect stock_sizes(cpu.census()) == [4]

  expect cpu.allocate(size) is not none
  run_handler(edit cpu, 1, receive(_, 1, size))
  expect stock_sizes(cpu.census()) == [4]
}

test "a last release refills a stock from its packet's room" {
  var cpu = full_of_packets(32 * 1024, 1514)
  free(edit cpu, [2])
  for number in [4, 6, 8] { _ = share_packet(edit cpu, number) }
  last = share_packet(edit cpu, 10)
  cut_into(edit cpu, receive(_, 4, 1514))

  before = stock_sizes(cpu.census())[0]
  cpu.release(take last)
  expect stock_sizes(cpu.census()) == [before + 1]
}

test "a refill can leave the heap in pieces, with nothing held" {
  plan = StockPlan { level: 1, block_size: 1536, capacity: 1 }
  var cpu = start(Config { top_level: 2, stocks: [plan] }, 64 * 1024)
  expect cpu.census().free_bytes == 63_112 and cpu.census().largest_free == 63_112

  receive(edit cpu, 1, 30_000)
  cut_into(edit cpu, receive(_, 1, 1536))
  free(edit cpu, [1, 2])
  census = cpu.census()
  expect stock_sizes(census) == [1] and census.held.is_empty()
  expect census.free_bytes == 63_112 and census.largest_free == 31_608
  expect cpu.allocate(32_768) is none
}

fn try_to_receive(edit cpu: Cpu) {
  if cpu.allocate(1500) is none { cpu.firmware.dropped += 1 }
}

// Level 1 takes one block, and returns at step 13. It's idle from then on, with nine to spare.
test "a level that only borrows is refused while a block is being put in its lender's stock" {
  plan = StockPlan { level: 1, block_size: 1536, capacity: 10 }
  var refusals = 0
  for step in 13..150 {
    var cpu = start(Config { top_level: 2, stocks: [plan] })
    land(edit cpu, 2, step, try_to_receive)
    cut_into(edit cpu, receive(_, 1, 1500))
    refusals += cpu.firmware.dropped
  }

  expect refusals == 4
}

const four_small = StockPlan { level: 1, block_size: 128, capacity: 4, minimum: 4 }
const one_large = StockPlan { level: 2, block_size: 1536, capacity: 1, minimum: 1 }

// Ordinary code allocates a row of blocks, and then all the rest of the heap.
fn full_with_row(config: Config, sizes: [Size]) -> Cpu {
  var cpu = start(config)
  for size in sizes {
    block = cpu.allocate(size) else panic("the heap has room for the row")
    _ = keep(edit cpu, take block)
  }

  while cpu.allocate(8) is not none {}
  cpu
}

fn empty_stock(edit cpu: Cpu, plan: StockPlan) {
  run_handler(edit cpu, plan.level, receive(_, plan.capacity, plan.block_size))
}

// Both stocks are empty, and a row of twelve blocks has the room for either.
fn contest(batch: u16, wipe: Bool) -> Cpu {
  config = Config { top_level: 2, stocks: [four_small, one_large], batch, wipe }
  var cpu = full_with_row(config, List.filled(12, 128))
  for plan in config.stocks { empty_stock(edit cpu, plan) }
  expect stock_sizes(cpu.census()) == [0, 0]
  cpu
}

fn first(count: Size) -> List<Size> { List.filled_by(count, index => index + 1) }

test "the highest level gets the room that several frees make, and a lower one what it can't use" {
  var cpu = contest(each(1, 8, 12), each(false, true))
  (count, refilled) = each((12, [0, 1]), (11, [4, 0]))
  cut_into(edit cpu, free(_, first(count)))
  expect stock_sizes(cpu.census()) == refilled
}

test "an outermost handler refills from just what its one batch has freed" {
  (batch, refilled, deferred) = each((8, [4, 0], 4), (12, [0, 1], 0))
  var cpu = contest(u16(batch), false)
  land(edit cpu, 2, 2, free(_, first(12)))
  run_handler(edit cpu, 1, settle)
  expect stock_sizes(cpu.census()) == refilled and cpu.census().deferred == deferred
}

test "a handler that lands anywhere in the settling doesn't give that room to a lower level" {
  set_time_limit(120s)
  wipe = each(false, true)
  for step in 2..Int.max_value() {
    var cpu = contest(8, wipe)
    first_step = cpu.steps
    land(edit cpu, 2, step, settle)
    cut_into(edit cpu, free(_, first(12)))
    expect stock_sizes(cpu.census()) == [0, 1]
    if cpu.steps <= first_step + step { break }
  }
}

// The first six take more than 130 steps to defer and apply.
test "frees that come while others are being settled count toward the same room" {
  var cpu = contest(each(1, 12), each(false, true))
  land(edit cpu, 2, each(2..130), free(_, first(12)[6..]))
  cut_into(edit cpu, free(_, first(6)))
  expect stock_sizes(cpu.census()) == [0, 1]
}

// Any blocks of a row are freed, in any order. What the highest level should get is measured in a
// twin, where all the room is there before any stock is drawn on.
test "the highest level gets as much as if the frees had all been applied first" (seed: u32) {
  var rng = random.new(seed)
  high = StockPlan { ..one_large, block_size: u32(rng.between(300, 1536)), capacity: 3, minimum: 3 }
  low = StockPlan { ..four_small, block_size: u32(rng.between(16, 200)) }
  batch = u16(rng.between(1, 12))
  config = Config { top_level: 2, stocks: [low, high], batch, wipe: rng.chance(0.5) }
  sizes: List<Size> = List.filled_by(rng.between(4, 24), _ => rng.between(8, 500))
  var freed = first(sizes.size).filter(_ => rng.chance(0.9))
  rng.shuffle(edit freed)

  var twin = full_with_row(config, sizes)
  run_handler(edit twin, 1, free(_, freed))
  twin.settle()
  land(edit twin, 2, 2, receive(_, high.capacity, high.block_size))
  twin.settle()

  var cpu = full_with_row(config, sizes)
  for plan in config.stocks { empty_stock(edit cpu, plan) }
  cut_into(edit cpu, free(_, freed))
  expect stock_sizes(cpu.census())[1] == stock_sizes(twin.census())[1]
  expect stock_sizes(cpu.census())[0] == low.capacity
    or cpu.census().largest_free < low.block_size + 4
}

// Level 2 lacks two packets' blocks. Freeing 1 or 3 makes room for one, and 4 takes 5,000 steps.
fn before_long_wipe() -> Cpu {
  two_large = StockPlan { ..one_large, capacity: 2, minimum: 2 }
  config = Config { top_level: 2, stocks: [four_small, two_large], wipe: true }
  var cpu = full_with_row(config, [1536, 8, 1536, 20_000])
  empty_stock(edit cpu, two_large)
  cpu
}

test "the highest level doesn't wait out a long wipe once the heap can fill its stock" {
  var cpu = before_long_wipe()
  empty_stock(edit cpu, four_small)
  land(edit cpu, 2, 2000, receive(_, 2, 1536))
  cut_into(edit cpu, free(_, [1, 3, 4]))
  expect stock_sizes(cpu.census()) == [4, 2]
}

test "the only stock that's short gets what room there is, all through a long wipe" {
  var cpu = before_long_wipe()
  land(edit cpu, 2, 2000, receive(_, 1, 1536))
  cut_into(edit cpu, free(_, [1, 4]))
  expect stock_sizes(cpu.census()) == [4, 2]
}

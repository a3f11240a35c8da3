// Stories of refills in a full heap, on the driver, as a user of the package would write them.
import nestalloc { Block, Config, Level, Share, StockPlan, is_in_use }
import random
import nestalloc/driver { Firmware, Interrupt, Processor }

// What a handler does. It keeps the blocks that it receives, and frees those of the row by number.
type Job = receive(Size, Size) | free(List<Size>) | settle

type Ports {
  // The jobs of levels 1 and 2.
  jobs: List<Job> = [:settle, :settle],
  // The blocks that ordinary code allocated in a row, until each is given up.
  row: List<Block?> = [],
  // Whether the level 1 handler was nested when it last ran.
  was_nested: Bool = false,
}

Ports is Firmware {
  fn handle_interrupt(edit cpu: Processor<Ports>) {
    if cpu.level == 1 { cpu.firmware.was_nested = is_in_use(cpu.ram) }
    match copy cpu.firmware.jobs[cpu.level - 1] {
      :receive(count, size) => for _ in 0..count { expect cpu.allocate(size) is not none }
      :free(numbers) => for number in numbers { cpu.free(numbered(edit cpu, number)) }
      :settle => cpu.settle()
    }
  }
}

// The row is numbered from 1.
fn numbered(edit cpu: Processor<Ports>, number: Size) -> Block {
  cpu.firmware.row[number - 1].take() else panic("the block is still held")
}

fn stock_sizes(cpu: Processor<Ports>) -> List<Size> {
  cpu.allocator.stock_counts(cpu.ram).map(count => count.blocks)
}

fn run_handler(edit cpu: Processor<Ports>, level: Level, job: Job) {
  cpu.firmware.jobs[level - 1] = job
  cpu.interrupt(level)
}

// Ordinary code settles, and the level 1 handler cuts in after its second step.
fn cut_into_settle(edit cpu: Processor<Ports>, job: Job) {
  cpu.firmware.jobs[0] = job
  cpu.schedule(Interrupt { step: cpu.steps + 2, level: 1 })
  cpu.settle()
  expect cpu.firmware.was_nested
}

fn full_of_packets(memory_size: u32, size: u32) -> Processor<Ports> {
  plan = StockPlan { level: 1, block_size: size, capacity: 4, minimum: 4 }
  config = Config { top_level: 2, stocks: [plan], wipe: each(false, true) }
  var cpu = Processor.new(memory_size, config, Ports {})
  while cpu.allocate(size) is some(packet) { cpu.firmware.row.push(take packet) }
  cpu
}

fn share_packet(edit cpu: Processor<Ports>, number: Size) -> Share {
  :shared(share) = cpu.share(numbered(edit cpu, number)) else panic("there's room to share")
  share
}

test "a stock is refilled from freed packets' rooms, after other packets were shared" {
  (kib, size, shares) = each((32, 1514, 3), (1024, 1514, 5), (256, 9000, 1))
  var cpu = full_of_packets(u32(kib * 1024), u32(size))
  for number in 2..=cpu.firmware.row.size by 2 { cpu.free(numbered(edit cpu, number)) }
  for index in 0..shares { _ = share_packet(edit cpu, 2 * index + 1) }
  cut_into_settle(edit cpu, :receive(4, size))
  expect stock_sizes(cpu) == [4]

  expect cpu.allocate(size) is not none
  run_handler(edit cpu, 1, :receive(1, size))
  expect stock_sizes(cpu) == [4]
}

test "a last release refills a stock from its packet's room" {
  var cpu = full_of_packets(32 * 1024, 1514)
  cpu.free(numbered(edit cpu, 2))
  for number in [4, 6, 8] { _ = share_packet(edit cpu, number) }
  last = share_packet(edit cpu, 10)
  cut_into_settle(edit cpu, :receive(4, 1514))

  before = stock_sizes(cpu)[0]
  cpu.release(take last)
  expect stock_sizes(cpu) == [before + 1]
}

const four_small = StockPlan { level: 1, block_size: 128, capacity: 4, minimum: 4 }
const one_large = StockPlan { level: 2, block_size: 1536, capacity: 1, minimum: 1 }

// Ordinary code allocates a row of blocks, and then all the rest of the heap.
fn full_with_row(config: Config, sizes: [Size]) -> Processor<Ports> {
  var cpu = Processor.new(32 * 1024, config, Ports {})
  for size in sizes {
    block = cpu.allocate(size) else panic("the heap has room for the row")
    cpu.firmware.row.push(take block)
  }

  while cpu.allocate(8) is not none {}
  cpu
}

fn empty_stock(edit cpu: Processor<Ports>, plan: StockPlan) {
  run_handler(edit cpu, plan.level, :receive(plan.capacity, plan.block_size))
}

// Both stocks are empty, and a row of twelve blocks has the room for either.
fn contest(batch: u16, wipe: Bool) -> Processor<Ports> {
  config = Config { top_level: 2, stocks: [four_small, one_large], batch, wipe }
  var cpu = full_with_row(config, List.filled(12, 128))
  for plan in config.stocks { empty_stock(edit cpu, plan) }
  expect stock_sizes(cpu) == [0, 0]
  cpu
}

fn first(count: Size) -> List<Size> { List.filled_by(count, index => index + 1) }

test "the highest level gets the room that several frees make, and a lower one what it can't use" {
  var cpu = contest(each(1, 8, 12), each(false, true))
  (count, refilled) = each((12, [0, 1]), (11, [4, 0]))
  cut_into_settle(edit cpu, :free(first(count)))
  expect stock_sizes(cpu) == refilled
}

fn land_level_2(edit cpu: Processor<Ports>, steps_from_now: Size, job: Job) {
  cpu.firmware.jobs[1] = job
  cpu.schedule(Interrupt { step: cpu.steps + steps_from_now, level: 2 })
}

test "a handler that lands anywhere in the settling doesn't give that room to a lower level" {
  set_time_limit(120s)
  wipe = each(false, true)
  for step in 2..Int.max_value() {
    var cpu = contest(8, wipe)
    start = cpu.steps
    land_level_2(edit cpu, step, :settle)
    cut_into_settle(edit cpu, :free(first(12)))
    expect stock_sizes(cpu) == [0, 1]
    if cpu.steps <= start + step { break }
  }
}

// The first six take more than 130 steps to defer and apply.
test "frees that come while others are being settled count toward the same room" {
  var cpu = contest(each(1, 12), each(false, true))
  land_level_2(edit cpu, each(2..130), :free(first(12)[6..]))
  cut_into_settle(edit cpu, :free(first(6)))
  expect stock_sizes(cpu) == [0, 1]
}

// Any blocks of a row are freed, in any order. What the highest level should get is measured in a
// twin, where all the room is there before any stock is drawn on.
test "the highest level gets as much as if the frees had all been applied first" (seed: u32) {
  var rng = random.new(seed)
  high = StockPlan { ..one_large, block_size: u32(rng.between(300, 1536)), capacity: 3, minimum: 3 }
  low = StockPlan { ..four_small, block_size: u32(rng.between(16, 200)) }
  batch = u16(rng.between(1, 12))
  config = Config { top_level: 2, stocks: [low, high], batch, wipe: rng.chance(0.5) }
  sizes: List<Size> = List.filled_by(rng.between(4, 24), _ => rng.between(8, 500))
  var freed = first(sizes.size).filter(_ => rng.chance(0.9))
  rng.shuffle(edit freed)

  var twin = full_with_row(config, sizes)
  run_handler(edit twin, 1, :free(freed))
  twin.settle()
  land_level_2(edit twin, 2, :receive(high.capacity, high.block_size))
  twin.settle()

  var cpu = full_with_row(config, sizes)
  for plan in config.stocks { empty_stock(edit cpu, plan) }
  cut_into_settle(edit cpu, :free(freed))
  expect stock_sizes(cpu)[1] == stock_sizes(twin)[1]
  expect stock_sizes(cpu)[0] == low.capacity or cpu.census().largest_free < low.block_size + 4
}

// Level 2 lacks two packets' blocks. Freeing 1 or 3 makes room for one, and 4 takes 5,000 steps.
fn before_long_wipe() -> Processor<Ports> {
  two_large = StockPlan { ..one_large, capacity: 2, minimum: 2 }
  config = Config { top_level: 2, stocks: [four_small, two_large], wipe: true }
  var cpu = full_with_row(config, [1536, 8, 1536, 20_000])
  empty_stock(edit cpu, two_large)
  cpu
}

test "the highest level doesn't wait out a long wipe once the heap can fill its stock" {
  var cpu = before_long_wipe()
  empty_stock(edit cpu, four_small)
  land_level_2(edit cpu, 2000, :receive(2, 1536))
  cut_into_settle(edit cpu, :free([1, 3, 4]))
  expect stock_sizes(cpu) == [4, 2]
}

test "the only stock that's short gets what room there is, all through a long wipe" {
  var cpu = before_long_wipe()
  land_level_2(edit cpu, 2000, :receive(1, 1536))
  cut_into_settle(edit cpu, :free([1, 4]))
  expect stock_sizes(cpu) == [4, 2]
}

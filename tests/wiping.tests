// Stories of wiping on the driver, as a user of the package would write them.
import nestalloc {
  Allocator, Block, Config, Ram, Share, StockPlan, bytes_of, is_in_use, shared_bytes,
}
import nestalloc/driver { Firmware, Interrupt, Processor, for_each_schedule }

// What the level 1 handler does. The level 2 handler only settles.
type Job = receive | free | release

type Ports {
  job: Job,
  blocks: List<Block> = [],
  shares: List<Share> = [],
  // For each handler that ran, whether it was nested.
  was_nested: List<Bool> = [],
}

Ports is Firmware {
  fn handle_interrupt(edit cpu: Processor<Ports>) {
    cpu.firmware.was_nested.push(is_in_use(cpu.ram))
    if cpu.level == 2 { return cpu.settle() }
    match cpu.firmware.job {
      :receive => {
        block = cpu.allocate(1500) else panic("there's a block for the handler")
        expect not bytes_of(cpu.ram, block).has(mark)
        cpu.firmware.blocks.push(take block)
      }
      :free => cpu.free(cpu.firmware.blocks.remove(0))
      :release => cpu.release(cpu.firmware.shares.remove(0))
    }
  }
}

const mark: u8 = 0xa5
const wiping = Config { top_level: 2, wipe: true }
const stocked = Config { ..wiping, stocks: [StockPlan { level: 1, block_size: 1536, capacity: 1 }] }

fn start(config: Config = wiping, job: Job = :receive) -> Processor<Ports> {
  Processor.new(32 * 1024, config, Ports { job })
}

fn filled(edit cpu: Processor<Ports>, size: Size, byte: u8 = mark) -> Block {
  block = cpu.allocate(size) else panic("the heap has room")
  bytes_of(edit cpu.ram, block).fill(byte)
  block
}

fn marked_share(edit cpu: Processor<Ports>, size: Size) -> Share {
  block = filled(edit cpu, size)
  :shared(share) = cpu.share(take block) else panic("the heap has room for the bookkeeping")
  share
}

// How many bytes of the whole memory are marked.
fn traces(cpu: Processor<Ports>) -> Size { cpu.ram.bytes.count(byte => byte == mark) }

// Runs `call`, and has the level 1 handler cut in just after its first store.
fn cut_into(edit cpu: Processor<Ports>, call: fn(edit Processor<Ports>)) {
  cpu.schedule(Interrupt { step: cpu.steps + 2, level: 1 })
  call(edit cpu)
  expect cpu.firmware.was_nested.last() == true
}

test "a freed block leaves no trace" {
  var cpu = start()
  before = cpu.census()
  cpu.free(filled(edit cpu, each(1500, 0, 1, 13, 20_000)))
  expect traces(cpu) == 0 and cpu.census() == before
}

test "wiping is off unless the configuration turns it on" {
  var cpu = start(Config { top_level: 2 })
  cpu.free(filled(edit cpu, 1500))
  expect traces(cpu) == 1496
}

test "a wipe leaves the neighbors all their bytes" {
  var cpu = start()
  first = filled(edit cpu, 13, 0x11)
  second = filled(edit cpu, 13)
  third = filled(edit cpu, 13, 0x22)
  cpu.free(take second)
  expect traces(cpu) == 0
  expect bytes_of(cpu.ram, first) == List.filled(13, u8(0x11))
  expect bytes_of(cpu.ram, third) == List.filled(13, u8(0x22))
}

test "only the last release wipes a shared block" {
  var cpu = start()
  first = marked_share(edit cpu, 1500)
  second = cpu.add_share(first)
  third = cpu.add_share(first)
  cpu.release(take first)
  cpu.release(take second)
  expect shared_bytes(cpu.ram, third) == List.filled(1500, mark)
  cpu.release(take third)
  expect traces(cpu) == 0
}

test "a block that's taken back keeps its bytes until it's freed" {
  var cpu = start()
  share = marked_share(edit cpu, 1500)
  :taken(block) = cpu.take_back(take share) else panic("there's no other share")
  expect bytes_of(cpu.ram, block) == List.filled(1500, mark)
  cpu.free(take block)
  expect traces(cpu) == 0
}

test "a stock is refilled with wiped blocks" {
  var cpu = start(stocked)
  cpu.free(filled(edit cpu, 1536))
  for _ in 0..2 { cut_into(edit cpu, (edit inner) => inner.settle()) }
  expect cpu.firmware.blocks.size == 2 and traces(cpu) == 0
}

test "a handler gets a clean block, wherever it lands in a free" {
  runs = for_each_schedule([1], schedule => {
    var cpu = start(stocked)
    block = filled(edit cpu, 1536)
    first_step = cpu.steps
    for planned in schedule {
      cpu.schedule(Interrupt { ..planned, step: first_step + planned.step })
    }

    cpu.free(take block)
    expect cpu.firmware.blocks.size == schedule.size and traces(cpu) == 0
    cpu.steps - first_step
  })

  expect runs > 1536 / 4
}

fn fill_heap(edit cpu: Processor<Ports>) -> List<Block> {
  var blocks = List<Block>()
  while cpu.allocate(1500) is some(block) {
    bytes_of(edit cpu.ram, block).fill(mark)
    blocks.push(take block)
  }

  blocks
}

test "a full heap has as many blocks as with wiping off, and gives a freed one again, clean" {
  var cpu = start(), plain = start(Config { top_level: 2 })
  var blocks = fill_heap(edit cpu)
  expect blocks.size == fill_heap(edit plain).size and cpu.census() == plain.census()

  cpu.free(blocks.remove(4))
  again = try cpu.allocate(1500)
  expect not bytes_of(cpu.ram, again).has(mark)
}

// Leaves the handler a marked block or its only share, whichever its job calls for.
fn hand_over(edit cpu: Processor<Ports>, size: Size) {
  if cpu.firmware.job == :release {
    share = marked_share(edit cpu, size)
    cpu.firmware.shares.push(take share)
  } else {
    block = filled(edit cpu, size)
    cpu.firmware.blocks.push(take block)
  }
}

test "a nested handler gives back a block of any size in the same few steps" {
  var cpu = start(job: each(Job.free, Job.release))
  before = cpu.census()
  hand_over(edit cpu, each(0, 13, 1500, 20_000))
  cut_into(edit cpu, (edit inner) => inner.settle())
  expect cpu.longest[1].nested == if cpu.firmware.job == :free { 10 } else { 24 }
  expect traces(cpu) == 0 and cpu.census() == before
}

test "an outermost handler wipes a whole packet before it returns" {
  var cpu = start(job: each(Job.free, Job.release))
  before = cpu.census()
  hand_over(edit cpu, each(0, 13, 1500, 2048))
  cpu.interrupt(1)
  expect traces(cpu) == 0 and cpu.census() == before
}

test "a handler leaves the rest of a large block, and any call by ordinary code finishes it" {
  var cpu = start(job: each(Job.free, Job.release))
  spare = marked_share(edit cpu, 0)
  hand_over(edit cpu, 20_000)
  cpu.interrupt(1)
  expect cpu.longest[1].outermost <= cpu.allocator.step_bounds(1).outermost
  expect cpu.census().deferred == 1 and traces(cpu) == 20_000 - 8 - 2048

  match each(0..5) {
    0 => cpu.settle()
    1 => expect cpu.allocate(20_000) is not none
    2 => _ = cpu.add_share(spare)
    3 => cpu.release(take spare)
    else => _ = cpu.take_back(take spare)
  }

  expect traces(cpu) == 0 and cpu.census().deferred == 0
}

test "handlers alone finish a wipe, at 256 bytes for each free of a batch" {
  (batch, calls) = each((1, 79), (8, 10), (79, 1))
  var cpu = start(Config { ..wiping, batch: u16(batch) }, :free)
  before = cpu.census()
  hand_over(edit cpu, 20_000)
  cpu.interrupt(1)
  for _ in 1..calls {
    expect cpu.census().deferred == 1 and cpu.census().held.is_empty()
    cpu.interrupt(2)
  }

  expect traces(cpu) == 0 and cpu.census() == before
}

test "a stock is refilled all through a long wipe" {
  var cpu = start(stocked)
  block = filled(edit cpu, 20_000)
  for turn in 1..=4 {
    cpu.schedule(Interrupt { step: cpu.steps + 1200 * turn, level: 1 })
  }

  cpu.free(take block)
  expect cpu.firmware.was_nested == List.filled(4, true) and traces(cpu) == 0
}

// The memory as a restart finds it, with a marked block that the old run never gave back.
fn left_by_old_run(config: Config) -> Ram {
  var cpu = start(config)
  _ = filled(edit cpu, 1500)
  cpu.ram
}

test "a new allocator leaves no trace of the old run" {
  var ram = left_by_old_run(Config { ..wiping, wipe: each(true, false) })
  four = StockPlan { level: 1, block_size: 1536, capacity: 4 }
  allocator = Allocator(edit ram, each(wiping, Config { ..wiping, stocks: [four] }))
  expect ram.bytes.count(byte => byte == mark) == 0

  block = try allocator.allocate(edit ram, 0, 1500)
  expect not bytes_of(ram, block).has(mark)
}

test "with wiping off, a new allocator leaves the old run's bytes" {
  var ram = left_by_old_run(Config { ..wiping, wipe: each(true, false) })
  _ = Allocator(edit ram, Config { top_level: 2 })

  // The free block's last word has its span.
  expect ram.bytes.count(byte => byte == mark) == 1496
}

data AnyStock { level: Int where 0 <= it <= 2, block_size: u8, capacity: u8 where it <= 8 }
type AnyStocks = List<AnyStock> where it.size <= 4

// An earlier allocator could have given out any word, even where this one has slots for a stock.
test "with wiping on, a new allocator's memory doesn't depend on what was in it" (
  stocks: AnyStocks,
  spare_bytes: u16,
  old_byte: u8,
) {
  plans = stocks.map(stock => StockPlan {
    level: stock.level,
    block_size: stock.block_size,
    capacity: stock.capacity,
  })

  var unused = Ram(12_000 + u32(spare_bytes))
  var used = copy unused
  used.bytes[..unused.bytes.size.round_down(4)].fill(old_byte)
  _ = Allocator(edit unused, Config { ..wiping, stocks: plans })
  _ = Allocator(edit used, Config { ..wiping, stocks: plans })
  expect used.bytes == unused.bytes
}

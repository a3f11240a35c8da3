// Stories of wiping on the driver, as a user of the package would write them.
import nestalloc {
  Allocator, Block, Config, Ram, Share, SharedBlock, StockPlan, bytes_of, shared_bytes,
}
import nestalloc/driver { for_each_schedule }
import ./router {
  Cpu, Job, assign, cut_into, filled, first_share, free, keep, land, release, run_handler, settle,
  start, were_nested, with_schedule,
}

const mark: u8 = 0xa5
const wiping = Config { top_level: 2, wipe: true }
const stocked = Config { ..wiping, stocks: [StockPlan { level: 1, block_size: 1536, capacity: 1 }] }

fn marked(edit cpu: Cpu, size: Size) -> Block { filled(edit cpu, size, mark) }

fn marked_share(edit cpu: Cpu, size: Size) -> Share {
  block = marked(edit cpu, size)
  first_share(edit cpu, take block)
}

// How many bytes of the whole memory are marked.
fn traces(cpu: Cpu) -> Size { cpu.ram.bytes.count(byte => byte == mark) }

fn receive_clean(edit cpu: Cpu) {
  block = cpu.allocate(1500) else panic("there's a block for the handler")
  expect not bytes_of(cpu.ram, block).has(mark)
  _ = keep(edit cpu, take block)
}

test "a freed block leaves no trace" {
  var cpu = start(wiping)
  before = cpu.census()
  cpu.free(marked(edit cpu, each(1500, 0, 1, 13, 20_000)))
  expect traces(cpu) == 0 and cpu.census() == before
}

test "wiping is off unless the configuration turns it on" {
  var cpu = start(Config { top_level: 2 })
  cpu.free(marked(edit cpu, 1500))
  expect traces(cpu) == 1496
}

test "a wipe leaves the neighbors all their bytes" {
  var cpu = start(wiping)
  first = filled(edit cpu, 13, 0x11)
  second = marked(edit cpu, 13)
  third = filled(edit cpu, 13, 0x22)
  cpu.free(take second)
  expect traces(cpu) == 0
  expect bytes_of(cpu.ram, first) == List.filled(13, u8(0x11))
  expect bytes_of(cpu.ram, third) == List.filled(13, u8(0x22))
}

test "only the last release wipes a shared block" {
  var cpu = start(wiping)
  first = marked_share(edit cpu, 1500)
  second = cpu.add_share(first)
  third = cpu.add_share(first)
  cpu.release(take first)
  cpu.release(take second)
  expect shared_bytes(cpu.ram, third) == List.filled(1500, mark)
  cpu.release(take third)
  expect traces(cpu) == 0
}

test "a share that's dropped keeps its block from being wiped" {
  var cpu = start(wiping)
  first = marked_share(edit cpu, 1500)
  address = first.address
  _ = cpu.add_share(first)
  cpu.release(take first)
  cpu.settle()
  expect traces(cpu) == 1500 and cpu.census().shared == [SharedBlock { address, shares: 1 }]
}

test "a block that's taken back keeps its bytes until it's freed" {
  var cpu = start(wiping)
  share = marked_share(edit cpu, 1500)
  :taken(block) = cpu.take_back(take share) else panic("there's no other share")
  expect bytes_of(cpu.ram, block) == List.filled(1500, mark)
  cpu.free(take block)
  expect traces(cpu) == 0
}

test "a stock is refilled with wiped blocks" {
  var cpu = start(stocked)
  cpu.free(marked(edit cpu, 1536))
  for _ in 0..2 { cut_into(edit cpu, receive_clean) }
  expect cpu.firmware.blocks.size == 2 and traces(cpu) == 0
}

test "a handler gets a clean block, wherever it lands in a free" {
  runs = for_each_schedule([1], schedule => {
    var cpu = start(stocked)
    number = keep(edit cpu, marked(edit cpu, 1536))
    assign(edit cpu, 1, receive_clean)
    steps = with_schedule(edit cpu, schedule, (edit inner) => free(edit inner, [number]))
    expect cpu.firmware.blocks.count(block => block is not none) == schedule.size
      and traces(cpu) == 0
    steps
  })

  expect runs > 1536 / 4
}

fn fill_heap(edit cpu: Cpu) -> List<Block> {
  var blocks = List<Block>()
  while cpu.allocate(1500) is some(block) {
    bytes_of(edit cpu.ram, block).fill(mark)
    blocks.push(take block)
  }

  blocks
}

test "a full heap has as many blocks as with wiping off, and gives a freed one again, clean" {
  var cpu = start(wiping), plain = start(Config { top_level: 2 })
  var blocks = fill_heap(edit cpu)
  expect blocks.size == fill_heap(edit plain).size and cpu.census() == plain.census()

  cpu.free(blocks.remove(4))
  again = try cpu.allocate(1500)
  expect not bytes_of(cpu.ram, again).has(mark)
}

type Ending = free | last_release

// Makes a marked block, and returns the job that gives it back in that way.
fn job_to_give_back(edit cpu: Cpu, ending: Ending, size: Size) -> Job {
  match ending {
    :free => free(_, [keep(edit cpu, marked(edit cpu, size))])
    :last_release => {
      share = marked_share(edit cpu, size)
      cpu.firmware.shares.push(take share)
      release(_, 1)
    }
  }
}

test "a nested handler gives back a block of any size in the same few steps" {
  var cpu = start(wiping)
  (before, ending) = (cpu.census(), each(Ending.all))
  job = job_to_give_back(edit cpu, ending, each(0, 13, 1500, 20_000))
  cut_into(edit cpu, job)
  expect cpu.longest[1].nested == if ending == :free { 10 } else { 24 }
  expect traces(cpu) == 0 and cpu.census() == before
}

test "an outermost handler wipes a whole packet before it returns" {
  var cpu = start(wiping)
  before = cpu.census()
  job = job_to_give_back(edit cpu, each(Ending.all), each(0, 13, 1500, 2048))
  run_handler(edit cpu, 1, job)
  expect traces(cpu) == 0 and cpu.census() == before
}

test "a handler leaves the rest of a large block, and any call by ordinary code finishes it" {
  var cpu = start(wiping)
  spare = marked_share(edit cpu, 0)
  job = job_to_give_back(edit cpu, each(Ending.all), 20_000)
  run_handler(edit cpu, 1, job)
  expect cpu.longest[1].outermost <= cpu.allocator.step_bounds(1).outermost
  expect cpu.census().deferred == 1 and traces(cpu) == 20_000 - 8 - 2048

  match each(0..5) {
    0 => cpu.settle()
    1 => expect cpu.allocate(20_000) is not none
    2 => _ = cpu.add_share(spare)
    3 => cpu.release(take spare)
    else => _ = cpu.take_back(take spare)
  }

  expect traces(cpu) == 0 and cpu.census().deferred == 0
}

test "handlers alone finish a wipe, at 256 bytes for each free of a batch" {
  (batch, calls) = each((1, 79), (8, 10), (79, 1))
  var cpu = start(Config { ..wiping, batch: u16(batch) })
  before = cpu.census()
  job = job_to_give_back(edit cpu, :free, 20_000)
  run_handler(edit cpu, 1, job)
  for _ in 1..calls {
    expect cpu.census().deferred == 1 and cpu.census().held.is_empty()
    run_handler(edit cpu, 2, settle)
  }

  expect traces(cpu) == 0 and cpu.census() == before
}

fn pass_on_jumbo_frame(edit cpu: Cpu) {
  frame = cpu.allocate(9000) else {
    cpu.firmware.dropped += 1
    return
  }

  cpu.free(take frame)
}

test "handlers alone keep up with 9,000-byte frames only with a larger batch" {
  (batch, dropped) = each((8, 707), (18, 0))
  var cpu = start(Config { ..wiping, batch: u16(batch) }, 64 * 1024)
  for _ in 0..1000 { run_handler(edit cpu, 1, pass_on_jumbo_frame) }
  expect cpu.firmware.dropped == dropped
}

test "a stock is refilled all through a long wipe" {
  var cpu = start(stocked)
  block = marked(edit cpu, 20_000)
  for turn in 1..=4 { land(edit cpu, 1, 1200 * turn, receive_clean) }
  cpu.free(take block)
  expect were_nested(cpu) == List.filled(4, true) and traces(cpu) == 0
}

// The memory as a restart finds it, with a marked block that the old run never gave back.
fn left_by_old_run(config: Config) -> Ram {
  var cpu = start(config)
  _ = marked(edit cpu, 1500)
  cpu.ram
}

test "a new allocator leaves no trace of the old run" {
  var ram = left_by_old_run(Config { ..wiping, wipe: each(true, false) })
  four = StockPlan { level: 1, block_size: 1536, capacity: 4 }
  allocator = Allocator(edit ram, each(wiping, Config { ..wiping, stocks: [four] }))
  expect ram.bytes.count(byte => byte == mark) == 0

  block = try allocator.allocate(edit ram, 0, 1500)
  expect not bytes_of(ram, block).has(mark)
}

test "with wiping off, a new allocator leaves the old run's bytes" {
  var ram = left_by_old_run(Config { ..wiping, wipe: each(true, false) })
  _ = Allocator(edit ram, Config { top_level: 2 })

  // The free block's last word has its span.
  expect ram.bytes.count(byte => byte == mark) == 1496
}

data AnyStock { level: Int where 0 <= it <= 2, block_size: u8, capacity: u8 where it <= 8 }
type AnyStocks = List<AnyStock> where it.size <= 4

// An earlier allocator could have given out any word, even where this one has slots for a stock.
test "with wiping on, a new allocator's memory doesn't depend on what was in it" (
  stocks: AnyStocks,
  spare_bytes: u16,
  old_byte: u8,
) {
  plans = stocks.map(stock => StockPlan {
    level: stock.level,
    block_size: stock.block_size,
    capacity: stock.capacity,
  })

  var unused = Ram(12_000 + u32(spare_bytes))
  var used = copy unused
  used.bytes[..unused.bytes.size.round_down(4)].fill(old_byte)
  _ = Allocator(edit unused, Config { ..wiping, stocks: plans })
  _ = Allocator(edit used, Config { ..wiping, stocks: plans })
  expect used.bytes == unused.bytes
}

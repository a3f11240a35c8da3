// Stories of sharing on the driver, as a user of the package would write them.
import nestalloc {
  Block, Config, Level, Share, SharedBlock, StockPlan, bytes_of, is_in_use, shared_bytes,
}
import nestalloc/driver { Firmware, Interrupt, Processor, for_each_schedule }

// What a handler does.
type Job =
  | flood
  | fail_to_share
  | add_and_release(Size)
  | release(Size)
  | swap_share
  | take_back_on_second_try
  | settle

type Ports {
  // The jobs of levels 1 and 2.
  jobs: List<Job>,
  blocks: List<Block> = [],
  shares: List<Share> = [],
  // For each handler that ran, whether it was nested, and how full the stocks were as it ended.
  was_nested: List<Bool> = [],
  stocks_after: List<List<Size>> = [],
}

Ports is Firmware {
  fn handle_interrupt(edit cpu: Processor<Ports>) {
    cpu.firmware.was_nested.push(is_in_use(cpu.ram))
    match cpu.firmware.jobs[cpu.level - 1] {
      :flood => share_frame(edit cpu, 5)
      :fail_to_share => fail_to_share(edit cpu)
      :add_and_release(count) => add_and_release(edit cpu, count)
      :release(count) => for _ in 0..count { cpu.release(next_share(edit cpu)) }
      :swap_share => swap_share(edit cpu)
      :take_back_on_second_try => take_back_on_second_try(edit cpu)
      :settle => cpu.settle()
    }

    cpu.firmware.stocks_after.push(stock_sizes(cpu))
  }
}

const frame = List.filled(1500, u8(0x55))

fn start(jobs: [Job], config: Config = Config { top_level: 2 }) -> Processor<Ports> {
  Processor.new(64 * 1024, config, Ports { jobs: copy jobs })
}

fn new_frame(edit cpu: Processor<Ports>) -> Block {
  block = cpu.allocate(frame.size) else panic("there's room for a frame")
  bytes_of(edit cpu.ram, block).copy_from(frame)
  block
}

fn share_frame(edit cpu: Processor<Ports>, shares: Size) {
  block = new_frame(edit cpu)
  :shared(first) = cpu.share(take block) else panic("there's room to share")
  for _ in 1..shares {
    added = cpu.add_share(first)
    cpu.firmware.shares.push(take added)
  }

  cpu.firmware.shares.push(take first)
}

fn next_share(edit cpu: Processor<Ports>) -> Share { cpu.firmware.shares.remove(0) }

fn stock_sizes(cpu: Processor<Ports>) -> List<Size> {
  cpu.allocator.stock_counts(cpu.ram).map(count => count.blocks)
}

fn share_counts(cpu: Processor<Ports>) -> List<Size> {
  cpu.census().shared.map(block => block.shares)
}

// Plans interrupts at steps that are counted from now.
fn plan(edit cpu: Processor<Ports>, schedule: [Interrupt]) {
  for planned in schedule {
    cpu.schedule(Interrupt { ..planned, step: cpu.steps + planned.step })
  }
}

// Runs `call`, and has a handler cut in just after its first store.
fn cut_into(edit cpu: Processor<Ports>, call: fn(edit Processor<Ports>)) {
  plan(edit cpu, [Interrupt { step: 2, level: 1 }])
  call(edit cpu)
  expect cpu.firmware.was_nested == [true]
}

test "a nested handler shares a frame with one block from each of its stocks" {
  small = StockPlan { level: 1, block_size: 128, capacity: 2 }
  large = StockPlan { level: 1, block_size: 1536, capacity: 4 }
  var cpu = start([:flood], Config { top_level: 2, stocks: [large, small] })
  cut_into(edit cpu, (edit inner) => { _ = inner.allocate(200) })
  expect cpu.firmware.stocks_after == [[1, 3]]
  expect stock_sizes(cpu) == [2, 4] and share_counts(cpu) == [5]
  expect cpu.longest[1].nested <= cpu.allocator.sharing_bounds(1).share.nested
}

fn fail_to_share(edit cpu: Processor<Ports>) {
  block = cpu.firmware.blocks.remove(0)
  address = block.address
  :refused(kept) = cpu.share(take block) else panic("there's no stock for the bookkeeping")
  expect kept.address == address and bytes_of(cpu.ram, kept) == frame
  cpu.free(take kept)
}

test "a handler that's refused bookkeeping keeps its block" {
  var cpu = start([:fail_to_share])
  before = cpu.census()
  block = new_frame(edit cpu)
  cpu.firmware.blocks.push(take block)
  cut_into(edit cpu, (edit inner) => inner.settle())
  expect cpu.census() == before
}

fn add_and_release(edit cpu: Processor<Ports>, count: Size) {
  first = next_share(edit cpu)
  added = List.filled_by(count, _ => cpu.add_share(first))
  expect cpu.longest[1].nested == cpu.allocator.sharing_bounds(1).add_share.nested
  for share in take added { cpu.release(share) }
  cpu.firmware.shares.push(take first)
}

test "a nested handler adds and releases a thousand shares, with no memory" {
  var cpu = start([:add_and_release(1000)])
  share_frame(edit cpu, 1)
  before = cpu.census()
  cut_into(edit cpu, (edit inner) => inner.settle())
  expect cpu.census() == before and share_counts(cpu) == [1]
  expect cpu.longest[1].nested <= cpu.allocator.sharing_bounds(1).release.nested
}

test "two releases free the block once, wherever one lands in the other" {
  runs = for_each_schedule([1], schedule => {
    var cpu = start([:release(1)])
    before = cpu.census()
    share_frame(edit cpu, 2)
    plan(edit cpu, schedule)
    first_step = cpu.steps
    cpu.release(next_share(edit cpu))
    expect if schedule.is_empty() { share_counts(cpu) == [1] } else { cpu.census() == before }
    cpu.steps - first_step
  })

  expect runs > 10
}

fn swap_share(edit cpu: Processor<Ports>) {
  earlier = next_share(edit cpu)
  added = cpu.add_share(earlier)
  cpu.release(take earlier)
  cpu.firmware.shares.push(take added)
}

test "a share that's added amid two releases keeps the block, wherever the interrupts land" {
  levels: List<Level> = each([1, 2], [2, 1])
  runs = for_each_schedule(levels, schedule => {
    var cpu = start([:swap_share, :release(1)])
    share_frame(edit cpu, 3)
    plan(edit cpu, schedule)
    first_step = cpu.steps
    cpu.release(next_share(edit cpu))
    steps = cpu.steps - first_step
    for level in levels[schedule.size..] { cpu.interrupt(level) }

    expect cpu.firmware.shares.size == 1
    kept = next_share(edit cpu)
    expect cpu.census().shared == [SharedBlock { address: kept.address, shares: 1 }]
    expect shared_bytes(cpu.ram, kept) == frame
    steps
  })

  expect runs > 100
}

fn take_back_on_second_try(edit cpu: Processor<Ports>) {
  first = next_share(edit cpu)
  other = next_share(edit cpu)
  address = first.address
  :refused(kept) = cpu.take_back(take first) else panic("another share is held")
  expect shared_bytes(cpu.ram, kept) == frame and shared_bytes(cpu.ram, other) == frame

  cpu.release(take other)
  :taken(block) = cpu.take_back(take kept) else panic("no other share is held")
  expect block.address == address and bytes_of(cpu.ram, block) == frame
  bytes_of(edit cpu.ram, block).fill(0xaa)
  cpu.firmware.blocks.push(take block)
}

test "a nested handler takes a block back as soon as it has released the other share" {
  var cpu = start([:take_back_on_second_try])
  share_frame(edit cpu, 2)
  cut_into(edit cpu, (edit inner) => inner.settle())
  block = cpu.firmware.blocks.remove(0)
  census = cpu.census()
  expect census.held == [block.address] and census.shared.is_empty() and census.deferred == 0
  expect bytes_of(cpu.ram, block) == List.filled(1500, u8(0xaa))
}

test "twenty last releases wait behind a handler's batch of one, and one settle frees them all" {
  var cpu = start([:settle, :release(20)], Config { top_level: 2, batch: 1 })
  before = cpu.census()
  for _ in 0..20 { share_frame(edit cpu, 1) }
  plan(edit cpu, [Interrupt { step: 2, level: 2 }])
  cpu.interrupt(1)
  expect cpu.firmware.was_nested == [false, true] and cpu.census().deferred == 39
  expect cpu.longest[1].outermost <= cpu.allocator.step_bounds(1).outermost
  expect cpu.longest[2].nested <= cpu.allocator.sharing_bounds(2).release.nested

  cpu.settle()
  expect cpu.census() == before
}

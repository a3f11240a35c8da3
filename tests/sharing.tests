// Stories of sharing on the driver, as a user of the package would write them.
import nestalloc { Block, Config, Level, SharedBlock, StockPlan, bytes_of, shared_bytes }
import nestalloc/driver { for_each_schedule }
import ./router {
  Cpu, assign, cut_into, filled, first_share, keep, land, next_share, release, run_handler, settle,
  start, stock_sizes, take_out, were_nested, with_schedule,
}

const frame = List.filled(1500, u8(0x55))

fn start_large(config: Config = Config { top_level: 2 }) -> Cpu { start(config, 64 * 1024) }
fn new_frame(edit cpu: Cpu) -> Block { filled(edit cpu, frame.size, frame[0]) }

fn share_frame(edit cpu: Cpu, shares: Size) {
  block = new_frame(edit cpu)
  first = first_share(edit cpu, take block)
  for _ in 1..shares {
    added = cpu.add_share(first)
    cpu.firmware.shares.push(take added)
  }

  cpu.firmware.shares.push(take first)
}

fn share_counts(cpu: Cpu) -> List<Size> { cpu.census().shared.map(block => block.shares) }

test "a nested handler shares a frame with one block from each of its stocks" {
  small = StockPlan { level: 1, block_size: 128, capacity: 2 }
  large = StockPlan { level: 1, block_size: 1536, capacity: 4 }
  var cpu = start_large(Config { top_level: 2, stocks: [large, small] })
  cut_into(edit cpu, share_frame(_, 5), (edit inner) => { _ = inner.allocate(200) })
  expect cpu.firmware.stocks_after == [[1, 3]]
  expect stock_sizes(cpu) == [2, 4] and share_counts(cpu) == [5]
  expect cpu.longest[1].nested <= cpu.allocator.sharing_bounds(1).share.nested
}

fn fail_to_share(edit cpu: Cpu, number: Size) {
  block = take_out(edit cpu, number)
  address = block.address
  :refused(kept) = cpu.share(take block) else panic("there's no stock for the bookkeeping")
  expect kept.address == address and bytes_of(cpu.ram, kept) == frame
  cpu.free(take kept)
}

test "a handler that's refused bookkeeping keeps its block" {
  var cpu = start_large()
  before = cpu.census()
  block = new_frame(edit cpu)
  number = keep(edit cpu, take block)
  cut_into(edit cpu, fail_to_share(_, number))
  expect cpu.census() == before
}

fn add_and_release(edit cpu: Cpu, count: Size) {
  first = next_share(edit cpu)
  added = List.filled_by(count, _ => cpu.add_share(first))
  expect cpu.longest[1].nested == cpu.allocator.sharing_bounds(1).add_share.nested
  for share in take added { cpu.release(share) }
  cpu.firmware.shares.push(take first)
}

test "a nested handler adds and releases a thousand shares, with no memory" {
  var cpu = start_large()
  share_frame(edit cpu, 1)
  before = cpu.census()
  cut_into(edit cpu, add_and_release(_, 1000))
  expect cpu.census() == before and share_counts(cpu) == [1]
  expect cpu.longest[1].nested <= cpu.allocator.sharing_bounds(1).release.nested
}

test "two releases free the block once, wherever one lands in the other" {
  runs = for_each_schedule([1], schedule => {
    var cpu = start_large()
    before = cpu.census()
    share_frame(edit cpu, 2)
    assign(edit cpu, 1, release(_, 1))
    steps = with_schedule(edit cpu, schedule, (edit inner) => release(edit inner, 1))
    expect if schedule.is_empty() { share_counts(cpu) == [1] } else { cpu.census() == before }
    steps
  })

  expect runs > 10
}

fn swap_share(edit cpu: Cpu) {
  earlier = next_share(edit cpu)
  added = cpu.add_share(earlier)
  cpu.release(take earlier)
  cpu.firmware.shares.push(take added)
}

test "a share that's added amid two releases keeps the block, wherever the interrupts land" {
  levels: List<Level> = each([1, 2], [2, 1])
  runs = for_each_schedule(levels, schedule => {
    var cpu = start_large()
    share_frame(edit cpu, 3)
    assign(edit cpu, 1, swap_share)
    assign(edit cpu, 2, release(_, 1))
    steps = with_schedule(edit cpu, schedule, (edit inner) => release(edit inner, 1))
    for level in levels[schedule.size..] { cpu.interrupt(level) }

    expect cpu.firmware.shares.size == 1
    kept = next_share(edit cpu)
    expect cpu.census().shared == [SharedBlock { address: kept.address, shares: 1 }]
    expect shared_bytes(cpu.ram, kept) == frame
    steps
  })

  expect runs > 100
}

fn take_back_on_second_try(edit cpu: Cpu) {
  first = next_share(edit cpu)
  other = next_share(edit cpu)
  address = first.address
  :refused(kept) = cpu.take_back(take first) else panic("another share is held")
  expect shared_bytes(cpu.ram, kept) == frame and shared_bytes(cpu.ram, other) == frame

  cpu.release(take other)
  :taken(block) = cpu.take_back(take kept) else panic("no other share is held")
  expect block.address == address and bytes_of(cpu.ram, block) == frame
  bytes_of(edit cpu.ram, block).fill(0xaa)
  _ = keep(edit cpu, take block)
}

test "a nested handler takes a block back as soon as it has released the other share" {
  var cpu = start_large()
  share_frame(edit cpu, 2)
  cut_into(edit cpu, take_back_on_second_try)
  block = take_out(edit cpu, 1)
  census = cpu.census()
  expect census.held == [block.address] and census.shared.is_empty() and census.deferred == 0
  expect bytes_of(cpu.ram, block) == List.filled(1500, u8(0xaa))
}

test "twenty last releases wait behind a handler's batch of one, and one settle frees them all" {
  var cpu = start_large(Config { top_level: 2, batch: 1 })
  before = cpu.census()
  for _ in 0..20 { share_frame(edit cpu, 1) }
  land(edit cpu, 2, 2, release(_, 20))
  run_handler(edit cpu, 1, settle)
  expect were_nested(cpu) == [false, true] and cpu.census().deferred == 39
  expect cpu.longest[1].outermost <= cpu.allocator.step_bounds(1).outermost
  expect cpu.longest[2].nested <= cpu.allocator.sharing_bounds(2).release.nested

  cpu.settle()
  expect cpu.census() == before
}

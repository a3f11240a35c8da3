// Tests of sharing: first in plain memory, and then on the driver.
import nestalloc {
  Allocator, Block, Config, Level, Ram, Share, SharedBlock, StockPlan, bookkeeping_size, bytes_of,
  nested, shared_bytes, small_and_large, stock_sizes, take_all, two_levels,
}
import sim
import tasks
import nestalloc/driver { for_each_schedule }
import ./router {
  Cpu, assign, cut_into, filled, first_share, keep, land, next_share, release, run_handler, settle,
  start, take_out, were_nested, with_schedule,
}

fn share_new(allocator: Allocator, edit ram: Ram, level: Level, size: Size) -> Share {
  block = allocator.allocate(edit ram, level, size) else panic("there's room for the block")
  bytes_of(edit ram, block).fill(0x55)
  :shared(share) = allocator.share(edit ram, level, take block) else panic("there's room to share")
  share
}

test "a shared block is listed once, and is freed by its last release" {
  var ram = Ram(64 * 1024)
  allocator = Allocator(edit ram, Config { top_level: 2 })
  (start, size) = (allocator.census(ram), each(1500, 0))
  block = try allocator.allocate(edit ram, 0, size)
  address = block.address
  bytes_of(edit ram, block).fill(0x55)
  :shared(first) = allocator.share(edit ram, 0, take block) else panic("the heap has room")

  var shares = List.filled_by(4, _ => allocator.add_share(edit ram, 0, first))
  shares.insert(each(0..=4), take first)
  for left in reverse 1..=5 {
    census = allocator.census(ram)
    expect census.shared == [SharedBlock { address, shares: left }] and census.held.is_empty()
    for share in shares {
      expect share.address == address and share.size == size
      expect shared_bytes(ram, share) == List.filled(size, u8(0x55))
    }

    allocator.release(edit ram, 0, shares.remove(0))
  }

  expect allocator.census(ram) == start
}

test "bookkeeping takes at most 16 bytes for each level plus 16, and a stock of that size serves" {
  top_level = each(1..16)
  size = bookkeeping_size(top_level)
  expect size <= 16 * (top_level + 1) + 16 and bookkeeping_size(0) <= 32

  var ram = Ram(4096)
  plan = StockPlan { level: top_level, block_size: size, capacity: 2 }
  allocator = Allocator(edit ram, Config { top_level, stocks: [plan] })
  nested(allocator, edit ram, (edit inner) => {
    _ = share_new(allocator, edit inner, top_level, 8)
  })

  expect allocator.census(ram).shared.size == 1 and stock_sizes(allocator.census(ram)) == [0]
}

test "a nested last release defers the block and its bookkeeping" {
  var ram = Ram(4096)
  allocator = Allocator(edit ram, Config { top_level: 1, batch: 1 })
  start = allocator.census(ram)
  var shares: List<Share> = [share_new(allocator, edit ram, 0, 100)]
  nested(allocator, edit ram, (edit inner) => allocator.release(edit inner, 1, shares.remove(0)))
  for deferred in [2, 1] {
    census = allocator.census(ram)
    expect census.deferred == deferred and census.shared.is_empty() and census.held.is_empty()
    allocator.settle(edit ram, 1)
  }

  expect allocator.census(ram) == start
}

test "the last release refills a stock that was waiting for its room" {
  var ram = Ram(4096)
  plan = StockPlan { level: 1, block_size: 500, capacity: 1 }
  allocator = Allocator(edit ram, Config { top_level: 1, stocks: [plan] })
  share = share_new(allocator, edit ram, 0, 500)
  _ = take_all(allocator, edit ram, 1, 8)
  expect stock_sizes(allocator.census(ram)) == [0]
  allocator.release(edit ram, each(0, 1), take share)
  expect stock_sizes(allocator.census(ram)) == [1]
}

test "a held block isn't taken for bookkeeping, whatever is in it" {
  var ram = Ram(4096)
  allocator = Allocator(edit ram, two_levels)
  share = share_new(allocator, edit ram, 0, 100)
  forged = try allocator.allocate(edit ram, 0, bookkeeping_size(1))
  before = allocator.census(ram)
  ram.bytes.copy_items(share.bookkeeping, forged.address, forged.size)
  expect allocator.census(ram) == before and before.held == [forged.address]
}

test "a block can have a million shares at once, which take no memory" {
  var ram = Ram(4096)
  allocator = Allocator(edit ram, two_levels)
  start = allocator.census(ram)
  first = share_new(allocator, edit ram, 0, 100)
  free_bytes = allocator.census(ram).free_bytes
  var shares = List.filled_by(1_000_000, _ => allocator.add_share(edit ram, 1, first))
  census = allocator.census(ram)
  expect census.shared[0].shares == 1_000_001 and census.free_bytes == free_bytes

  shares.push(take first)
  for share in take shares { allocator.release(edit ram, 0, share) }
  expect allocator.census(ram) == start
}

// Adds a share to a block whose others were all added at the top level, and dropped.
fn panics_with(shares: u32, level: Level) -> Bool {
  tasks.isolated(() => {
    var ram = Ram(4096)
    allocator = Allocator(edit ram, two_levels)
    share = share_new(allocator, edit ram, 0, 100)

    // The top level's count is the last word of the bookkeeping.
    ram.bytes.store_le32(share.bookkeeping + bookkeeping_size(1) - 4, shares - 2)
    _ = allocator.add_share(edit ram, level, share)
    expect allocator.census(ram).shared[0].shares == shares
  }) catch tasks.StopReport(_) {
    return true
  }

  false
}

test "a block can have 2^30 shares at once, and adding one more panics" {
  sim.allow_panics(1)
  level = each(0, 1)
  expect not panics_with(1_073_741_824, level) and panics_with(1_073_741_825, level)
}

test "the only share can be taken back, and its bookkeeping is freed" {
  var ram = Ram(4096)
  allocator = Allocator(edit ram, two_levels)
  start = allocator.census(ram)
  first = share_new(allocator, edit ram, each(0, 1), 100)
  address = first.address
  second = allocator.add_share(edit ram, each(0, 1), first)

  level = each(0, 1)
  :refused(kept) = allocator.take_back(edit ram, level, take first) else panic("there are two")
  expect allocator.census(ram).shared == [SharedBlock { address, shares: 2 }]
  allocator.release(edit ram, each(0, 1), take second)
  :taken(block) = allocator.take_back(edit ram, level, take kept) else panic("there's only one")

  expect block.address == address and bytes_of(ram, block) == List.filled(100, u8(0x55))
  census = allocator.census(ram)
  expect census.held == [address] and census.shared.is_empty()
  expect census.free_bytes == start.free_bytes - 104
}

test "a block that was taken back can be shared again while its old bookkeeping waits" {
  var ram = Ram(4096)
  allocator = Allocator(edit ram, small_and_large)
  start = allocator.census(ram)
  var shares: List<Share> = [share_new(allocator, edit ram, 0, 100)]
  nested(allocator, edit ram, (edit inner) => {
    :taken(block) = allocator.take_back(edit inner, 1, shares.remove(0)) else panic("it's alone")
    :shared(share) = allocator.share(edit inner, 1, take block) else panic("the stock has a block")
    shares.push(take share)
  })

  census = allocator.census(ram)
  expect census.shared == [SharedBlock { address: shares[0].address, shares: 1 }]
  expect census.deferred == 1 and census.held.is_empty()
  allocator.release(edit ram, 0, shares.remove(0))
  expect allocator.census(ram) == start
}

const frame = List.filled(1500, u8(0x55))

fn start_large(config: Config = Config { top_level: 2 }) -> Cpu { start(config, 64 * 1024) }
fn new_frame(edit cpu: Cpu) -> Block { filled(edit cpu, frame.size, frame[0]) }

fn share_frame(edit cpu: Cpu, shares: Size) {
  block = new_frame(edit cpu)
  first = first_share(edit cpu, take block)
  for _ in 1..shares {
    added = cpu.add_share(first)
    cpu.firmware.shares.push(take added)
  }

  cpu.firmware.shares.push(take first)
}

fn share_counts(cpu: Cpu) -> List<Size> { cpu.census().shared.map(block => block.shares) }

fn flood_from_stocks(edit cpu: Cpu) {
  share_frame(edit cpu, 5)
  expect cpu.allocator.stock_counts(cpu.ram).map(count => count.blocks) == [1, 3]
}

test "a nested handler shares a frame with one block from each of its stocks" {
  small = StockPlan { level: 1, block_size: 128, capacity: 2 }
  large = StockPlan { level: 1, block_size: 1536, capacity: 4 }
  var cpu = start_large(Config { top_level: 2, stocks: [large, small] })
  cut_into(edit cpu, flood_from_stocks, (edit inner) => { _ = inner.allocate(200) })
  expect stock_sizes(cpu.census()) == [2, 4] and share_counts(cpu) == [5]
  expect cpu.longest[1].nested <= cpu.allocator.sharing_bounds(1).share.nested
}

fn fail_to_share(edit cpu: Cpu, number: Size) {
  block = take_out(edit cpu, number)
  address = block.address
  :refused(kept) = cpu.share(take block) else panic("there's no stock for the bookkeeping")
  expect kept.address == address and bytes_of(cpu.ram, kept) == frame
  cpu.free(take kept)
}

test "a handler that's refused bookkeeping keeps its block" {
  var cpu = start_large()
  before = cpu.census()
  block = new_frame(edit cpu)
  number = keep(edit cpu, take block)
  cut_into(edit cpu, fail_to_share(_, number))
  expect cpu.census() == before
}

fn add_and_release(edit cpu: Cpu, count: Size) {
  first = next_share(edit cpu)
  added = List.filled_by(count, _ => cpu.add_share(first))
  expect cpu.longest[1].nested == cpu.allocator.sharing_bounds(1).add_share.nested
  for share in take added { cpu.release(share) }
  cpu.firmware.shares.push(take first)
}

test "a nested handler adds and releases a thousand shares, with no memory" {
  var cpu = start_large()
  share_frame(edit cpu, 1)
  before = cpu.census()
  cut_into(edit cpu, add_and_release(_, 1000))
  expect cpu.census() == before and share_counts(cpu) == [1]
  expect cpu.longest[1].nested <= cpu.allocator.sharing_bounds(1).release.nested
}

test "two releases free the block once, wherever one lands in the other" {
  runs = for_each_schedule([1], schedule => {
    var cpu = start_large()
    before = cpu.census()
    share_frame(edit cpu, 2)
    assign(edit cpu, 1, release(_, 1))
    steps = with_schedule(edit cpu, schedule, (edit inner) => release(edit inner, 1))
    expect if schedule.is_empty() { share_counts(cpu) == [1] } else { cpu.census() == before }
    steps
  })

  expect runs > 10
}

fn swap_share(edit cpu: Cpu) {
  earlier = next_share(edit cpu)
  added = cpu.add_share(earlier)
  cpu.release(take earlier)
  cpu.firmware.shares.push(take added)
}

test "a share that's added amid two releases keeps the block, wherever the interrupts land" {
  levels: List<Level> = each([1, 2], [2, 1])
  runs = for_each_schedule(levels, schedule => {
    var cpu = start_large()
    share_frame(edit cpu, 3)
    assign(edit cpu, 1, swap_share)
    assign(edit cpu, 2, release(_, 1))
    steps = with_schedule(edit cpu, schedule, (edit inner) => release(edit inner, 1))
    for level in levels[schedule.size..] { cpu.interrupt(level) }

    expect cpu.firmware.shares.size == 1
    kept = next_share(edit cpu)
    expect cpu.census().shared == [SharedBlock { address: kept.address, shares: 1 }]
    expect shared_bytes(cpu.ram, kept) == frame
    steps
  })

  expect runs > 100
}

fn take_back_on_second_try(edit cpu: Cpu) {
  first = next_share(edit cpu)
  other = next_share(edit cpu)
  address = first.address
  :refused(kept) = cpu.take_back(take first) else panic("another share is held")
  expect shared_bytes(cpu.ram, kept) == frame and shared_bytes(cpu.ram, other) == frame

  cpu.release(take other)
  :taken(block) = cpu.take_back(take kept) else panic("no other share is held")
  expect block.address == address and bytes_of(cpu.ram, block) == frame
  bytes_of(edit cpu.ram, block).fill(0xaa)
  _ = keep(edit cpu, take block)
}

test "a nested handler takes a block back as soon as it has released the other share" {
  var cpu = start_large()
  share_frame(edit cpu, 2)
  cut_into(edit cpu, take_back_on_second_try)
  block = take_out(edit cpu, 1)
  census = cpu.census()
  expect census.held == [block.address] and census.shared.is_empty() and census.deferred == 0
  expect bytes_of(cpu.ram, block) == List.filled(1500, u8(0xaa))
}

test "twenty last releases wait behind a handler's batch of one, and one settle frees them all" {
  var cpu = start_large(Config { top_level: 2, batch: 1 })
  before = cpu.census()
  for _ in 0..20 { share_frame(edit cpu, 1) }
  land(edit cpu, 2, 2, release(_, 20))
  run_handler(edit cpu, 1, settle)
  expect were_nested(cpu) == [false, true] and cpu.census().deferred == 39
  expect cpu.longest[1].outermost <= cpu.allocator.step_bounds(1).outermost
  expect cpu.longest[2].nested <= cpu.allocator.sharing_bounds(2).release.nested

  cpu.settle()
  expect cpu.census() == before
}

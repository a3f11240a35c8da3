import nestalloc { Config, Level, StockPlan }
import random
import nestalloc/driver { Interrupt, Processor, for_each_schedule }
import ./rig { Action, Scenario, SharingCall }
import ./scenarios { full_heap, scenarios, slow_wipe, wiping_scenarios, with_wiping }

test "the rules hold wherever two interrupts land" {
  set_time_limit(120s)
  scenario = scenarios[each(0..scenarios.size)]
  levels: List<Level> = [each(1, 2, 3), each(1, 2, 3)]
  expect for_each_schedule(levels, schedule => rig.run(scenario, schedule)) > 10
}

test "with wiping on, the rules hold wherever two interrupts land" {
  set_time_limit(120s)
  scenario = wiping_scenarios[each(0..wiping_scenarios.size)]
  levels: List<Level> = [each(1, 2, 3), each(1, 2, 3)]
  expect for_each_schedule(levels, schedule => rig.run(scenario, schedule)) > 10
}

test "the scenario of a slow wipe leaves no room for another block" {
  var ram = nestalloc.Ram(slow_wipe.memory_size)
  allocator = nestalloc.Allocator(edit ram, slow_wipe.config)
  expect allocator.census(ram).free_bytes == 272
}

test "the scenario of a full heap leaves no room for another block" {
  var ram = nestalloc.Ram(full_heap.memory_size)
  allocator = nestalloc.Allocator(edit ram, full_heap.config)
  expect allocator.census(ram).free_bytes / 48 == full_heap.setup.size
}

type Small = u8 where it <= 4
type HandlerLevel = Int where 1 <= it <= 3
data SmallStock { level: HandlerLevel, block_size: u8, spare: Small, minimum: Small }
type SmallStocks = List<SmallStock> where it.size <= 5
type Script = List<Action> where it.size <= 8

// Each interrupt comes `gap` steps after the one before, so they pile up inside each other.
data Burst { gap: Small, wider: Small, level: HandlerLevel }

test "the rules hold for any stocks, scripts and interrupts" (
  stocks: SmallStocks,
  scripts: [Script; 4],
  bursts: List<Burst>,
  batch: Small,
) {
  plans = stocks.map(stock => StockPlan {
    level: stock.level,
    block_size: stock.block_size,
    capacity: stock.minimum + stock.spare,
    minimum: stock.minimum,
  })

  var schedule = List<Interrupt>(), step = 0
  for burst in bursts {
    step += burst.gap + 5 * burst.wider
    schedule.push(Interrupt { step, level: burst.level })
  }

  stocked = plans.sum(plan => Int(plan.capacity) * (Int(plan.block_size) + 24))
  scenario = Scenario {
    memory_size: u32(2048 + stocked),
    config: Config { top_level: 3, stocks: plans, batch: u16(batch) + 1 },
    scripts: scripts.map(script => List<Action>() + script),
  }

  for wipe in [false, true] { expect rig.run(with_wiping(scenario, wipe), schedule) >= 0 }
}

// Returns interrupts at random levels, with fewer than `max_gap` steps between them.
fn storm(edit rng: random.Rng, top_level: Level, count: Size, max_gap: Size) -> List<Interrupt> {
  var schedule = List<Interrupt>(), step = 0
  for _ in 0..count {
    step += rng.below(max_gap)
    schedule.push(Interrupt { step, level: rng.between(1, top_level) })
  }

  schedule
}

// Long runs reuse the tickets of loans, and take the rings and the journals round many times.
test "the rules hold through a long storm" (seed: u32) {
  set_time_limit(120s)
  var rng = random.new(seed)
  base = scenarios[rng.below(scenarios.size)]
  ordinary = List.filled_by(300, _ => if rng.chance(0.8) { Action.free(0) } else { :allocate(24) })
  scenario = Scenario { ..base, scripts: [ordinary] + base.scripts[1..] }
  schedule = storm(edit rng, 3, 300, 2 << rng.below(7))
  for wipe in [false, true] { expect rig.run(with_wiping(scenario, wipe), schedule) > 300 }
}

// Shares are given up more often than they're made, so blocks keep reaching their last one. Memory
// is short, so bookkeeping is often borrowed or refused, and its bytes are soon used again.
test "the rules hold through a storm of sharing" (seed: u32) {
  set_time_limit(120s)
  var rng = random.new(seed)
  top_level: Level = if rng.chance(0.8) { rng.between(1, 3) } else { 15 }
  plans = List.filled_by(rng.below(4), _ => StockPlan {
    level: rng.between(0, top_level),
    block_size: nestalloc.bookkeeping_size(top_level),
    capacity: u8(rng.between(1, 4)),
  })

  scenario = Scenario {
    memory_size: if top_level > 3 { 3072 } else { 1536 },
    config: Config { top_level, stocks: plans, batch: u16(rng.between(1, 4)) },
    scripts: List.filled_by(top_level + 1, level => {
      List.filled_by(if level == 0 { 300 } else { 6 }, _ => sharing_action(edit rng))
    }),
  }

  schedule = storm(edit rng, top_level, 300, 4 << rng.below(7))
  for wipe in [false, true] { expect rig.run(with_wiping(scenario, wipe), schedule) > 100 }
}

fn sharing_action(edit rng: random.Rng) -> Action {
  pick = u8(rng.below(256))
  match rng.below(9) {
    0 | 1 => :allocate(pick % 41)
    2 => :free(pick)
    3 => :sharing(:release, pick)
    4 => :sharing(:share, pick)
    else => :sharing(SharingCall.all[rng.below(4)], pick)
  }
}

// Frames differ a little in size, so the heap has holes that only just fit a block, or only just
// don't. There's little to spare, so refills are often refused. The highest level is refilled
// first, so it has the largest blocks, which leaves the smaller holes for the others.
test "the rules hold when frames of similar sizes keep the heap nearly full" (seed: u32) {
  set_time_limit(120s)
  var rng = random.new(seed)
  sizes = List.filled_by(3, _ => frame_size(edit rng)).sorted()
  plans = List.filled_by(3, index => StockPlan {
    level: index + 1,
    block_size: sizes[index],
    capacity: u8(rng.between(1, 2)),
  })

  scenario = Scenario {
    memory_size: 64 * 1024,
    config: Config { top_level: 3, stocks: plans, batch: u16(rng.between(1, 8)) },
    setup: List.filled_by(40, _ => :allocate(frame_size(edit rng))),
    scripts: [200, 4, 4, 4].map(length => List.filled_by(length, _ => frame_action(edit rng))),
  }

  schedule = storm(edit rng, 3, 100, 8 << rng.below(6))
  for wipe in [false, true] { expect rig.run(with_wiping(scenario, wipe), schedule) > 200 }
}

fn frame_size(edit rng: random.Rng) -> u16 { u16(rng.between(1468, 1524)) }

fn frame_action(edit rng: random.Rng) -> Action {
  if rng.chance(0.5) { :allocate(frame_size(edit rng)) } else { :free(u8(rng.below(256))) }
}

// The heap is full of packets, so bookkeeping is cut from the rooms of freed ones, and leaves holes
// that are nearly large enough. The stock's blocks are the packets' size, or a little off it.
test "the rules hold when packets of one size are shared in a full heap" (seed: u32) {
  set_time_limit(120s)
  var rng = random.new(seed)
  size = u16(rng.between(200, 5000))
  block_size = u32(size + if rng.chance(0.7) { 0 } else { rng.between(-100, 100) })
  scenario = Scenario {
    memory_size: 24 * u32(size),
    config: Config {
      top_level: 2,
      stocks: [StockPlan { level: 1, block_size, capacity: 4, minimum: 4 }],
      batch: u16(rng.between(1, 8)),
      wipe: rng.chance(0.3),
    },
    setup: List.filled(24, :allocate(size)),
    scripts: [
      List.filled_by(100, _ => packet_action(edit rng, size)),
      List.filled(4, :allocate(size)),
      List.filled_by(4, _ => packet_action(edit rng, size)),
    ],
  }

  expect rig.run(scenario, storm(edit rng, 2, 20, 400)) > 100
}

fn packet_action(edit rng: random.Rng, size: u16) -> Action {
  pick = u8(rng.below(256))
  match rng.below(8) {
    0 | 1 => :allocate(size)
    2 | 3 => :sharing(:share, pick)
    4 => :sharing(:release, pick)
    else => :free(pick)
  }
}

test "the rules hold with the most levels and stocks that there can be" {
  var rng = random.new(1)
  plans = List.filled_by(32, index => StockPlan {
    level: index / 2,
    block_size: u32(16 << (index % 2)),
    capacity: if index == 31 { 255 } else { 3 },
  })

  script: List<Action> = [:allocate(32), :allocate(32), :free(7), :allocate(8), :free(0)]
  scenario = Scenario {
    memory_size: 1 << 15,
    config: Config { top_level: 15, stocks: plans, wipe: each(false, true) },
    scripts: List.filled(16, script),
  }

  staircase = List.filled_by(15, index => Interrupt { step: 4 * (index + 1), level: index + 1 })
  expect rig.run(scenario, staircase + storm(edit rng, 15, 400, each(8, 80, 400))) > 400
}

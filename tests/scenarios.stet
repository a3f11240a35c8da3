// Small systems in which the levels get in each other's way.
import nestalloc { Config, StockPlan, bookkeeping_size }
import ./rig { Action, Scenario }

// Handlers free the neighbors of the blocks that ordinary code is merging and splitting.
pub const neighbors = Scenario {
  memory_size: 808,
  config: Config { top_level: 3, batch: 1 },
  setup: List.filled(8, :allocate(24)),
  scripts: [[:free(3), :allocate(40)], [:free(2), :free(2)], [:free(1)], [:free(0), :allocate(8)]],
}

// Each handler draws on its stock while that's being refilled.
pub const refills = Scenario {
  memory_size: 808,
  config: Config {
    top_level: 3,
    batch: 1,
    stocks: [
      StockPlan { level: 1, block_size: 16, capacity: 1 },
      StockPlan { level: 2, block_size: 16, capacity: 2 },
      StockPlan { level: 3, block_size: 32, capacity: 1 },
    ],
  },
  scripts: [[:settle], [:allocate(16)], [:allocate(16), :free(0)], [:allocate(16), :allocate(32)]],
}

// Two levels borrow from one above them, which cuts in and empties its stock.
pub const loans_from_above = Scenario {
  memory_size: 808,
  config: Config {
    top_level: 3,
    stocks: [StockPlan { level: 3, block_size: 16, capacity: 4, minimum: 1 }],
  },
  scripts: [[:settle], [:allocate(16)], [:allocate(16)], List.filled(4, :allocate(16))],
}

// Two levels borrow from one below them, which may be in the middle of a call.
pub const loans_from_below = Scenario {
  memory_size: 808,
  config: Config { top_level: 3, stocks: [StockPlan { level: 1, block_size: 16, capacity: 4 }] },
  scripts: [[:settle], [:allocate(16)], [:allocate(16)], [:allocate(16), :allocate(16)]],
}

// A borrower has several lenders to try, any of which may be in a call, being refilled or too low.
pub const many_lenders = Scenario {
  memory_size: 808,
  config: Config {
    top_level: 3,
    batch: 1,
    stocks: [
      StockPlan { level: 0, block_size: 16, capacity: 3, minimum: 1 },
      StockPlan { level: 1, block_size: 16, capacity: 2 },
      StockPlan { level: 2, block_size: 16, capacity: 2 },
    ],
  },
  scripts: [[:settle], [:allocate(16)], [:allocate(16)], [:allocate(16), :allocate(16)]],
}

// The heap is full, so even outermost calls use the stocks, and refills have to wait for frees.
pub const full_heap = Scenario {
  memory_size: 752,
  config: Config {
    top_level: 3,
    batch: 1,
    stocks: [StockPlan { level: 2, block_size: 40, capacity: 3, minimum: 1 }],
  },
  setup: [:allocate(40), :allocate(40), :allocate(40)],
  scripts: [[:allocate(40)], [:allocate(40)], [:allocate(40), :allocate(40)], [:free(0)]],
}

const share = Action.sharing(:share, 0)
const add_share = Action.sharing(:add_share, 0)
const release = Action.sharing(:release, 0)
const take_back = Action.sharing(:take_back, 0)

// Any level's release may be the last, while a share moves from one level's count to another's.
pub const last_release = Scenario {
  memory_size: 808,
  config: Config { top_level: 3, batch: 1 },
  setup: [:allocate(24), share, add_share, add_share],
  scripts: [[release], [release], [add_share, release], [release, :allocate(24)]],
}

// Levels try to take a block back, while the other share is being released or replaced.
pub const taking_back = Scenario {
  memory_size: 808,
  config: Config { top_level: 3, batch: 1 },
  setup: [:allocate(24), share, add_share],
  scripts: [[take_back], [release], [add_share, release], [take_back]],
}

// One level adds a share and another releases one, so a count that sees only the second is too low.
pub const handover = Scenario {
  memory_size: 808,
  config: Config { top_level: 3 },
  setup: [:allocate(24), share, add_share],
  scripts: [[take_back, release], [add_share], [release], [add_share]],
}

// Handlers join the roster while the heap's owner takes their earlier bookkeeping off it. One of
// them has to borrow.
pub const busy_roster = Scenario {
  memory_size: 1024,
  config: Config {
    top_level: 3,
    batch: 2,
    stocks: [StockPlan { level: 1, block_size: bookkeeping_size(3), capacity: 3 }],
  },
  setup: List.filled(3, :allocate(8)),
  scripts: [[:settle], [share, take_back], [share], [release]],
}

pub const scenarios: List<Scenario> = [
  neighbors,
  refills,
  loans_from_above,
  loans_from_below,
  many_lenders,
  full_heap,
  last_release,
  taking_back,
  handover,
  busy_roster,
]

// The heap has room for just one block, of two slices, so a stock is waiting for the very bytes
// that are being wiped. Any level may go on with the wipe, and one asks the heap while another
// borrows.
pub const slow_wipe = Scenario {
  memory_size: 768,
  config: Config {
    top_level: 3,
    batch: 1,
    stocks: [StockPlan { level: 2, block_size: 24, capacity: 2 }],
    wipe: true,
  },
  setup: [:allocate(265)],
  scripts: [[:settle], [:free(0)], [:allocate(24)], [:allocate(21)]],
}

pub fn with_wiping(scenario: Scenario, wipe: Bool) -> Scenario {
  Scenario { ..scenario, config: Config { ..scenario.config, wipe } }
}

pub const wiping_scenarios = scenarios.map(scenario => with_wiping(scenario, true)) + [slow_wipe]

// Firmware that makes scripted calls, and panics at the first step that breaks one of the rules. It
// keeps its own account of who holds what, and calls only what a user of the package can. But to
// judge a single step it has to know where some words are, and rig/layout.stet lists those.
//
// This file runs a scenario. The checks are in rig/, where each file begins with its rules:
// - overlap.stet: held blocks are kept apart, and are neither touched nor lost.
// - nesting.stet: a handler keeps out of the work that it cut into.
// - loans.stet: what a stock may lend, and when a request may be refused.
// - batches.stet: how much each call settles. It asks room.stet whether a refill was possible.
// - shares.stet: shares are counted, and only the last is taken back.
// - wipes.stet: freed blocks are wiped, in order.
// - calls.stet: a handler's call keeps within its bound.

part rig/batches, rig/calls, rig/layout, rig/loans, rig/nesting, rig/overlap, rig/room
part rig/shares, rig/wipes

import nestalloc {
  Address, Allocator, Area, Block, Census, Config, Level, Ram, Share, SharedBlock, StepBounds,
  StockCount, StockPlan, bookkeeping_size, bytes_of, is_in_use,
}
import nestalloc/driver { Firmware, Interrupt, Processor, Step }

// A u8 picks one of the blocks or shares that are held, whichever level got it.
pub type Action = allocate(u16) | free(u8) | settle | sharing(SharingCall, u8)
pub type SharingCall = share | add_share | release | take_back

pub data Scenario {
  memory_size: u32,
  config: Config,
  // Ordinary code does this first, without interrupts.
  setup: List<Action> = [],
  // What ordinary code does, and then what each level's handler does whenever it runs.
  scripts: List<List<Action>>,
}

type Rig {
  scripts: List<List<Action>>,
  batch: Size,
  wipe: Bool,
  bookkeeping_size: u32,
  // The calls that are under way, from the lowest level up.
  calls: List<OpenCall> = [],
  held: List<Block> = [],

  // The shares that no call is using, and an account for each block that has any at all.
  shares: List<Share> = [],
  accounts: List<Account> = [],

  // For nesting, the bookkeeping that may be on the roster, and the entry that each level last put
  // in its journal, which its next one is linked to.
  enrolled: List<Address> = [],
  newest_entries: [Address; 16] = [0; 16],

  // For loans, the level that stored to a stock in the last step, and the counts from before that.
  stock_change: (Level, List<StockCount>)? = none,

  // For wipes, the words that a holder has written in and the allocator hasn't since, and the
  // blocks that have some left, in the order that they were given back.
  written: Set<Address> = Set(),
  unwiped: List<Unwiped> = [],
}

// Returns the number of steps at which an interrupt could have come.
pub fn run(scenario: Scenario, schedule: [Interrupt]) -> Size {
  rig = Rig {
    scripts: scenario.scripts,
    batch: scenario.config.batch,
    wipe: scenario.config.wipe,
    bookkeeping_size: bookkeeping_size(scenario.config.top_level),
  }

  var cpu = Processor.new(scenario.memory_size, scenario.config, take rig)
  for action in scenario.setup { perform(edit cpu, action) }

  start = cpu.steps
  for planned in schedule {
    cpu.schedule(Interrupt { ..planned, step: start + planned.step })
  }

  for action in scenario.scripts[0] {
    perform(edit cpu, action)
    check_settled(cpu, checked_census(cpu))
    cpu.firmware.check_no_traces()
    cpu.firmware.forget_freed_bookkeeping()
  }

  steps = cpu.steps - start
  cpu.firmware.scripts = scenario.scripts.map(_ => List<Action>())
  while cpu.firmware.shares.size > 0 { perform(edit cpu, :sharing(:release, 0)) }
  while cpu.firmware.held.size > 0 { perform(edit cpu, :free(0)) }
  check_stocks_full(checked_census(cpu))
  steps
}

Rig is Firmware {
  fn handle_interrupt(edit cpu: Processor<Rig>) {
    for action in copy cpu.firmware.scripts[cpu.level] { perform(edit cpu, action) }
  }

  fn watch(edit cpu: Processor<Rig>, step: Step) {
    area = cpu.allocator.area_of(step.address())
    watch_stocks(edit cpu, step, area)
    cpu.firmware.running().steps += 1
    cpu.firmware.check_not_held(step, area)
    cpu.firmware.check_nesting(step, area)
    if cpu.firmware.wipe { cpu.firmware.watch_wipes(step) }
    watch_own_words(edit cpu, step, area)
  }
}

fn perform(edit cpu: Processor<Rig>, action: Action) {
  match action {
    :allocate(size) => {
      begin_call(edit cpu)
      found = cpu.allocate(size)
      call = end_call(edit cpu)
      block = take found else return check_refusal(cpu, call, size)
      if cpu.firmware.wipe { cpu.firmware.check_clean(block) }
      hold(edit cpu, take block)
    }
    :free(pick) => if cpu.firmware.held.size > 0 {
      block = cpu.firmware.held.remove(Int(pick) % cpu.firmware.held.size)
      begin_call(edit cpu, Request { freeing: block.address })
      cpu.free(take block)
      _ = end_call(edit cpu)
    }
    :settle => {
      begin_call(edit cpu)
      cpu.settle()
      _ = end_call(edit cpu)
    }
    :sharing(:share, pick) => share_block(edit cpu, pick)
    :sharing(:add_share, pick) => add_share(edit cpu, pick)
    :sharing(:release, pick) => release(edit cpu, pick)
    :sharing(:take_back, pick) => take_back(edit cpu, pick)
  }
}

// The census itself panics at a free that was applied and is still listed.
fn checked_census(cpu: Processor<Rig>) -> Census {
  census = cpu.census()
  cpu.firmware.check_none_lost(census)
  cpu.firmware.check_share_counts(census)
  census
}

fn verify(condition: Bool, problem: Str) {
  if not condition { panic("{problem}") }
}

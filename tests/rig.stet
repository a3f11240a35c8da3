// Firmware that makes scripted calls, and panics at the first step that breaks one of the rules. It
// uses only what a user of the package can, and keeps its own account of who holds what.
import nestalloc { Address, Block, Config, Level, StockCount, bytes_of }
import nestalloc/driver { Firmware, Interrupt, Processor, Step }

// `free` picks one of the blocks that are held, whichever level got it.
pub type Action = allocate(u16) | free(u8) | settle

pub data Scenario {
  memory_size: u32,
  config: Config,
  // Ordinary code does this first, without interrupts.
  setup: List<Action> = [],
  // What ordinary code does, and then what each level's handler does whenever it runs.
  scripts: List<List<Action>>,
}

// `found` is the activity word as the call began. The call is inside the allocator while it has
// stored any other value there.
data OpenCall {
  level: Level,
  freeing: Address?,
  found: u32,
  is_inside: Bool = false,
  steps: Size = 0,
}

type Rig {
  scripts: List<List<Action>>,
  held: List<Block> = [],
  calls: List<OpenCall> = [],
  // The level that stored to a stock in the last step, and the counts from before that step.
  stock_change: (Level, List<StockCount>)? = none,
}

// Returns the number of steps at which an interrupt could have come.
pub fn run(scenario: Scenario, schedule: [Interrupt]) -> Size {
  var cpu = Processor.new(scenario.memory_size, scenario.config, Rig { scripts: scenario.scripts })
  for action in scenario.setup { perform(edit cpu, action) }

  start = cpu.steps
  for planned in schedule {
    cpu.schedule(Interrupt { ..planned, step: start + planned.step })
  }

  for action in scenario.scripts[0] {
    perform(edit cpu, action)
    verify(census_checked(cpu).deferred == 0, "ordinary code left a free unsettled")
  }

  steps = cpu.steps - start
  cpu.firmware.scripts = scenario.scripts.map(_ => List<Action>())
  while cpu.firmware.held.size > 0 { perform(edit cpu, :free(0)) }
  for count in census_checked(cpu).stocks {
    verify(count.blocks == count.plan.capacity, "a stock wasn't refilled")
  }

  steps
}

Rig is Firmware {
  fn handle_interrupt(edit cpu: Processor<Rig>) {
    for action in copy cpu.firmware.scripts[cpu.level] { perform(edit cpu, action) }
  }

  fn watch(edit cpu: Processor<Rig>, step: Step) {
    if cpu.firmware.stock_change.take() is some((level, before)) {
      check_loans(level, before, cpu.allocator.stock_counts(cpu.ram))
    }

    cpu.firmware.calls[cpu.firmware.calls.size - 1].steps += 1
    check_access(cpu, step.address())
    if step is :store(address, value) { note_store(edit cpu, address, value) }
  }
}

fn perform(edit cpu: Processor<Rig>, action: Action) {
  match action {
    :allocate(size) => {
      begin_call(edit cpu, none)
      found = cpu.allocate(size)
      end_call(edit cpu)
      if take found is some(block) { hold(edit cpu, take block) } else { check_refusal(cpu, size) }
    }
    :free(pick) => if cpu.firmware.held.size > 0 {
      block = cpu.firmware.held.remove(Int(pick) % cpu.firmware.held.size)
      begin_call(edit cpu, block.address)
      cpu.free(take block)
      end_call(edit cpu)
    }
    :settle => {
      begin_call(edit cpu, none)
      cpu.settle()
      end_call(edit cpu)
    }
  }
}

fn begin_call(edit cpu: Processor<Rig>, freeing: Address?) {
  cpu.firmware.calls.push(OpenCall { level: cpu.level, freeing, found: cpu.ram.word(0) })
}

fn end_call(edit cpu: Processor<Rig>) {
  call = cpu.firmware.calls.pop() else panic("a call was begun")
  verify(not call.is_inside, "a call returned without leaving")
  if call.level == 0 { return }
  bounds = cpu.allocator.step_bounds(call.level)
  bound = if cpu.firmware.is_nested(call.level) { bounds.nested } else { bounds.outermost }
  verify(call.steps <= bound, "a handler took too many steps")
}

fn hold(edit cpu: Processor<Rig>, take block: Block) {
  verify(block.address % 8 == 0, "a block isn't aligned")
  verify(not cpu.firmware.is_held(block.address, max(block.size, 1)), "two blocks overlap")
  bytes_of(edit cpu.ram, block).fill(0xff)
  cpu.firmware.held.push(take block)
}

fn Rig.is_held(self, address: Address, size: u32) -> Bool {
  @held.any(
    block => address < block.address + max(block.size, 1) and block.address < address + size
  )
}

fn Rig.is_nested(self, level: Level) -> Bool {
  @calls.any(call => call.level < level and call.is_inside)
}

fn check_access(cpu: Processor<Rig>, address: Address) {
  rig = cpu.firmware
  call = rig.calls[rig.calls.size - 1]
  is_owner = call.is_inside and not rig.is_nested(call.level)
  match cpu.allocator.area_of(address) {
    :activity | :unsettled => {}
    :backlog => verify(is_owner, "a nested call touched the backlog")
    :journal(level) => verify(
      is_owner or (call.is_inside and level == call.level),
      "a nested call touched another level's journal",
    )
    :stock(plan) => {
      is_busy = rig.calls.any(other => other.level == plan.level and other.is_inside)
      verify(
        call.is_inside and is_busy == (plan.level == call.level),
        "a busy level's stock was touched",
      )
    }
    :heap => {
      verify(is_owner or address == call.freeing, "a nested call touched the heap")
      verify(not rig.is_held(address, 4), "the allocator touched a block that's held")
    }
  }
}

fn note_store(edit cpu: Processor<Rig>, address: Address, value: u32) {
  match cpu.allocator.area_of(address) {
    :activity => {
      edit call = cpu.firmware.calls[cpu.firmware.calls.size - 1]
      call.is_inside = value != call.found
    }
    :stock(_) => cpu.firmware.stock_change = (cpu.level, cpu.allocator.stock_counts(cpu.ram))
    else => {}
  }
}

fn check_loans(level: Level, before: [StockCount], after: [StockCount]) {
  for index, count in after {
    verify(count.blocks <= count.plan.capacity, "a stock overflowed")
    if count.plan.level != level and count.blocks < before[index].blocks {
      verify(count.blocks > count.plan.minimum, "a loan didn't leave a stock above its minimum")
    }
  }
}

// An outermost call is left out, since it may have refilled its stock on the way out.
fn check_refusal(cpu: Processor<Rig>, size: Size) {
  if not cpu.firmware.is_nested(cpu.level) { return }
  for count in cpu.allocator.stock_counts(cpu.ram) {
    if count.plan.level == cpu.level and count.plan.block_size >= size {
      verify(count.blocks == 0, "a level was refused a block from its own stock")
    }
  }
}

// A free that was lost would leave a block that nobody holds, and the census itself panics at one
// that was applied and is still listed.
fn census_checked(cpu: Processor<Rig>) -> nestalloc.Census {
  census = cpu.census()
  verify(census.held == cpu.firmware.held.map(block => block.address).sorted(), "a block was lost")
  census
}

fn verify(condition: Bool, problem: Str) {
  if not condition { panic("{problem}") }
}

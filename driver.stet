// A simulated single processor that runs an allocator, and injects interrupts at chosen steps.
//
// A handler really is called from inside the load or store that it interrupts, and runs to its end
// before that step is taken. A run depends on nothing but its schedule, so it always repeats.

pub module

import ./nestalloc {
  Address, Allocator, BadConfig, Block, Census, Config, Level, Memory, Ram, Share, ShareResult,
  TakeBackResult, is_in_use,
}

// The state that ordinary code and the handlers share, and the handlers themselves.
pub trait Firmware: Owned {
  // Runs the handler for `cpu.level`.
  handle_interrupt(edit cpu: Processor<Self>)

  // Sees each memory step just before it's taken, to trace or to check it.
  watch(edit cpu: Processor<Self>, step: Step) {}
}

pub type Step = load(Address) | store(Address, u32)

pub fn Step.address(self) -> Address {
  match self {
    :load(address) | :store(address, _) => address
  }
}

// An interrupt that's raised just before a step. Steps are counted from 0, over all levels.
pub data Interrupt { step: Size, level: Level } where level > 0

// The most steps that a level took in one call, not counting those of the handlers that cut in.
pub data LongestCalls { nested: Size = 0, outermost: Size = 0 }

pub type Processor<F: Firmware> {
  pub firmware: F,
  pub ram: Ram,
  pub readonly allocator: Frozen<Allocator>,
  // The level of the code that's running.
  pub readonly level: Level = 0,
  // How many memory steps have been taken.
  pub readonly steps: Size = 0,
  // The longest calls so far, for each level.
  pub readonly longest: List<LongestCalls>,
  // How many steps the running code has taken, leaving out those of the handlers that cut in.
  own_steps: Size = 0,
  scheduled: Heap<Interrupt> = Heap(),
  // The interrupts that have been raised, and are waiting for the level to drop below theirs.
  raised: Heap<Level> = Heap(),
}

pub fn Processor.new(memory_size: u32, config: Config, take firmware: F) -> Processor<F>
    fails BadConfig {
  var ram = Ram(memory_size)
  allocator = Allocator(edit ram, config)
  longest = List.filled(config.top_level + 1, LongestCalls {})
  Processor { firmware, ram, allocator: Frozen.of(allocator), longest }
}

// Plans an interrupt. If its step has passed, it's raised before the next one.
pub fn Processor.schedule(edit self, interrupt: Interrupt) {
  require interrupt.level <= @allocator.top_level

  @scheduled.push(interrupt, is_earlier)
}

// Raises an interrupt now, between two calls of the allocator.
pub fn Processor.interrupt(edit self, level: Level) {
  require 0 < level <= @allocator.top_level

  @raised.push(level, is_higher)
  @run_handlers()
}

// These seven call the allocator, at the level of the code that's running.

pub fn Processor.allocate(edit self, size: Size) -> Block? {
  (allocator, is_nested) = @begin_call()
  block = allocator.allocate(edit self, @level, size)
  @end_call(is_nested)
  block
}

pub fn Processor.free(edit self, take block: Block) {
  (allocator, is_nested) = @begin_call()
  allocator.free(edit self, @level, block)
  @end_call(is_nested)
}

pub fn Processor.settle(edit self) {
  (allocator, is_nested) = @begin_call()
  allocator.settle(edit self, @level)
  @end_call(is_nested)
}

pub fn Processor.share(edit self, take block: Block) -> ShareResult {
  (allocator, is_nested) = @begin_call()
  outcome = allocator.share(edit self, @level, block)
  @end_call(is_nested)
  outcome
}

// A share that's kept in the firmware has to be taken out of it for this call, since a handler
// that cut in could otherwise release it.
pub fn Processor.add_share(edit self, share: Share) -> Share {
  (allocator, is_nested) = @begin_call()
  added = allocator.add_share(edit self, @level, share)
  @end_call(is_nested)
  added
}

pub fn Processor.release(edit self, take share: Share) {
  (allocator, is_nested) = @begin_call()
  allocator.release(edit self, @level, share)
  @end_call(is_nested)
}

pub fn Processor.take_back(edit self, take share: Share) -> TakeBackResult {
  (allocator, is_nested) = @begin_call()
  outcome = allocator.take_back(edit self, @level, share)
  @end_call(is_nested)
  outcome
}

pub fn Processor.census(self) -> Census { @allocator.census(@ram) }

fn Processor.begin_call(edit self) -> (Frozen<Allocator>, Bool) {
  @own_steps = 0
  (copy @allocator, is_in_use(@ram))
}

fn Processor.end_call(edit self, is_nested: Bool) {
  edit calls = @longest[@level]
  edit record = if is_nested { calls.nested } else { calls.outermost }
  record = max(record, @own_steps)
}

Processor<F: Firmware> is Memory {
  fn size(self) -> u32 { @ram.size() }

  fn load(edit self, address: Address) -> u32 {
    @begin_step(:load(address))
    @ram.load(address)
  }

  fn store(edit self, address: Address, value: u32) {
    @begin_step(:store(address, value))
    @ram.store(address, value)
  }
}

// allow(may-not-terminate): A handler's steps can only start a handler of a higher level, so this
// nests at most 15 deep.
fn Processor.begin_step(edit self, step: Step) {
  // A handler takes steps of its own, after which another interrupt may be due.
  while @raise_due() { @run_handlers() }
  F.watch(edit self, step)
  @steps += 1
  @own_steps += 1
}

// Returns whether there were any.
fn Processor.raise_due(edit self) -> Bool {
  var found = false
  while @scheduled.peek() is some(next) and next.step <= @steps {
    @raised.push(next.level, is_higher)
    @scheduled.pop(is_earlier)
    found = true
  }

  found
}

fn Processor.run_handlers(edit self) {
  (interrupted, steps_so_far) = (@level, @own_steps)
  while @raised.peek() is some(level) and level > interrupted {
    @level = level
    @raised.pop(is_higher)
    F.handle_interrupt(edit self)
    (@level, @own_steps) = (interrupted, steps_so_far)
  }
}

fn is_earlier(a: Interrupt, b: Interrupt) -> Bool { a.step < b.step }
fn is_higher(a: Level, b: Level) -> Bool { a > b }

// Tries every way to raise one interrupt at each of `levels`, in that order, and every way to raise
// just the first few. `run` starts afresh with the schedule that it's given, and returns how many
// steps were taken. Returns the number of runs, which grows by about that factor with each level.
pub fn for_each_schedule<E>(levels: [Level], run: fn([Interrupt]) -> Size fails E) -> Int fails E {
  require levels.all(level => level > 0)

  var schedule = List<Interrupt>(), run_lengths = List<Size>(), runs = 0
  loop {
    steps = run(schedule)
    runs += 1
    if schedule.size < levels.size {
      schedule.push(Interrupt { step: schedule.last()?.step else 0, level: levels[schedule.size] })
      run_lengths.push(steps)
    } else if schedule.size > 0 {
      schedule[schedule.size - 1].step += 1
    }

    // An interrupt has been everywhere when it passes the end of the run that came without it.
    while schedule.size > 0 and schedule[schedule.size - 1].step >= run_lengths[schedule.size - 1] {
      _ = schedule.pop()
      _ = run_lengths.pop()
      if schedule.size > 0 { schedule[schedule.size - 1].step += 1 }
    }

    if schedule.is_empty() { return runs }
  }
}

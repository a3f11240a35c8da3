// The firmware that every story on the driver runs, and the ways to interrupt it.
//
// A story gives each handler a job, which is a function with its arguments, as in
// `receive(_, 4, 1500)`. A job that only one file needs is kept in that file.
import nestalloc { Block, Config, Level, Share, bytes_of, is_in_use }
import nestalloc/driver { Firmware, Interrupt, Processor }

pub type Cpu = Processor<Router>
pub type Job = fn(edit Cpu)

// A handler has begun.
pub data Arrival { level: Level, is_nested: Bool }

pub data Router {
  // Each level's handler does the next of its jobs. With none left, it settles.
  jobs: List<Deque<Job>>,
  // The blocks that have been kept, each until it's taken out. They're numbered from 1.
  blocks: List<Block?> = [],
  shares: List<Share> = [],
  arrivals: List<Arrival> = [],
  dropped: Size = 0,
}

pub Router is Firmware {
  fn handle_interrupt(edit cpu: Cpu) {
    arrival = Arrival { level: cpu.level, is_nested: is_in_use(cpu.ram) }
    cpu.firmware.arrivals.push(arrival)
    if cpu.firmware.jobs[cpu.level].pop_front() is some(job) { job(edit cpu) } else { cpu.settle() }
  }
}

pub fn start(config: Config = Config { top_level: 2 }, memory_size: u32 = 32 * 1024) -> Cpu {
  jobs = List.filled_by(config.top_level + 1, _ => Deque<Job>())
  Processor.new(memory_size, config, Router { jobs })
}

// For each handler that has begun, whether it was nested.
pub fn were_nested(cpu: Cpu) -> List<Bool> {
  cpu.firmware.arrivals.map(arrival => arrival.is_nested)
}

// Gives a level's handler a job for its next run, without raising the interrupt.
pub fn assign(edit cpu: Cpu, level: Level, take job: Job) {
  cpu.firmware.jobs[level].push_back(job)
}

// Runs a handler now, so that its calls are outermost.
pub fn run_handler(edit cpu: Cpu, level: Level, take job: Job) {
  assign(edit cpu, level, job)
  cpu.interrupt(level)
}

// Plans a handler's run for a step that's counted from now.
pub fn land(edit cpu: Cpu, level: Level, steps_from_now: Size, take job: Job) {
  assign(edit cpu, level, job)
  cpu.schedule(Interrupt { step: cpu.steps + steps_from_now, level })
}

// Runs `calls` with interrupts whose steps are counted from now, and returns how many were taken.
pub fn with_schedule(edit cpu: Cpu, schedule: [Interrupt], calls: fn(edit Cpu)) -> Size {
  first_step = cpu.steps
  for planned in schedule {
    cpu.schedule(Interrupt { ..planned, step: first_step + planned.step })
  }

  calls(edit cpu)
  cpu.steps - first_step
}

// Runs `call`, and has the level 1 handler cut in after its second step, which is its first store.
pub fn cut_into(edit cpu: Cpu, take job: Job, call: fn(edit Cpu) = settle) {
  earlier = cpu.firmware.arrivals.size
  land(edit cpu, 1, 2, job)
  call(edit cpu)
  arrivals = cpu.firmware.arrivals[earlier..].filter(arrival => arrival.level == 1)
  expect arrivals.size == 1 and arrivals[0].is_nested
}

pub fn filled(edit cpu: Cpu, size: Size, byte: u8) -> Block {
  block = cpu.allocate(size) else panic("there's room for the block")
  bytes_of(edit cpu.ram, block).fill(byte)
  block
}

pub fn first_share(edit cpu: Cpu, take block: Block) -> Share {
  :shared(share) = cpu.share(take block) else panic("there's room for the bookkeeping")
  share
}

// Keeps a block where a handler can get at it, and returns its number.
pub fn keep(edit cpu: Cpu, take block: Block) -> Size {
  cpu.firmware.blocks.push(take block)
  cpu.firmware.blocks.size
}

pub fn take_out(edit cpu: Cpu, number: Size) -> Block {
  cpu.firmware.blocks[number - 1].take() else panic("the block is still kept")
}

pub fn next_share(edit cpu: Cpu) -> Share { cpu.firmware.shares.remove(0) }

// These four are the jobs that several files use.

pub fn settle(edit cpu: Cpu) { cpu.settle() }

pub fn receive(edit cpu: Cpu, count: Size, size: Size) {
  for _ in 0..count {
    block = cpu.allocate(size) else panic("there's a block for the handler")
    _ = keep(edit cpu, take block)
  }
}

pub fn free(edit cpu: Cpu, numbers: [Size]) {
  for number in numbers { cpu.free(take_out(edit cpu, number)) }
}

pub fn release(edit cpu: Cpu, count: Size) {
  for _ in 0..count { cpu.release(next_share(edit cpu)) }
}

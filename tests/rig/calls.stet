// The calls that are under way, and the check that a handler's call keeps within its bound.
part of rig

// A call that's under way.
data OpenCall {
  level: Level,
  request: Request,
  outset: Outset,
  steps: Size = 0,
  is_interrupted: Bool = false,
  nesting: Nesting = Nesting {},
  work: Work = Work {},
}

// What a call was given. A plain `allocate` or `settle` has none of these.
data Request {
  freeing: Address? = none,
  sharing: SharingCall? = none,
  // For `share`, which has none yet, this is the last word that it read from a stock.
  bookkeeping: Address? = none,
}

// How things stood when a call began.
data Outset {
  activity: u32,
  // How many steps had been taken, at all levels.
  step: Size,
  // This is taken only for a handler that's the outermost call.
  census: Census?,
}

// What has been done during a call.
data Work {
  // Whether any call has put a block in a stock.
  saw_refill: Bool = false,
  // How many blocks this one has put in stocks.
  refilled: Size = 0,
  // How many words of earlier holders it has written over.
  wiped: Size = 0,
}

// The call that's taking steps, which has cut into all the others.
fn Rig.running(self) -> edit OpenCall { @calls[@calls.size - 1] }

fn begin_call(edit cpu: Processor<Rig>, request: Request = Request {}) {
  for edit lower in cpu.firmware.calls { lower.is_interrupted = true }
  check_heap_is_given_up(cpu)
  census: Census? = if cpu.level > 0 and not is_in_use(cpu.ram) { cpu.census() } else { none }
  outset = Outset { activity: activity_in(cpu.ram), step: cpu.steps, census }
  cpu.firmware.calls.push(OpenCall { level: cpu.level, request, outset })
}

fn end_call(edit cpu: Processor<Rig>) -> OpenCall {
  call = cpu.firmware.calls.pop() else panic("a call was begun")
  check_has_left(cpu, call)
  cpu.firmware.note_return(call.level, cpu.steps)
  if call.level > 0 { check_steps(cpu, call) }
  if call.outset.census is some(before) and not call.is_interrupted {
    check_batch(cpu, call, before)
  }

  call
}

fn check_steps(cpu: Processor<Rig>, call: OpenCall) {
  bounds = bounds_of(cpu, call)
  bound = if call.nesting.is_owner { bounds.outermost } else { bounds.nested }
  verify(call.steps <= bound, "a handler took too many steps")
}

fn bounds_of(cpu: Processor<Rig>, call: OpenCall) -> StepBounds {
  kind = call.request.sharing else return cpu.allocator.step_bounds(call.level)
  bounds = cpu.allocator.sharing_bounds(call.level)
  match kind {
    :share => bounds.share
    :add_share => bounds.add_share
    :release => bounds.release
    :take_back => bounds.take_back
  }
}

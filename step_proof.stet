// This file is only here for its proofs, which bound the steps of a handler's call.
import ./nestalloc { Address, Allocator, Block, Level, Memory, Share, StepBounds }

// A memory that counts its steps, and whose loads may return anything at all. So what's proved of
// it holds whatever interrupts do to memory between the steps.
pub type Unruly { answers: List<u32>, taken: Size = 0 }

pub Unruly is Memory {
  fn size(self) -> u32 { u32.max_value() }

  fn load(edit self, _address: Address) -> u32 {
    @taken += 1
    @answers[@taken - 1]
  }

  fn store(edit self, _address: Address, _value: u32) { @taken += 1 }
  spec fn steps(self) -> Int { @taken }
}

pub type Request =
  | allocate(Size)
  | free(Block)
  | settle
  | share(Block)
  | add_share(Share)
  | release(Share)
  | take_back(Share)

pub fn make_call(allocator: Allocator, edit memory: Unruly, level: Level, take request: Request) {
  match take request {
    :allocate(size) => _ = allocator.allocate(edit memory, level, size)
    :free(block) => allocator.free(edit memory, level, block)
    :settle => allocator.settle(edit memory, level)
    :share(block) => _ = allocator.share(edit memory, level, block)
    :add_share(share) => _ = allocator.add_share(edit memory, level, share)
    :release(share) => allocator.release(edit memory, level, share)
    :take_back(share) => _ = allocator.take_back(edit memory, level, share)
  }
}

fn bounds_of(allocator: Allocator, level: Level, request: Request) -> StepBounds {
  require level > 0

  match request {
    :allocate(_) | :free(_) | :settle => allocator.step_bounds(level)
    :share(_) => allocator.sharing_bounds(level).share
    :add_share(_) => allocator.sharing_bounds(level).add_share
    :release(_) => allocator.sharing_bounds(level).release
    :take_back(_) => allocator.sharing_bounds(level).take_back
  }
}

pub fn handler_calls(
  allocator: Allocator,
  edit memory: Unruly,
  level: Level,
  take request: Request,
) {
  require level > 0, memory.taken == 0

  // A call's first step loads the activity word, which is 0 unless it has cut into another call.
  claim if memory.answers.first() != 0 {
    memory.taken <= bounds_of(allocator, level, request).nested
  } by {
    cases request  // With all seven at once, only the longer search finds the proof.
  }

  claim memory.taken <= bounds_of(allocator, level, request).outermost

  make_call(allocator, edit memory, level, request)
}

// A memory in which handlers cut in at chosen steps, to test one part without the whole allocator.
import ./memory { Address, Memory, Ram }

// A handler's steps are counted, and can be interrupted too, unless it goes straight to `ram`.
pub type Handler<State: Owned> = fn(edit Interrupted<State>)

// `State` is whatever the test's handlers have to keep.
pub type Interrupted<State: Owned> {
  pub ram: Ram,
  pub state: State,
  steps: Size = 0,
  planned: List<(Size, Handler<State>)> = [],
}

pub fn Interrupted.new(take ram: Ram, take state: State) -> Interrupted<State> {
  Interrupted { ram, state }
}

// Plans a handler for just before a step that's counted from now. Those for one step run in the
// order that they were planned.
pub fn Interrupted.land(edit self, steps_from_now: Size, take handler: Handler<State>) {
  @planned.push((@steps + steps_from_now, handler))
}

fn Interrupted.begin_step(edit self) {
  while @planned.find_where(((step, _)) => step <= @steps) is some(index) {
    (_, handler) = @planned.remove(index)
    handler(edit self)
  }

  @steps += 1
}

pub Interrupted<State: Owned> is Memory {
  fn size(self) -> u32 { @ram.size() }

  fn load(edit self, address: Address) -> u32 {
    @begin_step()
    @ram.load(address)
  }

  fn store(edit self, address: Address, value: u32) {
    @begin_step()
    @ram.store(address, value)
  }
}

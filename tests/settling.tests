// Tests of what a call does on its way out, and of when it counts as being over.
import nestalloc { Allocator, Config, Ram, StockPlan, nested, take_all, two_levels }
import runtime
import sim
import tasks
import ./router { Cpu, cut_into, run_handler, settle, start, were_nested }

fn defer_five(allocator: Allocator, edit ram: Ram) {
  var blocks = take_all(allocator, edit ram, 0, 100)
  nested(allocator, edit ram, (edit inner) => {
    for _ in 0..5 { allocator.free(edit inner, 1, blocks.remove(0)) }
  })
}

test "a handler applies one batch of deferred frees, and ordinary code applies them all" {
  var ram = Ram(4096)
  allocator = Allocator(edit ram, two_levels)
  defer_five(allocator, edit ram)
  expect allocator.census(ram).deferred == 5

  allocator.settle(edit ram, 1)
  expect allocator.census(ram).deferred == 3
  allocator.settle(edit ram, 0)
  expect allocator.census(ram).deferred == 0
}

test "ordinary code isn't refused memory that is only waiting to be freed" {
  var ram = Ram(4096)
  allocator = Allocator(edit ram, two_levels)
  defer_five(allocator, edit ram)
  expect allocator.allocate(edit ram, 0, 500) is not none
}

test "with nothing to settle, only ordinary code with two stocks takes a fifth step" {
  (count, ordinary_steps) = each((0, 4), (1, 4), (2, 5))
  plan = StockPlan { level: 1, block_size: 1536, capacity: 8 }
  var cpu = start(Config { top_level: 2, stocks: List.filled(count, plan) })
  cpu.settle()
  expect cpu.steps == ordinary_steps
  run_handler(edit cpu, 1, settle)
  expect cpu.steps == ordinary_steps + 4
}

fn take_census(edit cpu: Cpu) { expect cpu.census().held.is_empty() }

test "a handler can take a census between calls" {
  var cpu = start()
  run_handler(edit cpu, 1, take_census)
  expect were_nested(cpu) == [false]
}

test "a handler that has cut into a call panics if it takes a census" {
  sim.allow_panics(1)
  tasks.isolated(() => {
    var cpu = start()
    cut_into(edit cpu, take_census)
  }) catch tasks.StopReport(_) {
    expect runtime.last_stop()?.message == "a census can't be taken during a call"
    return
  }

  panic("the census was taken")
}

// Times the allocator in plain memory, with a few buffers in flight and with a great many.
import nestalloc { Allocator, Block, Config, Ram }
import random

const rounds = 10_000_000

fn time_turnover(memory_size: u32, in_flight: Size) {
  var ram = Ram(memory_size), rng = random.new(1), blocks = List<Block?>()
  allocator = Allocator(edit ram, Config { top_level: 3 })
  for _ in 0..in_flight {
    blocks.push(allocator.allocate(edit ram, 0, rng.between(64, 1500)))
  }

  var refused = 0
  start = Clock.monotonic()
  for _ in 0..rounds {
    edit slot = blocks[rng.below(in_flight)]
    if slot.take() is some(block) { allocator.free(edit ram, 0, take block) }
    slot = allocator.allocate(edit ram, 0, rng.between(64, 1500))
    refused += Int(slot is none)
  }

  nanoseconds = (Clock.monotonic() - start).float_seconds() * 1e9 / F64(rounds)
  load = "{in_flight.with_commas()} buffers in {Int(memory_size).with_commas()} bytes"
  Console.print("{load}: {nanoseconds.to_fixed(1)} ns to free and allocate, {refused} refused")
}

fn main() {
  time_turnover(128 * 1024, 100)
  time_turnover(64 * 1024 * 1024, 70_000)
  time_turnover(u32.max_value(), 4_000_000)
}

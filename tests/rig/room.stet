// Says whether the heap has room, either by its census or by a trial.
part of rig

// Whether the largest hole is so large that the heap has to serve a request. A large one may need
// a sixteenth and 16 bytes to spare, but if a stock could hold it, the hole that it leaves is
// enough.
fn census_shows_room(census: Census, size: Size) -> Bool {
  if census.largest_free < size + header_size { return false }
  if size + header_size <= exact_room or census.largest_free >= size + size / 16 + 16 {
    return true
  }

  plans = census.stocks.map(count => count.plan)
  plans.any(plan => plan.block_size >= size) and census.largest_free >= measure_block(plans, size)
}

// Whether some stock is short, though the census shows room for one of its blocks.
fn census_shows_room_to_refill(census: Census) -> Bool {
  census.stocks.any(
    count => count.blocks < count.plan.capacity and census_shows_room(census, count.plan.block_size)
  )
}

// Whether some stock is short, though the heap gives a block of its size in a copy of the memory.
// That's slower than going by the census, but leaves no margin to hide in.
fn trial_finds_room_to_refill(cpu: Processor<Rig>, census: Census) -> Bool {
  census.stocks.any(count => {
    if count.blocks == count.plan.capacity { return false }
    var trial = copy cpu.ram
    _ = cpu.allocator.allocate(edit trial, 0, count.plan.block_size)
    cpu.allocator.census(trial).free_bytes < census.free_bytes
  })
}

// How much of the heap a block takes, as measured in a new allocator with those sizes of stock.
fn measure_block(plans: [StockPlan], size: Size) -> Int {
  stocks = plans.map(plan => StockPlan { level: 0, block_size: plan.block_size, capacity: 0 })
  var ram = Ram(u32(2 * size + 2048))
  allocator = Allocator(edit ram, Config { top_level: 0, stocks }) catch _ { panic("it has room") }
  before = allocator.census(ram).free_bytes
  _ = allocator.allocate(edit ram, 0, size)
  before - allocator.census(ram).free_bytes
}

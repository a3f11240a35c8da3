const two_levels = Config { top_level: 1, batch: 2 }

test "a block's bytes can be used, and freeing it gives them back" {
  var ram = Ram(4096)
  allocator = Allocator(edit ram, two_levels)
  before = allocator.census(ram)

  block = try allocator.allocate(edit ram, each(0, 1), 5)
  bytes_of(edit ram, block).copy_from("hello")
  expect bytes_of(ram, block) == "hello".bytes
  expect allocator.census(ram).held == [block.address]

  allocator.free(edit ram, each(0, 1), take block)
  expect allocator.census(ram) == before
}

test "a memory that's too small is refused" {
  var ram = Ram(u32(each(0..64)))
  expect Allocator(edit ram, two_levels) fails :memory_too_small
}

// Fills the heap, and frees five blocks from a handler that has cut into a call at level 0. That
// call is then dropped, so the frees are left in the journal.
fn defer_five(allocator: Allocator, edit ram: Ram) {
  var blocks = List<Block>()
  while allocator.allocate(edit ram, 0, 100) is some(block) { blocks.push(take block) }
  _ = allocator.enter(edit ram, 0)
  for _ in 0..5 { allocator.free(edit ram, 1, blocks.remove(0)) }
  ram.store(activity_word, quiet.word)
}

test "a handler applies one batch of deferred frees, and ordinary code applies them all" {
  var ram = Ram(4096)
  allocator = Allocator(edit ram, two_levels)
  defer_five(allocator, edit ram)
  expect allocator.census(ram).deferred == 5

  allocator.settle(edit ram, 1)
  expect allocator.census(ram).deferred == 3
  allocator.settle(edit ram, 0)
  expect allocator.census(ram).deferred == 0
}

test "ordinary code isn't refused memory that is only waiting to be freed" {
  var ram = Ram(4096)
  allocator = Allocator(edit ram, two_levels)
  defer_five(allocator, edit ram)
  expect allocator.allocate(edit ram, 0, 500) is not none
}

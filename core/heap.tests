import ./memory { Ram }

data Held { address: Address, size: Int }
type Action = allocate(u8) | allocate_large(u8) | free(u8)

// The spans between the blocks that are held, which is what the heap's free blocks should be.
fn gaps(heap: Heap, edit ram: Ram, held: [Held]) -> List<u32> {
  var found = List<u32>(), at = heap.first
  for block in held.sorted_by(each => each.address) {
    span = span_in(ram.load(header_of(block.address)))
    expect block.address >= at and block.address % 8 == 0 and block.size <= span - 4
    if block.address > at { found.push(block.address - at) }
    at = block.address + span
  }

  expect at <= heap.end
  if at < heap.end { found.push(heap.end - at) }
  found.sorted()
}

fn listed_spans(heap: Heap, edit ram: Ram) -> List<u32> {
  var found = List<u32>()
  for bin in 0..=bin_of(heap.end) {
    var block = ram.load(heap.head_of(bin))
    while block != no_block {
      found.push(span_in(ram.load(header_of(block))))
      block = ram.load(block)
    }
  }

  found.sorted()
}

test "blocks don't overlap, and all the space between them can be found" (actions: List<Action>) {
  var ram = Ram(8192), held = List<Held>()
  heap = Heap.new(edit ram, 4) else panic("8 KB is enough")
  for action in actions {
    match action {
      :allocate(size) => allocate_checked(heap, edit ram, edit held, size)
      :allocate_large(size) => allocate_checked(heap, edit ram, edit held, Int(size) * 13)
      :free(pick) => if held.size > 0 {
        block = held.swap_remove(Int(pick) % held.size)
        expect ram.bytes[block.address..block.address + block.size].all(byte => byte == 0xff)
        heap.free(edit ram, block.address)
      }
    }

    expect listed_spans(heap, edit ram) == gaps(heap, edit ram, held)
  }

  for block in held { heap.free(edit ram, block.address) }
  expect heap.allocate(edit ram, heap.capacity()) == heap.first
}

fn allocate_checked(heap: Heap, edit ram: Ram, edit held: List<Held>, size: Size) {
  address = heap.allocate(edit ram, size) else {
    expect gaps(heap, edit ram, held).all(gap => gap < size + size / 16 + 16)
    return
  }

  ram.bytes[address..address + size].fill(0xff)
  held.push(Held { address, size })
}

test "the heap has room for just as many blocks of a rounded size as it then gives" (
  sizes: List<u8>,
  wanted: u8,
) {
  var ram = Ram(16_384), blocks = List<Address>()
  heap = Heap.new(edit ram, 4) else panic("16 KB is enough")
  for size in sizes {
    if heap.allocate(edit ram, Int(size) * 13) is some(block) { blocks.push(block) }
  }

  for index in 0..blocks.size by 2 { heap.free(edit ram, blocks[index]) }

  size = rounded(Int(wanted) * 11)
  var trial = copy ram, count = 0
  while heap.allocate(edit trial, size) is not none { count += 1 }
  expect heap.has_room(edit ram, size, count) and not heap.has_room(edit ram, size, count + 1)
  expect not heap.has_room(edit ram, rounded(1 << 32), 1)
}

test "a full heap reuses a hole of exactly the size that's asked for" {
  var ram = Ram(16_384), blocks = List<Address>()
  heap = Heap.new(edit ram, 4) else panic("16 KB is enough")
  while heap.allocate(edit ram, 1500) is some(block) { blocks.push(block) }
  heap.free(edit ram, blocks[3])
  expect heap.allocate(edit ram, 1500) == blocks[3]
}

test "any memory is either refused or can be allocated whole" {
  var ram = Ram(u32(each(0..600)))
  ram.bytes.fill(0xff)
  heap = Heap.new(edit ram, 4) else {
    expect ram.size() < 128
    return
  }

  expect heap.allocate(edit ram, Int(heap.capacity()) + 1) is none
  expect heap.allocate(edit ram, heap.capacity()) == heap.first
  expect heap.allocate(edit ram, 0) is none
}

// The largest memory that 32-bit addresses allow, without its four gigabytes.
type SparseMemory { words: Map<Address, u32> = Map() }

SparseMemory is Memory {
  fn size(self) -> u32 { u32.max_value() }
  fn load(edit self, address: Address) -> u32 { @words.get(address) else panic("never written") }
  fn store(edit self, address: Address, value: u32) { @words[address] = value }
}

test "nothing overflows in the largest heap" {
  var sparse = SparseMemory {}
  heap = Heap.new(edit sparse, 4) else panic("4 GB is enough")
  expect heap.allocate(edit sparse, 1 << 40) is none
  block = heap.allocate(edit sparse, each(0, 3 << 30)) else panic("the heap is empty")
  expect heap.allocate(edit sparse, heap.capacity()) is none
  heap.free(edit sparse, block)
  expect heap.allocate(edit sparse, heap.capacity()) == heap.first
}

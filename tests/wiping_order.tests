// Stories of which block is wiped first, when a handler's batch can't wipe them all.
import nestalloc { Block, Config, Level, bytes_of }
import nestalloc/driver { Firmware, Interrupt, Processor, for_each_schedule }

// A handler frees the next group of blocks that its level was handed. With none left, it settles.
type Ports { groups: List<List<List<Block>>> = List.filled_by(4, _ => List<List<Block>>()) }

Ports is Firmware {
  fn handle_interrupt(edit cpu: Processor<Ports>) {
    if cpu.firmware.groups[cpu.level].is_empty() { return cpu.settle() }
    group = cpu.firmware.groups[cpu.level].remove(0)
    for block in take group { cpu.free(block) }
  }
}

data Filling { size: Size, byte: u8 }

const key = Filling { size: 32, byte: 0xa5 }
const large = Filling { size: 20_000, byte: 0x77 }
const tiny = Filling { size: 8, byte: 0 }

fn start() -> Processor<Ports> {
  Processor.new(32 * 1024, Config { top_level: 2, wipe: true }, Ports {})
}

fn hand_over(edit cpu: Processor<Ports>, level: Level, fillings: [Filling]) {
  var group = List<Block>()
  for filling in fillings {
    block = cpu.allocate(filling.size) else panic("the heap has room")
    bytes_of(edit cpu.ram, block).fill(filling.byte)
    group.push(take block)
  }

  cpu.firmware.groups[level].push(take group)
}

fn key_bytes_left(cpu: Processor<Ports>) -> Size { cpu.ram.bytes.count(byte => byte == key.byte) }

test "a key is wiped before a large block that its level freed later" {
  var cpu = start()
  hand_over(edit cpu, 2, [key, large])
  cpu.schedule(Interrupt { step: cpu.steps + 2, level: 2 })
  cpu.interrupt(1)
  expect key_bytes_left(cpu) == 0 and cpu.census().deferred == 1
}

test "a key is wiped before the block of an outermost call that began after it was freed" {
  runs = for_each_schedule([2], schedule => {
    var cpu = start()
    hand_over(edit cpu, 2, [key])
    hand_over(edit cpu, 1, [tiny])
    hand_over(edit cpu, 1, [large])
    first_step = cpu.steps
    for planned in schedule {
      cpu.schedule(Interrupt { ..planned, step: first_step + planned.step })
    }

    cpu.interrupt(1)
    steps = cpu.steps - first_step
    cpu.interrupt(1)
    expect key_bytes_left(cpu) == if schedule.is_empty() { key.size } else { 0 }
    steps
  })

  expect runs > 30
}

test "of the blocks that are collected together, the lowest level's go first" {
  var cpu = Processor.new(32 * 1024, Config { top_level: 3, wipe: true }, Ports {})
  hand_over(edit cpu, 3, [large])
  hand_over(edit cpu, 2, [key])
  for level in [3, 2] { cpu.schedule(Interrupt { step: cpu.steps + 2, level }) }
  cpu.interrupt(1)
  expect key_bytes_left(cpu) == 0 and cpu.census().deferred == 1
}

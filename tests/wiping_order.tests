// Stories of which block is wiped first, when a handler's batch can't wipe them all.
import nestalloc { Config }
import nestalloc/driver { for_each_schedule }
import ./router {
  Cpu, Job, assign, filled, free, keep, land, run_handler, settle, start, with_schedule,
}

data Filling { size: Size, byte: u8 }

const key = Filling { size: 32, byte: 0xa5 }
const large = Filling { size: 20_000, byte: 0x77 }
const tiny = Filling { size: 8, byte: 0 }

const wiping = Config { top_level: 2, wipe: true }

// Allocates and fills some blocks, and returns the job that frees them in that order.
fn job_to_free(edit cpu: Cpu, fillings: [Filling]) -> Job {
  free(_, fillings.map(filling => keep(edit cpu, filled(edit cpu, filling.size, filling.byte))))
}

fn key_bytes_left(cpu: Cpu) -> Size { cpu.ram.bytes.count(byte => byte == key.byte) }

test "a key is wiped before a large block that its level freed later" {
  var cpu = start(wiping)
  land(edit cpu, 2, 2, job_to_free(edit cpu, [key, large]))
  run_handler(edit cpu, 1, settle)
  expect key_bytes_left(cpu) == 0 and cpu.census().deferred == 1
}

test "a key is wiped before the block of an outermost call that began after it was freed" {
  runs = for_each_schedule([2], schedule => {
    var cpu = start(wiping)
    assign(edit cpu, 2, job_to_free(edit cpu, [key]))
    assign(edit cpu, 1, job_to_free(edit cpu, [tiny]))
    assign(edit cpu, 1, job_to_free(edit cpu, [large]))
    steps = with_schedule(edit cpu, schedule, (edit inner) => inner.interrupt(1))
    cpu.interrupt(1)
    expect key_bytes_left(cpu) == if schedule.is_empty() { key.size } else { 0 }
    steps
  })

  expect runs > 30
}

test "of the blocks that are collected together, the lowest level's go first" {
  var cpu = start(Config { ..wiping, top_level: 3 })
  (free_large, free_key) = (job_to_free(edit cpu, [large]), job_to_free(edit cpu, [key]))
  land(edit cpu, 3, 2, free_large)
  land(edit cpu, 2, 2, free_key)
  run_handler(edit cpu, 1, settle)
  expect key_bytes_left(cpu) == 0 and cpu.census().deferred == 1
}

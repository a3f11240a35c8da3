import ./backlog { Backlog }
import ./interrupting { Interrupted }

const journal = Journal { address: 4 }
const waiting = Backlog { address: 64 }

data Writer { freed: List<Address> = [] }

// The journal's level frees a block.
fn free_one(edit cut: Interrupted<Writer>) {
  block = 128 + 8 * u32(cut.state.freed.size)
  journal.add_free(edit cut.ram, block)
  cut.state.freed.push(block)
}

fn collect_and_drain(edit memory: any Memory, edit applied: List<Address>) {
  if journal.collect(edit memory) is some(found) { waiting.add_frees(edit memory, found.frees) }
  while waiting.next_free(edit memory) is some(block) {
    waiting.remove(edit memory, block)
    applied.push(block)
  }
}

test "each free comes out once and in order, wherever it cuts into the collecting" {
  var cut = Interrupted(Ram(256), Writer {})
  journal.clear(edit cut.ram)
  for _ in 0..each(0, 2) { free_one(edit cut) }
  for step in [each(0..24), each(0..24)] { cut.land(step, free_one) }

  var applied = List<Address>()
  for _ in 0..2 { collect_and_drain(edit cut, edit applied) }
  collect_and_drain(edit cut.ram, edit applied)
  expect applied == cut.state.freed
}

test "frees that were collected earlier come out first" {
  var ram = Ram(256)
  journal.clear(edit ram)
  for block in [u32(128), 136, 144] {
    journal.add_free(edit ram, block)
    expect journal.frees(ram) == [block]
    waiting.add_frees(edit ram, (try journal.collect(edit ram)).frees)
  }

  expect waiting.frees(ram) == [128, 136, 144] and journal.collect(edit ram) is none
}

import ./backlog { Backlog }

const journal = Journal { address: 4 }
const waiting = Backlog { address: 64 }

// Memory in which the journal's level frees a block before each of the chosen steps.
type Interrupted { ram: Ram, steps: List<Int>, step: Int = 0, freed: List<Address> = [] }

fn Interrupted.free_one(edit self) {
  block = 128 + 8 * u32(@freed.size)
  journal.add_free(edit @ram, block)
  @freed.push(block)
}

fn Interrupted.tick(edit self) {
  for _ in 0..@steps.count(step => step == @step) { @free_one() }
  @step += 1
}

Interrupted is Memory {
  fn size(self) -> u32 { @ram.size() }

  fn load(edit self, address: Address) -> u32 {
    @tick()
    @ram.load(address)
  }

  fn store(edit self, address: Address, value: u32) {
    @tick()
    @ram.store(address, value)
  }
}

fn collect_and_drain(edit memory: any Memory, edit applied: List<Address>) {
  if journal.collect(edit memory) is some(found) { waiting.add_frees(edit memory, found.frees) }
  while waiting.next_free(edit memory) is some(block) {
    waiting.remove(edit memory, block)
    applied.push(block)
  }
}

test "each free comes out once and in order, wherever it cuts into the collecting" {
  var cut = Interrupted { ram: Ram(256), steps: [each(0..24), each(0..24)] }
  journal.clear(edit cut.ram)
  for _ in 0..each(0, 2) { cut.free_one() }

  var applied = List<Address>()
  for _ in 0..2 { collect_and_drain(edit cut, edit applied) }
  collect_and_drain(edit cut.ram, edit applied)
  expect applied == cut.freed
}

test "frees that were collected earlier come out first" {
  var ram = Ram(256)
  journal.clear(edit ram)
  for block in [u32(128), 136, 144] {
    journal.add_free(edit ram, block)
    expect journal.frees(ram) == [block]
    waiting.add_frees(edit ram, (try journal.collect(edit ram)).frees)
  }

  expect waiting.frees(ram) == [128, 136, 144] and journal.collect(edit ram) is none
}

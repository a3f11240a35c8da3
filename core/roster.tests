const roster = Roster { address: 4, top_level: 2 }

// Memory in which a level adds a member before each of the chosen steps.
type Interrupted {
  ram: Ram,
  additions: List<(Int, Level)> = [],
  step: Int = 0,
  members: List<Address> = [],
  unused: Address = 64,
}

fn Interrupted.add_one(edit self, level: Level) {
  roster.add(edit @ram, level, @unused)
  @members.push(@unused)
  @unused += member_size
}

fn Interrupted.tick(edit self) {
  for (step, level) in copy @additions {
    if step == @step { @add_one(level) }
  }

  @step += 1
}

// A member's memory is used for something else as soon as it has been removed.
fn Interrupted.remove_one(edit self, index: Size) {
  member = @members.remove(index)
  roster.remove(edit self, member)
  @ram.bytes[member..member + member_size].fill(0xff)
}

Interrupted is Memory {
  fn size(self) -> u32 { @ram.size() }

  fn load(edit self, address: Address) -> u32 {
    @tick()
    @ram.load(address)
  }

  fn store(edit self, address: Address, value: u32) {
    @tick()
    @ram.store(address, value)
  }
}

test "no member is lost or left behind, wherever additions cut into removals" {
  var cut = Interrupted { ram: Ram(256) }
  cut.ram.bytes.fill(0xff)
  roster.clear(edit cut.ram)
  for _ in 0..3 { cut.add_one(1) }

  cut.additions = [(each(0..12), 1), (each(0..12), each(1, 2))]
  cut.remove_one(each(0..3))
  is_newest_first = each(false, true)
  while not cut.members.is_empty() {
    expect roster.members(cut.ram).sorted() == cut.members
    cut.remove_one(if is_newest_first { cut.members.size - 1 } else { 0 })
  }

  expect roster.members(cut.ram).is_empty()
  expect cut.ram.bytes[roster.end()..].all(byte => byte == 0xff)
}

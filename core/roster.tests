import ./interrupting { Interrupted }

const roster = Roster { address: 4, top_level: 2 }

data Members { listed: List<Address> = [], unused: Address = 64 }

fn add_one(edit cut: Interrupted<Members>, level: Level) {
  member = cut.state.unused
  roster.add(edit cut.ram, level, member)
  cut.state.listed.push(member)
  cut.state.unused += member_size
}

// A member's memory is used for something else as soon as it has been removed.
fn remove_one(edit cut: Interrupted<Members>, index: Size) {
  member = cut.state.listed.remove(index)
  roster.remove(edit cut, member)
  cut.ram.bytes[member..member + member_size].fill(0xff)
}

test "no member is lost or left behind, wherever additions cut into removals" {
  var cut = Interrupted(Ram(256), Members {})
  cut.ram.bytes.fill(0xff)
  roster.clear(edit cut.ram)
  for _ in 0..3 { add_one(edit cut, 1) }

  cut.land(each(0..12), add_one(_, 1))
  cut.land(each(0..12), add_one(_, each(1, 2)))
  remove_one(edit cut, each(0..3))
  is_newest_first = each(false, true)
  while not cut.state.listed.is_empty() {
    expect roster.members(cut.ram).sorted() == cut.state.listed
    remove_one(edit cut, if is_newest_first { cut.state.listed.size - 1 } else { 0 })
  }

  expect roster.members(cut.ram).is_empty()
  expect cut.ram.bytes[roster.end()..].all(byte => byte == 0xff)
}

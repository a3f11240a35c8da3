// Checks that ordinary code settles everything, and that an outermost handler settles a batch.
part of rig

// A call by ordinary code leaves nothing that could be done.
fn check_settled(cpu: Processor<Rig>, census: Census) {
  verify(census.deferred == 0, "ordinary code left a free unsettled")
  verify(
    not census_shows_room_to_refill(census),
    "ordinary code left a stock that the heap has room for",
  )
  verify(
    not trial_finds_room_to_refill(cpu, census),
    "ordinary code left a stock that the heap would fill",
  )
}

// This holds once every block has been given back.
fn check_stocks_full(census: Census) {
  for count in census.stocks {
    verify(count.blocks == count.plan.capacity, "a stock wasn't refilled")
  }
}

// An outermost handler does a whole batch of the work that's waiting, whichever level it's for.
fn check_batch(cpu: Processor<Rig>, call: OpenCall, before: Census) {
  (after, batch) = (cpu.census(), cpu.firmware.batch)
  if cpu.firmware.wipe {
    // Its own free is deferred too.
    own = call.request.freeing is some(address)
      and not after.shared.any(each => each.address == address)
    applied = before.deferred + Int(own) - after.deferred
    verify(
      applied <= batch
        and (after.deferred == 0 or applied + call.work.wiped / words_in_slice >= batch),
      "a handler didn't wipe a batch",
    )
  } else {
    verify(
      after.deferred == max(before.deferred - batch, 0),
      "a handler didn't apply a batch of frees",
    )
  }

  verify(
    call.work.refilled == batch or not census_shows_room_to_refill(after),
    "a handler didn't refill a batch",
  )
}

// Checks that a loan leaves the lender above its minimum, and that a call isn't refused a block
// that the heap, its own stock or an idle level had.
part of rig

// The rig sees a step before it's taken, so it checks a store to a stock at the next one.
fn watch_stocks(edit cpu: Processor<Rig>, step: Step, area: Area) {
  if cpu.firmware.stock_change.take() is some((level, before)) {
    cpu.firmware.check_stocks(level, before, cpu.allocator.stock_counts(cpu.ram))
  }

  if area is :stock(_) and step is :store(_, _) {
    cpu.firmware.stock_change = (cpu.level, cpu.allocator.stock_counts(cpu.ram))
  }
}

// Compares the stocks before and after a store by `level`.
fn Rig.check_stocks(edit self, level: Level, before: [StockCount], after: [StockCount]) {
  for index, count in after {
    verify(count.blocks <= count.plan.capacity, "a stock overflowed")
    if count.plan.level != level and count.blocks < before[index].blocks {
      verify(count.blocks > count.plan.minimum, "a loan didn't leave a stock above its minimum")
    }

    if count.blocks > before[index].blocks {
      for edit call in @calls {
        call.work.saw_refill = true
        if call.level == level { call.work.refilled += 1 }
      }
    }
  }
}

fn check_refusal(cpu: Processor<Rig>, call: OpenCall, size: Size) {
  check_heap_had_none(cpu, call, size)
  check_stocks_had_none(cpu, call, size)
}

fn check_heap_had_none(cpu: Processor<Rig>, call: OpenCall, size: Size) {
  if call.outset.census is some(before) and not call.is_interrupted {
    verify(
      not census_shows_room(before, size),
      "an outermost handler was refused what the heap had",
    )
  }

  if call.level == 0 and not call.is_interrupted {
    verify(not census_shows_room(cpu.census(), size), "ordinary code was refused what the heap had")
  }
}

// If nothing was refilled during the call, each stock had at least what it has now when it was
// asked.
fn check_stocks_had_none(cpu: Processor<Rig>, call: OpenCall, size: Size) {
  if call.work.saw_refill { return }
  for count in cpu.allocator.stock_counts(cpu.ram) {
    if count.plan.block_size < size { continue }
    if count.plan.level == call.level {
      verify(count.blocks == 0, "a level was refused a block from its own stock")
    } else if not cpu.firmware.calls.any(lower => lower.may_stop_loan(count.plan.level)) {
      verify(
        count.blocks - 1 <= count.plan.minimum,
        "a call was refused what an idle level could lend",
      )
    }
  }
}

// Whether this call is the lender's own, or may be refilling or borrowing from one of its stocks.
// Each stretch of that begins with a store to the activity word, other than the one that enters.
fn OpenCall.may_stop_loan(self, lender: Level) -> Bool {
  (@level == lender and @nesting.has_begun)
    or (@nesting.last_area is :stock(plan) and plan.level == lender)
    or (@nesting.last_area == :activity and @steps > entering_steps)
}

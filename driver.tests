// Each handler takes three steps, or more if it's the outermost call, and logs when it ran.
type Logger { log: List<Text> = [], seen: List<Step> = [] }

Logger is Firmware {
  fn handle_interrupt(edit cpu: Processor<Logger>) {
    cpu.firmware.log.push("{cpu.level} begins at {cpu.steps}")
    cpu.settle()
    cpu.firmware.log.push("{cpu.level} ends at {cpu.steps}")
  }

  fn watch(edit cpu: Processor<Logger>, step: Step) { cpu.firmware.seen.push(step) }
}

fn log_of(schedule: [(Size, Level)]) -> Text {
  var cpu = Processor.new(1024, Config { top_level: 3 }, Logger {})
  for (step, level) in schedule { cpu.schedule(Interrupt { step, level }) }
  cpu.settle()
  expect cpu.level == 0 and cpu.firmware.seen.size == cpu.steps
  cpu.firmware.log.join(", ")
}

test "an interrupt comes just before its step" {
  expect log_of([(2, 1)]) == "1 begins at 2, 1 ends at 5"
  expect log_of([(4, 1)]) == ""
}

test "a higher level cuts into a lower one" {
  expect log_of([(2, 1), (4, 3)]) == "1 begins at 2, 3 begins at 4, 3 ends at 7, 1 ends at 8"
}

test "a lower or equal level waits for the handler to end, and the highest goes first" {
  expect log_of([(2, 2), (3, 1), (4, 2)])
    == "2 begins at 2, 2 ends at 5, 2 begins at 5, 2 ends at 8, 1 begins at 8, 1 ends at 11"
}

test "an interrupt can come right behind another, before the same step of the code below" {
  expect log_of([(2, 1), (5, 1)]) == "1 begins at 2, 1 ends at 5, 1 begins at 5, 1 ends at 8"
}

test "an interrupt can be raised between calls" {
  var cpu = Processor.new(1024, Config { top_level: 3 }, Logger {})
  cpu.interrupt(2)
  expect cpu.firmware.log == ["2 begins at 0", "2 ends at 4"]
  expect cpu.firmware.seen == [:load(0), :store(0, 4), :store(0, 0), :load(4)]
}

test "an interrupt whose step has passed is raised before the next one" {
  var cpu = Processor.new(32 * 1024, Config { top_level: 2 }, Logger {})
  cpu.settle()
  cpu.schedule(Interrupt { step: 0, level: 1 })
  expect cpu.steps == 4 and cpu.firmware.log.is_empty()

  cpu.settle()
  expect cpu.firmware.log == ["1 begins at 4", "1 ends at 8"] and cpu.steps == 12
  expect cpu.longest[1] == LongestCalls { outermost: 4 }
}

test "a call's steps don't include those of the handlers that cut into it" {
  var cpu = Processor.new(1024, Config { top_level: 2 }, Logger {})
  cpu.schedule(Interrupt { step: 2, level: 1 })
  cpu.schedule(Interrupt { step: 4, level: 2 })
  cpu.settle()
  expect cpu.steps == 10
  expect cpu.longest
    == [LongestCalls { outermost: 4 }, LongestCalls { nested: 3 }, LongestCalls { nested: 3 }]
}

test "every schedule is tried once, including those inside an earlier handler" {
  var tried = List<Text>()
  runs = for_each_schedule([1, 2], schedule => {
    tried.push(schedule.map(each => "{each.step}").join("+"))
    2 + schedule.size
  })

  expect tried == ["", "0", "0+0", "0+1", "0+2", "1", "1+1", "1+2"] and runs == 8
  expect for_each_schedule([], _ => 5) == 1 and for_each_schedule([1], _ => 0) == 1
}

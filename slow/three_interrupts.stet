// Tries each scenario with three interrupts, at every step and at every choice of levels. It takes
// about fifteen minutes.
import nestalloc { Level }
import nestalloc/driver { for_each_schedule }
import ../tests/rig
import ../tests/scenarios { scenarios, wiping_scenarios }

const handler_levels: List<Level> = [1, 2, 3]

fn main() {
  var runs = 0
  for scenario in scenarios + wiping_scenarios {
    for first in handler_levels {
      for second in handler_levels {
        for third in handler_levels {
          runs += for_each_schedule([first, second, third], schedule => rig.run(scenario, schedule))
        }
      }
    }
  }

  Console.print("the rules held in {runs} schedules")
}

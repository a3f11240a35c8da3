// Tries each scenario with three interrupts of rising level, at every step, so that calls nest four
// deep. slow/three_interrupts.stet tries the other orders too, and all of them with wiping on.
import nestalloc/driver { for_each_schedule }
import ../tests/rig
import ../tests/scenarios { scenarios }

fn main() {
  runs =
    scenarios.sum(scenario => for_each_schedule([1, 2, 3], schedule => rig.run(scenario, schedule)))
  Console.print("the rules held in {runs} schedules")
}

// A home router on the simulated processor. Two handlers receive packets, ordinary code forwards
// them, and a third handler frees them once they're sent.
import nestalloc { Area, Block, Config, Level, StockPlan, bytes_of }
import random
import nestalloc/driver { Firmware, Interrupt, Processor, Step }

const sent_level = 1
const wifi_level = 2
const ethernet_level = 3

const level_names: List<Text> = ["forwarding", "sent", "wifi", "ethernet"]

const config = Config {
  top_level: ethernet_level,
  batch: 4,
  stocks: [
    StockPlan { level: wifi_level, block_size: 1536, capacity: 2 },
    StockPlan { level: ethernet_level, block_size: 128, capacity: 4, minimum: 1 },
    StockPlan { level: ethernet_level, block_size: 1536, capacity: 6, minimum: 2 },
  ],
}

type Router {
  rng: random.Rng = random.new(1),
  received: Deque<Block> = Deque(),
  sending: Deque<Block> = Deque(),
  forwarded: Int = 0,
  dropped: Int = 0,
  // If this isn't none, it gets the level and the area of each step.
  visits: List<(Level, Area)>? = none,
}

Router is Firmware {
  // allow(may-not-terminate): Only a higher level can cut into a handler.
  fn handle_interrupt(edit cpu: Processor<Router>) {
    if cpu.level == sent_level { free_sent(edit cpu) } else { receive(edit cpu) }
  }

  fn watch(edit cpu: Processor<Router>, step: Step) {
    if edit cpu.firmware.visits is some(visits) {
      visits.push((cpu.level, cpu.allocator.area_of(step.address())))
    }
  }
}

fn receive(edit cpu: Processor<Router>) {
  size = if cpu.firmware.rng.chance(0.4) { 64 } else { cpu.firmware.rng.between(65, 1500) }
  packet = cpu.allocate(size) else {
    cpu.firmware.dropped += 1
    return
  }

  bytes_of(edit cpu.ram, packet).fill(u8(cpu.level))
  cpu.firmware.received.push_back(take packet)
}

fn free_sent(edit cpu: Processor<Router>) {
  while cpu.firmware.sending.pop_front() is some(packet) { cpu.free(take packet) }
}

// Ordinary code needs some scratch space for each turn of its loop.
fn forward(edit cpu: Processor<Router>) {
  scratch = cpu.allocate(200) else return
  if cpu.firmware.received.pop_front() is some(packet) {
    cpu.firmware.sending.push_back(take packet)
    cpu.firmware.forwarded += 1
  }

  cpu.free(take scratch)
}

fn area_name(area: Area) -> Text {
  match area {
    :journal(level) => "the journal of {level_names[level]}"
    :stock(plan) => "the stock of {level_names[plan.level]}"
    :activity => "the activity word"
    :unsettled => "the unsettled word"
    :backlog => "the backlog"
    :roster => "the roster"
    :heap => "the heap"
  }
}

fn show_one_call() {
  var cpu = Processor.new(64 * 1024, config, Router { visits: [] }), step = 0
  cpu.schedule(Interrupt { step: 8, level: wifi_level })
  cpu.schedule(Interrupt { step: 12, level: ethernet_level })
  _ = cpu.allocate(200)

  Console.print("Wifi cuts into a call at step 8, and ethernet cuts into wifi at step 12:")
  visits = cpu.firmware.visits else return
  for stretch in visits.chunks_by(visit => visit) {
    (level, area) = stretch[0]
    steps = if stretch.size == 1 { "{step}" } else { "{step}-{step + stretch.size - 1}" }
    who = "  ".repeat(level) + level_names[level]
    Console.print("{steps.pad_start(9)}  {who.pad_end(16)}{area_name(area)}")
    step += stretch.size
  }
}

fn show_storm(interrupts: Size) {
  var cpu = Processor.new(64 * 1024, config, Router {}), rng = random.new(2), step = 0
  for _ in 0..interrupts {
    step += if rng.chance(0.5) { rng.below(12) } else { rng.below(400) }
    cpu.schedule(Interrupt { step, level: rng.between(sent_level, ethernet_level) })
  }

  while cpu.steps <= step or cpu.firmware.received.size > 0 { forward(edit cpu) }
  cpu.interrupt(sent_level)

  Console.print(
    "\nA storm of {interrupts.with_commas()} interrupts in {cpu.steps.with_commas()} steps:"
  )
  Console.print(
    "  {cpu.firmware.forwarded.with_commas()} packets forwarded, {cpu.firmware.dropped} dropped"
  )
  Console.print("  {cpu.census().held.size} blocks still held")
  for level in sent_level..=ethernet_level { print_longest(cpu, level) }
}

fn print_longest(cpu: Processor<Router>, level: Level) {
  (longest, bounds) = (cpu.longest[level], cpu.allocator.step_bounds(level))
  nested = "{longest.nested} steps nested (bound {bounds.nested})"
  outermost = "{longest.outermost} outermost (bound {bounds.outermost})"
  Console.print("  longest call of {level_names[level]}: {nested}, {outermost}")
}

fn main() {
  show_one_call()
  show_storm(100_000)
}

// A home router on the simulated processor. Two handlers receive packets, ordinary code forwards
// them, and a third handler frees them once they're sent. A broadcast frame is shared among all the
// ports instead, and each port releases its share at its own level.
import nestalloc { Area, Block, Config, Level, Share, StockPlan, bookkeeping_size, bytes_of }
import random
import nestalloc/driver { Firmware, Interrupt, Processor, Step }

const sent_level = 1
const wifi_level = 2
const ethernet_level = 3

const level_names: List<Text> = ["forwarding", "sent", "wifi", "ethernet"]

// For each port, the level whose handler finishes with its broadcast frames.
const port_levels: List<Level> = [
  sent_level,
  sent_level,
  wifi_level,
  ethernet_level,
  ethernet_level,
]

const config = Config {
  top_level: ethernet_level,
  batch: 4,
  stocks: [
    StockPlan { level: wifi_level, block_size: bookkeeping_size(ethernet_level), capacity: 2 },
    StockPlan { level: wifi_level, block_size: 1536, capacity: 2 },
    StockPlan { level: ethernet_level, block_size: 128, capacity: 4, minimum: 1 },
    StockPlan { level: ethernet_level, block_size: 1536, capacity: 6, minimum: 2 },
  ],
}

type Router {
  rng: random.Rng = random.new(1),
  received: Deque<Block> = Deque(),
  sending: Deque<Block> = Deque(),
  // The broadcast frames that each level's ports are sending.
  flooding: List<List<Share>> = List.filled_by(level_names.size, _ => List<Share>()),
  broadcast_chance: F64 = 0.0,
  forwarded: Int = 0,
  flooded: Int = 0,
  dropped: Int = 0,
  // If this isn't none, it gets the level and the area of each step.
  visits: List<(Level, Area)>? = none,
}

Router is Firmware {
  // allow(may-not-terminate): Only a higher level can cut into a handler.
  fn handle_interrupt(edit cpu: Processor<Router>) {
    release_sent(edit cpu)
    if cpu.level == sent_level { free_sent(edit cpu) } else { receive(edit cpu) }
  }

  fn watch(edit cpu: Processor<Router>, step: Step) {
    if edit cpu.firmware.visits is some(visits) {
      visits.push((cpu.level, cpu.allocator.area_of(step.address())))
    }
  }
}

fn receive(edit cpu: Processor<Router>) {
  size = if cpu.firmware.rng.chance(0.4) { 64 } else { cpu.firmware.rng.between(65, 1500) }
  packet = cpu.allocate(size) else {
    cpu.firmware.dropped += 1
    return
  }

  bytes_of(edit cpu.ram, packet).fill(u8(cpu.level))
  if cpu.firmware.rng.chance(cpu.firmware.broadcast_chance) {
    flood(edit cpu, take packet)
  } else {
    cpu.firmware.received.push_back(take packet)
  }
}

fn flood(edit cpu: Processor<Router>, take frame: Block) {
  match cpu.share(take frame) {
    :shared(first) => {
      for level in port_levels[1..] {
        share = cpu.add_share(first)
        cpu.firmware.flooding[level].push(take share)
      }

      cpu.firmware.flooding[port_levels[0]].push(take first)
      cpu.firmware.flooded += 1
    }
    :refused(unshared) => {
      cpu.free(take unshared)
      cpu.firmware.dropped += 1
    }
  }
}

fn release_sent(edit cpu: Processor<Router>) {
  while cpu.firmware.flooding[cpu.level].pop() is some(share) { cpu.release(take share) }
}

fn free_sent(edit cpu: Processor<Router>) {
  while cpu.firmware.sending.pop_front() is some(packet) { cpu.free(take packet) }
}

// Ordinary code needs some scratch space for each turn of its loop. Returns false if it got none,
// and so did nothing.
fn try_to_forward(edit cpu: Processor<Router>) -> Bool {
  scratch = cpu.allocate(200) else return false
  if cpu.firmware.received.pop_front() is some(packet) {
    cpu.firmware.sending.push_back(take packet)
    cpu.firmware.forwarded += 1
  }

  cpu.free(take scratch)
  true
}

// The queued packets may have filled the heap, and with no more interrupts nothing else would free
// any. So a packet that can't be forwarded is dropped, and each turn takes one off the queue.
fn empty_queue(edit cpu: Processor<Router>) {
  while cpu.firmware.received.size > 0 {
    if not try_to_forward(edit cpu) and cpu.firmware.received.pop_front() is some(packet) {
      cpu.free(take packet)
      cpu.firmware.dropped += 1
    }
  }
}

fn area_name(area: Area) -> Text {
  match area {
    :journal(level) => "the journal of {level_names[level]}"
    :stock(plan) => "the stock of {level_names[plan.level]}"
    :activity => "the activity word"
    :unsettled => "the unsettled word"
    :backlog => "the backlog"
    :roster => "the roster"
    :heap => "the heap"
  }
}

fn show_one_call() {
  var cpu = Processor.new(64 * 1024, config, Router { visits: [] }), step = 0
  cpu.schedule(Interrupt { step: 8, level: wifi_level })
  cpu.schedule(Interrupt { step: 12, level: ethernet_level })
  _ = cpu.allocate(200)

  Console.print("Wifi cuts into a call at step 8, and ethernet cuts into wifi at step 12:")
  visits = cpu.firmware.visits else return
  for stretch in visits.chunks_by(visit => visit) {
    (level, area) = stretch[0]
    steps = if stretch.size == 1 { "{step}" } else { "{step}-{step + stretch.size - 1}" }
    who = "  ".repeat(level) + level_names[level]
    Console.print("{steps.pad_start(9)}  {who.pad_end(16)}{area_name(area)}")
    step += stretch.size
  }
}

fn show_flood() {
  var cpu = Processor.new(64 * 1024, config, Router { broadcast_chance: 1.0 })
  cpu.schedule(Interrupt { step: 2, level: wifi_level })
  cpu.settle()
  Console.print(
    "\nWifi cuts into a call, and floods a broadcast frame to {port_levels.size} ports:"
  )
  Console.print("  at first, {sharing_text(cpu)}")

  cpu.firmware.broadcast_chance = 0.0
  for level in [ethernet_level, sent_level, wifi_level] {
    cpu.interrupt(level)
    Console.print("  after {level_names[level]} has run, {sharing_text(cpu)}")
  }
}

fn sharing_text(cpu: Processor<Router>) -> Text {
  block = cpu.census().shared.first() else return "the frame is free"
  "the frame at {block.address} has {block.shares.with_noun("share", "shares")}"
}

fn show_storm(interrupts: Size) {
  var cpu = Processor.new(64 * 1024, config, Router { broadcast_chance: 0.05 })
  var rng = random.new(2), step = 0
  for _ in 0..interrupts {
    step += if rng.chance(0.5) { rng.below(12) } else { rng.below(400) }
    cpu.schedule(Interrupt { step, level: rng.between(sent_level, ethernet_level) })
  }

  // Even a turn that's refused takes steps, so this ends.
  while cpu.steps <= step { _ = try_to_forward(edit cpu) }

  // Each port finishes its broadcasts, and whatever else comes in meanwhile is forwarded.
  cpu.firmware.broadcast_chance = 0.0
  for level in wifi_level..=ethernet_level { cpu.interrupt(level) }
  empty_queue(edit cpu)
  cpu.interrupt(sent_level)

  Console.print(
    "\nA storm of {interrupts.with_commas()} interrupts in {cpu.steps.with_commas()} steps:"
  )
  Console.print(
    "  {cpu.firmware.forwarded.with_commas()} packets forwarded, {cpu.firmware.dropped} dropped"
  )
  Console.print("  {cpu.firmware.flooded.with_commas()} broadcast frames flooded")
  census = cpu.census()
  Console.print("  {census.held.size} blocks still held, and {census.shared.size} still shared")
  for level in sent_level..=ethernet_level { print_longest(cpu, level) }
}

fn print_longest(cpu: Processor<Router>, level: Level) {
  // No other call has a larger bound than both of these.
  (longest, bounds) = (cpu.longest[level], cpu.allocator.sharing_bounds(level))
  (share, release) = (bounds.share, bounds.release)
  nested = "{longest.nested} steps nested (bound {max(share.nested, release.nested)})"
  outermost = "{longest.outermost} outermost (bound {max(share.outermost, release.outermost)})"
  Console.print("  longest call of {level_names[level]}: {nested}, {outermost}")
}

fn main() {
  show_one_call()
  show_flood()
  show_storm(100_000)
}

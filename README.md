# nestalloc

An allocator that can be interrupted between any two memory steps and called again by the handler, without waiting or switching interrupts off. It comes with a simulated single processor that injects interrupts at the steps you choose.

## Using it
Add the package with `stet add DIR my/nestalloc`. This program lands a handler on each step of an allocation and a free in turn.

```stet
import my/nestalloc { Block, Config, StockPlan, bytes_of }
import my/nestalloc/driver { Firmware, Processor, for_each_schedule }

const config = Config {
  top_level: 1,  // Ordinary code is level 0.
  stocks: [StockPlan { level: 1, block_size: 1536, capacity: 4, minimum: 1 }],
}

type Router { packets: List<Block> = [] }

Router is Firmware {
  // allow(may-not-terminate): Only a higher level can cut into a handler.
  fn handle_interrupt(edit cpu: Processor<Router>) {
    packet = cpu.allocate(1500) else return  // With no buffer, the packet is dropped.
    bytes_of(edit cpu.ram, packet).fill(0x55)
    cpu.firmware.packets.push(take packet)
  }
}

fn main() {
  runs = for_each_schedule([1], schedule => {
    var cpu = Processor.new(64 * 1024, config, Router {})
    for interrupt in schedule { cpu.schedule(interrupt) }

    scratch = cpu.allocate(200) else panic("the heap has room")
    cpu.free(take scratch)
    if cpu.firmware.packets.size != schedule.size { panic("a packet was dropped") }
    cpu.steps
  })

  Console.print("no packet was dropped in {runs} runs")
}
```

| On a `Processor` | What it does |
|-|-|
| `allocate(size)` | Returns a `Block`, aligned to 8 bytes, or none. |
| `free(take block)` | Always succeeds. A `Block` can't be copied, so a double free doesn't compile. |
| `settle()` | Does what handlers have left undone. Call it from an idle loop. |
| `schedule(Interrupt { step, level })` | Raises an interrupt just before that memory step. |
| `interrupt(level)` | Raises one now. |
| `census()` | Lists the blocks that are held, and counts the stocks, deferred frees and free bytes. No call may be under way. |
| `allocator.step_bounds(level)` | Gives the most steps that one call by a handler can take. |
| `longest[level]` | Gives the most that one has taken. |

Without the driver, make an `Allocator(edit memory, config)`, and call `allocator.allocate(edit memory, level, size)`. The memory is a `Ram`, or any type of yours that is a `Memory`.

demo/main.stet is a router with three handlers. It traces one interrupted call, and then runs a storm. bench/main.stet times the heap. Build either as in `stet build demo/main.stet -o tmp/demo`.

## How it works
A *step* is the load or store of one 32-bit word. The allocator has no other changing state, and uses no atomic instruction.
- **The outermost call owns the main heap,** which gives blocks of any size in constant time (core/heap.stet).
- **A nested call takes from its level's stock** (core/stock.stet). If that's empty, it borrows from a level above or below that is idle and stays above its minimum (core/ends.stet).
- **It leaves frees and refill requests in its level's journal,** which can't fill up (core/journal.stet).
- **The outermost call settles the journals on its way out** (settling.stet). Ordinary code settles everything. A handler settles one `batch`, and leaves any more to the next outermost call.

| A handler's call | The most steps that it takes |
|-|-|
| Nested | 9, plus 2 for each of its level's stocks and 7 for each other stock |
| Outermost | That, plus 32 + 13 × levels + 6 × stocks + 63 × `batch` |

Sets and addresses each fit in a word, so there can be 16 levels, 32 stocks of up to 255 blocks, and just under 4 GiB of memory.

## What's proved
- A handler's call that returns has kept within those bounds, whatever its loads returned, and so whatever interrupted it (step_proof.stet).
- A loan, with the loads and stores that it really makes, however many blocks the lender takes before each of them: a block is lent exactly when the lender stays above its minimum, the lender can take all the others, and no block is given twice or lost (core/stock_proof.stet). That there's one borrower at a time is only tested.

## What's only tested
tests/rig.stet watches every step, and checks that:
- blocks never overlap, and the allocator never touches one that's held;
- a nested call stays out of the heap's lists, other levels' journals and the stocks of a level that's in a call;
- a loan leaves the lender above its minimum;
- every deferred free is applied exactly once, and every stock is refilled.

It's run on five small systems with two interrupts at every step and level, and with three of rising level. slow/three_interrupts.stet tries three at any levels. Generated systems and long random storms go beyond those. The heap is tested against a plain list of its blocks.

A call panics if its level is above `top_level`, or isn't above every call that's under way. Giving a block to an allocator that it didn't come from isn't reliably caught.

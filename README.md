# nestalloc

An allocator that can be interrupted between any two memory steps and called again by the handler, without waiting or switching interrupts off. It comes with a simulated single processor that injects interrupts at the steps you choose.

## Using it
Add the package with `stet add DIR my/nestalloc`. This program lands a handler on each step of an allocation and a free in turn.

```stet
import my/nestalloc { Block, Config, StockPlan, bytes_of }
import my/nestalloc/driver { Firmware, Processor, for_each_schedule }

const config = Config {
  top_level: 1,  // Ordinary code is level 0.
  stocks: [StockPlan { level: 1, block_size: 1536, capacity: 4, minimum: 1 }],
}

type Router { packets: List<Block> = [] }

Router is Firmware {
  // allow(may-not-terminate): Only a higher level can cut into a handler.
  fn handle_interrupt(edit cpu: Processor<Router>) {
    packet = cpu.allocate(1500) else return  // With no buffer, the packet is dropped.
    bytes_of(edit cpu.ram, packet).fill(0x55)
    cpu.firmware.packets.push(take packet)
  }
}

fn main() {
  runs = for_each_schedule([1], schedule => {
    var cpu = Processor.new(64 * 1024, config, Router {})
    for interrupt in schedule { cpu.schedule(interrupt) }

    scratch = cpu.allocate(200) else panic("the heap has room")
    cpu.free(take scratch)
    if cpu.firmware.packets.size != schedule.size { panic("a packet was dropped") }
    cpu.steps
  })

  Console.print("no packet was dropped in {runs} runs")
}
```

| On a `Processor` | What it does |
|-|-|
| `allocate(size)` | Returns a `Block`, aligned to 8 bytes, or none. |
| `free(take block)` | Always succeeds. A `Block` can't be copied, so a double free doesn't compile. |
| `settle()` | Does what handlers have left undone. Call it from an idle loop. |
| `schedule(Interrupt { step, level })` | Raises an interrupt just before that memory step. |
| `interrupt(level)` | Raises one now. |
| `census()` | Lists the blocks that are held, and counts the stocks, deferred frees, free bytes and the largest free block. No call may be under way. |
| `allocator.step_bounds(level)` | Gives the most steps that one call by a handler can take. |
| `longest[level]` | Gives the most that one has taken. |

Without the driver, make an `Allocator(edit memory, config)`, and call `allocator.allocate(edit memory, level, size)`. The memory is a `Ram`, or any type of yours that is a `Memory`.

demo/main.stet is a router with three handlers. It traces one interrupted call, and then runs a storm. bench/main.stet times the heap. Build either as in `stet build demo/main.stet -o tmp/demo`.

## How it works
A *step* is the load or store of one 32-bit word. The allocator has no other changing state, and uses no atomic instruction.
- **The outermost call owns the main heap,** which gives blocks of any size in constant time (core/heap.stet).
- **A nested call takes from its level's stock** (core/stock.stet). If that's empty, it borrows from a level above or below that is idle and stays above its minimum (core/ends.stet).
- **It leaves frees and refill requests in its level's journal,** which can't fill up (core/journal.stet).
- **The outermost call settles the journals on its way out** (settling.stet). Ordinary code settles everything. A handler settles one `batch`, and leaves any more to the next outermost call.

| A handler's call | The most steps that it takes |
|-|-|
| Nested | 9, plus 2 for each of its level's stocks and 7 for each other stock |
| Outermost | That, plus 32 + 13 × levels + 6 × stocks + 63 × `batch` |

A call by ordinary code has no such bound. It returns only when nothing is left to settle, so a fast enough stream of interrupts keeps it there.

Sets and addresses each fit in a word, so there can be 16 levels, 32 stocks of up to 255 blocks, and just under 4 GiB of memory.

## What's proved
Each proof is about the real loads and stores of one part, and assumes what it says of the others. **That the parts together keep the rules is only tested.**

| Part | What's proved | What that assumes |
|-|-|-|
| The heap (core/heap_proof.stet) | No byte is in two blocks. A block is aligned and large enough, and stays held until it's freed. No step touches another block that's held, or panics. A request is refused only if no free block is a sixteenth plus 16 bytes larger. | One call is in the heap at a time, and frees only a block that's held. Others write only below the heap or in held blocks. |
| A nested call (nesting_proof.stet) | It touches only the activity and unsettled words, its own journal, the block that it frees, its own stocks, and those of a level that it found idle and has reserved. So it never touches the heap's lists. It shows in the activity word while it works, and puts that word back. | The handlers that cut in put the activity word back too, and leave its journal open at one of its pages. Other loads may return anything. |
| The outermost call (owner_proof.stet) | It shows in the activity word while it allocates, frees or settles, so a handler that cuts in is nested. It reserves a stock while it adds a block, and puts the word back when it leaves. | Its work on the heap and the journals doesn't stray into the activity word. |
| A deferred free (owner_proof.stet, core/journal_proof.stet, core/backlog_proof.stet) | It's passed on exactly once at each stage: into its level's journal, from there to the backlog, and from there to the heap. Collecting a journal takes every entry that was there, and loses or repeats none, however many its level adds before each step. | A block isn't freed again or written in while it waits. Nothing else touches a journal in the middle of an entry, and only the heap's owner touches the backlog. |
| A stock (core/stock_proof.stet) | However many blocks its level takes before each step, a loan or a refill gives no block twice and loses none. A block is lent exactly when the lender stays above its minimum, and the lender can take all the others. | There's one borrower or refill at a time, a refill is only of a stock that's short, and neither cuts into a withdrawal. |
| Every call (owner_proof.stet) | It takes directly only from its own level's stocks, and from another's only by a loan. Either way, the stock's `block_size` is enough for the request. It has no way to allocate, free or collect a journal but those in the rows above. | Nothing. |
| Steps (step_proof.stet) | A handler's call that returns has kept within `step_bounds`, whatever its loads returned, and so whatever interrupted it. | Nothing. |

The heap's proof is written in copies of five of its functions, which are proved to do just what the originals do. So an edit to `new`, `allocate`, `free`, `find` or `resize` in core/heap.stet has to be made in core/heap_proof.stet too. Use `stet prove --thorough`, and commit proofs/found/.

## What's only tested
No proof says that the outermost call gets round to every journal and to every waiting free, or that a stock is ever refilled. Nor does one say that a call tries every lender, that a stock's blocks are as large as its plan says, or that a whole call never panics. That `step_bounds` gives the numbers in the table of steps is only tested too.

tests/rig.stet watches every step of the whole allocator, and checks that:
- blocks never overlap, and the allocator never touches one that's held;
- a handler never uses the heap, another level's journal or a level's stock in the middle of a call's work on them, which the rig judges without the activity word;
- a loan leaves the lender above its minimum, and a call isn't refused what its own stock or an idle level had, unless a refill came during the call;
- after each call by ordinary code, every deferred free has been applied exactly once, and every stock is full unless the heap would refuse it a block;
- an outermost handler that isn't interrupted does a whole batch of that work.

It's run on six small systems with two interrupts at every step and level, and with three of rising level. slow/three_interrupts.stet tries three at any levels. Generated systems, long random storms and nearly full heaps go beyond those. Plain tests show that the highest level is refilled first.

## What's checked at run time
A call panics if its level is above `top_level`, or isn't above every call that's under way. Giving a block to an allocator that it didn't come from isn't reliably caught, and can leave two holders with the same bytes.

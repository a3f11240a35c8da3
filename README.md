# nestalloc

An allocator that can be interrupted between any two memory steps and called again by the handler, without waiting or switching interrupts off. It comes with a simulated single processor that injects interrupts at the steps you choose.

## Using it
Add the package with `stet add DIR my/nestalloc`. This program lands a handler on each step of an allocation and a free in turn.

```stet
import my/nestalloc { Block, Config, StockPlan, bytes_of }
import my/nestalloc/driver { Firmware, Processor, for_each_schedule }

const config = Config {
  top_level: 1,  // Ordinary code is level 0.
  stocks: [StockPlan { level: 1, block_size: 1536, capacity: 4, minimum: 1 }],
}

type Router { packets: List<Block> = [] }

Router is Firmware {
  // allow(may-not-terminate): Only a higher level can cut into a handler.
  fn handle_interrupt(edit cpu: Processor<Router>) {
    packet = cpu.allocate(1500) else return  // With no buffer, the packet is dropped.
    bytes_of(edit cpu.ram, packet).fill(0x55)
    cpu.firmware.packets.push(take packet)
  }
}

fn main() {
  runs = for_each_schedule([1], schedule => {
    var cpu = Processor.new(64 * 1024, config, Router {})
    for interrupt in schedule { cpu.schedule(interrupt) }

    scratch = cpu.allocate(200) else panic("the heap has room")
    cpu.free(take scratch)
    if cpu.firmware.packets.size != schedule.size { panic("a packet was dropped") }
    cpu.steps
  })

  Console.print("no packet was dropped in {runs} runs")
}
```

| On a `Processor` | What it does |
|-|-|
| `allocate(size)` | Returns a `Block`, aligned to 8 bytes, or none. |
| `free(take block)` | Always succeeds. A `Block` can't be copied, so a double free doesn't compile. |
| `share(take block)` | Returns `:shared(share)`, or `:refused(block)` if there's no block for the bookkeeping. |
| `add_share(share)` | Returns another `Share`. It takes no memory, and panics if the block would have over 2³⁰ shares. |
| `release(take share)` | Always succeeds. The last release frees the block and its bookkeeping. |
| `take_back(take share)` | Returns `:taken(block)`, or `:refused(share)` while another share is held. |
| `settle()` | Does what handlers have left undone. Call it from an idle loop. |
| `schedule(Interrupt { step, level })` | Raises an interrupt just before that memory step. |
| `interrupt(level)` | Raises one now. |
| `census()` | Lists the blocks that are held, and apart from them those that are shared, with their numbers of shares. It also counts the stocks, deferred frees, free bytes and the largest free block. No call may be under way. |
| `allocator.step_bounds(level)` | Gives the most steps that a handler can take to allocate, free or settle. |
| `allocator.sharing_bounds(level)` | Gives the same for each of the four calls on shares. |
| `longest[level]` | Gives the most that any one call has taken. |

Without the driver, make an `Allocator(edit memory, config)`, and call `allocator.allocate(edit memory, level, size)` and the like. The memory is a `Ram`, or any type of yours that is a `Memory`.

demo/main.stet is a router with three handlers. It traces one interrupted call, floods a broadcast frame, and then runs a storm. bench/main.stet times the heap. Build either as in `stet build demo/main.stet -o tmp/demo`.

## Stocks and the heap
**A freed packet's room serves the next packet of its size,** whether that's for a refill or an outermost request, as long as the room is still wholly free. That holds for any size that some stock's blocks could hold. It costs memory: such a block of over 252 bytes is rounded up by as much as a sixteenth, in the stocks too. With its header, one of 1,514 bytes takes 1,536, and one of 1,536 takes 1,600. A block that's too large for every stock is only rounded to 8 bytes.

**When ordinary code settles frees that were waiting together, the highest level has first call on the room that they make together,** whatever the batch. Lower levels get what it can't use.
- Stocks are still refilled after each batch, while the heap can fill them. But if it can't fill one, and a lower one is short too, both wait until all the frees have been applied.
- A handler that's the outermost call can't wait for that. It refills the stocks, highest level first, from whatever its one batch has freed.
- This costs handlers no steps. With two or more stocks, each call by ordinary code takes one more. When several are short, it also takes 2 for each, and a few for each hole that it counts, of which there are at most as many as the stock lacks blocks.

## Sharing a block
A block can have many holders, at any levels, with nothing copied. This program sends one frame out of five ports, and takes it back to rewrite once they have all finished.

```stet
import my/nestalloc { Config, Share, bytes_of, shared_bytes }
import my/nestalloc/driver { Firmware, Processor }

type Ports { sending: List<Share> = [], bytes_sent: Int = 0 }

Ports is Firmware {
  // allow(may-not-terminate): Only a higher level can cut into a handler.
  fn handle_interrupt(edit cpu: Processor<Ports>) {
    share = cpu.firmware.sending.pop() else return
    cpu.firmware.bytes_sent += shared_bytes(cpu.ram, share).size
    cpu.release(take share)
  }
}

fn main() {
  var cpu = Processor.new(64 * 1024, Config { top_level: 1 }, Ports {})
  frame = cpu.allocate(1500) else panic("the heap has room")
  bytes_of(edit cpu.ram, frame).fill(0x55)

  :shared(kept) = cpu.share(take frame) else panic("the heap has room for the bookkeeping")
  for _ in 0..5 {
    share = cpu.add_share(kept)
    cpu.firmware.sending.push(take share)
  }

  for _ in 0..5 { cpu.interrupt(1) }

  :taken(block) = cpu.take_back(take kept) else panic("every port has finished")
  bytes_of(edit cpu.ram, block)[0] = 0xff
  cpu.free(take block)
  Console.print("{cpu.firmware.bytes_sent} bytes were sent from one buffer")
}
```

- A `Share` can be read, with `shared_bytes`. A program that copies one, releases it twice or writes through it doesn't compile.
- Sharing takes one block of `bookkeeping_size(top_level)` bytes, which is 28 plus 4 for each level. A nested handler can only get that from a stock, so plan one for each level that shares: `StockPlan { level, block_size: bookkeeping_size(top_level), capacity: 8 }`.
- **A block can have 1,073,741,824 shares at once (2³⁰), and adding one more panics.** A share that's dropped without a release still counts, so a leak ends there, and not with the block freed under a holder. Any number may come and go.
- To add to a share that's kept in the firmware, take it out for the call. The compiler insists, since a handler that cut in could release it.

## Wiping a block
A freed block keeps its bytes, and its next holder can read them, unless the configuration says `wipe: true`.

```stet
import my/nestalloc { Allocator, Config, Ram, bytes_of }

fn main() {
  var ram = Ram(32 * 1024)
  allocator = Allocator(edit ram, Config { top_level: 2, wipe: true })
  key = allocator.allocate(edit ram, 0, 32) else panic("the heap has room")
  bytes_of(edit ram, key).fill(0xa5)
  allocator.free(edit ram, 0, take key)
  Console.print("{ram.bytes.count(byte => byte == 0xa5)} bytes of the key are left")  // 0
}
```

A free or a last release then wipes every byte that the holder could write. They become zeros, except where the allocator keeps words of its own, so a new block still isn't promised to be all zeros.
- No block is handed out with an earlier holder's bytes in it, even after a restart. A new allocator clears the whole memory, whatever used it before.
- When a call by ordinary code returns, every block that was given back before it began, or by it, is wiped.
- **A handler's call may return before its block is wiped,** since its steps have to stay bounded. Every free is deferred, and each 256 bytes, or part of that, count as one free toward a `batch`. So with the default batch, an outermost handler wipes up to 2,048 bytes. A nested one leaves it all to the outermost call.
- One level's blocks are wiped in the order that it gave them back. An outermost call's own block comes after every block whose free or last release had returned before that call began.
- Any other two blocks are wiped in the order that they're collected from the journals, and of those collected together, the lowest level's go first. The outermost call collects before it gives back its own block, and before each batch.

| What it costs | With wiping on |
|-|-|
| Memory | Nothing, either in a block or in the allocator's own words. But a block's room can't be used until it's all wiped. |
| Steps in all | One for each 4 bytes that the holder asked for, 3 for each 256, and those of deferring the free and of the batches that it takes. Ordinary code frees 1,500 bytes in about 450 steps, where it takes about 30 with wiping off. |
| Making the allocator | One more step for each 4 bytes of the memory. |
| A nested handler's bound | At most 1 more step, for a block of any size. |
| An outermost handler's bound | The same, plus 66 × `batch`, plus at most 13 × levels to put the earlier frees ahead of its own. |
| Stocks | Handlers are nested more often, since the outermost call is longer, so stocks may need to be larger. They're refilled after each batch of a long wipe, unless they're competing for room. |

If handlers give back more than their batches wipe, the rest waits, and requests may be refused meanwhile. Call `settle` from the idle loop, or raise `batch`.

## How it works
A *step* is the load or store of one 32-bit word. The allocator has no other changing state, and uses no atomic instruction.
- **The outermost call owns the main heap,** which gives blocks of any size in constant time (core/heap.stet).
- **A nested call takes from its level's stock** (core/stock.stet). If that's empty, it borrows from a level above or below that is idle and stays above its minimum (core/ends.stet).
- **It leaves frees and refill requests in its level's journal,** which can't fill up (core/journal.stet).
- **The outermost call settles the journals on its way out** (settling.stet). Ordinary code settles everything. A handler settles one `batch`, and leaves any more to the next outermost call.
- **Each level counts the shares that it adds and releases** in a word of its own, and a release that finds their sum at 0 frees the block (core/tally.stet). An addition checks that sum against the limit. The census finds shared blocks through a roster (core/roster.stet).
- **A block that's being wiped stays at the front of the deferred frees,** and its second word says how much is left (core/wiping.stet). It reaches the heap only when that's 0, so the heap and the stocks have only clean blocks.

These are the most steps that a handler's call takes. *Drawing* is 2 for each of its level's stocks and 7 for each other stock. *Settling* is 13 × levels + 6 × stocks + 69 × `batch`. With wiping on, settling is 66 × `batch` more, drawing and a nested `release` are each 1 more, and every outermost call but `add_share` and `take_back` is 13 × levels more.

| The call | Nested | Outermost |
|-|-|-|
| `allocate`, `free` or `settle` | 9 + drawing | 41 + drawing + settling |
| `share` | 17 + levels + drawing | 49 + levels + drawing + settling |
| `add_share` | 8 + levels | 16 + levels + settling |
| `release` | 20 + levels | 82 + levels + settling |
| `take_back` | 11 + levels | 49 + levels + settling |

A call by ordinary code has no such bound. It returns only when nothing is left to settle, so a fast enough stream of interrupts keeps it there.

Sets and addresses each fit in a word, so there can be 16 levels, 32 stocks of up to 255 blocks, and just under 4 GiB of memory.

## What's proved
Each proof is about the real loads and stores of one part, and assumes what it says of the others. **That the parts together keep the rules is only tested.** The next section lists the gaps.

The *activity word* says which levels are in a call, and whose stocks are reserved for a loan or a refill. The *backlog* is the queue of frees that have been collected from the journals. The *roster* lists the bookkeeping of the shared blocks.

| Part | What's proved | What that assumes |
|-|-|-|
| Steps (step_proof.stet) | A handler's call that returns has kept within `step_bounds` or `sharing_bounds`, whatever interrupted it. | Nothing. |
| The heap (core/heap_proof.stet) | No byte is in two of its blocks. Each is aligned, is as large as the heap was asked for, and stays held until it's freed. Allocating and freeing never touch another block that's held, or panic. A request is refused only if no free block is a sixteenth plus 16 bytes larger, and one of a rounded size only if no free block could hold it. Rounding never makes a size smaller, and adds at most a sixteenth to its room. | One call is in the heap at a time, and frees only a block that's held. Others write only below the heap or in held blocks. |
| A nested call (nesting_proof.stet) | It keeps out of the backlog and other levels' journals. It uses another level's stock only if it found that level idle and has reserved it. In the heap it touches only the first two words of a block that it frees, the link of the newest free in its own journal, and bookkeeping: its own block's, and for `share` the newest on its level's list in the roster. It shows in the activity word while it uses a stock, its journal or an existing count of shares, and puts that word back. | The handlers that cut in put the activity word back too, and don't damage the words that say where its journal and the roster are open, or which free is the newest in its journal. |
| The outermost call (activity_proof.stet) | It shows in the activity word while it allocates, frees or settles, so a handler that cuts in is nested. It reserves a stock while it adds a block, and puts the word back when it leaves. | Its work on the heap and the journals doesn't stray into the activity word. |
| A deferred free (freeing_proof.stet, settling_proof.stet, core/journal_proof.stet, core/backlog_proof.stet) | It's passed on exactly once at each stage: into its level's journal, from there to the backlog, and from there to the heap. Collecting a journal takes every entry that was there, with the oldest free first, and loses or repeats none, however many its level adds meanwhile. | A block isn't freed again while it waits, and nothing else writes its link. Nothing else touches a journal in the middle of an entry, and only the outermost call touches the backlog. |
| A stock (core/stock_proof.stet) | A loan or a refill gives no block twice and loses none, however many the stock's level takes meanwhile. A block is lent exactly when the lender stays above its minimum, and the lender can take all the others. | There's one borrower or refill at a time, a refill is only of a stock that's short, and neither cuts into a withdrawal. |
| Choosing a stock (drawing_proof.stet) | A call takes directly only from its own level's stocks, and from another's only by a loan. Either way, the stock's `block_size` is enough for the request. | Nothing. |
| The count of shares (core/tally_proof.stet) | It stays right, whatever handlers add, release or take back meanwhile. A release is found to be the last exactly when it gave up the last share. A share is never found to be the only one while another is held, and always is if there was no other when the call began. An addition is accepted only if the block then has at most 2³⁰ shares, so the count never goes round, and is refused only if its own share was past that. | The count was right when the call began, and within the limit, but for one addition that each lower level has yet to check. The handlers that cut in each hold a share, and leave the count as these calls are proved to. |
| Sharing (sharing_proof.stet, freeing_proof.stet) | The last release frees the block and its bookkeeping, once each, and any other frees neither. Taking back the only share frees just the bookkeeping, and a refusal frees neither. `share` is refused exactly when its request for bookkeeping is. A share, or a block that's handed back, has the original's address and size. Only the outermost call takes bookkeeping off the roster, which it does before it frees it. | The count says rightly which share is the last or the only one. |
| One block's wipe (core/wiping_proof.stet) | It goes 256 bytes at a time. When it's done, all that the holder could write is zero, but for the first word, which has the journal's link. It keeps to its block, and never panics. | Nothing else writes in those words meanwhile. |
| Which blocks are wiped (freeing_proof.stet, settling_proof.stet) | With wiping on, a free or a last release begins a wipe of the whole block, and nothing else begins one. The block goes back to the heap only when its wipe is done. Bookkeeping isn't wiped. With wiping off, there's no wipe. | A block's address is a multiple of 8, which is how it's told from bookkeeping. |

The heap's proof is written in copies of five of its functions, which are proved to do just what the originals do. So an edit to `new`, `allocate`, `free`, `find` or `resize` in core/heap.stet has to be made in core/heap_proof.stet too. The same goes for `add`, `release`, `is_only_share`, `undisturbed_sum` and `sum` in core/tally.stet, and for `collect` in core/journal.stet, each with its own proof file. Use `stet prove --thorough`, and commit proofs/found/.

## What's only tested
No proof says that:
- `Allocator.new` follows the `Config`, including `wipe`, `batch` and each stock's minimum;
- `allocate` asks the heap for the caller's size, rounded if a stock could hold it, and returns the very block that it got;
- a stock is given the very blocks that the heap gave for it, as large as its plan says;
- a freed packet's room serves the next refill or outermost request;
- the highest level has first call on the room that frees make together, or that the heap counts that room rightly (`Heap.has_room`), and reads no held block as it does;
- the outermost call writes nowhere but through the parts above, and so never in a held block;
- the outermost call gets round to every journal, every waiting free and every refill;
- with wiping on, a new allocator clears the memory, no block is handed out with an earlier holder's bytes, and every wipe is done when ordinary code returns;
- blocks are wiped in the order given above, from start to finish;
- `add_share` panics when its addition is refused;
- `share` starts the count at one, and shows in the activity word until it has joined the roster;
- the roster's lists stay whole, and the census is right;
- a call tries every lender;
- a whole call never panics otherwise;
- the bounds are the numbers in the table of steps.

tests/rig.stet watches every step of the whole allocator, and checks that:
- blocks never overlap, and the allocator never touches one that's held or has a share held;
- a handler never uses the heap, another level's journal or a level's stock in the middle of a call's work on them, which the rig judges without the activity word;
- a loan leaves the lender above its minimum, and a call isn't refused what its own stock or an idle level had, unless a refill came during the call;
- after each call by ordinary code, every deferred free has been applied exactly once, and every stock is full unless the heap has no hole as large as one of its blocks leaves;
- the census has just the blocks and shares that the rig counted, so no bookkeeping is lost;
- a block is taken back only by its last holder, and always if the other releases had returned;
- with wiping on, no word that a holder wrote is in a new block, or is left outside the held and shared blocks after a call by ordinary code;
- a level's blocks are wiped in order, and an outermost call's own after those whose frees had returned;
- an outermost handler that isn't interrupted does a whole batch of that work.

It's run on ten small systems, with wiping off and on, and on one with a wipe of two batches. Each is tried with two interrupts at every step and level, and those with wiping off also with three of rising level. slow/three_interrupts.stet tries them all with three at any levels. Generated systems, long random storms, storms of sharing and nearly full heaps go beyond those, with wiping off and on too. Other generated tests show that the highest level gets as much as if the frees had all been applied first, and that with wiping on, a new allocator's memory doesn't depend on what was in it. Plain tests show that the highest level is refilled first, and that a block can have a million shares. slow/leaked_shares.stet leaks shares until `add_share` panics, and test/misuse.sh shows that a misused share doesn't compile.

## What's checked at run time
A call panics if its level is above `top_level`, or isn't above every call that's under way. `add_share` panics past the limit of shares. Giving a block or a share to an allocator that it didn't come from isn't reliably caught, and can leave two holders with the same bytes.

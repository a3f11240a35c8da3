# nestalloc

A router's interrupt handlers need buffers for packets, and an interrupt can arrive while the program is in the middle of allocating one itself. An ordinary allocator's lists are half updated at that moment. The handler can't wait for a lock, because the code that holds it is stopped, and switching interrupts off delays every handler.

This package is a memory allocator, written in Stet, that a handler can call wherever it has interrupted the allocator. The handler never waits, and its call ends within a number of steps that you can work out in advance. The package runs on a simulated single processor, called the *driver*, which raises interrupts at the steps that you choose.

## A first program
In a Stet project, add this package with `stet add DIR my/nestalloc`, where DIR is its folder. Save this as src/main.stet, and run it with `stet run src/main.stet`.

```stet
import my/nestalloc { Block, Config, StockPlan, bytes_of }
import my/nestalloc/driver { Firmware, Interrupt, Processor }

// There's one kind of interrupt, and four buffers are set aside for its handler.
const config = Config {
  top_level: 1,
  stocks: [StockPlan { level: 1, block_size: 1536, capacity: 4, minimum: 4 }],
}

type Router { packets: List<Block> = [] }

Router is Firmware {
  // allow(may-not-terminate): Only a higher level can cut into a handler.
  fn handle_interrupt(edit cpu: Processor<Router>) {
    packet = cpu.allocate(1500) else return  // With no buffer, the packet is dropped.
    bytes_of(edit cpu.ram, packet).fill(0x55)
    cpu.firmware.packets.push(take packet)
  }
}

fn main() {
  var cpu = Processor.new(64 * 1024, config, Router {})

  // A packet arrives five steps into this allocation.
  cpu.schedule(Interrupt { step: 5, level: 1 })
  scratch = cpu.allocate(200) else panic("the heap has room")
  cpu.free(take scratch)

  packet = cpu.firmware.packets.pop() else panic("the packet was dropped")
  Console.print("the handler got {packet.size} bytes in {cpu.longest[1].nested} steps")
  cpu.free(take packet)
}
```

It prints `the handler got 1500 bytes in 11 steps`.

For a larger example, run `stet run demo/main.stet` in this folder. The demo is a router with three handlers. It traces one interrupted call, floods a broadcast frame, and then runs a storm of interrupts. bench/main.stet times the heap, once you've built it with `stet build bench/main.stet -o tmp/bench`.

## How it works
- A **step** is the load or store of one 32-bit word. An interrupt can come before any step. The allocator keeps all that changes in that memory, and uses no atomic instruction.
- A **level** is a priority. *Ordinary code* is level 0, and each handler has a level from 1 up. A handler can interrupt only the levels below its own.
- A call is **outermost** if no other call of the allocator was under way when it began, whether it's made by ordinary code or by a handler. Only the outermost call uses the **heap**, which has blocks of any size.
- A call is **nested** if it has cut into another. The heap may be half updated then, so it keeps out.
- A **stock** is a few blocks of one size that are set aside for one level. A nested call takes its block from there. If its own stocks have none, it **borrows** from another level that's *idle*, which means that it isn't in a call. An outermost call does the same when the heap can't serve it. If all that fails, the request is refused.
- A **journal** is where a level's nested calls leave the work that they can't do, which is to free a block in the heap or to **refill** a stock from it. Such a free is **deferred**. A journal can't fill up.
- The outermost call **settles** the journals on its way out, by doing that work. It goes a **batch** at a time, which is a fixed number of frees and of refilled blocks. Ordinary code goes on until nothing is left. A handler does one batch, and leaves any more to the next outermost call.

## Choosing a configuration
| Field of `Config` | What it means | How to choose it |
|-|-|-|
| `top_level` | It's the highest level that calls the allocator, up to 15. | Count your handlers' priorities. Each level makes the calls a little longer. |
| `stocks` | It has a `StockPlan` for each stock, up to 32. There are none by default. | Give one to each level whose handler allocates. Add a second, of small blocks, if it makes both small and large requests. |
| `batch` | It's how many frees a handler applies in one call, and how many blocks it puts in stocks. The default is 8. | Raise it if handlers have to keep up while ordinary code makes no calls. Lower it to shorten a handler's longest call, since each unit can cost 69 steps, or 135 with wiping on. |
| `wipe` | It says whether a block's bytes are erased when it's freed. The default is false. | Turn it on if blocks hold secrets, and read [Wiping a block](#wiping-a-block). |

| Field of `StockPlan` | What it means | How to choose it |
|-|-|-|
| `level` | It's the level that owns the stock. | Use the level of the handler that needs the blocks. |
| `block_size` | The stock serves any request of up to this many bytes, with a whole block. | Use the handler's largest request. A nested request that's larger than every stock's blocks is always refused. |
| `capacity` | It's how many blocks the stock has when it's full, up to 255. | Count the blocks that the handler may take during the longest call that it can cut into. |
| `minimum` | The stock lends a block only if it will still have more than this many. Its own level can always empty it. The default is 0. | Set it to `capacity` if the stock should never lend. Otherwise, use one less than the number of blocks that the handler has to be sure of. |

The stocks are filled from the memory that you give the allocator, which can be just under 4 GiB. Making an allocator fails with a `BadConfig` if they don't fit, or if a plan doesn't make sense.

## What to watch out for
- **Refills can leave the heap in pieces, even with nothing held.** A stock's new block stays wherever it was cut. Take 64 KiB, with a stock of one 1,536-byte block. If a handler draws on the stock while ordinary code holds 30,000 bytes, then 63,112 bytes are free once both are given back, but the largest free block has 31,608. So allocate any very large buffer before the traffic starts, and keep it.
- **With the default `minimum`, tiny requests can borrow a handler's packet blocks.** When the heap is full, ordinary code's requests for 8 bytes take seven of a stock's eight 1,536-byte blocks. A minimum of 3 keeps four of them, and a minimum of 7 keeps all eight.
- **A level that only borrows is refused while its lender is being refilled,** however many blocks the lender has. That lasts a few steps for each block that's added, and also while another level is borrowing there. Give a stock of its own to any level that mustn't drop packets.
- **With wiping on, handlers alone need a larger batch to keep up with 9,000-byte frames.** In 64 KiB, while ordinary code made no call, a handler that allocated and freed such frames dropped 707 of 1,000 with the default batch, and none with a batch of 18. Raise `batch`, or call `settle` from the idle loop.
- **Interrupts can keep ordinary code in one call,** since it returns only when nothing is left to settle. **With wiping on, much slower traffic does that.** A handler that allocated and freed 1,500 bytes every 400 steps kept one `settle` going for over 100,000 steps, where the longest with wiping off took under 100.
- **A share that's dropped without a release keeps its block for ever, unwiped.** The compiler doesn't stop that, but the census still lists the block.
- **A free to the wrong allocator isn't reliably caught, and can wipe a held block.** It can also leave two holders with the same bytes. The same goes for a share.

## The calls
| On a `Processor` | What it does |
|-|-|
| `allocate(size)` | It returns a `Block`, aligned to 8 bytes, or none. |
| `free(take block)` | It always succeeds, at any level. A `Block` can't be copied, so a double free doesn't compile. |
| `share(take block)` | It returns `:shared(share)`, or `:refused(block)` if there's no memory to count the shares in. See [Sharing a block](#sharing-a-block). |
| `add_share(share)` | It returns another `Share`. It takes no memory, and panics if the block would have over 2³⁰ shares. |
| `release(take share)` | It always succeeds. The last release frees the block. |
| `take_back(take share)` | It returns `:taken(block)`, or `:refused(share)` while another share is held. |
| `settle()` | It does what handlers have left undone. Call it from an idle loop. |
| `schedule(Interrupt { step, level })` | It raises an interrupt just before that step, counting from 0 over all levels. If that step has passed, it's raised before the next one. |
| `interrupt(level)` | It raises one now. |
| `census()` | It lists the blocks that are held, and apart from them those that are shared, with their numbers of shares. It also counts the stocks, deferred frees, free bytes and the largest free block. It panics if a call is under way, as in a handler that has cut into one. |
| `allocator.step_bounds(level)` | It gives the most steps that a handler can take to allocate, free or settle. |
| `allocator.sharing_bounds(level)` | It gives the same for each of the four calls on shares. |
| `longest[level]` | It gives the most steps that any one call has taken. |

Without the driver, make an `Allocator(edit memory, config)`, and call `allocator.allocate(edit memory, level, size)` and the like. The memory is a `Ram`, or any type of yours that is a `Memory`. A call panics if its level is above `top_level`, or isn't above every call that's under way.

To try your handlers at every step, use `for_each_schedule`. Add it to the first program's import from the driver, in place of `Interrupt`, and use this `main`. It lands the handler on each step of an allocation and a free in turn.

```stet
fn main() {
  runs = for_each_schedule([1], schedule => {
    var cpu = Processor.new(64 * 1024, config, Router {})
    for interrupt in schedule { cpu.schedule(interrupt) }

    scratch = cpu.allocate(200) else panic("the heap has room")
    cpu.free(take scratch)
    if cpu.firmware.packets.size != schedule.size { panic("a packet was dropped") }
    cpu.steps
  })

  Console.print("no packet was dropped in {runs} runs")
}
```

## Stocks and the heap
**A block takes its size plus a header of 4 bytes, rounded up to a multiple of 8, and at least 16.** It takes 8 more if that's all that would be left of its hole. Some sizes are rounded further, by at most a sixteenth:
- A request is rounded further if it's for more than 252 bytes, and the largest stock's blocks have room for it. With its header, it becomes a multiple of 16 up to 512 bytes, of 32 up to 1,024, of 64 up to 2,048, and so on.
- The stocks' own blocks are rounded in that way, and their room counts the rounding. So with a `block_size` of 1,536, requests of 253 to 1,596 bytes are rounded, though the stock serves only those of up to 1,536.
- A larger request isn't rounded further, and nor is any request if there are no stocks.

| Bytes requested | 0 | 252 | 253 | 1,514 | 1,536 | 1,540 | 1,597 |
|-|-|-|-|-|-|-|-|
| Bytes taken, with a stock of 1,536-byte blocks | 16 | 256 | 272 | 1,536 | 1,600 | 1,600 | 1,608 |
| Bytes taken, with no stocks | 16 | 256 | 264 | 1,520 | 1,544 | 1,544 | 1,608 |

In return, **a freed packet's room serves the next packet of its size,** whether that's for a refill or an outermost request, as long as the room is still wholly free. That holds for any size that a stock's blocks have room for.

**When ordinary code settles frees that were waiting together, the highest level has first call on the room that they make together,** whatever the batch. Lower levels get what it can't use.
- Stocks are refilled after each batch, highest level first, while the heap can fill them. But if it can't fill one, and a lower one is short too, both wait until all the frees have been applied. That can be for the whole of a long wipe or a storm.
- A handler that's the outermost call can't wait for that. It refills the stocks, highest level first, from whatever its one batch has freed.
- This costs handlers no steps. With two or more stocks, each call by ordinary code takes one more. When several are short, it also takes 2 for each, and a few for each hole that it counts, of which there are at most as many as the stock lacks blocks.

## Sharing a block
A block can have many holders, at any levels, with nothing copied. This program sends one frame out of five ports, and takes it back to rewrite once they have all finished.

```stet
import my/nestalloc { Config, Share, bytes_of, shared_bytes }
import my/nestalloc/driver { Firmware, Processor }

type Ports { sending: List<Share> = [], bytes_sent: Int = 0 }

Ports is Firmware {
  // allow(may-not-terminate): Only a higher level can cut into a handler.
  fn handle_interrupt(edit cpu: Processor<Ports>) {
    share = cpu.firmware.sending.pop() else return
    cpu.firmware.bytes_sent += shared_bytes(cpu.ram, share).size
    cpu.release(take share)
  }
}

fn main() {
  var cpu = Processor.new(64 * 1024, Config { top_level: 1 }, Ports {})
  frame = cpu.allocate(1500) else panic("the heap has room")
  bytes_of(edit cpu.ram, frame).fill(0x55)

  :shared(kept) = cpu.share(take frame) else panic("the heap has room for the bookkeeping")
  for _ in 0..5 {
    share = cpu.add_share(kept)
    cpu.firmware.sending.push(take share)
  }

  for _ in 0..5 { cpu.interrupt(1) }

  :taken(block) = cpu.take_back(take kept) else panic("every port has finished")
  bytes_of(edit cpu.ram, block)[0] = 0xff
  cpu.free(take block)
  Console.print("{cpu.firmware.bytes_sent} bytes were sent from one buffer")
}
```

- A `Share` can be read, with `shared_bytes`. A program that copies one, releases it twice or writes through it doesn't compile.
- The shares are counted in a small block of *bookkeeping*, which the last release or a take-back frees. It has `bookkeeping_size(top_level)` bytes, which is 28 plus 4 for each level. A nested handler can only get that from a stock, so plan one for each level that shares: `StockPlan { level, block_size: bookkeeping_size(top_level), capacity: 8 }`.
- **A block can have 1,073,741,824 shares at once (2³⁰), and adding one more panics.** A share that's dropped without a release still counts, so a leak ends there, and not with the block freed under a holder. Any number may come and go.
- To add to a share that's kept in the firmware, take it out for the call. The compiler insists, since a handler that cut in could release it.

## Wiping a block
A freed block keeps its bytes, and its next holder can read them, unless the configuration says `wipe: true`.

```stet
import my/nestalloc { Allocator, Config, Ram, bytes_of }

fn main() {
  var ram = Ram(32 * 1024)
  allocator = Allocator(edit ram, Config { top_level: 2, wipe: true })
  key = allocator.allocate(edit ram, 0, 32) else panic("the heap has room")
  bytes_of(edit ram, key).fill(0xa5)
  allocator.free(edit ram, 0, take key)
  Console.print("{ram.bytes.count(byte => byte == 0xa5)} bytes of the key are left")  // 0
}
```

A block is *given back* by a free or by its last release. Either one then wipes every byte that the holder could write, which is the size that it asked for. They become zeros, except where the allocator keeps words of its own, so a new block still isn't promised to be all zeros.
- No block is handed out with an earlier holder's bytes in it, even after a restart. A new allocator clears the whole memory, whatever used it before.
- When a call by ordinary code returns, every block that was given back before it began, or by it, is wiped.
- **A handler's call may return before its block is wiped,** since its steps have to stay bounded. Every free is deferred, and each 256 bytes, or part of that, count as one free toward a `batch`. So with the default batch, an outermost handler wipes up to 2,048 bytes. A nested one leaves it all to the outermost call.
- One level's blocks are wiped in the order that it gave them back. An outermost call's own block comes after every block whose free or last release had returned before that call began.
- Any other two blocks are wiped in the order that they're collected from the journals, and of those collected together, the lowest level's go first. The outermost call collects them before it gives back its own block, and before each batch.

| What it costs | With wiping on |
|-|-|
| Memory | It takes none, either in a block or in the allocator's own words. But a block's room can't be used until it's all wiped. |
| Steps in all | A wipe takes one for each 4 bytes that the holder asked for, 3 for each 256, and those of deferring the free and of the batches that it takes. Ordinary code frees 1,500 bytes in about 450 steps, where it takes about 30 with wiping off. |
| Making the allocator | It takes one more step for each 4 bytes of the memory. |
| A nested handler's bound | It's at most 1 more step, for a block of any size. |
| An outermost handler's bound | It grows by that step, by 66 × `batch`, and by at most 13 × levels to put the earlier frees ahead of its own. |
| Stocks | Handlers are nested more often, since the outermost call is longer, so stocks may need to be larger. They're refilled after each batch of a long wipe, unless they're competing for room. |

If handlers give back more than their batches wipe, the rest waits, and requests may be refused meanwhile.

## How long a handler's call can take
These are the most steps that a handler's call takes, not counting those of the handlers that cut into it. bounds.stet says where each number comes from. *Levels* is `top_level` + 1. *Drawing* is 2 for each of its level's stocks and 7 for each other stock. *Settling* is 13 × levels + 6 × stocks + 69 × `batch`. With wiping on, settling is 66 × `batch` more, drawing and a nested `release` are each 1 more, and every outermost call but `add_share` and `take_back` is 13 × levels more.

| The call | Nested | Outermost |
|-|-|-|
| `allocate`, `free` or `settle` | 9 + drawing | 41 + drawing + settling |
| `share` | 17 + levels + drawing | 49 + levels + drawing + settling |
| `add_share` | 8 + levels | 16 + levels + settling |
| `release` | 20 + levels | 82 + levels + settling |
| `take_back` | 11 + levels | 49 + levels + settling |

A call by ordinary code has no such bound.

## Where things are
| Files | What they do |
|-|-|
| nestalloc.stet | It lays out the memory, enters a call, and finds a block in the heap, a stock or a loan. |
| freeing.stet | It sends each free to the heap or to a journal. |
| settling.stet, competing.stet | They leave a call and settle the journals. The second saves room for the highest level. |
| sharing.stet, census.stet, bounds.stet, driver.stet | They have the calls on shares, the census, the bounds on steps and the simulated processor. |
| core/ | It has the parts, such as the heap, a stock and a journal. The top of each file says how that part stays safe when it's interrupted. |
| Files that end in _proof.stet | They have the proofs, which no program runs. |
| nestalloc.tests, tests/ | They have the tests, with a file in tests/ for each larger topic. The stories there all run on tests/router.tests. |

To check it all, run `stet prove --thorough` and then `stet test --thorough --scripts`. The two programs in slow/ are too slow for that, so build and run them by hand.

## What's proved
It's proved that a handler's call that returns has kept within its bound, whatever interrupted it. The other proofs are each about the real loads and stores of one part, and assume what the table says of the other parts. **That the parts together keep the rules is only tested.** The next section lists the gaps.

The table names three things inside the allocator. The *activity word* says which levels are in a call, and whose stocks are reserved for a loan or a refill. The *backlog* is the queue of frees that have been collected from the journals. The *roster* lists the bookkeeping of the shared blocks, so that the census can find them.

| Part | What's proved | What that assumes |
|-|-|-|
| Steps (step_proof.stet) | A handler's call that returns has kept within `step_bounds` or `sharing_bounds`, whatever interrupted it. | Nothing. |
| The heap (core/heap_proof.stet) | No byte is in two of its blocks. Each is aligned, is as large as the heap was asked for, and stays held until it's freed. Allocating and freeing never touch another block that's held, or panic. A request is refused only if no free block is a sixteenth plus 16 bytes larger, and one of a rounded size only if no free block could hold it. Rounding never makes a size smaller, and adds at most a sixteenth to its room. | One call is in the heap at a time, and frees only a block that's held. Others write only below the heap or in held blocks. |
| A nested call (nesting_proof.stet) | It keeps out of the backlog and other levels' journals. It uses another level's stock only if it found that level idle and has reserved it. In the heap it touches only the first two words of a block that it frees, the link of the newest free in its own journal, and bookkeeping: its own block's, and for `share` the newest on its level's list in the roster. It shows in the activity word while it uses a stock, its journal or an existing count of shares, and puts that word back. | The handlers that cut in put the activity word back too, and don't damage the words that say where its journal and the roster are open, or which free is the newest in its journal. |
| The outermost call (activity_proof.stet) | It shows in the activity word while it allocates, frees or settles, so a handler that cuts in is nested. It reserves a stock while it adds a block, and puts the word back when it leaves. | Its work on the heap and the journals doesn't stray into the activity word. |
| A deferred free (freeing_proof.stet, settling_proof.stet, core/journal_proof.stet, core/backlog_proof.stet) | It's passed on exactly once at each stage: into its level's journal, from there to the backlog, and from there to the heap. Collecting a journal takes every entry that was there, with the oldest free first, and loses or repeats none, however many its level adds meanwhile. | A block isn't freed again while it waits, and nothing else writes its link. Nothing else touches a journal in the middle of an entry, and only the outermost call touches the backlog. |
| A stock (core/stock_proof.stet) | A loan or a refill gives no block twice and loses none, however many the stock's level takes meanwhile. A block is lent exactly when the lender stays above its minimum, and the lender can take all the others. | There's one borrower or refill at a time, a refill is only of a stock that's short, and neither cuts into a withdrawal. |
| Choosing a stock (drawing_proof.stet) | A call takes directly only from its own level's stocks, and from another's only by a loan. Either way, the stock's `block_size` is enough for the request. | Nothing. |
| The count of shares (core/tally_proof.stet) | It stays right, whatever handlers add, release or take back meanwhile. A release is found to be the last exactly when it gave up the last share. A share is never found to be the only one while another is held, and always is if there was no other when the call began. An addition is accepted only if the block then has at most 2³⁰ shares, so the count never goes round, and is refused only if its own share was past that. | The count was right when the call began, and within the limit, but for one addition that each lower level has yet to check. The handlers that cut in each hold a share, and leave the count as these calls are proved to. |
| Sharing (sharing_proof.stet, freeing_proof.stet) | The last release frees the block and its bookkeeping, once each, and any other frees neither. Taking back the only share frees just the bookkeeping, and a refusal frees neither. `share` is refused exactly when its request for bookkeeping is. A share, or a block that's handed back, has the original's address and size. Only the outermost call takes bookkeeping off the roster, which it does before it frees it. | The count says rightly which share is the last or the only one. |
| One block's wipe (core/wiping_proof.stet) | It goes 256 bytes at a time. When it's done, all that the holder could write is zero, but for the first word, which has the journal's link. It keeps to its block, and never panics. | Nothing else writes in those words meanwhile. |
| Which blocks are wiped (freeing_proof.stet, settling_proof.stet) | With wiping on, a free or a last release begins a wipe of the whole block, and nothing else begins one. The block goes back to the heap only when its wipe is done. Bookkeeping isn't wiped. With wiping off, there's no wipe. | A block's address is a multiple of 8, which is how it's told from bookkeeping. |

route_proof.stet shows that no call has another way to allocate or free in the heap, to take from a stock, or to pass a deferred free on.

The heap's proof is written in copies of five of its functions, which are proved to do just what the originals do. So an edit to `new`, `allocate`, `free`, `find` or `resize` in core/heap.stet has to be made in core/heap_proof.stet too. The same goes for `add`, `release`, `is_only_share`, `undisturbed_sum` and `sum` in core/tally.stet, and for `collect` in core/journal.stet, each with its own proof file. After any edit, commit what changes in proofs/found/.

## What's only tested
No proof says that:
- `Allocator.new` follows the `Config`, including `wipe`, `batch` and each stock's minimum;
- `allocate` asks the heap for the caller's size, rounded if a stock could hold it, and returns the very block that it got;
- a stock is given the very blocks that the heap gave for it, as large as its plan says;
- a freed packet's room serves the next refill or outermost request;
- the highest level has first call on the room that frees make together, or that the heap counts that room rightly (`Heap.has_room`), and reads no held block as it does;
- the outermost call writes nowhere but through the parts above, and so never in a held block;
- the outermost call gets round to every journal, every waiting free and every refill;
- with wiping on, a new allocator clears the memory, no block is handed out with an earlier holder's bytes, and every wipe is done when ordinary code returns;
- blocks are wiped in the order given above, from start to finish;
- `add_share` panics when its addition is refused;
- `share` starts the count at one, and shows in the activity word until it has joined the roster;
- the roster's lists stay whole, and the census is right;
- a call tries every lender;
- a whole call never panics otherwise;
- the bounds are the numbers in the table of steps.

tests/rig.stet watches every step of the whole allocator. Its checks, which are in tests/rig/, are that:
- blocks never overlap, and the allocator never touches one that's held or has a share held;
- a handler never uses the heap, another level's journal or a level's stock in the middle of a call's work on them, which the rig judges without the activity word;
- a loan leaves the lender above its minimum, and a call isn't refused what its own stock or an idle level had, unless a refill came during the call;
- after each call by ordinary code, every deferred free has been applied exactly once, and every stock is full unless the heap has no hole as large as one of its blocks leaves;
- the census has just the blocks and shares that the rig counted, so no bookkeeping is lost;
- a block is taken back only by its last holder, and always if the other releases had returned;
- with wiping on, no word that a holder wrote is in a new block, or is left outside the held and shared blocks after a call by ordinary code;
- a level's blocks are wiped in order, and an outermost call's own after those whose frees had returned;
- an outermost handler that isn't interrupted does a whole batch of that work.

It's run on ten small systems, with wiping off and on, and on one with a wipe of two batches. Each is tried with two interrupts at every step and level, and those with wiping off also with three of rising level. slow/three_interrupts.stet tries them all with three at any levels. Generated systems, long random storms, storms of sharing and nearly full heaps go beyond those, with wiping off and on too. Other generated tests show that the highest level gets as much as if the frees had all been applied first, and that with wiping on, a new allocator's memory doesn't depend on what was in it. Another compares the bounds with the table of steps. Plain tests show that the highest level is refilled first, that sizes are rounded as in the table above, and that a block can have a million shares. slow/leaked_shares.stet leaks shares until `add_share` panics, and test/misuse.sh shows that a misused share doesn't compile.

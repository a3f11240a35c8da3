# Reviews

## 2027-01-09, at 9e5e9f8
One bug was found. It delays a wipe, and breaks none of the ten rules that must always hold.

### Bug: blocks aren't wiped oldest first, so a freed key waits behind a later, larger block
Both inputs use the driver with 32 KiB and `Config { top_level: 2, wipe: true }`. Ordinary code allocates the blocks, and then makes no more calls. The key is 32 bytes of 0xA5, and the large block is 20,000 bytes of 0x77.

**Two frees at one level.** Allocate the key and then the large block. Level 1's handler calls `settle`. Level 2's frees the key the first time, and the large block the second. Schedule two level 2 interrupts at `cpu.steps + 2`, and call `cpu.interrupt(1)`.
- *The right answer:* no 0xA5 is left. README.md says that "an outermost handler wipes up to 2,048 bytes, oldest block first".
- *What it did:* the whole batch went to the large block. 24 bytes of the key were left, and were gone only after 9 more calls by handlers.

**The outermost call's own free.** Allocate the key, a block of 8 bytes and the large block. Level 1's handler frees the 8 bytes the first time, and the large block the second. Level 2's frees the key. Schedule level 2 at `cpu.steps + 30` (or any step up to 52), and call `cpu.interrupt(1)` twice. So the key's free has returned before the large block's begins.
- *The right answer:* no 0xA5 is left. NOTES.md says that the outermost call's own free "waits behind the earlier ones".
- *What it did:* the same as above, with 24 bytes of the key left for 9 more calls.

### For the owner to decide
README.md or NOTES.md names each of these gaps. They're listed since they could hurt a user who turns wiping on.
1. **A handler's free can return with the bytes still there** (the open question in NOTES.md). A handler freed 20,000 bytes, 17,944 stayed, and its next request for 20,000 was refused. In 64 KiB, a handler that allocated and at once freed a 9,000-byte frame dropped 707 of 1,000 while ordinary code made no call. It dropped none with wiping off, or with frames of 4,096 bytes.
2. **Much slower traffic now keeps ordinary code in one call.** With a stock of four, a handler allocated and freed 1,500 bytes every 400 steps, 10,000 times. One `settle` lasted the whole storm, of 4.8 million steps, where the longest with wiping off was 107. At every 500 steps the longest was 498.
3. **A free to the wrong allocator now erases a held block.** With two allocators of one layout, it silently wiped the other's 1,500 bytes at that address, and the freed block kept all of its own.
4. **A restart hands out old bytes.** A new allocator in the same memory gave a block with 1,496 bytes from a holder of the old one. Only NOTES.md warns of this. README.md says that no block is handed out with an earlier holder's bytes.
5. **A share that's dropped keeps its block from ever being wiped.** It compiles, and all 1,500 bytes stayed after the only other share was released.

### What else was tried, with nothing found
All of it was from a separate program that added the package.
- README.md's three programs, and the demo.
- 29,970 random systems on a `Memory` of the reviewer's own, without the driver or the rig, for 1.0 billion steps and 17.8 million interrupts. They had up to 16 levels and 32 stocks, capacities of 0 and 255, batches from 1 to 65,535, tight heaps, all seven calls, and wiping off and on. The checks were on the real bytes of held, shared, new and freed blocks, the census, refills and the step bounds.
- Every size of memory under 3,000 bytes, dirty at the start, with its largest blocks wiped, and requests that are too large, up to 2⁵⁶ bytes.
- One block of nearly 4 GiB, freed at level 15 with a batch of 1. A settle left no trace, in 0.8 s.
- Eight ways to copy, resize, free twice or write through a block or a share. None compiles.

### What's called proved
In a copy, these six slips together left `stet prove nestalloc.stet` passing. The committed code has none of them.
- `Allocator.new` turns `wipe` the other way.
- `allocate` asks the heap for half the size.
- `allocate` returns an address one past the block's.
- A refill puts a wrong address in the stock.
- The outermost call stores a zero at a stray address.
- `share` stops showing in the activity word before it writes its bookkeeping.

## 2027-01-09, at f3b29b3
This review looked where the one above didn't: at wiping off, the driver, the census and the lesser rules in NOTES.md. It found one more bug, which drops packets, but loses no block and changes no bytes. The code hasn't changed since the review above, so that bug is open too.

### Bug: once packets are shared, a stock stays empty beside holes of just its size, though all packets have one size
Both inputs use the driver with 32 KiB, `top_level: 2` and one stock, `StockPlan { level: 1, block_size: 1514, capacity: 4, minimum: 4 }`. Every request is for 1,514 bytes. Ordinary code first allocates until it's refused, which gives packets 1 to 17. To "draw on the stock", schedule level 1 at `cpu.steps + 2` and call `settle`. The handler allocates four packets and keeps them.

**A refill, with wiping off or on.** Free packets 2, 4, 6 and so on up to 16. Share packets 1, 3 and 5. Draw on the stock.
- *The right answer:* the stock has 4 blocks again, since seven holes of just that size are free. NOTES.md allows a stock to stay empty beside such a hole, but says that "giving all packets one size avoids that". It does have 4 if only packets 1 and 3 are shared, or none.
- *What it did:* the stock had 0 blocks, even after 100 more settles, with 12,120 bytes free and nothing deferred. Ordinary code and an outermost handler were then refused every packet.
- *Other sizes:* in 1 MiB, five shares had every packet refused with 519,832 bytes free. In random traffic of 1,514-byte packets in 32 KiB, with one in twenty shared, 99 of 100,196 requests were refused while such a hole was free. None was without sharing. It happened with packets of 1,500 and 9,000 bytes too.

**A last release, with wiping off.** Free packet 2. Share packets 4, 6, 8 and 10. Draw on the stock, which leaves it empty, and rightly so. Ordinary code then releases the only share of packet 10.
- *The right answer:* the stock has 1 block. NOTES.md says that when a call by ordinary code returns, "every block whose last share has gone is free, and the stocks that were waiting for that room are refilled". It does have 1 with wiping on.
- *What it did:* the packet's room was free, but the stock had 0 blocks, even after 100 more settles, and the next packet was refused.

### For the owner to decide
NOTES.md names or allows each of these, and each could hurt a user with wiping off.
1. **Refills leave the heap in pieces, even when nothing is held.** In 64 KiB with a stock of one 1,536-byte block, ordinary code allocated 30,000 bytes, a nested handler took the stock's block, and both were freed. The largest free block fell from 63,200 bytes to 31,648, so a request for 32 KiB was refused. Plain traffic, with a stock of four and 16 packets queued, typically left 32,432 of 58,560. Neither README.md nor NOTES.md warns of this.
2. **Ordinary code can use up a handler's stock on tiny requests.** With the heap full and the default `minimum`, requests for 8 bytes borrowed seven of eight 1,536-byte blocks. The handler then dropped seven of its next eight packets.
3. **A lower level's small blocks can take the room that the highest level is waiting for.** In a full heap, level 2 lacked one block of 1,536 bytes and level 1 four of 128. A nested handler freed twelve adjacent blocks of 128. One settle by ordinary code then refilled only level 1 with the default batch, and only level 2 with a batch of 12.
4. **A level that only borrows drops packets during a refill.** It was refused at 32 of the 260 steps where it could land, while the idle lender had at least eight blocks.
5. **A leak of shares ends in a block being freed under its holder.** Two shares were held, and 4,294,967,295 more were added and dropped. Releasing one of the two then freed the block, and the other read 1,500 bytes of the next holder's.

### What else was tried, with nothing found
- **Wiping off against f336efd, from before wiping.** In 17,939 random systems, all 419 million steps had the same level, address and stored value, and the bounds were the same. A `--dev` build gave the same too.
- **The driver against an account of the reviewer's own,** in 18,863 systems with 6.7 million interrupts, up to 13 deep. None came early, late, twice or out of priority. `longest` was exact, and so were the last census and the bytes of held and shared blocks. The 1.3 million censuses inside handlers missed no block. `for_each_schedule` matched a plain search.
- **Which stock serves a call,** in 4.5 million nested requests, with tied and unsorted plans and capacities around 128 and 255. README.md's table of steps matched the bounds in all 5,000 configurations.
- **Size and time.** Two million shared blocks, four million deferred frees and two million interrupts at one step each took under a second, as did a census. Calls took no longer in 4 GiB than in 1 MiB. Over 2³² shares came and went on one block, and the count was right.
- **A call at a wrong level,** at each step of a free. It panicked at all but the four steps where NOTES.md counts a level as idle, and did no harm at those.
- **As a dependency,** `stet release` of README.md's sharing program and `stet prove deps` pass. So does slow/three_interrupts.stet, with 75.7 million schedules, and the benchmark runs.

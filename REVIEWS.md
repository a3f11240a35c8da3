# Reviews

## 2027-01-09, at 9e5e9f8
One bug was found. It delays a wipe, and breaks none of the ten rules that must always hold.

### Bug: blocks aren't wiped oldest first, so a freed key waits behind a later, larger block
Both inputs use the driver with 32 KiB and `Config { top_level: 2, wipe: true }`. Ordinary code allocates the blocks, and then makes no more calls. The key is 32 bytes of 0xA5, and the large block is 20,000 bytes of 0x77.

**Two frees at one level.** Allocate the key and then the large block. Level 1's handler calls `settle`. Level 2's frees the key the first time, and the large block the second. Schedule two level 2 interrupts at `cpu.steps + 2`, and call `cpu.interrupt(1)`.
- *The right answer:* no 0xA5 is left. README.md says that "an outermost handler wipes up to 2,048 bytes, oldest block first".
- *What it did:* the whole batch went to the large block. 24 bytes of the key were left, and were gone only after 9 more calls by handlers.

**The outermost call's own free.** Allocate the key, a block of 8 bytes and the large block. Level 1's handler frees the 8 bytes the first time, and the large block the second. Level 2's frees the key. Schedule level 2 at `cpu.steps + 30` (or any step up to 52), and call `cpu.interrupt(1)` twice. So the key's free has returned before the large block's begins.
- *The right answer:* no 0xA5 is left. NOTES.md says that the outermost call's own free "waits behind the earlier ones".
- *What it did:* the same as above, with 24 bytes of the key left for 9 more calls.

### For the owner to decide
README.md or NOTES.md names each of these gaps. They're listed since they could hurt a user who turns wiping on.
1. **A handler's free can return with the bytes still there** (the open question in NOTES.md). A handler freed 20,000 bytes, 17,944 stayed, and its next request for 20,000 was refused. In 64 KiB, a handler that allocated and at once freed a 9,000-byte frame dropped 707 of 1,000 while ordinary code made no call. It dropped none with wiping off, or with frames of 4,096 bytes.
2. **Much slower traffic now keeps ordinary code in one call.** With a stock of four, a handler allocated and freed 1,500 bytes every 400 steps, 10,000 times. One `settle` lasted the whole storm, of 4.8 million steps, where the longest with wiping off was 107. At every 500 steps the longest was 498.
3. **A free to the wrong allocator now erases a held block.** With two allocators of one layout, it silently wiped the other's 1,500 bytes at that address, and the freed block kept all of its own.
4. **A restart hands out old bytes.** A new allocator in the same memory gave a block with 1,496 bytes from a holder of the old one. Only NOTES.md warns of this. README.md says that no block is handed out with an earlier holder's bytes.
5. **A share that's dropped keeps its block from ever being wiped.** It compiles, and all 1,500 bytes stayed after the only other share was released.

### What else was tried, with nothing found
All of it was from a separate program that added the package.
- README.md's three programs, and the demo.
- 29,970 random systems on a `Memory` of the reviewer's own, without the driver or the rig, for 1.0 billion steps and 17.8 million interrupts. They had up to 16 levels and 32 stocks, capacities of 0 and 255, batches from 1 to 65,535, tight heaps, all seven calls, and wiping off and on. The checks were on the real bytes of held, shared, new and freed blocks, the census, refills and the step bounds.
- Every size of memory under 3,000 bytes, dirty at the start, with its largest blocks wiped, and requests that are too large, up to 2⁵⁶ bytes.
- One block of nearly 4 GiB, freed at level 15 with a batch of 1. A settle left no trace, in 0.8 s.
- Eight ways to copy, resize, free twice or write through a block or a share. None compiles.

### What's called proved
In a copy, these six slips together left `stet prove nestalloc.stet` passing. The committed code has none of them.
- `Allocator.new` turns `wipe` the other way.
- `allocate` asks the heap for half the size.
- `allocate` returns an address one past the block's.
- A refill puts a wrong address in the stock.
- The outermost call stores a zero at a stray address.
- `share` stops showing in the activity word before it writes its bookkeeping.

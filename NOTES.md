# Notes

## Open questions
None.

## Rules that must always hold
Each holds wherever the interrupts land.
1. No byte belongs to two blocks at once, and the allocator never writes in a block that's held, whole or by any share, however many shares are leaked.
2. A handler never waits for the code that it interrupted. Each of its calls ends within a number of memory steps that is known in advance, from the configuration alone.
3. A handler never touches a half-updated list. Only the outermost call works on the main heap.
4. A level lends a block only while it's idle, and only if its stock stays above its minimum.
5. Every free is applied exactly once, whether or not it's deferred, so no block is lost or freed twice. A last release frees both the block and its bookkeeping.
6. A stock that was drawn on is filled again, as soon as the journals are settled and the heap has room. A freed packet's room that's still wholly free counts as room for the next refill or outermost request of its size, if a stock's blocks could hold it, and whether or not packets are shared.
7. With wiping on, no block is handed out, from the heap, a stock or a loan, with bytes in it that an earlier holder wrote, even before a restart.
8. With wiping on, when a call by ordinary code returns, the bytes of every block that was given back before it began, or by it, are gone from memory.

## Other rules that a user would notice
- Ordinary code may have stocks, like any level.
- When the heap can't serve it, ordinary code settles the journals and tries again. A handler doesn't, so it can be refused memory whose free is still deferred, even several times in a row.
- A call takes from the smallest of its own stocks that's large enough. It borrows from the lowest level first.
- A handler that was interrupted between two of its calls is idle. So is one that has yet to make a call's first store, or whose outermost call has done its work and is looking whether there's anything to settle.
- A level's stock of the largest blocks is refilled first. A refill that the heap has no room for is tried again whenever a block is freed.
- For a request that no stock's blocks have room for, the heap looks only at the first hole of about the right size. So it can be refused while a hole of just its size lies behind a slightly smaller one.
- The allocator's own words may grow from one version to the next, by a small amount that the configuration fixes. So a memory that only just held its stocks may become too small.
- In the driver, an interrupt waits while its own level or a higher one is running. Two that wait at one level are both handled.

### Sharing
- Bookkeeping is requested like any block of its size, so it can be borrowed, or use up a packet's block if no smaller stock has one.
- Taking back succeeds if every other share's release had returned before the call began. If a release overlaps the call, it may go either way.
- A nested last release defers two frees, of the block and of its bookkeeping, and a nested take-back defers one. Each counts in the census and toward a batch, and the block is no longer listed as shared.
- Toward the limit of shares, one counts from early in its `add_share`, and until early in its release. The panic leaves the call unfinished, so the allocator can't be used afterward.

### Wiping
- The census counts a free as deferred until its block is all wiped.
- Bookkeeping holds nothing that a holder wrote, so an outermost call frees it at once, without deferring it.

# Notes

## Open questions
None.

## Rules that must always hold
1. No byte belongs to two blocks at once, and the allocator never writes in a block that somebody holds, wherever the interrupts land.
2. A handler never waits for the code that it interrupted. Each of its calls, including those that share, add a share, release or take back, ends within a number of memory steps that is known in advance, from the configuration alone.
3. A handler never touches a half-updated list. Only the outermost call works on the main heap.
4. A level lends a block only while it's idle, and only if its stock stays above its minimum.
5. Every deferred free is applied exactly once, so no block is lost or freed twice.
6. A stock that was drawn on is filled again, as soon as the journals are settled and the heap has room.
7. While any share of a block is held, its bytes don't change and go to nobody else, wherever the interrupts land, and however many shares are leaked.
8. Once its last share is released, a block and its bookkeeping are each freed exactly once.
9. With wiping on, no block is handed out, from the heap, a stock or a loan, with bytes in it that an earlier holder wrote, wherever the interrupts land, and even if that was before a restart.
10. With wiping on, when a call by ordinary code returns, the bytes of every block that was given back before it began, or by it, are gone from memory.
11. When all packets have a stock's block size, shared or not, a freed packet's room that's still wholly free serves the next refill or outermost request. So once all is settled, no stock is short beside such a room.

## Other rules that a user would notice
- An outermost call tries the heap, then its own stocks, and then a loan. Ordinary code may have stocks and may borrow, like any level.
- When the heap can't serve it, ordinary code settles the journals and tries again. A handler doesn't, so it can be refused memory whose free is still deferred, even several times in a row.
- A handler that is the outermost call settles one batch, and leaves any more to the next outermost call. Ordinary code settles everything, so interrupts can keep it in one call for as long as they keep coming.
- A call takes from the smallest of its own stocks that's large enough. It borrows from the lowest level first. A nested request that's larger than every stock's blocks is refused.
- A level is idle when it isn't inside a call of the allocator. A handler that was interrupted between two of its calls is idle. So is one that has yet to make a call's first store, or whose outermost call has done its work and is looking whether there's anything to settle.
- A level doesn't lend during the few steps in which another call is refilling or borrowing from one of its stocks.
- Stocks are refilled to capacity, highest level first, and a level's largest blocks first. A refill that the heap has no room for is tried again whenever a block is freed.
- Ordinary code can't tell whether the waiting frees will make room for a stock. So if the heap can't fill one, and a later one is short too, they both wait until the journals and the backlog are empty. That can be for the whole of a long wipe, or of a storm that keeps ordinary code in its call.
- A loan leaves the lender at least its minimum plus one. The minimum only limits loans, so a stock's own level can empty it.
- The heap may refuse a request that its largest free block would only just hold, but not if that block is a sixteenth plus 16 bytes larger.
- Rule 11 holds for any request that some stock's blocks could hold. For a larger one, or with no stocks, the heap looks only at the first hole of about the right size, so it can be refused while a hole of just its size lies behind a slightly smaller one.
- A request for 0 bytes gets a block of its own. A new block isn't promised to be all zeros, even with wiping on.
- The allocator's own words may grow from one version to the next, by a small amount that the configuration fixes. So a memory that only just held its stocks may become too small.
- A block or a share has to go back to the allocator that it came from. Giving it to another isn't reliably caught.
- In the driver, an interrupt waits while its own level or a higher one is running. Two that wait at one level are both handled.

### Sharing
- Bookkeeping is requested like any block of its size, so it can be borrowed, or use up a packet's block if no smaller stock has one.
- Taking back succeeds if every other share's release had returned before the call began, and is refused while another share is held. If a release overlaps the call, it may go either way.
- A nested last release defers two frees, of the block and of its bookkeeping, and a nested take-back defers one. Each counts in the census and toward a batch, and the block is no longer listed as shared.
- When a call by ordinary code returns, every block whose last share has gone is free, and the stocks that were waiting for that room are refilled.
- A share that's dropped without a release counts as held for ever, as a dropped block does.
- Toward the limit of shares, one counts from early in its `add_share`, and until early in its release. The panic leaves the call unfinished, so the allocator can't be used afterward.

### Wiping
- Wiping is off unless the configuration turns it on.
- A free or a last release wipes every byte that the holder could write, which is the size that it asked for. They become zeros, except where the allocator keeps words of its own. Sharing, taking back and any other release wipe nothing of the block.
- A block takes no more memory than with wiping off.
- Every free of a block is deferred, even the outermost call's own. The census counts it as deferred until the block is all wiped.
- Each 256 bytes of a block, or part of that, count as one free toward a batch. Bookkeeping holds nothing that a holder wrote, so it isn't wiped, and is freed as with wiping off.
- With wiping off, a new allocator writes only its own words, and leaves whatever else was in the memory.

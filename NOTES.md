# Notes

## Open questions
- **When is a level "idle"?** It's taken to mean that the level isn't inside a call of the allocator. A handler that was interrupted between two of its calls counts as idle. So does one that has yet to make a call's first store, or whose outermost call has done its work and is looking whether there's anything to settle.
- **May a loan leave a stock at exactly its minimum?** "Stays above its minimum" is taken literally, so no: the lender keeps at least its minimum plus one. That also satisfies the looser reading.
- **Does a handler that is the outermost call have to settle everything?** If it did, a storm of higher interrupts could keep it there for ever, and its steps would have no bound. So a handler settles one batch, and leaves any more to the next outermost call. Ordinary code settles everything.
- **May interrupts keep ordinary code in one call for as long as they keep coming?** They can, since it settles until nothing is left, and the spec bounds only handlers. A handler that allocates and frees a packet every 80 steps kept one call going for 529,027 steps, and at every 100 steps the longest was 546. The alternative is to settle only what was there when the call began to leave. Ordinary code could then return with frees still waiting.
- **Should a block that's given to the wrong allocator be caught?** It isn't reliably. With two allocators of the same layout, it can silently free the other's block at that address, which then gets two holders. Catching it needs an id from the user for each allocator, kept in every `Block`.
- **Should an outermost handler settle before it's refused?** It doesn't, so it can drop a packet while the memory for it is only waiting to be freed. With 49 small frees deferred and a batch of 8, three requests in a row were refused. Settling one batch first would save only one of them, and settling everything would leave its steps with no bound.
- **Should the heap search further for a close fit?** It looks only at the first hole of about the right size, which keeps its steps bounded. So a stock of 1,514-byte blocks can stay empty while a hole of just that size lies behind one of 1,500. Giving all packets one size avoids that.

## Rules that must always hold
1. No byte belongs to two blocks at once, and the allocator never writes in a block that somebody holds, wherever the interrupts land.
2. A handler never waits for the code that it interrupted. Each of its calls ends within a number of memory steps that is known in advance.
3. A handler never touches a half-updated list. Only the outermost call works on the main heap.
4. A level lends a block only while it's idle, and only if its stock stays above its minimum.
5. Every deferred free is applied exactly once, so no block is lost or freed twice.
6. A stock that was drawn on is filled again, as soon as the journals are settled and the heap has room.

## Other rules that a user would notice
- An outermost call tries the heap, then its own stocks, and then a loan. Ordinary code may have stocks and may borrow, like any level.
- When the heap can't serve it, ordinary code settles the journals and tries again. A handler doesn't, so it can be refused memory whose free is still deferred.
- A call takes from the smallest of its own stocks that's large enough. It borrows from the lowest level first. A nested request that's larger than every stock's blocks is refused.
- A level doesn't lend during the few steps in which another call is refilling or borrowing from one of its stocks.
- Stocks are refilled to capacity, highest level first. A refill that the heap has no room for is tried again whenever the heap changes.
- A stock's minimum only limits loans. Its own level can empty it.
- The heap may refuse a request that its largest free block would only just hold, but not if that block is a sixteenth plus 16 bytes larger.
- A request for 0 bytes gets a block of its own. A new block's bytes aren't cleared.
- In the driver, an interrupt waits while its own level or a higher one is running. Two that wait at one level are both handled.

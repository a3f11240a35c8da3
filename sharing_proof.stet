// Proofs about the four calls on shares, whether nested or outermost, whatever their loads return.
part of nestalloc

import ./core/tally { Tally }

// Sharing asks for bookkeeping once, and is refused exactly when that is. Either way, what it
// returns has the block's address and size.
internal fn Allocator.sharing_is_refused_only_without_bookkeeping(
  self,
  edit memory: Unruly,
  level: Level,
  take block: Block,
) -> ShareResult {
  claim Allocator.find_block<Unruly>.calls.size == 1
  claim after Allocator.find_block<Unruly>(_, _, _, size) returned found {
    size == bookkeeping_size(@top_level) and match result {
      :shared(share) =>
        found == share.bookkeeping and share.address == block.address and share.size == block.size
      :refused(kept) => found is none and kept.address == block.address and kept.size == block.size
    }
  }

  claim before Roster.add<Unruly>(_, _, at, _) {
    at == level and Allocator.leave<Unruly> never called
  }

  @share(edit memory, level, block)
}

spec fn is_own_tally(top_level: Level, share: Share, tally: Tally) -> Bool {
  tally.address == share.bookkeeping + 20 and tally.top_level == top_level
}

// A new share is counted once, in the tally of its own block.
internal fn Allocator.added_share_is_counted_once(
  self,
  edit memory: Unruly,
  level: Level,
  share: Share,
) -> Share {
  claim Tally.add<Unruly>.calls.size == 1
  claim before Tally.add<Unruly>(tally, _, at) {
    is_own_tally(@top_level, share, tally) and at == level and is_shown(level)
  }

  claim identical(result, share)

  @add_share(edit memory, level, share)
}

// A release frees the block and its bookkeeping, once each, if the tally says that it's the last.
internal fn Allocator.only_the_last_release_frees(
  self,
  edit memory: Unruly,
  level: Level,
  take share: Share,
) {
  claim Tally.release<Unruly>.calls.size == 1
  claim before Tally.release<Unruly>(tally, _, at) {
    is_own_tally(@top_level, share, tally) and at == level and is_shown(level)
  }

  claim Allocator.dispose_of_block<Unruly>.calls.size == Int(Tally.release<Unruly> returned true)
  claim before Allocator.dispose_of_block<Unruly>(_, _, call, address, size) {
    is_shown(level)
      and last Allocator.enter<Unruly> returned entered
      and entered == call
      and address == share.address
      and size == share.size
  }

  claim Allocator.dispose_of_bookkeeping<Unruly>.calls.size
    == Int(Tally.release<Unruly> returned true)
  claim before Allocator.dispose_of_bookkeeping<Unruly>(_, _, call, books) {
    is_shown(level)
      and last Allocator.enter<Unruly> returned entered
      and entered == call
      and books.address == share.bookkeeping
      and Allocator.dispose_of_block<Unruly> returned _
  }

  @release(edit memory, level, share)
}

// Taking back frees just the bookkeeping, and gives the block, if the tally says that it may.
internal fn Allocator.taking_back_frees_only_bookkeeping(
  self,
  edit memory: Unruly,
  level: Level,
  take share: Share,
) -> TakeBackResult {
  claim before Tally.is_only_share<Unruly>(tally, _, at) {
    is_own_tally(@top_level, share, tally) and at == level and is_shown(level)
  }

  claim (result is :taken(_)) == (Tally.is_only_share<Unruly> returned true)
  claim Allocator.dispose_of_bookkeeping<Unruly>.calls.size
    == if result is :taken(_) { 1 } else { 0 }
  claim before Allocator.dispose_of_bookkeeping<Unruly>(_, _, call, books) {
    is_shown(level)
      and last Allocator.enter<Unruly> returned entered
      and entered == call
      and books.address == share.bookkeeping
  }

  claim match result {
    :taken(block) => block.address == share.address and block.size == share.size
    :refused(kept) => identical(kept, share)
  }

  @take_back(edit memory, level, share)
}

// Proofs about which words a nested call touches, and when, whatever else its loads return.
part of nestalloc

// Whether the journals, the roster, the stocks and the heap follow each other without overlapping.
spec fn is_laid_out(top_level: Level, all: [Stock], heap_start: Int) -> Bool {
  roster_stop(top_level) <= heap_start
    and (every stock in all {
      roster_stop(top_level) <= stock.start() and stock.stop() <= heap_start
    })
    and every j in 0..all.size {
      every i in 0..j { all[i].stop() <= all[j].start() }
    }
}

spec fn journal_start(level: Int) -> Int { pending.address + backlog_size + level * journal_size }
spec fn roster_stop(top_level: Int) -> Int { journal_start(top_level + 1) + 12 + 8 * top_level }

// A memory as one call sees it. The handlers that cut in put the activity word back, and leave the
// call's journal open at one of its pages, with the same newest free. They may do anything to every
// other word.
internal type Watched {
  journal: Address,
  newest: Address,
  activity: u32,
  answers: List<u32>,
  taken: Size,
}

fn Watched.has_newest_at(self, address: Address) -> Bool {
  address == Int(@journal) + 8 or address == Int(@journal) + 20
}

Watched is Memory {
  fn size(self) -> u32 { u32.max_value() }

  fn load(edit self, address: Address) -> u32 {
    @taken += 1
    answer = @answers[@taken - 1]
    if address == activity_word { return @activity }
    if address == @journal {
      return @journal + if answer == 0 { 4 } else { 16 }
    }

    if @has_newest_at(address) { @newest } else { answer }
  }

  fn store(edit self, address: Address, value: u32) {
    if address == activity_word { @activity = value }
    if @has_newest_at(address) { @newest = value }
  }
}

// The words that a nested call may touch: the two at the start, its own journal, its own stocks and
// those of a level that it found idle. So never the heap, the backlog or another journal.
spec fn Allocator.is_open_to(self, level: Level, found: Activity, address: Address) -> Bool {
  address == activity_word
    or address == unsettled_word
    or journal_start(level) <= address < journal_start(level + 1)
    or any stock in @stocks {
      stock.covers(address) and (stock.plan.level == level or found.is_idle(stock.plan.level))
    }
}

// Whether a handler that cut in before this step would see that the call is under way, and, if the
// step is in another level's stock, that the stock is reserved.
spec fn Allocator.is_announced(
  self,
  level: Level,
  entered: Activity,
  now: u32,
  address: Address,
) -> Bool {
  address == activity_word
    or (if now == entered.word {
      every stock in @stocks { stock.plan.level == level or not stock.covers(address) }
    } else {
      any stock in @stocks {
        stock.covers(address) and now == entered.reserving(stock.plan.level).word
      }
    })
}

spec fn is_still_in(level: Level) -> Bool {
  every Watched.store(_, address, value) returned _ {
    address != activity_word or has_bit32(value, level)
  }
}

internal fn Allocator.nested_allocate(self, edit memory: Watched, level: Level, size: Size) {
  proved require memory.activity != 0, memory.journal == journal_start(level)

  spec found = Activity { word: old memory.activity }
  claim before Watched.load(_, address) { @is_open_to(level, found, address) }
  claim before Watched.store(_, address, _) { @is_open_to(level, found, address) }

  // It has stored its level's bit when it turns to the stocks, and the last two functions in this
  // file go on from there.
  claim before Allocator.take_from_stock<Watched>(_, now) {
    now.activity == found.entered_by(level).word
  }

  claim before Allocator.borrow<Watched>(_, _, call) {
    call.level == level <= @top_level and call.interrupted == found
  }

  // Once it has stored anything that doesn't show it in a call, it takes no more steps.
  claim before Watched.load(_, _) { is_still_in(level) }
  claim before Watched.store(_, _, _) { is_still_in(level) }

  // It puts the activity word back, as it counts on the handlers that cut into it to do.
  claim memory.activity == old memory.activity

  _ = @allocate(edit memory, level, size)
}

// A free also writes a link in the block that it's given, and with wiping on a count.
spec fn Allocator.is_deferral_word(self, block: Address, address: Address) -> Bool {
  address == block or (@wipe and address == block + 4)
}

// It's linked from the free before it in the journal, if there's one.
spec fn Allocator.can_be_newest(self, entry: Address) -> Bool {
  entry == 0 or entry >= @heap.start()
}

internal fn Allocator.nested_free(self, edit memory: Watched, level: Level, take block: Block) {
  proved require memory.activity != 0,
    memory.journal == journal_start(level),
    @can_be_newest(memory.newest),
    block.address >= @heap.start()

  spec found = Activity { word: old memory.activity }
  claim before Watched.load(_, address) { @is_open_to(level, found, address) }
  claim before Watched.store(_, address, _) {
    @is_deferral_word(block.address, address)
      or address == old memory.newest
      or @is_open_to(level, found, address)
  }

  claim before Watched.load(now, address) {
    @is_announced(level, found.entered_by(level), now.activity, address)
  }

  claim before Watched.store(now, address, _) {
    @is_announced(level, found.entered_by(level), now.activity, address)
  }

  claim memory.activity == old memory.activity

  @free(edit memory, level, block)
}

spec fn Allocator.is_in_bookkeeping(self, start: Address, address: Address) -> Bool {
  start <= address < start + bookkeeping_size(@top_level)
}

internal type CallOnShare = add_share | release | take_back

// The calls on a share also use its bookkeeping, and only the last release writes in the block.
internal fn Allocator.nested_on_share(
  self,
  edit memory: Watched,
  level: Level,
  take share: Share,
  kind: CallOnShare,
) {
  proved require memory.activity != 0,
    memory.journal == journal_start(level),
    @can_be_newest(memory.newest),
    share.address >= @heap.start(),
    share.bookkeeping >= @heap.start()

  spec found = Activity { word: old memory.activity }
  claim before Watched.load(_, address) {
    @is_open_to(level, found, address) or @is_in_bookkeeping(share.bookkeeping, address)
  }

  claim before Watched.store(_, address, _) {
    @is_open_to(level, found, address)
      or @is_in_bookkeeping(share.bookkeeping, address)
      or (@is_deferral_word(share.address, address) and Tally.release<Watched> returned true)
      or (address == old memory.newest and kind != :add_share)
  }

  claim before Watched.load(now, address) {
    @is_announced(level, found.entered_by(level), now.activity, address)
  }

  claim before Watched.store(now, address, _) {
    @is_announced(level, found.entered_by(level), now.activity, address)
  }

  claim memory.activity == old memory.activity

  match kind {
    :add_share => _ = @add_share(edit memory, level, share)
    :release => @release(edit memory, level, share)
    :take_back => _ = @take_back(edit memory, level, share)
  }
}

spec fn Allocator.is_own_head(self, level: Level, address: Address) -> Bool {
  any page in 0..2 {
    address == journal_start(@top_level + 1) + 4 + 8 * level + 4 * page
  }
}

// Sharing also uses the bookkeeping that it gets, and its own level's list on the open page.
spec fn Allocator.is_open_to_sharing(
  self,
  level: Level,
  found: Activity,
  address: Address,
) -> Bool {
  @is_open_to(level, found, address)
    or (last Allocator.find_block<Watched> returned some(start)
      and @is_in_bookkeeping(start, address))
    or address == journal_start(@top_level + 1)
    or @is_own_head(level, address)
    or any Watched.load(_, at) returned member { @is_own_head(level, at) and address == member + 4 }
}

spec fn Allocator.has_two_pages(self) -> Bool {
  every Watched.load(_, at) returned page { at != journal_start(@top_level + 1) or page < 2 }
}

internal fn Allocator.nested_share(self, edit memory: Watched, level: Level, take block: Block) {
  proved require memory.activity != 0, memory.journal == journal_start(level)

  spec found = Activity { word: old memory.activity }
  claim before Watched.load(_, address) {
    not @has_two_pages() or @is_open_to_sharing(level, found, address)
  }

  claim before Watched.store(_, address, _) {
    not @has_two_pages() or @is_open_to_sharing(level, found, address)
  }

  claim before Allocator.take_from_stock<Watched>(_, now) {
    now.activity == found.entered_by(level).word
  }

  claim before Allocator.borrow<Watched>(_, _, call) {
    call.level == level <= @top_level and call.interrupted == found
  }

  // It takes no step after it has left.
  claim before Watched.load(_, _) { Allocator.leave<Watched> never called }
  claim before Watched.store(_, _, _) { Allocator.leave<Watched> never called }
  claim memory.activity == old memory.activity

  _ = @share(edit memory, level, block)
}

internal fn Allocator.nested_settle(self, edit memory: Watched, level: Level) {
  proved require memory.activity != 0

  spec found = Activity { word: old memory.activity }
  claim before Watched.load(_, address) { address == activity_word or found == quiet }
  claim before Watched.store(_, address, _) { address == activity_word or found == quiet }
  claim memory.activity == old memory.activity

  @settle(edit memory, level)
}

// A call's own stocks are used with the activity word as it stands.
internal fn Allocator.announced_take(self, edit memory: Watched, level: Level, size: Size) {
  proved require memory.journal == journal_start(level)
  claim before Watched.load(now, _) { now.activity == old memory.activity }
  claim before Watched.store(now, _, _) { now.activity == old memory.activity }
  claim memory.activity == old memory.activity

  _ = @take_from_stock(edit memory, level, size)
}

// Another level's are used only while they're reserved.
internal fn Allocator.announced_borrow(
  self,
  edit memory: Watched,
  level: Level,
  found: Activity,
  size: Size,
) {
  proved require level <= @top_level, memory.journal == journal_start(level)
  proved require memory.activity == found.entered_by(level).word
  claim before Watched.load(now, address) {
    @is_announced(level, Activity { word: old memory.activity }, now.activity, address)
  }

  claim before Watched.store(now, address, _) {
    @is_announced(level, Activity { word: old memory.activity }, now.activity, address)
  }

  claim memory.activity == old memory.activity

  _ = @borrow(edit memory, Call { level, interrupted: found }, size)
}

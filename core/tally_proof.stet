// Proofs that a tally keeps count and picks one last holder, while handlers cut in before any step.
//
// Each call is proved to leave the tally as it counts on the handlers that cut into it to: signed
// at its level or above, with the lower levels' words as they were, and with the right sum. Only
// an addition raises a word or signs as the adder, and it goes on only within the limit.
//
// As in heap_proof.stet, a `staged_` function is a copy of one in tally.stet, and a `real_`
// function proves that the original does just the same. So edit the two together.
part of tally

// What the handlers that came before one step have left.
pub data Burst { signature: u32, adder: u32, counts: List<u32>, others: u32 }

// A memory that holds a tally, as a call at `level` sees it. Before each step, handlers leave the
// last of `bursts`, if they could have. It panics at a store to another level's word, and if the
// call signs as the adder without having added.
pub type Rivals {
  tally: Tally,
  level: Level,
  signature: u32,
  adder: u32,
  counts: List<u32>,
  // How many shares are counted for the caller, and how many for everybody else.
  mine: Size,
  others: u32,
  // Whether no other share was left at the step that gave up the caller's.
  was_last: Bool,
  // How many others there were when the caller signed as the adder.
  others_when_added: u32,
  bursts: List<Burst>,
}
  claim @counts.size == @tally.top_level + 1 and @level <= @tally.top_level
  claim @tally.address + tally_size(@tally.top_level) < 1 << 32

// The last share stays in the sum after it has gone.
spec fn adds_up(counts: [u32], shares: Int) -> Bool {
  counts.sum() % (1 << 32) == max(shares, 1) % (1 << 32)
}

spec fn Rivals.is_ready(self) -> Bool { @mine == 1 and adds_up(@counts, 1 + @others) }

// Each lower level may have been stopped in an addition that it has yet to check.
spec fn Rivals.is_in_bounds(self) -> Bool { 1 + @others <= max_shares + @level }

// What a call leaves for the one that it cut into.
spec fn Rivals.is_left_well(self, before: Rivals, shares: Int) -> Bool {
  @signature >= @level
    and @counts[..@level] == before.counts[..before.level]
    and adds_up(@counts, shares)
}

pub fn Rivals.staged_add(edit self) -> Bool {
  proved require @is_ready(), @is_in_bounds()
  claim @is_left_well(old self, 2 + @others)
  claim never panics

  // The sum doesn't go round, so the next call finds the true number of shares.
  claim 2 + @others < 1 << 32

  // It goes on only within the limit, and is refused only if its own share was past it.
  claim not result or 2 + @others <= max_shares
  claim result or 2 + @others_when_added > max_shares

  (tally, level) = (@tally, @level)
  tally.sign(edit self, level)
  @store(tally.word_of(level), @load(tally.word_of(level)) +% 1)
  prove adds_up(@counts, 2 + @others)
  @store(tally.adder_word(), u32(level))
  spec signed = self
  var sum: u32 = 0
  for other in 0..=tally.top_level {
    invariant @follows(signed) and @signature >= level and @adder >= level
    invariant adds_up(@counts, 2 + @others)
    invariant if @adder == level {
      2 + @others <= (sum + @counts[other..].sum()) % (1 << 32) <= 2 + @others_when_added
    } else {
      2 + @others <= max_shares
    }

    sum = sum +% @load(tally.word_of(other))
  }

  @load(tally.adder_word()) != level or sum <= max_shares
}

pub fn Rivals.real_add(edit self) -> Bool {
  proved require @is_ready(), @is_in_bounds()
  claim same as Rivals.staged_add

  (tally, level) = (@tally, @level)
  tally.add(edit self, level)
}

pub fn Rivals.staged_release(edit self) -> Bool {
  proved require @is_ready()
  claim @is_left_well(old self, @others) and @mine <= 1
  claim never panics

  // Only one release takes the number of shares to 0, and it's the one that's told so.
  claim result == @was_last
  claim not result or @others == 0

  (tally, level) = (@tally, @level)
  own = @load(tally.word_of(level))
  @store(tally.word_of(level), own -% 1)
  prove @counts.sum() % (1 << 32) == @others
  if @staged_sum() != 0 { return false }
  @store(tally.word_of(level), own)
  true
}

pub fn Rivals.real_release(edit self) -> Bool {
  proved require @is_ready()
  claim same as Rivals.staged_release

  (tally, level) = (@tally, @level)
  tally.release(edit self, level)
}

pub fn Rivals.staged_is_only_share(edit self) -> Bool {
  proved require @is_ready()
  claim @is_left_well(old self, 1 + @others) and @mine == 1
  claim never panics

  // It's refused while another share is held, and never if there was none when it began.
  claim not result or @others == 0
  claim result or old @others > 0

  @staged_sum() == 1
}

pub fn Rivals.real_is_only_share(edit self) -> Bool {
  proved require @is_ready()
  claim same as Rivals.staged_is_only_share

  (tally, level) = (@tally, @level)
  tally.is_only_share(edit self, level)
}

// Whether the only changes since `before` are those of a signature, and of handlers.
spec fn Rivals.follows(self, before: Rivals) -> Bool {
  @tally == before.tally
    and @level == before.level
    and @mine == before.mine
    and @was_last == before.was_last
    and @others_when_added == before.others_when_added
    and @counts[..@level + 1] == before.counts[..@level + 1]
    and ((@counts == before.counts and @others == before.others)
      or (before.others > 0 and adds_up(@counts, @mine + @others)))
}

fn Rivals.staged_sum(edit self) -> u32? {
  claim @follows(old self) and @signature >= @level
  claim if result is some(sum) { sum == @counts.sum() % (1 << 32) } else { old @others > 0 }
  claim never panics

  (tally, level) = (@tally, @level)
  tally.sign(edit self, level)
  var sum: u32 = 0
  for other in 0..=tally.top_level {
    invariant @follows(old self) and @signature >= level
    invariant if @signature == level {
      sum == @counts[..other].sum() % (1 << 32)
    } else {
      old @others > 0
    }

    sum = sum +% @load(tally.word_of(other))
  }

  if @load(tally.address) == level { sum } else { none }
}

// A handler needs a share to use the tally. Either one of them has added a share, and checked the
// limit, or they have only released some, and the words from `from` on fell by no more than that.
fn Rivals.interrupt(edit self, from: Size = 0) {
  require from <= @counts.size
  claim @follows(old self)
  claim (@adder > @level and @mine + @others <= max_shares)
    or (@adder == old @adder
      and ((old @counts)[from..].sum() - @counts[from..].sum()).floor_mod(1 << 32)
        <= old @others - @others)
  claim (@signature == old @signature and @counts == old @counts and @others == old @others)
    or (@signature > @level and old @others > 0)
  claim never panics

  burst = @bursts.pop() else return
  is_possible = @others > 0
    and burst.signature > @level
    and burst.counts.size == @counts.size
    and burst.counts[..@level + 1] == @counts[..@level + 1]
    and burst.counts.sum(count => Int(count)) % (1 << 32)
      == max(@mine + burst.others, 1) % (1 << 32)

  if not is_possible { return }
  fall = @counts[from..].sum(count => Int(count)) - burst.counts[from..].sum(count => Int(count))
  has_added = burst.adder > @level and Int(burst.others) <= max_shares - @mine
  has_only_released =
    burst.adder == @adder and fall.floor_mod(1 << 32) <= Int(@others) - Int(burst.others)
  if has_added or has_only_released {
    (@signature, @adder) = (burst.signature, burst.adder)
    (@counts, @others) = (copy burst.counts, burst.others)
  }
}

Rivals is Memory {
  fn size(self) -> u32 { u32.max_value() }

  fn load(edit self, address: Address) -> u32 {
    index = Int((address - @tally.address) / word_size) - 2
    @interrupt(max(index, 0))
    if address == @tally.address { return @signature }
    if address == @tally.adder_word() { return @adder }
    @counts[index]
  }

  fn store(edit self, address: Address, value: u32) {
    @interrupt()
    if address == @tally.address {
      @signature = value
      return
    }

    if address == @tally.adder_word() {
      if @mine != 2 { panic("a call signed as the adder without having added") }
      (@adder, @others_when_added) = (value, @others)
      return
    }

    if address != @tally.word_of(@level) { panic("a call wrote another level's word") }
    if value == @counts[@level] +% 1 {
      @mine += 1
    } else if value == @counts[@level] -% 1 {
      @mine -= 1
      @was_last = @others == 0
    } else {
      panic("a call changed its word by more than one")
    }

    @counts[@level] = value
  }
}

// Proofs about the loads and stores that a stock's functions really make, while its own level cuts
// in before any step and takes any number of blocks.
part of stock

import ./ends { Front }
import ./fenced { Fenced }

// A memory that holds a stock. Before step n, the stock's level asks for `bursts[n]` blocks.
pub type Contended {
  stock: Stock,
  words: Fenced,
  bursts: [u8; 6],
  step: Size,
  // The blocks that the stock's level has got, and the position of the first.
  taken: List<Address>,
  origin: u8,
}
  // The stock is all that can be touched.
  claim @stock.address % 4 == 0 and @words.fence < @stock.address
  claim @stock.address + 4 * (@stock.slot_mask + 3) == @words.cells.size < 1 << 32

// Whether no step has been taken, and no loan is under way.
spec fn Contended.is_fresh(self) -> Bool {
  @step == 0
    and @taken.is_empty()
    and @origin == @ends().front.position
    and @ends().back.bid is none
}

// Makes a loan, as a call of any other level does.
pub fn Contended.lend(edit self) -> Address? {
  proved require @is_fresh()

  spec stocked = (old self).blocks()
  spec bursts = old @bursts

  // A block is lent exactly when the lender stays above its minimum without it, at the third step.
  claim (result is not none)
    == (stocked.size - bursts[0] - bursts[1] - bursts[2] - 1 > @stock.plan.minimum)

  // Each block went to the lender, is still in the stock or was lent, and only one of those.
  claim @taken + @blocks() + (if result is some(block) { [block] } else { [] }) == stocked

  // The lender is never refused a block that wasn't lent.
  claim @taken.size == min(@asked(), stocked.size - Int(result is not none))

  // However a loan goes, the lender can count on more than its minimum, if it had that.
  claim @taken.size + @blocks().size >= min(stocked.size, @stock.plan.minimum + 1)

  // The next loan or refill finds no bid.
  claim @ends().back.bid is none
  claim never panics

  // The ends after each of the loan's steps.
  prove every back: Back { back_in(back.word()) == back }
  spec start = @ends()
  spec seen = drawn(start, bursts[0])
  spec looked = drawn(seen, bursts[1])
  spec bidding = Ends { ..drawn(looked, bursts[2]), back: seen.back_with_bid() }
  spec verdict = drawn(bidding, bursts[3])
  spec closed = Ends { ..drawn(verdict, bursts[4]), back: verdict.back_after_bid() }
  spec ended = drawn(closed, bursts[5])
  prove seen.can_spare() or not bidding.is_granted()
  prove bidding.size() == drawn(looked, bursts[2]).size() - Int(bidding.is_granted())
  prove closed.size() == drawn(verdict, bursts[4]).size()
  stock = @stock
  lent = stock.lend(edit self)
  prove @ends()
    == if not seen.can_spare() { looked } else if bidding.is_granted() { ended } else { closed }
  prove (lent is not none) == bidding.is_granted()
  prove @is_in_order() and @slots() == (old self).slots()
  prove @taken.size + @ends().size() + Int(lent is not none) == stocked.size
  prove if lent is some(block) { block == stocked[stocked.size - 1] }
  lent
}

// Finds how many blocks are missing, as the heap's owner does before a refill.
pub fn Contended.shortfall(edit self) -> u8 {
  proved require @is_fresh(), @blocks().size <= @stock.plan.capacity

  // It counts every block that was missing when it began, and never more than will fit.
  claim (old self).blocks().size + result >= @stock.plan.capacity
  claim @blocks().size + result <= @stock.plan.capacity
  claim @taken + @blocks() == (old self).blocks()
  claim never panics

  stock = @stock
  missing = stock.shortfall(edit self)
  prove @taken == (old self).blocks()[..@taken.size]
  missing
}

// Adds a block, as the heap's owner does.
pub fn Contended.deposit(edit self, block: Address) {
  proved require @is_fresh(), @blocks().size < @stock.plan.capacity

  spec stocked = (old self).blocks()

  // The block joins the others, and none of them is overwritten or given twice.
  claim @taken + @blocks() == stocked + [block]

  // The refill doesn't keep the stock's level from any block that was there.
  claim @taken.size == min(@asked(), stocked.size)
  claim @ends().back.bid is none
  claim never panics

  spec start = @ends()
  spec before = self
  prove every back: Back { back_in(back.word()) == back }
  prove every i in 0..stocked.size {
    not @stock.shares_slot(u8((@origin + i) % 256), start.back.position)
  } by {
    slots_differ(@stock, start.back.position, u8((@origin + i) % 256))
  }

  stock = @stock
  stock.deposit(edit self, block)
  spec last = drawn(drawn(drawn(start, @bursts[0]), @bursts[1]), @bursts[2])
  prove @ends() == Ends { ..last, back: Back { position: start.back.position +% 1 } }
  prove @is_in_order()
  prove @taken.size + @ends().size() == stocked.size + 1
  prove every i in 0..stocked.size { @block_at(@origin + i) == stocked[i] }
  prove @block_at(@origin + stocked.size) == block
  prove @taken == stocked[..@taken.size]
}

spec fn Stock.shares_slot(self, a: u8, b: u8) -> Bool { (a & @slot_mask) == (b & @slot_mask) }

proof fn slots_differ(stock: Stock, a: u8, b: u8) {
  require 0 < a -% b <= stock.slot_mask
  claim not stock.shares_slot(b, a)
}

// How many blocks the stock's level has asked for so far.
spec fn Contended.asked(self) -> Int {
  claim if @step == 0 { result == 0 }

  range_list(0, min(@step, 6)).sum(step => @bursts[step])
}

spec fn Contended.ends(self) -> Ends {
  opaque

  claim result.minimum == @stock.plan.minimum

  @stock.ends_in(@words.cells[@stock.address], @words.cells[@stock.address + 4])
}

// The stock's blocks, from the front to the back.
spec fn Contended.blocks(self) -> [Address] {
  claim result.size == @ends().size()
  claim every i in 0..result.size { result[i] == @block_at(@ends().front.position + i) }

  range_list(0, @ends().size()).map(i => @block_at(@ends().front.position + i))
}

spec fn Contended.block_at(self, position: Int) -> Address {
  slot_in(@stock, @slots(), u8(position.floor_mod(256)))
}

spec fn Contended.slots(self) -> [Address] {
  opaque
  @words.cells[@stock.address + 8..]
}

spec fn slot_in(stock: Stock, slots: [Address], position: u8) -> Address {
  opaque

  slots.get(4 * Int(position & stock.slot_mask)) else 0
}

// Whether the stock's level has got just the blocks that the front has moved past.
spec fn Contended.is_in_order(self) -> Bool {
  opaque
  @ends().front.position == (@origin + @taken.size) % 256
    and every i in 0..@taken.size { @taken[i] == @block_at(@origin + i) }
}

// The ends after the stock's level has asked for some blocks.
spec fn drawn(before: Ends, wanted: u8) -> Ends {
  opaque

  claim result.back == before.back and result.minimum == before.minimum
  claim result.size() == max(before.size() - wanted, 0)
  claim result.is_granted() == before.is_granted()
  claim before.back.bid is not none or result.front.ticket == before.front.ticket

  count = min(wanted, before.size())
  if count == 0 { return before }
  Ends {
    ..before,
    front: Front { ..before.front_after_withdrawal(), position: before.front.position +% count },
  }
}

// Whether one step has been taken since `before`, with its burst.
spec fn Contended.follows(self, before: Contended) -> Bool {
  wanted = before.bursts.get(before.step) else 0
  @stock == before.stock
    and @bursts == before.bursts
    and @origin == before.origin
    and @step == before.step + 1
    and @asked() == before.asked() + wanted
    and @taken.size == before.taken.size + min(wanted, before.ends().size())
}

spec fn Contended.next_ends(self) -> Ends { drawn(@ends(), @bursts.get(@step) else 0) }

// Whether one slot has been given a value. That keeps the order if no taken block was in it.
spec fn Contended.has_stored(self, before: Contended, position: u8, value: u32) -> Bool {
  (every other: u8 {
    slot_in(@stock, @slots(), other)
      == if @stock.shares_slot(other, position) {
        value
      } else {
        slot_in(@stock, before.slots(), other)
      }
  })
    and (@is_in_order()
      or not before.is_in_order()
      or any i in 0..@taken.size { @stock.shares_slot(u8((@origin + i) % 256), position) })
}

// Nothing cuts into a withdrawal, since other levels leave a stock alone while its level is in a
// call.
fn Contended.interrupt(edit self) {
  require @step < 6

  claim never panics
  claim @follows(old self) and @ends() == (old self).next_ends() and @slots() == (old self).slots()
  claim if (old self).is_in_order() { @is_in_order() }

  wanted = @bursts[@step]
  @step += 1
  for done in 0..wanted {
    invariant @step == old @step + 1 and @taken.size == old @taken.size + done
    invariant done <= (old self).ends().size() and @ends() == drawn((old self).ends(), u8(done))
    invariant @slots() == (old self).slots()
    invariant if (old self).is_in_order() { @is_in_order() }

    block = @stock.withdraw(edit @words) else return
    @taken.push(block)
  }
}

Contended is Memory {
  fn size(self) -> u32 { @words.size() }

  fn load(edit self, address: Address) -> u32 {
    claim @follows(old self)
      and @ends() == (old self).next_ends()
      and @slots() == (old self).slots()
    claim if (old self).is_in_order() { @is_in_order() }
    claim if address == @stock.address { front_in(result) == @ends().front }
    claim if address == @stock.address + 4 { back_in(result) == @ends().back }
    claim every position: u8 {
      if address == @stock.slot(position) { result == slot_in(@stock, @slots(), position) }
    }

    @interrupt()
    @words.load(address)
  }

  fn store(edit self, address: Address, value: u32) {
    claim @follows(old self)
    claim if address == old @stock.address + 4 {
      @ends() == Ends { ..(old self).next_ends(), back: back_in(value) }
        and @slots() == (old self).slots()
        and (not (old self).is_in_order() or @is_in_order())
    }

    claim every position: u8 {
      if address == (old @stock).slot(position) {
        @ends() == (old self).next_ends() and @has_stored(old self, position, value)
      }
    }

    @interrupt()
    @words.store(address, value)
  }
}

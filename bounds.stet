// The bounds on a handler's steps, added up from the parts of each call.
//
// The parts' own claims use these numbers, and step_proof.stet proves the sums.
part of nestalloc

// The most memory steps that one call by a handler can take, whatever interrupts it. The steps of
// the handlers that do interrupt it are their own.
pub data StepBounds { nested: Int, outermost: Int }

pub data SharingBounds {
  share: StepBounds,
  add_share: StepBounds,
  release: StepBounds,
  take_back: StepBounds,
}

// These are for `allocate`, `free` and `settle`. `sharing_bounds` has those of the other calls.
pub fn Allocator.step_bounds(self, level: Level) -> StepBounds {
  require level > 0

  // One bound serves all three. For the outermost call, returning a block to the heap takes longer
  // than getting one, whether from the heap or from a stock.
  own = own_stocks(@stocks, level)
  asking = steps_to_ask_own_stock * own + steps_to_ask_lender * (@stocks.size - own)
  @bounds_around(
    nested: asking + max(steps_to_withdraw, steps_to_journal) + @steps_to_begin_wipe(),
    outermost: asking + steps_to_return + @steps_to_begin_wipe() + @steps_to_order_wipes(),
  )
}

pub fn Allocator.sharing_bounds(self, level: Level) -> SharingBounds {
  require level > 0

  // A tally has a word for each level, which every one of these calls reads or writes.
  levels = @top_level + 1
  starting = 1 + levels + steps_to_join_roster  // The 1 records the block's address.
  adding = levels + 5  // It changes its own word in 2, signs twice, and checks one signature.
  checking = levels + 2  // It signs, and checks the signature.
  releasing = checking + 3  // It changes its own word in 2, and puts the last share back.
  returning_books = steps_to_leave_roster + steps_to_return

  allocating = @step_bounds(level)
  SharingBounds {
    share: StepBounds {
      nested: allocating.nested + starting,
      outermost: allocating.outermost + starting,
    },
    add_share: @bounds_around(nested: adding, outermost: adding),
    release: @bounds_around(
      nested: releasing + @steps_to_begin_wipe() + 2 * steps_to_journal,
      outermost: releasing + @steps_to_order_wipes() + steps_to_return + returning_books,
    ),
    take_back: @bounds_around(
      nested: checking + steps_to_journal,
      outermost: checking + returning_books,
    ),
  }
}

// Adds entering and leaving to the steps of a call's own work.
fn Allocator.bounds_around(self, nested: Int, outermost: Int) -> StepBounds {
  StepBounds {
    nested: steps_to_enter + nested + steps_to_leave_nested,
    outermost: steps_to_enter + outermost + steps_to_leave_outermost + @steps_for_batch(),
  }
}

// A load and a store of the activity word, and a store to put it back.
const steps_to_enter = 2
const steps_to_leave_nested = 1

// It gives the heap up, looks for work, takes the heap for a batch, and gives it up again.
const steps_to_leave_outermost = 4

// Asking a stock reads its two ends. A lender is also reserved and let go, in 2 steps, and the bid
// takes 3.
const steps_to_ask_own_stock = 2
const steps_to_ask_lender = 2 + 2 + 3

// Once a stock has said yes, a withdrawal reads a slot and moves the front, and a loan only reads
// the slot. The request for a refill takes 3, and 1 to mark the work as unsettled.
const steps_to_withdraw = 2 + 3 + 1
const steps_to_borrow = 1 + 3 + 1

// A journal's entry takes 5, and 1 to mark the work as unsettled.
const steps_to_journal = 5 + 1

// core/heap.stet claims these three.
const steps_to_cut_from_heap = 27
const steps_to_be_refused_by_heap = 4
const steps_to_free_in_heap = 28

// `return_to_heap` also looks for refills that are waiting, and marks them as unsettled.
const steps_to_return = steps_to_free_in_heap + 2

// Each is the count of the loads and stores in core/roster.stet.
const steps_to_join_roster = 7
const steps_to_leave_roster = 6

// A batch clears the unsettled word, loads and stores the backlog's refills, looks for frees that
// are left, and may set the unsettled word again. The rest is its three stages.
fn Allocator.steps_for_batch(self) -> Int {
  5 + @steps_to_collect() + @steps_to_apply_frees(@batch) + @steps_to_refill()
}

// It takes 9 to collect a journal, and 4 to add its frees to the backlog.
fn Allocator.steps_to_collect(self) -> Int { (9 + 4) * (@top_level + 1) }

fn Allocator.steps_to_apply_frees(self, count: Int) -> Int {
  steps_to_apply_free * count + if @wipe { steps_to_wipe_slice * count } else { 0 }
}

// It takes 3 to get an entry out of the backlog.
const steps_to_apply_free = 3 + steps_to_leave_roster + steps_to_free_in_heap

// A slice is 64 words, and a load and a store of its block's count.
const steps_to_wipe_slice = 64 + 2

fn Allocator.steps_to_refill(self) -> Int {
  steps_to_try_refill * @stocks.size + steps_to_add_block * Int(@batch)
}

// A refill reads the stock's two ends, and may end with a refusal.
const steps_to_try_refill = 2 + steps_to_be_refused_by_heap

// The stock is reserved and let go, in 2 steps, and the deposit takes 3.
const steps_to_add_block = steps_to_cut_from_heap + 2 + 3

// With wiping on, a free stores its block's count.
fn Allocator.steps_to_begin_wipe(self) -> Int { Int(@wipe) }

// An outermost one first collects the journals. Its few other steps are fewer than
// `steps_to_return`, which it doesn't spend.
fn Allocator.steps_to_order_wipes(self) -> Int {
  if @wipe { @steps_to_collect() } else { 0 }
}

fn own_stocks(all: [Stock], level: Level) -> Size { all.count(stock => stock.plan.level == level) }

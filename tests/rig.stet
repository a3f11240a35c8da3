// Firmware that makes scripted calls, and panics at the first step that breaks one of the rules. It
// keeps its own account of who holds what, and calls only what a user of the package can. But to
// judge a single step it has to know where some words are, and rig/layout.stet lists those.

part rig/batches, rig/calls, rig/layout, rig/loans, rig/nesting, rig/overlap, rig/room

import nestalloc {
  Address, Allocator, Area, Block, Census, Config, Level, Ram, Share, SharedBlock, StepBounds,
  StockCount, StockPlan, bookkeeping_size, bytes_of, is_in_use,
}
import nestalloc/driver { Firmware, Interrupt, Processor, Step }

// A u8 picks one of the blocks or shares that are held, whichever level got it.
pub type Action = allocate(u16) | free(u8) | settle | sharing(SharingCall, u8)
pub type SharingCall = share | add_share | release | take_back

pub data Scenario {
  memory_size: u32,
  config: Config,
  // Ordinary code does this first, without interrupts.
  setup: List<Action> = [],
  // What ordinary code does, and then what each level's handler does whenever it runs.
  scripts: List<List<Action>>,
}

// A share counts from when it's returned until its release begins. The block that `share` is
// working on counts as one, and has no bookkeeping yet.
data Account { address: Address, size: u32, shares: Size = 1, bookkeeping: Address? = none }

// A block that has been given back, and still has `left` words of its holder's from `start` on.
data Unwiped {
  start: Address,
  end: Address,
  left: Size,
  level: Level,
  // When the call that gave it back began, if that was the outermost, and when it returned.
  outermost_from: Size?,
  returned_at: Size? = none,
}

type Rig {
  scripts: List<List<Action>>,
  batch: Size,
  wipe: Bool,
  bookkeeping_size: u32,
  held: List<Block> = [],
  // The shares that no call is using, and an account for each block that has any at all.
  shares: List<Share> = [],
  accounts: List<Account> = [],
  // The bookkeeping that may be on the roster. It's kept here until ordinary code has settled.
  enrolled: List<Address> = [],
  // With wiping on, the words that a holder has written in, and the allocator hasn't since.
  written: Set<Address> = Set(),
  // In the order that they were given back.
  unwiped: List<Unwiped> = [],
  // The entry that each level last put in its journal, which its next one is linked to.
  newest_entries: [Address; 16] = [0; 16],
  calls: List<OpenCall> = [],
  // The level that stored to a stock in the last step, and the counts from before that step.
  stock_change: (Level, List<StockCount>)? = none,
}

// Returns the number of steps at which an interrupt could have come.
pub fn run(scenario: Scenario, schedule: [Interrupt]) -> Size {
  rig = Rig {
    scripts: scenario.scripts,
    batch: scenario.config.batch,
    wipe: scenario.config.wipe,
    bookkeeping_size: bookkeeping_size(scenario.config.top_level),
  }

  var cpu = Processor.new(scenario.memory_size, scenario.config, take rig)
  for action in scenario.setup { perform(edit cpu, action) }

  start = cpu.steps
  for planned in schedule {
    cpu.schedule(Interrupt { ..planned, step: start + planned.step })
  }

  for action in scenario.scripts[0] {
    perform(edit cpu, action)
    check_settled(cpu, checked_census(cpu))
    cpu.firmware.check_no_traces()
    cpu.firmware.forget_freed_bookkeeping()
  }

  steps = cpu.steps - start
  cpu.firmware.scripts = scenario.scripts.map(_ => List<Action>())
  while cpu.firmware.shares.size > 0 { perform(edit cpu, :sharing(:release, 0)) }
  while cpu.firmware.held.size > 0 { perform(edit cpu, :free(0)) }
  check_stocks_full(checked_census(cpu))
  steps
}

Rig is Firmware {
  fn handle_interrupt(edit cpu: Processor<Rig>) {
    for action in copy cpu.firmware.scripts[cpu.level] { perform(edit cpu, action) }
  }

  fn watch(edit cpu: Processor<Rig>, step: Step) {
    area = cpu.allocator.area_of(step.address())
    watch_stocks(edit cpu, step, area)
    cpu.firmware.running().steps += 1
    cpu.firmware.check_not_held(step, area)
    cpu.firmware.check_nesting(step, area)
    cpu.firmware.watch_wipes(step)
    watch_own_words(edit cpu, step, area)
  }
}

fn perform(edit cpu: Processor<Rig>, action: Action) {
  match action {
    :allocate(size) => {
      begin_call(edit cpu)
      found = cpu.allocate(size)
      call = end_call(edit cpu)
      block = take found else return check_refusal(cpu, call, size)
      if cpu.firmware.wipe { cpu.firmware.check_clean(block) }
      hold(edit cpu, take block)
    }
    :free(pick) => if cpu.firmware.held.size > 0 {
      block = cpu.firmware.held.remove(Int(pick) % cpu.firmware.held.size)
      begin_call(edit cpu, Request { freeing: block.address })
      cpu.free(take block)
      _ = end_call(edit cpu)
    }
    :settle => {
      begin_call(edit cpu)
      cpu.settle()
      _ = end_call(edit cpu)
    }
    :sharing(:share, pick) => share_block(edit cpu, pick)
    :sharing(:add_share, pick) => add_share(edit cpu, pick)
    :sharing(:release, pick) => release(edit cpu, pick)
    :sharing(:take_back, pick) => take_back(edit cpu, pick)
  }
}

fn share_block(edit cpu: Processor<Rig>, pick: u8) {
  if cpu.firmware.held.is_empty() { return }
  block = cpu.firmware.held.remove(Int(pick) % cpu.firmware.held.size)
  (address, size) = (block.address, block.size)
  cpu.firmware.accounts.push(Account { address, size })
  begin_call(edit cpu, Request { sharing: :share })
  outcome = cpu.share(take block)
  call = end_call(edit cpu)
  match take outcome {
    :shared(share) => {
      is_apart = not cpu.firmware.is_taken(share.bookkeeping, cpu.firmware.bookkeeping_size)
      verify(is_apart, "bookkeeping overlaps another block")
      cpu.firmware.account(address).bookkeeping = share.bookkeeping
      cpu.firmware.enrolled.push(share.bookkeeping)
      cpu.firmware.keep(take share)
    }
    :refused(kept) => {
      check_refusal(cpu, call, cpu.firmware.bookkeeping_size)
      close_account(edit cpu, address, take kept)
    }
  }
}

fn add_share(edit cpu: Processor<Rig>, pick: u8) {
  share = cpu.firmware.pick_share(pick) else return
  begin_call(edit cpu, Request { sharing: :add_share, bookkeeping: share.bookkeeping })
  added = cpu.add_share(share)
  _ = end_call(edit cpu)
  cpu.firmware.account(share.address).shares += 1
  cpu.firmware.keep(take share)
  cpu.firmware.keep(take added)
}

fn release(edit cpu: Processor<Rig>, pick: u8) {
  share = cpu.firmware.pick_share(pick) else return
  cpu.firmware.account(share.address).shares -= 1
  cpu.firmware.accounts.retain(account => account.shares > 0)
  request = Request { freeing: share.address, sharing: :release, bookkeeping: share.bookkeeping }
  begin_call(edit cpu, request)
  cpu.release(take share)
  _ = end_call(edit cpu)
}

fn take_back(edit cpu: Processor<Rig>, pick: u8) {
  share = cpu.firmware.pick_share(pick) else return
  address = share.address
  was_alone = cpu.firmware.is_alone(address)
  begin_call(edit cpu, Request { sharing: :take_back, bookkeeping: share.bookkeeping })
  outcome = cpu.take_back(take share)
  _ = end_call(edit cpu)
  match take outcome {
    :taken(block) => close_account(edit cpu, address, take block)
    :refused(kept) => {
      verify(not was_alone, "the only share couldn't be taken back")
      cpu.firmware.keep(take kept)
    }
  }
}

// Whether a block has just one share, and the releases of all the others have returned.
fn Rig.is_alone(self, address: Address) -> Bool {
  @account(address).shares == 1
    and not @calls.any(
      lower => lower.request.sharing == :release and lower.request.freeing == address
    )
}

fn Rig.account(self, address: Address) -> edit Account {
  @accounts.first_where(account => account.address == address) else panic("a share has no block")
}

fn Rig.pick_share(edit self, pick: u8) -> Share? {
  if @shares.is_empty() { none } else { @shares.remove(Int(pick) % @shares.size) }
}

fn Rig.keep(edit self, take share: Share) {
  verify(share.size == @account(share.address).size, "a share isn't the size of its block")
  @shares.push(take share)
}

fn close_account(edit cpu: Processor<Rig>, address: Address, take block: Block) {
  Account { size, shares, .. } = cpu.firmware.account(address)
  verify(shares == 1, "a block was taken back while another share was held")
  verify(block.address == address and block.size == size, "a different block was handed back")
  cpu.firmware.accounts.retain(account => account.address != address)
  hold(edit cpu, take block)
}

// Checks a new block, and counts its words as written from now on.
fn Rig.check_clean(edit self, block: Block) {
  for word in block.address..block.address + block.size by word_size {
    verify(not @written.has(word), "a block was handed out with an earlier holder's bytes")
    @written.add(word)
  }
}

fn Rig.watch_wipes(edit self, step: Step) {
  if step is :store(address, _) and @written.swap_remove(address) {
    @running().work.wiped += 1
    @check_order(address)
  }
}

// Follows a store over a holder's word. Giving a block back takes its first two, and the others
// mustn't be wiped while a block that's due earlier has any left.
fn Rig.check_order(edit self, address: Address) {
  // In a long call, the address that it freed may by now be in the middle of another block.
  index = @unwiped.find_where(block => block.start <= address < block.end) else {
    if address == @running().request.freeing { @note_unwiped(first_word_to_wipe(address)) }
    return
  }

  Unwiped { level, outermost_from, .. } = @unwiped[index]
  for earlier in @unwiped[..index] {
    verify(earlier.level != level, "a level's blocks were wiped out of order")
    verify(
      not (outermost_from is some(began) and earlier.returned_at is some(ended) and ended <= began),
      "an outermost call's block was wiped before one whose free had returned",
    )
  }

  @unwiped[index].left -= 1
  @unwiped.retain(block => block.left > 0)
}

// The next block's header ends the run of written words.
fn Rig.note_unwiped(edit self, start: Address) {
  var end = start
  while @written.has(end) { end += word_size }
  if end == start { return }

  OpenCall { level, outset, .. } = @running()
  outermost_from: Size? = if outset.activity == no_activity { outset.step } else { none }
  @unwiped.push(Unwiped { start, end, left: (end - start) / word_size, level, outermost_from })
}

// A call at `level` has returned, and with it the free of any block that it gave back.
fn Rig.note_return(edit self, level: Level, step: Size) {
  for edit block in @unwiped {
    if block.level == level and block.returned_at is none { block.returned_at = step }
  }
}

// After a call by ordinary code, a holder's words are only in the blocks that are held or shared.
fn Rig.check_no_traces(self) {
  sizes = @held.map(block => block.size) + @accounts.map(account => account.size)
  held_words = sizes.sum(size => Int(size).ceil_div(word_size))
  verify(@written.size <= held_words, "ordinary code left the bytes of a freed block")
}

// The census itself panics at a free that was applied and is still listed.
fn checked_census(cpu: Processor<Rig>) -> Census {
  census = cpu.census()
  cpu.firmware.check_none_lost(census)
  cpu.firmware.check_share_counts(census)
  census
}

fn Rig.check_share_counts(self, census: Census) {
  shared =
    @accounts.map(account => SharedBlock { address: account.address, shares: account.shares })
  verify(census.shared == shared.sorted_by(block => block.address), "the shares were miscounted")
}

fn verify(condition: Bool, problem: Str) {
  if not condition { panic("{problem}") }
}

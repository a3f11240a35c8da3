// Proofs that collecting a journal loses no entry, takes none twice and keeps the frees in order,
// while its level cuts in before any step and adds any number of entries.
//
// As in heap_proof.stet, `staged_collect` is a copy of `collect` in journal.stet, and
// `real_collect` proves that the original does just the same. So edit the two together.
part of journal

import ./chain { can_link, has_no_repeats, is_chain }
import ./fenced { Fenced }
import ./memory { no_block }

pub type Entry = free(Address) | refill(StockSet)

// A memory that holds a journal. Before step n, the journal's level adds `bursts[n]`.
pub type Busy {
  journal: Journal,
  words: Fenced,
  bursts: [List<Entry>; 9],
  step: Size,
  // All that has been written in the journal, with the oldest free first.
  freed: List<Address>,
  requested: StockSet,
  // How many blocks had been freed, and which refills asked for, when the page was turned.
  turned_at: Size,
  turned_refills: StockSet,
}
  claim @journal.address % 4 == 0 and @words.fence < @journal.address
  claim @journal.address + journal_size <= @words.cells.size < 1 << 32
  claim every block in @freed { can_link(@words, @journal.address + journal_size, block) }
  claim has_no_repeats(@freed) and @turned_at <= @freed.size

// Collects the journal, as the heap's owner does.
pub fn Busy.staged_collect(edit self) -> Entries? {
  proved require @is_ready()

  // Each free is in the result or is still on the open page, and is in only one of them. Both have
  // the oldest first.
  claim if result is some(entries) {
    is_chain(@words, entries.frees.first, entries.frees.last, @freed[..@turned_at])
  }

  claim is_chain(
    @words,
    if @words.at(@open() + 4) == 0 { 0 } else { @words.at(@open()) },
    @words.at(@open() + 4),
    @freed[@turned_at..],
  )
  claim if result is none { @turned_at == 0 }

  // So is each refill request.
  claim ((result?.refills else 0) | @words.at(@open() + 8)) == @requested

  // All that was there at the start has been taken.
  claim @turned_at >= old @freed.size and (old @freed).is_prefix_of(@freed)
  claim has_all(result?.refills else 0, old @requested)

  // The journal is ready to be collected again, and nothing outside it was touched.
  claim @is_open_whole() and @is_spare_empty()
  claim never panics

  journal = @journal
  page = @load(journal.address)
  if @load(page + last_field) == no_block and @load(page + refills_field) == 0 {
    prove page == @open() and @is_open_whole() and @is_spare_empty()
    proof @is_a_chain(@turned_at, @freed.size)
    return none
  }

  prove page == @open() and @is_open_whole() and @is_spare_empty()
  @store(journal.address, if page == journal.page(0) { journal.page(1) } else { journal.page(0) })
  prove page == @spare() and @is_open_whole()

  (first, last) = (@load(page + first_field), @load(page + last_field))
  prove page == @spare() and @is_open_whole() and @is_turned_linked()
  prove last == @newest(0, @turned_at)
  refills = @load(page + refills_field)
  @store(page + last_field, no_block)
  @store(page + refills_field, 0)
  prove page == @spare() and @is_open_whole() and @is_turned_linked()
  prove last == @newest(0, @turned_at)
  prove (last == 0) == (@turned_at == 0)
  prove refills == @turned_refills
  proof @is_a_chain(0, @turned_at)
  proof @is_a_chain(@turned_at, @freed.size)
  Entries { frees: Chain { first: if last == no_block { no_block } else { first }, last }, refills }
}

pub fn Busy.real_collect(edit self) -> Entries? {
  proved require @is_ready()
  claim same as Busy.staged_collect

  journal = @journal
  journal.collect(edit self)
}

spec fn Busy.is_ready(self) -> Bool {
  @step == 0 and @turned_at == 0 and @turned_refills == 0 and @is_open_whole() and @is_spare_empty()
}

spec fn has_all(set: StockSet, part: StockSet) -> Bool {
  opaque

  claim result or set != part
  claim not result or set != 0 or part == 0

  (set & part) == part
}

proof fn has_all_of_parts(set: StockSet, part: StockSet, smaller: StockSet) {
  about has_all(set, part), has_all(part, smaller)
  claim if has_all(set, part) and has_all(part, smaller) { has_all(set, smaller) }
}

spec fn Busy.open(self) -> Int { @words.at(@journal.address) }

fn Busy.has_open_page(self) -> Bool {
  claim not result or @open() == @journal.address + 4 or @open() == @journal.address + 16

  page = @words.cells[@journal.address]
  (page == @journal.address + 4 or page == @journal.address + 16)
    and (@words.cells[page + 4] == 0 or @is_block(@words.cells[page + 4]))
}

fn Busy.is_block(self, block: Address) -> Bool {
  block % 4 == 0 and @journal.address + journal_size <= block < @words.cells.size
}

spec fn Busy.spare(self) -> Int { 2 * @journal.address + 20 - @open() }

spec fn Busy.is_spare_empty(self) -> Bool {
  @words.at(@spare() + 4) == 0 and @words.at(@spare() + 8) == 0
}

spec fn Busy.newest(self, from: Int, to: Int) -> Address {
  if to > from { @freed.get(to - 1) else 0 } else { 0 }
}

spec fn Busy.oldest(self, from: Int, to: Int) -> Address {
  if to > from { @freed.get(from) else 0 } else { 0 }
}

// Whether each of these frees is linked to the one after it.
spec fn Busy.is_linked(self, from: Int, to: Int) -> Bool {
  opaque
  every i in from..to { @words.at(@freed.get(i) else 0) == @oldest(i + 1, to) }
}

spec fn Busy.is_turned_linked(self) -> Bool { @is_linked(0, @turned_at) }

// Whether the open page has just what has been written since the page was turned.
spec fn Busy.is_open_whole(self) -> Bool {
  @has_open_page()
    and @is_linked(@turned_at, @freed.size)
    and @words.at(@open() + 4) == @newest(@turned_at, @freed.size)
    and (@turned_at == @freed.size or @freed.get(@turned_at) == @words.at(@open()))
    and (@turned_refills | @words.at(@open() + 8)) == @requested
}

proof fn Busy.is_a_chain(self, from: Int, to: Int) {
  require 0 <= from <= to <= @freed.size, @is_linked(from, to)
  claim is_chain(@words, @oldest(from, to), @newest(from, to), @freed[from..to])
}

// Whether all that has happened since `before` is that entries were written on the open page.
spec fn Busy.has_grown(self, before: Busy) -> Bool {
  @journal == before.journal
    and @open() == before.open()
    and @is_open_whole()
    and @turned_at == before.turned_at
    and @turned_refills == before.turned_refills
    and before.freed.is_prefix_of(@freed)
    and has_all(@requested, before.requested)
    and (@is_turned_linked() or not before.is_turned_linked())
}

spec fn Busy.keeps_spare(self, before: Busy, except: Int) -> Bool {
  (except == @spare() or @words.at(@spare()) == before.words.at(@spare()))
    and (except == @spare() + 4 or @words.at(@spare() + 4) == before.words.at(@spare() + 4))
    and (except == @spare() + 8 or @words.at(@spare() + 8) == before.words.at(@spare() + 8))
}

// Nothing cuts into an entry, since a call that interrupts the writer keeps to its own journal.
fn Busy.add_free(edit self, block: Address) {
  require @has_open_page()
  claim if (old self).is_open_whole() { @has_grown(old self) and @keeps_spare(old self, 0) }
  claim @step == old @step and @journal == old @journal and @has_open_page()
  claim never panics

  // Only a block that somebody holds can be freed.
  if not @is_block(block) or @freed.has(block) { return }

  spec before = self
  spec last = before.words.at(before.open() + 4)
  @journal.add_free(edit @words, block)
  @freed.push(block)

  // Of the earlier frees, only the open page's newest is written, and it now leads to this one.
  prove every earlier in before.freed {
    @words.at(earlier) == if earlier == last { block } else { before.words.at(earlier) }
  }

  prove not before.is_open_whole() or @is_linked(@turned_at, @freed.size)
  prove not before.is_open_whole() or @is_turned_linked() or not before.is_turned_linked()
}

fn Busy.request_refill(edit self, stocks: StockSet) {
  require @has_open_page()
  claim if (old self).is_open_whole() { @has_grown(old self) and @keeps_spare(old self, 0) }
  claim @step == old @step and @journal == old @journal and @has_open_page()
  claim never panics

  spec before = self
  @journal.request_refill(edit @words, stocks)
  @requested |= stocks
  prove @open() == before.open()
    and @words.at(@open() + 8) == (before.words.at(@open() + 8) | stocks)
}

fn Busy.interrupt(edit self, address: Address) {
  require @has_open_page(), @step < 9, @journal.address <= address < @journal.address + journal_size

  claim if (old self).is_open_whole() { @has_grown(old self) and @keeps_spare(old self, 0) }
  claim @step == old @step + 1 and @journal == old @journal
  claim never panics

  for entry in copy @bursts[@step] {
    invariant if (old self).is_open_whole() { @has_grown(old self) and @keeps_spare(old self, 0) }
    invariant @step == old @step and @journal == old @journal and @has_open_page()

    match entry {
      :free(block) => @add_free(block)
      :refill(stocks) => @request_refill(stocks)
    }
  }

  @step += 1
}

Busy is Memory {
  fn size(self) -> u32 { @words.size() }

  fn load(edit self, address: Address) -> u32 {
    claim if (old self).is_open_whole() { @has_grown(old self) and @keeps_spare(old self, 0) }
    claim @step == old @step + 1 and @journal == old @journal and result == @words.at(address)

    @interrupt(address)
    @words.load(address)
  }

  fn store(edit self, address: Address, value: u32) {
    spec was = old self
    claim @step == was.step + 1 and @journal == was.journal and @words.at(address) == value
    claim if was.is_open_whole() and was.spare() <= address < was.spare() + 12 {
      @has_grown(was) and @keeps_spare(was, address)
    }

    // Turning the page leaves all that was written on the spare one.
    claim if was.is_open_whole()
        and was.is_spare_empty()
        and was.turned_at == 0
        and was.turned_refills == 0
        and address == was.journal.address
        and value == was.spare() {
      @is_open_whole()
        and @is_turned_linked()
        and was.freed.is_prefix_of(@freed)
        and @turned_at == @freed.size
        and @words.at(@spare() + 4) == @newest(0, @turned_at)
        and (@turned_at == 0 or @words.at(@spare()) == @freed[0])
        and @words.at(@spare() + 8) == @turned_refills
        and has_all(@turned_refills, was.requested)
    }

    @interrupt(address)
    spec before = self
    @words.store(address, value)
    if address == @journal.address { (@turned_at, @turned_refills) = (@freed.size, @requested) }
    prove every block in @freed { @words.at(block) == before.words.at(block) }
  }
}

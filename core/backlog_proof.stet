// Proofs that the backlog is a queue, so that each free that goes in comes out once. The fence is
// any word but the backlog's own and the first words of its blocks, which no handler touches.
part of backlog

import ./chain { can_link, has_no_repeats, is_chain }
import ./fenced { Fenced }

spec fn Backlog.can_hold(self, memory: Fenced, blocks: [Address]) -> Bool {
  @address % 4 == 0
    and @address + backlog_size <= memory.cells.size < 1 << 32
    and not (@address <= memory.fence < @address + backlog_size)
    and has_no_repeats(blocks)
    and every block in blocks { can_link(memory, @address + backlog_size, block) }
}

spec fn Backlog.holds(self, memory: Fenced, blocks: [Address]) -> Bool {
  @can_hold(memory, blocks)
    and is_chain(memory, memory.at(@address), memory.at(@address + 4), blocks)
}

pub fn Backlog.proved_clear(self, edit memory: Fenced) {
  proved require @can_hold(memory, [])
  claim @holds(memory, [])
  claim never panics

  @clear(edit memory)
}

pub fn Backlog.proved_add(
  self,
  edit memory: Fenced,
  waiting: [Address],
  frees: Chain,
  added: [Address],
) {
  proved require @holds(memory, waiting), @can_hold(memory, waiting + added)
  proved require is_chain(memory, frees.first, frees.last, added)

  // The new blocks go behind those that are waiting, and none is dropped or repeated.
  claim @holds(memory, waiting + added)
  claim never panics

  @add_frees(edit memory, frees)
}

pub fn Backlog.proved_next(self, edit memory: Fenced, waiting: [Address]) -> Address? {
  proved require @holds(memory, waiting)

  // It gives the block that has waited longest, and changes nothing.
  claim result == waiting.first()
  claim identical(memory, old memory)
  claim never panics

  @next_free(edit memory)
}

pub fn Backlog.proved_remove(self, edit memory: Fenced, waiting: [Address], block: Address) {
  proved require @holds(memory, waiting), waiting.first() == block

  // That block then isn't waiting, and all the others are.
  claim @holds(memory, waiting[1..])
  claim never panics

  @remove(edit memory, block)
}

// Keeping the refills, or asking whether any free is waiting, leaves the frees alone.
pub fn Backlog.proved_refills(
  self,
  edit memory: Fenced,
  waiting: [Address],
  stocks: StockSet,
) -> (StockSet, Bool) {
  proved require @holds(memory, waiting)
  claim @holds(memory, waiting) and result == (stocks, not waiting.is_empty())
  claim never panics

  @set_refills(edit memory, stocks)
  (@refills(edit memory), @has_frees(edit memory))
}

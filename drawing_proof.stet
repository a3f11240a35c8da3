// Proofs about which stocks a call draws on, whatever its loads return.
part of nestalloc

// A call uses a stock only as the proofs about stocks assume, and only if its plan is large enough.
internal fn Allocator.allocating_draws_on_a_fitting_stock(
  self,
  edit memory: Unruly,
  level: Level,
  size: Size,
) {
  claim before Stock.withdraw<Unruly>(stock) {
    stock.plan.level == level and stock.plan.block_size >= size
  }

  claim before Stock.lend<Unruly>(stock) {
    stock.plan.level != level and stock.plan.block_size >= size
  }

  _ = @allocate(edit memory, level, size)
}

// Sharing asks for its bookkeeping in the same way.
internal fn Allocator.sharing_draws_on_a_fitting_stock(
  self,
  edit memory: Unruly,
  level: Level,
  take block: Block,
) {
  claim before Stock.withdraw<Unruly>(stock) {
    stock.plan.level == level and stock.plan.block_size >= bookkeeping_size(@top_level)
  }

  claim before Stock.lend<Unruly>(stock) {
    stock.plan.level != level and stock.plan.block_size >= bookkeeping_size(@top_level)
  }

  _ = @share(edit memory, level, block)
}

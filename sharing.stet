// Lets several holders read one block, which is freed when the last of them has finished with it.
part of nestalloc

// The right to read a shared block's bytes. It can't be copied, so it can't be released twice.
pub unique type Share {
  pub readonly address: Address,
  pub readonly size: u32,
  // The address of the block that counts the shares, for a trace or a test.
  pub readonly bookkeeping: Address,
}

fn Share.books(self) -> Bookkeeping { Bookkeeping { address: @bookkeeping } }

// The bytes of a shared block, which can only be read.
pub fn shared_bytes(ram: Ram, share: Share) -> [u8] {
  ram.bytes[share.address..share.address + share.size]
}

// The size of the block that `share` requests, so that a stock can be planned for it.
pub fn bookkeeping_size(top_level: Level) -> u32 { bookkeeping.size_for(top_level) }

pub type ShareResult = shared(Share) | refused(Block)

// Turns a block into its first share. It's refused if `allocate` would have refused a block of
// `bookkeeping_size`.
pub fn Allocator.share(
  self,
  edit memory: any Memory,
  level: Level,
  take block: Block,
) -> ShareResult {
  call = @enter(edit memory, level)
  found = @find_block(edit memory, call, bookkeeping_size(@top_level))
  if found is some(address) {
    books = Bookkeeping { address }
    memory.store(books.block_word(), block.address)
    books.tally(@top_level).start(edit memory)
    roster_of(@top_level).add(edit memory, level, books.member())
  }

  @leave(edit memory, call)
  address = found else return :refused(block)
  :shared(Share { address: block.address, size: block.size, bookkeeping: address })
}

// Makes another share of the same block, which takes no memory. It panics if the block would have
// more than 2^30 shares at once, counting any that were dropped without a release.
pub fn Allocator.add_share(self, edit memory: any Memory, level: Level, share: Share) -> Share {
  call = @enter(edit memory, level)
  if not share.books().tally(@top_level).add(edit memory, level) {
    panic("a block has too many shares")
  }

  @leave(edit memory, call)
  Share { address: share.address, size: share.size, bookkeeping: share.bookkeeping }
}

// Gives up a share, which always succeeds. The last release frees the block and its bookkeeping.
pub fn Allocator.release(self, edit memory: any Memory, level: Level, take share: Share) {
  call = @enter(edit memory, level)
  if share.books().tally(@top_level).release(edit memory, level) {
    @dispose_of_block(edit memory, call, share.address, share.size)
    @dispose_of_bookkeeping(edit memory, call, share.books())
  }

  @leave(edit memory, call)
}

pub type TakeBackResult = taken(Block) | refused(Share)

// Turns the only share that's left into an ordinary block, and frees its bookkeeping. It's refused
// while another share is held, and may be if another's release overlaps this call.
pub fn Allocator.take_back(
  self,
  edit memory: any Memory,
  level: Level,
  take share: Share,
) -> TakeBackResult {
  call = @enter(edit memory, level)
  is_only = share.books().tally(@top_level).is_only_share(edit memory, level)
  if is_only { @dispose_of_bookkeeping(edit memory, call, share.books()) }
  @leave(edit memory, call)
  if is_only { :taken(Block { address: share.address, size: share.size }) } else { :refused(share) }
}

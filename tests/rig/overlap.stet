// Checks that blocks never overlap, that none is lost, and that the allocator never touches one
// that's held or has a share held.
part of rig

fn hold(edit cpu: Processor<Rig>, take block: Block) {
  verify(block.address % 8 == 0, "a block isn't aligned")
  verify(not cpu.firmware.is_taken(block.address, max(block.size, 1)), "two blocks overlap")
  bytes_of(edit cpu.ram, block).fill(0xff)
  cpu.firmware.held.push(take block)
}

fn Rig.check_not_held(self, step: Step, area: Area) {
  is_touched = area == :heap and @is_held(step.address(), word_size)
  verify(not is_touched, "the allocator touched a held block")
}

// A free that was lost would leave a block that nobody holds.
fn Rig.check_none_lost(self, census: Census) {
  verify(census.held == @held.map(block => block.address).sorted(), "a block was lost")
}

// Whether any of these bytes are in a block that's held, whole or by a share.
fn Rig.is_held(self, address: Address, size: u32) -> Bool {
  @held.any(block => overlaps(address, size, block.address, block.size))
    or @accounts.any(account => overlaps(address, size, account.address, account.size))
}

// The same, or in the bookkeeping of such a block.
fn Rig.is_taken(self, address: Address, size: u32) -> Bool {
  @is_held(address, size) or @accounts.any(account => {
    start = account.bookkeeping else return false
    overlaps(address, size, start, @bookkeeping_size) and not @may_be_taken_back(account)
  })
}

// A call that takes a block back frees the bookkeeping before it returns.
fn Rig.may_be_taken_back(self, account: Account) -> Bool {
  account.shares == 1
    and @calls.any(
      call => call.request.sharing == :take_back and call.request.bookkeeping == account.bookkeeping
    )
}

fn overlaps(address: Address, size: u32, block: Address, block_size: u32) -> Bool {
  address < Int(block) + max(block_size, 1) and block < address + size
}

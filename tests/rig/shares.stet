// Makes the calls on shares. It checks that the census counts them rightly, and that a block is
// taken back only by its last holder, and always if the other releases had returned.
part of rig

// A share counts from when it's returned until its release begins. The block that `share` is
// working on counts as one, and has no bookkeeping yet.
data Account { address: Address, size: u32, shares: Size = 1, bookkeeping: Address? = none }

fn share_block(edit cpu: Processor<Rig>, pick: u8) {
  if cpu.firmware.held.is_empty() { return }
  block = cpu.firmware.held.remove(Int(pick) % cpu.firmware.held.size)
  (address, size) = (block.address, block.size)
  cpu.firmware.accounts.push(Account { address, size })
  begin_call(edit cpu, Request { sharing: :share })
  outcome = cpu.share(take block)
  call = end_call(edit cpu)
  match take outcome {
    :shared(share) => {
      is_apart = not cpu.firmware.is_taken(share.bookkeeping, cpu.firmware.bookkeeping_size)
      verify(is_apart, "bookkeeping overlaps another block")
      cpu.firmware.account(address).bookkeeping = share.bookkeeping
      cpu.firmware.enrolled.push(share.bookkeeping)
      cpu.firmware.keep(take share)
    }
    :refused(kept) => {
      check_refusal(cpu, call, cpu.firmware.bookkeeping_size)
      close_account(edit cpu, address, take kept)
    }
  }
}

fn add_share(edit cpu: Processor<Rig>, pick: u8) {
  share = cpu.firmware.pick_share(pick) else return
  begin_call(edit cpu, Request { sharing: :add_share, bookkeeping: share.bookkeeping })
  added = cpu.add_share(share)
  _ = end_call(edit cpu)
  cpu.firmware.account(share.address).shares += 1
  cpu.firmware.keep(take share)
  cpu.firmware.keep(take added)
}

fn release(edit cpu: Processor<Rig>, pick: u8) {
  share = cpu.firmware.pick_share(pick) else return
  cpu.firmware.account(share.address).shares -= 1
  cpu.firmware.accounts.retain(account => account.shares > 0)
  request = Request { freeing: share.address, sharing: :release, bookkeeping: share.bookkeeping }
  begin_call(edit cpu, request)
  cpu.release(take share)
  _ = end_call(edit cpu)
}

fn take_back(edit cpu: Processor<Rig>, pick: u8) {
  share = cpu.firmware.pick_share(pick) else return
  address = share.address
  was_alone = cpu.firmware.is_alone(address)
  begin_call(edit cpu, Request { sharing: :take_back, bookkeeping: share.bookkeeping })
  outcome = cpu.take_back(take share)
  _ = end_call(edit cpu)
  match take outcome {
    :taken(block) => close_account(edit cpu, address, take block)
    :refused(kept) => {
      verify(not was_alone, "the only share couldn't be taken back")
      cpu.firmware.keep(take kept)
    }
  }
}

fn Rig.check_share_counts(self, census: Census) {
  shared =
    @accounts.map(account => SharedBlock { address: account.address, shares: account.shares })
  verify(census.shared == shared.sorted_by(block => block.address), "the shares were miscounted")
}

// Whether a block has just one share, and the releases of all the others have returned.
fn Rig.is_alone(self, address: Address) -> Bool {
  @account(address).shares == 1
    and not @calls.any(
      lower => lower.request.sharing == :release and lower.request.freeing == address
    )
}

fn Rig.account(self, address: Address) -> edit Account {
  @accounts.first_where(account => account.address == address) else panic("a share has no block")
}

fn Rig.pick_share(edit self, pick: u8) -> Share? {
  if @shares.is_empty() { none } else { @shares.remove(Int(pick) % @shares.size) }
}

fn Rig.keep(edit self, take share: Share) {
  verify(share.size == @account(share.address).size, "a share isn't the size of its block")
  @shares.push(take share)
}

fn close_account(edit cpu: Processor<Rig>, address: Address, take block: Block) {
  Account { size, shares, .. } = cpu.firmware.account(address)
  verify(shares == 1, "a block was taken back while another share was held")
  verify(block.address == address and block.size == size, "a different block was handed back")
  cpu.firmware.accounts.retain(account => account.address != address)
  hold(edit cpu, take block)
}

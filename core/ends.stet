// The two words that say which blocks a stock has, and the rule for lending one.
//
// The stock's own level writes the front. The back is written by whoever refills or borrows, one at
// a time. A loan is the hard part, since a lender of higher priority can cut in at any step and
// take blocks, and mustn't be kept from them.
//
// So a borrower first stores a *bid* for the last block. The bid is granted if the stock can spare
// that block at the instant of the store, and both sides can work that out from the two words. If
// the lender takes a block while a granted bid is open, it copies the bid's ticket into the front,
// so that the bid stays granted however low the stock gets. The borrower then reads the front, and
// closes its bid.

// Positions count up for ever, and wrap around. A stock has the blocks from `front` up to `back`.
pub data Front { position: u8, ticket: Bool }
pub data Back { position: u8, bid: Bool? = none }

pub data Ends { front: Front, back: Back, minimum: u8 }

// How many blocks the stock's own level can take.
pub fn Ends.size(self) -> u8 {
  if @is_granted() { @span() -% 1 } else { @span() }
}

// Whether the ring would stay above its minimum without its last block.
pub fn Ends.can_spare(self) -> Bool { Int(@span()) - 1 > @minimum }

pub fn Ends.is_granted(self) -> Bool {
  @back.bid is some(ticket) and (ticket == @front.ticket or @can_spare())
}

fn Ends.span(self) -> u8 { @back.position -% @front.position }

pub fn Ends.front_after_withdrawal(self) -> Front {
  ticket = if @back.bid is some(bid) and @can_spare() { bid } else { @front.ticket }
  Front { position: @front.position +% 1, ticket }
}

// The ticket differs from the front's, so that an earlier loan's can't be taken for this one's.
pub fn Ends.back_with_bid(self) -> Back { Back { ..@back, bid: not @front.ticket } }

pub fn Ends.back_after_bid(self) -> Back {
  Back { position: if @is_granted() { @back.position -% 1 } else { @back.position } }
}

const ticket_bit: u32 = 1 << 8
const bid_bit: u32 = 1 << 9

pub fn Front.word(self) -> u32 {
  u32(@position) | if @ticket { ticket_bit } else { 0 }
}

pub fn Back.word(self) -> u32 {
  ticket = @bid else return @position
  u32(@position) | bid_bit | if ticket { ticket_bit } else { 0 }
}

pub fn front_in(word: u32) -> Front {
  Front { position: u8.wrap(word), ticket: (word & ticket_bit) != 0 }
}

pub fn back_in(word: u32) -> Back {
  bid: Bool? = if (word & bid_bit) != 0 { (word & ticket_bit) != 0 } else { none }
  Back { position: u8.wrap(word), bid }
}

pub proof fn words_read_back(front: Front, back: Back) {
  claim front_in(front.word()) == front and back_in(back.word()) == back
}

// This file is only here for its proofs.
import ./ends { Ends }

// Plays out one loan, in which the lender takes up to `early` blocks between the borrower's look
// and its bid, `middle` before the borrower reads the verdict, and `late` before it closes the bid.
pub fn play_loan(start: Ends, early: u8, middle: u8, late: u8) -> Outcome {
  require start.back.bid is none

  spec stocked = Int(start.back.position -% start.front.position)
  spec at_bid = max(stocked - early, 0)

  // A block is lent exactly when the lender stays above its minimum without it.
  claim result.is_lent == (at_bid - 1 > start.minimum)

  // The lender is never refused a block that wasn't lent, and never gets the one that was.
  claim result.withdrawn == min(Int(early) + middle + late, stocked - Int(result.is_lent))

  // Each end has moved past just the blocks that left by it.
  claim result.ends.front.position == (start.front.position + result.withdrawn) % 256
  claim result.ends.back.position == (Int(start.back.position) + 256 - Int(result.is_lent)) % 256
  claim result.withdrawn + Int(result.is_lent) + result.ends.size() == stocked
  claim result.ends.back.bid is none

  // However a loan goes, the lender can count on its minimum.
  claim result.withdrawn + result.ends.size() >= min(stocked, Int(start.minimum))

  var ends = start
  bid = ends.back_with_bid()
  first = withdraw_up_to(edit ends, early)
  ends.back = bid
  second = withdraw_up_to(edit ends, middle)
  is_lent = ends.is_granted()
  closed = ends.back_after_bid()
  third = withdraw_up_to(edit ends, late)
  ends.back = closed
  Outcome { ends, is_lent, withdrawn: first + second + third }
}

pub data Outcome { ends: Ends, is_lent: Bool, withdrawn: Int }

fn withdraw_up_to(edit ends: Ends, wanted: u8) -> Size {
  claim result == min(wanted, (old ends).size()) and ends.size() == (old ends).size() - result
  claim ends.front.position == (old ends.front.position + result) % 256
  claim ends.back == old ends.back and ends.minimum == old ends.minimum
  claim ends.is_granted() == (old ends).is_granted()
  claim if ends.back.bid is none { ends.front.ticket == old ends.front.ticket }

  for taken in 0..wanted {
    if ends.size() == 0 { return taken }
    ends.front = ends.front_after_withdrawal()
  }

  wanted
}

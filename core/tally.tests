import ./interrupting { Interrupted }

const tally = Tally { address: 8, top_level: 2 }

type Move = add | release | take_back

// The test's own account of the shares.
data Holders {
  // The level that's running.
  level: Level = 0,
  // The shares that are held, and how many of them are in the hands of calls under way.
  held: Size,
  in_use: Size = 0,
  // How many calls were told that they had the last share.
  endings: Size = 0,
  adding: Size = 0,
  releasing: Size = 0,
  // Whether an addition has been refused, which ends the run.
  is_stopped: Bool = false,
  // The most shares that there can have been, counting those that were on their way in or out.
  most: Size = 0,
}

// Memory in which a handler makes a move before each of the chosen steps.
fn contested(shares: Size, moves: [(Size, Level, Move)]) -> Interrupted<Holders> {
  var cut = Interrupted(Ram(64), Holders { held: shares })
  cut.ram.bytes.fill(0xff)
  tally.start(edit cut.ram)
  cut.ram.store(tally.word_of(1), u32(shares - 1))
  for (step, level, move) in moves { cut.land(step, cut_in(_, level, move)) }
  cut
}

// If that level is already running, or a higher one is, the move is left out.
fn cut_in(edit cut: Interrupted<Holders>, level: Level, move: Move) {
  if level > cut.state.level { play(edit cut, level, move) }
}

fn play(edit cut: Interrupted<Holders>, level: Level, move: Move) {
  if cut.state.held == cut.state.in_use or cut.state.is_stopped { return }
  interrupted = replace(edit cut.state.level, level)
  if move == :release { cut.state.held -= 1 } else { cut.state.in_use += 1 }
  match move {
    :add => {
      cut.state.adding += 1
      cut.state.most = max(cut.state.most, cut.state.held + cut.state.adding + cut.state.releasing)
      if tally.add(edit cut, level) { cut.state.held += 1 } else { cut.state.is_stopped = true }
      cut.state.adding -= 1
    }
    :release => {
      cut.state.releasing += 1
      if tally.release(edit cut, level) { cut.state.end() }
      cut.state.releasing -= 1
    }
    :take_back => if tally.is_only_share(edit cut, level) {
      cut.state.held -= 1
      cut.state.end()
    }
  }

  if move != :release { cut.state.in_use -= 1 }
  cut.state.level = interrupted
}

fn Holders.end(edit self) {
  if @held > 0 {
    panic("a call was told that it had the last share, while another was held")
  }

  @endings += 1
}

test "one call gets the last share, once no other is held, wherever two handlers cut in" {
  (shares, own_move) = (each(1..=3), each(Move.all))
  (first_level, first_move) = (each(1, 2), each(Move.all))
  (second_level, second_move) = (each(1, 2), each(Move.all))
  for first in 0..9 {
    for second in first..18 {
      var cut =
        contested(shares, [(first, first_level, first_move), (second, second_level, second_move)])
      play(edit cut, 0, own_move)
      Holders { endings, held, .. } = cut.state
      expect endings == Int(held == 0)
      expect held == 0 or tally.shares(cut.ram) == held
    }
  }
}

test "a share is the only one when the others have been released, at any levels" {
  var cut = contested(3, [])
  for _ in 0..2 {
    expect not tally.is_only_share(edit cut.ram, each(0..=2))
    expect not tally.release(edit cut.ram, each(0..=2))
  }

  expect tally.is_only_share(edit cut.ram, each(0..=2))
}

test "the sum is right when one level has added, and another released, over 2^32 shares" {
  var ram = Ram(64)
  tally.start(edit ram)
  ram.store(tally.word_of(1), u32.max_value())
  ram.store(tally.word_of(2), 1)
  for _ in 0..2 { expect tally.add(edit ram, 1) }
  expect tally.shares(ram) == 3
  expect not tally.release(edit ram, 2) and not tally.release(edit ram, 2)
  expect tally.release(edit ram, 2)
}

test "an addition is refused only past the limit, and always, wherever two handlers cut in" {
  shares = max_shares - each(0..4)
  (first_level, first_move) = (each(1, 2), each(Move.all))
  (second_level, second_move) = (each(1, 2), each(Move.all))
  for first in 0..10 {
    for second in first..20 {
      var cut =
        contested(shares, [(first, first_level, first_move), (second, second_level, second_move)])
      play(edit cut, 0, :add)
      Holders { is_stopped, most, held, .. } = cut.state
      expect if is_stopped { most > max_shares } else { held <= max_shares }
    }
  }
}

const tally = Tally { address: 8, top_level: 2 }

type Move = add | release | take_back

// Memory in which a handler makes a move before each of the chosen steps. If that level is already
// running, or a higher one is, the move is left out.
type Contested {
  ram: Ram,
  moves: List<(Size, Level, Move)>,
  step: Size = 0,
  level: Level = 0,
  // The shares that are held, and how many of them are in the hands of calls under way.
  held: Size,
  in_use: Size = 0,
  // How many calls were told that they had the last share.
  endings: Size = 0,
  adding: Size = 0,
  releasing: Size = 0,
  // Whether an addition has been refused, which ends the run.
  is_stopped: Bool = false,
  // The most shares that there can have been, counting those that were on their way in or out.
  most: Size = 0,
}

fn Contested.new(shares: Size, moves: [(Size, Level, Move)]) -> Contested {
  var ram = Ram(64)
  ram.bytes.fill(0xff)
  tally.start(edit ram)
  ram.store(tally.word_of(1), u32(shares - 1))
  Contested { ram, moves: copy moves, held: shares }
}

fn Contested.play(edit self, level: Level, move: Move) {
  if @held == @in_use or @is_stopped { return }
  interrupted = replace(edit @level, level)
  if move == :release { @held -= 1 } else { @in_use += 1 }
  match move {
    :add => {
      @adding += 1
      @most = max(@most, @held + @adding + @releasing)
      if tally.add(edit self, level) { @held += 1 } else { @is_stopped = true }
      @adding -= 1
    }
    :release => {
      @releasing += 1
      if tally.release(edit self, level) { @end() }
      @releasing -= 1
    }
    :take_back => if tally.is_only_share(edit self, level) {
      @held -= 1
      @end()
    }
  }

  if move != :release { @in_use -= 1 }
  @level = interrupted
}

fn Contested.end(edit self) {
  if @held > 0 {
    panic("a call was told that it had the last share, while another was held")
  }

  @endings += 1
}

fn Contested.tick(edit self) {
  while @moves.first() is some((step, level, move)) and step <= @step {
    _ = @moves.remove(0)
    if level > @level { @play(level, move) }
  }

  @step += 1
}

Contested is Memory {
  fn size(self) -> u32 { @ram.size() }

  fn load(edit self, address: Address) -> u32 {
    @tick()
    @ram.load(address)
  }

  fn store(edit self, address: Address, value: u32) {
    @tick()
    @ram.store(address, value)
  }
}

test "one call gets the last share, once no other is held, wherever two handlers cut in" {
  (shares, own_move) = (each(1..=3), each(Move.all))
  (first_level, first_move) = (each(1, 2), each(Move.all))
  (second_level, second_move) = (each(1, 2), each(Move.all))
  for first in 0..9 {
    for second in first..18 {
      var memory =
        Contested(shares, [(first, first_level, first_move), (second, second_level, second_move)])
      memory.play(0, own_move)
      expect memory.endings == Int(memory.held == 0)
      expect memory.held == 0 or tally.shares(memory.ram) == memory.held
    }
  }
}

test "a share is the only one when the others have been released, at any levels" {
  var memory = Contested(3, [])
  for _ in 0..2 {
    expect not tally.is_only_share(edit memory.ram, each(0..=2))
    expect not tally.release(edit memory.ram, each(0..=2))
  }

  expect tally.is_only_share(edit memory.ram, each(0..=2))
}

test "the sum is right when one level has added, and another released, over 2^32 shares" {
  var ram = Ram(64)
  tally.start(edit ram)
  ram.store(tally.word_of(1), u32.max_value())
  ram.store(tally.word_of(2), 1)
  for _ in 0..2 { expect tally.add(edit ram, 1) }
  expect tally.shares(ram) == 3
  expect not tally.release(edit ram, 2) and not tally.release(edit ram, 2)
  expect tally.release(edit ram, 2)
}

test "an addition is refused only past the limit, and always, wherever two handlers cut in" {
  shares = max_shares - each(0..4)
  (first_level, first_move) = (each(1, 2), each(Move.all))
  (second_level, second_move) = (each(1, 2), each(Move.all))
  for first in 0..10 {
    for second in first..20 {
      var memory =
        Contested(shares, [(first, first_level, first_move), (second, second_level, second_move)])
      memory.play(0, :add)
      expect if memory.is_stopped { memory.most > max_shares } else { memory.held <= max_shares }
    }
  }
}

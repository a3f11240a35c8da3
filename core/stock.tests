import ./interrupting { Interrupted }

test "a stock of any capacity gives back its blocks in order, as its counters wrap around" {
  capacity = u8(each(1, 2, 3, 128, 129, 255))
  stock = Stock(StockPlan { level: 1, block_size: 64, capacity }, 0)
  var ram = Ram(stock.end()), added: u32 = 0, taken: u32 = 0
  stock.clear(edit ram)
  while taken < 600 {
    for _ in 0..stock.shortfall(edit ram) {
      added += 1
      stock.deposit(edit ram, added)
    }

    expect stock.blocks(ram).size == capacity
    for _ in 0..=capacity / 2 {
      taken += 1
      expect stock.withdraw(edit ram) == taken
    }
  }

  while stock.withdraw(edit ram) is not none { taken += 1 }
  expect taken == added
}

data Lender { taken: List<Address> = [] }

// The stock's own level takes a block.
fn withdraw_one(edit cut: Interrupted<Lender>, stock: Stock) {
  if stock.withdraw(edit cut.ram) is some(block) { cut.state.taken.push(block) }
}

// Fills the stock, and makes one loan while the lender takes blocks at `steps`.
fn race_a_loan(edit ram: Ram, stock: Stock, steps: [Size]) {
  while stock.withdraw(edit ram) is not none {}
  for block in 1..=3 { stock.deposit(edit ram, u32(block)) }
  var cut = Interrupted(ram, Lender {})
  for step in steps { cut.land(step, withdraw_one(_, stock)) }

  // The bid is the loan's third step.
  left_at_bid = 3 - steps.count(step => step <= 2)
  lent = stock.lend(edit cut)
  ram = cut.ram
  expect (lent is not none) == (left_at_bid - 1 > stock.plan.minimum)

  var everything = cut.state.taken + stock.blocks(ram)
  if lent is some(block) { everything.push(block) }
  expect everything == [1, 2, 3]
}

test "a loan gets no help from the ticket of an earlier one, wherever the lender cuts in" {
  stock = Stock(StockPlan { level: 1, block_size: 64, capacity: 3, minimum: u8(each(0, 1)) }, 0)
  var ram = Ram(stock.end())
  stock.clear(edit ram)

  // Taking a block just after the bid is what leaves its ticket in the front.
  for _ in 0..each(0..=2) { race_a_loan(edit ram, stock, [3]) }
  race_a_loan(edit ram, stock, [each(0..=6), each(0..=6), each(0..=6)])
}

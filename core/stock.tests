test "a stock of any capacity gives back its blocks in order, as its counters wrap around" {
  capacity = u8(each(1, 2, 3, 128, 129, 255))
  stock = Stock(StockPlan { level: 1, block_size: 64, capacity }, 0)
  var ram = Ram(stock.end()), added: u32 = 0, taken: u32 = 0
  stock.clear(edit ram)
  while taken < 600 {
    for _ in 0..stock.shortfall(edit ram) {
      added += 1
      stock.deposit(edit ram, added)
    }

    expect stock.blocks(ram).size == capacity
    for _ in 0..=capacity / 2 {
      taken += 1
      expect stock.withdraw(edit ram) == taken
    }
  }

  while stock.withdraw(edit ram) is not none { taken += 1 }
  expect taken == added
}

// Memory in which the stock's own level takes a block before each of the chosen steps.
type Raced {
  stock: Stock,
  ram: Ram,
  steps: List<Int> = [],
  step: Int = 0,
  taken: List<Address> = [],
}

fn Raced.tick(edit self) {
  for _ in 0..@steps.count(step => step == @step) {
    if @stock.withdraw(edit @ram) is some(block) { @taken.push(block) }
  }

  @step += 1
}

Raced is Memory {
  fn size(self) -> u32 { @ram.size() }

  fn load(edit self, address: Address) -> u32 {
    @tick()
    @ram.load(address)
  }

  fn store(edit self, address: Address, value: u32) {
    @tick()
    @ram.store(address, value)
  }
}

// Fills the stock, and makes one loan while the lender takes blocks at `steps`.
fn race_a_loan(edit raced: Raced, steps: List<Int>) {
  stock = raced.stock
  while stock.withdraw(edit raced.ram) is not none {}
  for block in 1..=3 { stock.deposit(edit raced.ram, u32(block)) }
  (raced.steps, raced.step, raced.taken) = (steps, 0, [])

  // The bid is the loan's third step.
  left_at_bid = 3 - steps.count(step => step <= 2)
  lent = stock.lend(edit raced)
  expect (lent is not none) == (left_at_bid - 1 > stock.plan.minimum)

  var everything = raced.taken + stock.blocks(raced.ram)
  if lent is some(block) { everything.push(block) }
  expect everything == [1, 2, 3]
}

test "a loan gets no help from the ticket of an earlier one, wherever the lender cuts in" {
  stock = Stock(StockPlan { level: 1, block_size: 64, capacity: 3, minimum: u8(each(0, 1)) }, 0)
  var raced = Raced { stock, ram: Ram(stock.end()) }
  stock.clear(edit raced.ram)

  // Taking a block just after the bid is what leaves its ticket in the front.
  for _ in 0..each(0..=2) { race_a_loan(edit raced, [3]) }
  race_a_loan(edit raced, [each(0..=6), each(0..=6), each(0..=6)])
}

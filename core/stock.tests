test "a stock of any capacity gives back its blocks in order, as its counters wrap around" {
  capacity = u8(each(1, 2, 3, 128, 129, 255))
  stock = Stock(StockPlan { level: 1, block_size: 64, capacity }, 0)
  var ram = Ram(stock.end()), added: u32 = 0, taken: u32 = 0
  stock.clear(edit ram)
  while taken < 600 {
    for _ in 0..stock.shortfall(edit ram) {
      added += 1
      stock.deposit(edit ram, added)
    }

    expect stock.blocks(ram).size == capacity
    for _ in 0..=capacity / 2 {
      taken += 1
      expect stock.withdraw(edit ram) == taken
    }
  }

  while stock.withdraw(edit ram) is not none { taken += 1 }
  expect taken == added
}

fn ordered(stock: Quantity, batch: Positive, movements: [(Int, Int)]) -> List<(Int, Int)> {
  propose(stock, batch, movements.map(((day, change)) => Movement { day, change }))
    .map(order => (order.day, Int(order.quantity)))
}

test "stock that's just enough needs no order" {
  expect ordered(100, 500, []).is_empty()
  expect ordered(100, 500, [(1, -100)]).is_empty()
  expect ordered(100, 500, [(1, -101)]) == [(1, 500)]
}

test "needs that stock would cover one at a time are combined" {
  expect propose(100, 25, [Movement { day: 1, change: -80 }, Movement { day: 1, change: -80 }])
    == [Proposal { day: 1, shortage: 60, quantity: 75 }]
}

test "what's left of a batch goes to later needs, in whatever order they're given" {
  expect ordered(0, 10, [(15, -1), (1, -4), (8, -6)]) == [(1, 10), (15, 10)]
}

test "an order counts from the day of its movement" {
  expect ordered(0, 1, [(8, -5), (8, 5)]).is_empty()
  expect ordered(0, 1, [(8, -5), (9, 5), (10, -7)]) == [(8, 5), (10, 2)]
}

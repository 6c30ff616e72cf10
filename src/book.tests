import ./samples { date }

fn spokes(number: Positive) -> Confirmed {
  Confirmed {
    number,
    part: "spoke",
    quantity: 500,
    start: date("2027-01-11"),
    due: date("2027-01-25"),
    components: [],
    causes: [],
  }
}

test "a canceled order's number isn't used again" {
  var book = Book.new()
  book.confirm(spokes(1))
  book.confirm(spokes(2))
  book.cancel(2)
  expect book.confirmed == [spokes(1)] and book.next_number == 3
}

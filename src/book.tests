import ./samples { date }

fn spokes(number: Positive) -> Confirmed {
  Confirmed {
    number,
    part: "spoke",
    quantity: 500,
    start: date("2027-01-11"),
    due: date("2027-01-25"),
    components: [],
    causes: [],
  }
}

test "a canceled order's number isn't used again" {
  var book = Book.new()
  book.confirm(spokes(1))
  book.confirm(spokes(2))
  book.cancel(2)
  expect book.confirmed == [spokes(1)] and book.next_number == 3
}

test "a new day is for one order, replaces the one before, and can be taken away" {
  var book = Book.new()
  book.confirm(spokes(1))
  book.confirm(spokes(2))
  before = copy book
  book.set_new_day(2, date("2027-02-03"))
  book.set_new_day(2, date("2027-01-20"))
  expect book.confirmed == [spokes(1), Confirmed { ..spokes(2), new_day: date("2027-01-20") }]
  book.set_new_day(2, none)
  expect book == before
}

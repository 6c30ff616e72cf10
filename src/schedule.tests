import ./basics { date_of }
import ./samples { bikes, day, today, week }

fn order_list(book: Book, now: Day) -> List<Text> {
  catalog = bikes()
  schedule = Schedule.new(catalog, book, now)
  schedule.by_date.map(id => {
    order = schedule.orders[id]
    flag = if order.is_late { " late" } else { "" }
    "{date_of(order.start)} {order.quantity} {catalog.parts[order.part].name}{flag}"
  })
}

test "needs flow down from bicycles through wheels to spokes" {
  var book = Book.new()
  expect order_list(book, today()).is_empty()
  book.set_demand("city bike", week("2027-02-01"), 10)
  expect order_list(book, today())
    == ["2027-01-11 1000 Spoke", "2027-01-25 20 Wheel", "2027-02-01 10 City bike"]
}

test "two bicycles share one order of wheels, and its stock is subtracted once" {
  var book = Book.new()
  book.set_demand("city bike", week("2027-02-01"), 1)
  expect order_list(book, today()) == ["2027-02-01 1 City bike"]
  book.set_demand("cargo bike", week("2027-02-01"), 4)
  expect order_list(book, today()).has("2027-01-25 20 Wheel")
}

test "an order is late from the day after it had to be placed" {
  var book = Book.new()
  book.set_demand("city bike", week("2027-02-01"), 10)
  expect order_list(book, day("2027-01-11"))[0] == "2027-01-11 1000 Spoke"
  expect order_list(book, day("2027-01-12"))[0] == "2027-01-11 1000 Spoke late"
  expect order_list(book, day("2031-01-01")).count(line => line.ends_with("late")) == 3
}

test "a plan that can't be worked out is refused" {
  var book = Book.new()
  book.set_demand("city bike", week("2027-02-01"), each(1 << 60, Int.max_value()))
  expect order_list(book, today()) fails Refusal { .. }

  book = Book.new()
  book.set_demand("city bike", week("0000-01-03"), 10)
  expect order_list(book, today()) fails Refusal {
    message: "an order for Wheel would fall outside the years 0 to 9999",
  }

  book = Book.new()
  book.set_demand("tandem", week("2027-02-01"), 1)
  expect order_list(book, today()) fails Refusal {
    message: "the plan still uses tandem, so it has to be in parts.csv",
  }
}

import ./samples { bikes, date, day, today, week }

const spoke = 0
const wheel = 3

fn wanting(quantity: Size, monday: Str, take book: Book = Book.new()) -> Workshop {
  book.set_demand("city bike", week(monday), quantity)
  Workshop.new(Frozen.of(bikes()), book, today())
}

fn Workshop.confirming(self, part: Size) -> Workshop {
  var book = copy @book.value
  book.confirm(@confirmation(@schedule.parts[part].orders[0]))
  Workshop.new(@catalog, book, @today())
}

fn Workshop.summary(self, part: Size) -> List<Text> {
  @schedule.orders_of(part).map(order => {
    kind = if order.status is :proposed(_) { "proposed" } else { "confirmed" }
    "{kind} {order.quantity} due {date_of(order.due)}{if order.is_late { " late" } else { "" }}"
  })
}

test "a confirmed order stays as it is when demand rises, falls or goes" {
  book = wanting(10, "2027-02-01").confirming(spoke).book.value
  expect wanting(10, "2027-02-01", book).summary(spoke) == ["confirmed 1000 due 2027-01-25"]
  expect wanting(20, "2027-02-01", book).summary(spoke)
    == ["confirmed 1000 due 2027-01-25", "proposed 500 due 2027-01-25"]
  expect wanting(each(0, 2), "2027-02-01", book).summary(spoke) == ["confirmed 1000 due 2027-01-25"]
  expect wanting(0, "2027-02-01", book).schedule.orders[0].status == :confirmed(1, none)
}

test "a confirmed build still needs its parts, and they still trace to the bicycles" {
  before = wanting(10, "2027-02-01")
  after = wanting(0, "2027-02-01", before.confirming(wheel).book.value)
  expect after.summary(spoke) == ["proposed 1000 due 2027-01-25"]
  expect origin.causes(after, after.schedule.parts[spoke].orders[0]) == before.book.demand
}

test "a late order is confirmed from today, stays flagged and isn't proposed again" {
  workshop = wanting(10, "2027-01-11")
  expect workshop.summary(spoke) == ["proposed 1000 due 2027-01-04 late"]
  expect workshop.confirming(spoke).summary(spoke) == ["confirmed 1000 due 2027-01-20 late"]
}

test "a confirmed order that's months away doesn't cover a need that's sooner" {
  book = wanting(10, "2027-06-07").confirming(spoke).book.value
  expect wanting(2, "2027-02-01", book).summary(spoke)
    == ["confirmed 1000 due 2027-05-31", "proposed 500 due 2027-01-25"]
}

test "a confirmed order is late once its due date has passed" {
  workshop = wanting(10, "2027-02-01").confirming(spoke)
  expect Workshop.new(workshop.catalog, workshop.book.value, day("2027-01-25")).summary(spoke)
    == ["confirmed 1000 due 2027-01-25"]
  expect Workshop.new(workshop.catalog, workshop.book.value, day("2027-01-26")).summary(spoke)
    == ["confirmed 1000 due 2027-01-25 late"]
}

test "a part's second confirmed order isn't needed until its first is used up" {
  var book = copy wanting(10, "2027-02-01").confirming(spoke).book.value
  var workshop = wanting(20, "2027-03-01", book)
  book = copy workshop.book.value
  book.confirm(workshop.confirmation(workshop.schedule.parts[spoke].orders[1]))
  workshop = Workshop.new(workshop.catalog, book, today())
  expect workshop.summary(spoke)
    == ["confirmed 1000 due 2027-01-25", "confirmed 1500 due 2027-02-22"]
  expect workshop.schedule.orders_of(spoke).map(order => order.status)
    == [:confirmed(1, day("2027-01-25")), :confirmed(2, day("2027-02-22"))]
}

fn Workshop.with_new_day(self, number: Int, new_day: Str) -> Workshop {
  var book = copy @book.value
  book.set_new_day(number, date(new_day))
  Workshop.new(@catalog, book, @today())
}

fn Workshop.on(self, now: Str) -> Workshop { Workshop.new(@catalog, @book.value, day(now)) }

test "a purchase is flagged if its new day is after it's needed, and nothing more is proposed" {
  workshop = wanting(10, "2027-02-01").confirming(spoke)
  expect workshop.with_new_day(1, "2027-01-25").summary(spoke) == ["confirmed 1000 due 2027-01-25"]
  expect workshop.with_new_day(1, each("2027-01-26", "9999-12-31")).summary(spoke)
    == ["confirmed 1000 due 2027-01-25 late"]
}

test "a new day that's in time clears the flag, until it has passed" {
  workshop = wanting(10, "2027-01-18").confirming(spoke)
  expect workshop.summary(spoke) == ["confirmed 1000 due 2027-01-20 late"]
  sooner = workshop.with_new_day(1, "2027-01-09")
  expect sooner.on("2027-01-11").summary(spoke) == ["confirmed 1000 due 2027-01-20"]
  expect sooner.on("2027-01-12").summary(spoke) == ["confirmed 1000 due 2027-01-20 late"]
}

test "a purchase with a new day is still late once its due date has passed" {
  book = wanting(10, "2027-02-01").confirming(spoke).book.value
  workshop = wanting(0, "2027-02-01", book).with_new_day(1, "2027-02-10")
  expect workshop.on("2027-01-25").summary(spoke) == ["confirmed 1000 due 2027-01-25"]
  expect workshop.on("2027-01-26").summary(spoke) == ["confirmed 1000 due 2027-01-25 late"]
}

test "an earlier day takes a proposal away, shrinks it or puts it off" {
  book = wanting(10, "2027-06-07").confirming(spoke).book.value
  confirmed = "confirmed 1000 due 2027-05-31"
  expect wanting(2, "2027-02-01", book).with_new_day(1, "2027-01-20").summary(spoke) == [confirmed]

  var workshop = wanting(20, "2027-02-01", wanting(0, "2027-06-07", book).book.value)
  expect workshop.summary(spoke) == [confirmed, "proposed 1500 due 2027-01-25"]
  expect workshop.with_new_day(1, "2027-01-25").summary(spoke)
    == [confirmed, "proposed 500 due 2027-01-25"]

  workshop = wanting(10, "2027-02-01", wanting(10, "2027-03-01", book).book.value)
  expect workshop.summary(spoke)[1] == "proposed 1000 due 2027-01-25"
  expect workshop.with_new_day(1, "2027-01-25").summary(spoke)[1] == "proposed 500 due 2027-02-22"
}

test "of two orders, the one that now comes first is needed first, and neither moves in the list" {
  book = wanting(10, "2027-02-01").confirming(spoke).book.value
  var workshop = wanting(20, "2027-02-01", book)
  var both = copy book
  both.confirm(workshop.confirmation(workshop.schedule.parts[spoke].orders[1]))
  both.set_demand("city bike", week("2027-02-01"), 5)
  workshop = wanting(15, "2027-03-01", both).with_new_day(1, "2027-02-15")
  expect workshop.schedule.by_date[..2].map(id => workshop.schedule.orders[id].status)
    == [:confirmed(1, day("2027-02-22")), :confirmed(2, day("2027-01-25"))]
  expect not workshop.schedule.orders.any(order => order.is_late)
}

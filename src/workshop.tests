import ./book { Week }
import ./model { Item, Job, Model, Use, Wish }
import ./samples { bikes, day, today, week }

const spoke = 0
const wheel = 3

fn wanting(quantity: Size, monday: Str, take book: Book = Book.new()) -> Workshop {
  book.set_demand("city bike", week(monday), quantity)
  Workshop.new(Frozen.of(bikes()), book, today())
}

fn Workshop.confirming(self, part: Size) -> Workshop {
  var book = copy @book.value
  book.confirm(@confirmation(@schedule.parts[part].orders[0]))
  Workshop.new(@catalog, book, @today())
}

fn Workshop.summary(self, part: Size) -> List<Text> {
  @schedule.orders_of(part).map(order => {
    kind = if order.status is :proposed(_) { "proposed" } else { "confirmed" }
    "{kind} {order.quantity} due {date_of(order.due)}{if order.is_late { " late" } else { "" }}"
  })
}

test "a confirmed order stays as it is when demand rises, falls or goes" {
  book = wanting(10, "2027-02-01").confirming(spoke).book.value
  expect wanting(10, "2027-02-01", book).summary(spoke) == ["confirmed 1000 due 2027-01-25"]
  expect wanting(20, "2027-02-01", book).summary(spoke)
    == ["confirmed 1000 due 2027-01-25", "proposed 500 due 2027-01-25"]
  expect wanting(each(0, 2), "2027-02-01", book).summary(spoke) == ["confirmed 1000 due 2027-01-25"]
  expect wanting(0, "2027-02-01", book).schedule.orders[0].status == :confirmed(1, none)
}

test "a confirmed build still needs its parts, and they still trace to the bicycles" {
  before = wanting(10, "2027-02-01")
  after = wanting(0, "2027-02-01", before.confirming(wheel).book.value)
  expect after.summary(spoke) == ["proposed 1000 due 2027-01-25"]
  expect origin.causes(after, after.schedule.parts[spoke].orders[0]) == before.book.demand
}

test "a late order is confirmed from today, stays flagged and isn't proposed again" {
  workshop = wanting(10, "2027-01-11")
  expect workshop.summary(spoke) == ["proposed 1000 due 2027-01-04 late"]
  expect workshop.confirming(spoke).summary(spoke) == ["confirmed 1000 due 2027-01-20 late"]
}

test "a confirmed order that's months away doesn't cover a need that's sooner" {
  book = wanting(10, "2027-06-07").confirming(spoke).book.value
  expect wanting(2, "2027-02-01", book).summary(spoke)
    == ["confirmed 1000 due 2027-05-31", "proposed 500 due 2027-01-25"]
}

test "a confirmed order is late once its due date has passed" {
  workshop = wanting(10, "2027-02-01").confirming(spoke)
  expect Workshop.new(workshop.catalog, workshop.book.value, day("2027-01-25")).summary(spoke)
    == ["confirmed 1000 due 2027-01-25"]
  expect Workshop.new(workshop.catalog, workshop.book.value, day("2027-01-26")).summary(spoke)
    == ["confirmed 1000 due 2027-01-25 late"]
}

test "a part's second confirmed order isn't needed until its first is used up" {
  var book = copy wanting(10, "2027-02-01").confirming(spoke).book.value
  var workshop = wanting(20, "2027-03-01", book)
  book = copy workshop.book.value
  book.confirm(workshop.confirmation(workshop.schedule.parts[spoke].orders[1]))
  workshop = Workshop.new(workshop.catalog, book, today())
  expect workshop.summary(spoke)
    == ["confirmed 1000 due 2027-01-25", "confirmed 1500 due 2027-02-22"]
  expect workshop.schedule.orders_of(spoke).map(order => order.status)
    == [:confirmed(1, day("2027-01-25")), :confirmed(2, day("2027-02-22"))]
}

// The rest of this file tries small random workshops.

const part_count = 4

type Few = Size where it <= 3
type Days = Size where it <= 15
type Amount = Size where it <= 9
type PartDraw { stock: Amount, batch: Few, lead: Days, rank: Few }
type Step = want(part: Few, week: Few, quantity: Amount) | confirm(u8) | cancel(u8) | wait(Days)
type Steps = List<Step> where it.size <= 16

// A part may only use parts of a higher rank, which rules out cycles.
fn model_of(parts: [PartDraw; part_count], counts: [[Few; part_count]; part_count]) -> Model {
  items = parts.map(part => Item { stock: part.stock, batch: 1 + 2 * part.batch, lead: part.lead })
  var uses = List<Use>()
  for assembly in 0..part_count {
    for part in 0..part_count {
      quantity = counts[assembly][part]
      if quantity > 0 and (parts[assembly].rank, assembly) < (parts[part].rank, part) {
        uses.push(Use { assembly, part, quantity })
      }
    }
  }

  Model { items, uses, today: today() }
}

fn catalog_of(model: Model) -> Catalog {
  var parts = "part,stock,batch,lead_days\n", assemblies = "assembly,part,quantity\n"
  for at, item in model.items { parts.add("{at},{item.stock},{item.batch},{item.lead}\n") }
  for use in model.uses { assemblies.add("{use.assembly},{use.part},{use.quantity}\n") }
  Catalog.parse(parts, assemblies)
}

fn Workshop.proposed(self) -> List<OrderId> {
  @schedule.by_date.filter(id => @schedule.orders[id].status is :proposed(_))
}

fn Workshop.proposed_units(self) -> List<Int> {
  var units = List.filled(part_count, 0)
  for id in @proposed() {
    units[@schedule.orders[id].part] += @schedule.orders[id].quantity
  }

  units
}

fn Workshop.job(self, id: OrderId) -> Job {
  order = @schedule.orders[id]
  causes = origin.causes(self, id).map(demand => Wish {
    part: Size(demand.part.to_int() else panic("the names are numbers")),
    day: demand.week.day_number(),
    quantity: demand.quantity,
  })

  Job {
    part: order.part,
    start: order.start,
    due: order.due,
    quantity: order.quantity,
    causes: Set.of(causes),
  }
}

fn take_step(step: Step, edit workshop: Workshop, edit model: Model) {
  var book = copy workshop.book.value
  match step {
    :want(part, weeks, quantity) => {
      monday = day("2027-01-11") + 7 * weeks
      book.set_demand("{part}", Week(date_of(monday)), quantity)
      model.wishes.retain(wish => (wish.part, wish.day) != (part, monday))
      if quantity > 0 { model.wishes.push(Wish { part, day: monday, quantity }) }
    }
    :confirm(choice) => {
      proposed = workshop.proposed()
      if proposed.is_empty() { return }
      id = proposed[choice % proposed.size]
      book.confirm(workshop.confirmation(id))
      job = workshop.job(id)
      start = max(job.start, model.today)
      model.confirmed.push(Job { ..job, start, due: start + model.items[job.part].lead })
    }
    :cancel(choice) => {
      if model.confirmed.is_empty() { return }
      at = choice % model.confirmed.size
      book.cancel(book.confirmed[at].number)
      _ = model.confirmed.remove(at)
    }
    :wait(days) => model.today += days
  }

  workshop = Workshop.new(workshop.catalog, book, model.today)
}

fn expect_agreement(workshop: Workshop, model: Model) {
  for part in 0..part_count {
    ids = workshop.schedule.parts[part].orders
    expect ids.map(id => workshop.job(id)) == model.coming(part) + model.proposals(part)
    expect ids.all(id => not workshop.job(id).causes.is_empty())
    for at, job in model.coming(part) {
      order = workshop.schedule.orders[ids[at]]
      needed_on = model.runs_out(part, at)
      expect order.status is :confirmed(_, found) and found.map(day => Int(day)) == needed_on
      expect order.is_late == (job.due < model.today or (needed_on is some(day) and day < job.due))
    }
  }

  for id in workshop.proposed() {
    order = workshop.schedule.orders[id]
    expect order.is_late == (order.start < model.today)
  }
}

// A part can only run out if one of its orders carries a flag.
fn expect_no_surprise(workshop: Workshop, model: Model) {
  for part in 0..part_count {
    orders = workshop.schedule.orders_of(part)
    if orders.any(order => order.is_late) { continue }
    needs = model.needs(part)
    for day in needs.map(need => need.due) {
      arrived = orders.filter(order => order.due <= day).sum(order => Int(order.quantity))
      used = needs.filter(need => need.due <= day).sum(need => need.quantity)
      expect model.items[part].stock + arrived >= used
    }
  }
}

test "the orders, their flags and their causes agree with a plain model" (
  parts: [PartDraw; part_count],
  counts: [[Few; part_count]; part_count],
  steps: Steps,
) {
  var model = model_of(parts, counts)
  var workshop = Workshop.new(Frozen.of(catalog_of(model)), Book.new(), model.today)
  for step in steps {
    take_step(step, edit workshop, edit model)
    expect_agreement(workshop, model)
    expect_no_surprise(workshop, model)
  }

  // Confirming takes exactly that much off the proposals. It may split another late one, as the
  // needs of a late build move up to today, so this counts units and not orders.
  while workshop.proposed().first() is some(id) {
    order = copy workshop.schedule.orders[id]
    var expected = workshop.proposed_units()
    expected[order.part] -= order.quantity
    take_step(:confirm(0), edit workshop, edit model)
    expect workshop.proposed_units() == expected
  }
}

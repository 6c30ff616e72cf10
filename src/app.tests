// Does the same random things to the program and to a plain model, in small random workshops.
import system { FakeDisk }
import ./basics { date_of, day_text }
import ./book { Demand }
import ./catalog { PartId }
import ./foot { Foot }
import ./model { Item, Job, Model, Use, Wish, total_by }
import ./origin
import ./outlook_model { Answer, PlainOutlook }
import ./samples { day, today }
import ./stage { Stage }

with Fs, Disk, FileInfo, FileControl = FakeDisk.new()

// The model knows a part by its place in this list.
const names: List<Text> = ["A", "B", "C", "D"]
const part_count = 4

type Few = Size where it <= 3
type Days = Size where it <= 15
type Delay = Size where it <= 40
type Amount = Size where it <= 9
type PartDraw { stock: Amount, batch: Few, lead: Days, rank: Few }

// The parts sheet starts at `first_row` and wraps around, so its order needn't be the model's.
type Sheets {
  parts: [PartDraw; part_count],
  counts: [[Few; part_count]; part_count],
  first_row: Few,
  left_out: Few?,
}

type SheetEdit =
  | nothing
  | stock(part: Few, Amount)
  | terms(part: Few, batch: Few, lead: Days)
  | rank(part: Few, Few)
  | usage(assembly: Few, part: Few, Few)
  | first_row(Few)
  | leave_out(Few?)

fn Sheets.apply(edit self, change: SheetEdit) {
  match change {
    :nothing => {}
    :stock(part, stock) => @parts[part].stock = stock
    :terms(part, batch, lead) => @parts[part] = PartDraw { ..@parts[part], batch, lead }
    :rank(part, rank) => @parts[part].rank = rank
    :usage(assembly, part, quantity) => @counts[assembly][part] = quantity
    :first_row(row) => @first_row = row
    :leave_out(part) => @left_out = part
  }
}

// The parts that are in the sheet, in its order.
fn Sheets.rows(self) -> List<Size> {
  List
    .filled_by(part_count, row => Size((@first_row + row) % part_count))
    .filter(part => part != @left_out)
}

// A u8 chooses among the orders, or the demand, that there are by then.
type Step =
  | want(part: Few, week: Few, quantity: Amount)
  | confirm(u8)
  | cancel(u8)
  | receive(u8)
  | new_day(u8, days_from_yesterday: Delay?)
  | deliver(u8)
  | count(part: Few, quantity: Amount)
  | wait(Days)
  | undo
  | load(SheetEdit, by_restarting: Bool, agrees: Bool)

// A part may only use parts of a higher rank, which rules out cycles.
fn model_of(sheets: Sheets) -> Model {
  parts = sheets.parts
  items = List.filled_by(part_count, at => Item {
    stock: parts[at].stock,
    in_sheet: parts[at].stock,
    batch: 1 + 2 * parts[at].batch,
    lead: parts[at].lead,
  })

  var uses = List<Use>()
  for assembly in sheets.rows() {
    for part in sheets.rows() {
      quantity = sheets.counts[assembly][part]
      if quantity > 0 and (parts[assembly].rank, assembly) < (parts[part].rank, part) {
        uses.push(Use { assembly, part, quantity })
      }
    }
  }

  Model { items, rows: sheets.rows(), uses, today: today() }
}

fn write_sheets(sheets: Sheets) {
  model = model_of(sheets)
  var parts = "part,stock,batch,lead_days\n", assemblies = "assembly,part,quantity\n"
  for part in model.rows {
    item = model.items[part]
    parts.add("{names[part]},{item.stock},{item.batch},{item.lead}\n")
  }

  for use in model.uses {
    assemblies.add("{names[use.assembly]},{names[use.part]},{use.quantity}\n")
  }

  Fs.files["shop/parts.csv"] = parts.into_bytes()
  Fs.files["shop/assemblies.csv"] = assemblies.into_bytes()
}

fn part_named(name: Str) -> Size {
  names.find(name.upper_ascii()) else panic("it has no such part")
}

fn wish_of(demand: Demand) -> Wish {
  Wish { part: part_named(demand.part), day: demand.week.day_number(), quantity: demand.quantity }
}

fn App.id_of(self, part: Size) -> PartId {
  @workshop.catalog.find(names[part].lower_ascii()) else panic("the part is in the sheet")
}

fn App.job(self, id: OrderId) -> Job {
  order = @workshop.schedule.orders[id]
  job = Job {
    part: part_named(@workshop.catalog.parts[order.part].name),
    start: order.start,
    due: order.due,
    quantity: order.quantity,
    causes: Set.of(origin.causes(@workshop, id).map(wish_of)),
  }

  :confirmed(number, _) = order.status else return job
  saved = @workshop.book.order(number)
  uses = saved.components.map(each => Use {
    assembly: job.part,
    part: part_named(each.part),
    quantity: each.quantity,
  })

  Job {
    ..job,
    number: Int(number),
    uses,
    new_day: saved.new_day.map(date => Int(date.day_number())),
  }
}

// The lines under the trace's first heading.
fn App.causes_in_trace(self, id: OrderId) -> List<Text> {
  lines = Explanation.new(@workshop, id).lines[1..]
  end = lines.find_where(line => line.depth == 0) else panic("another heading follows")
  lines[..end].map(line => line.text)
}

fn App.confirmed_as_placed(self) -> List<Job> {
  jobs = @workshop.schedule.by_date.map(id => Job { ..@job(id), new_day: none })
  jobs.filter(job => job.number is not none)
}

fn App.proposed(self) -> List<OrderId> {
  @workshop.schedule.by_date.filter(id => @workshop.schedule.orders[id].status is :proposed(_))
}

fn App.proposed_units(self) -> List<Int> {
  var units = List.filled(part_count, 0)
  for id in @proposed() { units[@job(id).part] += @job(id).quantity }
  units
}

fn App.select_order(edit self, id: OrderId) {
  @screen = :orders
  @selection.row = @workshop.schedule.by_date.find(id) else panic("the order isn't in the list")
}

fn App.select_confirmed(edit self, job: Job) {
  @screen = :orders
  @selection.row = @workshop.schedule.row_of(job.number else panic("the job is confirmed"))
}

// Returns false if the table has no such row.
fn App.select_row(edit self, row: Row) -> Bool {
  @screen = :plan
  @cursor.row = grid.rows(@workshop).find(row) else return false
  true
}

fn App.is_done(edit self, action: fn(edit App) fails Refusal) -> Bool {
  @attempt(action)
  not @notice.is_problem
}

fn take_step(step: Step, edit sheets: Sheets, edit app: App, edit model: Model) {
  match step {
    :want(part, weeks, quantity) => if model.rows.has(part) {
      app.cursor.go_to_week_of(day("2027-01-11") + 7 * weeks)
      if app.select_row(:demand(app.id_of(part))) {
        app.set_demand(quantity)
      } else {
        // A planner gets here by typing the demand first, and adding the assembly afterward.
        week = app.cursor.week()
        app.change(book => book.set_demand(names[part].lower_ascii(), week, quantity))
      }

      model.want(part, app.cursor.monday, quantity)
    }
    :confirm(choice) => {
      proposed = app.proposed()
      if proposed.is_empty() { return }
      id = proposed[choice % proposed.size]
      model.confirm(app.job(id))
      app.select_order(id)
      app.confirm()
    }
    :cancel(choice) => if not model.confirmed.is_empty() {
      at = choice % model.confirmed.size
      app.select_confirmed(model.confirmed[at])
      app.cancel()
      model.cancel(at)
    }
    :receive(choice) => if not model.confirmed.is_empty() {
      at = choice % model.confirmed.size
      app.select_confirmed(model.confirmed[at])
      expect app.is_done(current => current.receive()) == model.receive(at)
    }
    :new_day(choice, days_from_yesterday) => if not model.confirmed.is_empty() {
      at = choice % model.confirmed.size
      new_day = days_from_yesterday.map(days => model.today - 1 + days)
      app.select_confirmed(model.confirmed[at])
      expect give_new_day(new_day, edit app) == model.give_new_day(at, new_day)
    }
    :deliver(choice) => if not model.wishes.is_empty() {
      at = choice % model.wishes.size
      app.cursor.go_to_week_of(model.wishes[at].day)
      expect app.select_row(:demand(app.id_of(model.wishes[at].part)))
      expect app.is_done(current => current.deliver()) == model.deliver(at)
    }
    :count(part, quantity) => if model.rows.has(part) {
      expect app.select_row(:orders(app.id_of(part)))
      app.enter_count("{quantity}")
      model.count(part, quantity)
    }
    :wait(days) => {
      model.today += days
      app.set_today(model.today)
    }
    :undo => expect app.is_done(current => current.undo()) == model.undo()
    :load(change, by_restarting, agrees) => {
      sheets.apply(change)
      write_sheets(sheets)
      if by_restarting {
        restart(model_of(sheets), agrees, edit app, edit model)
      } else {
        press_load(model_of(sheets), agrees, edit app, edit model)
      }
    }
  }
}

// Returns whether it was done. Either way, no confirmed order has changed or passed another in the
// list, and the same one is selected.
fn give_new_day(new_day: Int?, edit app: App) -> Bool {
  before = app.confirmed_as_placed()
  number = app.selected_confirmed().number
  is_given = app.is_done(current => {
    current.open_new_day_dialog()
    if new_day is some(day) { current.set_dialog_text("{date_of(day)}") }
    current.enter_new_day()
  })

  expect app.confirmed_as_placed() == before and app.selected_confirmed().number == number
  is_given
}

fn App.question(self) -> Question? {
  if @cover is :question(question) { question } else { none }
}

fn listed(question: Question?) -> List<(Size, Int, Int?)> {
  asked = question else return []
  expect not asked.at_risk.is_empty()
  asked.at_risk.map(part => {
    (part_named(part.key), Int(part.on_hand), part.new_figure.map(figure => Int(figure)))
  })
}

fn press_load(sheets: Model, agrees: Bool, edit app: App, edit model: Model) {
  saved = copy Fs.files.get("shop/plan.json")
  expect app.is_done(current => current.reload()) == model.can_load(sheets)
  if not model.can_load(sheets) {
    expect app.question() is none
    return
  }

  expect listed(app.question()) == model.at_risk(sheets)
  if app.question() is not none {
    expect Fs.files.get("shop/plan.json") == saved
    if not agrees { return app.decline() }
    app.accept()
  }

  expect app.question() is none
  model.load(sheets)
}

// If the start is refused or declined, the test goes on with the program that it had.
fn restart(sheets: Model, agrees: Bool, edit app: App, edit model: Model) {
  saved = copy Fs.files.get("shop/plan.json")
  var stage = Stage.open("shop", model.today) catch _ {
    expect not model.can_load(sheets)
    return
  }

  expect model.can_load(sheets)
  if stage is :asking(start) {
    expect listed(start.question) == model.at_risk(sheets)
    expect Fs.files.get("shop/plan.json") == saved
    if not agrees { return }
    stage = start.accept()
  } else {
    expect model.at_risk(sheets).is_empty()
  }

  app = running(stage)
  model.load(sheets)
}

fn running(take stage: Stage) -> App {
  :running(app) = stage else panic("the start is still asking")
  app
}

fn expect_agreement(app: App, model: Model, part: Size) {
  schedule = app.workshop.schedule
  plan = schedule.parts[app.id_of(part)]
  expect plan.stock == model.items[part].stock
  jobs = plan.orders.map(id => app.job(id))
  expect jobs == model.coming(part) + model.proposals(part)
  expect jobs.all(job => not job.causes.is_empty())

  for at, id in plan.orders {
    order = schedule.orders[id]
    expect order.is_late == model.is_late(jobs[at])
    expect app.causes_in_trace(id) == expected_causes(model, jobs[at])
    if order.status is :confirmed(_, needed_on) {
      expect needed_on.map(day => Int(day)) == model.needed_on(jobs[at])
    }
  }
}

// A figure that isn't the one in the table any more is followed by the one that is.
fn expected_causes(model: Model, job: Job) -> List<Text> {
  job.causes.keys().sorted_by(wish => (wish.day, wish.part)).map(wish => {
    now = model.wanted(wish.part, wish.day)
    note = if now == wish.quantity { "" } else { " (now {now})" }
    name = if model.rows.has(wish.part) { names[wish.part] } else { names[wish.part].lower_ascii() }
    "{wish.quantity} {name} for the week of {day_text(wish.day)}{note}"
  })
}

fn expected_export(model: Model) -> Text {
  var text = "\u{feff}order_on,action,quantity,part,due,status,late\r\n"
  for job in model.order_list() {
    action = if model.is_build(job) { "build" } else { "buy" }
    status = if job.number is some(number) { "confirmed {number}" } else { "proposed" }
    late = if model.is_late(job) { "yes" } else { "no" }
    text.add("{date_of(job.start)},{action},{job.quantity},{names[job.part]},")
    text.add("{date_of(job.due)},{status},{late}\r\n")
  }

  text
}

// A part can only run out if one of its orders carries a flag.
fn expect_no_surprise(app: App, model: Model, part: Size) {
  orders = app.workshop.schedule.orders_of(app.id_of(part))
  if orders.any(order => order.is_late) { return }
  needs = model.needs(part)
  jobs = app.workshop.schedule.parts[app.id_of(part)].orders.map(id => app.job(id))
  for day in needs.map(need => need.due) {
    arrived = jobs.filter(job => model.arrives(job) <= day).sum(job => job.quantity)
    expect model.items[part].stock + arrived >= total_by(day, needs)
  }
}

fn expect_same_outlook(app: App, plain: PlainOutlook) {
  listed = app.workshop.schedule.by_date
  for row, id in listed {
    forecast = app.workshop.outlook.orders[id]
    expect forecast.begin == plain.list[row].begin and forecast.expected == plain.expected(row)
    expect forecast.waits_for == plain.list[row].waits_for.map(other => listed[other])
  }

  expect app.workshop.outlook.demand.map(forecast => app.workshop.outlook.to_chase(forecast))
    == plain.answers().map(answer => answer.to_chase.map(row => listed[row]))
}

fn expected_outlook_export(plain: PlainOutlook) -> Text {
  var text = "\u{feff}week,quantity,part,on_time,ready,days_late\r\n"
  for Answer { wish, on_time, ready, .. } in plain.answers() {
    text.add("{date_of(wish.day)},{wish.quantity},{names[wish.part]},{on_time},")
    text.add(
      if ready is some(day) {
        "{date_of(day)},{max(day - wish.day, 0)}\r\n"
      } else {
        "in stock,0\r\n"
      }
    )
  }

  text
}

// Does all that the outlook expects, each thing on its day, and never runs out of the part.
fn expect_outlook_can_be_kept(app: App, model: Model, part: Size) {
  outlook = app.workshop.outlook
  var changes = List<(Int, Int)>()
  for id, order in app.workshop.schedule.orders {
    job = app.job(id)
    if job.part == part { changes.push((outlook.orders[id].expected, job.quantity)) }
    for use in if order.status is :proposed(_) { model.uses } else { job.uses } {
      if (use.assembly, use.part) == (job.part, part) {
        changes.push((outlook.orders[id].begin, -use.quantity * job.quantity))
      }
    }
  }

  for forecast in outlook.demand.filter(forecast => forecast.part == app.id_of(part)) {
    ready = forecast.completed_by?.expected else Int.min_value()
    changes.push((min(ready, forecast.monday), -forecast.on_time))
    changes.push((ready, forecast.on_time - forecast.quantity))
  }

  var stock = model.items[part].stock
  for (_, change) in changes.sorted_by(((day, change)) => (day, -change)) {
    stock += change
    expect stock >= 0
  }
}

// The program as it would be after this change, which isn't saved.
fn App.supposing(self, edit_book: fn(edit Book)) -> App {
  var book = copy @workshop.book.value
  edit_book(edit book)
  App { ..self, workshop: Workshop.new(@workshop.catalog, book, @workshop.today()) }
}

fn App.proposals(self) -> List<Job> { @proposed().map(id => @job(id)) }

// New days never add to what's proposed, and later ones make no difference to it.
fn expect_no_more_for_new_days(app: App) {
  promised = app.workshop.book.confirmed.filter(order => order.new_day is not none)
  if promised.is_empty() { return }
  without = app.supposing(book => for order in promised { book.set_new_day(order.number, none) })
  for part, units in app.proposed_units() { expect units <= without.proposed_units()[part] }

  later = promised.filter(order => order.new_day is some(day) and day >= order.due)
  earlier_only = app.supposing(book => for order in later { book.set_new_day(order.number, none) })
  expect earlier_only.proposals() == app.proposals()
}

// The foot says that nothing needs an order just when the plan can do without it. If it says so of
// a purchase, canceling that does no harm.
fn expect_sound_advice(app: App, model: Model, plain: PlainOutlook) {
  for row, id in app.workshop.schedule.by_date {
    job = app.job(id)
    number = job.number else continue
    standing = Foot.new(app.workshop, id).standing
    if standing.starts_with("Nothing needs it now") and not model.is_build(job) {
      canceled = app.supposing(book => book.cancel(number))
      expect canceled.proposals() == app.proposals()
      expect export.outlook(canceled.workshop) == export.outlook(app.workshop)
    }

    has_no_day = job.due >= model.today and model.needed_on(job) is none
    without = Model { ..model, confirmed: model.confirmed.filter(each => each.number != number) }
    is_counted_on = plain.gives_out(row) or without.proposals(job.part) != model.proposals(job.part)
    expect standing.starts_with("Nothing needs it now") == (has_no_day and not is_counted_on)
    expect (standing == "The plan still counts on it.") == (has_no_day and is_counted_on)
  }
}

fn expect_same_plan(edit app: App, model: Model) {
  expect Set.of(app.workshop.book.demand.map(wish_of)) == Set.of(model.wishes)
  for part in model.rows {
    expect_agreement(app, model, part)
    expect_no_surprise(app, model, part)
    expect_outlook_can_be_kept(app, model, part)
  }

  expect_no_more_for_new_days(app)
  app.export()
  expect Fs.files["shop/orders.csv"] == expected_export(model)
  plain = PlainOutlook.new(model)
  expect_same_outlook(app, plain)
  expect_sound_advice(app, model, plain)
  expect Fs.files["shop/outlook.csv"] == expected_outlook_export(plain)
  expect app.workshop.schedule.orders.any(order => order.is_late)
    or not app.workshop.outlook.demand.any(forecast => forecast.is_late())
}

test "the stock, the orders, their flags, their causes, the outlook and the exports agree with a plain model" (
  first_sheets: Sheets,
  steps: [Step; 60],
  calls: [(u8, Delay, Few); 15],
) {
  var sheets = first_sheets, model = model_of(first_sheets)
  write_sheets(sheets)
  var app = running(Stage.open("shop", model.today))
  for step in steps {
    take_step(step, edit sheets, edit app, edit model)
    expect_same_plan(edit app, model)
  }

  // Confirming takes exactly that much off the proposals. It may split another late one, as the
  // needs of a late build move up to today, so this counts units and not orders.
  while app.proposed().first() is some(id) {
    job = app.job(id)
    var expected = app.proposed_units()
    expected[job.part] -= job.quantity
    take_step(:confirm(0), edit sheets, edit app, edit model)
    expect app.proposed_units() == expected
  }

  // With every order confirmed, new days can overtake one another, and pass.
  for (choice, delay, days) in calls {
    take_step(:new_day(choice, delay), edit sheets, edit app, edit model)
    take_step(:wait(days), edit sheets, edit app, edit model)
    expect_same_plan(edit app, model)
  }
}

// An order is confirmed for some demand, which then moves, and so may the order's day.
type Upset {
  part: Few,
  quantity: Amount,
  week: Few,
  new_week: Few,
  new_quantity: Amount,
  order: u8,
  delay: Delay?,
  change: SheetEdit,
}

test "the plan and its advice agree with the model when confirmed orders no longer fit the demand" (
  first_sheets: Sheets,
  upsets: [Upset; 8],
) {
  var sheets = first_sheets, model = model_of(first_sheets)
  write_sheets(sheets)
  var app = running(Stage.open("shop", model.today))
  for upset in upsets {
    steps: List<Step> = [
      :want(upset.part, 3 - upset.week, 9 - upset.quantity),
      :confirm(upset.order),
      :want(upset.part, 3 - upset.week, 0),
      :want(upset.part, upset.new_week, upset.new_quantity),
      :new_day(upset.order, upset.delay.map(days => Delay(40 - days))),
      :load(upset.change, false, true),
    ]

    for step in steps {
      take_step(step, edit sheets, edit app, edit model)
      expect_same_plan(edit app, model)
    }
  }
}

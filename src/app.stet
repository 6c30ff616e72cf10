// The state of the interface, and what the planner can do to it.
import time
import ./basics { Day, Positive, Quantity, Refusal, day_text, refusal }
import ./book { Book, Confirmed, gives_new_day, keeps_stock }
import ./catalog { Catalog, Part }
import ./explanation { Explanation }
import ./export
import ./files
import ./grid { Cursor, Row }
import ./loading { AtRisk, Question, has_to_ask, is_loaded }
import ./schedule { OrderId }
import ./selection { Selection }
import ./workshop { Workshop }

pub data Notice { text: Text = "", is_problem: Bool = false }

pub fn Notice.not_done(reason: Refusal) -> Notice {
  Notice { text: reason.message, is_problem: true }
}

pub type Screen = plan | orders

// What's open over the table or the order list, and has the keys until it's closed.
pub type Cover =
  | nothing
  | count_dialog(typed: Text)
  // This keeps its order's number, since the list can change under it at midnight.
  | new_day_dialog(number: Positive, typed: Text)
  | trace(Frozen<Explanation>)
  | question(Question)
  // In these two, `row` is a position in the outlook's demand.
  | outlook(row: Size)
  | chase(row: Size)

// A step that can be undone. Undoing a new day moves the selection, as entering one does.
pub data Change { book_before: Frozen<Book>, is_new_day: Bool }

pub type App {
  folder: Path,
  pub readonly workshop: Workshop,
  // The latest change is last.
  pub readonly history: List<Change> = [],
  pub readonly screen: Screen = :plan,
  pub readonly cover: Cover = :nothing,
  pub cursor: Cursor,
  // What has been typed into the cell under the cursor, and not yet entered.
  pub typed: Text = "",
  pub selection: Selection = Selection.new(),
  pub notice: Notice = Notice {},
}

pub fn App.new(take folder: Path, take workshop: Workshop) -> App {
  cursor = Cursor.new(workshop.today())
  App { folder, workshop, cursor }
}

// Goes back to what was open before.
pub fn App.close(edit self) {
  @cover = if @cover is :chase(row) { :outlook(row) } else { :nothing }
}

pub fn App.set_dialog_text(edit self, text: Str) {
  match edit @cover {
    :count_dialog(typed) | :new_day_dialog(_, typed) => typed = text
    else => panic("a dialog is open")
  }
}

pub fn App.reload(edit self) {
  // The planner hasn't agreed to anything, so no stock that they've entered is lost.
  claim identical(@workshop, old @workshop) or every key, stock in (old @workshop).book.stock {
    keeps_stock(key, stock, @workshop.book.value, @workshop.catalog.value)
  }

  claim if succeeds {
    last files.load_catalog(_) returned found and asks_or_loads(old self, self, found, [])
  }

  claim if succeeds and @cover is not :question(_) {
    last files.save_book(_, saved) returned _ and identical(saved, @workshop.book.value)
  }

  claim if succeeds and @cover is :question(_) { files.save_book never called }
  claim if fails { identical(self, old self) }

  @load(Frozen.of(files.load_catalog(@folder)), agreed: [])
}

pub fn App.accept(edit self) {
  claim if succeeds {
    old @cover is :question(shown)
      and asks_or_loads(old self, self, shown.catalog.value, shown.at_risk.value)
  }

  claim if succeeds and @cover is not :question(_) {
    last files.save_book(_, saved) returned _ and identical(saved, @workshop.book.value)
  }

  claim if fails { identical(self, old self) }

  :question(question) = copy @cover else panic("there's a question to answer")
  @load(question.catalog, agreed: question.at_risk.value)
}

pub fn App.decline(edit self) {
  claim identical(self, App { ..old self, cover: :nothing })
  claim never uses files

  @cover = :nothing
}

// Either the question is all that has changed, or the sheets are loaded at the cost that was
// agreed.
spec fn asks_or_loads(before: App, after: App, catalog: Catalog, agreed: [AtRisk]) -> Bool {
  book = before.workshop.book.value
  if after.cover is :question(question) {
    identical(after, App { ..before, cover: after.cover })
      and has_to_ask(question, book, catalog, agreed)
  } else {
    after.history.is_empty()
      and is_loaded(after.workshop, book, catalog, before.workshop.today(), agreed)
  }
}

fn App.load(edit self, catalog: Frozen<Catalog>, agreed: [AtRisk]) {
  claim if succeeds { asks_or_loads(old self, self, catalog.value, agreed) }
  claim if succeeds and @cover is not :question(_) {
    last files.save_book(_, saved) returned _ and identical(saved, @workshop.book.value)
  }

  claim if succeeds and @cover is :question(_) { files.save_book never called }
  claim if fails { identical(self, old self) }

  match loading.load(catalog, @workshop.book.value, @workshop.today(), agreed) {
    :ask(question) => @cover = :question(question)
    :loaded(workshop) => {
      @adopt(workshop)
      @cover = :nothing

      // Earlier books may hold stock from before a new count, or parts that have gone.
      @history.clear()
      @notice.text = "Loaded {catalog.parts.size.with_noun("part", "parts")} from the sheets."
    }
  }
}

pub fn App.set_today(edit self, today: Day) {
  // This happens by itself at midnight, so it mustn't touch what the planner has entered.
  claim identical(@workshop.book.value, (old @workshop).book.value)
  claim identical(@workshop.catalog.value, (old @workshop).catalog.value)
  claim if succeeds { @workshop.today() == today }

  @workshop = Workshop.new(@workshop.catalog, copy @workshop.book.value, today)
}

pub fn App.row(self) -> Row { grid.rows(@workshop)[@cursor.row] }

pub fn App.move(edit self, rows_down: Int, weeks_right: Int) {
  @cursor.move(rows_down, weeks_right, grid.rows(@workshop).size)
}

// Does what the planner asked, or else says why not.
pub fn App.attempt(edit self, action: fn(edit App) fails Refusal) {
  @notice = Notice {}
  action(edit self) catch e { @notice = Notice.not_done(e) }
}

pub fn App.type_text(edit self, text: Str) {
  _ = @demand_part()
  @typed.add(text)
}

// Sets the demand under the cursor to what was typed, if anything was.
pub fn App.enter_typed(edit self) {
  if @typed.is_empty() { return }
  @set_demand(parse_quantity(@typed))
  @typed.clear()
}

pub fn App.set_demand(edit self, quantity: Quantity) {
  claim @confirmed() == (old self).confirmed()

  part = copy @demand_part()
  week = @cursor.week()
  @change(book => book.set_demand(part.key, week, quantity))
}

pub fn App.part(self) -> read Part { @workshop.catalog.parts[@row().part()] }

fn App.demand_part(self) -> read Part {
  if @row() is :orders(_) {
    fail refusal("orders are worked out for you, so type in a demand row")
  }

  @part()
}

pub fn App.switch_screen(edit self) {
  @enter_typed()
  @screen = if @screen is :plan { :orders } else { :plan }
}

// In the table, this is the first order in the cell under the cursor.
fn App.selected_order(self) -> OrderId {
  schedule = @workshop.schedule
  if @screen is :orders {
    return @selection.order(schedule.value) else fail refusal("there are no orders")
  }

  monday = @cursor.monday
  part = @row().part()
  schedule.by_date.first_where(id => {
    schedule.orders[id].part == part and monday <= schedule.orders[id].start < monday + 7
  }) else fail refusal("there's no order in this cell")
}

pub fn App.open_trace(edit self) {
  @cover = :trace(Frozen.of(Explanation.new(@workshop, @selected_order())))
}

pub fn App.open_outlook(edit self) { @cover = :outlook(0) }

pub fn App.select_in_outlook(edit self, row: Size) {
  require @cover is :outlook(_)

  @cover = :outlook(row)
}

pub fn App.open_chase(edit self, row: Size) {
  forecast = @workshop.outlook.demand.get(row) else fail refusal("there's no demand")
  if not forecast.is_late() {
    fail refusal("that demand isn't late, so there's nothing to chase")
  }

  @cover = :chase(row)
}

pub fn App.confirm(edit self) {
  claim if succeeds {
    last Workshop.confirmation(_, _) returned made
      and @confirmed() == (old self).confirmed() + [made]
  }

  proposal = @selected_order()
  place = @workshop.schedule.orders[proposal].place()
  order = @workshop.confirmation(proposal)
  @change(book => book.confirm(order))
  @notice.text = "Confirmed {@order_name(order)}, due {day_text(order.due.day_number())}."
  @selection.after_confirming(@workshop.schedule.value, order.number, from: place)
}

pub fn App.cancel(edit self) {
  claim if succeeds {
    @confirmed() == without((old self).confirmed(), (old self).selected_confirmed().number)
  }

  order = @selected_confirmed()
  @change(book => book.cancel(order.number))
  @notice.text = "Canceled {@order_name(order)}. Press u to undo."
}

pub fn App.receive(edit self) {
  claim if succeeds {
    @confirmed() == without((old self).confirmed(), (old self).selected_confirmed().number)
  }

  order = @selected_confirmed()
  catalog = copy @workshop.catalog
  @change(book => book.receive(catalog.value, order.number))
  @notice.text = "Received {@order_name(order)} into stock."
}

pub fn App.open_new_day_dialog(edit self) {
  order = @selected_confirmed()
  if not order.components.is_empty() {
    fail refusal("that order is a build, and only a purchase can have a new day")
  }

  @cover = :new_day_dialog(order.number, "")
}

pub fn App.enter_new_day(edit self) {
  claim if succeeds {
    old @cover is :new_day_dialog(number, in_dialog)
      and last parse_new_day(typed, today) returned day
      and typed == in_dialog
      and today == @workshop.today()
      and gives_new_day((old @workshop).book.value, @workshop.book.value, number, day)
  }

  claim if fails { identical(self, old self) }

  :new_day_dialog(number, typed) = copy @cover else panic("the dialog is open")
  day = parse_new_day(typed, @workshop.today())
  @change(book => book.set_new_day(number, day), is_new_day: true)
  @cover = :nothing
  @selection.after_new_day(@workshop.schedule.value, number)
  name = @order_name(@workshop.book.order(number))
  @notice.text = if day is some(date) {
    "The new day of {name} is {day_text(date.day_number())}."
  } else {
    "There's now no new day for {name}."
  }
}

pub fn App.deliver(edit self) {
  claim @confirmed() == (old self).confirmed()

  part = copy @demand_part()
  week = @cursor.week()
  var quantity = 0
  @change(book => quantity = book.deliver(part, week))
  @notice.text = "Delivered {quantity} {part.name} from stock."
}

pub fn App.open_count_dialog(edit self) { @cover = :count_dialog("") }

pub fn App.enter_count(edit self, text: Str) {
  claim @confirmed() == (old self).confirmed()

  part = copy @part()
  quantity = parse_quantity(text)
  @change(book => book.set_stock(part, quantity))
  @cover = :nothing
  @notice.text = "The stock of {part.name} is now {quantity}."
}

spec fn App.confirmed(self) -> [Confirmed] { @workshop.book.value.confirmed }

spec fn without(orders: [Confirmed], number: Int) -> [Confirmed] {
  orders.filter(order => order.number != number)
}

fn App.selected_confirmed(self) -> Confirmed {
  :confirmed(number, _) = @workshop.schedule.orders[@selected_order()].status
    else fail refusal("that order is only proposed")
  @workshop.book.order(number)
}

fn App.order_name(self, order: Confirmed) -> Text {
  "order {order.number} for {order.quantity} {@workshop.catalog.name_of(order.part)}"
}

pub fn App.undo(edit self) {
  claim if succeeds {
    (old @history).last() is some(previous)
      and restores(previous.book_before.value, @workshop.book.value)
      and identical(@history, (old @history)[..(old @history).size - 1])
  }

  claim @workshop.book.value.next_number >= (old @workshop).book.value.next_number
  claim if succeeds {
    last files.save_book(_, saved) returned _ and identical(saved, @workshop.book.value)
  }

  claim if fails { identical(self, old self) }

  undone = copy @history.last() else fail refusal("there's nothing to undo")
  var book = copy undone.book_before.value
  book.skip_numbers_of(@workshop.book.value)
  schedule_before = copy @workshop.schedule
  @adopt(Workshop.new(@workshop.catalog, book, @workshop.today()))
  _ = @history.pop()
  if undone.is_new_day {
    @selection.after_undoing_new_day(schedule_before.value, @workshop.schedule.value)
  }

  @notice.text = "Undid the last change."
}

spec fn restores(earlier: Book, now: Book) -> Bool {
  now.confirmed == earlier.confirmed
    and now.demand == earlier.demand
    and identical(now.stock, earlier.stock)
}

pub fn App.export(edit self) {
  files.save_export(@folder, files.orders_file, export.order_list(@workshop))
  files.save_export(@folder, files.outlook_file, export.outlook(@workshop))
  count = @workshop.schedule.by_date.size.with_noun("order", "orders")
  @notice.text = "Exported {count} to {files.orders_file}. The outlook is in {files.outlook_file}."
}

fn App.change(edit self, edit_book: fn(edit Book) fails Refusal, is_new_day: Bool = false) {
  claim if succeeds {
    last files.save_book(_, saved) returned _ and identical(saved, @workshop.book.value)
  }

  claim identical(self, old self)
    or identical(@history, old @history + [Change { book_before: old @workshop.book, is_new_day }])
  claim if fails { identical(self, old self) }

  before = copy @workshop.book
  var book = copy before.value
  edit_book(edit book)

  // This isn't a step to undo, but a save that failed may have left another book on the disk.
  if book == before.value { return files.save_book(@folder, before.value) }
  @adopt(Workshop.new(@workshop.catalog, book, @workshop.today()))
  @history.push(Change { book_before: before, is_new_day })
}

// Every change to the book goes through here.
fn App.adopt(edit self, take changed: Workshop) {
  // The screen shows a change only once it's on the disk.
  claim if succeeds {
    last files.save_book(_, saved) returned _ and identical(saved, @workshop.book.value)
  }

  claim if succeeds {
    identical(@workshop, old changed) and identical(@history, old @history)
  }

  claim if fails { identical(self, old self) }

  files.save_book(@folder, changed.book.value)
  @workshop = changed

  // The table may have lost a row.
  @move(0, 0)
}

fn parse_quantity(text: Str) -> Quantity {
  if text.trim().to_int() is some(number) and number >= 0 { return number }
  fail refusal("\"{text}\" isn't a quantity, which is a whole number such as 12")
}

// Returns none if nothing was typed.
fn parse_new_day(text: Str, today: Day) -> time.Date? {
  claim succeeds
    == (text.is_blank()
      or time.Date.parse(text.trim()) is some(date) and date.day_number() >= today)
  claim if succeeds {
    result == if text.is_blank() { none } else { time.Date.parse(text.trim()) }
  }

  if text.is_blank() { return none }
  date =
    time.Date.parse(text.trim()) else fail refusal("\"{text}\" isn't a date in the form 2027-02-03")
  if date.day_number() < today {
    fail refusal("{day_text(date.day_number())} is before today")
  }

  date
}

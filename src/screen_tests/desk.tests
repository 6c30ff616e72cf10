// The helpers that the tests in this folder share. Each other file has the tests of one screen, or
// one part of it, and the helpers that only they use.
import system { FakeDisk }
import extra/term_ui as ui
import ../app { App }
import ../basics { Day, day_text }
import ../keys { delete, down, end, escape, home, left, page_down, right, up }
import ../samples { assemblies_csv, example_assemblies, example_parts, parts_csv, today }
import ../stage { Stage }
import ../view
import ../wording

with Fs, Disk, FileInfo, FileControl = FakeDisk.new()

// Starting, and the sheets

// A Session runs the view with no terminal.
pub data Desk { app: App, session: ui.Session }

// Starts on these sheets, with nothing entered.
pub fn Desk.new(
  parts: Str,
  assemblies: Str,
  on: Day = today(),
  size: (Int, Int) = (80, 24),
) -> Desk {
  write_sheets(parts, assemblies)
  _ = Fs.files.swap_remove("shop/plan.json")
  Desk { app: opened(on), session: ui.Session.new(size) }
}

// Starts on the small workshop, which has Spoke, City bike, Cargo bike and Wheel.
pub fn Desk.small(size: (Int, Int) = (80, 24)) -> Desk {
  Desk.new(parts_csv, assemblies_csv, size: size)
}

// Starts on the example workshop, after replacing each of these texts in its sheets.
pub fn Desk.example(edits: [(Str, Str)] = [], on: Day = today()) -> Desk {
  var desk = Desk.new(example_parts, example_assemblies, on)
  for (from, to) in edits { edit_sheets(from, to) }
  desk.app = opened(on)
  desk
}

// Starts the program, which mustn't have anything to ask.
pub fn opened(on: Day = today()) -> App {
  :running(app) = Stage.open("shop", on) else panic("the start asked a question")
  app
}

pub const no_assemblies = "assembly,part,quantity\n"

pub fn write_sheets(parts: Str, assemblies: Str) {
  Fs.files["shop/parts.csv"] = copy parts.bytes
  Fs.files["shop/assemblies.csv"] = copy assemblies.bytes
}

// Replaces a text wherever it is in either sheet.
pub fn edit_sheets(from: Str, to: Str) {
  sheets = ["shop/parts.csv", "shop/assemblies.csv"]
  expect sheets.any(sheet => Fs.files[sheet].contains(from))
  for sheet in sheets { Fs.files[sheet] = Fs.files[sheet].replace(from, to) }
}

// Pressing keys

// Types the keys, and returns the screen's lines with single spaces between their words.
pub fn Desk.press(edit self, keys: Str) -> List<Text> {
  @session.send_keys(keys, uses_alt: false)
  var stage = Stage.running(@app)
  frame = @session.render((edit provider) => with ui.View = edit provider { view.show(edit stage) })
  :running(app) = stage else panic("only a start asks without a plan")
  @app = app
  frame.text().lines().map(line => line.words().list().join(" "))
}

// The screen after these keys, in the small workshop.
pub fn after(keys: Str) -> List<Text> {
  var desk = Desk.small()
  desk.press(keys)
}

// Moves the cursor to the part's row of orders.
pub fn Desk.go_to(edit self, name: Str) -> List<Text> {
  _ = @press(up.repeat(@app.cursor.row))
  while @app.row() is :demand(_) or @app.part().name != name { _ = @press(down) }
  @press("")
}

// Goes to the order list from either screen, and down it to the first order that answers to this
// name, such as "50 Wheel", "50 Wheel due 5 Feb 2027" or "confirmed 2".
pub fn Desk.select(edit self, name: Str) -> List<Text> {
  if @app.screen is :plan { _ = @press("\t") }
  workshop = copy @app.workshop
  row = workshop.schedule.by_date.find_where(id => {
    order = workshop.schedule.orders[id]
    amount = "{order.quantity} {workshop.catalog.parts[order.part].name}"
    [amount, "{amount} due {day_text(order.due)}", wording.status(order)].has(name)
  })

  @press(home + down.repeat(row else panic("the list has no {name}")))
}

// Enters a stock count, from the table.
pub fn Desk.count(edit self, name: Str, quantity: Size) {
  _ = @go_to(name)
  expect @press("s{quantity}\r").has("The stock of {name} is now {quantity}.")
}

// Reading the plan

// Each part's stock by its name, in the order of the sheet.
pub fn Desk.stock(self) -> Map<Text, Int> {
  var stock = Map<Text, Int>()
  for id, part in @app.workshop.catalog.parts {
    stock[part.name] = @app.workshop.schedule.parts[id].stock
  }

  stock
}

// Exports the outlook, and returns the rows below its headings.
pub fn Desk.outlook(edit self) -> List<Text> {
  expect shows(@press("e"), "The outlook is in outlook.csv.")
  lines = Fs.files["shop/outlook.csv"].utf8_lossy().lines().map(line => copy line)
  expect lines[0] == "week,quantity,part,on_time,ready,days_late"
  lines[1..]
}

pub fn Desk.last_outlook_row(edit self) -> Text {
  @outlook().last() else panic("there's no demand")
}

// Opens the outlook, and returns what there is to chase for its last row.
pub fn Desk.to_chase(edit self) -> List<Text> {
  list = @press("o" + end)
  lines = without_borders(@press("\r")).filter(line => line.contains(", expected "))
  expect @press(escape) == list
  _ = @press(escape)
  lines
}

// Reading a screen

pub fn shows(screen: [Text], text: Str) -> Bool { screen.any(line => line.contains(text)) }

pub fn without_borders(screen: [Text]) -> List<Text> {
  screen
    .map(line => copy line.replace("│", "").replace("┃", "").trim())
    .filter(line => not line.is_empty())
}

// Text that has been wrapped still has all of its characters, in their order.
pub fn shows_whole(screen: [Text], text: Str) -> Bool {
  without_borders(screen).join("").replace(" ", "").contains(text.replace(" ", ""))
}

// The lines below the order list.
pub fn foot(screen: [Text]) -> [Text] {
  screen[
    (screen.find_where(line => line.starts_with("──")) else panic("the list has no foot")) + 1..
  ]
}

// The parts that the question lists.
pub fn listed(screen: [Text]) -> List<Text> {
  without_borders(screen)
    .filter(line => line.contains(" in stock, ") and line.ends_with("the sheet"))
}

pub const new_day_hint = "Press n to enter a new day from the supplier."
pub const not_needed = "Nothing needs it now. It stays until you cancel it."

// Plans to start from

// Asks for ten city bikes in the week of 1 February, and leaves the cursor on them.
pub const ten_bikes = right.repeat(4) + "10\r" + left

// Asks for ten city bikes next week, which is too soon for their wheels and spokes.
pub const rush_job = right + "10\r" + left

// Asks for 50 city bikes in the week of 1 February, and leaves the cursor a week later.
pub const fifty_bikes = right.repeat(4) + "50\r"

// Asks for 6, 10 and 12 city bikes in the weeks of 18 January to 1 February.
pub const three_weeks = right.repeat(2) + "6\r10\r12\r" + home

// Has three confirmed orders, for five cargo bikes in the week of 15 February.
pub fn Desk.with_cargo_confirmed() -> Desk {
  var desk = Desk.example()
  _ = desk.press(down + right.repeat(6) + "5\r\tc" + down + "c" + down + "c\t")
  expect desk.app.workshop.book.confirmed.size == 3 and desk.app.workshop.schedule.orders.size == 3
  desk
}

// Has the 1000 Spoke confirmed and selected. They're due on 27 January, two days after they're
// needed.
pub fn Desk.with_spokes_confirmed() -> Desk {
  var desk = Desk.example()
  _ = desk.press(three_weeks)
  _ = desk.select("1000 Spoke")
  expect desk.press("c").has("Confirmed order 1 for 1000 Spoke, due 27 Jan 2027.")
  expect desk.last_outlook_row() == ready_on_3_feb
  desk
}

// The outlook's last row for that plan.
pub const ready_on_3_feb = "2027-02-01,12,City bike,0,2027-02-03,2"

// Demand for both bicycles, from this week on.
pub type Rush = [(u8, u8); 4]

// Has that demand, and is on the order list.
pub fn Desk.with_rush(rush: Rush) -> Desk {
  var desk = Desk.example()
  for (city, cargo) in rush { _ = desk.press("{city}" + down + "{cargo}" + up + right) }
  _ = desk.press("\t")
  desk
}

// What random tests draw from

// Nearly every key but q, and a few whole entries.
pub const all_keys: List<Text> = [
  up,
  down,
  left,
  right,
  home,
  delete,
  escape,
  ten_bikes,
  rush_job,
  page_down,
  "n2027-02-03\r",
] + "\t\t\r\x7f059-ccrxdsuleon".char_list().map(char => "{char}")

// The width or the height of a screen.
pub type Extent = Size where it <= 100
pub type Width = Size where 60 <= it <= 120
pub type Word = Size where 1 <= it <= 90
pub type Words = List<Word> where 1 <= it.size <= 4

// A name made of words of these lengths, some of which are wider than the screen.
pub fn long_name(words: Words, letter: Str) -> Text {
  words.map(size => letter.repeat(size)).join(" ")
}

pub type Digits = Size where 1 <= it <= 18

pub fn figure_of(digits: Digits) -> Text { "123456789123456789".first_bytes(digits) }

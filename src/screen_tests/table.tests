// The production table, and the figures below it.
import system { FakeDisk }
import ../files
import ../keys { page_down, page_up, pasted, delete, down, escape, home, left, right, up }
import ../samples { day }
import ./desk {
  Desk, Digits, Width, Word, after, edit_sheets, fifty_bikes, figure_of, no_assemblies, opened,
  shows, ten_bikes, three_weeks,
}

with Fs, Disk, FileInfo, FileControl = FakeDisk.new()

// The line below the table, with single spaces between its words, and without its rule.
fn detail_line(screen: [Text]) -> Text {
  line = screen.first_where(line => line.starts_with("─")) else panic("there's no such line")
  line.replace("─", "").trim()
}

test "demand that's typed in a week becomes orders in earlier weeks" {
  expect after(ten_bikes)[..10] == [
    "Plan Orders tab switches o outlook Today is 6 Jan 2027",
    "Week of 2027-02-01 Earlier 4 Jan 11 Jan 18 Jan 25 Jan 1 Feb 8 Feb",
    "Demand",
    "City bike · · · · · 10 ·",
    "Cargo bike · · · · · · ·",
    "Orders to place (! late, ✓ confirmed)",
    "Spoke · · 1000 · · · ·",
    "City bike · · · · · 10 ·",
    "Cargo bike · · · · · · ·",
    "Wheel · · · · 20 · ·",
  ]
}

test "late orders are marked and counted, even if their week is out of view" {
  screen = after(right + "10\r")
  expect shows(screen, "2 late orders")
  expect screen.has("Spoke 1000! · · · · · ·") and screen.has("Wheel · 20! · · · · ·")
}

test "Page Down stops at the last row, and Page Up goes ten rows back" {
  var desk = Desk.example()
  expect detail_line(desk.press(down.repeat(7) + page_down)).starts_with("Cargo box: ")
  expect detail_line(desk.press(page_up)).starts_with("Cargo bike: ")
    and desk.app.row() is :orders(_)
}

test "the weeks scroll, and Home comes back to this one" {
  expect after(ten_bikes + right.repeat(60)).has("Spoke 1000 · · · · · ·")
  expect shows(after(left), "Earlier 28 Dec 4 Jan")
  expect shows(after(right.repeat(60) + home), "Week of 2027-01-04 Earlier 4 Jan")
}

test "the table stops at the ends of the calendar" {
  var desk = Desk.small()
  desk.app = opened(day(each("0000-01-01", "0000-01-05", "9999-12-31")))
  _ = desk.press(each(left, right).repeat(3) + "5\r" + home + "5\r\tc\r")
  expect files.load_book("shop") == desk.app.workshop.book.value
}

test "demand can be corrected, abandoned and cleared" {
  expect after(ten_bikes + "35\x7f" + down)[3] == "City bike · · · · · 3 ·"
  expect after(ten_bikes + "35" + escape)[3] == "City bike · · · · · 10 ·"
  expect after(ten_bikes + each(delete, "0\r")).has("Spoke · · · · · · ·")
}

test "what isn't a quantity is refused, and changes nothing" {
  var desk = Desk.small()
  typed = each("-5", "1.5", ".5", "1,000", "12x", "99999999999999999999", "4611686018427387904")
  expect shows(desk.press(ten_bikes + typed + "\r"), "Not done: ")
  expect desk.press(escape) == after(ten_bikes)
}

test "q is just a character in a cell, and what's pasted is ignored" {
  var desk = Desk.example()
  expect desk.press("5q")[3] == "City bike · 5q_ · · · · ·" and not desk.session.has_quit()
  expect shows(desk.press("\r"), `Not done: "5q" isn't a quantity`)
  expect desk.press(escape)[3] == "City bike · · · · · · ·"
  expect desk.press(pasted("12") + "\r")[3] == "City bike · · · · · · ·"
  expect desk.app.workshop.book.demand.is_empty()
}

test "orders can't be typed over" {
  expect shows(after(down.repeat(2) + "5"), "type in a demand row")
  expect after(down.repeat(2) + "5\r" + up.repeat(2)) == after("")
}

test "the columns widen so that no figure is cut short" {
  expect after("1000000000\r").has("Spoke 72000000000! · · ·")
}

test "a figure that's typed past the width of its cell begins with an ellipsis" {
  expect after("1234567")[3] == "City bike · 1234567_ · · · · ·"
  expect after("12345678")[3] == "City bike · …345678_ · · · · ·"
}

test "demand stays in view when its bicycle becomes part of something else" {
  var desk = Desk.small()
  _ = desk.press(ten_bikes)
  edit_sheets("Wheel,Spoke,36", "Wheel,Spoke,36\nCargo bike,City bike,1")
  expect desk.press("l")[3] == "City bike · · · · · 10 ·"
  expect desk.press(delete)[3] == "Cargo bike · · · · · · ·"
}

test "a cell is late if any of its orders is, and confirmed only if all of them are" {
  both_kinds = fifty_bikes + down + "10\r" + home
  var desk = Desk.example()
  expect desk.press(both_kinds).has("Spoke · 3500! · · · · ·")

  desk = Desk.example(on: day("2027-01-04"))
  expect desk.press(both_kinds).has("Spoke · 3500 · · · · ·")
  _ = desk.select("2000 Spoke")
  expect desk.press("c\t").has("Spoke · 3500 · · · · ·")
  _ = desk.select("1500 Spoke")
  expect desk.press("c\t").has("Spoke · 3500✓ · · · · ·")
}

test "a late order is marked as late even when it's confirmed" {
  var desk = Desk.example()
  _ = desk.press(fifty_bikes + home)
  _ = desk.select("2000 Spoke")
  expect desk.press("c\t").has("Spoke · 2000! · · · · ·")
}

test "a demand cell is marked if any of its demand is late, in Earlier too" {
  var desk = Desk.example()
  expect desk.press(three_weeks)[3] == "City bike · · · 6 10 12! ·"
  expect desk.press(right.repeat(9))[3] == "City bike 16 12! · · · · ·"
  expect desk.press(right)[3] == "City bike 28! · · · · · ·"

  // One late bicycle doesn't mark another's cell for the same week.
  expect desk.press(home + down + right.repeat(4) + "1\r")[3..5]
    == ["City bike · · · 6 10 12! ·", "Cargo bike · · · · · 1 ·"]
}

test "the part under the cursor has its weekly figures below the table" {
  screen = after(ten_bikes + down.repeat(2))
  expect shows(screen, "Spoke: 100 in stock, batches of 500, 14 days to deliver")
  expect screen.has("Needed · · · · 720 · ·") and screen.has("Arriving · · · · 1000 · ·")
  expect screen.has("Stock at week's end 100 100 100 100 380 380 380")
}

test "below the table, a part is made of its components or bought in" {
  var desk = Desk.example()
  var screen = desk.press(down.repeat(6))
  expect detail_line(screen) == "Wheel: 20 in stock, batches of 10, 4 days to build"
  expect screen.has("Made of 36 Spoke, 1 Rim, 1 Hub, 1 Tyre")
  screen = desk.press(down)
  expect detail_line(screen).starts_with("Spoke: ") and screen.has("Bought in")
}

test "the stock at a week's end includes its Sunday" {
  var desk = Desk.example(on: day("2027-01-10"))
  _ = desk.press(fifty_bikes + home)
  _ = desk.select("2000 Spoke")
  expect desk.press("c").has("Confirmed order 1 for 2000 Spoke, due 31 Jan 2027.")
  _ = desk.press("\t")
  screen = desk.go_to("Spoke")
  expect screen[1].ends_with("Earlier 4 Jan 11 Jan 18 Jan 25 Jan 1 Feb 8 Feb")
  expect screen.has("Needed · · · · 2880 · ·") and screen.has("Arriving · · · · 2000 · ·")
  expect screen.has("Stock at week's end 900 900 900 900 20 20 20")
}

test "orders arrive on their expected days, so a shortage is a negative stock" {
  var desk = Desk.example()
  _ = desk.press(right + "8\r12" + down + "2\r")
  screen = desk.go_to("Spoke")
  expect screen[1].ends_with("Earlier 4 Jan 11 Jan 18 Jan 25 Jan 1 Feb 8 Feb")
  expect screen.has("Arriving · · · · 500 · ·")
  expect screen.has("Stock at week's end 900 900 -180 -180 320 320 320")
}

test "a long name is shortened below the table, so that the figures are whole" {
  name = each(
    "Spoke DT Swiss Competition 2.0/1.8 x 260 mm black",
    "Spoke DT Swiss Competition double butted 2.0/1.8 x 260 mm black J-bend SP1",
  )

  figures = ": 900 in stock, batches of 500, 21 days to deliver"
  var desk = Desk.example([("Spoke", name)])
  expect detail_line(desk.press(down.repeat(7))) == "Spoke DT Swiss Competition …" + figures
  desk.session.resize((140, 24))
  expect detail_line(desk.press("")) == name + figures
}

test "if even the figures don't fit below the table, the line ends in an ellipsis" {
  var desk = Desk.small((30, 24))
  expect detail_line(desk.press(down.repeat(2))) == "…: 100 in stock, batches of…"
}

test "the line below the table has as much of the name as leaves the figures whole" (
  name: Word,
  stock: Digits,
  batch: Digits,
  width: Width,
) {
  var desk = Desk.new(
    "part,stock,batch,lead_days\n{"x".repeat(name)},{figure_of(stock)},{figure_of(batch)},21\n",
    no_assemblies,
    size: (width, 24),
  )
  line = detail_line(desk.press(""))
  figures = ": {figure_of(stock)} in stock, batches of {figure_of(batch)}, 21 days to deliver"
  room = width - "─ ".char_count() - figures.size
  if name <= room {
    expect line == "x".repeat(name) + figures
  } else if room >= 1 {
    expect line == "x".repeat(room - 1) + "…" + figures
  } else {
    expect line.ends_with("…")
  }
}

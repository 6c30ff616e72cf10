// The dialog for a stock count.
import system { FakeDisk }
import ../keys { down, escape, right }
import ../samples { day, today }
import ./desk { Desk, Rush, after, edit_sheets, opened, shows, ten_bikes }

with Fs, Disk, FileInfo, FileControl = FakeDisk.new()

test "s corrects the stock of the part under the cursor" {
  on_spokes = ten_bikes + down.repeat(2)
  expect shows(after(on_spokes + "s"), "How many Spoke are in stock?")
  expect after(on_spokes + "s220\r").has("Spoke · · 500 · · · ·")
  expect shows(after(on_spokes + each("s\r", "s-1\r")), "isn't a quantity")
  expect after(on_spokes + "s220" + escape) == after(on_spokes)
}

// Opens the part's dialog for a count, and returns the line that's added for builds, if any.
fn Desk.count_hint(edit self, name: Str) -> Text? {
  _ = @go_to(name)
  screen = @press("s")
  expect shows(screen, "How many {name} are in stock?")
  _ = @press(escape)
  line = try screen.first_where(line => line.contains("Include"))
  line.split_text("│")
    .first_where(piece => piece.contains("Include"))
    .map(piece => copy piece.trim())
}

fn up_to(quantity: Int) -> Text { "Include any taken for builds under way (up to {quantity})." }

// Has 10 Wheel confirmed for 18 January, and starts again on this day.
fn Desk.with_wheels_confirmed(on: Str) -> Desk {
  var desk = Desk.example()
  _ = desk.press(right.repeat(2) + "6\r10\r")
  _ = desk.select("10 Wheel")
  expect desk.press("c").has("18 Jan 2027 build 10 Wheel 22 Jan 2027 confirmed 1")
  desk.app = opened(day(on))
  desk
}

test "a count's dialog says what the builds under way may have taken" {
  var desk = Desk.with_wheels_confirmed("2027-01-17")
  expect desk.count_hint("Spoke") is none

  desk = Desk.with_wheels_confirmed(each("2027-01-18", "2027-01-19"))
  expect desk.count_hint("Spoke") == up_to(360) and desk.count_hint("Rim") == up_to(10)
  expect desk.count_hint("Wheel") is none and desk.count_hint("Saddle") is none

  (counted, left_over) = each((900, 540), (540, 180))
  desk.count("Spoke", counted)
  _ = desk.select("confirmed 1")
  _ = desk.press("r\t")
  expect desk.stock()["Spoke"] == left_over and desk.count_hint("Spoke") is none
}

test "the figure for builds under way goes by their saved components" {
  var desk = Desk.with_wheels_confirmed("2027-01-19")
  edit_sheets("Wheel,Spoke,36", "Wheel,Saddle,1")
  _ = desk.press("l")
  expect desk.count_hint("Spoke") == up_to(360) and desk.count_hint("Saddle") is none
}

test "the largest figure for builds under way fits on its line" {
  var desk = Desk.new(
    "part,stock,batch,lead_days\nBike,0,1,0\nSpoke,0,1,0\n",
    "assembly,part,quantity\nBike,Spoke,4000000000000000000\n",
  )
  _ = desk.press("1\r\tc\t")
  expect desk.count_hint("Spoke") == up_to(4_000_000_000_000_000_000)
}

test "a count that includes what the dialog says leaves the shelf's figure after the builds" (
  rush: Rush,
  confirmed: [u8; 8],
  days: u8,
  part_choice: u8,
  on_shelf: u8,
) {
  var desk = Desk.with_rush(rush)
  for choice in confirmed {
    desk.app.selection.row = choice % max(desk.app.workshop.schedule.by_date.size, 1)
    _ = desk.press("c")
  }

  now = today() + days % 20
  desk.app = opened(now)
  catalog = copy desk.app.workshop.catalog
  part = catalog.parts[part_choice % catalog.parts.size]
  hint = desk.count_hint(part.name)
  taken = hint?.trim_suffix(").").cut_last(' ').1?.to_int() else 0
  expect hint == if taken > 0 { up_to(taken) } else { none }
  desk.count(part.name, on_shelf + taken)

  // Every build that has begun is finished, with plenty of its other components.
  var book = copy desk.app.workshop.book.value
  for other in catalog.parts.filter(other => other != part) { book.set_stock(other, 1_000_000) }
  for order in desk.app.workshop.book.confirmed {
    if order.part != part.key and order.start.day_number() <= now {
      book.receive(catalog.value, order.number)
    }
  }

  expect book.stock_of(part) == on_shelf
}

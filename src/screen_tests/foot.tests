// The lines below the order list.
import system { FakeDisk }
import ../keys { delete, down, left, right }
import ../samples { day, today }
import ./desk {
  Desk, Width, Words, edit_sheets, fifty_bikes, foot, long_name, new_day_hint, not_needed, opened,
  shows, shows_whole, ten_bikes, three_weeks,
}

with Fs, Disk, FileInfo, FileControl = FakeDisk.new()

test "the order list's foot tells two long names apart" {
  var desk = Desk.example([
    ("Spoke", "Spoke stainless 2.0mm x 258mm"),
    ("Hub", "Spoke stainless 2.0mm x 262mm"),
  ])

  _ = desk.press(fifty_bikes)
  expect foot(desk.select("2000 Spoke stainless 2.0mm x 258mm"))[..2]
    == ["Spoke stainless 2.0mm x 258mm", "Late: it had to be placed 2 days ago."]

  expect foot(desk.select("50 Spoke stainless 2.0mm x 262mm"))[..2]
    == ["Spoke stainless 2.0mm x 262mm", "Place it in 5 days."]
}

test "whichever order is selected, its part's whole name and its standing are on the screen" (
  spoke: Words,
  wheel: Words,
  letter_choice: u8,
  width: Width,
) {
  letter = ["x", "é", "車"][letter_choice % 3]
  var desk = Desk.small((width, 24))
  edit_sheets("Spoke", long_name(spoke, letter) + "1")
  edit_sheets("Wheel", long_name(wheel, letter) + "2")
  desk.app = opened()
  var screen = desk.press(ten_bikes + "\t")
  workshop = copy desk.app.workshop
  for id in workshop.schedule.by_date {
    order = workshop.schedule.orders[id]
    expect shows_whole(foot(screen), workshop.catalog.parts[order.part].name)
    expect shows(foot(screen), "Place it in {order.start - today()} days.")
    screen = desk.press(down)
  }
}

// Goes from the table to this order and back, and returns what its foot adds.
fn Desk.expectation(edit self, order: Str) -> Text? {
  screen = @select(order)
  _ = @press("\t")
  foot(screen).first_where(line => line.starts_with("Expected"))
}

test "the foot says when an order is expected, and only the late part is flagged" {
  var desk = Desk.example()
  _ = desk.press(three_weeks)
  expect desk.expectation("1000 Spoke") == "Expected 27 Jan 2027."
  expect desk.expectation("30 Wheel") == "Expected 31 Jan 2027, waiting for Spoke."
  expect desk.expectation("12 City bike") == "Expected 3 Feb 2027, waiting for Wheel."
  expect desk.expectation("10 Wheel") is none
  expect desk.press("\t").filter(line => line.contains("LATE"))
    == ["4 Jan 2027 buy 1000 Spoke 25 Jan 2027 proposed LATE"]
}

test "overdue orders come today, and on a tie a build waits for the first part in the sheet" {
  var desk = Desk.with_cargo_confirmed()
  expect desk.expectation("5 Cargo bike") is none
  desk.app = opened(day("2027-02-09"))
  expect desk.expectation("4 Cargo box") == "Expected 9 Feb 2027."
  desk.app = opened(day("2027-02-10"))
  expect desk.expectation(each("4 Cargo box", "4 Cargo frame")) == "Expected 10 Feb 2027."
  expect desk.expectation("5 Cargo bike") == "Expected 17 Feb 2027, waiting for Cargo frame."

  edit_sheets("Cargo box,4,4,28\n", "")
  edit_sheets("Cargo frame,2,2,14", "Cargo box,4,4,28\nCargo frame,2,2,14")
  _ = desk.press("l")
  expect desk.expectation("5 Cargo bike") == "Expected 17 Feb 2027, waiting for Cargo box."
}

test "a plan isn't refused for an order that's expected after the calendar ends" {
  var desk = Desk.example(on: day("9999-12-31"))
  _ = desk.press("50\r")
  expect desk.expectation("48 City bike") == "Expected after 9999, waiting for City frame."
  expect desk.outlook() == ["9999-12-27,50,City bike,2,after 9999,35"]
}

test "the foot gives the expected day once the new day has passed, even before the due date" {
  var desk = Desk.with_spokes_confirmed()
  _ = desk.press("n2027-01-20\r")
  desk.app.set_today(day("2027-01-20"))
  expect foot(desk.press(""))[2..4] == ["Promised for 20 Jan 2027.", new_day_hint]
  desk.app.set_today(day("2027-01-21"))
  expect foot(desk.press(""))[2..5]
    == ["Promised for 20 Jan 2027.", "Expected 21 Jan 2027.", new_day_hint]
}

test "an overdue purchase says so, with or without a new day" {
  var desk = Desk.with_spokes_confirmed()
  desk.app = opened(day("2027-01-28"))
  overdue = "Late: it was due 1 day ago."
  expect foot(desk.select("confirmed 1"))[1..4] == [overdue, "Expected 28 Jan 2027.", new_day_hint]
  expect foot(desk.press("n2027-02-03\r"))[1..4]
    == [overdue, "Promised for 3 Feb 2027.", new_day_hint]
}

const counted_on = "The plan still counts on it."

test "the plan still counts on a purchase that would be proposed again if it were canceled" {
  var desk = Desk.with_spokes_confirmed()
  _ = desk.press("\t" + right.repeat(8) + "20\r" + left)
  _ = desk.select("1000 Spoke due 22 Feb 2027")
  expect desk.press("c").has("Confirmed order 2 for 1000 Spoke, due 22 Feb 2027.")
  _ = desk.press("\t" + delete)
  expect foot(desk.select("confirmed 2"))[1] == not_needed

  _ = desk.select("confirmed 1")
  screen = desk.press("n2027-03-15\r")
  expect foot(screen)[1] == counted_on
  expect screen.filter(line => line.contains(" buy ") and line.contains(" Spoke ")) == [
    "6 Jan 2027 buy 1000 Spoke 27 Jan 2027 confirmed 1",
    "1 Feb 2027 buy 1000 Spoke 22 Feb 2027 confirmed 2 LATE",
  ]
  expect foot(desk.select("confirmed 2"))[1] == "Late: it arrives 28 days after it's needed."
  expect desk.last_outlook_row() == "2027-02-01,12,City bike,0,2027-03-01,28"
}

fn proposed_spokes(desk: Desk) -> List<Int> {
  workshop = desk.app.workshop
  orders = workshop.schedule.orders_of(workshop.catalog.find("spoke") else panic("it's listed"))
  orders.filter(order => order.status is :proposed(_)).map(order => Int(order.quantity))
}

test "the plan still counts on a purchase that makes a proposal smaller" {
  var desk = Desk.example()
  _ = desk.press(right.repeat(4) + "28\r")
  _ = desk.select("1000 Spoke")
  _ = desk.press("c\t" + right.repeat(3) + "20\r" + left)
  _ = desk.select("1000 Spoke due 22 Feb 2027")
  _ = desk.press("c\t" + delete + left.repeat(4) + "40\r")
  _ = desk.select("confirmed 1")
  expect foot(desk.press("n2027-03-15\r"))[1] == counted_on and proposed_spokes(desk) == [500]
  expect desk.press("x").has("Canceled order 1 for 1000 Spoke. Press u to undo.")
  expect proposed_spokes(desk) == [1500]
  expect desk.press("u").has("Undid the last change.") and proposed_spokes(desk) == [500]
}

test "the plan still counts on a build that will come before a delayed proposal" {
  var desk = Desk.example()
  _ = desk.press(right.repeat(4) + "14\r" + left)
  _ = desk.select("10 Wheel")
  _ = desk.press("c\t" + delete + left.repeat(2) + "14\r")
  expect foot(desk.select("confirmed 1"))[1] == not_needed

  edit_sheets("Wheel,Tyre,1", "Wheel,Tyre,1\nWheel,Cargo box,1")
  _ = desk.press("l")
  expect foot(desk.select("confirmed 1"))[1] == counted_on
  expect desk.outlook() == ["2027-01-18,14,City bike,2,2027-02-01,14"]
  _ = desk.press("x")
  expect desk.outlook() == ["2027-01-18,14,City bike,2,2027-02-10,23"]
}

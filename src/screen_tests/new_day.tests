// The dialog for a supplier's new day, and what that day changes.
import system { FakeDisk }
import ../keys { delete, down, escape, left, right }
import ../samples { day, today }
import ./desk {
  Desk, Extent, after, edit_sheets, foot, new_day_hint, no_assemblies, not_needed, ready_on_3_feb,
  shows, ten_bikes,
}

with Fs, Disk, FileInfo, FileControl = FakeDisk.new()

const ready_on_10_feb = "2027-02-01,12,City bike,0,2027-02-10,9"
const ready_on_time = "2027-02-01,12,City bike,12,2027-02-01,0"

test "n gives a purchase a new day, on which it's then expected" {
  var desk = Desk.with_spokes_confirmed()
  orders_before = copy Fs.files["shop/orders.csv"]
  expect shows(desk.press("n"), "What's the new day for order 1?")
  var screen = desk.press("2027-02-03\r")
  expect screen.has("The new day of order 1 for 1000 Spoke is 3 Feb 2027.")
  expect screen.has("6 Jan 2027 buy 1000 Spoke 27 Jan 2027 confirmed 1 LATE")
  expect foot(screen)[..4] == [
    "Spoke",
    "Late: it arrives 9 days after it's needed.",
    "Promised for 3 Feb 2027.",
    new_day_hint,
  ]

  expect desk.last_outlook_row() == ready_on_10_feb
  expect Fs.files["shop/orders.csv"] == orders_before
    and desk.app.workshop.schedule.orders.size == 10
  expect desk.to_chase() == [
    "Completed by 12 City bike, expected 10 Feb 2027",
    "which waits for 30 Wheel, expected 7 Feb 2027",
    "which waits for 1000 Spoke, expected 3 Feb 2027",
  ]

  _ = desk.press("\t")
  screen = desk.go_to("Spoke")
  expect screen[1].ends_with("Earlier 4 Jan 11 Jan 18 Jan 25 Jan 1 Feb 8 Feb")
  expect screen.has("Arriving · · · · · 1000 ·")
  expect screen.has("Stock at week's end 900 900 900 540 -540 460 460")
}

test "a second new day replaces the first, and Enter with nothing typed takes it away" {
  var desk = Desk.with_spokes_confirmed()
  expect foot(desk.press("n2027-02-03\rn2027-01-25\r"))[1..4]
    == ["It's first needed on 25 Jan 2027.", "Promised for 25 Jan 2027.", new_day_hint]
  expect desk.last_outlook_row() == ready_on_time
  expect desk.press("\t")[3] == "City bike · · · 6 10 12 ·"
  _ = desk.press("\tu")
  expect desk.last_outlook_row() == ready_on_10_feb

  screen = desk.press(each("n\r", "n  \r"))
  expect screen.has("There's now no new day for order 1 for 1000 Spoke.")
  expect not shows(screen, "Promised") and desk.last_outlook_row() == ready_on_3_feb
}

test "a new day is refused for what isn't a date, or is before today" {
  var desk = Desk.with_spokes_confirmed()
  before = desk.press("n" + escape)
  saved = copy Fs.files["shop/plan.json"]
  (typed, reason) = each(
    ("2027-01-05", "5 Jan 2027 is before today."),
    ("2027-02-30", `"2027-02-30" isn't a date`),
    ("soon", `"soon" isn't a date`),
    ("crxuleq", `"crxuleq" isn't a date`),
  )

  expect shows(desk.press("n{typed}\r"), "Not done: {reason}")
  expect desk.press(escape) == before and desk.press("n2027-02-03" + escape) == before
  expect Fs.files["shop/plan.json"] == saved
  expect foot(desk.press("n2027-01-06\r"))[2..4] == ["Promised for 6 Jan 2027.", new_day_hint]
}

test "n is named and accepted just on a confirmed purchase" {
  expect after("\tn").has("Not done: there are no orders.")
  var desk = Desk.with_spokes_confirmed()
  expect desk.press("").has(new_day_hint)
  _ = desk.select("20 Rim")
  var screen = desk.press("n")
  expect screen.has("Not done: that order is only proposed.") and not screen.has(new_day_hint)

  _ = desk.select("10 Wheel")
  screen = desk.press("cn")
  expect screen.has("Not done: that order is a build, and only a purchase can have a new day.")
  expect not screen.has(new_day_hint) and desk.app.cover is :nothing
}

test "a new day goes when the order is received or canceled" {
  var desk = Desk.with_spokes_confirmed()
  _ = desk.press("n2027-02-03\rr")
  expect desk.stock()["Spoke"] == 1900 and desk.last_outlook_row() == ready_on_time
  _ = desk.press("u\t")
  expect desk.last_outlook_row() == ready_on_10_feb
  _ = desk.select("1000 Spoke")
  _ = desk.press("x\t")
  _ = desk.select("1000 Spoke")
  screen = desk.press("c")
  expect screen.has("Confirmed order 2 for 1000 Spoke, due 27 Jan 2027.")
  expect not shows(screen, "Promised") and desk.last_outlook_row() == ready_on_3_feb
}

test "a new day that's in time makes nothing late" {
  var desk = Desk.example()
  _ = desk.press(down + right.repeat(6) + "5\r" + left)
  _ = desk.select("4 Cargo box")
  expect desk.press("c").has("Confirmed order 1 for 4 Cargo box, due 8 Feb 2027.")
  _ = desk.press("\t" + delete + right.repeat(2) + "5\r")
  _ = desk.select("4 Cargo box")
  expect not shows(desk.press("n2027-02-17\r"), "LATE")
  expect desk.outlook() == ["2027-03-01,5,Cargo bike,5,2027-03-01,0"]

  _ = desk.press("\t")
  screen = desk.go_to("Cargo box")
  expect screen[1].ends_with("Earlier 1 Feb 8 Feb 15 Feb 22 Feb 1 Mar 8 Mar")
  expect screen.has("Arriving · · · 4 · · ·") and screen.has("Stock at week's end 4 4 4 8 3 3 3")
}

test "a new day that's already there isn't a change to undo" {
  var desk = Desk.with_spokes_confirmed()
  screen = desk.press("n\rn2027-02-03\rn2027-02-03\ru")
  expect shows(screen, "confirmed 1") and not shows(screen, "Promised")
  expect not shows(desk.press("u"), "confirmed 1")
}

test "a new day that can't be saved is refused, and can be tried again" {
  var desk = Desk.with_spokes_confirmed()
  Fs.free_bytes = 0
  screen = desk.press("n2027-02-03\r")
  expect shows(screen, "Not done: can't save") and not shows(screen, "Promised")
  Fs.free_bytes = 1_000_000
  expect desk.press("\r").has("Promised for 3 Feb 2027.")
}

test "a purchase can be given a new day after its part has become an assembly" {
  var desk = Desk.with_spokes_confirmed()
  edit_sheets("Wheel,Spoke,36", "Wheel,Spoke,36\nSpoke,Steel tube,1")
  _ = desk.press("ln2027-02-03\r")
  expect desk.last_outlook_row() == ready_on_10_feb
}

test "the last day of the calendar can be a new day" {
  var desk = Desk.with_spokes_confirmed()
  expect desk.press("n9999-12-31\r").has("Promised for 31 Dec 9999.")
  expect desk.last_outlook_row().starts_with("2027-02-01,12,City bike,0,after 9999,")
}

test "the new day goes to the order that was asked about, if the list changes at midnight" {
  var desk =
    Desk.new("part,stock,batch,lead_days\nBike,0,1,12\n", no_assemblies, on: day("2027-01-05"))
  _ = desk.press(right.repeat(2) + "1\r\tc\t" + left + delete + left + "1\r\t" + down + "n")

  // From tomorrow, a new order couldn't beat the confirmed one, so the row above it goes.
  expect desk.app.workshop.schedule.by_date.size == 2
  desk.app.set_today(today())
  expect desk.app.workshop.schedule.by_date.size == 1
  expect desk.press("2027-02-03\r").has("The new day of order 1 for 1 Bike is 3 Feb 2027.")
}

test "a new day can be entered on a screen of any size" (width: Extent, height: Extent) {
  var desk = Desk.small((width, height))
  _ = desk.press(ten_bikes + "\tcn2027-02-03\r")
  expect desk.app.workshop.book.order(1).new_day?.day_number() == day("2027-02-03")
}

const late_spokes = "4 Jan 2027 buy 1000 Spoke 25 Jan 2027 proposed LATE"

// Has 1000 Spoke confirmed for 22 February and selected, and a need for them on 25 January.
fn Desk.with_spokes_due_too_late() -> Desk {
  var desk = Desk.example()
  _ = desk.press(right.repeat(8) + "28\r" + left)
  _ = desk.select("1000 Spoke")
  expect desk.press("c").has("Confirmed order 1 for 1000 Spoke, due 22 Feb 2027.")
  _ = desk.press("\t" + delete + left.repeat(4) + "28\r")
  expect desk.select("confirmed 1").has(late_spokes) and desk.app.workshop.schedule.orders.size == 7
  desk
}

test "an earlier day takes away the proposal for the same spokes, which stay selected" {
  var desk = Desk.with_spokes_due_too_late()
  screen = desk.press("n2027-01-20\r")
  expect screen.filter(line => line.contains(" buy 1000 Spoke "))
    == ["1 Feb 2027 buy 1000 Spoke 22 Feb 2027 confirmed 1"]
  expect desk.app.workshop.schedule.orders.size == 6 and not shows(screen, "LATE")
  expect foot(screen)[..3]
    == ["Spoke", "It's first needed on 25 Jan 2027.", "Promised for 20 Jan 2027."]
  expect desk.outlook() == ["2027-02-01,28,City bike,28,2027-02-01,0"]
  expect desk.press(each("u", "n\r")).has(late_spokes)
  expect shows(desk.press("n"), "What's the new day for order 1?")
}

test "after an earlier day, more is proposed only if that could come sooner" {
  var desk = Desk.with_spokes_due_too_late()
  var screen = desk.press("n2027-01-27\r")
  expect not shows(screen, "Spoke 25 Jan 2027 proposed")
  expect foot(screen)[..2] == ["Spoke", "Late: it arrives 2 days after it's needed."]
  expect desk.outlook() == ["2027-02-01,28,City bike,2,2027-02-03,2"]

  screen = desk.press("n2027-01-28\r")
  expect screen.has(late_spokes)
  expect foot(screen)[..2] == ["Spoke", not_needed]
  expect desk.outlook() == ["2027-02-01,28,City bike,2,2027-02-03,2"]
}

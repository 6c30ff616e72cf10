// The outlook, and what to chase.
import system { FakeDisk }
import ../basics { day_text }
import ../keys { down, escape, home, left, right, up }
import ../samples { day, today }
import ./desk {
  Desk, Extent, Word, after, all_keys, edit_sheets, fifty_bikes, foot, no_assemblies, opened,
  rush_job, shows, shows_whole, ten_bikes, three_weeks,
}

with Fs, Disk, FileInfo, FileControl = FakeDisk.new()

test "o opens the outlook from either screen, and Escape goes back there" {
  var desk = Desk.example()
  _ = desk.press(left + "1\r" + home + down + right.repeat(4) + "1" + up + home + three_weeks)
  before = desk.press(each("", "\t" + down))
  expect desk.press("o")[2..8] == [
    "Week of Quantity Part On time All ready Days late",
    "28 Dec 2026 1 City bike 1 in stock 0",
    "18 Jan 2027 6 City bike 6 18 Jan 2027 0",
    "25 Jan 2027 10 City bike 10 25 Jan 2027 0",
    "1 Feb 2027 12 City bike 0 3 Feb 2027 2",
    "1 Feb 2027 1 Cargo bike 1 1 Feb 2027 0",
  ]
  expect desk.press(escape) == before
}

test "the outlook says when there's no demand" {
  earlier = each("", ten_bikes + right + "5\ro" + down + escape + "uu")
  expect shows(after(earlier + "o"), "There's no demand.")
}

test "the outlook scrolls through all demand" {
  var desk = Desk.example()
  var screen = desk.press(right + "1\r".repeat(60) + "o")
  expect not shows(screen, "2028")
  for week in 0..60 {
    expect shows(screen, "{day_text(day("2027-01-11") + 7 * week)} 1 City bike")
    screen = desk.press(down)
  }
}

test "no key changes the plan in the outlook" {
  var desk = Desk.example()
  _ = desk.press(three_weeks + right.repeat(2) + "\tc" + each("", "\t") + "o")
  edit_sheets("Spoke,900", "Spoke,5000")
  before = copy desk.app
  saved = copy Fs.files["shop/plan.json"]
  for key in all_keys.filter(key => key != escape) { _ = desk.press(key) }
  expect desk.app.workshop.catalog.parts == before.workshop.catalog.parts
  expect desk.app.workshop.book == before.workshop.book and desk.app.history == before.history
  expect desk.app.cursor == before.cursor and desk.app.screen == before.screen
  expect Fs.files["shop/plan.json"] == saved and desk.outlook().size == 3
  _ = desk.press("q")
  expect desk.session.has_quit()
}

test "the outlook follows counts and undo" {
  var desk = Desk.example()
  _ = desk.press(fifty_bikes)
  expect desk.outlook() == ["2027-02-01,50,City bike,2,2027-02-06,5"]
  desk.count("Steel tube", 160)
  expect desk.outlook() == ["2027-02-01,50,City bike,2,2027-02-03,2"]
  desk.count("Spoke", 2880)
  expect desk.outlook() == ["2027-02-01,50,City bike,50,2027-02-01,0"]
  expect desk.press("")[3] == "City bike · · · · · 50 ·"
  expect desk.press("u")[3] == "City bike · · · · · 50! ·"
  expect desk.outlook() == ["2027-02-01,50,City bike,2,2027-02-03,2"]
}

test "demand that stock covers isn't late, even in a past week" {
  var desk = Desk.example()
  _ = desk.press(left + "1\r1\r" + left)
  expect desk.outlook()
    == ["2026-12-28,1,City bike,1,in stock,0", "2027-01-04,1,City bike,1,in stock,0"]
  _ = desk.press("3\r")
  expect desk.outlook()
    == ["2026-12-28,1,City bike,1,in stock,0", "2027-01-04,3,City bike,1,2027-01-09,5"]
}

test "on the same day, a confirmed build gets a scarce part before a proposed one" {
  var desk = Desk.example()
  _ = desk.press(right + "7\r" + down + right + "3\r")
  desk.count("City frame", 0)
  desk.count("Steel tube", 20)
  expect desk.outlook()
    == ["2027-01-11,7,City bike,2,2027-01-16,5", "2027-01-25,3,Cargo bike,0,2027-02-17,23"]
  _ = desk.select("2 Cargo frame")
  _ = desk.press("c")
  expect desk.outlook()
    == ["2027-01-11,7,City bike,2,2027-02-06,26", "2027-01-25,3,Cargo bike,0,2027-01-27,2"]
}

test "demand turns late when its confirmed orders are overdue" {
  var desk = Desk.with_cargo_confirmed()
  expect desk.outlook() == ["2027-02-15,5,Cargo bike,5,2027-02-15,0"]
  desk.app = opened(day("2027-02-10"))
  expect desk.outlook() == ["2027-02-15,5,Cargo bike,0,2027-02-17,2"]
}

test "a confirmed build waits for the components that it saved, and takes the days that it saved" {
  var desk = Desk.example()
  _ = desk.press(right + "4\r")
  desk.count("Saddle", 0)
  _ = desk.select("2 City bike")
  _ = desk.press("c\t")
  edit_sheets("City bike,Saddle,1\n", "")
  edit_sheets("City bike,2,1,3", "City bike,2,1,1")
  expect desk.press("l").has("Loaded 12 parts from the sheets.")
  expect desk.outlook() == ["2027-01-11,4,City bike,2,2027-01-16,5"]
  _ = desk.select("2 City bike")
  _ = desk.press("x")
  expect desk.outlook() == ["2027-01-11,4,City bike,4,2027-01-11,0"]
}

test "Enter on a late row shows what to chase" {
  var desk = Desk.example()
  expect shows(desk.press("o\r"), "Not done: there's no demand.")
  _ = desk.press(escape + three_weeks)
  expect desk.to_chase() == [
    "Completed by 12 City bike, expected 3 Feb 2027",
    "which waits for 30 Wheel, expected 31 Jan 2027",
    "which waits for 1000 Spoke, expected 27 Jan 2027",
  ]
  expect shows(desk.press("o\r"), "Not done: that demand isn't late")
  expect shows(
    desk.press(down + down + "\r"),
    "12 City bike for the week of 1 Feb 2027: 2 days late",
  )
}

test "what to chase is whatever holds up the build longest" {
  var desk = Desk.example()
  _ = desk.press(fifty_bikes)
  expect desk.to_chase() == [
    "Completed by 48 City bike, expected 6 Feb 2027",
    "which waits for 40 City frame, expected 3 Feb 2027",
    "which waits for 80 Steel tube, expected 27 Jan 2027",
  ]
  desk.count("Steel tube", 160)
  expect desk.to_chase() == [
    "Completed by 48 City bike, expected 3 Feb 2027",
    "which waits for 80 Wheel, expected 31 Jan 2027",
    "which waits for 2000 Spoke, expected 27 Jan 2027",
  ]
}

test "the outlook, what to chase and the foot have long names whole" (bike: Word, spoke: Word) {
  (bike_name, spoke_name) = ("b".repeat(bike) + "1", "s".repeat(spoke) + "2")
  var desk = Desk.example([("City bike", bike_name), ("Spoke", spoke_name)])
  expect shows_whole(foot(desk.press(three_weeks + "o" + down + down)), bike_name)
  expect shows_whole(desk.press("\r"), "1000 {spoke_name}, expected 27 Jan 2027")
  _ = desk.press(escape + escape)
  expect shows_whole(
    foot(desk.select("30 Wheel")),
    "Expected 31 Jan 2027, waiting for {spoke_name}.",
  )
}

test "what to chase says so if putting the clock back has made the demand on time" {
  var desk =
    Desk.new("part,stock,batch,lead_days\nBike,0,1,10\n", no_assemblies, on: day("2027-01-12"))
  expect shows(desk.press(right + "1\ro\r"), "1 Bike for the week of 18 Jan 2027: 4 days late")

  // The computer's clock was ahead, and has been put right.
  desk.app.set_today(today())
  screen = desk.press("")
  expect shows(screen, "no longer late") and not shows(screen, "expected")
}

test "the outlook and what to chase work on a screen of any size" (width: Extent, height: Extent) {
  var desk = Desk.small((width, height))
  _ = desk.press(rush_job + "o" + down + "\r" + down)
  expect desk.app.cover is :chase(_)
  _ = desk.press(escape + escape)
  expect desk.app.cover is :nothing
}

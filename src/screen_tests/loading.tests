// Loading the sheets, at the start and with `l`.
import system { FakeDisk }
import ../basics { Refusal }
import ../keys { down, up }
import ../samples { parts_csv, today }
import ../stage { Stage }
import ./desk {
  Desk, edit_sheets, no_assemblies, opened, shows, shows_whole, ten_bikes, three_weeks,
  write_sheets,
}

with Fs, Disk, FileInfo, FileControl = FakeDisk.new()

test "a new batch size and delivery time change proposals, and no confirmed order" {
  var desk = Desk.small()
  _ = desk.press(ten_bikes + "\tc")
  edit_sheets("Spoke,100,500,14", "Spoke,100,333,7")
  var screen = desk.press("l")
  expect screen.has("Loaded 4 parts from the sheets.")
  expect screen.has("11 Jan 2027 buy 1000 Spoke 25 Jan 2027 confirmed 1")
  screen = desk.press("x")
  expect screen.has("18 Jan 2027 buy 666 Spoke 25 Jan 2027 proposed")
}

test "the sheet's stock replaces the plan's only when it changes" {
  var desk = Desk.small()
  _ = desk.press(ten_bikes + "\tcrl")
  expect desk.stock()["Spoke"] == 1100

  edit_sheets("Spoke,100", "Spoke,950")
  :asking(start) = Stage.open("shop", today()) else panic("the start didn't ask")
  expect start.accept() is :running(app) and app.workshop.schedule.parts[0].stock == 950
  edit_sheets("Spoke,950", "SPOKE,100")
  expect opened().workshop.schedule.parts[0].stock == 100
}

test "undo can't bring back the stock from before a new count" {
  var desk = Desk.small()
  _ = desk.press(ten_bikes + "\tcrc")
  edit_sheets("Spoke,100", "Spoke,950")
  expect desk.press("lyu").has("Not done: there's nothing to undo.")
  expect desk.stock()["Spoke"] == 950
}

const parts_without_spokes: Text = parts_csv.replace("Spoke,100,500,14\n", "")

test "a part that has gone is asked about once, and comes back with the sheet's figure" {
  var desk = Desk.small()
  _ = desk.press(down.repeat(2) + "s220\r")
  write_sheets(parts_without_spokes, no_assemblies)
  expect desk.press("ly").has("Loaded 3 parts from the sheets.")
  expect desk.press("l").has("Loaded 3 parts from the sheets.")

  write_sheets(parts_csv, no_assemblies)
  expect desk.press("l").has("Loaded 4 parts from the sheets.")
  expect desk.stock().values() == [100, 0, 0, 2]
}

test "sheets that are wrong, or that lose a part on order, aren't loaded" {
  var desk = Desk.small()
  before = desk.press(ten_bikes + "\tc" + up)
  edit_sheets("Spoke,100", "Spoke,lots")
  expect shows(desk.press("l"), "Not done: parts.csv, row 2: stock has to be")

  write_sheets(parts_without_spokes, no_assemblies)
  expect shows(desk.press("l"), "Not done: the plan still uses spoke")
  expect desk.press("")[..5] == before[..5]
}

test "a confirmed build keeps its components when the assembly changes" {
  var desk = Desk.small()
  _ = desk.press(ten_bikes + "\t" + down + "c")
  changed = each("", "Wheel,Spoke,2", "Spoke,Wheel,1")
  edit_sheets("Wheel,Spoke,36", changed)
  screen = desk.press("l")
  expect shows(screen, "Wheel would contain itself") == changed.contains("Spoke,Wheel")
  expect screen.has("25 Jan 2027 build 20 Wheel 1 Feb 2027 confirmed 1")
  expect desk.app.workshop.schedule.parts[0].needs.map(need => Int(need.quantity)) == [720]
}

test "nothing is asked if no stock would be lost" {
  var desk = Desk.example()
  desk.count("Spoke", 20)
  desk.count("Tyre", 5)
  edit_sheets("Spoke,900", "Spoke,20")
  edit_sheets("Rim,30", "Rim,10")
  edit_sheets("Tyre,60,50", "Tyre,60,25")
  expect desk.press("l").has("Loaded 12 parts from the sheets.")
  expect ["Spoke", "Rim", "Tyre"].map(name => desk.stock()[name]) == [20, 10, 5]
}

test "sheets are refused if a confirmed build would make a part contain itself" {
  var desk = Desk.example()
  _ = desk.press(three_weeks)
  _ = desk.select("10 Wheel")
  before = desk.press("c")
  saved = copy Fs.files["shop/plan.json"]
  edit_sheets("Wheel,Hub,1", "Hub,Wheel,1")
  reason = "order 1 is built with Hub, so Wheel would contain itself: Wheel > Hub > Wheel"
  screen = desk.press("l")
  expect shows_whole(screen, "Not done: {reason}.") and screen[..12] == before[..12]
  expect Stage.open("shop", today()) fails Refusal { message: reason }
  expect Fs.files["shop/plan.json"] == saved
  expect desk.press("xl").has("Loaded 12 parts from the sheets.")
}

test "the order that's named for a circle is one that differs from the sheets" {
  var desk = Desk.example()
  _ = desk.press(three_weeks)
  _ = desk.select("12 City bike")
  _ = desk.press("c\t")
  _ = desk.select("10 Wheel")
  _ = desk.press("c")
  edit_sheets("Wheel,Hub,1", "Hub,City bike,1")
  expect shows_whole(
    desk.press("l"),
    "order 2 is built with Hub, so Wheel would contain itself: Wheel > Hub > City bike > Wheel",
  )
}

test "a saved plan whose confirmed builds alone make a circle is refused, and left alone" {
  write_sheets(parts_csv, no_assemblies)
  orders = [(1, "wheel", "spoke"), (2, "spoke", "wheel")].map(((number, part, component)) => {
    `{"number":`
      + "{number}"
      + `,"part":"`
      + part
      + `","quantity":1,"start":"2027-02-01",`
      + `"due":"2027-02-08","components":[{"part":"`
      + component
      + `","quantity":1}],"causes":[]}`
  })

  saved = `{"next_number":3,"confirmed":[` + orders.join(",") + "]}"
  Fs.files["shop/plan.json"] = copy saved.bytes
  expect Stage.open("shop", today()) fails Refusal {
    message: "order 2 is built with Wheel, so Spoke would contain itself: Spoke > Wheel > Spoke",
  }

  expect Fs.files["shop/plan.json"] == saved
}

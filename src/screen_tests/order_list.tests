// The order list, and confirming, canceling and receiving from it.
import system { FakeDisk }
import ../keys { delete, down, right }
import ./desk { Desk, after, opened, rush_job, shows, ten_bikes }

with Fs, Disk, FileInfo, FileControl = FakeDisk.new()

test "the order list is by date, and flags what's late" {
  screen = after(rush_job + "\t")
  expect screen[1..5] == [
    "Order on Quantity Part Due Status",
    "21 Dec 2026 buy 1000 Spoke 4 Jan 2027 proposed LATE",
    "4 Jan 2027 build 20 Wheel 11 Jan 2027 proposed LATE",
    "11 Jan 2027 build 10 City bike 11 Jan 2027 proposed",
  ]
  expect screen.has("Late: it had to be placed 16 days ago.")
  expect after(rush_job + "\t" + down.repeat(2)).has("Place it in 5 days.")
}

test "Tab enters what was typed, and goes both ways" {
  expect shows(after("\t"), "There's nothing to order.")
  expect after(right + "10\t\t") == after(rush_job)
}

test "c confirms an order, which then outlasts the demand for it" {
  var desk = Desk.small()
  var screen = desk.press(ten_bikes + "\tc")
  expect screen.has("Confirmed order 1 for 1000 Spoke, due 25 Jan 2027.")
  expect screen.has("It's first needed on 25 Jan 2027.")
  expect shows(desk.press("c"), "Not done: that order is already confirmed.")
  expect desk.press("\t" + delete).has("Spoke · · 1000✓ · · · ·")

  screen = desk.press("\t")
  expect screen.has("11 Jan 2027 buy 1000 Spoke 25 Jan 2027 confirmed 1")
  expect screen.has("Nothing needs it now. It stays until you cancel it.")
  expect shows(desk.press("\r"), "10 City bike for the week of 1 Feb 2027")
}

test "a late order that's confirmed says how late it will be" {
  screen = after(rush_job + "\tc")
  expect screen.has("6 Jan 2027 buy 1000 Spoke 20 Jan 2027 confirmed 1 LATE")
  expect screen.has("Late: it arrives 16 days after it's needed.")
}

test "an order isn't confirmed if there's no number left for it" {
  var desk = Desk.small()
  Fs.files["shop/plan.json"] = copy `{"next_number":9223372036854775807}`.bytes
  desk.app = opened()
  expect desk.press(ten_bikes + "\tc").has("Not done: the order numbers have run out.")
}

test "x cancels only a confirmed order, which is then proposed again" {
  expect shows(after(ten_bikes + "\tx"), "Not done: that order is only proposed.")
  expect shows(after(each("\tx", "\tc", "\t\r")), "Not done: there are no orders.")
  expect after(ten_bikes + "\tcx").has("11 Jan 2027 buy 1000 Spoke 25 Jan 2027 proposed")
}

test "parts are received, built into bicycles and delivered" {
  var desk = Desk.small()
  expect desk.press(ten_bikes + "\tcr").has("Received order 1 for 1000 Spoke into stock.")
  expect desk.stock().values() == [1100, 0, 0, 2]
  _ = desk.press("cr")
  expect desk.stock().values() == [380, 0, 0, 22]
  expect shows(desk.press("cr"), "There's nothing to order.")
  expect desk.stock().values() == [380, 10, 0, 2]
  expect desk.press("\td").has("Delivered 10 City bike from stock.")
  expect desk.stock().values() == [380, 0, 0, 2] and desk.app.workshop.book.demand.is_empty()
  expect opened().workshop.schedule.parts[0].stock == 380
}

test "a second receipt adds to the first" {
  var desk = Desk.small()
  _ = desk.press(ten_bikes + "\tcr\t20\r\t")
  expect desk.press("cr").has("Received order 2 for 500 Spoke into stock.")
  expect desk.stock()["Spoke"] == 1600
}

test "nothing is built or delivered from stock that isn't there" {
  var desk = Desk.small()
  expect desk.press("d").has("Not done: there's no demand in this cell.")
  expect desk.press(ten_bikes + "d").has("Not done: that takes 10 City bike, and the stock is 0.")
  expect desk.press("\t" + down + "cr").has("Not done: that takes 720 Spoke, and the stock is 100.")
  expect desk.stock().values() == [100, 0, 0, 2] and desk.app.workshop.book.confirmed.size == 1
}

test "a build that lacks its second part doesn't use up its first" {
  var desk = Desk.small()
  _ = desk.press(down + right.repeat(4) + "1\r" + down + "s0\r" + down.repeat(3) + "s3\r")
  expect desk.press("\t" + down + "cr").has("Not done: that takes 6 Spoke, and the stock is 0.")
  expect desk.stock().values() == [0, 0, 0, 3]
}

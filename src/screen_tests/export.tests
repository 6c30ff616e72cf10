// The exports that `e` writes.
import io
import system { FakeDisk }
import ./desk { Desk, after, rush_job, shows, three_weeks }

with Fs, Disk, FileInfo, FileControl = FakeDisk.new()

test "e exports the order list" {
  expect after(rush_job + "e")
    .has("Exported 3 orders to orders.csv. The outlook is in outlook.csv.")
  expect Fs.files["shop/orders.csv"]
    == "\u{feff}order_on,action,quantity,part,due,status,late\r\n"
      + "2026-12-21,buy,1000,Spoke,2027-01-04,proposed,yes\r\n"
      + "2027-01-04,build,20,Wheel,2027-01-11,proposed,yes\r\n"
      + "2027-01-11,build,10,City bike,2027-01-11,proposed,no\r\n"
}

test "the export flags a confirmed order that's late" {
  _ = after(rush_job + "\tce")
  expect Fs.files["shop/orders.csv"].contains(
    "2027-01-06,buy,1000,Spoke,2027-01-20,confirmed 1,yes"
  )
}

test "e exports the outlook" {
  var desk = Desk.example()
  expect desk.outlook().is_empty()
  _ = desk.press(three_weeks)
  expect desk.outlook() == [
    "2027-01-18,6,City bike,6,2027-01-18,0",
    "2027-01-25,10,City bike,10,2027-01-25,0",
    "2027-02-01,12,City bike,0,2027-02-03,2",
  ]
}

test "an export that fails says so" {
  var desk = Desk.small()
  Fs.free_bytes = 0
  expect shows(desk.press("e"), "Not done: can't save shop/orders.csv")
}

test "if the order list can't be exported, the outlook isn't either" {
  var desk = Desk.example()
  io.make_folders("shop/orders.csv")
  expect desk.press("e").any(line => line.starts_with("Not done: can't save shop/orders.csv"))
  expect not Fs.files.has("shop/outlook.csv")
}

test "an outlook that can't be exported says so" {
  var desk = Desk.example()
  Fs.denied = ["shop/outlook.csv"]
  expect shows(desk.press("e"), "Not done: can't save shop/outlook.csv")
}

// The trace of an order.
import system { FakeDisk }
import ../keys { delete, down, escape, home, left, right }
import ./desk { three_weeks, Desk, after, shows, ten_bikes, without_borders }

with Fs, Disk, FileInfo, FileControl = FakeDisk.new()

test "Enter traces an order back to the bicycles" {
  screen = without_borders(after(ten_bikes + down + "4\t\r"))
  expect screen[1].contains("Why buy 1000 Spoke on 11 Jan 2027, due 25 Jan 2027?")
  expect screen[2..14] == [
    "Caused by",
    "4 Cargo bike for the week of 1 Feb 2027",
    "10 City bike for the week of 1 Feb 2027",
    "How many",
    "1080 needed on 25 Jan 2027, less 100 available, leaves 980 short",
    "That takes 2 batches of 500, with 20 to spare",
    "Needed for",
    "1080 Spoke to build 30 Wheel on 25 Jan 2027",
    "└ 20 Wheel to build 10 City bike on 1 Feb 2027",
    "└ 10 City bike for the week of 1 Feb 2027",
    "└ 12 Wheel to build 4 Cargo bike on 1 Feb 2027",
    "└ 4 Cargo bike for the week of 1 Feb 2027",
  ]
}

test "an order can be traced from its cell in the table, and Escape goes back there" {
  to_spokes = ten_bikes + down.repeat(2) + left.repeat(3)
  expect shows(after(to_spokes + "\r"), "Why buy 1000 Spoke on 11 Jan 2027")
  expect after(to_spokes + "\r" + escape) == after(to_spokes)
  expect shows(after(to_spokes + left + "\r"), "Not done: there's no order in this cell.")
}

test "a trace names a week's bicycles once, and says if that demand has changed" {
  (typed, cause) = each(
    ("20\r", "20 City bike for the week of 1 Feb 2027"),
    ("4\r", "10 City bike for the week of 1 Feb 2027 (now 4)"),
    (delete, "10 City bike for the week of 1 Feb 2027 (now 0)"),
  )

  confirm_bikes = ten_bikes + "\t" + down.repeat(2) + "c\t"
  screen = without_borders(after(confirm_bikes + typed + "\t" + home + "\r"))
  expect screen[2..5] == ["Caused by", cause, "How many"]
}

test "a trace adds up all of the day's needs" {
  var desk = Desk.example([("Cargo bike,0,1,7", "Cargo bike,0,1,3")])
  _ = desk.press(right.repeat(5) + "22" + down + "10\r")
  _ = desk.select("50 Wheel")
  expect shows(desk.press("\r"), "70 needed on 5 Feb 2027, less 20 available, leaves 50 short")
}

// The lines from a heading to the bottom of the trace's panel.
fn below(heading: Str, screen: [Text]) -> List<Text> {
  lines = without_borders(screen)
  first = (lines.find(heading) else panic("the trace has no {heading}")) + 1
  last = lines.find_last_where(line => line.contains("──")) else panic("the panel has no border")
  lines[first..last]
}

test "a trace ends at a confirmed order, whose own trace has what it was confirmed for" {
  var desk = Desk.example()
  _ = desk.press(three_weeks)
  _ = desk.select("30 Wheel")
  _ = desk.press("c")
  _ = desk.select("1000 Spoke")
  expect below("Needed for", desk.press("\r"))
    == ["1080 Spoke to build 30 Wheel on 25 Jan 2027 (confirmed order 1)"]

  _ = desk.press(escape)
  _ = desk.select("30 Wheel")
  expect below("Caused by", desk.press("\r")) == [
    "12 City bike for the week of 1 Feb 2027",
    "Confirmed as order 1",
    "The demand above is what the order was confirmed for.",
  ]
}

test "a build that's reached by two paths is followed back only once" {
  var desk = Desk.example([
    ("Wheel,20,10,4", "Wheel,20,10,7"),
    ("Cargo box,4,4,28", "Cargo box,4,4,28\nBolt,0,1,0"),
    ("Wheel,Tyre,1", "Wheel,Tyre,1\nCity frame,Bolt,2\nWheel,Bolt,1"),
  ])

  _ = desk.press(right.repeat(8) + "28\r")
  _ = desk.select("70 Bolt")
  expect below("Needed for", desk.press("\r")) == [
    "30 Bolt to build 15 City frame on 19 Feb 2027",
    "└ 26 City frame to build 26 City bike on 26 Feb 2027",
    "└ 28 City bike for the week of 1 Mar 2027",
    "40 Bolt to build 40 Wheel on 19 Feb 2027",
    "└ 52 Wheel to build 26 City bike on 26 Feb 2027 (see above)",
  ]
}

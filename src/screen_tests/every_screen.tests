// What holds on every screen: undo, saving, and fitting the terminal.
import system { FakeDisk }
import extra/term_ui as ui
import ../book { Confirmed }
import ../files
import ../keys { down, escape, left, right, up }
import ./desk {
  Desk, Digits, Extent, Words, after, all_keys, figure_of, long_name, opened, shows, ten_bikes,
}

with Fs, Disk, FileInfo, FileControl = FakeDisk.new()

test "u undoes one change at a time, on the disk too" {
  var desk = Desk.small()
  expect shows(desk.press(ten_bikes + "\tcxu"), "confirmed 1")
  expect not shows(desk.press("u"), "confirmed")
  expect shows(desk.press("c"), "confirmed 2")
  expect shows(desk.press("uu"), "There's nothing to order.")
  expect opened().workshop.schedule.orders.is_empty()
  expect shows(desk.press("u"), "Not done: there's nothing to undo.")
}

test "entering a figure that's already there isn't a change to undo" {
  same_again = each(up + "10\r", "s0\r")
  screen = after(ten_bikes + down + "4\r" + left + same_again + "u")
  expect screen[3..5] == ["City bike · · · · · 10 ·", "Cargo bike · · · · · · ·"]
}

test "a change that can't be saved is refused, and can be tried again" {
  var desk = Desk.small()
  Fs.free_bytes = 0
  screen = desk.press(right.repeat(4) + "10\r")
  expect shows(screen, "Not done: can't save") and screen.has("Spoke · · · · · · ·")
  Fs.free_bytes = 1_000_000
  expect desk.press("\r" + left) == after(ten_bikes)
}

test "after a save that failed at its very end, entering the old figure again saves that" {
  var desk = Desk.small()
  _ = desk.press(down.repeat(2) + "s220\r")

  // The new file is synced and takes its name, and then the folder can't be synced.
  Fs.syncs_before_failure = 1
  expect shows(desk.press("s5000\r"), "Not done: can't save")
  Fs.syncs_before_failure = none
  expect desk.press(escape + "s220\r").has("The stock of Spoke is now 220.")
  expect opened().workshop.schedule.parts[0].stock == 220
}

type Choices = List<u8> where it.size <= 25

test "whatever is pressed, on a screen of any size, the disk has what's shown" (
  choices: Choices,
  width: Extent,
  height: Extent,
) {
  var desk = Desk.small((width, height))
  for choice in choices {
    key = all_keys[choice % all_keys.size]
    before = copy desk.app.workshop.book.confirmed
    asked_about = if desk.app.cover is :new_day_dialog(number, _) { some(number) } else { none }
    _ = desk.press(key)
    expect files.load_book("shop") == desk.app.workshop.book.value

    // Only receiving, canceling and undoing can take a confirmed order away.
    if not ["r", "x", "u"].has(key) {
      now = desk.app.workshop.book.confirmed
      for at, order in before {
        may_have_new_day = key.starts_with("n2027") or asked_about == order.number
        expect now[at] == Confirmed {
          ..order,
          new_day: if may_have_new_day { now[at].new_day } else { order.new_day },
        }
      }
    }
  }
}

test "the keys fit on one line of a standard terminal" {
  expect after(ten_bikes + each("", "\t")).last() is some(line)
    and line.contains("u undo l load e export q quit")
}

// Each run of digits on the screen, unless an ellipsis beside it says that it isn't whole.
fn figures_on(screen: [Text]) -> List<Text> {
  var figures = List<Text>()
  for line in screen {
    var spaced = ""
    for char in line.replace(",", "").chars {
      spaced.push_char(if char.is_digit() or char == '…' { char } else { ' ' })
    }

    figures.append(spaced.words().filter(word => not word.contains("…")).map(word => copy word))
  }

  figures
}

test "whatever a part's name and figures, 80 columns show no figure that a wide screen doesn't" (
  name: Words,
  letter_choice: u8,
  stock: Digits,
  batch: Digits,
  demand: Digits,
  lead_days: u8,
) {
  spoke = long_name(name, ["x", "é", "車", "x\tx", "e\u{301}"][letter_choice % 5])
  var desk = Desk.new(
    "part,stock,batch,lead_days\nBike,0,1,0\n{spoke},{figure_of(stock)},{figure_of(batch)},{lead_days}\n",
    "assembly,part,quantity\nBike,{spoke},2\n",
  )
  expect figures_on(desk.press(figure_of(demand))[3..4]).all(figure => figure == figure_of(demand))
  for keys in ["\r" + left, down + down, "\t", "\r", "\rc", "o", "\r"] {
    narrow = desk.press(keys)
    var wide = Desk { app: desk.app, session: ui.Session.new((400, 24)) }
    whole = figures_on(wide.press(""))
    expect figures_on(narrow).all(figure => whole.has(figure))
  }
}

// Where the order list's selection goes.
import system { FakeDisk }
import ../keys { down, escape, home, right, shift_down, up }
import ../samples { day }
import ./desk { Desk, Rush, foot, new_day_hint, shows }

with Fs, Disk, FileInfo, FileControl = FakeDisk.new()

// Has eight late orders and one that isn't, with the first selected.
fn Desk.with_late_orders() -> Desk {
  var desk = Desk.example()
  expect shows(desk.press(right + "100\r\t" + home), "8 late orders")
  desk
}

fn Desk.confirmed_parts(self) -> List<Text> {
  @app.workshop.book.confirmed.map(order => @app.workshop.catalog.name_of(order.part))
}

test "confirming down the list takes the late orders in turn" {
  var desk = Desk.with_late_orders()
  screen = desk.press(("c" + down).repeat(8))
  expect desk.confirmed_parts()
    == ["Steel tube", "Spoke", "Rim", "Hub", "Tyre", "City frame", "Saddle", "Wheel"]
  expect screen.has("8 Jan 2027 build 98 City bike 11 Jan 2027 proposed")
}

test "n acts on the order that was confirmed, and Down still goes on from its old place" {
  var desk = Desk.with_late_orders()
  expect foot(desk.press("cn2027-01-29\r")).has("Promised for 29 Jan 2027.")
  expect desk.press(down + "c").has("Confirmed order 2 for 6000 Spoke, due 27 Jan 2027.")
  expect desk.confirmed_parts()[0] == "Steel tube"
    and desk.app.workshop.book.order(1).new_day?.day_number() == day("2027-01-29")
}

// The part of the order that's selected after these keys.
fn selected_after(keys: Str) -> Text {
  var desk = Desk.with_late_orders()
  foot(desk.press(keys))[0]
}

test "Up goes to the order before the old place, or stays if there's none" {
  expect selected_after(down + down + "c" + up) == "Spoke"
  expect selected_after("c" + up) == "Steel tube"
  expect selected_after("c" + up + up) == "Wheel"
}

test "the old place outlasts whatever is done with n, but no other key" {
  expect selected_after("cn" + each(escape, "\r", "soon\r" + up + down + escape) + down) == "Spoke"
  expect selected_after(down.repeat(5) + "cn" + down) == "Saddle"

  other = each("c", "e", "z", "N", right, escape, "\t\t", "\r\r", "o" + escape, "l", shift_down)
  expect selected_after("c" + other + down) == "City bike"
}

test "a proposal that takes the old place is reached by both Down and Up" {
  var desk = Desk.example()
  _ = desk.press(right + "30\r30\r")
  _ = desk.select("2000 Spoke")
  screen = desk.press("c" + each(down, up))
  expect screen.has("21 Dec 2026 buy 1000 Spoke 11 Jan 2027 proposed LATE")
  expect foot(screen)[..2] == ["Spoke", "Late: it had to be placed 16 days ago."]
}

test "when confirming is undone, the selection keeps its row" {
  var desk = Desk.with_late_orders()
  screen = desk.press("cu")
  expect screen[2].contains(" Steel tube ") and screen[2].ends_with("proposed LATE")
  expect desk.app.selection.row == 7 and screen[9].contains(" 180 Wheel ")
  expect foot(screen)[0] == "Wheel"
}

// A row of the order list, by what stays the same when other orders are confirmed.
type Listing { start: Int, part: Int, number: Int? }

fn Desk.listings(self) -> List<Listing> {
  schedule = @app.workshop.schedule
  schedule.by_date.map(id => {
    order = schedule.orders[id]
    number = if order.status is :confirmed(found, _) { some(Int(found)) } else { none }
    Listing { start: order.start, part: order.part, number }
  })
}

test "after confirming any order, an arrow passes over none that was on that side of it" (
  rush: Rush,
  turns: [(u8, Bool, Bool); 6],
) {
  var desk = Desk.with_rush(rush)
  for (choice, gives_day, goes_down) in turns {
    before = desk.listings()
    if before.is_empty() { return }
    row = choice % before.size
    if before[row].number is not none { continue }

    // Going there by keys would be several times slower.
    desk.app.selection.row = row
    screen = desk.press("c")
    expect shows(screen, "Confirmed order")
    if gives_day and screen.has(new_day_hint) { _ = desk.press("n2027-01-07\r") }
    followed = desk.app.selection.row
    expect desk.listings()[followed].number == Int(desk.app.workshop.book.confirmed.size)

    _ = desk.press(if goes_down { down } else { up })
    selected = desk.app.selection.row
    for at, listing in desk.listings() {
      was_at = before.find(listing) else continue
      if was_at == row { continue }
      if goes_down == (was_at > row) {
        expect selected != followed and if goes_down { selected <= at } else { selected >= at }
      } else if selected != followed {
        expect if goes_down { selected > at } else { selected < at }
      }
    }
  }
}

test "c and Down, over and over, leave no proposal behind" (rush: Rush) {
  var desk = Desk.with_rush(rush)
  for _ in 0..20 {
    _ = desk.press("c" + down)
    expect desk.listings()[..desk.app.selection.row].all(listing => listing.number is not none)
  }
}

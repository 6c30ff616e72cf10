// The question whether to load sheets that would lose stock.
import system { FakeDisk }
import extra/term_ui as ui
import ../basics { Refusal }
import ../keys { down, escape, home, pasted, right }
import ../samples { assemblies_csv, parts_csv, today }
import ../stage { Stage }
import ../view
import ./desk {
  Desk, Extent, all_keys, edit_sheets, fifty_bikes, listed, opened, shows, shows_whole,
  write_sheets,
}

with Fs, Disk, FileInfo, FileControl = FakeDisk.new()

test "renaming a part doesn't lose its stock without asking" {
  var desk = Desk.example()
  _ = desk.press(right.repeat(5) + "20\r" + home)
  desk.count("Spoke", 20)
  saved = copy Fs.files["shop/plan.json"]
  edit_sheets("Spoke", "Spoke 2mm")
  expect listed(desk.press("l")) == ["Spoke: 20 in stock, gone from the sheet"]
  expect Fs.files["shop/plan.json"] == saved

  screen = desk.press(escape)
  expect shows(screen, "Spoke: 20 in stock, batches") and screen.has("Spoke · · 1000 · · · ·")
  expect Fs.files["shop/plan.json"] == saved

  edit_sheets("Spoke 2mm,900", "Spoke 2mm,20")
  expect desk.press("ly\t").has("11 Jan 2027 buy 1000 Spoke 2mm 1 Feb 2027 proposed")
  expect desk.press("l").has("Loaded 12 parts from the sheets.")
  expect opened().workshop.book.stock.is_empty()
}

// Has the question open, about two parts.
fn Desk.asked() -> Desk {
  var desk = Desk.example()
  _ = desk.press(fifty_bikes + "\tc\t")
  desk.count("Spoke", 20)
  desk.count("Rim", 7)
  edit_sheets("Spoke,900", "Spoke,850")
  edit_sheets("Rim,30", "Rim,12")
  expect listed(desk.press("l"))
    == ["Rim: 7 in stock, 12 in the sheet", "Spoke: 20 in stock, 850 in the sheet"]
  desk
}

test "declining keeps the undo, and accepting loads the sheets as they were listed" {
  var desk = Desk.asked()
  _ = desk.press(escape + "u")
  expect desk.stock()["Rim"] == 30
  expect listed(desk.press("l")) == ["Spoke: 20 in stock, 850 in the sheet"]
  edit_sheets("Spoke,850", "Spoke,600")
  expect desk.press("y").has("Loaded 12 parts from the sheets.")
  expect desk.stock()["Spoke"] == 850 and desk.stock()["Rim"] == 12
}

test "the table's and the order list's keys do nothing while the question is open" {
  var desk = Desk.asked()
  screen = desk.press(escape + each("", "\t", "\t" + down) + "l")
  before = copy desk.app
  files_before = copy Fs.files
  for key in all_keys.filter(key => key != escape) + ["Y", pasted("y")] {
    expect desk.press(key) == screen
  }

  expect desk.app.cursor == before.cursor and desk.app.selection.row == before.selection.row
  expect desk.app.screen == before.screen and desk.app.history == before.history
  _ = desk.press("q")
  expect desk.session.has_quit() and Fs.files == files_before
}

test "Escape goes back to the screen that the question covered" {
  var desk = Desk.asked()
  before = desk.press(escape + each("", "\t" + down))
  expect desk.press("l" + escape) == before
}

test "sheets that are refused aren't asked about" {
  var desk = Desk.asked()
  (from, to, reason) = each(
    ("Hub,45", "Hub,lots", "stock has to be a whole number"),
    ("City bike", "Town bike", "the plan still uses city bike"),
    ("Spoke,850,500,21", "Spoke,850,500,9000000", "year"),
  )

  edit_sheets(from, to)
  screen = desk.press(escape + "l")
  expect shows(screen, "Not done: ") and shows(screen, reason) and listed(screen).is_empty()
  expect Stage.open("shop", today()) fails Refusal { .. }
}

test "if accepting can't be saved, the question stays open" {
  var desk = Desk.asked()
  Fs.free_bytes = 0
  screen = desk.press("y")
  expect shows(screen, "Not done: can't save") and listed(screen).size == 2
  expect desk.stock()["Spoke"] == 20

  Fs.free_bytes = 1_000_000
  _ = desk.press("y")
  expect desk.stock()["Spoke"] == 850
}

test "if accepting can't be saved at the start, the question stays open" {
  _ = Desk.asked()
  var stage = Stage.open("shop", today()), session = ui.Session.new((80, 24))
  Fs.free_bytes = 0
  session.send_keys("y")
  frame = session.render((edit provider) => with ui.View = edit provider { view.show(edit stage) })
  expect frame.text().contains("Not done: can't save") and stage is :asking(_)
}

test "the question scrolls through every part at risk, and cuts no name short" {
  names = List.filled_by(40, at => "{"Spoke stainless ".repeat(at % 7)}no. {at.zero_pad(2)}")
  var desk = Desk.new(parts_csv + names.map(name => "\n{name},1,1,1").join(""), assemblies_csv)
  _ = desk.go_to(names[0])
  _ = desk.press(("s7\r" + down).repeat(40))

  write_sheets(parts_csv, assemblies_csv)
  var screen = desk.press("l"), unseen = copy names
  expect shows(screen, "your stock of 40 parts")
  for _ in 0..80 {
    unseen.retain(name => not shows_whole(screen, "{name}: 7 in stock, gone from the sheet"))
    screen = desk.press(down)
  }

  expect unseen.is_empty()
}

test "the question can be answered on a screen of any size" (width: Extent, height: Extent) {
  var desk = Desk.small()
  desk.count("Spoke", 220)
  edit_sheets("Spoke,100", "Spoke,950")
  desk.session.resize((width, height))
  _ = desk.press("l" + down)
  expect desk.stock()["Spoke"] == 220
  _ = desk.press("y")
  expect desk.stock()["Spoke"] == 950
}

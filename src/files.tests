import csv
import sim
import system { FakeDisk }
import ./basics { Refusal }
import ./samples { date, week }

with Fs, Disk, FileInfo, FileControl = FakeDisk.new()

fn book_with(quantity: Size) -> Book {
  var book = Book.new()
  book.set_demand("bike", week("2027-02-01"), quantity)
  book
}

test "whatever fails during a save, the file has the old book or the new one" {
  io.make_folders("shop")
  save_book("shop", book_with(1))
  is_saved = simulate(() => sim.with_crashes(() => {
    save_book("shop", book_with(2)) catch _ { return false }
    true
  }))

  Disk.restart(Sim.below(9))
  found = load_book("shop")
  expect found == book_with(2) or (not is_saved and found == book_with(1))
}

test "a book that can't be read isn't taken for an empty one" {
  io.make_folders("shop")
  save_book("shop", book_with(1))
  Fs.denied = ["shop/plan.json"]
  expect load_book("shop") fails Refusal { .. }

  Fs.denied = []
  Fs.failing_calls = [each(0..10)]
  found = load_book("shop") catch _ { return }
  expect found == book_with(1)
}

test "any book reads back as it was saved, and is only refused for a name that isn't a key" (
  book: Book,
) {
  io.make_folders("shop")
  save_book("shop", book)
  expect json.decode_saved<Book>(io.read("shop/plan.json")) == book
  if book.part_keys().all(key => key == unicode.name_key(key)) {
    expect load_book("shop") == book
  } else {
    expect load_book("shop") fails Refusal { .. }
  }
}

test "whatever a part is called, a book with its key is accepted" (name: Text) {
  var sheet = csv.Writer.for_programs(',')
  sheet.write_row(["part", "stock", "batch", "lead_days"])
  sheet.write_row([if unicode.trim(name).is_empty() { "Rim" } else { name }, "0", "1", "0"])
  part = Catalog.parse(sheet.take_text(), "assembly,part,quantity").parts[0]
  var book = Book.new()
  book.set_stock(part, 5)
  io.make_folders("shop")
  save_book("shop", book)
  expect load_book("shop").stock_of(part) == 5
}

// The program wrote this before there were new days.
const earlier_plan =
  `{"stock":{},"demand":[{"part":"city bike","week":"2027-02-01","quantity":12}],`
    + `"confirmed":[{"number":1,"part":"spoke","quantity":1000,"start":"2027-01-06",`
    + `"due":"2027-01-27","components":[],`
    + `"causes":[{"part":"city bike","week":"2027-02-01","quantity":12}]}],"next_number":2}`

test "a plan from before there were new days opens with none" {
  Fs.files["shop/plan.json"] = copy earlier_plan.bytes
  order = load_book("shop").order(1)
  expect order.due == date("2027-01-27") and order.new_day is none
}

test "a plan that gives a build a new day is damaged" {
  purchase = earlier_plan.replace(`"components"`, `"new_day":"2027-02-03","components"`)
  Fs.files["shop/plan.json"] = copy purchase.bytes
  expect load_book("shop").order(1).new_day == date("2027-02-03")

  build = purchase.replace("[]", `[{"part":"wire","quantity":1}]`)
  Fs.files["shop/plan.json"] = copy build.bytes
  expect load_book("shop") fails Refusal { .. }
}

import sim
import system { FakeDisk }
import ./samples { week }

with Fs, Disk, FileInfo, FileControl = FakeDisk.new()

fn book_with(quantity: Size) -> Book {
  var book = Book.new()
  book.set_demand("bike", week("2027-02-01"), quantity)
  book
}

test "whatever fails during a save, the file has the old book or the new one" {
  io.make_folders("shop")
  save_book("shop", book_with(1))
  is_saved = simulate(() => sim.with_crashes(() => {
    save_book("shop", book_with(2)) catch _ { return false }
    true
  }))

  Disk.restart(Sim.below(9))
  found = load_book("shop")
  expect found == book_with(2) or (not is_saved and found == book_with(1))
}

test "any book reads back as it was saved" (book: Book) {
  io.make_folders("shop")
  save_book("shop", book)
  expect load_book("shop") == book
}

// The files in the workshop's folder.
import io
import json
import unicode
import ./basics { refusal }
import ./book { Book }
import ./catalog { Catalog, assemblies_sheet, parts_sheet }

const book_file = "plan.json"
pub const orders_file = "orders.csv"
pub const outlook_file = "outlook.csv"

// Keeps a second copy of the program from overwriting this one's changes, until it's dropped.
pub fn lock(folder: Path) -> io.Lock {
  io.lock("{folder}/", 0s) catch e {
    if e.reason is :busy { fail refusal("this plan is already open in another window") }
    fail refusal("can't open {e.unquoted()}")
  }
}

pub fn load_catalog(folder: Path) -> Catalog {
  Catalog.parse(read_sheet(folder, parts_sheet), read_sheet(folder, assemblies_sheet))
}

fn read_sheet(folder: Path, name: Str) -> Text {
  io.read_text("{folder}/{name}") catch e { fail refusal("can't read {e.unquoted()}") }
}

pub fn load_book(folder: Path) -> Book {
  saved = io.read("{folder}/{book_file}") catch e {
    if e.reason is :missing { return Book.new() }
    fail refusal("can't read {e.unquoted()}")
  }

  book = json.decode_saved<Book>(saved) catch e { fail refusal("{book_file} is damaged: {e}") }

  // Any other spelling would be taken for a part that has left the sheet.
  for written in book.part_keys() {
    key = unicode.name_key(written)
    if written != key {
      fail refusal("{book_file} is damaged: \"{written}\" has to be \"{key}\"")
    }
  }

  book
}

pub fn save_book(folder: Path, book: Book) {
  claim if succeeds {
    last io.save(_, contents) returned _ and contents == json.encode(book)
  }

  io.save("{folder}/{book_file}", json.encode(book)) catch e {
    fail refusal("can't save {e.unquoted()}")
  }
}

pub fn save_export(folder: Path, name: Str, contents: Str) {
  io.save("{folder}/{name}", contents) catch e { fail refusal("can't save {e.unquoted()}") }
}

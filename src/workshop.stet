// The catalog and the book, together with the schedule that follows from them.
import ./basics { Day }
import ./book { Book }
import ./catalog { Catalog }
import ./schedule { Schedule }

// The interface copies its state at every key, so the large values are shared.
pub type Workshop {
  pub readonly catalog: Frozen<Catalog>,
  pub readonly book: Frozen<Book>,
  pub readonly schedule: Frozen<Schedule>,
}

pub fn Workshop.new(take catalog: Frozen<Catalog>, take book: Book, today: Day) -> Workshop {
  schedule = Frozen.of(Schedule.new(catalog.value, book, today))
  Workshop { catalog, book: Frozen.of(book), schedule }
}

pub fn Workshop.today(self) -> Day { @schedule.today }

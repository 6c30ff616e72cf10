// The catalog and the book, together with the schedule and the outlook that follow from them.
import ./basics { Day, date_of, refusal }
import ./book { Book, Confirmed, Usage }
import ./catalog { Catalog }
import ./nesting
import ./origin
import ./outlook { Outlook }
import ./schedule { OrderId, Schedule }

// The interface copies its state at every key, so the large values are shared.
pub type Workshop {
  pub readonly catalog: Frozen<Catalog>,
  pub readonly book: Frozen<Book>,
  pub readonly schedule: Frozen<Schedule>,
  pub readonly outlook: Frozen<Outlook>,
}
  // The schedule is never out of date, so all that's claimed of a new one holds of this one.
  claim @schedule.value == Schedule.new(@catalog.value, @book.value, @schedule.today)

  // Nor is the outlook.
  claim @outlook.value
    == Outlook.new(@schedule.value, nesting.bottom_up(@catalog.value, @book.value))

pub fn Workshop.new(take catalog: Frozen<Catalog>, take book: Book, today: Day) -> Workshop {
  claim if succeeds and not result.schedule.value.orders.any(order => order.is_late) {
    result.outlook.value.is_as_planned(result.schedule.value)
      and every forecast in result.outlook.value.demand { not forecast.is_late() }
  }

  // A purchase is expected on its new day, or today once that has passed.
  claim if succeeds {
    every saved in (old book).confirmed {
      if saved.new_day is some(day) { result.expects(saved.number, max(day.day_number(), today)) }
    }
  }

  claim if succeeds {
    identical(result.catalog.value, (old catalog).value)
      and identical(result.book.value, old book)
      and result.today() == today
  }

  schedule = Frozen.of(Schedule.new(catalog.value, book, today))
  outlook = Frozen.of(Outlook.new(schedule.value, nesting.bottom_up(catalog.value, book)))
  Workshop { catalog, book: Frozen.of(book), schedule, outlook }
}

spec fn Workshop.expects(self, number: Int, day: Int) -> Bool {
  any id, order in @schedule.orders {
    order.status is :confirmed(found, _)
      and found == number
      and @outlook.orders.get(id)?.expected == day
  }
}

pub fn Workshop.today(self) -> Day { @schedule.today }

// Whether the outlook or its part's proposals depend on a confirmed order.
pub fn Workshop.counts_on(self, id: OrderId) -> Bool {
  @outlook.gives_out(@schedule.value, id) or @schedule.proposals_rely_on(@catalog.value, id)
}

// What confirming a proposed order commits to. A late one can't be placed before today, so its
// dates are the earliest that can still be met.
pub fn Workshop.confirmation(self, id: OrderId) -> Confirmed {
  spec proposal = @schedule.orders[id]
  spec listed = @catalog.parts[proposal.part]
  claim if succeeds {
    proposal.status is :proposed(_)
      and result.part == listed.key
      and result.quantity == proposal.quantity
  }

  claim if succeeds {
    result.start.day_number() == max(proposal.start, @today())
      and result.due.day_number() == result.start.day_number() + listed.lead_days
  }

  claim if succeeds {
    result.components.size == listed.components.size and every at, each in listed.components {
      result.components[at].part == @catalog.parts[each.part].key
        and result.components[at].quantity == each.quantity
    }
  }

  order = @schedule.orders[id]
  if order.status is :confirmed(_, _) { fail refusal("that order is already confirmed") }

  part = @catalog.parts[order.part]
  start = date_of(max(order.start, @today()))
  due = start.plus_days(part.lead_days) else fail refusal("it would arrive after the year 9999")
  components = part.components.map(each => Usage {
    part: @catalog.parts[each.part].key,
    quantity: each.quantity,
  })

  causes = origin.causes(self, id)
  Confirmed {
    number: @book.next_number,
    part: part.key,
    quantity: order.quantity,
    start,
    due,
    components,
    causes,
  }
}

// Puts into words the lines below the order list, which are about the selected order.
import ./basics { Day, day_text }
import ./schedule { Order, OrderId }
import ./wording { days }
import ./workshop { Workshop }

pub data Foot {
  // The list cuts a long name short, so the foot has all of it.
  name: Text,
  standing: Text,
  promise: Text?,
  expectation: Text?,
  hint: Text?,
}

pub fn Foot.new(workshop: Workshop, id: OrderId) -> Foot {
  order = workshop.schedule.orders[id]
  new_day = new_day_of(workshop, order)
  is_delayed = workshop.outlook.orders[id].expected > (new_day else order.due)
  takes_new_day = order.status is :confirmed(_, _) and not order.is_build
  Foot {
    name: workshop.catalog.parts[order.part].name,
    standing: standing(workshop, id),
    promise: new_day.map(day => "Promised for {day_text(day)}."),
    expectation: if is_delayed { expectation(workshop, id) } else { none },
    hint: if takes_new_day { "Press n to enter a new day from the supplier." } else { none },
  }
}

// Says in a sentence how the order stands.
fn standing(workshop: Workshop, id: OrderId) -> Text {
  order = workshop.schedule.orders[id]
  today = workshop.today()
  if order.status is :confirmed(_, needed_on) {
    if order.due < today { return "Late: it was due {days(today - order.due)} ago." }
    needed = needed_on else {
      if workshop.counts_on(id) { return "The plan still counts on it." }
      return "Nothing needs it now. It stays until you cancel it."
    }

    if needed < order.arrival {
      return "Late: it arrives {days(order.arrival - needed)} after it's needed."
    }

    return "It's first needed on {day_text(needed)}."
  }

  if order.is_late {
    return "Late: it had to be placed {days(today - order.start)} ago."
  }

  if order.start == today { "Place it today." } else { "Place it in {days(order.start - today)}." }
}

fn new_day_of(workshop: Workshop, order: Order) -> Day? {
  :confirmed(number, _) = order.status else return none
  workshop.book.order(number).new_day.map(date => date.day_number())
}

fn expectation(workshop: Workshop, id: OrderId) -> Text {
  forecast = workshop.outlook.orders[id]
  day = wording.expected_day(forecast.expected)
  awaited = forecast.waits_for else return "Expected {day}."
  "Expected {day}, waiting for {workshop.catalog.parts[workshop.schedule.orders[awaited].part].name}."
}

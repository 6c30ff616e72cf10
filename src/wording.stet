// How orders and demand are described, on the screen and in the exports alike.
import ./basics { Day, day_text }
import ./outlook { DemandForecast }
import ./schedule { Order, OrderId }
import ./workshop { Workshop }

const beyond_calendar = "after 9999"

pub fn action(order: Order) -> Str {
  if order.is_build { "build" } else { "buy" }
}

pub fn status(order: Order) -> Text {
  match order.status {
    :proposed(_) => "proposed"
    :confirmed(number, _) => "confirmed {number}"
  }
}

// Says in a sentence how the order stands.
pub fn standing(workshop: Workshop, id: OrderId) -> Text {
  order = workshop.schedule.orders[id]
  today = workshop.today()
  if order.status is :confirmed(_, needed_on) {
    if order.due < today { return "Late: it was due {days(today - order.due)} ago." }
    needed = needed_on else {
      if workshop.counts_on(id) { return "The plan still counts on it." }
      return "Nothing needs it now. It stays until you cancel it."
    }

    if needed < order.arrival {
      return "Late: it arrives {days(order.arrival - needed)} after it's needed."
    }

    return "It's first needed on {day_text(needed)}."
  }

  if order.is_late {
    return "Late: it had to be placed {days(today - order.start)} ago."
  }

  if order.start == today { "Place it today." } else { "Place it in {days(order.start - today)}." }
}

pub fn expected_day(day: Int) -> Text { day_text(Day.of(day) else return beyond_calendar) }

// When all of the demand is ready. `format` writes a day that's in the calendar.
pub fn ready(forecast: DemandForecast, format: fn(Day) -> Text) -> Text {
  lot = forecast.completed_by else return "in stock"
  format(Day.of(lot.expected) else return beyond_calendar)
}

pub fn days(count: Int) -> Text { count.with_noun("day", "days") }

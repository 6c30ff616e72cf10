// How an order is described, on the screen and in the exported list alike.
import ./basics { Day }
import ./catalog { Part }
import ./schedule { Order }

pub fn action(part: Part) -> Str {
  if part.is_assembly() { "build" } else { "buy" }
}

pub fn status(order: Order) -> Text {
  match order.status {
    :proposed(_) => "proposed"
  }
}

// Says in a sentence how the order stands.
pub fn standing(order: Order, today: Day) -> Text {
  if order.is_late {
    return "Late: it had to be placed {days(today - order.start)} ago."
  }

  if order.start == today { "Place it today." } else { "Place it in {days(order.start - today)}." }
}

pub fn days(count: Int) -> Text { count.with_noun("day", "days") }

// How orders and demand are described, on the screen and in the exports alike.
import ./basics { Day, day_text }
import ./outlook { DemandForecast }
import ./schedule { Order }

const beyond_calendar = "after 9999"

pub fn action(order: Order) -> Str {
  if order.is_build { "build" } else { "buy" }
}

pub fn status(order: Order) -> Text {
  match order.status {
    :proposed(_) => "proposed"
    :confirmed(number, _) => "confirmed {number}"
  }
}

pub fn expected_day(day: Int) -> Text { day_text(Day.of(day) else return beyond_calendar) }

// When all of the demand is ready. `format` writes a day that's in the calendar.
pub fn ready(forecast: DemandForecast, format: fn(Day) -> Text) -> Text {
  lot = forecast.completed_by else return "in stock"
  format(Day.of(lot.expected) else return beyond_calendar)
}

pub fn days(count: Int) -> Text { count.with_noun("day", "days") }

// The order list and the outlook as CSV, for a spreadsheet.
import csv
import ./basics { date_of }
import ./wording
import ./workshop { Workshop }

// Without this, Excel misreads letters that aren't ASCII.
const byte_order_mark = "\u{feff}"

pub fn order_list(workshop: Workshop) -> Text {
  var sheet = csv.Writer.for_people(',', [:general, :general, :general, :words])
  sheet.write_row(["order_on", "action", "quantity", "part", "due", "status", "late"])
  for id in workshop.schedule.by_date {
    order = workshop.schedule.orders[id]
    part = workshop.catalog.parts[order.part]
    sheet.write_row([
      "{date_of(order.start)}",
      wording.action(order),
      "{order.quantity}",
      part.name,
      "{date_of(order.due)}",
      wording.status(order),
      if order.is_late { "yes" } else { "no" },
    ])
  }

  byte_order_mark + sheet.take_text()
}

pub fn outlook(workshop: Workshop) -> Text {
  var sheet = csv.Writer.for_people(',', [:general, :general, :words])
  sheet.write_row(["week", "quantity", "part", "on_time", "ready", "days_late"])
  for forecast in workshop.outlook.demand {
    sheet.write_row([
      "{date_of(forecast.monday)}",
      "{forecast.quantity}",
      workshop.catalog.parts[forecast.part].name,
      "{forecast.on_time}",
      wording.ready(forecast, day => "{date_of(day)}"),
      "{forecast.days_late()}",
    ])
  }

  byte_order_mark + sheet.take_text()
}

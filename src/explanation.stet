// Puts an order's origin into words.
import ./basics { day_text }
import ./book { Demand }
import ./origin { Link }
import ./schedule { Order, OrderId }
import ./wording
import ./workshop { Workshop }

// A line at depth 0 is a heading.
pub data Line { depth: Size = 1, text: Text }

pub data Explanation { title: Text, lines: List<Line> }

pub fn Explanation.new(workshop: Workshop, id: OrderId) -> Explanation {
  order = workshop.schedule.orders[id]
  var lines: List<Line> = [Line { depth: 0, text: "Caused by" }]
  for demand in origin.causes(workshop, id) {
    lines.push(Line { text: demand_text(workshop, demand) })
  }

  match order.status {
    :proposed(shortage) => lines.append(proposal_lines(workshop, id, shortage))
    :confirmed(number, _) => {
      lines.push(Line { depth: 0, text: "Confirmed as order {number}" })
      lines.push(Line { text: "The demand above is what the order was confirmed for." })
    }
  }

  Explanation { title: "{order_text(workshop, order)}, due {day_text(order.due)}", lines }
}

fn proposal_lines(workshop: Workshop, id: OrderId, shortage: Int) -> List<Line> {
  order = workshop.schedule.orders[id]
  links = origin.links(workshop, id)
  needed = links.sum(link => if link.depth == 0 { Int(link.need.quantity) } else { 0 })
  need = "{needed} needed on {day_text(order.due)}"
  batch = workshop.catalog.parts[order.part].batch
  batches = (order.quantity / batch).with_noun("batch", "batches")
  lines: List<Line> = [
    Line { depth: 0, text: "How many" },
    Line { text: "{need}, less {needed - shortage} available, leaves {shortage} short" },
    Line { text: "That takes {batches} of {batch}, with {order.quantity - shortage} to spare" },
    Line { depth: 0, text: "Needed for" },
  ]
  lines + links.map(link => Line { depth: link.depth + 1, text: link_text(workshop, link) })
}

// Demand that a confirmed order remembers may have been changed or delivered since.
fn demand_text(workshop: Workshop, demand: Demand) -> Text {
  name = workshop.catalog.name_of(demand.part)
  now = workshop.book.demand_for(demand.part, demand.week)
  note = if now == demand.quantity { "" } else { " (now {now})" }
  "{demand.quantity} {name} for the week of {day_text(demand.week.day_number())}{note}"
}

fn order_text(workshop: Workshop, order: Order) -> Text {
  part = workshop.catalog.parts[order.part]
  "{wording.action(order)} {order.quantity} {part.name} on {day_text(order.start)}"
}

fn link_text(workshop: Workshop, link: Link) -> Text {
  amount = "{link.need.quantity} {workshop.catalog.parts[link.part].name}"
  :order(id) = link.need.source else return "{amount} for the week of {day_text(link.need.day)}"
  order = workshop.schedule.orders[id]
  note = match order.status {
    :proposed(_) => if link.is_repeat { " (see above)" } else { "" }
    :confirmed(number, _) => " (confirmed order {number})"
  }

  "{amount} to {order_text(workshop, order)}{note}"
}

// Follows an order back up through the assemblies to the demand that caused it.
import ./basics { date_of }
import ./book { Demand, Week }
import ./catalog { PartId }
import ./schedule { Need, OrderId }
import ./workshop { Workshop }

// One need in the tree behind an order. The needs behind its source follow it, one level deeper,
// unless that source has come up before. Repeating them could make the tree exponentially large.
pub data Link { depth: Size, part: PartId, need: Need, is_repeat: Bool = false }

pub fn links(workshop: Workshop, id: OrderId) -> List<Link> {
  var found = List<Link>(), seen = Set<OrderId>()
  var pending = links_behind(workshop, id, 0).reversed()
  while pending.pop() is some(link) {
    is_repeat = link.need.source is :order(source) and seen.has(source)
    found.push(Link { ..link, is_repeat })
    if link.need.source is :order(source) and not is_repeat {
      seen.add(source)
      pending.append(links_behind(workshop, source, link.depth + 1).reversed())
    }
  }

  found
}

// An order is proposed for all of one day's needs together, so none is singled out as the cause.
// A confirmed order no longer follows from the needs, so the links end there.
fn links_behind(workshop: Workshop, id: OrderId, depth: Size) -> List<Link> {
  order = workshop.schedule.orders[id]
  if order.status is :confirmed(_, _) { return [] }
  needs = workshop.schedule.parts[order.part].needs.filter(need => need.day == order.due)
  in_sheet_order = needs.sorted_by(need => match need.source {
    :demand => order.part
    :order(source) => workshop.schedule.orders[source].part
  })

  in_sheet_order.map(need => Link { depth, part: order.part, need })
}

// The demand at the ends of an order's links, earliest first. Confirmed orders may remember other
// figures for the same week, and then the largest stands for them all.
pub fn causes(workshop: Workshop, id: OrderId) -> List<Demand> {
  // A week's demand for a finished good isn't counted twice.
  claim every at, cause in result {
    every other in result[..at] { other.week != cause.week or other.part != cause.part }
  }

  var found = Set.of(recorded_causes(workshop, id))
  for link in links(workshop, id) {
    match link.need.source {
      :demand => {
        part = workshop.catalog.parts[link.part].key
        found.add(Demand { part, week: Week(date_of(link.need.day)), quantity: link.need.quantity })
      }
      :order(source) => if not link.is_repeat { found.extend(recorded_causes(workshop, source)) }
    }
  }

  var listed = found.keys().sorted_by(demand => (demand.week, demand.part[..], -demand.quantity))
  listed.dedup_by(demand => (demand.week, demand.part))
  listed
}

fn recorded_causes(workshop: Workshop, id: OrderId) -> List<Demand> {
  :confirmed(number, _) = workshop.schedule.orders[id].status else return []
  workshop.book.order(number).causes
}

// The terms in which a schedule's claims are stated. None of this is run.
part of schedule

spec fn orders_for(orders: [Order], part: Int) -> [Order] {
  orders.filter(order => order.part == part)
}

// The positions of a part's orders.
spec fn ids_of(orders: [Order], part: Int) -> [Int] {
  claim result.size == orders_for(orders, part).size
  claim every at, id in result {
    0 <= id < orders.size and orders[id] == orders_for(orders, part)[at]
  }

  last = orders.last() else return []
  earlier = ids_of(orders[..orders.size - 1], part)
  if last.part == part { earlier + [orders.size - 1] } else { earlier }
}

spec fn has_stock_of(plans: [PartPlan], catalog: Catalog, book: Book) -> Bool {
  plans.size == catalog.parts.size
    and every id, part in catalog.parts { plans[id].stock == book.stock_of(part) }
}

spec fn begins_with(orders: [Order], saved: [Confirmed], catalog: Catalog) -> Bool {
  saved.size <= orders.size and every id, each in saved { is_as_saved(orders[id], each, catalog) }
}

spec fn is_as_saved(order: Order, saved: Confirmed, catalog: Catalog) -> Bool {
  order.status is :confirmed(number, _)
    and number == saved.number
    and catalog.find(saved.part) == order.part
    and order.quantity == saved.quantity
    and order.start == saved.start.day_number()
    and order.due == saved.due.day_number()
    and order.is_build == (saved.components.size > 0)
}

// It's for whole batches, starts its lead time before it's due, and is flagged if that has passed.
spec fn is_proposal(order: Order, catalog: Catalog, today: Day) -> Bool {
  part = catalog.parts.get(order.part) else return false
  order.status is :proposed(_)
    and order.quantity % part.batch == 0
    and order.start + part.lead_days == order.due
    and order.is_late == (order.start < today)
    and order.is_build == (part.components.size > 0)
}

// The terms in which a schedule's claims are stated. None of this is run.
part of schedule

pub spec fn orders_for(orders: [Order], part: Int) -> [Order] {
  orders.filter(order => order.part == part)
}

// The positions of a part's orders.
spec fn ids_of(orders: [Order], part: Int) -> [Int] {
  claim result.size == orders_for(orders, part).size
  claim every at, id in result {
    every earlier in 0..at { result[earlier] < id }
  }

  claim every at, id in result {
    0 <= id < orders.size and orders[id] == orders_for(orders, part)[at]
  }

  last = orders.last() else return []
  earlier = ids_of(orders[..orders.size - 1], part)
  if last.part == part { earlier + [orders.size - 1] } else { earlier }
}

spec fn has_stock_of(plans: [PartPlan], catalog: Catalog, book: Book) -> Bool {
  plans.size == catalog.parts.size
    and every id, part in catalog.parts { plans[id].stock == book.stock_of(part) }
}

spec fn begins_with(orders: [Order], saved: [Confirmed], catalog: Catalog, today: Day) -> Bool {
  saved.size <= orders.size
    and every id, each in saved { is_as_saved(orders[id], each, catalog, today) }
}

spec fn is_as_saved(order: Order, saved: Confirmed, catalog: Catalog, today: Day) -> Bool {
  order.status is :confirmed(number, _)
    and number == saved.number
    and catalog.find(saved.part) == order.part
    and order.quantity == saved.quantity
    and order.start == saved.start.day_number()
    and order.due == saved.due.day_number()
    and order.arrival
      == (if saved.new_day is some(day) { max(day.day_number(), today) } else { order.due })
    and order.is_build == (saved.components.size > 0)
}

// It's for whole batches, starts its lead time before it's due, and is flagged if that has passed.
spec fn is_proposal(order: Order, catalog: Catalog, today: Day) -> Bool {
  part = catalog.parts.get(order.part) else return false
  order.status is :proposed(_)
    and order.quantity % part.batch == 0
    and order.start + part.lead_days == order.due
    and order.arrival == order.due
    and order.is_late == (order.start < today)
    and order.is_build == (part.components.size > 0)
}

pub spec fn needed_by(day: Int, needs: [Need]) -> Int {
  needs.sum(need => if need.day <= day { need.quantity } else { 0 })
}

spec fn demanded_by(day: Int, part: PartId, demand: [Demand], catalog: Catalog) -> Int {
  demand.sum(entry => if catalog.find(entry.part) == part and entry.week.day_number() <= day {
    entry.quantity
  } else {
    0
  })
}

// A confirmed build takes the components that were saved with it, on the day that it starts.
spec fn committed_by(day: Int, part: PartId, confirmed: [Confirmed], catalog: Catalog) -> Int {
  confirmed.sum(order => if order.start.day_number() <= day {
    used_by(order.components, order.quantity, catalog, part)
  } else {
    0
  })
}

// A proposed build takes those that are in the sheet.
spec fn built_in_by(day: Int, part: PartId, orders: [Order], catalog: Catalog) -> Int {
  orders.sum(order => built_in(day, part, order, catalog))
}

spec fn built_in(day: Int, part: PartId, order: Order, catalog: Catalog) -> Int {
  assembly = catalog.parts.get(order.part) else return 0
  if order.status is :proposed(_) and order.start <= day {
    share_of(part, assembly.components, order.quantity)
  } else {
    0
  }
}

spec fn share_of(part: PartId, components: [Component], quantity: Int) -> Int {
  components.sum(each => if each.part == part { quantity * each.quantity } else { 0 })
}

// Says that one part's proposals, which are among `orders`, are enough and no more.
spec fn is_netted(plan: PartPlan, orders: [Order], part: Part, today: Day) -> Bool {
  opaque
  soonest = today + part.lead_days
  (every day: Day { left_on(day, plan, orders, soonest) >= 0 }) and every at, order in orders {
    if order.status is :proposed(shortage) {
      left_on(order.due, plan, orders, soonest) == order.quantity - shortage
        and order.quantity - shortage < part.batch
        and every later in at + 1..orders.size { order.due < orders[later].due }
    }
  }
}

// A confirmed order counts from its due date, or its new day if that's earlier. It counts from the
// start if that's by `soonest`, since a new one couldn't beat it.
spec fn left_on(day: Int, plan: PartPlan, orders: [Order], soonest: Int) -> Int {
  plan.stock + counted_by(day, orders, soonest) - needed_by(day, plan.needs)
}

spec fn counted_by(day: Int, orders: [Order], soonest: Int) -> Int {
  orders.sum(order => {
    earlier = min(order.due, order.arrival)
    if earlier <= day or (order.status is :confirmed(_, _) and earlier <= soonest) {
      order.quantity
    } else {
      0
    }
  })
}

// A confirmed order is first needed when the stock, the proposals and the confirmed orders ahead of
// it are used up. It's flagged if that's before it arrives, or if it's overdue.
spec fn has_right_flags(plan: PartPlan, orders: [Order], today: Day) -> Bool {
  opaque
  every at, order in orders {
    if order.status is :confirmed(_, needed_on) {
      supply = plan.stock + orders[..at].sum(each => each.quantity)
      is_by_arrival(orders[..at + 1])
        and all_confirmed(orders[..at])
        and order.is_late
          == (order.due < today or (needed_on is some(first) and first < order.arrival))
        and (if needed_on is some(first) {
          supply + proposed_by(first, orders) < needed_by(first, plan.needs)
        })
        and every day: Int {
          (needed_on is some(first) and first <= day)
            or supply + proposed_by(day, orders) >= needed_by(day, plan.needs)
        }
    }
  }
}

spec fn proposed_by(day: Int, orders: [Order]) -> Int {
  orders.sum(order => if order.status is :proposed(_) and order.due <= day {
    order.quantity
  } else {
    0
  })
}

spec fn is_by_arrival(orders: [Order]) -> Bool {
  every at, order in orders {
    every earlier in 0..at { orders[earlier].arrival <= order.arrival }
  }
}

spec fn all_confirmed(orders: [Order]) -> Bool {
  every order in orders { order.status is :confirmed(_, _) }
}

// What there is at the end of a day, if every order comes on its day of arrival.
spec fn on_hand(day: Int, plan: PartPlan, orders: [Order]) -> Int {
  plan.stock + arrived_by(day, orders) - needed_by(day, plan.needs)
}

pub spec fn arrived_by(day: Int, orders: [Order]) -> Int {
  orders.sum(order => if order.arrival <= day { order.quantity } else { 0 })
}

spec fn has_no_spare_batch(plan: PartPlan, orders: [Order], part: Part) -> Bool {
  every order in orders {
    order.status is :confirmed(_, _) or on_hand(order.due, plan, orders) < part.batch
  }
}

spec fn warns_of_shortage(plan: PartPlan, orders: [Order]) -> Bool {
  orders.any(order => order.is_late) or every day: Day { on_hand(day, plan, orders) >= 0 }
}

// No order is behind time, and no part runs out.
pub spec fn Schedule.is_on_track(self) -> Bool {
  (every order in @orders {
    order.arrival >= @today and (order.status is :confirmed(_, _) or order.start >= @today)
  })
    and every part, plan in @parts {
      every day: Day { on_hand(day, plan, orders_for(@orders, part)) >= 0 }
    }
}

spec fn has_no_false_alarm(plan: PartPlan, orders: [Order], today: Day) -> Bool {
  every order in orders {
    if order.status is :confirmed(_, needed_on) and order.is_late and order.due >= today {
      needed_on is some(day) and day < order.arrival and on_hand(day, plan, orders) < 0
    }
  }
}

// An order that's the source of a need is a build, and the need falls on the day that it starts.
spec fn have_real_sources(needs: [Need], orders: [Order]) -> Bool {
  every need in needs {
    if need.source is :order(source) {
      source < orders.size and orders[source].is_build and orders[source].start == need.day
    }
  }
}

// Each step back from a proposal leads to an earlier order or to demand, so the steps come to an
// end.
spec fn has_cause(id: Int, order: Order, plans: [PartPlan]) -> Bool {
  order.part < plans.size and any need in plans[order.part].needs {
    need.day == order.due and if need.source is :order(source) { source < id } else { true }
  }
}

spec fn has_real_demand(part: PartId, needs: [Need], book: Book, catalog: Catalog) -> Bool {
  every need in needs {
    need.source is :order(_) or any entry in book.demand {
      catalog.find(entry.part) == part
        and entry.week.day_number() == need.day
        and entry.quantity == need.quantity
    }
  }
}

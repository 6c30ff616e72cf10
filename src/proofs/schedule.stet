// What the steps of making a schedule promise one another, and the lemmas that join them up.
part of schedule

// Steps only add needs, and only for orders.
spec fn keeps_inputs(before: Schedule, after: Schedule) -> Bool {
  after.today == before.today
    and after.parts.size == before.parts.size
    and every id, plan in before.parts {
      after.parts[id].stock == plan.stock and adds_order_needs(plan.needs, after.parts[id].needs)
    }
}

spec fn adds_order_needs(before: [Need], after: [Need]) -> Bool {
  before.size <= after.size and every at, need in after {
    if at < before.size { need == before[at] } else { need.source is :order(_) }
  }
}

spec fn is_needed_on(day: Int, needs: [Need]) -> Bool {
  any need in needs { need.day == day }
}

spec fn unflagged(order: Order) -> Order {
  :confirmed(number, _) = order.status else return order
  Order { ..order, is_late: false, status: :confirmed(number, none) }
}

spec fn differ_in_flags(before: [Order], after: [Order]) -> Bool {
  after.size == before.size
    and every id, order in before { unflagged(after[id]) == unflagged(order) }
}

spec fn adds_proposals(before: [Order], after: [Order], catalog: Catalog, today: Day) -> Bool {
  before.size <= after.size and every id, order in after {
    if id < before.size {
      unflagged(order) == unflagged(before[id])
    } else {
      is_proposal(order, catalog, today)
    }
  }
}

// A part's needs, less those of the proposals so far. Planning a part doesn't change this.
spec fn Schedule.given_by(self, day: Int, part: PartId, catalog: Catalog) -> Int {
  plan = @parts.get(part) else return 0
  needed_by(day, plan.needs) - built_in_by(day, part, @orders, catalog)
}

spec fn keeps_given_needs(before: Schedule, after: Schedule, catalog: Catalog) -> Bool {
  every part in 0..before.parts.size {
    every day: Int {
      after.given_by(day, part, catalog) == before.given_by(day, part, catalog)
    }
  }
}

spec fn Schedule.is_planned(self, id: Int, catalog: Catalog) -> Bool {
  0 <= id < @parts.size
    and id < catalog.parts.size
    and is_netted(@parts[id], orders_for(@orders, id), catalog.parts[id], @today)
    and has_right_flags(@parts[id], orders_for(@orders, id), @today)
}

// These are confirmed orders that haven't yet been set against any needs.
spec fn are_waiting(orders: [Order], today: Day) -> Bool {
  is_by_arrival(orders) and every order in orders {
    order.status is :confirmed(_, none) and order.is_late == (order.due < today)
  }
}

spec fn is_noted(order: Order, supply: Int, movements: [Movement], today: Day) -> Bool {
  opaque
  :confirmed(_, needed_on) = order.status else return false
  order.is_late == (order.due < today or (needed_on is some(first) and first < order.arrival))
    and (if needed_on is some(first) { supply + netting.moved_by(first, movements) < 0 })
    and every day: Int {
      (needed_on is some(first) and first <= day) or supply + netting.moved_by(day, movements) >= 0
    }
}

spec fn are_noted(orders: [Order], stock: Int, movements: [Movement], today: Day) -> Bool {
  every at, order in orders {
    is_noted(order, stock + orders[..at].sum(each => each.quantity), movements, today)
  }
}

// Only this part's orders have changed, and only its components' needs.
spec fn changes_only(id: Int, components: [Component], before: Schedule, after: Schedule) -> Bool {
  after.parts.size == before.parts.size and every part, plan in before.parts {
    (part == id or orders_for(after.orders, part) == orders_for(before.orders, part))
      and (components.any(each => each.part == part) or after.parts[part].needs == plan.needs)
  }
}

spec fn are_made_from(orders: [Order], proposals: [Proposal]) -> Bool {
  orders.size == proposals.size and every at, each in proposals {
    orders[at].due == each.day
      and orders[at].quantity == each.quantity
      and orders[at].status == :proposed(each.shortage)
  }
}

spec fn arrive_in_order(saved: [Confirmed], today: Day) -> Bool {
  every at, order in saved {
    every earlier in 0..at {
      arrival_of(saved[earlier], today) <= arrival_of(order, today)
    }
  }
}

// Flagging confirmed orders changes nothing else. Each of these five goes by induction.
proof fn flags_keep_ids(before: [Order], after: [Order], part: Int) {
  require differ_in_flags(before, after)
  claim ids_of(after, part) == ids_of(before, part)

  if before.size > 0 {
    flags_keep_ids(before[..before.size - 1], after[..after.size - 1], part)
  }
}

proof fn flags_keep_needs(
  before: [Order],
  after: [Order],
  catalog: Catalog,
  part: PartId,
  day: Int,
) {
  require differ_in_flags(before, after)
  claim built_in_by(day, part, after, catalog) == built_in_by(day, part, before, catalog)

  if before.size > 0 {
    flags_keep_needs(before[..before.size - 1], after[..after.size - 1], catalog, part, day)
  }
}

proof fn flags_keep_orders(before: [Order], after: [Order], part: Int) {
  require differ_in_flags(before, after)
  claim differ_in_flags(orders_for(before, part), orders_for(after, part))

  if before.size > 0 {
    flags_keep_orders(before[..before.size - 1], after[..after.size - 1], part)
  }
}

proof fn flags_keep_count(before: [Order], after: [Order], soonest: Int) {
  require differ_in_flags(before, after)
  claim every day: Int {
    counted_by(day, after, soonest) == counted_by(day, before, soonest)
  }

  if before.size > 0 {
    flags_keep_count(before[..before.size - 1], after[..after.size - 1], soonest)
  }
}

proof fn flags_keep_total(before: [Order], after: [Order]) {
  require differ_in_flags(before, after)
  claim after.sum(each => each.quantity) == before.sum(each => each.quantity)

  if before.size > 0 {
    flags_keep_total(before[..before.size - 1], after[..after.size - 1])
  }
}

proof fn proposals_add_up(day: Int, proposed: [Order], proposals: [Proposal], soonest: Int) {
  require are_made_from(proposed, proposals)
  claim netting.ordered_by(day, proposals) == counted_by(day, proposed, soonest)

  if proposed.size > 0 {
    proposals_add_up(day, proposed[..proposed.size - 1], proposals[..proposals.size - 1], soonest)
  }
}

proof fn noted_flags_are_right(
  plan: PartPlan,
  confirmed: [Order],
  proposed: [Order],
  movements: [Movement],
  today: Day,
) {
  require is_by_arrival(confirmed), are_noted(confirmed, plan.stock, movements, today)
  require every order in proposed { order.status is :proposed(_) }
  require every day: Int {
    netting.moved_by(day, movements) == proposed_by(day, proposed) - needed_by(day, plan.needs)
  }

  claim has_right_flags(plan, confirmed + proposed, today)

  prove all_confirmed(confirmed)
}

proof fn note_is_right(
  before: Order,
  after: Order,
  supply: Int,
  totals: [Movement],
  movements: [Movement],
  today: Day,
) {
  require netting.are_totals_of(totals, movements), supply >= 0
  require before.status is :confirmed(_, none) and before.is_late == (before.due < today)
  require if totals.first_where(total => supply + total.change < 0) is some(total) {
    after.status is :confirmed(_, some(day))
      and day == total.day
      and after.is_late == (after.due < today or day < after.arrival)
  } else {
    after == before
  }

  claim is_noted(after, supply, movements, today)
}

// All that has arrived by a day has been counted by then.
proof fn netting_spares_no_batch(plan: PartPlan, orders: [Order], part: Part, today: Day) {
  require is_netted(plan, orders, part, today)
  claim has_no_spare_batch(plan, orders, part)
}

proof fn flags_are_enough(plan: PartPlan, orders: [Order], part: Part, today: Day) {
  require is_netted(plan, orders, part, today), has_right_flags(plan, orders, today)
  claim warns_of_shortage(plan, orders)

  prove every day: Day {
    orders.any(order => order.is_late) or on_hand(day, plan, orders) >= 0
  } by {
    if orders.find_where(order => order.status is :confirmed(_, _) and order.arrival > day)
        is some(next) {
      splits_at(next, day, orders)
    }
  }
}

proof fn flags_are_earned(plan: PartPlan, orders: [Order], today: Day) {
  require has_right_flags(plan, orders, today)
  claim has_no_false_alarm(plan, orders, today)

  prove every at, order in orders {
    if order.status is :confirmed(_, some(day)) and day < order.arrival {
      on_hand(day, plan, orders) < 0
    }
  } by {
    if order.status is :confirmed(_, some(day)) and day < order.arrival {
      splits_at(at, day, orders)
    }
  }
}

proof fn unflagged_is_on_track(schedule: Schedule, catalog: Catalog) {
  require not schedule.orders.any(order => order.is_late)
  require every order in schedule.orders {
    order.part < schedule.parts.size
      and (order.arrival == order.due or order.arrival >= schedule.today)
      and (order.status is :confirmed(_, _) or is_proposal(order, catalog, schedule.today))
  }

  require every id, plan in schedule.parts {
    has_right_flags(plan, orders_for(schedule.orders, id), schedule.today)
      and warns_of_shortage(plan, orders_for(schedule.orders, id))
  }

  claim schedule.is_on_track()

  prove every order in schedule.orders {
    order.status is :proposed(_) or order.due >= schedule.today
  } by {
    prove orders_for(schedule.orders, order.part).has(order)
  }
}

// Of the confirmed orders, only those ahead of `at` can have come by a day before it arrives.
proof fn splits_at(at: Int, day: Int, orders: [Order]) {
  require 0 <= at < orders.size, day < orders[at].arrival, all_confirmed(orders[..at])
  require every later in at..orders.size {
    orders[later].status is :proposed(_) or orders[at].arrival <= orders[later].arrival
  }

  spec supplied = orders[..at].sum(each => each.quantity) + proposed_by(day, orders)
  claim arrived_by(day, orders) <= supplied
  claim if every order in orders[..at] { order.arrival <= day } {
    arrived_by(day, orders) == supplied
  }
}

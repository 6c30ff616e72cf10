// What the steps of making an outlook promise one another, and the lemmas that join them up.
part of outlook

// The sequence has each part once, and before the parts of all the builds that take it.
spec fn is_bottom_up(sequence: [PartId], schedule: Schedule) -> Bool {
  (every part in 0..schedule.parts.size {
    any each in sequence { each == part }
  })
    and every at, part in sequence {
      part < schedule.parts.size
        and (every earlier in 0..at { sequence[earlier] != part })
        and every earlier in 0..=at {
          is_unused_by(sequence[earlier], schedule.parts[part].needs, schedule.orders)
        }
    }
}

// None of these needs is for a build of the assembly.
spec fn is_unused_by(assembly: Int, needs: [Need], orders: [Order]) -> Bool {
  every need in needs {
    if need.source is :order(id) { id < orders.size and orders[id].part != assembly }
  }
}

// Only the builds behind these needs have changed, and none begins any sooner.
spec fn only_delays(needs: [Need], before: [OrderForecast], after: [OrderForecast]) -> Bool {
  after.size == before.size and every id, forecast in before {
    after[id].begin >= forecast.begin
      and (after[id] == forecast
        or any need in needs { need.source is :order(source) and source == id })
  }
}

spec fn adds_demand_for(part: Int, before: [DemandForecast], after: [DemandForecast]) -> Bool {
  every other: Int {
    other == part or every day: Int {
      allotted_by(day, other, after) == allotted_by(day, other, before)
        and listed_for(day, other, after) == listed_for(day, other, before)
    }
  }
}

spec fn has_no_rows(part: Int, demand: [DemandForecast]) -> Bool {
  every day: Int {
    allotted_by(day, part, demand) == 0 and listed_for(day, part, demand) == 0
  }
}

proof fn delays_take_less(
  day: Int,
  needs: [Need],
  before: [OrderForecast],
  after: [OrderForecast],
) {
  require after.size == before.size and every id, each in before { after[id].begin >= each.begin }
  claim taken_by(day, needs, after) <= taken_by(day, needs, before)

  if needs.size > 0 {
    delays_take_less(day, needs[..needs.size - 1], before, after)
  }
}

proof fn same_days_bring_the_same(
  day: Int,
  ids: [OrderId],
  orders: [Order],
  before: [OrderForecast],
  after: [OrderForecast],
) {
  require after.size == before.size
  require every id in ids { id < before.size and after[id] == before[id] }
  claim expected_by(day, ids, orders, after) == expected_by(day, ids, orders, before)

  if ids.size > 0 {
    same_days_bring_the_same(day, ids[..ids.size - 1], orders, before, after)
  }
}

// Sharing out one part doesn't disturb a part that isn't built from it.
proof fn stays_kept(before: Outlook, after: Outlook, schedule: Schedule, part: Int, other: Int) {
  require 0 <= part < schedule.parts.size and 0 <= other < schedule.parts.size
  require before.orders.size == schedule.orders.size
  require is_unused_by(other, schedule.parts[part].needs, schedule.orders)
  require only_delays(schedule.parts[part].needs, before.orders, after.orders)
  require other != part and adds_demand_for(part, before.demand, after.demand)
  require before.can_be_kept(schedule, other)
  claim after.can_be_kept(schedule, other)

  spec plan = schedule.parts[other]
  prove every day: Int {
    taken_by(day, plan.needs, after.orders) <= taken_by(day, plan.needs, before.orders)
      and expected_by(day, plan.orders, schedule.orders, after.orders)
        == expected_by(day, plan.orders, schedule.orders, before.orders)
  }
}

spec fn are_by_day(queue: [Need]) -> Bool {
  every at, need in queue {
    every earlier in 0..at { queue[earlier].day <= need.day }
  }
}

proof fn queued_by_then(at: Int, queue: [Need]) {
  require 0 <= at < queue.size, are_by_day(queue)
  claim queue[..at].sum(each => each.quantity) + queue[at].quantity
    <= needed_by(queue[at].day, queue)
}

// `own` is the orders that have these ids.
proof fn expected_on_arrival(
  day: Int,
  ids: [OrderId],
  own: [Order],
  orders: [Order],
  forecasts: [OrderForecast],
) {
  require are_punctual(forecasts, orders), own.size == ids.size
  require every at, id in ids { id < orders.size and orders[id] == own[at] }
  claim expected_by(day, ids, orders, forecasts) == arrived_by(day, own)

  if ids.size > 0 {
    expected_on_arrival(day, ids[..ids.size - 1], own[..own.size - 1], orders, forecasts)
  }
}

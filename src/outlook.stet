// What happens if every order is placed on its day, or today if that has passed.
part outlook_rules, proofs/outlook

import ./basics { Day, Positive, Quantity }
import ./catalog { PartId }
import ./schedule { Need, Order, OrderId, PartPlan, Schedule, arrived_by, needed_by, orders_for }
import ./supply { Lot, Supply, supplied_by }

// `waits_for` is the order of a component that holds up a build the longest. The days are Ints,
// since waiting can take them past the end of the calendar.
pub data OrderForecast { begin: Int, expected: Int, waits_for: OrderId? = none }

// How a week's demand for a part will be met. `on_time` is how many are there by the Monday, and
// `completed_by` is none if the stock covers them all.
pub data DemandForecast {
  part: PartId,
  monday: Day,
  quantity: Positive,
  on_time: Quantity,
  completed_by: Lot?,
}

// `ahead` is how many of the part go to the needs that are ahead of this one.
fn DemandForecast.new(part: PartId, need: Need, ahead: Int, supply: Supply) -> DemandForecast {
  claim result.part == part and result.monday == need.day and result.quantity == need.quantity
  claim every day: Int {
    result.units_by(day) <= min(need.quantity, max(supply.there_by(day) - ahead, 0))
  }

  claim result.is_met_in_time() == (ahead + need.quantity <= supply.there_by(need.day))

  DemandForecast {
    part,
    monday: need.day,
    quantity: need.quantity,
    on_time: (supply.total_by(need.day) - ahead).clamp(0, need.quantity),
    completed_by: supply.completing(ahead + need.quantity),
  }
}

pub fn DemandForecast.days_late(self) -> Int {
  lot = @completed_by else return 0
  max(lot.expected - @monday, 0)
}

pub fn DemandForecast.is_late(self) -> Bool { @days_late() > 0 }

pub type Outlook {
  // These are in the order of `Schedule.orders`.
  pub readonly orders: List<OrderForecast>,
  // These are by week, and then in the catalog's order.
  pub readonly demand: List<DemandForecast> = [],
}

// `bottom_up` has every part, each after the components of all its builds.
pub fn Outlook.new(schedule: Schedule, bottom_up: [PartId]) -> Outlook {
  claim are_timed(result.orders, schedule.orders, schedule.today)

  // All demand is listed, and nothing is given out twice.
  claim every part in 0..schedule.parts.size {
    result.lists_demand(schedule, part) and result.can_be_kept(schedule, part)
  }

  claim if schedule.is_on_track() { result.is_as_planned(schedule) }

  if not checks_out(bottom_up, schedule) { panic("components come before their assemblies") }
  var outlook = Outlook {
    orders: schedule.orders.map(order => {
      OrderForecast.new(order, earliest_begin(order, schedule.today), schedule.today)
    }),
  }

  rows = list_rows(schedule)
  for at, part in bottom_up {
    invariant if schedule.is_on_track() { outlook.is_as_planned(schedule) }
    invariant every place, each in bottom_up {
      if place < at {
        outlook.lists_demand(schedule, each) and outlook.can_be_kept(schedule, each)
      } else {
        has_no_rows(each, outlook.demand)
      }
    }

    spec before = outlook
    outlook.share_out(schedule, rows, part)
    prove every place in 0..at { outlook.can_be_kept(schedule, bottom_up[place]) } by {
      stays_kept(before, outlook, schedule, part, bottom_up[place])
    }
  }

  outlook.demand.sort_by(forecast => (forecast.monday, forecast.part))
  outlook
}

// The demand for the weeks whose Mondays are from `first` up to, but not including, `end`.
pub fn Outlook.demand_in(self, first: Int, end: Int) -> [DemandForecast] {
  later = @demand[@demand.partition_point(forecast => forecast.monday < first)..]
  later[..later.partition_point(forecast => forecast.monday < end)]
}

// The order that completes the demand, then the order that this one waits for longest, and so on.
pub fn Outlook.to_chase(self, forecast: DemandForecast) -> List<OrderId> {
  var chain = List<OrderId>(), next = forecast.completed_by?.order
  while next is some(id) {
    chain.push(id)
    next = @orders[id].waits_for
  }

  chain
}

// Whether any of the order goes to a build or to demand.
pub fn Outlook.gives_out(self, schedule: Schedule, id: OrderId) -> Bool {
  plan = schedule.parts[schedule.orders[id].part]
  supply = @supply_of(plan, schedule, list_rows(schedule))
  supply.draws_on(id, plan.needs.sum(need => Int(need.quantity)))
}

// How many of a part are expected before `day`.
pub fn Outlook.expected_before(self, schedule: Schedule, part: PartId, day: Int) -> Int {
  schedule.parts[part].orders.sum(id => {
    if @orders[id].expected < day { Int(schedule.orders[id].quantity) } else { 0 }
  })
}

// What's left of a part as `day` begins. Needs stay on their planned days, so it can be negative.
pub fn Outlook.stock_before(self, schedule: Schedule, part: PartId, day: Int) -> Int {
  claim result
    == schedule.parts[part].stock
      + expected_by(day - 1, schedule.parts[part].orders, schedule.orders, @orders)
      - needed_by(day - 1, schedule.parts[part].needs)

  plan = schedule.parts[part]
  used = plan.needs.sum(need => if need.day < day { Int(need.quantity) } else { 0 })
  plan.stock + @expected_before(schedule, part, day) - used
}

// The graph library doesn't claim enough to prove its answer right, so that's checked each time.
fn checks_out(sequence: [PartId], schedule: Schedule) -> Bool {
  claim if result { is_bottom_up(sequence, schedule) }

  var places: List<Size?> = List.filled(schedule.parts.size, none)
  for at, part in sequence { places[part] = at }
  (every at, part in sequence { places[part] == at }) and every part, plan in schedule.parts {
    places[part] is some(at) and sequence[at] == part and plan.needs.all(need => {
      :order(id) = need.source else return true
      places[schedule.orders[id].part] is some(later) and later > at
    })
  }
}

fn earliest_begin(order: Order, today: Day) -> Day {
  if order.status is :confirmed(_, _) { order.start } else { max(order.start, today) }
}

// An order that begins late is expected that much after its day of arrival. One with a new day
// never does, since it's confirmed and has no components to wait for, so it's expected on that very
// day.
fn OrderForecast.new(order: Order, begin: Int, today: Day) -> OrderForecast {
  delay = begin - order.start
  OrderForecast { begin, expected: max(order.arrival + delay, today) }
}

// Each order's position in the order list.
fn list_rows(schedule: Schedule) -> List<Size> {
  var rows = List.filled(schedule.orders.size, Size(0))
  for row, id in schedule.by_date { rows[id] = row }
  rows
}

// The part's own orders have to have done all of their waiting by now.
fn Outlook.share_out(edit self, schedule: Schedule, rows: [Size], part: PartId) {
  proved require part < schedule.parts.size and has_no_rows(part, @demand)
  proved require is_unused_by(part, schedule.parts[part].needs, schedule.orders)
  proved require are_timed(@orders, schedule.orders, schedule.today)
  claim are_timed(@orders, schedule.orders, schedule.today)
  claim @lists_demand(schedule, part) and @can_be_kept(schedule, part)
  claim only_delays(schedule.parts[part].needs, old @orders, @orders)
  claim adds_demand_for(part, old @demand, @demand)
  spec is_smooth = schedule.is_on_track() and (old self).is_as_planned(schedule)
  claim if is_smooth { @is_as_planned(schedule) }

  plan = schedule.parts[part]
  supply = @supply_of(plan, schedule, rows)
  queue = plan.needs.sorted_by(need => place_in_queue(need, schedule, rows))
  prove if is_smooth {
    every day: Day { needed_by(day, queue) <= supply.there_by(day) }
  } by {
    prove every day: Int {
      expected_by(day, plan.orders, schedule.orders, @orders)
        == arrived_by(day, orders_for(schedule.orders, part))
    } by {
      expected_on_arrival(
        day,
        plan.orders,
        orders_for(schedule.orders, part),
        schedule.orders,
        @orders,
      )
    }
  }

  prove if is_smooth { are_by_day(queue) }

  var ahead = 0
  for at, need in queue {
    invariant are_timed(@orders, schedule.orders, schedule.today)
    invariant only_delays(plan.needs, old @orders, @orders)
    invariant adds_demand_for(part, old @demand, @demand)
    invariant ahead == queue[..at].sum(each => each.quantity)
    invariant if is_smooth { @is_as_planned(schedule) }
    invariant every monday: Int {
      listed_for(monday, part, @demand) == wanted_for(monday, queue[..at])
    }

    invariant every day: Int {
      taken_by(day, queue[..at], @orders) + allotted_by(day, part, @demand)
        <= min(ahead, supply.there_by(day))
    }

    prove if is_smooth { ahead + need.quantity <= supply.there_by(need.day) } by {
      queued_by_then(at, queue)
    }

    spec before = @orders
    match need.source {
      :order(id) => if supply.completing(ahead + need.quantity) is some(lot) {
        @wait_for(lot, id, schedule)
      }
      :demand => @demand.push(DemandForecast.new(part, need, ahead, supply))
    }

    prove every day: Int {
      taken_by(day, queue[..at], @orders) <= taken_by(day, queue[..at], before)
    } by {
      delays_take_less(day, queue[..at], before, @orders)
    }

    ahead += need.quantity
  }

  prove every day: Int {
    supply.there_by(day) == plan.stock + expected_by(day, plan.orders, schedule.orders, @orders)
  } by {
    same_days_bring_the_same(day, plan.orders, schedule.orders, old @orders, @orders)
  }
}

fn Outlook.supply_of(self, plan: PartPlan, schedule: Schedule, rows: [Size]) -> Supply {
  Supply.new(plan.stock, @lots_of(plan.orders.sorted_by(id => rows[id]), schedule))
}

fn Outlook.lots_of(self, ids: [OrderId], schedule: Schedule) -> List<Lot> {
  claim every day: Int {
    supplied_by(day, result) == expected_by(day, ids, schedule.orders, @orders)
  }

  ids.map(id => Lot {
    order: id,
    expected: @orders[id].expected,
    quantity: schedule.orders[id].quantity,
  })
}

// Within a day, demand goes first, then confirmed builds and then proposed ones.
fn place_in_queue(need: Need, schedule: Schedule, rows: [Size]) -> (Day, Int, Size) {
  :order(id) = need.source else return (need.day, 0, 0)
  order = schedule.orders[id]
  rank = if order.status is :confirmed(_, _) { 1 } else { 2 }
  (earliest_begin(order, schedule.today), rank, rows[id])
}

// Of components that come on the same day, the build waits for the first in the parts sheet.
fn Outlook.wait_for(edit self, lot: Lot, build: OrderId, schedule: Schedule) {
  forecast = @orders[build]
  wins_tie = lot.expected == forecast.begin
    and forecast.waits_for is some(other)
    and schedule.orders[lot.order].part < schedule.orders[other].part
  if lot.expected > forecast.begin or wins_tie {
    delayed = OrderForecast.new(schedule.orders[build], lot.expected, schedule.today)
    @orders[build] = OrderForecast { ..delayed, waits_for: lot.order }
  }
}

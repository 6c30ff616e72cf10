// What happens if every order is placed on its day, or today if that has passed.
import ./basics { Day, Positive, Quantity }
import ./catalog { PartId }
import ./schedule { Need, Order, OrderId, Schedule, needed_by }
import ./supply { Arrival, Supply }

// `waits_for` is the order of a component that holds up a build the longest. The days are Ints,
// since waiting can take them past the end of the calendar.
pub data Forecast { begin: Int, expected: Int, waits_for: OrderId? = none }

// How a week's demand for a part will be met. `on_time` is how many are there by the Monday, and
// `completed_by` is none if the stock covers them all.
pub data Promise {
  part: PartId,
  monday: Day,
  quantity: Positive,
  on_time: Quantity,
  completed_by: Arrival?,
}

pub fn Promise.days_late(self) -> Int {
  arrival = @completed_by else return 0
  max(arrival.day - @monday, 0)
}

pub fn Promise.is_late(self) -> Bool { @days_late() > 0 }

pub type Outlook {
  // These are in the order of `Schedule.orders`.
  pub readonly orders: List<Forecast>,
  // These are by week, and then in the catalog's order.
  pub readonly demand: List<Promise> = [],
}

// `bottom_up` has every part, each after the components of all its builds.
pub fn Outlook.new(schedule: Schedule, bottom_up: [PartId]) -> Outlook {
  var outlook = Outlook {
    orders: schedule.orders.map(order => {
      Forecast.new(order, earliest_begin(order, schedule.today), schedule.today)
    }),
  }

  rows = list_rows(schedule)
  for part in bottom_up { outlook.share_out(schedule, rows, part) }
  outlook.demand.sort_by(promise => (promise.monday, promise.part))
  outlook
}

// The demand for the weeks whose Mondays are from `first` up to, but not including, `end`.
pub fn Outlook.demand_in(self, first: Int, end: Int) -> [Promise] {
  later = @demand[@demand.partition_point(promise => promise.monday < first)..]
  later[..later.partition_point(promise => promise.monday < end)]
}

// The order that completes the demand, then the order that this one waits for longest, and so on.
pub fn Outlook.to_chase(self, promise: Promise) -> List<OrderId> {
  var chain = List<OrderId>(), next = promise.completed_by?.order
  while next is some(id) {
    chain.push(id)
    next = @orders[id].waits_for
  }

  chain
}

// How many of a part are expected before `day`.
pub fn Outlook.arrived_before(self, schedule: Schedule, part: PartId, day: Int) -> Int {
  schedule.parts[part].orders.sum(id => {
    if @orders[id].expected < day { Int(schedule.orders[id].quantity) } else { 0 }
  })
}

// What's left of a part as `day` begins. Needs stay on their planned days, so it can be negative.
pub fn Outlook.stock_before(self, schedule: Schedule, part: PartId, day: Int) -> Int {
  claim result
    == schedule.parts[part].stock
      + expected_by(day - 1, schedule.parts[part].orders, schedule.orders, @orders)
      - needed_by(day - 1, schedule.parts[part].needs)

  plan = schedule.parts[part]
  used = plan.needs.sum(need => if need.day < day { Int(need.quantity) } else { 0 })
  plan.stock + @arrived_before(schedule, part, day) - used
}

spec fn expected_by(day: Int, ids: [OrderId], orders: [Order], forecasts: [Forecast]) -> Int {
  ids.sum(id => if id < orders.size and id < forecasts.size and forecasts[id].expected <= day {
    orders[id].quantity
  } else {
    0
  })
}

fn earliest_begin(order: Order, today: Day) -> Day {
  if order.status is :confirmed(_, _) { order.start } else { max(order.start, today) }
}

fn Forecast.new(order: Order, begin: Int, today: Day) -> Forecast {
  Forecast { begin, expected: max(begin + order.due - order.start, today) }
}

// Each order's position in the order list.
fn list_rows(schedule: Schedule) -> List<Size> {
  var rows = List.filled(schedule.orders.size, Size(0))
  for row, id in schedule.by_date { rows[id] = row }
  rows
}

// The part's own orders have to have done all of their waiting by now.
fn Outlook.share_out(edit self, schedule: Schedule, rows: [Size], part: PartId) {
  plan = schedule.parts[part]
  arrivals = plan.orders.sorted_by(id => rows[id]).map(id => Arrival {
    order: id,
    day: @orders[id].expected,
    quantity: schedule.orders[id].quantity,
  })

  supply = Supply.new(plan.stock, arrivals)
  var ahead = 0
  for need in plan.needs.sorted_by(need => place_in_queue(need, schedule, rows)) {
    completed_by = supply.completing(ahead + need.quantity)
    match need.source {
      :order(id) => if completed_by is some(arrival) { @wait_for(arrival, id, schedule) }
      :demand => {
        on_time = (supply.total_by(need.day) - ahead).clamp(0, need.quantity)
        @demand.push(Promise {
          part,
          monday: need.day,
          quantity: need.quantity,
          on_time,
          completed_by,
        })
      }
    }

    ahead += need.quantity
  }
}

// Within a day, demand goes first, then confirmed builds and then proposed ones.
fn place_in_queue(need: Need, schedule: Schedule, rows: [Size]) -> (Day, Int, Size) {
  :order(id) = need.source else return (need.day, 0, 0)
  order = schedule.orders[id]
  rank = if order.status is :confirmed(_, _) { 1 } else { 2 }
  (earliest_begin(order, schedule.today), rank, rows[id])
}

// Of components that come on the same day, the build waits for the first in the parts sheet.
fn Outlook.wait_for(edit self, arrival: Arrival, build: OrderId, schedule: Schedule) {
  forecast = @orders[build]
  wins_tie = arrival.day == forecast.begin
    and forecast.waits_for is some(other)
    and schedule.orders[arrival.order].part < schedule.orders[other].part
  if arrival.day > forecast.begin or wins_tie {
    delayed = Forecast.new(schedule.orders[build], arrival.day, schedule.today)
    @orders[build] = Forecast { ..delayed, waits_for: arrival.order }
  }
}

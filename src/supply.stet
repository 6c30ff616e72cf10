// One part's stock and orders, in the sequence in which they're given out.
import ./basics { Positive, Quantity }
import ./schedule { OrderId }

pub data Arrival { order: OrderId, day: Int, quantity: Positive }

pub type Supply {
  stock: Quantity,
  arrivals: List<Arrival>,
  // The stock, and then what there has been after each of the arrivals.
  totals: List<Int>,
}
  claim are_by_day(@arrivals) and are_totals(@totals, @stock, @arrivals)

spec fn are_by_day(arrivals: [Arrival]) -> Bool {
  every at, arrival in arrivals {
    every earlier in 0..at { arrivals[earlier].day <= arrival.day }
  }
}

spec fn are_totals(totals: [Int], stock: Int, arrivals: [Arrival]) -> Bool {
  totals.size == arrivals.size + 1
    and every at, total in totals { total == stock + arrivals[..at].sum(each => each.quantity) }
}

pub spec fn arrived_by(day: Int, arrivals: [Arrival]) -> Int {
  arrivals.sum(arrival => if arrival.day <= day { arrival.quantity } else { 0 })
}

pub spec fn Supply.there_by(self, day: Int) -> Int { @stock + arrived_by(day, @arrivals) }

// Arrivals on the same day keep their order.
pub fn Supply.new(stock: Quantity, take arrivals: List<Arrival>) -> Supply {
  claim every day: Int {
    result.there_by(day) == stock + arrived_by(day, old arrivals)
  }

  arrivals.sort_by_int(arrival => arrival.day)
  var totals: List<Int> = [stock]
  for at, arrival in arrivals { totals.push(totals[at] + arrival.quantity) }

  Supply { stock, arrivals, totals }
}

// The arrival that brings the last of the first `units`, or none if the stock covers them.
pub fn Supply.completing(self, units: Int) -> Arrival? {
  claim every day: Int {
    (units <= @there_by(day)) == if result is some(arrival) { arrival.day <= day } else { true }
  }

  count = @totals.partition_point(total => total < units)
  if count == 0 { return none }
  arrival =
    @arrivals.get(count - 1) else panic("a schedule orders enough for all of a part's needs")
  prove every day: Int { (units <= @there_by(day)) == (arrival.day <= day) } by {
    splits_at(count, day, @arrivals)
    splits_at(count - 1, day, @arrivals)
  }

  arrival
}

// Whether the order brings any of the first `units`.
pub fn Supply.draws_on(self, order: OrderId, units: Int) -> Bool {
  at = @arrivals.find_where(arrival => arrival.order == order)
    else panic("the order is this part's")
  @totals[at] < units
}

// The stock, and all that has arrived by the end of the day.
pub fn Supply.total_by(self, day: Int) -> Int {
  claim result == @there_by(day)
  claim every later: Int { later < day or result <= @there_by(later) }

  count = @arrivals.partition_point(arrival => arrival.day <= day)
  @totals[count]
}

// Compares the first `count` arrivals with those that have come by a day.
proof fn splits_at(count: Int, day: Int, arrivals: [Arrival]) {
  require 0 <= count <= arrivals.size, are_by_day(arrivals)

  spec first = arrivals[..count].sum(each => each.quantity)
  claim if count == 0 or arrivals[count - 1].day <= day { first <= arrived_by(day, arrivals) }
  claim if count == arrivals.size or day < arrivals[count].day {
    arrived_by(day, arrivals) <= first
  }
}

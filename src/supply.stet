// One part's stock and orders, in the sequence in which they're given out.
import ./basics { Positive, Quantity }
import ./schedule { OrderId }

pub data Arrival { order: OrderId, day: Int, quantity: Positive }

pub type Supply {
  arrivals: List<Arrival>,
  // The stock, and then what there has been after each of the arrivals.
  totals: List<Int>,
}

// Arrivals on the same day keep their order.
pub fn Supply.new(stock: Quantity, take arrivals: List<Arrival>) -> Supply {
  arrivals.sort_by_int(arrival => arrival.day)
  var totals: List<Int> = [stock]
  for at, arrival in arrivals { totals.push(totals[at] + arrival.quantity) }
  Supply { arrivals, totals }
}

// The arrival that brings the last of the first `units`, or none if the stock covers them.
pub fn Supply.completing(self, units: Int) -> Arrival? {
  count = @totals.partition_point(total => total < units)
  if count == 0 { return none }
  @arrivals.get(count - 1) else panic("a schedule orders enough for all of a part's needs")
}

// The stock, and all that has arrived by the end of the day.
pub fn Supply.total_by(self, day: Int) -> Int {
  @totals[@arrivals.partition_point(arrival => arrival.day <= day)]
}

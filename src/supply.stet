// One part's stock and orders, in the sequence in which they're given out.
import ./basics { Positive, Quantity }
import ./schedule { OrderId }

// What an order brings, on the day that the outlook expects it.
pub data Lot { order: OrderId, expected: Int, quantity: Positive }

pub type Supply {
  stock: Quantity,
  lots: List<Lot>,
  // The stock, and then what there has been after each of the lots.
  totals: List<Int>,
}
  claim are_by_day(@lots) and are_totals(@totals, @stock, @lots)

spec fn are_by_day(lots: [Lot]) -> Bool {
  every at, lot in lots {
    every earlier in 0..at { lots[earlier].expected <= lot.expected }
  }
}

spec fn are_totals(totals: [Int], stock: Int, lots: [Lot]) -> Bool {
  totals.size == lots.size + 1
    and every at, total in totals { total == stock + lots[..at].sum(each => each.quantity) }
}

pub spec fn supplied_by(day: Int, lots: [Lot]) -> Int {
  lots.sum(lot => if lot.expected <= day { lot.quantity } else { 0 })
}

pub spec fn Supply.there_by(self, day: Int) -> Int { @stock + supplied_by(day, @lots) }

// Lots that are expected on the same day keep their order.
pub fn Supply.new(stock: Quantity, take lots: List<Lot>) -> Supply {
  claim every day: Int { result.there_by(day) == stock + supplied_by(day, old lots) }

  lots.sort_by_int(lot => lot.expected)
  var totals: List<Int> = [stock]
  for at, lot in lots { totals.push(totals[at] + lot.quantity) }

  Supply { stock, lots, totals }
}

// The lot that brings the last of the first `units`, or none if the stock covers them.
pub fn Supply.completing(self, units: Int) -> Lot? {
  claim every day: Int {
    (units <= @there_by(day)) == if result is some(lot) { lot.expected <= day } else { true }
  }

  count = @totals.partition_point(total => total < units)
  if count == 0 { return none }
  lot = @lots.get(count - 1) else panic("a schedule orders enough for all of a part's needs")
  prove every day: Int { (units <= @there_by(day)) == (lot.expected <= day) } by {
    splits_at(count, day, @lots)
    splits_at(count - 1, day, @lots)
  }

  lot
}

// Whether the order brings any of the first `units`.
pub fn Supply.draws_on(self, order: OrderId, units: Int) -> Bool {
  at = @lots.find_where(lot => lot.order == order) else panic("the order is this part's")
  @totals[at] < units
}

// The stock, and all that is expected by the end of the day.
pub fn Supply.total_by(self, day: Int) -> Int {
  claim result == @there_by(day)
  claim every later: Int { later < day or result <= @there_by(later) }

  count = @lots.partition_point(lot => lot.expected <= day)
  @totals[count]
}

// Compares the first `count` lots with those that are expected by a day.
proof fn splits_at(count: Int, day: Int, lots: [Lot]) {
  require 0 <= count <= lots.size, are_by_day(lots)

  spec first = lots[..count].sum(each => each.quantity)
  claim if count == 0 or lots[count - 1].expected <= day { first <= supplied_by(day, lots) }
  claim if count == lots.size or day < lots[count].expected { supplied_by(day, lots) <= first }
}

// Decides how much of one part to order, and for which days.
import ./basics { Positive, Quantity }

// Something that raises or lowers the stock on a day: positive for an order, negative for a need.
pub data Movement { day: Int, change: Int }

// `shortage` is what would be missing on `day` without this order.
pub data Proposal { day: Int, shortage: Positive, quantity: Positive }

// The stock at the end of a day, counting every movement and every order up to it.
pub spec fn stock_after(day: Int, stock: Int, movements: [Movement], orders: [Proposal]) -> Int {
  stock + moved_by(day, movements) + ordered_by(day, orders)
}

pub spec fn moved_by(day: Int, movements: [Movement]) -> Int {
  movements.sum(movement => if movement.day <= day { movement.change } else { 0 })
}

pub spec fn ordered_by(day: Int, orders: [Proposal]) -> Int {
  orders.sum(order => if order.day <= day { Int(order.quantity) } else { 0 })
}

pub spec fn has_need_on(day: Int, movements: [Movement]) -> Bool {
  any movement in movements { movement.day == day and movement.change < 0 }
}

// The movements may be in any order, and many may share a day.
pub fn propose(stock: Quantity, batch: Positive, movements: [Movement]) -> List<Proposal> {
  // The part never runs out.
  claim every day: Int { stock_after(day, stock, movements, result) >= 0 }

  claim every order in result { order.quantity % batch == 0 }

  // With one batch fewer, or a day later, any of these orders would let the part run out.
  claim every order in result { stock_after(order.day, stock, movements, result) < batch }

  claim every order in result {
    stock_after(order.day, stock, movements, result) == order.quantity - order.shortage
  }

  claim every order in result { has_need_on(order.day, movements) }

  // A day's needs are combined into one order.
  claim every at, order in result {
    every later in at + 1..result.size { order.day < result[later].day }
  }

  var sorted = copy movements
  sorted.sort_by_int(movement => movement.day)
  var orders = List<Proposal>(), balance = Int(stock)
  for at, movement in sorted {
    // From the latest movement on, `balance` is the stock.
    invariant every day: Int {
      if at == 0 or day >= sorted[at - 1].day {
        stock_after(day, stock, sorted[..at], orders) == balance
      }
    }

    // The days before the next movement are settled.
    invariant every day: Int {
      if at == sorted.size or day < sorted[at].day {
        stock_after(day, stock, sorted[..at], orders) >= 0
      }
    }

    invariant every order in orders {
      at > 0
        and order.day <= sorted[at - 1].day
        and (at == sorted.size or order.day < sorted[at].day)
        and stock_after(order.day, stock, sorted[..at], orders) == order.quantity - order.shortage
        and order.quantity - order.shortage < batch
    }

    invariant balance >= 0 or (at < sorted.size and has_need_on(sorted[at].day, sorted))

    balance += movement.change
    is_last_of_day = at + 1 == sorted.size or sorted[at + 1].day > movement.day
    if is_last_of_day and balance < 0 {
      quantity = (-balance).round_up(batch)
      orders.push(Proposal { day: movement.day, shortage: -balance, quantity })
      balance += quantity
    }
  }

  orders
}

// For each day that has a movement, in order, the total of all the movements up to its end.
pub fn running_totals(take movements: List<Movement>) -> List<Movement> {
  claim are_totals_of(result, old movements)

  movements.sort_by_int(movement => movement.day)
  var totals = List<Movement>(), total = 0
  for at, movement in movements {
    invariant every day: Int {
      if at == 0 or day >= movements[at - 1].day { moved_by(day, movements[..at]) == total }
    }

    invariant every each in totals {
      at > 0
        and each.day <= movements[at - 1].day
        and (at == movements.size or each.day < movements[at].day)
        and each.change == moved_by(each.day, movements[..at])
    }

    invariant every day: Int {
      if at == movements.size or day < movements[at].day {
        has_total_for(day, totals, movements[..at])
      }
    }

    total += movement.change
    is_last_of_day = at + 1 == movements.size or movements[at + 1].day > movement.day
    if is_last_of_day { totals.push(Movement { day: movement.day, change: total }) }
  }

  totals
}

pub spec fn are_totals_of(totals: [Movement], movements: [Movement]) -> Bool {
  (every day: Int { has_total_for(day, totals, movements) }) and every at, total in totals {
    total.change == moved_by(total.day, movements)
      and every earlier in 0..at { totals[earlier].day < total.day }
  }
}

spec fn has_total_for(day: Int, totals: [Movement], movements: [Movement]) -> Bool {
  moved_by(day, movements) == 0 or any total in totals {
    total.day <= day and total.change == moved_by(day, movements)
  }
}

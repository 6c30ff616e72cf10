// The terms in which an outlook's claims are stated. None of this is run.
part of outlook

// An order doesn't begin before its day, nor a proposed one before today, and only a build waits
// any longer. It takes as many days as lie between its day and its arrival, and isn't expected
// before today.
spec fn are_timed(forecasts: [OrderForecast], orders: [Order], today: Day) -> Bool {
  forecasts.size == orders.size and every id, order in orders {
    forecasts[id].begin >= order.start
      and (order.status is :confirmed(_, _) or forecasts[id].begin >= today)
      and (order.is_build or forecasts[id].begin == earliest_begin(order, today))
      and forecasts[id].expected == max(today, forecasts[id].begin + order.arrival - order.start)
  }
}

// By any day, builds and demand have been given no more of the part than there has been.
spec fn Outlook.can_be_kept(self, schedule: Schedule, part: Int) -> Bool {
  plan = schedule.parts.get(part) else return false
  every day: Int {
    taken_by(day, plan.needs, @orders) + allotted_by(day, part, @demand)
      <= plan.stock + expected_by(day, plan.orders, schedule.orders, @orders)
  }
}

spec fn expected_by(day: Int, ids: [OrderId], orders: [Order], forecasts: [OrderForecast]) -> Int {
  ids.sum(id => if id < orders.size and id < forecasts.size and forecasts[id].expected <= day {
    orders[id].quantity
  } else {
    0
  })
}

// A build takes its components on the day that it begins.
spec fn taken_by(day: Int, needs: [Need], forecasts: [OrderForecast]) -> Int {
  needs.sum(
    need => if need.source is :order(id) and id < forecasts.size and forecasts[id].begin <= day {
      need.quantity
    } else {
      0
    }
  )
}

spec fn allotted_by(day: Int, part: Int, demand: [DemandForecast]) -> Int {
  demand.sum(forecast => if forecast.part == part { forecast.units_by(day) } else { 0 })
}

// What's in stock is there on any day at all.
spec fn DemandForecast.units_by(self, day: Int) -> Int {
  lot = @completed_by else return @quantity
  if lot.expected <= day { @quantity } else if @monday <= day { @on_time } else { 0 }
}

// Each week's rows for the part add up to its demand.
spec fn Outlook.lists_demand(self, schedule: Schedule, part: Int) -> Bool {
  plan = schedule.parts.get(part) else return false
  every monday: Int {
    listed_for(monday, part, @demand) == wanted_for(monday, plan.needs)
  }
}

spec fn listed_for(monday: Int, part: Int, demand: [DemandForecast]) -> Int {
  demand.sum(each => if each.part == part and each.monday == monday { each.quantity } else { 0 })
}

spec fn wanted_for(monday: Int, needs: [Need]) -> Int {
  needs.sum(need => if need.source is :demand and need.day == monday { need.quantity } else { 0 })
}

// Every order is expected on its day of arrival, and all demand is there by its Monday.
pub spec fn Outlook.is_as_planned(self, schedule: Schedule) -> Bool {
  are_punctual(@orders, schedule.orders) and every forecast in @demand { forecast.is_met_in_time() }
}

spec fn are_punctual(forecasts: [OrderForecast], orders: [Order]) -> Bool {
  forecasts.size == orders.size and every id, order in orders {
    forecasts[id].begin == order.start and forecasts[id].expected == order.arrival
  }
}

spec fn DemandForecast.is_met_in_time(self) -> Bool {
  @on_time == @quantity and if @completed_by is some(lot) { lot.expected <= @monday } else { true }
}

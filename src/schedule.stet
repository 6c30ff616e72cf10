// Works out every order from the catalog, the book and today's date. Nothing here is saved: the
// whole schedule is worked out again after each change.
part schedule_rules, proofs/schedule

import ./basics { Day, Positive, Quantity, Refusal, first_day, refusal }
import ./book { Book, Confirmed, Demand, used_by }
import ./catalog { Catalog, Component, Part, PartId, parts_sheet }
import ./netting { Movement, Proposal }

// A position in `Schedule.orders`.
pub type OrderId = Size

// A part is needed either for the planner's own demand, or for an order of an assembly.
pub type Source = demand | order(OrderId)

pub data Need { day: Day, quantity: Positive, source: Source }

// `needed_on` is none if the stock, the proposals and the confirmed orders that arrive ahead of
// this one cover every need. The plan may still count on it, which `Workshop.counts_on` says.
pub type Status = proposed(shortage: Positive) | confirmed(number: Positive, needed_on: Day?)

// `start` is the day to place the order, or to begin building an assembly. It has four days at its
// other end, and each has its own word throughout the program:
// - It's *due* on the day that it was proposed or confirmed for.
// - It *arrives* on that day, unless the supplier has given a new day. Then it's on the new day, or
//   today once that has passed. Flags go by this.
// - Proposals *count* a confirmed order from the day that `counts_from` gives.
// - It's *expected* on the day in its `outlook.OrderForecast`, which allows for a late start.
pub data Order {
  part: PartId,
  quantity: Positive,
  start: Day,
  due: Day,
  arrival: Day,
  is_build: Bool,
  is_late: Bool,
  status: Status,
} where @status is :confirmed(_, _) or @arrival == @due

// The order list is sorted by this, so it still marks a spot once other rows have come or gone.
// Within a day it goes by part, with confirmed orders before a proposal. Those share one field,
// since a third would slow the sort.
pub data Place { start: Day, within_day: Int }

pub Place is Ordered

pub fn Order.place(self) -> Place {
  Place { start: @start, within_day: 2 * @part + if @status is :proposed(_) { 1 } else { 0 } }
}

// `needs` begins with the planner's own demand, if there is any.
pub data PartPlan { stock: Quantity, needs: List<Need> = [], orders: List<OrderId> = [] }

pub type Schedule {
  pub readonly today: Day,
  // These are in the catalog's order.
  pub readonly parts: List<PartPlan>,
  pub readonly orders: List<Order> = [],
  // The order list, as it's shown and exported.
  pub readonly by_date: List<OrderId> = [],
  // The most that any one part has in stock and on order together.
  pub readonly largest_total: Int = 0,
}
  // The table has the same orders as the list, each under its own part.
  claim every part, plan in @parts { plan.orders == ids_of(@orders, part) }

  // Every proposal can be followed back to demand or to a confirmed order.
  claim every plan in @parts { have_real_sources(plan.needs, @orders) }
  claim every id, order in @orders {
    order.status is :confirmed(_, _) or has_cause(id, order, @parts)
  }

pub fn Schedule.new(catalog: Catalog, book: Book, today: Day) -> Schedule {
  claim if succeeds {
    result.today == today and has_stock_of(result.parts, catalog, book)
  }

  // Each confirmed order is there once, as it was saved. The others are all proposals.
  spec saved = sort_by_arrival(book.confirmed, today)
  claim if succeeds { begins_with(result.orders, saved, catalog, today) }
  claim if succeeds {
    every order in result.orders[saved.size..] { is_proposal(order, catalog, today) }
  }

  // A part's needs are its own demand and what every build takes, confirmed or proposed.
  claim if succeeds {
    every part, plan in result.parts {
      every day: Int {
        needed_by(day, plan.needs)
          == demanded_by(day, part, book.demand, catalog)
            + committed_by(day, part, book.confirmed, catalog)
            + built_in_by(day, part, result.orders, catalog)
      }
    }
  }

  // A need that's put down to demand is an entry in the book.
  claim if succeeds {
    every part, plan in result.parts { has_real_demand(part, plan.needs, book, catalog) }
  }

  // The proposals in the list cover those needs, with less than a batch to spare.
  claim if succeeds {
    every id, part in catalog.parts {
      is_netted(result.parts[id], orders_for(result.orders, id), part, today)
    }
  }

  // Nothing is bought twice: whatever the new days are, less than a batch is left on the shelf on
  // the day that a proposal comes.
  claim if succeeds {
    every id, part in catalog.parts {
      has_no_spare_batch(result.parts[id], orders_for(result.orders, id), part)
    }
  } by {
    netting_spares_no_batch(result.parts[id], orders_for(result.orders, id), part, today)
  }

  claim if succeeds {
    every id, plan in result.parts { has_right_flags(plan, orders_for(result.orders, id), today) }
  }

  // No part runs out unless one of its orders is flagged. A confirmed order that isn't overdue is
  // only flagged if the part does run out before it comes.
  claim if succeeds {
    every id, plan in result.parts { warns_of_shortage(plan, orders_for(result.orders, id)) }
  } by {
    flags_are_enough(plan, orders_for(result.orders, id), catalog.parts[id], today)
  }

  claim if succeeds {
    every id, plan in result.parts {
      has_no_false_alarm(plan, orders_for(result.orders, id), today)
    }
  } by {
    flags_are_earned(plan, orders_for(result.orders, id), today)
  }

  claim if succeeds and not result.orders.any(order => order.is_late) { result.is_on_track() } by {
    unflagged_is_on_track(result, catalog)
  }

  // No order is left out of the list, and the earliest come first.
  claim if succeeds {
    is_permutation(result.by_date, range_list(0, result.orders.size))
  }

  claim if succeeds {
    every row in 1..result.by_date.size {
      result.orders[result.by_date[row - 1]].start <= result.orders[result.by_date[row]].start
    }
  }

  // The selection relies on this to find an order's old place.
  claim if succeeds {
    every row in 1..result.by_date.size {
      result.orders[result.by_date[row - 1]].place() <= result.orders[result.by_date[row]].place()
    }
  }

  var schedule = Schedule { today, parts: stock_and_demand(catalog, book) }
  schedule.add_confirmed(catalog, sort_by_arrival(book.confirmed, today))
  prove every part in 0..schedule.parts.size {
    every day: Int {
      schedule.given_by(day, part, catalog)
        == demanded_by(day, part, book.demand, catalog)
          + committed_by(day, part, book.confirmed, catalog)
    }
  }

  schedule.plan_parts(catalog)
  schedule.by_date = sort_by_date(schedule.orders, book.confirmed.size)
  schedule
}

fn stock_and_demand(catalog: Catalog, book: Book) -> List<PartPlan> {
  claim if succeeds { has_stock_of(result, catalog, book) }
  claim if succeeds {
    every part, plan in result {
      have_real_sources(plan.needs, []) and has_real_demand(part, plan.needs, book, catalog)
    }
  }

  claim if succeeds {
    every part, plan in result {
      plan.orders.is_empty() and every day: Int {
        needed_by(day, plan.needs) == demanded_by(day, part, book.demand, catalog)
      }
    }
  }

  var plans = catalog.parts.map(part => PartPlan { stock: book.stock_of(part) })
  for at, entry in book.demand {
    invariant every part, plan in plans {
      plan.orders.is_empty() and every day: Int {
        needed_by(day, plan.needs) == demanded_by(day, part, book.demand[..at], catalog)
      }
    }

    need = Need { day: entry.week.day_number(), quantity: entry.quantity, source: :demand }
    plans[listed_part(catalog, entry.part)].needs.push(need)
  }

  plans
}

fn arrival_of(order: Confirmed, today: Day) -> Day {
  new_day = order.new_day else return order.due.day_number()
  max(new_day.day_number(), today)
}

fn sort_by_arrival(confirmed: [Confirmed], today: Day) -> List<Confirmed> {
  claim is_permutation(result, confirmed)
  claim arrive_in_order(result, today)

  confirmed.sorted_by(order => arrival_of(order, today))
}

// The confirmed orders have the first ids.
fn sort_by_date(orders: [Order], confirmed_count: Size) -> List<OrderId> {
  claim is_permutation(result, range_list(0, orders.size))
  claim every id in result { id < orders.size }
  claim every row in 1..result.size { orders[result[row - 1]].start <= orders[result[row]].start }
  claim every row in 1..result.size {
    orders[result[row - 1]].place() <= orders[result[row]].place()
  }

  var ids = List.filled_by(orders.size, id => OrderId(id))

  // Ties go by due date and not by arrival, so that a new day doesn't reorder the confirmed orders.
  ids[..confirmed_count].sort_by(id => (orders[id].due, number_of(orders[id])))
  ids.sorted_by(id => orders[id].place())
}

fn number_of(order: Order) -> Positive {
  :confirmed(number, _) = order.status else panic("the order is confirmed")
  number
}

fn Schedule.add_confirmed(edit self, catalog: Catalog, saved: [Confirmed]) {
  proved require @orders.is_empty() and arrive_in_order(saved, @today)
  claim if succeeds { are_waiting(@orders, @today) }
  claim if succeeds { keeps_inputs(old self, self) }
  claim if succeeds {
    @orders.size == saved.size and begins_with(@orders, saved, catalog, @today)
  }

  claim if succeeds {
    every part, plan in @parts {
      every day: Int {
        needed_by(day, plan.needs)
          == needed_by(day, (old @parts)[part].needs) + committed_by(day, part, saved, catalog)
      }
    }
  }

  for at, order in saved {
    invariant @orders.size == at and begins_with(@orders, saved[..at], catalog, @today)

    // Each part has gained what the builds so far take of it.
    invariant every part, plan in @parts {
      every day: Int {
        needed_by(day, plan.needs)
          == needed_by(day, (old @parts)[part].needs)
            + committed_by(day, part, saved[..at], catalog)
      }
    }

    id = listed_part(catalog, order.part)
    components = listed_components(catalog, order)
    @add_order(catalog.parts[id], as_confirmed(id, order, @today), components)
  }
}

fn listed_components(catalog: Catalog, order: Confirmed) -> List<Component> {
  claim if succeeds {
    every part: PartId {
      share_of(part, result, order.quantity)
        == used_by(order.components, order.quantity, catalog, part)
    }
  }

  order.components.map(each => Component {
    part: listed_part(catalog, each.part),
    quantity: each.quantity,
  })
}

fn Schedule.plan_parts(edit self, catalog: Catalog) {
  proved require @parts.size == catalog.parts.size and are_waiting(@orders, @today)
  claim if succeeds {
    every id in 0..@parts.size { @is_planned(id, catalog) }
  }

  claim if succeeds { keeps_inputs(old self, self) }
  claim if succeeds { adds_proposals(old @orders, @orders, catalog, @today) }
  claim if succeeds { keeps_given_needs(old self, self, catalog) }

  // In this order, a part has all of its needs by the time that its own orders are worked out.
  for at, id in catalog.top_down {
    invariant every place, each in catalog.top_down {
      if place < at {
        @is_planned(each, catalog)
      } else {
        are_waiting(orders_for(@orders, each), @today)
      }
    }

    invariant adds_proposals(old @orders, @orders, catalog, @today)

    @plan_part(catalog, id)
  }
}

pub fn Schedule.orders_of(self, part: PartId) -> List<Order> {
  claim result == orders_for(@orders, part)

  @parts[part].orders.map(id => @orders[id])
}

// The position in the order list of the confirmed order with this number.
pub fn Schedule.row_of(self, number: Int) -> Size {
  @by_date.find_where(id => @orders[id].status is :confirmed(found, _) and found == number)
    else panic("a confirmed order is in the list")
}

// Whether its part's proposals would have other days or quantities without this confirmed order.
pub fn Schedule.proposals_rely_on(self, catalog: Catalog, id: OrderId) -> Bool {
  part = catalog.parts[@orders[id].part]
  plan = @parts[@orders[id].part]
  others = plan.orders.filter(other => other != id).map(other => @orders[other])
  confirmed = others.filter(order => order.status is :confirmed(_, _))
  proposed = others.filter(order => order.status is :proposed(_))
  proposals_for(part, plan, confirmed, @today).map(each => (each.day, each.quantity))
    != proposed.map(order => (Int(order.due), order.quantity))
}

fn listed_part(catalog: Catalog, key: Str) -> PartId {
  catalog.find(key) else fail refusal("the plan still uses {key}, so it has to be in {parts_sheet}")
}

fn Schedule.plan_part(edit self, catalog: Catalog, id: PartId) {
  proved require id < catalog.parts.size
    and every each in catalog.parts[id].components { each.part != id }
  proved require are_waiting(orders_for(@orders, id), @today)
  claim if succeeds { @is_planned(id, catalog) }
  claim if succeeds {
    changes_only(id, catalog.parts[id].components, old self, self)
  }

  claim if succeeds { keeps_inputs(old self, self) }
  claim if succeeds { adds_proposals(old @orders, @orders, catalog, @today) }
  claim if succeeds { keeps_given_needs(old self, self, catalog) }

  part = catalog.parts[id]
  stock = @parts[id].stock
  waiting = @orders_of(id)

  // No total of this part's stock, needs or orders can exceed this, here or on the screen.
  bound = @parts[id].needs.sum(need => i128(need.quantity))
    + waiting.sum(order => i128(order.quantity))
    + i128(stock)
    + i128(part.batch)
  if bound > Int.max_value() { fail too_many(part) }

  proposals = proposals_for(part, @parts[id], waiting, @today)
  spec movements = as_uses(@parts[id].needs) + as_counted(waiting, part.lead_days, @today)
  needs_and_proposals = as_uses(@parts[id].needs)
    + proposals.map(each => Movement { day: each.day, change: each.quantity })
  spec others = needs_and_proposals
  prove every day: Int {
    netting.moved_by(day, others)
      == netting.ordered_by(day, proposals) - needed_by(day, @parts[id].needs)
  }

  @find_first_needs(id, needs_and_proposals)
  prove every each in 0..@parts.size {
    every day: Int {
      built_in_by(day, each, @orders, catalog) == built_in_by(day, each, old @orders, catalog)
    }
  } by {
    flags_keep_needs(old @orders, @orders, catalog, each, day)
  }

  // What netting claims of its movements and proposals carries over to the part's orders.
  spec confirmed = orders_for(@orders, id)
  spec first = @orders.size
  @add_proposals(catalog, id, proposals)
  spec proposed = @orders[first..]
  spec soonest = @today + part.lead_days
  proof flags_keep_count(orders_for(old @orders, id), confirmed, soonest)
  prove every day: Day {
    left_on(day, @parts[id], confirmed + proposed, soonest)
      == netting.stock_after(day, stock, movements, proposals)
  } by {
    proposals_add_up(day, proposed, proposals, soonest)
  }

  prove is_netted(@parts[id], confirmed + proposed, part, @today)

  proof noted_flags_are_right(@parts[id], confirmed, proposed, others, @today)

  @largest_total = max(@largest_total, stock + @orders_of(id).sum(order => Int(order.quantity)))
}

// What a part has to have proposed, if these are its confirmed orders.
fn proposals_for(part: Part, plan: PartPlan, confirmed: [Order], today: Day) -> List<Proposal> {
  proved require all_confirmed(confirmed)

  movements = as_uses(plan.needs) + as_counted(confirmed, part.lead_days, today)
  netting.propose(plan.stock, part.batch, movements)
}

fn as_uses(needs: [Need]) -> List<Movement> {
  claim every day: Int { netting.moved_by(day, result) == -needed_by(day, needs) }
  claim every use in result { is_needed_on(use.day, needs) }

  needs.map(need => Movement { day: need.day, change: -need.quantity })
}

fn as_counted(confirmed: [Order], lead_days: Quantity, today: Day) -> List<Movement> {
  proved require all_confirmed(confirmed)
  claim every each in result { each.change > 0 }
  claim every day: Day {
    netting.moved_by(day, result) == counted_by(day, confirmed, today + lead_days)
  }

  confirmed.map(order => Movement {
    day: counts_from(order, lead_days, today),
    change: order.quantity,
  })
}

fn Schedule.add_proposals(edit self, catalog: Catalog, id: PartId, proposals: [Proposal]) {
  proved require id < catalog.parts.size and id < @parts.size
  proved require every each in proposals { is_needed_on(each.day, @parts[id].needs) }
  proved require every each in proposals { each.quantity % catalog.parts[id].batch == 0 }
  claim if succeeds {
    changes_only(id, catalog.parts[id].components, old self, self)
  }

  claim if succeeds {
    (old @orders).is_prefix_of(@orders)
      and are_made_from(@orders[(old @orders).size..], proposals)
      and orders_for(@orders, id) == orders_for(old @orders, id) + @orders[(old @orders).size..]
  }

  claim if succeeds { keeps_inputs(old self, self) }
  claim if succeeds { adds_proposals(old @orders, @orders, catalog, @today) }
  claim if succeeds { keeps_given_needs(old self, self, catalog) }

  part = catalog.parts[id]
  for at, proposal in proposals {
    invariant changes_only(id, part.components, old self, self)
    invariant (old @orders).is_prefix_of(@orders)
      and are_made_from(@orders[(old @orders).size..], proposals[..at])
    invariant orders_for(@orders, id) == orders_for(old @orders, id) + @orders[(old @orders).size..]
    invariant keeps_given_needs(old self, self, catalog)

    @add_order(part, dated(id, part, proposal, @today), part.components)
  }
}

// A confirmed order is first needed when the stock, the proposals and the confirmed orders that
// arrive ahead of it are used up.
fn Schedule.find_first_needs(edit self, part: PartId, take needs_and_proposals: List<Movement>) {
  proved require part < @parts.size and are_waiting(orders_for(@orders, part), @today)
  claim are_noted(orders_for(@orders, part), @parts[part].stock, old needs_and_proposals, @today)
  claim @today == old @today and @parts == old @parts
  claim differ_in_flags(old @orders, @orders)
  claim differ_in_flags(orders_for(old @orders, part), orders_for(@orders, part))
  claim changes_only(part, [], old self, self)

  if @parts[part].orders.is_empty() { return }
  totals = netting.running_totals(needs_and_proposals)
  var supply = Int(@parts[part].stock)
  spec waiting = orders_for(@orders, part)
  for at, id in @parts[part].orders {
    invariant supply == @parts[part].stock + waiting[..at].sum(each => each.quantity)
    invariant every place, each in @parts[part].orders {
      if place < at {
        is_noted(
          @orders[each],
          @parts[part].stock + waiting[..place].sum(order => order.quantity),
          old needs_and_proposals,
          @today,
        )
      } else {
        @orders[each] == waiting[place]
      }
    }

    if totals.first_where(total => supply + total.change < 0) is some(total) {
      @orders[id].note_first_need(Day(total.day))
    }

    prove is_noted(@orders[id], supply, old needs_and_proposals, @today) by {
      note_is_right(waiting[at], @orders[id], supply, totals, old needs_and_proposals, @today)
    }

    supply += @orders[id].quantity
  }

  proof flags_keep_orders(old @orders, @orders, part)
  proof flags_keep_ids(old @orders, @orders, part)
  prove every at in 0..waiting.size {
    orders_for(@orders, part)[..at].sum(each => each.quantity)
      == waiting[..at].sum(each => each.quantity)
  } by {
    flags_keep_total(waiting[..at], orders_for(@orders, part)[..at])
  }
}

fn Order.note_first_need(edit self, day: Day) {
  claim unflagged(self) == unflagged(old self)
  claim @status is :confirmed(_, needed_on) and needed_on == day
  claim @is_late == (old @is_late or day < @arrival)

  :confirmed(number, _) = @status else panic("proposals are added afterward")
  @status = :confirmed(number, day)
  if day < @arrival { @is_late = true }
}

// The first day whose needs a confirmed order is set against. If a new order couldn't arrive any
// sooner, that's every day, or else confirming a late order would only propose it again. An
// earlier new day stands for the due date, but a later one mustn't add to what's proposed.
fn counts_from(order: Order, lead_days: Quantity, today: Day) -> Day {
  earlier = min(order.due, order.arrival)
  if earlier - today <= lead_days { first_day } else { earlier }
}

fn as_confirmed(id: PartId, order: Confirmed, today: Day) -> Order {
  claim result.quantity == order.quantity
  claim result.start == order.start.day_number() and result.due == order.due.day_number()

  due = order.due.day_number()
  Order {
    part: id,
    quantity: order.quantity,
    start: order.start.day_number(),
    due,
    arrival: arrival_of(order, today),
    is_build: not order.components.is_empty(),
    is_late: due < today,
    status: :confirmed(order.number, none),
  }
}

fn dated(id: PartId, part: Part, proposal: Proposal, today: Day) -> Order {
  claim if succeeds {
    result.quantity == proposal.quantity and result.due == proposal.day
  }

  claim if succeeds { result.start + part.lead_days == result.due }
  claim if succeeds { result.is_late == (result.start < today) }

  // An order with no flag will arrive in time if it's placed today.
  claim if succeeds and not result.is_late { today + part.lead_days <= proposal.day }

  // Being late is no reason to leave an order out.
  claim fails == (Day.of(proposal.day) is none or proposal.day - part.lead_days < first_day)

  due = Day.of(proposal.day) else fail outside_calendar(part)
  if part.lead_days > due - first_day { fail outside_calendar(part) }
  start = due - part.lead_days
  Order {
    part: id,
    quantity: proposal.quantity,
    start,
    due,
    arrival: due,
    is_build: part.is_assembly(),
    is_late: start < today,
    status: :proposed(proposal.shortage),
  }
}

// Adds an order, and the needs for its components on the day that it starts.
fn Schedule.add_order(edit self, part: Part, order: Order, components: [Component]) {
  proved require order.status is :confirmed(_, _)
    or (order.part < @parts.size and is_needed_on(order.due, @parts[order.part].needs))
  proved require order.is_build or components.is_empty()
  claim keeps_inputs(old self, self)
  claim @orders == old @orders + [order]
  claim changes_only(order.part, components, old self, self)

  // A trace goes from each of these needs to this order, and not to another of the same day.
  claim every each, plan in @parts {
    every at, need in plan.needs {
      at < (old @parts)[each].needs.size or need.source == :order((old @orders).size)
    }
  }

  claim if succeeds {
    every each, plan in @parts {
      every day: Int {
        needed_by(day, plan.needs)
          == needed_by(day, (old @parts)[each].needs)
            + if order.start <= day { share_of(each, components, order.quantity) } else { 0 }
      }
    }
  }

  id = @orders.size
  @orders.push(order)
  @parts[order.part].orders.push(id)
  for at, component in components {
    invariant every each, plan in @parts {
      every day: Int {
        needed_by(day, plan.needs)
          == needed_by(day, (old @parts)[each].needs)
            + if order.start <= day { share_of(each, components[..at], order.quantity) } else { 0 }
      }
    }

    quantity = order.quantity.checked_mul(component.quantity) else fail too_many(part)
    @parts[component.part].needs.push(Need { day: order.start, quantity, source: :order(id) })
  }
}

fn too_many(part: Part) -> Refusal {
  refusal("the quantities for {part.name} would be too large to count")
}

fn outside_calendar(part: Part) -> Refusal {
  refusal("an order for {part.name} would fall outside the years 0 to 9999")
}

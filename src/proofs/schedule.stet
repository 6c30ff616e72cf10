// What the steps of making a schedule promise one another, and the lemmas that join them up.
part of schedule

spec fn keeps_stock(before: Schedule, after: Schedule) -> Bool {
  after.today == before.today
    and after.parts.size == before.parts.size
    and every id, plan in before.parts { after.parts[id].stock == plan.stock }
}

spec fn unflagged(order: Order) -> Order {
  :confirmed(number, _) = order.status else return order
  Order { ..order, is_late: false, status: :confirmed(number, none) }
}

spec fn differ_in_flags(before: [Order], after: [Order]) -> Bool {
  after.size == before.size
    and every id, order in before { unflagged(after[id]) == unflagged(order) }
}

spec fn adds_proposals(before: [Order], after: [Order], catalog: Catalog, today: Day) -> Bool {
  before.size <= after.size and every id, order in after {
    if id < before.size {
      unflagged(order) == unflagged(before[id])
    } else {
      is_proposal(order, catalog, today)
    }
  }
}

proof fn flags_keep_ids(before: [Order], after: [Order], part: Int) {
  require differ_in_flags(before, after)
  claim ids_of(after, part) == ids_of(before, part)

  if before.size > 0 {
    flags_keep_ids(before[..before.size - 1], after[..after.size - 1], part)
  }
}

// A part's needs, less those of the proposals so far. Planning a part doesn't change this.
spec fn Schedule.given_by(self, day: Int, part: PartId, catalog: Catalog) -> Int {
  plan = @parts.get(part) else return 0
  needed_by(day, plan.needs) - built_in_by(day, part, @orders, catalog)
}

spec fn keeps_given_needs(before: Schedule, after: Schedule, catalog: Catalog) -> Bool {
  every part in 0..before.parts.size {
    every day: Int {
      after.given_by(day, part, catalog) == before.given_by(day, part, catalog)
    }
  }
}

proof fn flags_keep_needs(
  before: [Order],
  after: [Order],
  catalog: Catalog,
  part: PartId,
  day: Int,
) {
  require differ_in_flags(before, after)
  claim built_in_by(day, part, after, catalog) == built_in_by(day, part, before, catalog)

  if before.size > 0 {
    flags_keep_needs(before[..before.size - 1], after[..after.size - 1], catalog, part, day)
  }
}

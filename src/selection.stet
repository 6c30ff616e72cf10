// Which order is selected in the order list.
//
// The selection keeps its row as the list changes. But it goes with an order that's confirmed or is
// given a new day, so that `n` acts on that order, and it stays on a confirmed order when a new day
// is undone. If confirming has moved the order, the next Down or Up goes on from its old place.
import ./basics { Positive }
import ./schedule { OrderId, Place, Schedule }

// Confirming has moved the order with this number away from its place in the list.
type Moved { number: Positive, from: Place }

// `row` may be past the end of a list that has shrunk, until the list is next drawn.
pub type Selection { pub row: Size = 0, moved: Moved? = none }

// A key in the order list. `new_day` is `n`, or any key in its dialog.
pub type ListKey = up | down | new_day | other

pub fn Selection.new() -> Selection { Selection {} }

pub fn Selection.order(self, schedule: Schedule) -> OrderId? { schedule.by_date.get(@row) }

// A late order moves down the list to today. `from` is the place of its proposal.
pub fn Selection.after_confirming(edit self, schedule: Schedule, number: Positive, from: Place) {
  @row = schedule.row_of(number)

  // One that hasn't moved is now the last before its proposal's place.
  if schedule.by_date.find_last_where(id => schedule.orders[id].place() < from) != @row {
    @moved = Moved { number, from }
  }
}

// Proposals above the order may have come or gone.
pub fn Selection.after_new_day(edit self, schedule: Schedule, number: Positive) {
  @row = schedule.row_of(number)
}

pub fn Selection.after_undoing_new_day(edit self, before: Schedule, after: Schedule) {
  id = @order(before) else return
  if before.orders[id].status is :confirmed(number, _) { @after_new_day(after, number) }
}

// Any key but those for a new day ends the old place. Returns true if the key went on from there,
// and so has nothing more to do.
pub fn Selection.takes_key(edit self, schedule: Schedule, key: ListKey) -> Bool {
  if key is :new_day { return false }
  moved = @moved.take() else return false
  if key is :other { return false }

  // What's left of an earlier proposal for the part may have taken the old place. Down and Up both
  // go to that, so that neither skips it.
  own = schedule.by_date[schedule.row_of(moved.number)]
  next = if key is :down {
    schedule.by_date.find_where(id => id != own and schedule.orders[id].place() >= moved.from)
  } else {
    schedule.by_date.find_last_where(id => id != own and schedule.orders[id].place() <= moved.from)
  }

  @row = next else @row
  true
}

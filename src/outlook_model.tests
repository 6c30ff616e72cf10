// A slow, plain outlook, written from the rules in README.md and NOTES.md. It calls none of the
// program's code.
import ./model { Job, Model, Wish }

// `waits_for` is a row of the order list.
pub data Listed { job: Job, begin: Int, waits_for: Size? = none }

// A need, whose `row` is that of its build in the order list, or none for demand.
type Want { part: Size, quantity: Int, day: Int, row: Size? }

pub type PlainOutlook { model: Model, pub list: List<Listed>, queue: List<Want> }

pub fn PlainOutlook.new(model: Model) -> PlainOutlook {
  list = model.order_list().map(job => Listed {
    job,
    begin: if job.number is none and job.start < model.today { model.today } else { job.start },
  })

  var wants = model.wishes.map(wish => {
    Want { part: wish.part, quantity: wish.quantity, day: wish.day, row: none }
  })

  for is_confirmed in [true, false] {
    for row, each in list {
      if (each.job.number is not none) != is_confirmed { continue }
      uses = if is_confirmed { each.job.uses } else { model.uses }
      for use in uses.filter(use => use.assembly == each.job.part) {
        quantity = use.quantity * each.job.quantity
        wants.push(Want { part: use.part, quantity, day: each.begin, row })
      }
    }
  }

  // Every build is looked at again until none has changed.
  var outlook = PlainOutlook { model, list, queue: wants.sorted_by(want => want.day) }
  loop {
    next = List.filled_by(list.size, row => outlook.after_waiting(list[row], row))
    if next == outlook.list { return outlook }
    outlook.list = next
  }
}

fn PlainOutlook.after_waiting(self, take listed: Listed, row: Int) -> Listed {
  for part in @model.rows {
    at = @queue.find_where(want => want.row == row and want.part == part) else continue
    if @completing(at) is some(source) and @expected(source) > listed.begin {
      listed.begin = @expected(source)
      listed.waits_for = source
    }
  }

  listed
}

pub fn PlainOutlook.expected(self, row: Size) -> Int {
  listed = @list[row]
  if listed.job.new_day is some(day) { return max(@model.today, day) }
  max(@model.today, listed.begin + (listed.job.due - listed.job.start))
}

// What this need and those ahead of it lack, once the stock has gone.
fn PlainOutlook.lacking(self, at: Size) -> Int {
  part = @queue[at].part
  wanted = @queue[..=at].filter(want => want.part == part).sum(want => want.quantity)
  wanted - @model.items[part].stock
}

fn PlainOutlook.coming(self, part: Size) -> List<Size> {
  List
    .filled_by(@list.size, row => Size(row))
    .filter(row => @list[row].job.part == part)
    .sorted_by(row => (@expected(row), row))
}

fn PlainOutlook.completing(self, at: Size) -> Size? {
  var lacking = @lacking(at), last: Size? = none
  for row in @coming(@queue[at].part) {
    if lacking > 0 { last = row }
    lacking -= @list[row].job.quantity
  }

  last
}

// Whether any of the order in this row goes to a build or to demand.
pub fn PlainOutlook.gives_out(self, row: Size) -> Bool {
  part = @list[row].job.part
  var lacking = @lacking(@queue.find_last_where(want => want.part == part) else return false)
  for each in @coming(part) {
    if each == row { break }
    lacking -= @list[each].job.quantity
  }

  lacking > 0
}

// `ready` is none for demand that the stock covers. `to_chase` has rows of the order list.
pub data Answer { wish: Wish, on_time: Int, ready: Int?, to_chase: List<Size> }

pub fn PlainOutlook.answers(self) -> List<Answer> {
  in_sheet_order = @model.rows.flat_map(part => @model.wishes.filter(wish => wish.part == part))
  in_sheet_order.sorted_by(wish => wish.day).map(wish => @answer(wish))
}

fn PlainOutlook.answer(self, wish: Wish) -> Answer {
  at = @queue.find(Want { part: wish.part, quantity: wish.quantity, day: wish.day, row: none })
    else panic("all demand is in the queue")
  in_time = @coming(wish.part).filter(row => @expected(row) <= wish.day)
  missing = @lacking(at) - in_time.sum(row => @list[row].job.quantity)
  var on_time = 0
  for behind in 0..wish.quantity {
    if behind >= missing { on_time += 1 }
  }

  last = @completing(at)
  Answer { wish, on_time, ready: last.map(row => @expected(row)), to_chase: @chain_from(last) }
}

fn PlainOutlook.chain_from(self, first: Size?) -> List<Size> {
  row = first else return []
  [row] + @chain_from(@list[row].waits_for)
}

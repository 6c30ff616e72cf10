// The rows and weeks of the production table, and the cursor in it.
import ./basics { Day, date_of }
import ./book { Week }
import ./catalog { PartId }
import ./workshop { Workshop }

// The table has a row of demand for each finished good, and then a row of orders for each part.
pub type Row = demand(PartId) | orders(PartId)

pub fn Row.part(self) -> PartId {
  match self {
    :demand(part) | :orders(part) => part
  }
}

// A finished good that has become part of another keeps its row until its demand is cleared.
pub fn rows(workshop: Workshop) -> List<Row> {
  parts = workshop.catalog.parts
  var found = List<Row>()
  for id, part in parts {
    has_demand = workshop.schedule.parts[id].needs.first()?.source == :demand
    if part.is_finished_good or has_demand { found.push(:demand(id)) }
  }

  found + List.filled_by(parts.size, id => Row.orders(id))
}

// `monday` and `row` are the cursor, and the other two are the top left corner of what's in view.
pub data Cursor { monday: Day, row: Size = 0, first_monday: Day, first_line: Size = 0 }

pub fn Cursor.new(today: Day) -> Cursor {
  monday = monday_of(today)
  Cursor { monday, first_monday: monday }
}

// The calendar begins on a Saturday, so its first two days go with the week after.
fn monday_of(day: Day) -> Day {
  monday = day - (date_of(day).weekday() - 1)
  Day.of(monday) else monday + 7
}

pub fn Cursor.week(self) -> Week { Week(date_of(@monday)) }

pub fn Cursor.go_to_week_of(edit self, day: Day) {
  @monday = monday_of(day)
  @first_monday = @monday
}

// The cursor stops at the edges of the table and of the calendar.
pub fn Cursor.move(edit self, rows_down: Int, weeks_right: Int, row_count: Size) {
  @row = (@row + rows_down).clamp(0, row_count - 1)
  @monday = Day.of(@monday + 7 * weeks_right) else @monday
}

pub fn Cursor.show_week(edit self, weeks_in_view: Size) {
  @first_monday = Int(@first_monday).clamp(@monday - 7 * (weeks_in_view - 1), @monday)
}

// Scrolls as little as it takes to show the line, and the one above it, which may be a heading.
pub fn Cursor.show_line(edit self, line: Size, lines_in_view: Size) {
  @first_line = max(min(@first_line, line - 1), max(line + 1 - lines_in_view, 0))
}

// The days from `first` up to, but not including, `end`.
pub data Span { title: Text, first: Int, end: Int }

pub fn Span.has(self, day: Day) -> Bool { @first <= day < @end }

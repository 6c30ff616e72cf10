// Draws the production table, and below it the weekly figures of the part under the cursor.
import zone
import extra/term_ui as ui
import extra/tui { Frame, Style }
import ./app { App }
import ./basics { Day, Quantity, date_of, first_day }
import ./catalog { Part, PartId }
import ./grid { Row, Span }
import ./styles
import ./wording
import ./workshop { Workshop }

const name_width = 22
const detail_lines = 5

type Line = heading(Str) | row(Size)
type Cell { text: Text, mark: Str = " ", style: Style = styles.plain }
type Columns { spans: List<Span>, width: Size }

pub fn show(edit app: App) {
  ui.with_size((width, height) => {
    rows = grid.rows(app.workshop)
    lines = lines_of(rows)
    has_detail = height >= 2 * detail_lines
    lines_in_view = max(height - 1 - if has_detail { detail_lines } else { 0 }, 1)
    cell_width = cell_width_for(app.workshop)
    weeks_in_view = max((width - name_width) / cell_width - 1, 1)
    cursor_line = lines.find(:row(app.cursor.row)) else panic("the cursor is on a row")
    app.cursor.show_line(cursor_line, lines_in_view)
    app.cursor.show_week(weeks_in_view)
    columns = Columns {
      spans: spans_from(app.cursor.first_monday, weeks_in_view),
      width: cell_width,
    }

    ui.canvas((edit frame) => {
      draw_weeks(edit frame, columns, app)
      for at, line in lines[app.cursor.first_line..].first_items(lines_in_view) {
        match line {
          :heading(title) => frame.put(0, at + 1, title, styles.heading)
          :row(row) => draw_row(edit frame, at + 1, columns, app, rows[row], row == app.cursor.row)
        }
      }

      if has_detail {
        draw_detail(edit frame, height - detail_lines, columns, app.workshop, app.row().part())
      }
    })
  })
}

fn lines_of(rows: [Row]) -> List<Line> {
  var lines: List<Line> = [:heading("Demand")]
  for at, row in rows {
    if row == :orders(0) {
      lines.push(:heading("Orders to place (! late, ✓ confirmed)"))
    }

    lines.push(:row(at))
  }

  lines
}

// Wide enough for any figure in the plan, with a space, a sign and a mark, so none is cut short.
fn cell_width_for(workshop: Workshop) -> Size {
  max("{workshop.schedule.largest_total}".size + 3, 8)
}

// The first column adds up all that's off to the left, so that nothing late is out of sight.
fn spans_from(first_monday: Day, weeks: Size) -> List<Span> {
  var spans: List<Span> = [Span { title: "Earlier", first: first_day, end: first_monday }]
  for week in 0..weeks {
    monday = Day.of(first_monday + 7 * week) else break
    title = zone.format("%-d %b", date_of(monday).start_of_day())
    spans.push(Span { title, first: monday, end: monday + 7 })
  }

  spans
}

fn draw_cells(edit frame: Frame, y: Int, columns: Columns, cell_for: fn(Span) -> Cell) {
  for at, span in columns.spans {
    cell = cell_for(span)
    text = end_of(cell.text, columns.width - 1).pad_start(columns.width - 1) + cell.mark
    frame.put(name_width + at * columns.width, y, text, cell.style)
  }
}

// What's being typed can outgrow its cell, which then shows the latest of it.
fn end_of(text: Str, room: Size) -> Text {
  if text.size <= room { text } else { "…" + text.last_bytes(room - 1) }
}

fn draw_weeks(edit frame: Frame, columns: Columns, app: App) {
  frame.put(0, 0, "Week of {app.cursor.week()}", styles.muted)
  draw_cells(edit frame, 0, columns, span => Cell {
    text: span.title,
    style: Style { bold: true, underline: span.has(app.workshop.today()) },
  })
}

fn draw_row(edit frame: Frame, y: Int, columns: Columns, app: App, row: Row, has_cursor: Bool) {
  name = tui.truncate(app.workshop.catalog.parts[row.part()].name, name_width - 2)
  frame.put(1, y, name, if has_cursor { styles.strong } else { styles.plain })
  draw_cells(edit frame, y, columns, span => {
    var cell = match row {
      :demand(part) => demand_cell(app.workshop, part, span)
      :orders(part) => orders_cell(app.workshop, part, span)
    }

    if has_cursor and span.has(app.cursor.monday) {
      if not app.typed.is_empty() { cell = Cell { text: app.typed, mark: "_" } }
      cell.style = Style { ..cell.style, dim: false, reverse: true }
    }

    cell
  })
}

fn number_cell(number: Int) -> Cell {
  if number == 0 { return Cell { text: "·", style: styles.muted } }
  Cell { text: "{number}", style: if number < 0 { styles.warning } else { styles.plain } }
}

fn demand_cell(workshop: Workshop, part: PartId, span: Span) -> Cell {
  needs = workshop.schedule.parts[part].needs
  cell = number_cell(needs.sum(need => {
    if need.source is :demand and span.has(need.day) { Int(need.quantity) } else { 0 }
  }))

  forecasts = workshop.outlook.demand_in(span.first, span.end)
  if forecasts.any(forecast => forecast.part == part and forecast.is_late()) {
    cell.late()
  } else {
    cell
  }
}

fn Cell.late(take self) -> Cell { Cell { ..self, mark: "!", style: styles.warning } }

fn orders_cell(workshop: Workshop, part: PartId, span: Span) -> Cell {
  orders = workshop.schedule.orders_of(part).filter(order => span.has(order.start))
  cell = number_cell(orders.sum(order => Int(order.quantity)))
  if orders.any(order => order.is_late) { return cell.late() }
  if not orders.is_empty() and orders.all(order => order.status is :confirmed(_, _)) {
    return Cell { ..cell, mark: "✓", style: styles.settled }
  }

  cell
}

// The name gives way to the figures.
fn detail_title(part: Part, stock: Quantity, room: Size) -> Text {
  verb = if part.is_assembly() { "build" } else { "deliver" }
  lead = "{wording.days(part.lead_days)} to {verb}"
  figures = ": {stock} in stock, batches of {part.batch}, {lead}"
  name = tui.truncate(part.name, max(room - figures.size, 1))
  tui.truncate(name + figures, room)
}

fn draw_detail(edit frame: Frame, y: Int, columns: Columns, workshop: Workshop, id: PartId) {
  part = workshop.catalog.parts[id]
  schedule = workshop.schedule.value
  outlook = workshop.outlook.value
  plan = schedule.parts[id]
  frame.put(0, y, "─ " + "─".repeat(frame.columns), styles.muted)
  frame.put(2, y, detail_title(part, plan.stock, max(frame.columns - 2, 0)) + " ", styles.strong)

  contents = part.components.map(each => "{each.quantity} {workshop.catalog.parts[each.part].name}")
  made_of = if part.is_assembly() { "Made of {contents.join(", ")}" } else { "Bought in" }
  frame.put(1, y + 1, tui.truncate(made_of, max(frame.columns - 1, 0)), styles.muted)

  for at, label in ["Needed", "Arriving", "Stock at week's end"] {
    frame.put(1, y + 2 + at, label, styles.plain)
  }

  draw_cells(edit frame, y + 2, columns, span => {
    number_cell(plan.needs.sum(need => if span.has(need.day) { Int(need.quantity) } else { 0 }))
  })

  draw_cells(edit frame, y + 3, columns, span => {
    earlier = outlook.expected_before(schedule, id, span.first)
    number_cell(outlook.expected_before(schedule, id, span.end) - earlier)
  })

  draw_cells(edit frame, y + 4, columns, span => {
    number_cell(outlook.stock_before(schedule, id, span.end))
  })
}

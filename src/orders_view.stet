// Draws the order list with its foot, and the trace of one order.
import extra/term_ui as ui
import extra/tui
import ./app { App }
import ./basics { day_text }
import ./explanation { Explanation }
import ./foot { Foot }
import ./schedule { Order }
import ./styles
import ./wording
import ./workshop { Workshop }

table Column | title: Str | width: ui.Length | align: ui.Align {
  start      | "Order on" | :fixed(11)       | :right
  action     | ""         | :fixed(5)        | :left
  quantity   | "Quantity" | :fit             | :right
  part       | "Part"     | :fill            | :left
  due        | "Due"      | :fixed(11)       | :right
  status     | "Status"   | :fit             | :left
  flag       | ""         | :fixed(4)        | :left
}

pub fn show(edit app: App) {
  schedule = app.workshop.schedule
  if schedule.by_date.is_empty() {
    ui.text("There's nothing to order. Press Tab, and type demand into the weeks.")
    return ui.spacer()
  }

  headings = Column.all.map(each => ui.TableColumn {
    title: each.title,
    width: each.width,
    align: each.align,
  })

  app.selection.row = ui.table_list(
    "orders",
    headings,
    schedule.by_date.size,
    app.selection.row,
    (row, at) => {
      order = schedule.orders[schedule.by_date[row]]
      column = Column.all[at]
      ui.label(cell_text(app.workshop, order, column), style: style_of(order), align: column.align)
    },
  )

  show_foot(Foot.new(app.workshop, schedule.by_date[app.selection.row]))
}

fn show_foot(foot: Foot) {
  ui.separator()
  ui.text(foot.name, style: styles.strong)
  ui.label(foot.standing)
  if foot.promise is some(line) { ui.label(line) }
  if foot.expectation is some(line) { ui.text(line) }
  if foot.hint is some(line) { ui.label(line, style: styles.muted) }
}

fn cell_text(workshop: Workshop, order: Order, column: Column) -> Text {
  part = workshop.catalog.parts[order.part]
  match column {
    :start => day_text(order.start)
    :action => wording.action(order)
    :quantity => "{order.quantity}"
    :part => part.name
    :due => day_text(order.due)
    :status => wording.status(order)
    :flag => if order.is_late { "LATE" } else { "" }
  }
}

fn style_of(order: Order) -> tui.Style {
  if order.is_late { return styles.warning }
  if order.status is :confirmed(_, _) { styles.settled } else { styles.plain }
}

pub fn show_explanation(explanation: Explanation) {
  ui.panel("Why {explanation.title}?", height: :fill, padding: (1, 0), () => {
    ui.scroll_list("explanation", explanation.lines.size, at => {
      line = explanation.lines[at]
      if line.depth == 0 {
        if at > 0 { ui.label("") }
        ui.label(line.text, style: styles.heading)
      } else {
        ui.row(() => {
          ui.label(indent(line.depth))
          ui.text(line.text, width: :fill)
        })
      }
    })
  })
}

// Past a dozen levels there would be no room left for the text, so the level is given as a number.
fn indent(depth: Size) -> Text {
  if depth == 1 { return "  " }
  if depth <= 12 { "  ".repeat(depth - 1) + "└ " } else { "{depth} └ ".pad_start(28) }
}

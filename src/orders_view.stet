// Draws the order list.
import extra/term_ui as ui
import extra/tui
import ./app { App }
import ./basics { day_text }
import ./schedule { Order }
import ./styles
import ./wording
import ./workshop { Workshop }

table Column | title: Str | width: ui.Length | align: ui.Align {
  start      | "Order on" | :fixed(11)       | :right
  action     | ""         | :fixed(5)        | :left
  quantity   | "Quantity" | :fit             | :right
  part       | "Part"     | :fill            | :left
  due        | "Due"      | :fixed(11)       | :right
  status     | "Status"   | :fit             | :left
  flag       | ""         | :fixed(4)        | :left
}

pub fn show(edit app: App) {
  schedule = app.workshop.schedule
  if schedule.by_date.is_empty() {
    ui.text("There's nothing to order. Press Tab, and type demand into the weeks.")
    return ui.spacer()
  }

  headings = Column.all.map(each => ui.TableColumn {
    title: each.title,
    width: each.width,
    align: each.align,
  })

  app.order_row = ui.table_list(
    "orders",
    headings,
    schedule.by_date.size,
    app.order_row,
    (row, at) => {
      order = schedule.orders[schedule.by_date[row]]
      column = Column.all[at]
      ui.label(cell_text(app.workshop, order, column), style: style_of(order), align: column.align)
    },
  )

  ui.separator()
  ui.label(wording.standing(schedule.orders[schedule.by_date[app.order_row]], schedule.today))
}

fn cell_text(workshop: Workshop, order: Order, column: Column) -> Text {
  part = workshop.catalog.parts[order.part]
  match column {
    :start => day_text(order.start)
    :action => wording.action(part)
    :quantity => "{order.quantity}"
    :part => part.name
    :due => day_text(order.due)
    :status => wording.status(order)
    :flag => if order.is_late { "LATE" } else { "" }
  }
}

fn style_of(order: Order) -> tui.Style {
  if order.is_late { styles.warning } else { styles.plain }
}

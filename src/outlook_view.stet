// Draws the outlook, which has a row for each week's demand, and what to chase for a late one.
import extra/term_ui as ui
import ./basics { day_text }
import ./outlook { DemandForecast }
import ./styles
import ./wording
import ./workshop { Workshop }

table Column | title: Str  | width: ui.Length | align: ui.Align {
  week       | "Week of"   | :fixed(11)       | :right
  quantity   | "Quantity"  | :fit             | :right
  part       | "Part"      | :fill            | :left
  on_time    | "On time"   | :fit             | :right
  ready      | "All ready" | :fixed(11)       | :right
  days_late  | "Days late" | :fit             | :right
}

// Returns the row that's now selected.
pub fn show(workshop: Workshop, selected: Size) -> Size {
  demand = workshop.outlook.demand
  ui.label(
    "Outlook, if each order is placed on its day, or today if that has passed",
    style: styles.heading,
  )
  if demand.is_empty() {
    ui.text("There's no demand. Type some into the table's weeks.")
    ui.spacer()
    return selected
  }

  headings = Column.all.map(each => ui.TableColumn {
    title: each.title,
    width: each.width,
    align: each.align,
  })

  now_selected = ui.table_list("outlook", headings, demand.size, selected, (row, at) => {
    forecast = demand[row]
    column = Column.all[at]
    style = if forecast.is_late() { styles.warning } else { styles.plain }
    ui.label(cell_text(workshop, forecast, column), style: style, align: column.align)
  })

  // The list cuts a long name short, so the foot has all of it.
  ui.separator()
  ui.text(workshop.catalog.parts[demand[now_selected].part].name, style: styles.strong)
  now_selected
}

fn cell_text(workshop: Workshop, forecast: DemandForecast, column: Column) -> Text {
  match column {
    :week => day_text(forecast.monday)
    :quantity => "{forecast.quantity}"
    :part => workshop.catalog.parts[forecast.part].name
    :on_time => "{forecast.on_time}"
    :ready => wording.ready(forecast, day_text)
    :days_late => "{forecast.days_late()}"
  }
}

pub fn show_chase(workshop: Workshop, forecast: DemandForecast) {
  parts = workshop.catalog.parts
  ui.panel("What to chase", height: :fill, padding: (1, 0), () => {
    demand =
      "{forecast.quantity} {parts[forecast.part].name} for the week of {day_text(forecast.monday)}"

    // The date can change while this is open.
    if not forecast.is_late() { return ui.text("{demand}: no longer late") }
    ui.text("{demand}: {wording.days(forecast.days_late())} late", style: styles.warning)
    chain = workshop.outlook.to_chase(forecast)
    ui.scroll_list("chase", chain.size, at => {
      order = workshop.schedule.orders[chain[at]]
      link = if at == 0 { "Completed by" } else { "which waits for" }
      day = wording.expected_day(workshop.outlook.orders[chain[at]].expected)
      ui.row(gap: 1, () => {
        ui.label(link, align: :right, width: :fixed(15))
        ui.text("{order.quantity} {parts[order.part].name}, expected {day}", width: :fill)
      })
    })
  })
}

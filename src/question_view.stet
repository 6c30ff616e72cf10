// Draws the list of the parts whose stock would be lost by loading the sheets.
import extra/term_ui as ui
import ./catalog { Catalog }
import ./loading { AtRisk }
import ./styles

pub fn show(at_risk: [AtRisk], names: Catalog) {
  count = at_risk.size.with_noun("part", "parts")
  ui.panel("Load the sheets?", height: :fill, padding: (1, 0), () => {
    ui.text(
      "That would replace or forget your stock of {count}, with no undo.",
      style: styles.warning,
    )
    ui.scroll_list("at risk", at_risk.size, at => {
      part = at_risk[at]
      change = if part.new_figure is some(figure) { "{figure} in" } else { "gone from" }
      ui.text("{names.name_of(part.key)}: {part.on_hand} in stock, {change} the sheet")
    })
  })
}

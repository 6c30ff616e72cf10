// Decides whether new sheets can be loaded, or the planner has to be asked about the stock first.
import ./basics { Day, Quantity }
import ./book { Book, takes_new_counts }
import ./catalog { Catalog }
import ./workshop { Workshop }

// A part whose stock would be lost. `new_figure` is none if the part has gone from the sheet.
pub data AtRisk { key: Text, on_hand: Quantity, new_figure: Quantity? }

// `catalog` is the sheets as they were when the parts were listed.
pub data Question { catalog: Frozen<Catalog>, at_risk: Frozen<List<AtRisk>> }

pub type Outcome = loaded(Workshop) | ask(Question)

// `agreed` is the list that the planner has accepted, or is empty if they haven't been asked.
pub fn load(catalog: Frozen<Catalog>, book: Book, today: Day, agreed: [AtRisk]) -> Outcome {
  // This comes first, so that sheets which would be refused aren't asked about.
  var counted = copy book
  counted.accept_new_counts(catalog.value)
  workshop = Workshop.new(catalog, counted, today)

  at_risk = parts_at_risk(book, catalog.value)
  if at_risk == agreed { return :loaded(workshop) }
  :ask(Question { catalog, at_risk: Frozen.of(at_risk) })
}

pub spec fn follows_from(book: Book, loaded: Workshop, today: Day) -> Bool {
  takes_new_counts(book, loaded.book.value, loaded.catalog.value) and loaded.today() == today
}

fn parts_at_risk(book: Book, catalog: Catalog) -> List<AtRisk> {
  var found = List<AtRisk>()
  for key, stock in book.stock {
    new_figure = catalog.find(key).map(id => catalog.parts[id].sheet_stock)
    has_moved = stock.on_hand != stock.in_sheet
    if has_moved and new_figure != stock.in_sheet and new_figure != stock.on_hand {
      found.push(AtRisk { key, on_hand: stock.on_hand, new_figure })
    }
  }

  found.sorted_by(part => part.key[..])
}

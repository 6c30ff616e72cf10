// Decides whether new sheets can be loaded, or the planner has to be asked about the stock first.
import ./basics { Day, Quantity }
import ./book { Book, Stock, keeps_stock, takes_new_counts }
import ./catalog { Catalog }
import ./workshop { Workshop }

// A part whose stock would be lost. `new_figure` is none if the part has gone from the sheet.
pub data AtRisk { key: Text, on_hand: Quantity, new_figure: Quantity? }

// `catalog` is the sheets as they were when the parts were listed.
pub data Question { catalog: Frozen<Catalog>, at_risk: Frozen<List<AtRisk>> }

pub type Outcome = loaded(Workshop) | ask(Question)

// `agreed` is the list that the planner has accepted, or is empty if they haven't been asked.
pub fn load(catalog: Frozen<Catalog>, book: Book, today: Day, agreed: [AtRisk]) -> Outcome {
  claim if succeeds {
    match result {
      :loaded(workshop) => is_loaded(workshop, book, catalog.value, today, agreed)
      :ask(question) => has_to_ask(question, book, catalog.value, agreed)
    }
  }

  // This comes first, so that sheets which would be refused aren't asked about.
  var counted = copy book
  counted.accept_new_counts(catalog.value)
  workshop = Workshop.new(catalog, counted, today)

  at_risk = parts_at_risk(book, catalog.value)
  if at_risk == agreed { return :loaded(workshop) }
  :ask(Question { catalog, at_risk: Frozen.of(at_risk) })
}

pub spec fn is_loaded(
  plan: Workshop,
  book: Book,
  catalog: Catalog,
  today: Day,
  agreed: [AtRisk],
) -> Bool {
  identical(plan.catalog.value, catalog)
    and plan.today() == today
    and takes_new_counts(book, plan.book.value, catalog)
    and loses_only(agreed, book, plan)
}

// The question is about these sheets, and isn't one that has already been accepted.
pub spec fn has_to_ask(question: Question, book: Book, catalog: Catalog, agreed: [AtRisk]) -> Bool {
  identical(question.catalog.value, catalog)
    and lists_risks(question.at_risk.value, book, catalog)
    and question.at_risk.value != agreed
}

// Any stock that the new plan doesn't keep was in the list, with the figure that takes its place.
spec fn loses_only(agreed: [AtRisk], book: Book, loaded: Workshop) -> Bool {
  every key, stock in book.stock {
    keeps_stock(key, stock, loaded.book.value, loaded.catalog.value) or any entry in agreed {
      entry.key == key and entry.on_hand == stock.on_hand and every part in loaded.catalog.parts {
        if part.key == key { entry.new_figure == loaded.book.value.stock_of(part) }
      }
    }
  }
}

spec fn figure_for(key: Str, catalog: Catalog) -> Quantity? {
  catalog.parts.first_where(part => part.key == key)?.sheet_stock
}

spec fn is_at_risk(key: Str, stock: Stock, catalog: Catalog) -> Bool {
  stock.on_hand != stock.in_sheet and every part in catalog.parts {
    if part.key == key {
      part.sheet_stock != stock.in_sheet and part.sheet_stock != stock.on_hand
    }
  }
}

// The list has every part that's at risk, with its true figures, and no other.
spec fn lists_risks(listed: [AtRisk], book: Book, catalog: Catalog) -> Bool {
  (every key, stock in book.stock {
    if is_at_risk(key, stock, catalog) {
      any entry in listed { entry.key == key }
    }
  }) and every entry in listed { is_real_risk(entry, book, catalog) }
}

spec fn is_real_risk(entry: AtRisk, book: Book, catalog: Catalog) -> Bool {
  book.stock.get(entry.key) is some(stock)
    and is_at_risk(entry.key, stock, catalog)
    and entry.on_hand == stock.on_hand
    and entry.new_figure == figure_for(entry.key, catalog)
}

fn parts_at_risk(book: Book, catalog: Catalog) -> List<AtRisk> {
  claim lists_risks(result, book, catalog)

  var found = List<AtRisk>()
  for key, stock in book.stock {
    new_figure = catalog.find(key).map(id => catalog.parts[id].sheet_stock)
    has_moved = stock.on_hand != stock.in_sheet
    if has_moved and new_figure != stock.in_sheet and new_figure != stock.on_hand {
      found.push(AtRisk { key, on_hand: stock.on_hand, new_figure })
    }
  }

  found.sorted_by(part => part.key[..])
}

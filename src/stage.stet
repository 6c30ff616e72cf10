// Starts the program, which may have to ask about the stock before it has a plan.
import ./app { App, Notice }
import ./basics { Day }
import ./book { Book, keeps_stock }
import ./catalog { Catalog }
import ./files
import ./loading { AtRisk, Question, has_to_ask, is_loaded }

// A start that's waiting for an answer. `saved` is what plan.json has.
pub data Start {
  folder: Path,
  saved: Frozen<Book>,
  today: Day,
  question: Question,
  notice: Notice = Notice {},
}

pub type Stage = asking(Start) | running(App)

pub fn Stage.open(folder: Path, today: Day) -> Stage {
  // The planner hasn't agreed to anything, so no stock that they've entered is lost.
  claim if succeeds and result is :running(app) {
    last files.load_book(_) returned found and every key, stock in found.stock {
      keeps_stock(key, stock, app.workshop.book.value, app.workshop.catalog.value)
    }
  }

  claim if succeeds {
    last files.load_book(_) returned found
      and last files.load_catalog(_) returned catalog
      and asks_or_runs(result, found, catalog, today, [])
  }

  claim if succeeds and result is :asking(_) { files.save_book never called }

  saved = Frozen.of(files.load_book(folder))
  begin(folder, saved, Frozen.of(files.load_catalog(folder)), today, agreed: [])
}

pub fn Start.accept(self) -> Stage {
  claim if succeeds {
    asks_or_runs(result, @saved.value, @question.catalog.value, @today, @question.at_risk.value)
  }

  claim if succeeds and result is :running(app) and app.workshop.book.value != @saved.value {
    last files.save_book(_, written) returned _ and identical(written, app.workshop.book.value)
  }

  begin(@folder, @saved, @question.catalog, @today, agreed: @question.at_risk.value)
}

spec fn asks_or_runs(
  stage: Stage,
  saved: Book,
  catalog: Catalog,
  today: Day,
  agreed: [AtRisk],
) -> Bool {
  match stage {
    :asking(start) => {
      identical(start.saved.value, saved)
        and start.today == today
        and has_to_ask(start.question, saved, catalog, agreed)
    }
    :running(app) => is_loaded(app.workshop, saved, catalog, today, agreed)
  }
}

fn begin(
  folder: Path,
  saved: Frozen<Book>,
  catalog: Frozen<Catalog>,
  today: Day,
  agreed: [AtRisk],
) -> Stage {
  match loading.load(catalog, saved.value, today, agreed) {
    :ask(question) => :asking(Start { folder, saved, today, question })
    :loaded(workshop) => {
      if workshop.book.value != saved.value { files.save_book(folder, workshop.book.value) }
      :running(App.new(folder, workshop))
    }
  }
}

// The date may change while the question is open, as well as later.
pub fn Stage.follow_date(edit self, today: Day) {
  match edit self {
    :asking(start) => start.today = today
    :running(app) => if today != app.workshop.today() {
      app.attempt(current => current.set_today(today))
    }
  }
}

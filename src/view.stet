// What the screen shows, and what each key does.
import extra/term_ui as ui
import extra/tui { Key }
import ./app { App, Notice, Screen }
import ./basics { day_text }
import ./catalog { Catalog }
import ./explanation { Explanation }
import ./grid_view
import ./loading { Question }
import ./orders_view
import ./outlook_view
import ./question_view
import ./selection { ListKey }
import ./stage { Stage }
import ./styles

const page_rows = 10

// A dialog's usual width, and how much of that goes to its border and padding.
const dialog_width = 50
const dialog_margins = 4

// Each of these keys moves the cursor this many rows down and weeks to the right.
const moves: List<(Key, Int, Int)> = [
  (:up, -1, 0),
  (:down, 1, 0),
  (:left, 0, -1),
  (:right, 0, 1),
  (:page_up, -page_rows, 0),
  (:page_down, page_rows, 0),
]

// This runs again after every key or timer, so change the state only inside a handler, such as
// `if ui.is_pressed(…)` or `if ui.every(…)`.
pub fn show(edit stage: Stage) {
  match edit stage {
    :running(app) => show_app(edit app)
    :asking(start) => match ask(start.question, start.question.catalog.value, start.notice) {
      :accept => {
        begun = start.accept() catch e {
          start.notice = Notice.not_done(e)
          return
        }

        stage = begun
      }
      :decline => ui.quit()
      :waiting => {}
    }
  }
}

type Answer = accept | decline | waiting

// The question has the screen to itself, so no other key does anything meanwhile.
fn ask(question: Question, names: Catalog, notice: Notice) -> Answer {
  question_view.show(question.at_risk.value, names)
  var answer = Answer.waiting
  if ui.is_pressed(:char('y'), help: "load") { answer = :accept }
  if ui.is_pressed(:escape, help: "don't load") { answer = :decline }
  if ui.is_pressed(:char('q'), help: "quit") { ui.quit() }
  notice_line(notice)
  ui.key_help()
  answer
}

fn show_app(edit app: App) {
  match app.cover {
    :nothing | :count_dialog(_) | :new_day_dialog(_, _) => show_screen(edit app)
    :trace(explanation) => show_trace(edit app, explanation)
    :question(question) => match ask(question, app.workshop.catalog.value, app.notice) {
      :accept => app.attempt(current => current.accept())
      :decline => app.attempt(current => current.decline())
      :waiting => {}
    }
    :outlook(row) => show_outlook(edit app, row)
    :chase(row) => show_chase(edit app, row)
  }
}

// The table or the order list, which stays in view behind a dialog.
fn show_screen(edit app: App) {
  title_bar(app)
  match app.screen {
    :plan => {
      grid_view.show(edit app)
      move_keys(edit app)
      if app.typed.is_empty() { plan_keys(edit app) } else { typing_keys(edit app) }
    }
    :orders => {
      selection_keys(edit app)
      orders_view.show(edit app)
      order_keys(edit app)
    }
  }

  if ui.is_pressed(:tab) { app.attempt(current => current.switch_screen()) }
  if app.typed.is_empty() { common_keys(edit app) }
  notice_line(app.notice)
  ui.key_help()
  if app.cover is :count_dialog(typed) { count_dialog(edit app, typed) }
  if app.cover is :new_day_dialog(number, typed) { new_day_dialog(edit app, number, typed) }
}

fn show_trace(edit app: App, explanation: Frozen<Explanation>) {
  title_bar(app)
  orders_view.show_explanation(explanation.value)
  if ui.is_pressed(:escape, help: "back") or ui.is_pressed(:enter) { app.close() }
  if ui.is_pressed(:char('q'), help: "quit") { ui.quit() }
  ui.key_help()
}

// None of the keys that change the plan work here, or in what to chase.
fn show_outlook(edit app: App, row: Size) {
  title_bar(app)
  selected = outlook_view.show(app.workshop, row)
  app.select_in_outlook(selected)
  if ui.is_pressed(:enter, help: "what to chase") {
    app.attempt(current => current.open_chase(selected))
  }

  if ui.is_pressed(:escape, help: "back") { app.attempt(current => current.close()) }
  export_and_quit_keys(edit app)
  notice_line(app.notice)
  ui.key_help()
}

fn show_chase(edit app: App, row: Size) {
  title_bar(app)
  outlook_view.show_chase(app.workshop, app.workshop.outlook.demand[row])
  if ui.is_pressed(:escape, help: "back") or ui.is_pressed(:enter) {
    app.attempt(current => current.close())
  }

  export_and_quit_keys(edit app)
  notice_line(app.notice)
  ui.key_help()
}

fn count_dialog(edit app: App, take typed: Text) {
  taken = app.workshop.book.in_builds_under_way(app.part(), app.workshop.today())
  hint = if taken > 0 { "Include any taken for builds under way (up to {taken})." } else { "" }
  width = max(dialog_width, hint.size + dialog_margins)
  ui.dialog("count", "How many {app.part().name} are in stock?", width: :fixed(width), () => {
    is_entered = ui.text_input("quantity", edit typed)
    if taken > 0 { ui.text(hint) }
    app.set_dialog_text(typed)
    if is_entered { app.attempt(current => current.enter_count(typed)) }
    if ui.is_pressed(:escape, help: "cancel") { app.attempt(current => current.close()) }
  })
}

fn new_day_dialog(edit app: App, number: Int, take typed: Text) {
  ui.dialog("new day", "What's the new day for order {number}?", () => {
    is_entered = ui.text_input("day", edit typed, placeholder: "YYYY-MM-DD")
    ui.text("Enter with nothing typed takes it away.", style: styles.muted)
    app.set_dialog_text(typed)
    if is_entered { app.attempt(current => current.enter_new_day()) }
    if ui.is_pressed(:escape, help: "cancel") { app.attempt(current => current.close()) }
  })
}

// The selection sees every key before the list or a dialog does.
fn selection_keys(edit app: App) {
  ui.intercept_keys(event => {
    key: ListKey = match event {
      :key(_, _) if app.cover is :new_day_dialog(_, _) => :new_day
      :key(:char('n'), :plain) => :new_day
      :key(:up, :plain) => :up
      :key(:down, :plain) => :down
      :key(_, _) => :other
      else => return false
    }

    app.selection.takes_key(app.workshop.schedule.value, key)
  })
}

fn order_keys(edit app: App) {
  trace_key(edit app)
  if ui.is_pressed(:char('c'), help: "confirm") { app.attempt(current => current.confirm()) }
  if ui.is_pressed(:char('r'), help: "received") { app.attempt(current => current.receive()) }
  if ui.is_pressed(:char('x'), help: "cancel") { app.attempt(current => current.cancel()) }

  // The line of keys is full, so the foot names this one.
  if ui.is_pressed(:char('n')) { app.attempt(current => current.open_new_day_dialog()) }
}

fn trace_key(edit app: App) {
  if ui.is_pressed(:enter, help: "trace") { app.attempt(current => current.open_trace()) }
}

fn common_keys(edit app: App) {
  // The line of keys is full, so the title bar names this one.
  if ui.is_pressed(:char('o')) { app.attempt(current => current.open_outlook()) }
  if ui.is_pressed(:char('u'), help: "undo") { app.attempt(current => current.undo()) }
  if ui.is_pressed(:char('l'), help: "load") { app.attempt(current => current.reload()) }
  export_and_quit_keys(edit app)
}

fn export_and_quit_keys(edit app: App) {
  if ui.is_pressed(:char('e'), help: "export") { app.attempt(current => current.export()) }
  if ui.is_pressed(:char('q'), help: "quit") { ui.quit() }
}

fn title_bar(app: App) {
  late = app.workshop.schedule.orders.count(order => order.is_late)
  ui.row(gap: 2, () => {
    for (screen, title) in [(Screen.plan, "Plan"), (Screen.orders, "Orders")] {
      ui.label(" {title} ", style: if screen == app.screen { styles.current } else { styles.muted })
    }

    ui.label("tab switches  o outlook", style: styles.muted, width: :fill)
    if late > 0 {
      ui.label(late.with_noun("late order", "late orders"), style: styles.warning)
    }

    ui.label("Today is {day_text(app.workshop.today())}")
  })
}

fn notice_line(notice: Notice) {
  if notice.is_problem {
    return ui.text("Not done: {notice.text}.", style: styles.warning)
  }

  ui.text(if notice.text.is_empty() { " " } else { notice.text[..] }, style: styles.settled)
}

// As in a spreadsheet, moving away from a cell enters what was typed in it.
fn move_keys(edit app: App) {
  for (key, rows_down, weeks_right) in moves {
    if ui.is_pressed(key) { enter_and_move(edit app, rows_down, weeks_right) }
  }
}

fn enter_and_move(edit app: App, rows_down: Int, weeks_right: Int) {
  app.attempt(current => {
    current.enter_typed()
    current.move(rows_down, weeks_right)
  })
}

fn plan_keys(edit app: App) {
  // A sign or a point starts a number too, so that -5 or .5 is refused and isn't taken for 5.
  for char in "0123456789-.,".chars {
    help = if char == '0' and app.row() is :demand(_) { "to 9 demand" } else { "" }
    if ui.is_pressed(:char(char), help: help) {
      app.attempt(current => current.type_text("{char}"))
    }
  }

  if ui.is_pressed(:home) { app.cursor.go_to_week_of(app.workshop.today()) }

  if app.row() is :demand(_) {
    if ui.is_pressed(:enter) { enter_and_move(edit app, 0, 1) }
    if ui.is_pressed(:delete) or ui.is_pressed(:backspace) {
      app.attempt(current => current.set_demand(0))
    }

    if ui.is_pressed(:char('d'), help: "delivered") { app.attempt(current => current.deliver()) }
  } else {
    trace_key(edit app)
  }

  if ui.is_pressed(:char('s'), help: "stock") {
    app.attempt(current => current.open_count_dialog())
  }
}

fn typing_keys(edit app: App) {
  if ui.is_pressed(:enter, help: "set demand") { enter_and_move(edit app, 0, 1) }
  if ui.is_pressed(:escape, help: "cancel") { app.attempt(current => current.typed.clear()) }
  if ui.is_pressed(:backspace) { _ = app.typed.pop() }
  ui.on_event(event => {
    :key(:char(char), :plain) = event else return false
    app.typed.push_char(char)
    true
  })
}

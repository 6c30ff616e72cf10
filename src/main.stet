// partsplan FOLDER
//
// Plans the orders for the workshop whose sheets are in FOLDER.
import cli
import io
import screen_io { ScreenIo }
import system
import terminal
import time
import zone
import extra/term_ui as ui
import ./basics { Day, refusal }
import ./files
import ./stage { Stage }
import ./view

// Turns weekly demand into dated orders for parts. FOLDER has parts.csv, with the columns part,
// stock, batch and lead_days, and assemblies.csv, with the columns assembly, part and quantity.
data Options {
  folder: cli.File,
  today: time.Date?,  // plan as if today were this date, as in 2027-01-06
}

Options is cli.Cli { folder as "FOLDER", today as "--today DATE" }

// How long the program has to finish after a signal such as SIGTERM.
const time_to_stop = 5s

// How often to look whether midnight has passed.
const date_check_interval = 5s

// Escape followed at once by another key is two keys, and the mouse is left for selecting text.
const ui_options = ui.Options { uses_mouse: false, uses_alt: false }

type Calendar = fixed(Day) | local(zone.Zone)

fn Calendar.new(today: time.Date?) -> Calendar {
  if today is some(date) { return :fixed(date.day_number()) }
  :local(zone.local(system.time_zone()) catch e { fail refusal("can't tell today's date: {e}") })
}

fn Calendar.today(self) -> Day {
  match self {
    :fixed(day) => day
    :local(place) => place.to_local(Clock.now()).date.day_number()
  }
}

// Takes over the terminal, runs the view until it ends, and then puts the terminal back.
fn run_on_screen(edit stage: Stage, calendar: Calendar) -> ui.Ending {
  (ending, received) = terminal.full_screen(time_to_stop, screen => with ScreenIo = screen.io() {
    ui.run(edit stage, ui_options, (edit draft, edit provider) => with ui.View = edit provider {
      view.show(edit draft)
      if ui.every("date", date_check_interval) { draft.follow_date(calendar.today()) }
    })
  })

  // If a signal stopped the program, it exits by that signal once main has returned.
  if received is some(signal) { Signals.exit_with_signal(signal) }
  ending
}

fn run(options: Options) -> ui.Ending {
  folder = options.folder.path()
  _lock = files.lock(folder)
  calendar = Calendar.new(options.today)
  var stage = Stage.open(folder, calendar.today())
  run_on_screen(edit stage, calendar) catch e { fail refusal("can't use the terminal: {e}") }
}

fn main() -> u8 {
  options = cli.read<Options>("partsplan") catch e { return cli.report(e) }
  ending = run(options) catch e {
    return io.report(1, "partsplan: {system.unquoted_line(e.message)}")
  }

  match ending {
    :quit => 0
    :interrupted => 130  // as a shell reports Ctrl-C
  }
}

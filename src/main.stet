// partsplan FOLDER
//
// Plans the orders for the workshop whose sheets are in FOLDER.
import cli
import io
import screen_io { ScreenIo }
import system
import terminal
import time
import zone
import extra/term_ui as ui
import ./app { App }
import ./basics { Day, refusal }
import ./files
import ./view

// Turns weekly demand into dated orders for parts. FOLDER has parts.csv, with the columns part,
// stock, batch and lead_days, and assemblies.csv, with the columns assembly, part and quantity.
data Options {
  folder: cli.File,
  today: time.Date?,  // plan as if today were this date, as in 2027-01-06
}

Options is cli.Cli { folder as "FOLDER", today as "--today DATE" }

// How long the program has to finish after a signal such as SIGTERM.
const time_to_stop = 5s

// Takes over the terminal, runs the view until it ends, and then puts the terminal back.
fn run_on_screen(edit app: App) -> ui.Ending {
  (ending, received) = terminal.full_screen(time_to_stop, screen => with ScreenIo = screen.io() {
    ui.run(
      edit app,
      ui.Options { uses_mouse: false, uses_alt: false },
      (edit draft, edit provider) => with ui.View = edit provider { view.show(edit draft) },
    )
  })

  // If a signal stopped the program, it exits by that signal once main has returned.
  if received is some(signal) { Signals.exit_with_signal(signal) }
  ending
}

fn current_day(options: Options) -> Day {
  if options.today is some(date) { return date.day_number() }
  local = zone.local(system.time_zone()) catch e { fail refusal("can't tell today's date: {e}") }
  local.to_local(Clock.now()).date.day_number()
}

fn run(options: Options) -> ui.Ending {
  folder = options.folder.path()
  _lock = files.lock(folder)
  var app = App.open(folder, current_day(options))
  run_on_screen(edit app) catch e { fail refusal("can't use the terminal: {e}") }
}

fn main() -> u8 {
  options = cli.read<Options>("partsplan") catch e { return cli.report(e) }
  ending = run(options) catch e {
    return io.report(1, "partsplan: {system.unquoted_line(e.message)}")
  }

  match ending {
    :quit => 0
    :interrupted => 130  // as a shell reports Ctrl-C
  }
}

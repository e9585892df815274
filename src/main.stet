// rally
//
// The Longest Rally: a table tennis game for the terminal.
import cli
import io
import screen_io { ScreenIo }
import terminal
import extra/term_ui as ui
import ./app { App }
import ./record_file { RecordFile }
import ./view
import ./words

// Keep a table tennis rally going from as far apart as you can.
data Options {
  record: cli.File?,  // keep the record in FILE
}

Options is cli.Cli { record as "--record FILE" }

// How long the program has to finish after a signal such as SIGTERM.
const time_to_stop = 5s

// Takes over the terminal, runs the view until it ends, saves a new record, and then puts the
// terminal back. The second result is why the record couldn't be saved.
fn run_on_screen(edit app: App, file: RecordFile) -> (ui.Ending, LogLine?) {
  saved_distance = app.record.distance
  var problem: LogLine? = none
  (ending, received) = terminal.full_screen(time_to_stop, screen => with ScreenIo = screen.io() {
    ended = ui.run(
      edit app,
      ui.Options { uses_mouse: false },
      (edit draft, edit provider) => with ui.View = edit provider { view.show(edit draft) },
    )

    // Signals are still caught here, so another one can't cut this short.
    if app.record.distance > saved_distance {
      as_cleanup(() => file.save(app.record)) catch e { problem = "{e}" }
    }

    ended
  })

  // If a signal stopped the program, it exits by that signal once main has returned.
  if received is some(signal) { Signals.exit_with_signal(signal) }
  (ending, problem)
}

pub fn main() -> u8 {
  options = cli.read<Options>("rally") catch e { return cli.report(e) }
  file = record_file.locate(options.record) catch e { return io.report(1, "rally: {e}") }
  saved = file.load() catch e { return io.report(1, "rally: can't read the record: {e}") }
  var app = App(Random.below(1 << 32), saved)
  (ending, problem) = run_on_screen(edit app, file) catch e {
    return io.report(1, "rally: can't use the terminal: {e}")
  }

  if app.record.distance > 0 {
    Console.print("Your widest exchange was {words.meters(app.record.distance)}.")
  }

  if problem is some(why) { Log.line("rally: can't save the record: {why}") }
  match ending {
    :quit => if problem is none { 0 } else { 1 }
    :interrupted => 130  // as a shell reports Ctrl-C
  }
}

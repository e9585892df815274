// rally
//
// The Longest Rally: a table tennis game for the terminal.
import cli
import io
import screen_io { ScreenIo }
import sockets
import tasks
import terminal
import extra/term_ui as ui
import ./app { App }
import ./record_file { RecordFile }
import ./saver { Saves }
import ./view
import ./words

// Keep a table tennis rally going from as far apart as you can.
data Options {
  record: cli.File?,  // keep the record in FILE
}

Options is cli.Cli { record as "--record FILE" }

// How long the program has to finish after a signal such as SIGTERM. That may take the save that's
// under way, and one more.
const time_to_stop = saver.time_to_try * 2 + 5s

// Runs the view until it ends, and hands each new record to the saver.
fn play(edit app: App) -> ui.Ending {
  options = ui.Options { uses_mouse: false, redraw_on: saver.changed }
  ending = sockets.receive_signals([:cont], resumes => {
    ui.run(edit app, options, (edit draft, edit provider) => with ui.View = edit provider {
      saver.offer(draft.record)
      if not draft.is_record_rally_on() { saver.catch_up() }
      view.show(
        edit draft,
        is_unsaved: Saves.status() is :overdue,
        was_stopped: () => resumes.next(wait: 0s) is not none,
      )
    })
  })

  app.quit()
  saver.offer(app.record)
  ending
}

// Takes over the terminal, plays, and then puts the terminal back. The second result is why the
// record couldn't be saved.
fn run_on_screen(edit app: App, file: RecordFile) -> (ui.Ending, LogLine?) {
  var problem: LogLine? = none
  (ending, received) = terminal.full_screen(time_to_stop, screen => {
    with ScreenIo = screen.io(), Saves = saver.Backlog(app.record) {
      ended = tasks.cancel_when(() => play(edit app), () => saver.keep_saving(file))

      // Signals are still caught here, so another one can't cut this short.
      saver.try_to_save(file) catch e { problem = "{e}" }
      ended
    }
  })

  // If a signal stopped the program, it exits by that signal once main has returned.
  if received is some(signal) { Signals.exit_with_signal(signal) }
  (ending, problem)
}

pub fn main() -> u8 {
  options = cli.read<Options>("rally") catch e { return cli.report(e) }
  file = record_file.locate(options.record) catch e { return io.report(1, "rally: {e}") }
  saved = file.load() catch e { return io.report(1, "rally: can't read the record: {e}") }
  var app = App(Random.below(1 << 32), saved)
  (ending, problem) = run_on_screen(edit app, file) catch e {
    return io.report(1, "rally: can't use the terminal: {e}")
  }

  if app.record.distance > 0 {
    Console.print("Your widest exchange was {words.meters(app.record.distance)}.")
  }

  if problem is some(why) { Log.line("rally: can't save the record: {why}") }
  match ending {
    :quit => if problem is none { 0 } else { 1 }
    :interrupted => 130  // as a shell reports Ctrl-C
  }
}

// What the screen shows.
import extra/term_ui as ui
import ./action
import ./app { App }
import ./camera { Lens }
import ./coach
import ./controls
import ./dashboard
import ./picture { Picture }
import ./practice_screen
import ./record_screen
import ./scenery

const least_columns = 64
const least_rows = 18

const help = """
  Keep the rally going, and coax your partner back a step at a time: out of the hall and across the parking lot.

  ← →    Move to the ▲. Standing back lengthens a shot.
  Space  Swing as the ● crosses the meter's solid bar.
  ↑ ↓    Lift: clear the net, and mind the rafters.
  A D    Spin: topspin carries the ball further.
  T      Practice from far out, or go for the record.

  Your partner can manage a meter or two at a time, and follows a short ball back in.

  Space to play, P to pause, R for the record, Q to quit
  """

// `was_stopped` says whether the program has been stopped and resumed since it was last asked. It's
// a function because `with_size` doesn't run its children every time, and a stop mustn't be missed.
pub fn show(edit app: App, is_unsaved: Bool, was_stopped: fn() -> Bool) {
  ui.with_size((columns, rows) => {
    has_room = columns >= least_columns and rows >= least_rows
    controls.take_input(edit app, has_room, was_stopped())
    if has_room {
      controls.run_clock(edit app)
      show_screen(app, columns)
    } else {
      ui.text("The game is paused until the terminal is at least {least_columns} by {least_rows}.")
    }

    if is_unsaved {
      dashboard.line([dashboard.strong("Record not saved", action.bad_color)])
    }
  })
}

fn show_screen(app: App, columns: Int) {
  match app.screen {
    :record(shown) => record_screen.show(app.record, shown)
    :list(chosen) => practice_screen.show(app.modes(), chosen)
    :playing => show_rally(app, columns)
    :paused => {
      show_rally(app, columns)
      show_help()
    }
  }
}

fn show_rally(app: App, columns: Int) {
  preview = coach.preview(app.rally, app.rally.stroke)
  dashboard.show_score(app)
  ui.canvas((edit frame) => {
    var picture = Picture(frame.columns, frame.rows)
    lens = Lens { camera: app.camera, columns: frame.columns, rows: frame.rows }
    scenery.draw(edit picture, lens)
    action.draw(edit picture, lens, app.rally, preview)
    picture.paint(edit frame)
  })

  dashboard.show_controls(app, preview, columns)
}

fn show_help() {
  ui.overlay(:center, width: :fixed(60), () => {
    ui.panel("The Longest Rally", padding: (1, 0), () => ui.text(help))
  })
}

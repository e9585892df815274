// What the screen shows, and what each key does.
import extra/term_ui as ui
import extra/tui
import ./action
import ./app { App }
import ./ball
import ./camera { Lens }
import ./coach
import ./dashboard
import ./picture { Picture }
import ./practice_screen
import ./record_screen
import ./scenery

const least_columns = 64
const least_rows = 18

const help = """
  Keep the rally going, and coax your partner back a step at a time: out of the hall and across the parking lot.

  ← →    Move to the ▲. Standing back lengthens a shot.
  Space  Swing as the ● crosses the meter's solid bar.
  ↑ ↓    Lift: clear the net, and mind the rafters.
  A D    Spin: topspin carries the ball further.
  T      Practice from far out, or go for the record.

  Your partner can manage a meter or two at a time, and follows a short ball back in.

  Space to play, P to pause, R for the record, Q to quit
  """

// This runs again after every key or timer, so the state changes only inside a handler. The
// exception is pausing, which it does no harm to repeat.
pub fn show(edit app: App, is_unsaved: Bool = false) {
  ui.with_size((columns, rows) => {
    has_room = columns >= least_columns and rows >= least_rows
    ui.intercept_keys(event => {
      // The key is passed on, to suspend the program.
      if event is :key(:char('z'), :ctrl) { app.pause() }
      event is :key(key, :plain) and press(edit app, key, has_room)
    })

    if not has_room {
      app.pause()
      ui.text("The game is paused until the terminal is at least {least_columns} by {least_rows}.")
    } else {
      if app.screen is :playing and ui.every("tick", 1s / ball.ticks_per_second) { app.tick() }
      if app.screen is :record(shown) {
        record_screen.show(app.record, shown)
      } else if app.screen is :list(chosen) {
        practice_screen.show(app.modes(), chosen)
      } else {
        show_rally(app, columns)
      }
    }

    if is_unsaved {
      dashboard.line([dashboard.strong("Record not saved", action.bad_color)])
    }
  })
}

// Returns false for a key that does nothing. Without room to show the rally, none changes it.
fn press(edit app: App, key: tui.Key, has_room: Bool) -> Bool {
  lowered: tui.Key = if key is :char(letter) { :char(letter.lower_ascii()) } else { key }
  match lowered {
    :char('q') => ui.quit()
    :char(' ') | :enter if has_room => app.act()
    :char('r') => app.toggle_record()
    :escape if app.screen is :record(_) => app.toggle_record()
    :left if app.screen is :record(_) => app.browse_record(-1)
    :right if app.screen is :record(_) => app.browse_record(1)
    :down if app.screen is :record(_) => app.browse_record(-10)
    :up if app.screen is :record(_) => app.browse_record(10)
    :char('t') => app.toggle_list()
    :escape if app.screen is :list(_) => app.toggle_list()
    :up if app.screen is :list(_) => app.browse_list(-1)
    :down if app.screen is :list(_) => app.browse_list(1)
    :char('p') | :char('?') | :escape => app.toggle_pause()
    else => return has_room and app.screen is :playing and press_in_rally(edit app, lowered)
  }

  true
}

fn press_in_rally(edit app: App, key: tui.Key) -> Bool {
  match key {
    :left => app.make_move(:step_back)
    :right => app.make_move(:step_in)
    :up | :char('w') => app.make_move(:more_lift)
    :down | :char('s') => app.make_move(:less_lift)
    :char('d') => app.make_move(:more_spin)
    :char('a') => app.make_move(:less_spin)
    else => return false
  }

  true
}

fn show_rally(app: App, columns: Int) {
  preview = coach.preview(app.rally, app.rally.stroke)
  dashboard.show_score(app)
  ui.canvas((edit frame) => {
    var picture = Picture(frame.columns, frame.rows)
    lens = Lens { camera: app.camera, columns: frame.columns, rows: frame.rows }
    scenery.draw(edit picture, lens)
    action.draw(edit picture, lens, app.rally, preview)
    picture.paint(edit frame)
  })

  dashboard.show_controls(app, preview, columns)
  if app.screen is :paused {
    ui.overlay(:center, width: :fixed(60), () => {
      ui.panel("The Longest Rally", padding: (1, 0), () => ui.text(help))
    })
  }
}

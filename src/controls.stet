// All that changes the game as it runs: the keys, the clock, and the reasons to pause.
//
// The view calls these again after every key or timer, so the state changes only inside a handler.
// The exception is pausing, which it does no harm to repeat.
import extra/term_ui as ui
import extra/tui
import ./app { App }
import ./ball

// Takes the keys, and pauses whenever the player can't be watching: after a stop from outside, for
// Ctrl-Z, and while the terminal is too small.
pub fn take_input(edit app: App, has_room: Bool, was_stopped: Bool) {
  if was_stopped { app.pause() }
  ui.intercept_keys(event => {
    // The key is passed on, to suspend the program.
    if event is :key(:char('z'), :ctrl) { app.pause() }
    event is :key(key, :plain) and press(edit app, key, has_room)
  })

  // This comes after the keys, so that P can't set off a ball that isn't shown.
  if not has_room { app.pause() }
}

pub fn run_clock(edit app: App) {
  if app.screen is :playing and ui.every("tick", 1s / ball.ticks_per_second) { app.tick() }
}

// Returns false for a key that does nothing. Without room to show the rally, none changes it.
fn press(edit app: App, key: tui.Key, has_room: Bool) -> Bool {
  lowered: tui.Key = if key is :char(letter) { :char(letter.lower_ascii()) } else { key }
  match lowered {
    :char('q') => ui.quit()
    :char(' ') | :enter if has_room => app.act()
    :char('r') => app.toggle_record()
    :escape if app.screen is :record(_) => app.toggle_record()
    :left if app.screen is :record(_) => app.browse_record(-1)
    :right if app.screen is :record(_) => app.browse_record(1)
    :down if app.screen is :record(_) => app.browse_record(-10)
    :up if app.screen is :record(_) => app.browse_record(10)
    :char('t') => app.toggle_list()
    :escape if app.screen is :list(_) => app.toggle_list()
    :up if app.screen is :list(_) => app.browse_list(-1)
    :down if app.screen is :list(_) => app.browse_list(1)
    :char('p') | :char('?') | :escape => app.toggle_pause()
    else => return has_room and app.screen is :playing and press_in_rally(edit app, lowered)
  }

  true
}

fn press_in_rally(edit app: App, key: tui.Key) -> Bool {
  match key {
    :left => app.make_move(:step_back)
    :right => app.make_move(:step_in)
    :up | :char('w') => app.make_move(:more_lift)
    :down | :char('s') => app.make_move(:less_lift)
    :char('d') => app.make_move(:more_spin)
    :char('a') => app.make_move(:less_spin)
    else => return false
  }

  true
}

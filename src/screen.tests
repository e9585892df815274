// The game on a screen with no terminal, for tests that press keys and read back what's drawn.
import extra/term_ui as ui
import extra/tui
import ./app { App }
import ./bot { Bot }
import ./camera { Lens }
import ./coach
import ./court { meter }
import ./driver { Driven, key_for }
import ./rally { Move, Rally }
import ./record { Record, Shot }
import ./stroke { Stroke }
import ./view

pub data Game { app: App, session: ui.Session }

pub const left = "\x1b[D"
pub const right = "\x1b[C"
pub const up = "\x1b[A"
pub const down = "\x1b[B"

// The seed decides the wind.
pub fn Game.new(size: (Int, Int) = (80, 24), saved: Record = Record.new(), seed: Int = 1) -> Game {
  var game = Game { app: App(seed, saved), session: ui.Session.new(size) }
  _ = game.screen()
  game
}

pub fn Game.frame(edit self, is_unsaved: Bool = false) -> tui.Frame {
  @session.render((edit provider) => with ui.View = edit provider {
    view.show(edit @app, is_unsaved, was_stopped: () => false)
  })
}

pub fn Game.screen(edit self) -> Text { @frame().text() }

pub fn Game.press(edit self, keys: Str) -> Text {
  @session.send_keys(keys)
  @screen()
}

pub fn Game.escape(edit self) -> Text {
  @session.send_event(:key(:escape, :plain))
  @screen()
}

pub fn Game.wait(edit self, ticks: Int) {
  for _ in 0..ticks {
    @session.advance(20ms)
    _ = @screen()
  }
}

// This presses real keys, and draws each tick. To skip ahead without drawing, drive `app`.
pub Game is Driven {
  fn current_rally(self) -> read Rally { @app.rally }

  fn send_move(edit self, move: Move) { _ = @press(key_for(move)) }

  fn pass_tick(edit self) { @wait(1) }
}

// Swings when the screen shows the ● well inside the meter's solid part.
pub fn Game.swing_on_solid(edit self) {
  while not @screen().contains("██●██") {
    if @app.rally.is_over() or @app.screen is not :playing { panic("the ● never gets there") }
    @wait(1)
  }

  _ = @press(" ")
}

// A real rally that a bot has played, without drawing, until the condition holds.
pub fn Game.played_until(player: Bot, is_done: fn(App) -> Bool) -> Game {
  var game = Game()
  _ = game.press(" ")
  game.app.play_until(player, is_done)
  game
}

// Whether the ball is coming in this wind, with the ● about to leave the meter's left end.
fn is_coming_in(wind: Int, game: Rally) -> Bool {
  game.wind == wind and coach.approach(game)?.ticks == 44
}

pub fn Game.outdoors_in_wind(wind: Int) -> Game {
  Game.played_until(
    Bot(meter),
    app => app.rally.gap() > 50 * meter and is_coming_in(wind, app.rally),
  )
}

pub fn Game.indoors_in_wind(wind: Int) -> Game {
  Game.played_until(Bot(0), app => app.rally.gap() < 12 * meter and is_coming_in(wind, app.rally))
}

pub fn Game.top_line(edit self) -> Text { @screen().lines()[0].trim() }

// The line under the stroke's gauges.
pub fn Game.commentary(edit self) -> Text {
  lines = @screen().lines().map(line => copy line)
  lines[lines.size - 2].trim()
}

// The cells of the swing meter, without its label.
pub fn Game.meter(edit self) -> List<Char> {
  line = @screen().lines().first_where(line => line.trim().starts_with("swing "))
  (line else panic("there's no meter")).trim().trim_prefix("swing ").char_list()
}

// The last 15 cells of the meter, where a swing meets the ball.
pub fn Game.bar(edit self) -> List<Char> { copy @meter().last_items(15) }

pub fn Game.lens(self) -> Lens { Lens { camera: @app.camera, columns: 80, rows: 19 } }

// All of a rally that a key or a tick could change.
pub fn in_play(game: Rally) -> (Shot, Int, Int, Stroke, Size?) {
  (game.shot, game.player_feet, game.player_goal, game.stroke, game.swing_age)
}

pub type Input =
  | left
  | right
  | up
  | down
  | a
  | d
  | space
  | p
  | r
  | t
  | escape
  | wait(u8)
  | resize(u8, u8)

pub fn Game.send(edit self, input: Input) {
  match input {
    :left => @session.send_keys(left)
    :right => @session.send_keys(right)
    :up => @session.send_keys(up)
    :down => @session.send_keys(down)
    :a => @session.send_keys("a")
    :d => @session.send_keys("d")
    :space => @session.send_keys(" ")
    :p => @session.send_keys("p")
    :r => @session.send_keys("r")
    :t => @session.send_keys("t")
    :escape => @session.send_event(:key(:escape, :plain))
    :wait(ticks) => for _ in 0..Int(ticks) { @app.tick() }
    :resize(columns, rows) => @session.resize((Int(columns), Int(rows) / 4))
  }

  _ = @screen()
}

// What the screen says about the timing of a swing.
import extra/term_ui as ui
import ./ball
import ./bot { Bot }
import ./coach
import ./court { cm, meter }
import ./driver { Driven }
import ./practice
import ./screen { Game, down, up }
import ./stroke { Stroke }

// Plays until the ball after this many returns is 12 ticks from the middle of the bar.
fn game_at_return(player: Bot, returns: Int) -> Game {
  Game.played_until(
    player,
    app => app.rally.returns.size == returns and coach.approach(app.rally)?.ticks == 12,
  )
}

// What would be said of a swing with the ● in this column of the bar, counted from 0: first as the
// ball flies, and then if that shot ends the rally.
fn Game.words_for(self, column: Int) -> (Text, Text?) {
  var game = Game { app: @app, session: ui.Session.new((80, 24)) }
  game.app.wait_for_timing(7 - column)
  expect game.bar().find('●') == column
  game.app.act()
  game.app.finish_shot()
  praise = game.commentary()
  game.app.finish_shot()
  (praise, if game.app.rally.is_over() { game.commentary() } else { none })
}

// What a swing in this column should be called, going only by the bar as it's drawn.
fn fair_word(bar: [Char], column: Int) -> Text? {
  solid = List.filled_by(bar.size, at => at).filter(at => bar[at] == '█')
  if solid.is_empty() { return none }
  after_arc = column - solid[(solid.size - 1) / 2]
  if after_arc.abs() <= 1 and bar[column] == '█' { return "Sweet" }
  "{if after_arc.abs() >= 5 { "Very" } else { "A little" }} {if after_arc > 0 { "late" } else { "early" }}"
}

fn Game.expect_fair_words(edit self) {
  bar = @bar()
  for column in 0..bar.size {
    (praise, last_words) = @words_for(column)
    word = fair_word(bar, column)
    expect praise == if word is some(fair) { "{fair}!" } else { "" }

    // A good shot that beats the partner isn't blamed on the swing.
    said = last_words else continue
    if said.contains("Your partner couldn't") { continue }
    expect said.starts_with(
      if word is some(fair) and fair != "Sweet" { "{fair}, and your shot" } else { "Your shot" }
    )
  }
}

// Presses Space this many ticks before the middle of the feed's bar, for each of these in turn, and
// returns the rally's last words, or none if the ball was returned.
fn words_after_presses(leads: [Int]) -> Text? {
  var game = Game()
  _ = game.press(" ")
  for lead in leads {
    game.app.wait_for_timing(lead)
    _ = game.press(" ")
  }

  game.app.finish_shot()
  if game.app.rally.is_over() { game.commentary() } else { none }
}

test "a player who swung too soon is told so, and not to swing on the solid bar" {
  expect words_after_presses([15, 0]) == "Too early! Wait for the solid bar before you swing."
  expect words_after_presses([24, 0]) is none
  expect words_after_presses([]) == "You missed. Swing as the marker crosses the solid bar."
}

test "a swing's timing is measured from the middle of a solid bar, and not at all without one" {
  var game = Game()
  _ = game.press(" ")
  expect game.bar() == "█".repeat(15).char_list() and game.words_for(4).0 == "A little early!"
  _ = game.press("d".repeat(7))
  expect not game.bar().has('█') and game.words_for(4) == ("", "Your shot hits a rafter.")
}

test "in a headwind, a swing's timing is measured from the solid part, left of the bar's middle" {
  var game = game_at_return(Bot(120 * cm), 51)
  expect game.top_line().starts_with("69.3 m apart") and game.top_line().ends_with("wind ←←")
  expect game.app.rally.stroke == Stroke { lift: 4, spin: 5 }
  expect game.bar() == "░░░██░░░░░░░░░░".char_list()
  expect game.words_for(3).0 == "Sweet!" and game.words_for(4).0 == "Sweet!"
  expect game.words_for(2).1 == "A little early, and your shot misses the table."
  expect game.words_for(5).1 == "A little late, and your shot hits the net."
  expect game.words_for(7).1 == "A little late, and your shot hits the net."
  expect game.words_for(8).1 == "Very late, and your shot hits the net."
}

test "in a tailwind, a swing's timing is measured from the solid part, right of the bar's middle" {
  var game = game_at_return(Bot(110 * cm), 109)
  expect game.top_line().starts_with("126.9 m apart") and game.top_line().ends_with("wind →→→→→")
  expect game.app.rally.stroke == Stroke { lift: 8, spin: 5 }
  expect game.bar() == "░░░░░░░░░░██░░░".char_list()
  expect game.words_for(9).1 == "A little early, and your shot misses the table."
  expect game.words_for(12).1 == "A little late, and your shot hits the net."
}

test "at any distance and in any wind, the words for a swing point to the solid part's middle" (
  seed: u8,
  lift: stroke.Lift,
  spin: ball.Spin,
) {
  set_time_limit(120s)
  var game = Game(seed: seed)
  game.app.start(practice.modes(80 * meter)[seed % 16])
  if game.app.is_waiting { game.app.act() }
  game.app.play_until(
    Bot(0),
    app => app.rally.returns.size == 3 and coach.approach(app.rally)?.ticks == 12,
  )

  // The bot's stroke has a solid part, and one that's drawn often has none.
  game.expect_fair_words()
  _ = game.press(down.repeat(8) + up.repeat(lift - 1) + "a".repeat(11) + "d".repeat(spin + 3))
  game.expect_fair_words()
}

// The swing meter, and the advice that takes its place when the player has to move.
import ./action
import ./athlete
import ./bot { Bot }
import ./coach
import ./court { cm, meter }
import ./driver { Driven }
import ./frames
import ./rally { Rally }
import ./screen { Game, left, right }

// What comes of a swing now, as the meter would draw it.
fn swing_outcome(start: Rally) -> Char {
  var game = copy start
  game.make_move(:swing)
  game.finish_shot()
  if game.is_over() { return '·' }
  if athlete.best_stand(game.shot.flight) is none { '░' } else { '█' }
}

test "a swing while the marker is on the solid bar makes a return, and a record follows" {
  var game = Game()
  _ = game.press(" ")
  game.swing_on_solid()
  game.let_it_drop()
  expect game.screen().contains("2 returns   record 4.8 m ★")
}

test "in any wind, a swing lands just where the meter is solid, and the ball is green then" {
  (wind, is_indoors) = (each(-4, 0, 4), each(false, true))
  var game = if is_indoors { Game.indoors_in_wind(wind) } else { Game.outdoors_in_wind(wind) }
  bar = game.meter()
  for at in 1..bar.size {
    game.wait(1)
    expect game.meter().find('●') == at and swing_outcome(game.app.rally) == bar[at]
    ball = frames.marks(game.frame()).first_where(mark => mark.letter == '●')
    expect (ball?.color == action.good_color) == (bar[at] == '█')
  }

  // A tailwind calls for a late swing and a headwind for an early one, so a mirror image won't do.
  (early, late) = (bar[37..44].count(cell => cell == '█'), bar[45..].count(cell => cell == '█'))
  expect early + late > 0 and (wind == 0 or is_indoors or (late - early).sign() == wind.sign())
}

test "a player who is out of place is told which way to move" {
  var game = Game()
  _ = game.press(" ")
  for _ in 0..3 {
    _ = game.press(left)
    game.wait(9)
  }

  expect game.screen().contains("Move in to the ▲")
}

test "a player who is too near is told to move back" {
  var game = Game.played_until(Bot(meter), app => app.rally.returns.size == 23)
  expect game.app.rally.shot.stroke.lift >= 3  // A flatter ball is never overhead.

  // From just inside the ▲ the ball can still be met, so this goes in until it would pass overhead.
  for _ in 0..8 {
    _ = game.press(right)
    game.wait(7)
  }

  expect game.screen().contains("Move back to the ▲")
}

test "a player who is too far back is never told to move back, even as the ball skims past" {
  var game = Game.played_until(
    Bot(meter),
    app => app.rally.partner_feet >= 20 * meter and app.rally.shot.flight.hitter is :partner,
  )
  stand = coach.stand(game.app.rally) else panic("the ball isn't playable")
  while not game.app.rally.is_over() {
    if game.app.rally.player_goal < stand + 340 * cm { _ = game.press(left) }
    game.wait(1)
    expect not game.screen().contains("Move back")
  }

  expect not game.app.rally.notes.was_in_reach()
  expect -game.app.rally.shot.flight.ball.at.x > game.app.rally.player_feet
}

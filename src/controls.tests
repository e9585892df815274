// What the keys do in a rally, and how fast the game runs. Pausing has a file of its own.
import ./bot { Bot }
import ./court { cm, meter }
import ./driver { Driven }
import ./screen { Game, down, left, right, up }

test "the game waits at the help, and the ball flies 50 ticks a second after Space" {
  var game = Game()
  game.wait(10)
  expect game.screen().contains("Space to play") and game.app.rally.shot.flight.age == 0
  expect not game.press(" ").contains("Space to play")
  game.wait(10)
  expect game.screen().contains("●") and game.app.rally.shot.flight.age == 10
}

test "the game keeps its pace however often the screen is drawn" {
  var game = Game()
  _ = game.press(" ")
  for _ in 0..200 {
    game.session.advance(5ms)
    _ = game.screen()
  }

  expect game.app.rally.shot.flight.age == 50
}

test "the keys move, lift, spin and swing" {
  var game = Game()
  _ = game.press(" {left}{up}wW{down}ddDa")
  expect game.app.rally.player_goal == 290 * cm
  expect game.app.rally.stroke.lift == 7 and game.app.rally.stroke.spin == 2
  _ = game.press("{right}s ")
  expect game.app.rally.player_goal == 190 * cm and game.app.rally.stroke.lift == 6
  expect game.app.rally.swing_age == 0
}

test "a late Space doesn't start a new rally, and a new rally keeps the record" {
  var game = Game.played_until(Bot(meter), app => app.record.distance > 8 * meter)
  game.app.let_it_drop()
  record = copy game.app.record
  expect game.press(" ").contains("✕")
  game.wait(40)
  expect not game.press(" ").contains("✕")
  expect game.app.rally.gap() == 480 * cm and game.app.record == record
}

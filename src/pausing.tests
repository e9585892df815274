// When the game stands still, and what sets it off again. games.tests has Ctrl-Z and other stops.
import ./driver { Driven, let_it_lie }
import ./screen { Game, Input, down, in_play, left, right, up }

test "nothing moves while the game is paused" {
  var game = Game()
  _ = game.press(" p{left}d")
  game.wait(10)
  expect game.app.rally.shot.flight.age == 0 and game.app.rally.stroke.spin == 0
  _ = game.press("p")
  game.wait(10)
  expect game.app.rally.shot.flight.age == 10
}

test "a terminal that's too small pauses the game, and can still quit" {
  var game = Game(each((63, 24), (80, 17)))
  expect game.press("p").contains("paused") and game.app.screen is :paused
  game.wait(10)
  _ = game.press("q")
  expect game.app.rally.shot.flight.age == 0 and game.session.has_quit()
}

test "Space doesn't swing while the terminal is too small" {
  var game = Game()
  _ = game.press(" ")
  game.wait_for_timing(12)
  game.session.resize((60, 24))
  expect game.screen().contains("paused") and game.press(" ").contains("paused")

  game.session.resize((80, 24))
  _ = game.press(" ")
  game.swing_on_solid()
  game.let_it_drop()
  expect game.screen().contains("2 returns")
}

test "after the terminal was too small, a ball in the air waits for Space, which isn't a swing" {
  var game = Game()
  _ = game.press(" ")
  game.wait(10)
  game.session.resize((60, 24))
  expect game.press(each("", "p", "pp")).contains("paused")
  game.session.resize((80, 24))
  expect game.screen().contains("Space to play")
  game.wait(200)
  expect game.app.rally.shot.flight.age == 10

  expect not game.press(" ").contains("Space to play") and game.app.rally.swing_age is none
  game.wait(10)
  expect game.app.rally.shot.flight.age == 20
}

test "a resize that stays large enough doesn't pause" {
  var game = Game()
  _ = game.press(" ")
  game.session.resize(each((100, 30), (64, 18)))
  expect not game.screen().contains("Space to play")
  game.wait(10)
  expect game.app.rally.shot.flight.age == 10
}

test "no key changes a rally that can't be seen, whether or not it's over" {
  var game = Game()
  _ = game.press(" ")
  if each(false, true) { let_it_lie(edit game.app) }
  game.session.resize(each((63, 24), (80, 17)))
  before = in_play(game.app.rally)
  letters = List.filled_by(95, at => "{Char(u8(32 + at))}")
  for key in letters + ["\r", left, right, up, down] {
    if key.lower_ascii() == "q" { continue }
    _ = game.press(key)
    game.wait(1)
    expect in_play(game.app.rally) == before

    // The help and the record would hide the keys that follow.
    while game.app.screen is not :playing { game.app.toggle_pause() }
  }
}

// Each start is one of the things that can be on screen as the terminal shrinks.
test "whatever is pressed while the terminal is too small, the ball waits for a key after that" (
  before: List<Input>,
  during: List<Input>,
) {
  var game = Game()
  (keys, ticks) =
    each((" ", 10), (" ", 400), ("t{down} ", 0), ("t{down}  ", 10), (" r", 0), (" t", 0))
  _ = game.press(keys)
  for _ in 0..ticks { game.app.tick() }
  for input in before.first_items(3) { game.send(input) }
  game.session.resize((80, 24))
  _ = game.screen()
  was = copy game.app

  game.send(:resize(60, 96))
  pressed = during.filter(input => input is not :resize(_, _) | :wait(_))
  for input in pressed.first_items(4) { game.send(input) }
  game.session.resize((80, 24))
  game.wait(3)
  expect game.app.rally.shot == was.rally.shot
  if pressed.is_empty() {
    is_flying = was.screen is :playing and not was.is_waiting and not was.rally.is_over()
    expect game.app.screen == if is_flying { :paused } else { was.screen }
  }
}

test "with the feed in the air, ? or Escape pauses, and then plays on" {
  var game = Game()
  is_escape = each(false, true)
  _ = game.press(" ")
  game.wait(10)
  for (is_paused, age) in [(true, 10), (false, 20)] {
    text = if is_escape { game.escape() } else { game.press("?") }
    game.wait(10)
    expect text.contains("Space to play") == is_paused and game.app.rally.shot.flight.age == age
  }
}

test "Escape goes from the record to the pause screen, or back to a rally that's over" {
  var game = Game()
  is_over = each(false, true)
  _ = game.press(" ")
  if is_over { game.let_it_drop() }
  before = if is_over { game.screen() } else { game.press("p") }
  expect before.contains("Space to play") == not is_over
  if not is_over { _ = game.press("p") }
  expect game.press("r").contains("No record yet") and game.escape() == before
}

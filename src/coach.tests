import ./bot { Bot }
import ./court { cm, meter }
import ./driver { Driven }
import ./rally { Move }

test "a swing at the advised moment flies as the preview showed" {
  var game = Rally(1)
  chosen = Stroke { lift: 5, spin: each(0, 3) }
  if each(false, true) { game.make_move(:step_in) }
  shown = preview(game, chosen) else panic("there's no preview")
  game.hit_with(chosen, shown.timing)
  expect game.notes.timing == shown.timing and game.shot.flight.launch == shown.flight.launch
  expect stand(game) is none and preview(game, game.stroke) is none
}

test "in any wind, indoors or out, every point of the preview is where the shot then goes" (
  seed: u8,
  lift: stroke.Lift,
  spin: ball.Spin,
) {
  var game = Rally(seed)
  returns = 1 + 2 * (Int(seed) % 16)
  game.play_until(Bot(120 * cm), now => now.returns.size == returns and approach(now)?.ticks == 10)
  shown = preview(game, Stroke { lift, spin }) else panic("there's no preview")
  game.hit_with(Stroke { lift, spin }, shown.timing)
  arc = shown.flight.arc()
  while game.shot.flight.hitter is :player and not game.is_over() {
    expect game.shot.flight.ball.at == arc[game.shot.flight.age]
    game.tick()
  }

  if game.is_over() { expect game.shot.flight == shown.flight }
}

test "the advice allows for a player who is still running as the ball arrives" {
  var waiting = Rally(1), player = Bot(meter)
  returns = each(0, 3, 11)
  waiting.play_until(player, now => now.returns.size == returns)
  while not waiting.notes.was_in_reach() {
    for move in [Move.step_back, Move.step_in] {
      var game = copy waiting
      game.make_move(move)
      meeting = approach(game) else continue
      for _ in 0..meeting.ticks + half_bar { game.tick() }
      expect not game.notes.was_in_reach()
      game.tick()
      expect game.notes.was_in_reach() and game.shot.flight.ball.at == meeting.at
    }

    expect not waiting.is_over()
    if player.next_move(waiting) is some(move) and move is not :swing { waiting.make_move(move) }
    waiting.tick()
  }
}

test "a step at a time takes the partner out of the hall and across the lot" {
  var game = Rally(each(0..8))
  game.play_until(Bot(120 * cm), now => now.partner_feet > 30 * meter)
  expect game.player_feet > 25 * meter
}

test "short returns bring both friends back in" {
  var game = Rally(1)
  game.play_until(Bot(120 * cm), now => now.partner_feet > 15 * meter)
  game.play_until(Bot(-150 * cm), now => now.gap() < 10 * meter)
  expect game.partner_feet < court.front_door
}

test "asking for too much at once ends the rally indoors" {
  var game = Rally(1), player = Bot(6 * meter)
  for _ in 0..20_000 { game.play_tick(edit player) }
  expect game.is_over() and game.partner_feet < court.front_door
}

// The bot plays, with these stray moves mixed in so that it meets the ball in odd places.
test "the partner's return always lands where the player can get to it" (
  seed: u8,
  strays: List<(u8, Move)>,
) {
  expect_friendly_returns(seed, strays.first_items(40))
}

test "a partner who is brought right up to the table doesn't just trickle the ball back" {
  expect_friendly_returns(0, [(0, :step_in), (0, :less_spin), (0, :less_spin), (131, :less_spin)])
}

fn expect_friendly_returns(seed: u8, strays: [(u8, Move)]) {
  var game = Rally(seed), player = Bot(150 * cm, 1.5, seed)
  for (pause, move) in strays {
    game.make_move(move)
    for _ in 0..Int(pause) * 2 {
      game.play_tick(edit player)
      flight = game.shot.flight
      if flight.hitter is :partner and flight.age == 0 { expect bot.can_get_to(game) }
    }
  }
}

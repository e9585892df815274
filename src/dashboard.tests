import ./bot { Bot }
import ./court { cm, meter }
import ./driver { Driven, let_it_lie }
import ./screen { Game, down, left }

test "the dashboard shows the stroke, and what it would do" {
  var game = Game(each((64, 18), (80, 24)))
  text = game.press(" dd{down}")
  expect text.contains("4.8 m apart   0 returns   record 0.0 m   wind calm")
  expect text.contains("lift ■■■■····· 4") and text.contains("spin ···|■■······ topspin 2")
  expect text.contains("This shot draws your partner") and text.contains("▲") and text.contains("△")
  expect not text.contains("…")
}

test "on the opening feed, the outlook says how far a shot would move the partner, if at all" {
  (lift, spin, outlook) = each(
    (3, -2, "This shot keeps your partner in place."),
    (3, -3, "This shot brings your partner 0.3 m in."),
    (7, -1, "This shot draws your partner 0.1 m back."),
  )

  var game = Game()
  _ = game.press(" ")
  game.choose(Stroke { lift, spin })
  expect game.commentary() == outlook
}

test "the key hints after a miss mention T" {
  var game = Game((64, 18))
  _ = game.press(" ")
  game.app.let_it_drop()
  expect game.screen().contains("Space new rally   R record   T practice   P help   Q quit")
}

test "the score has the gap now and the record so far, with a star only for a new record" {
  var game = Game()
  expect not game.press(" ").contains("★")
  game.app.play_until(Bot(meter), app => app.record.distance > 12 * meter)
  game.app.play_until(
    Bot(-meter),
    app => app.rally.gap() < 10 * meter and app.rally.shot.flight.age == 0,
  )
  now = game.app.rally
  (gap, record) =
    (words.meters(now.player_feet + now.partner_feet), words.meters(game.app.record.distance))
  expect game.screen().contains("{gap} apart   {now.returns.size} returns   record {record} ★")

  let_it_lie(edit game.app)
  text = game.press(" ")
  expect text.contains("4.8 m apart   0 returns   record {record}") and not text.contains("★")
}

test "at 64 by 18, the top line is whole at its longest" {
  var game = Game((64, 18), seed: 4)  // This seed has the strongest headwind at return 220.
  _ = game.press(" ")
  game.app.play_until(Bot(70 * cm), app => app.rally.gap() > 132 * meter)
  game.app.play_until(Bot(0), app => app.rally.returns.size == 220)
  game.app.steer_until(
    now => if now.gap() < 133 * meter { :step_back } else { :step_in },
    app => words.meters(app.rally.gap()) == "133.0 m",
  )

  record = words.meters(game.app.record.distance)
  expect game.app.record.distance > 100 * meter
  expect game.top_line() == "133.0 m apart   220 returns   record {record} ★   wind ←←←←←"
}

test "a rally starts calm, and stays so until the partner hits the opening shot back" {
  var game = Game(each((64, 18), (80, 24)))
  expect game.top_line() == "4.8 m apart   0 returns   record 0.0 m   wind calm"
  expect game.press(" ").contains("This shot draws your partner 0.6 m back.")
  while game.app.rally.returns.is_empty() {
    expect game.top_line().ends_with("wind calm") and not game.app.rally.is_over()
    if coach.approach(game.app.rally)?.ticks == 0 { _ = game.press(" ") }
    game.wait(1)
  }

  expect game.app.rally.wind == 1 and game.top_line().ends_with("wind →")
}

test "the wind's arrows point the way that it blows" {
  (wind, shown) = each((-4, "←←←←"), (0, "calm"), (4, "→→→→"))
  var game = Game.outdoors_in_wind(wind)
  expect game.screen().lines()[0].trim().ends_with("wind {shown}")
}

test "the top line has an arrow for each meter a second of the wind" {
  var game = Game.played_until(
    Bot(meter),
    app => app.rally.partner_feet > 12 * meter and app.rally.wind == -2,
  )
  expect game.screen().contains("wind ←←")
}

test "the wind is shown all the way from the hall to the lawn" {
  var game = Game.played_until(
    Bot(meter),
    app => app.rally.player_feet > 9 * meter and app.rally.shot.flight.hitter is :player,
  )
  while game.app.rally.player_feet <= 13 * meter {
    expect game.screen().contains("wind") and not game.app.rally.is_over()
    _ = game.press(left)
    game.wait(1)
  }

  expect game.screen().contains("wind") and game.app.rally.partner_feet < 11 * meter
}

test "practice in the hall shows the wind, and is calm again after a miss" {
  var game = Game()
  _ = game.press("t{down} ")
  expect game.top_line() == "10.0 m apart   0 returns   practice   wind calm"
  _ = game.press(" ")
  game.app.play_until(Bot(0), app => app.rally.wind == 2)
  expect game.top_line().ends_with("practice   wind →→") and game.app.rally.gap() < 15 * meter
  let_it_lie(edit game.app)
  _ = game.press(" ")
  expect game.top_line() == "10.0 m apart   0 returns   practice   wind calm"
}

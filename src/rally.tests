import ./bot { Bot }
import ./coach
import ./court { meter }
import ./driver { Driven }

// Waits until a swing would be this many ticks early. It goes by when the ball really arrives,
// where `wait_for_timing` takes the coach's word for that.
fn wait_for_ball(edit rally: Rally, early: Int = 0) {
  var ahead = copy rally
  ahead.wait_until(now => now.notes.was_in_reach())
  rally.wait_until(now => now.shot.flight.age == ahead.shot.flight.age - 1 - half_bar - early)
}

test "the feed comes to the player, and isn't a return" {
  var rally = Rally(1)
  rally.let_it_drop()
  expect rally.notes.was_in_reach() and rally.shot.flight.is_good() and rally.returns.is_empty()
}

test "a swing meets the ball from 7 ticks early to 7 ticks late" {
  early = each(-7..=7)
  var rally = Rally(1)
  wait_for_ball(edit rally, early)
  rally.swing()
  rally.finish_shot()
  expect rally.notes.timing == early and rally.shot.flight.hitter == :player
}

test "a swing that's 8 ticks early misses" {
  var rally = Rally(1)
  wait_for_ball(edit rally, 8)
  rally.swing()
  rally.let_it_drop()
  expect rally.notes.was_in_reach() and rally.is_feed
}

test "a swing that's too early misses, and another can't start until it's over" {
  var rally = Rally(1)
  wait_for_ball(edit rally, 30)
  rally.swing()
  for _ in 0..20 { rally.tick() }
  rally.swing()
  rally.let_it_drop()
  expect rally.is_feed
}

test "a player who swings half a second too soon has time to swing again" {
  var rally = Rally(1)
  wait_for_ball(edit rally, 25)
  rally.swing()
  for _ in 0..25 { rally.tick() }
  rally.swing()
  rally.finish_shot()
  expect rally.notes.timing == 0
}

test "each friend's return is counted when its flight is over" {
  var rally = Rally(1)
  wait_for_ball(edit rally)
  rally.swing()
  rally.finish_shot()
  expect rally.returns.is_empty()
  rally.finish_shot()
  expect rally.returns.size == 1 and rally.partner_feet > 3 * meter
  rally.let_it_drop()
  expect rally.returns.map(shot => shot.flight.hitter) == [:player, :partner]
}

test "a shot that bounces twice isn't counted" {
  var rally = Rally(1)
  rally.choose(Stroke { lift: 5, spin: -3 })
  wait_for_ball(edit rally, -5)
  rally.swing()
  rally.let_it_drop()
  expect rally.shot.flight.ending == :second_bounce and rally.returns.is_empty()
}

test "a press is one step, and the player can't walk into the table" {
  var rally = Rally(1)
  rally.step_back()
  for _ in 0..20 { rally.tick() }
  expect rally.player_feet == 290 * cm
  for _ in 0..40 {
    rally.step_in()
    rally.tick()
  }

  expect rally.player_feet == 170 * cm
}

test "the lift and the spin stop at the ends of their ranges" {
  var rally = Rally(1)
  for _ in 0..12 {
    rally.change_lift(1)
    rally.change_spin(-1)
  }

  expect rally.stroke == Stroke { lift: 9, spin: -3 }
}

// A stroke decides the ball's spin and its upward speed, wherever it's aimed.
fn is_made_by_its_stroke(shot: Shot) -> Bool {
  played = shot.flight.launch
  named = shot.stroke.launch(shot.flight.hitter, played.at, 0)
  played.spin == named.spin and played.speed_y == named.speed_y
}

test "each shot is stored with the stroke that made it" {
  var rally = Rally(1), player = Bot(meter)
  while rally.returns.size < 12 {
    expect is_made_by_its_stroke(rally.shot) and not rally.is_over()
    rally.play_tick(edit player)
  }

  expect rally.returns.all(is_made_by_its_stroke)
  expect Set.of(rally.returns.map(shot => shot.stroke)).size > 2
}

test "the player runs at 3 m a second while a key is held" {
  var rally = Rally(1)
  for _ in 0..ball.ticks_per_second {
    rally.step_back()
    rally.tick()
  }

  expect rally.player_feet == 540 * cm
}

// The rally as the partner hits the ball from this point. Rally.tick's claims say that a real one
// gets its shot in the same way.
fn after_reply(
  partner_feet: Int,
  from: Point,
  player_feet: Int,
  wind: Wind,
  was_stretched: Bool,
) -> Rally {
  wanted = partner.wanted_stand(partner_feet, player_feet, was_stretched)
  reply = partner.reply(from, wanted, wind)
  shot = Shot { flight: reply.flight, stroke: reply.stroke, player_feet, partner_feet }
  Rally {
    shot,
    is_feed: false,
    player_feet,
    player_goal: player_feet,
    partner_feet,
    wind,
    gusts: random.new(0),
  }
}

// Rule 6 of NOTES.md, for a player who is standing still or running either way as the partner hits.
fn expect_friendly(start: Rally) {
  var rally = copy start
  rally.let_it_drop()
  expect rally.returns.size == 1
  if (start.player_feet - start.partner_feet).abs() > 10 * meter { return }
  expect bot.can_get_to(start)
  expect bot.can_get_to(start, :step_back) and bot.can_get_to(start, :step_in)
}

// The tightest spots are behind the first rafter, from 5 to 6 m, and just outdoors, from 14 to 17.
const tight_spots = [170, 230, 525, 580, 800, 1150, 1380, 1445, 1520, 1620, 2500, 4000]

test "the player can get to the return from 10 m further back than the partner, or further in" {
  (wind, beyond) = (each(-5, 5), each(-10, 10) * meter)
  for feet in tight_spots.map(spot => spot * cm) {
    for (ahead, height) in [(50, 35), (50, 140), (-30, 35), (-30, 140)] {
      from = Point { x: feet - ahead * cm, y: height * cm }
      if not athlete.can_reach(:partner, feet, from) { continue }
      player_feet = max(feet + beyond, athlete.nearest_stand)
      expect_friendly(after_reply(feet, from, player_feet, wind, false))
      expect_friendly(after_reply(feet, from, player_feet, wind, true))
    }
  }
}

// A rafter stops the lobs here at the usual depth, and the draft carries a flatter ball on.
test "with the wind behind a partner who is just outdoors, a player at the table gets to it" {
  (height, wind) = (each(133, 136, 140) * cm, each(-5, -4))
  for feet in 1300 * cm..1400 * cm by 4 * cm {
    from = Point { x: feet + 30 * cm, y: height }
    expect_friendly(after_reply(feet, from, feet - 10 * meter, wind, false))
    expect_friendly(after_reply(feet, from, feet - 10 * meter, wind, true))
  }
}

// The rafter leaves only the flattest shot here, and the draft holds that back.
test "with the wind against a partner behind the first rafter, a player far back gets to it" {
  for feet in 580 * cm..=595 * cm by cm {
    for height in 117 * cm..=121 * cm by cm / 4 {
      from = Point { x: feet - 50 * cm, y: height }
      expect_friendly(after_reply(feet, from, feet + 10 * meter, 5, false))
    }
  }

  from = Point { x: 5_381_944, y: 1_187_336 }
  expect_friendly(after_reply(5_881_944, from, 15_881_944, 5, false))
}

test "from anywhere within 40 m the return lands, and a player within 10 m of level gets to it" (
  seed: u32,
) {
  var rng = random.new(seed)
  for _ in 0..10 {
    feet = rng.between(athlete.nearest_stand, 40 * meter)
    from = Point { x: feet + rng.between(-50 * cm, 30 * cm), y: rng.between(35 * cm, 140 * cm) }
    if not athlete.can_reach(:partner, feet, from) { continue }
    player_feet = rng.between(max(feet - 15 * meter, athlete.nearest_stand), feet + 15 * meter)
    wind = Wind.of(rng.between(-5, 5)) else panic("that's the wind's range")
    expect_friendly(after_reply(feet, from, player_feet, wind, rng.below(2) == 0))
  }
}

// This is why rule 6 says where the player is.
test "a player who lobs from 14 m and then holds ← outruns a return that lands" {
  var rally = Rally(1)
  rally.play_until(
    Bot(meter),
    now => coach.approach(now)?.ticks == 10 and now.player_feet >= 14 * meter,
  )

  rally.hit_with(Stroke { lift: 9, spin: 0 })
  rally.steer_until(_ => :step_back, now => now.shot.flight.hitter is :partner)
  expect rally.player_feet - rally.partner_feet > 14 * meter
  expect coach.stand(rally) is not none and not bot.can_get_to(rally)
}

test "a partner who is stretched in play drops the ball short" {
  var rally = Rally(1)
  rally.play_until(Bot(180 * cm), now => now.notes.was_stretched)
  expect coach.stand(rally) is some(stand) and stand < rally.player_feet - meter
}

test "the wind changes by 2 m a second at most, and only as the partner hits" {
  var rally = Rally(each(1, 2)), player = Bot(0), winds = Set<Int>()
  while rally.returns.size < 40 {
    before = rally.wind
    rally.play_tick(edit player)
    flight = rally.shot.flight
    most = if flight.hitter is :partner and flight.age == 0 { 2 } else { 0 }
    expect (rally.wind - before).abs() <= most
      and flight.air == ball.Air { wind: rally.wind, has_draft: true }
    expect not rally.is_over()
    winds.add(rally.wind)
  }

  expect winds.size > 3
}

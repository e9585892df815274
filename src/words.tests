import random
import ./athlete
import ./bot { Bot }
import ./driver { Driven }
import ./rally { Move }
import ./stroke { Stroke }

expect meters(0) == "0.0 m" and meters(12 * meter + 99 * cm) == "12.9 m"

test spin {
  2  => "topspin 2"
  0  => "no spin"
  -3 => "backspin 3"
}

test "on a bar that's all solid, a swing is called early or late only if it was" {
  early = each(-7..=7)
  var game = Rally(1)
  expect coach.preview(game, game.stroke)?.solid.size == 15
  game.hit_with(game.stroke, early)
  word = verdict(coach.verdict(game) else panic("the bar is solid"))
  expect word.ends_with("early") == (early > 1) and word.ends_with("late") == (early < -1)
}

test "a crash names what was hit" {
  obstacle = each(court.Obstacle.all.filter(kind => kind is :net | :rafter | :wall | :roof))
  expect fault(:crashed(obstacle)).contains(obstacle.name)
}

// Plays the feed with this stroke, this many ticks early, and then stands still.
fn ending_after(stroke: Stroke, early: Int = 0) -> Text? {
  var game = Rally(1)
  game.hit_with(stroke, early)
  game.let_it_drop()
  ending(game)
}

fn stands_still(steps_back: Int) -> Text? {
  var game = Rally(1)
  for tick in 0..1000 {
    if tick % 10 == 0 and tick / 10 < steps_back { game.make_move(:step_back) }
    game.tick()
  }

  ending(game)
}

test "the end of a rally says what went wrong" {
  expect ending(Rally(1)) is none
  expect ending_after(Stroke { lift: 4, spin: 8 }) is some(text) and text.starts_with("Too deep!")
  expect ending_after(Stroke { lift: 9, spin: -3 }, -5) == "Very late, and your shot bounces twice."
  expect stands_still(0) is some(missed) and missed.starts_with("You missed.")
  expect stands_still(4) is some(short) and short.contains("in front of you")
}

test "a ball that drops in front of the partner is called too short" {
  var game = Rally(1)
  game.play_until(Bot(meter), now => now.partner_feet >= 20 * meter)
  game.play_until(Bot(-10 * meter), now => now.partner_feet <= 10 * meter or now.is_over())
  expect ending(game) is some(text) and text.starts_with("Too short!")
}

test "a player who runs in under the ball is told that it went over them" {
  var game = Rally(1)
  game.play_until(Bot(meter), now => now.returns.size == 23)
  expect game.shot.stroke.lift >= 3  // A flatter ball is never overhead.
  game.steer_until(
    now => if now.player_feet > 6 * meter { :step_in } else { none },
    now => now.is_over(),
  )

  expect ending(game) is some(text) and text.contains("over you")
}

fn first_outlook(stroke: Stroke, partner_feet: Int) -> Text {
  outlook(coach.preview(Rally(1), stroke) else panic("there's no preview"), partner_feet)
}

test "the outlook says which way the partner would go, or what the ball would hit" {
  plain = Stroke { lift: 4, spin: 0 }
  expect first_outlook(plain, 2 * meter).ends_with(" m back.")
  expect first_outlook(plain, 5 * meter).ends_with(" m in.")

  var game = Rally(1)
  game.play_until(Bot(meter), now => now.returns.size == 51)
  lob = coach.preview(game, Stroke { lift: 9, spin: 0 }) else panic("there's no preview")
  expect outlook(lob, game.partner_feet) == "This shot hits the wall above the door."
}

test "a shot that only just clears something says what" {
  var game = Rally(1), player = Bot(meter), outlooks = ""
  while game.gap() < 50 * meter and not game.is_over() {
    game.play_tick(edit player)
    if game.shot.flight.age > 0 { continue }
    for lift in 1..=9 {
      preview = coach.preview(game, Stroke { lift, spin: 4 }) else continue
      text = outlook(preview, game.partner_feet)
      expect text.size <= 64 and (preview.solid.size < 8 or not text.contains("Mind"))
      outlooks.add(text)
    }
  }

  for obstacle in ["net", "rafter", "wall"] { expect outlooks.contains("Mind the {obstacle}!") }
}

// Coaxes the partner back this far, and stops as they hit the ball.
fn coaxed_to(feet: Int) -> Rally {
  var game = Rally(1)
  game.play_until(Bot(meter), now => {
    now.partner_feet >= feet and now.shot.flight.hitter is :partner and now.shot.flight.age == 0
  })

  game
}

// Steps back if need be, and hits the ball in the middle of the bar.
fn after_hit(start: Rally, stroke: Stroke) -> Rally {
  var game = copy start
  game.steer_until(_ => :step_back, now => coach.approach(now) is not none)
  game.hit_with(stroke)
  game
}

test "a short ball that skims past the partner's ankles is called too short" {
  var game = after_hit(coaxed_to(20 * meter), Stroke { lift: 5, spin: 0 })
  expect athlete.best_stand(game.shot.flight) is some(mark) and mark < game.partner_feet - 2 * meter
  game.let_it_drop()
  expect ending(game) == "Too short! Your partner couldn't get there in time."
}

test "a player who stands so far back that the ball skims past their ankles is told to get in" {
  var game = coaxed_to(20 * meter)
  mark = coach.stand(game) else panic("the ball isn't playable")
  game.steer_until(
    now => if now.player_goal < mark + 340 * court.cm { :step_back } else { none },
    now => now.is_over(),
  )

  expect -game.shot.flight.ball.at.x > game.player_feet
  expect ending(game) == "It dropped in front of you. Get in to the ▲ next time."
}

// The player holds a key for a while, counted in ticks of the ball's flight.
data Dash { move: Move, from: Int, until: Int }

// Plays a flight out, and checks that what's said about it leads its receiver the right way.
// Returns what was said if the ball went by out of their reach.
fn expect_sound_advice(start: Rally, dash: Dash? = none) -> Text? {
  var game = copy start, was_too_near: Bool? = none
  receiver = start.shot.flight.hitter.other()
  mark = try athlete.best_stand(start.shot.flight)
  while not game.is_over() {
    // The meter sends the player to the ▲, so it mustn't be where they couldn't hit the ball.
    if coach.stand(game) is some(stand) {
      expect stand == mark or athlete.can_reach(:player, stand, game.shot.flight.ball.at)
    }

    if dash is some(held) and held.from <= game.shot.flight.age < held.until {
      game.make_move(held.move)
    }

    game.tick()
    if game.shot.flight.hitter == receiver or game.notes.was_in_reach() { return none }
    is_at_mark = receiver.outward(game.shot.flight.ball.at.x) >= mark - athlete.ideal_lead
    if is_at_mark and was_too_near is none { was_too_near = game.feet(receiver) < mark }
  }

  if game.shot.flight.ending != :crashed(:ground) { return none }
  said = ending(game) else panic("the rally is over")
  expect said.lower_ascii().contains("get back") == (was_too_near == true)
  said
}

test "a missed shot is called too deep or too short by where the partner needed to be" {
  var said = Set<Text>()
  for feet in [3, 6, 10, 14, 20, 30, 40] {
    start = coaxed_to(feet * meter)
    for lift in 1..=9 {
      for spin in -3..=8 {
        hit = after_hit(start, Stroke { lift, spin })
        if expect_sound_advice(hit) is some(text) { said.add(text) }
      }
    }
  }

  expect said.size == 2
}

test "a player who misses is sent toward the ▲, whether they stood still or were running" {
  var said = Set<Text>()
  for feet in [3, 6, 10, 14, 20, 30, 40] {
    start = coaxed_to(feet * meter)
    for move in [Move.step_back, Move.step_in] {
      for from in 0..160 by 8 {
        for until in from..200 by 8 {
          if expect_sound_advice(start, Dash { move, from, until }) is some(text) { said.add(text) }
        }
      }
    }
  }

  expect said.size == 2
}

// Presses keys at random from the player's own shot on, and checks the words if the ball that comes
// back is missed. The onlooker sees only the ball, the player's feet and the start of each swing.
fn expect_fair_miss(start: Rally, edit rng: random.Rng) -> Text? {
  var game = copy start, ticks = 0, first_swing: Int? = none
  var was_in_reach = false, was_too_soon = false
  move = if rng.below(2) == 0 { Move.step_in } else { Move.step_back }
  odds_of_step = rng.between(5, 200)
  while not game.is_over() {
    is_coming = game.shot.flight.hitter is :partner
    if rng.below(odds_of_step) == 0 { game.make_move(move) }
    if rng.below(120) == 0 {
      if is_coming and game.swing_age is none and first_swing is none { first_swing = ticks }
      game.make_move(:swing)
    }

    game.tick()
    flight = game.shot.flight
    if is_coming and flight.hitter is :player { return none }
    if is_coming
        and flight.is_playable()
        and athlete.can_reach(:player, game.player_feet, flight.ball.at) {
      was_in_reach = true
      if first_swing is some(began) and ticks - began >= 15 { was_too_soon = true }
    }

    ticks += 1
  }

  said = ending(game) else panic("the rally is over")
  expect (said == "Too early! Wait for the solid bar before you swing.") == was_too_soon
  if was_in_reach and not was_too_soon and game.shot.flight.ending == :crashed(:ground) {
    expect said == "You missed. Swing as the marker crosses the solid bar."
  }

  said
}

test "a miss is too early just when the ball came within reach after a swing at it was over" {
  var rng = random.new(1), said = Set<Text>()
  for feet in [3, 6, 14, 30] {
    var start = coaxed_to(feet * meter)
    start.play_until(Bot(0), now => now.shot.flight.hitter is :player)
    for _ in 0..200 {
      if expect_fair_miss(start, edit rng) is some(text) { said.add(text) }
    }
  }

  for opening in ["Too early!", "You missed.", "It went over", "It dropped"] {
    expect said.any(text => text.starts_with(opening))
  }
}

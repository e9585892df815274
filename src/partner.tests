// Plays the player's shot against a partner who starts at `start`. Returns where they hit it from
// and whether they were stretched, or none if it beat them.
fn receive(start: Int, player_feet: Int, stroke: Stroke) -> (Int, Bool)? {
  from = Point { x: athlete.reach_ahead - player_feet, y: athlete.waist }
  var flight = Flight(:player, stroke.launch(:player, from, 80 * cm), Air(0)), feet = start
  while flight.ending is none {
    flight.advance()
    feet = chase(feet, flight)
    if flight.is_playable() and athlete.can_reach(:partner, feet, flight.ball.at) {
      return (feet, is_stretched(feet, flight))
    }
  }

  none
}

test "a deeper ball draws the partner back, and a short one brings them in" {
  expect receive(6 * meter, 6 * meter, Stroke { lift: 3, spin: 2 }) is some((back, false))
    and back > 650 * cm
  expect receive(6 * meter, 6 * meter, Stroke { lift: 3, spin: -1 }) is some((near, false))
    and near < 550 * cm
}

test "a ball that's too deep stretches the partner, or beats them" {
  expect receive(9 * meter, 9 * meter, Stroke { lift: 3, spin: 6 }) is some((_, true))
  expect receive(5 * meter, 9 * meter, Stroke { lift: 4, spin: 6 }) is none
}

test "a ball that's too short beats the partner" {
  expect receive(20 * meter, 20 * meter, Stroke { lift: 4, spin: -3 }) is none
}

test "a stretched partner drops the ball short" {
  expect wanted_stand(7 * meter, 6 * meter, false) == 7 * meter
  expect wanted_stand(7 * meter, 6 * meter, true) == 420 * cm
  expect wanted_stand(20 * meter, 20 * meter, true) == 17 * meter
}

test "the partner asks the player to run 3 m at most" {
  expect wanted_stand(20 * meter, 6 * meter, false) == 9 * meter
  expect wanted_stand(6 * meter, 20 * meter, each(false, true)) == 17 * meter
}

test "from anywhere out to 40 m, in any wind, the reply is playable near the wanted stand" {
  (wind, height) = (each(-5, -2, 0, 2, 5), each(35, 76, 95, 140))
  for distance in 120..=4000 by 47 {
    wanted = distance * cm + athlete.reach_ahead
    from = Point { x: distance * cm, y: height * cm }
    if not athlete.can_reach(:partner, wanted, from) { continue }
    flight = reply(from, wanted, wind).flight
    stand = athlete.best_stand(flight) else panic("no reply from {distance} cm")
    expect (stand - wanted).abs() < 150 * cm
  }
}

test "the partner watches a shot for 0.3 s, and then runs at 0.75 m a second" {
  from = Point { x: -9 * meter, y: athlete.waist }
  var flight = Stroke { lift: 3, spin: 6 }.hit_by_player(from, 0, 0), feet = 5 * meter
  for _ in 0..14 + ball.ticks_per_second {
    expect (feet == 5 * meter) == (flight.age < 15)
    flight.advance()
    feet = chase(feet, flight)
  }

  expect feet == 575 * cm
}

test "the partner runs for where the ball would go in still air, and so is fooled by the wind" {
  stroke = Stroke { lift: 5, spin: 0 }
  from = Point { x: each(-20, -4) * meter, y: athlete.waist }

  // Into the wind, it takes an early swing to clear the net.
  (timing, wind) = each((1, -3), (0, 3))
  var flight = stroke.hit_by_player(from, timing, wind)
  for _ in 0..15 { flight.advance() }
  real = athlete.best_stand(flight) else panic("the shot isn't playable")
  guess =
    athlete.best_stand(Flight(:player, flight.ball, Air(0))) else panic("it doesn't look playable")
  expect (real - guess).abs() > 2 * speed
  expect chase(guess, flight) == guess and chase(real, flight) != real
}

test "from 90 m out in the strongest headwind, the partner finds the shot that's there" {
  from = Point { x: 90 * meter, y: athlete.waist }
  firm = Stroke { lift: 8, spin: 6 }.launch(:partner, from, 230 * cm)
  expect athlete.best_stand(Flight(:partner, firm, Air(5))) is not none
  expect athlete.best_stand(reply(from, 90 * meter, 5).flight) is not none
}

// A little further out, the net and the doorway leave no room for any shot.
test "from anywhere out to 110 m, in any wind, the reply lands" {
  wind = each(-5..=5)
  for distance in 4000..=11_030 by 190 {
    for height in [35, 95, 140] {
      from = Point { x: distance * cm, y: height * cm }
      expect athlete.best_stand(reply(from, from.x, wind).flight) is not none
    }
  }
}

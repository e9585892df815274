import ./court { meter }

// Returns the flight up to its first bounce, or to its end if it has none.
fn to_bounce(hitter: Side, launch: Ball, wind: ball.Wind = 0) -> Flight {
  var flight = Flight(hitter, launch, Air(wind))
  while flight.ending is none and flight.bounces.is_empty() { flight.advance() }
  flight
}

fn swing_from(distance: Int, stroke: Stroke, timing: Timing = 0, wind: ball.Wind = 0) -> Flight {
  from = Point { x: -distance, y: meter }
  to_bounce(:player, stroke.launch(:player, from, depth_for(timing, from.x)), wind)
}

test "from near the table, every lift and spin lands where it's aimed" {
  side = each(Side.all)
  stroke = Stroke { lift: each(1..=9), spin: each(-3..=8) }
  from = Point { x: side.outward(2 * meter), y: each(40 * cm, 150 * cm) }
  flight = to_bounce(side, stroke.launch(side, from, usual_depth))
  expect flight.is_good()
  expect (side.other().outward(flight.ball.at.x) - usual_depth).abs() < cm
}

test "more lift sends the ball higher" {
  lift = each(1..9)
  low = swing_from(2 * meter, Stroke { lift, spin: 0 }).arc().map(point => point.y)
  high = swing_from(2 * meter, Stroke { lift: lift + 1, spin: 0 }).arc().map(point => point.y)
  expect (low.max() else panic("no arc")) < (high.max() else panic("no arc"))
}

test "timing that will do near the table misses from far away" {
  stroke = Stroke { lift: 6, spin: 3 }
  expect swing_from(2 * meter, stroke, each(-6, 6)).is_good()
  expect swing_from(30 * meter, stroke).is_good()
  expect swing_from(30 * meter, stroke, -4).ending == :crashed(:net)
  expect swing_from(30 * meter, stroke, -6).ending == :own_half
  expect swing_from(30 * meter, stroke, 6).bounces.is_empty()
}

test "from outdoors, too little lift finds the net and too much finds the wall" {
  expect swing_from(30 * meter, Stroke { lift: 1, spin: 0 }).ending == :crashed(:net)
  expect swing_from(30 * meter, Stroke { lift: 8, spin: 0 }).ending == :crashed(:wall)
}

test "a late swing makes up for a tailwind, and an early one for a headwind" {
  stroke = Stroke { lift: 6, spin: 0 }
  expect not swing_from(30 * meter, stroke, wind: 5).is_good()
  expect swing_from(30 * meter, stroke, timing: -4, wind: 5).is_good()
  expect not swing_from(30 * meter, stroke, wind: -5).is_good()
  expect swing_from(30 * meter, stroke, timing: 5, wind: -5).is_good()
}

test "the wind moves a bounce from indoors too, and more so for a lob" {
  (distance, lift, depths) =
    each((2, 5, [80, 96, 64]), (2, 9, [80, 116, 44]), (16, 4, [80, 110, 50]))
  from = Point { x: -distance * meter, y: 95 * cm }
  winds: List<Wind> = [0, 5, -5]
  for at, wind in winds {
    var flight = Stroke { lift, spin: 0 }.hit_by_player(from, 0, wind)
    while flight.ending is none and flight.bounces.is_empty() { flight.advance() }
    expect flight.is_good() and (flight.ball.at.x + cm / 2) / cm == depths[at]
  }
}

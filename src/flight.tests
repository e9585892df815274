import ./court { cm, meter }

// Returns the whole flight of a ball that starts level, at 1.5 m above this x.
fn finished(hitter: Side, x: Int, speed_x: Int) -> Flight {
  launch = Ball { at: Point { x, y: 150 * cm }, speed_x, speed_y: 0, spin: 0 }
  var flight = Flight(hitter, launch, Air(0))
  while flight.ending is none { flight.advance() }
  flight
}

test "one bounce on the far half is good, wherever the ball goes next" {
  side = each(Side.all)
  flight = finished(side, side.outward(meter), -side.outward(6 * cm))
  expect flight.is_good() and flight.ending == :crashed(:ground)
  expect not flight.is_playable()
}

test "a ball that misses the table isn't good" {
  flight = finished(:player, -meter, 20 * cm)
  expect not flight.is_good() and flight.bounces.is_empty()
}

test "a bounce on the hitter's own half isn't good, even on the way to the far half" {
  flight = finished(:player, -2 * meter, 4 * cm)
  expect not flight.is_good() and flight.ending == :own_half
}

test "two bounces on the far half aren't good" {
  flight = finished(:player, 0, cm)
  expect not flight.is_good() and flight.ending == :second_bounce
}

test "the ball is playable from its bounce on, and its arc is the path that it took" {
  launch = Ball {
    at: Point { x: -20 * meter, y: meter },
    speed_x: 24 * cm,
    speed_y: 75_000,
    spin: 0,
  }

  var flight = Flight(:player, launch, Air(2)), seen: List<Point> = [launch.at], has_bounced = false
  while flight.ending is none {
    expect flight.is_playable() == has_bounced
    flight.advance()
    seen.push(flight.ball.at)
    if flight.ball.at.y == court.table_top { has_bounced = true }
  }

  expect has_bounced and flight.arc() == seen
}

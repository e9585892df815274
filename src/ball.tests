import ./court { cm, meter }

fn ball_at(x: Int, y: Int, speed_x: Int = 0, speed_y: Int = 0, spin: Spin = 0) -> Ball {
  Ball { at: Point { x, y }, speed_x, speed_y, spin }
}

// Returns the first thing that the ball touches, and the ball as it is then.
fn first_touch(take start: Ball, wind: Wind = 0) -> (Touch, Ball) {
  var ball = start
  loop {
    if ball.advance(Air(wind)) is some(touch) { return (touch, ball) }
  }
}

test "a dropped ball bounces on the half that it's over, right up to the edge" {
  expect first_touch(ball_at(-50 * cm, meter)).0 == :bounce(:player)
  expect first_touch(ball_at(137 * cm, meter)).0 == :bounce(:partner)
  expect first_touch(ball_at(137 * cm + 1, meter)).0 == :crash(:ground)
  expect first_touch(ball_at(0, meter)).0 == :crash(:net)
}

test "the ball doesn't pass through anything, however fast it goes" {
  speed = each(30 * cm, 77 * cm, 3 * meter)
  expect first_touch(ball_at(-20 * cm, 85 * cm, speed)).0 == :crash(:net)
  expect first_touch(ball_at(-150 * cm, 74 * cm, speed)).0 == :crash(:table_edge)
  expect first_touch(ball_at(4 * meter, 250 * cm, speed)).0 == :crash(:rafter)
  expect first_touch(ball_at(10 * meter, 4 * meter, speed)).0 == :crash(:wall)
  expect first_touch(ball_at(-12 * meter, 4 * meter, -speed)).0 == :crash(:wall)
  expect first_touch(ball_at(2 * meter, 4 * meter, 0, speed)).0 == :crash(:roof)
}

test "a ball doesn't pass through a rafter in the tick that would take it to the table" {
  expect first_touch(ball_at(5 * meter, 250 * cm, -450 * cm, -180 * cm)).0 == :crash(:rafter)
}

test "a ball goes out through the doorway" {
  (touch, ball) = first_touch(ball_at(10 * meter, 280 * cm, 30 * cm))
  expect touch == :crash(:ground) and ball.at.x > 20 * meter
}

test "the wind blows outdoors, and a wind of 5 indoors is like one of 1 outdoors" {
  (x, y, way) = (each(-12, -3, 3, 9) * meter, each(50, 200, 490) * cm, each(-1, 1))
  drift = first_touch(ball_at(x, y), 5 * way).1.at.x - x
  expect drift.sign() == way
  expect drift == first_touch(ball_at(20 * meter, y), way).1.at.x - 20 * meter
  expect first_touch(ball_at(20 * meter, meter), 5).1.at.x > 20 * meter
  expect first_touch(ball_at(-20 * meter, meter), -5).1.at.x < -20 * meter
}

// How much a tick in this air speeds up a ball that's still.
fn push(air: Air, x: Int) -> Int {
  var ball = ball_at(x, meter)
  _ = ball.advance(air)
  ball.speed_x
}

test "the draft is a fifth of the wind from doorway to doorway, unless it's an old record's air" {
  (wind, (door, outward)) = (each(-5..=5), each((-13 * meter, -1), (11 * meter, 1)))
  (air, old_air) = (Air(wind), Air { wind, has_draft: false })
  expect push(air, door + outward) == 45 * wind and push(air, door) == 9 * wind
  expect push(old_air, door + outward) == 45 * wind and push(old_air, door) == 0
}

test "the draft goes on pushing at the bounce and after it" {
  // The push comes first in the tick of the bounce, which keeps 85% of it.
  expect first_touch(ball_at(50 * cm, court.table_top, speed_y: -cm), 5).1.speed_x == 38

  var ball = first_touch(ball_at(50 * cm, meter)).1
  expect ball.advance(Air(5)) is none and ball.speed_x == 45
}

test "topspin kicks the ball on and up, and backspin checks it" {
  (_, back) = first_touch(ball_at(10 * cm, 2 * meter, 2 * cm, spin: -3))
  (_, plain) = first_touch(ball_at(10 * cm, 2 * meter, 2 * cm))
  (_, top) = first_touch(ball_at(10 * cm, 2 * meter, 2 * cm, spin: 3))
  expect back.speed_x < plain.speed_x < top.speed_x
  expect 0 < back.speed_y < plain.speed_y < top.speed_y
}

type Near = Int where -8 <= it <= 8

test "a path crosses a block exactly when a point of it is inside" (
  a: Near,
  b: Near,
  c: Near,
  d: Near,
) {
  block = court.Block { kind: :wall, left: -1, right: 2, bottom: 0, top: 3 }

  // With this many steps, the walk lands on each whole x and each whole y along the path.
  steps = max((c - a).abs(), 1) * max((d - b).abs(), 1)
  var is_inside = false
  for step in 0..=steps {
    (x, y) = (a * steps + (c - a) * step, b * steps + (d - b) * step)
    if -steps <= x <= 2 * steps and 0 <= y <= 3 * steps { is_inside = true }
  }

  expect block.is_crossed(Point { x: a, y: b }, Point { x: c, y: d }) == is_inside
}

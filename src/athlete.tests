import ./ball { Air }
import ./court { meter }
import ./stroke { Stroke }

fn shot_from(feet: Int, stroke: Stroke) -> Flight {
  from = Point { x: reach_ahead - feet, y: waist }
  Flight(:player, stroke.launch(:player, from, 80 * cm), Air(0))
}

fn stand_for(feet: Int, stroke: Stroke) -> Int {
  best_stand(shot_from(feet, stroke)) else panic("the shot isn't playable")
}

test "a runner stops at the goal" {
  expect run(100, 200, 30) == 130 and run(100, 0, 30) == 70 and run(100, 110, 30) == 110
}

test "reach has four edges, on either side of the table" {
  side = each(Side.all)
  for (distance, y, is_reached) in [
    (450, 35, true),
    (530, 140, true),
    (449, 95, false),
    (531, 95, false),
    (500, 34, false),
    (500, 141, false),
    (-500, 95, false),
  ] {
    expect can_reach(side, 5 * meter, Point { x: side.outward(distance * cm), y: y * cm })
      == is_reached
  }
}

test "from the best stand, the ball comes within reach" {
  feet = each(2, 8, 20) * meter
  stroke = Stroke { lift: 4, spin: each(-3..=4) }
  var flight = shot_from(feet, stroke)
  stand = stand_for(feet, stroke)
  while not (flight.is_playable() and can_reach(:partner, stand, flight.ball.at)) {
    expect flight.ending is none
    flight.advance()
  }
}

test "each notch of topspin sends the receiver further back" {
  feet = each(2, 8, 20) * meter
  spin = each(-3..4)
  expect stand_for(feet, Stroke { lift: 4, spin })
    < stand_for(feet, Stroke { lift: 4, spin: spin + 1 })
}

test "there's nowhere to stand for a ball that hits the net or bounces twice" {
  expect best_stand(shot_from(20 * meter, Stroke { lift: 1, spin: 0 })) is none
  expect best_stand(shot_from(2 * meter, Stroke { lift: 9, spin: -3 })) is none
}

test "a ball that's tucked under the table's edge is out of reach" {
  expect not can_reach(:partner, nearest_stand, Point { x: 120 * cm, y: 35 * cm })
  expect can_reach(:partner, nearest_stand, Point { x: 120 * cm, y: 80 * cm })
  expect can_reach(:partner, nearest_stand, Point { x: 170 * cm, y: 35 * cm })
}

test "in any wind, someone on the best stand meets the ball" {
  (wind, feet) = (each(-5, -1, 1, 5), each(170, 240, 500, 900, 1400, 3000) * cm)
  from = Point { x: reach_ahead - feet, y: waist }
  for lift in 1..=9 {
    for spin in -3..=8 {
      var flight = Stroke { lift, spin }.hit_by_player(from, 0, wind)
      stand = best_stand(flight) else continue
      while not (flight.is_playable() and can_reach(:partner, stand, flight.ball.at)) {
        expect flight.ending is none
        flight.advance()
      }

      expect flight.is_good()
    }
  }
}

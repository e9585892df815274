// What both friends have in common: how they run, what they can reach and where they should stand.
// A position here is the distance of someone's feet from the net, on their own side.
import ./court { Point, Side, cm }
import ./flight { Flight }

// Nobody stands closer than this, or they'd be in the table.
pub const nearest_stand = court.table_end + 33 * cm

pub const reach_ahead = 50 * cm
pub const reach_behind = 30 * cm
pub const lowest_reach = 35 * cm
pub const highest_reach = 140 * cm
pub const waist = 95 * cm

// How far ahead of the feet the ball is best met. It leaves room to be half a step out either way.
pub const ideal_lead = 15 * cm

// Returns the position after one tick of running toward the goal.
pub fn run(feet: Int, goal: Int, speed: Size) -> Int {
  claim (result - goal).abs() == max((feet - goal).abs() - speed, 0)
  claim (result - feet).abs() <= speed

  feet + (goal - feet).clamp(-speed, speed)
}

// A ball that has dropped below the table this close to it can't be lifted past the edge.
const tucked_under = court.table_end + 30 * cm

pub fn can_reach(side: Side, feet: Int, ball: Point) -> Bool {
  // The reach that NOTES.md gives. The numbers are repeated so that a change to one is noticed.
  spec from_net = if side is :player { -ball.x } else { ball.x }
  claim result
    == (-30 * cm <= feet - from_net <= 50 * cm
      and 35 * cm <= ball.y <= 140 * cm
      and (ball.y >= 76 * cm or from_net >= 167 * cm))

  distance = side.outward(ball.x)
  if distance < tucked_under and ball.y < court.table_top { return false }
  feet - reach_ahead <= distance <= feet + reach_behind and lowest_reach <= ball.y <= highest_reach
}

// Plays the flight on, and returns where its receiver should stand to meet the ball as it drops to
// the waist. Returns none if the flight ends first.
pub fn best_stand(start: Flight) -> Int? {
  claim if result is some(feet) { feet >= nearest_stand }

  var flight = start
  while flight.ending is none {
    distance = flight.hitter.other().outward(flight.ball.at.x)
    is_dropping = flight.ball.speed_y <= 0 and flight.ball.at.y <= waist
    if flight.is_playable() and is_dropping and distance + reach_ahead >= nearest_stand {
      return max(distance + ideal_lead, nearest_stand)
    }

    flight.advance()
  }

  none
}

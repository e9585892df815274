// Turns a choice of lift and spin, and the timing of a swing, into a flying ball.
import ./ball { Air, Ball, Spin, Wind }
import ./court { Point, Side, cm }
import ./flight { Flight }

pub type Lift = Int where 1 <= it <= 9

pub data Stroke { lift: Lift, spin: Spin }

// By lift and then by spin, from the lowest.
pub const all: List<Stroke> = every_stroke()

fn every_stroke() -> List<Stroke> {
  var strokes = List<Stroke>()
  for lift in 1..=9 {
    for spin in -3..=8 { strokes.push(Stroke { lift, spin }) }
  }

  strokes
}

// A swing meets the ball if it's up to this many ticks early or late. The meter's bar has a column
// for each of those timings.
pub const half_bar = 7

// How many ticks before the middle of the bar a swing was. One that's after it is negative.
pub type Timing = Int where -half_bar <= it <= half_bar

// How high each lift sends the ball, in centimeters above the ground.
const peaks = [130, 155, 180, 210, 240, 270, 300, 360, 440]

// A ball that's hit from above its lift's peak still rises this much.
const least_rise = 10 * cm

// How far past the net a shot lands in still air, for a swing in the middle of the bar.
pub const usual_depth = 80 * cm

// How far past the net a shot from this x lands in still air. An early swing goes long and a late
// one short, and more so from further away.
pub fn depth_for(timing: Timing, from_x: Int) -> Int {
  usual_depth + timing * (5 * cm + from_x.abs() / 350)
}

// Returns the ball as it leaves the bat, with just the pace to land at this depth in still air.
pub fn Stroke.launch(self, hitter: Side, from: Point, depth: Int) -> Ball {
  pull = ball.downward_pull(@spin)
  peak = max(peaks[@lift - 1] * cm, from.y + least_rise)
  rising_speed = (2 * pull * (peak - from.y)).isqrt()
  landing_speed = (2 * pull * (peak - court.table_top)).isqrt()
  length = hitter.other().outward(depth) - from.x

  Ball {
    at: from,
    speed_x: length * pull / (rising_speed + landing_speed),
    speed_y: rising_speed + pull / 2,  // A tick applies the pull before it moves the ball.
    spin: @spin,
  }
}

pub fn Stroke.hit_by_player(self, from: Point, timing: Timing, wind: Wind) -> Flight {
  // It flies in the wind and its draft, but leaves the bat as it would in still air.
  claim result.air == Air { wind, has_draft: true }
  claim result.launch == @launch(:player, from, depth_for(timing, from.x))

  Flight(:player, @launch(:player, from, depth_for(timing, from.x)), Air(wind))
}

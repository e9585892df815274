// How the ball moves, a tick at a time. Speeds are in micrometers a tick.
import ./court { Obstacle, Point, Side }

pub const ticks_per_second = 50

// Topspin is positive, and backspin is negative.
pub type Spin = Int where -3 <= it <= 8

// In meters a second. A positive wind blows from the player toward the partner.
pub type Wind = Int where -5 <= it <= 5

// Under half of the real gravity, which leaves time to think between shots.
const gravity = 1800
const dip_per_spin = 108
const push_per_wind = 45
const draft_per_wind = push_per_wind / 5
const kick_per_spin = 5000
const percent_kept_in_bounce = 85

// What a ball flies through. Only the shots of an old record have no draft, since they were played
// before the hall had one.
pub data Air { wind: Wind, has_draft: Bool }

// The air that every shot is played in now.
pub fn Air.new(wind: Wind) -> Air { Air { wind, has_draft: true } }

// The speed that the air adds to a ball at this x, in one tick.
fn Air.push_at(self, x: Int) -> Int {
  // The draft is a fifth of the wind, and blows the same way, all through the hall. So it's never
  // stronger than that, and calm air doesn't push at all.
  spec outdoors = 45 * @wind
  claim if -13 * court.meter <= x <= 11 * court.meter {
    5 * result == if @has_draft { outdoors } else { 0 }
  } else {
    result == outdoors
  }

  if court.is_outdoors(x) { return @wind * push_per_wind }
  if @has_draft { @wind * draft_per_wind } else { 0 }
}

// All that someone who watches the ball can see of it.
pub data Ball { at: Point, speed_x: Int, speed_y: Int, spin: Spin }

pub type Touch = bounce(Side) | crash(Obstacle)

// Topspin makes a ball dip, so that it meets the table harder and bounces higher and further.
pub fn downward_pull(spin: Spin) -> Int { gravity + spin * dip_per_spin }

// Moves the ball on by one tick, and returns what it touched. A ball that crashes stays where it
// was.
pub fn Ball.advance(edit self, air: Air) -> Touch? {
  // A bounce is a falling ball on the table's surface, and is credited to the half that it's on.
  claim if result is some(:bounce(half)) {
    (old @at.y) >= court.table_top
      and @at.y == court.table_top
      and if half is :player { -court.table_end <= @at.x < 0 } else { 0 < @at.x <= court.table_end }
  }

  // Nothing but a bounce turns the ball upward, so none can go unreported.
  claim if result is some(:bounce(_)) { @speed_y >= 0 } else { @speed_y < old @speed_y }

  // A ball that flies on or bounces has touched nothing on its way.
  claim if result is some(:crash(_)) { @at == old @at } else { court.is_clear(old @at, @at) }

  // Between bounces, only the air changes the ball's pace. `push_at` claims by how much.
  claim if result is not some(:bounce(_)) { @speed_x - old @speed_x == air.push_at(old @at.x) }

  @speed_x += air.push_at(@at.x)
  @speed_y -= downward_pull(@spin)
  ahead = Point { x: @at.x + @speed_x, y: @at.y + @speed_y }
  landing = landing_on_table(@at, ahead)
  to = landing else ahead

  if court.obstacle_on(@at, to) is some(obstacle) { return :crash(obstacle) }
  @at = to
  if landing is none { return none }
  @bounce()
  :bounce(if to.x < 0 { :player } else { :partner })
}

// Returns where this path comes down through the table's surface, if it does.
fn landing_on_table(from: Point, to: Point) -> Point? {
  if not (to.y < court.table_top <= from.y) { return none }
  x = from.x + (to.x - from.x) * (from.y - court.table_top) / (from.y - to.y)
  if x.abs() <= court.table_end { Point { x, y: court.table_top } } else { none }
}

// The table turns all of the ball's spin into speed.
fn Ball.bounce(edit self) {
  @speed_x = @speed_x * percent_kept_in_bounce / 100 + @speed_x.sign() * @spin * kick_per_spin
  @speed_y = -@speed_y * percent_kept_in_bounce / 100
  @spin = 0
}

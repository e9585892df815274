// One trip of the ball, from a bat to wherever it ends, and whether that counts as a return.
import ./ball { Ball, Wind }
import ./court { Obstacle, Point, Side }

pub type Ending = crashed(Obstacle) | own_half | second_bounce

pub type Flight {
  pub readonly hitter: Side,
  pub readonly launch: Ball,
  pub readonly wind: Wind,
  pub readonly ball: Ball,
  pub readonly age: Int = 0,  // in ticks
  pub readonly bounces: List<Side> = [],
  pub readonly ending: Ending? = none,
}
  // Any bounce but a first one on the far half ends the flight.
  claim if @ending is none {
    @bounces.is_empty() or (@bounces.size == 1 and @bounces[0] != @hitter)
  }

pub fn Flight.new(hitter: Side, launch: Ball, wind: Wind) -> Flight {
  Flight { hitter, launch, wind, ball: launch }
}

pub fn Flight.advance(edit self) {
  claim @hitter == old @hitter

  // Every bounce is written down, and nothing else is.
  claim if (old @ending) is none and touch_of(old @ball, @wind) is some(:bounce(half)) {
    @bounces == old @bounces + [half]
  } else {
    @bounces == old @bounces
  }

  if @ending is not none { return }
  @age += 1
  touch = @ball.advance(@wind) else return
  match touch {
    :crash(obstacle) => @ending = :crashed(obstacle)
    :bounce(half) => {
      @bounces.push(half)
      if @bounces.size > 1 {
        @ending = :second_bounce
      } else if half == @hitter {
        @ending = :own_half
      }
    }
  }
}

fn touch_of(start: Ball, wind: Wind) -> ball.Touch? {
  var moved = start
  moved.advance(wind)
}

// A second bounce can still spoil this, so a return is only judged once its flight is over.
pub fn Flight.is_good(self) -> Bool {
  claim result == (@bounces.size == 1 and @bounces[0] != @hitter)

  @bounces is [half] and half == @hitter.other()
}

// Whether the receiver may hit the ball now.
pub fn Flight.is_playable(self) -> Bool {
  claim result == (@ending is none and @bounces.size == 1 and @bounces[0] != @hitter)

  @ending is none and @is_good()
}

// Replays the flight so far, and returns where the ball was at its launch and after each tick.
pub fn Flight.arc(self) -> List<Point> {
  var replay = Flight(@hitter, @launch, @wind), points: List<Point> = [@launch.at]
  for _ in 0..@age {
    replay.advance()
    points.push(replay.ball.at)
  }

  points
}

// The flight as an onlooker would carry it on from here. They see the ball and its bounces, but
// not the wind or how the shot was aimed.
pub fn Flight.as_seen(self) -> Flight { Flight { ..self, launch: @ball, wind: 0, age: 0 } }

// One trip of the ball, from a bat to wherever it ends, and whether that counts as a return.
import ./ball { Air, Ball }
import ./court { Obstacle, Point, Side }

pub type Ending = crashed(Obstacle) | own_half | second_bounce

pub type Flight {
  pub readonly hitter: Side,
  pub readonly launch: Ball,
  pub readonly air: Air,
  pub readonly ball: Ball,
  pub readonly age: Int = 0,  // in ticks
  pub readonly bounces: List<Side> = [],
  pub readonly ending: Ending? = none,
}
  // Any bounce but a first one on the far half ends the flight.
  claim if @ending is none {
    @bounces.is_empty() or (@bounces.size == 1 and @bounces[0] != @hitter)
  }

  // The launch and the air are enough to replay it.
  claim @age >= 0 and ball_after(@launch, @air, @age) == @ball

spec fn ball_after(launch: Ball, air: Air, ticks: Int) -> Ball? {
  if ticks <= 0 { launch } else { moved(try ball_after(launch, air, ticks - 1), air) }
}

// To a proof, this is none if the arithmetic overflows.
fn moved(start: Ball, air: Air) -> Ball? {
  var next = start
  _ = next.advance(air)
  next
}

pub fn Flight.new(hitter: Side, launch: Ball, air: Air) -> Flight {
  claim result.hitter == hitter and result.air == air and result.launch == launch
  claim result.ball == launch and result.bounces.is_empty() and result.ending is none

  Flight { hitter, launch, air, ball: launch }
}

pub fn Flight.advance(edit self) {
  claim @hitter == old @hitter and @launch == old @launch and @air == old @air

  // The ball moves on by a tick until the flight has ended, and then nothing changes.
  claim if (old @ending) is none {
    @age == old @age + 1 and moved(old @ball, @air) == @ball
  } else {
    self == old self
  }

  // A flight ends in a crash just when the ball hits something, and says what.
  claim every obstacle: Obstacle {
    if (old @ending) is none {
      (@ending == :crashed(obstacle)) == (touch_of(old @ball, @air) == :crash(obstacle))
    }
  }

  // It passes through nothing, and the flight ends if it's stopped.
  claim court.is_clear(old @ball.at, @ball.at) or (@ball.at == old @ball.at and @ending is not none)

  // Every bounce is written down, and nothing else is.
  claim if (old @ending) is none and touch_of(old @ball, @air) is some(:bounce(half)) {
    @bounces == old @bounces + [half]
  } else {
    @bounces == old @bounces
  }

  if @ending is not none { return }
  @age += 1
  touch = @ball.advance(@air) else return
  match touch {
    :crash(obstacle) => @ending = :crashed(obstacle)
    :bounce(half) => {
      @bounces.push(half)
      if @bounces.size > 1 {
        @ending = :second_bounce
      } else if half == @hitter {
        @ending = :own_half
      }
    }
  }
}

fn touch_of(start: Ball, air: Air) -> ball.Touch? {
  var next = start
  next.advance(air)
}

// A second bounce can still spoil this, so a return is only judged once its flight is over.
pub fn Flight.is_good(self) -> Bool {
  claim result == (@bounces.size == 1 and @bounces[0] != @hitter)

  @bounces is [half] and half == @hitter.other()
}

// Whether the receiver may hit the ball now.
pub fn Flight.is_playable(self) -> Bool {
  claim result == (@ending is none and @bounces.size == 1 and @bounces[0] != @hitter)

  @ending is none and @is_good()
}

// The whole flight, as it would go if nobody played the ball.
pub fn Flight.played_out(self) -> Flight {
  claim result.launch == @launch and result.air == @air and result.ending is not none

  var flight = copy self
  while flight.ending is none { flight.advance() }
  flight
}

// Replays the flight so far, and returns where the ball was at its launch and after each tick.
pub fn Flight.arc(self) -> List<Point> {
  claim result.size == @age + 1
  claim every tick, point in result { ball_after(@launch, @air, tick)?.at == point }

  var replay = @launch, points: List<Point> = [@launch.at]
  for done in 0..@age {
    invariant ball_after(@launch, @air, done) == replay and points.size == done + 1

    _ = replay.advance(@air)
    points.push(replay.at)
  }

  points
}

pub fn a_tick_later(start: Flight) -> Flight {
  var flight = start
  flight.advance()
  flight
}

// An arc is the path that was really played: it ends at the ball, and each tick adds one point to
// it and changes none.
pub proof fn arc_is_what_was_played(flight: Flight) {
  claim flight.arc().last() == flight.ball.at
  claim if flight.ending is none {
    a_tick_later(flight).arc() == flight.arc() + [a_tick_later(flight).ball.at]
  }
}

// The flight as an onlooker would carry it on from here. They see the ball and its bounces, but
// not the wind or how the shot was aimed.
pub fn Flight.as_seen(self) -> Flight { Flight { ..self, launch: @ball, air: Air(0), age: 0 } }

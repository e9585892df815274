// One rally, from the partner's feed until the ball is dead.
import random
import ./athlete
import ./ball { Spin, Wind }
import ./court { Point, Side, cm }
import ./flight { Flight, a_tick_later }
import ./partner
import ./record { Shot }
import ./shot_notes { ShotNotes }
import ./stroke { Lift, Stroke, Timing, half_bar }

pub const starting_stand = 240 * cm
pub const starting_stroke = Stroke { lift: 5, spin: 0 }

// This is 3 m a second.
pub const player_speed = 60_000

// A terminal doesn't say when a key is let go, so each press or repeat asks for one more step.
const step_length = 50 * cm

// The ticks from the start of one swing until the next may begin.
pub const swing_length = 22

// What a key can ask of the player.
pub type Move = step_back | step_in | more_lift | less_lift | more_spin | less_spin | swing

pub type Rally {
  pub readonly shot: Shot,  // the one in the air, or the last if the rally is over
  pub readonly notes: ShotNotes = ShotNotes.for_partner(was_stretched: false),  // on that shot
  pub readonly is_feed: Bool = true,
  pub readonly returns: List<Shot> = [],
  pub readonly player_feet: Int,
  pub readonly player_goal: Int,
  pub readonly partner_feet: Int,
  pub readonly stroke: Stroke = starting_stroke,
  pub readonly swing_age: Size? = none,
  pub readonly wind: Wind = 0,
  gusts: random.Rng,
}
  // Only a shot with exactly one bounce, on the far half, is counted.
  claim every counted in @returns {
    counted.flight.bounces.size == 1 and counted.flight.bounces[0] != counted.flight.hitter
  }

  // Each of the player's shots has a timing to comment on, and no other shot has.
  claim (@notes.timing is not none) == (@shot.flight.hitter is :player)

  // The player is never in the table, which the claims on the partner's aim take for granted.
  claim @player_feet >= athlete.nearest_stand and @player_goal >= athlete.nearest_stand

  // The partner runs at 0.75 m a second at most.
  claim every method {
    (@partner_feet - old @partner_feet).abs() * ball.ticks_per_second <= 75 * cm
  }

  // A key only asks for something. Nothing is moved, hit or counted until the next tick.
  claim every method except [tick, play, player_hits, partner_hits, hit, count_return] {
    (@shot, @is_feed, @returns, @wind) == old (@shot, @is_feed, @returns, @wind)
      and (@player_feet, @partner_feet) == old (@player_feet, @partner_feet)
  }

// Both friends start with their feet this far from the net.
pub fn Rally.new(seed: Int, feet: Int = starting_stand, chosen: Stroke = starting_stroke) -> Rally {
  require feet >= athlete.nearest_stand
  claim result.is_feed and result.shot.flight.hitter is :partner and result.returns.is_empty()
  claim result.player_feet == feet and result.partner_feet == feet
  claim result.stroke == chosen and result.wind == 0

  from = Point { x: feet - athlete.reach_ahead, y: athlete.waist }
  feed = partner.reply(from, feet, 0)
  Rally {
    shot: Shot { flight: feed.flight, stroke: feed.stroke, player_feet: feet, partner_feet: feet },
    player_feet: feet,
    player_goal: feet,
    partner_feet: feet,
    stroke: chosen,
    gusts: random.new(seed),
  }
}

pub fn Rally.is_over(self) -> Bool { @shot.flight.ending is not none }

pub fn Rally.gap(self) -> Int { @player_feet + @partner_feet }

// The returns that count if the rally is left now. A ball in the air is one of them, as far as it
// has flown, if it has had its bounce and wouldn't have another.
pub fn Rally.returns_on_leaving(self) -> List<Shot> {
  // It loses none, and adds only a ball that has had its one bounce, on the far half.
  claim result == @returns
    or (result == @returns + [@shot] and not @is_feed and @shot.flight.is_playable())

  is_good = @shot.flight.is_playable() and @shot.flight.played_out().is_good()
  if is_good and not @is_feed { @returns + [@shot] } else { @returns }
}

pub fn Rally.make_move(edit self, move: Move) {
  match move {
    :step_back => @step_back()
    :step_in => @step_in()
    :more_lift => @change_lift(1)
    :less_lift => @change_lift(-1)
    :more_spin => @change_spin(1)
    :less_spin => @change_spin(-1)
    :swing => @swing()
  }
}

fn Rally.step_back(edit self) { @player_goal = @player_feet + step_length }

fn Rally.step_in(edit self) {
  @player_goal = max(@player_feet - step_length, athlete.nearest_stand)
}

// At either end of its range, the lift or the spin stays as it is.
fn Rally.change_lift(edit self, by: Int) {
  if Lift.of(@stroke.lift + by) is some(lift) { @stroke.lift = lift }
}

fn Rally.change_spin(edit self, by: Int) {
  if Spin.of(@stroke.spin + by) is some(spin) { @stroke.spin = spin }
}

fn Rally.swing(edit self) {
  if @swing_age is none {
    @swing_age = 0
    @notes.note_swing()
  }
}

pub fn Rally.tick(edit self) {
  spec hitter = (old @shot).flight.hitter
  spec arriving = a_tick_later((old @shot).flight)
  spec was_flying = (old @shot).flight.ending is none

  // The ball is hit only after its one bounce, within reach, and from where the friends really are.
  claim if @shot.flight.hitter != hitter {
    feet = if hitter is :player { @partner_feet } else { @player_feet }
    arriving.is_playable()
      and @shot.flight.launch.at == arriving.ball.at
      and athlete.can_reach(@shot.flight.hitter, feet, arriving.ball.at)
      and @shot.player_feet == @player_feet
      and @shot.partner_feet == @partner_feet
  } else {
    @shot == Shot { ..old @shot, flight: arriving }
  }

  // The partner never lets a ball go by that they could play.
  claim if hitter is :player
      and arriving.is_playable()
      and athlete.can_reach(:partner, @partner_feet, arriving.ball.at) {
    @shot.flight.hitter is :partner
  }

  // A new shot is stored with the stroke that made it: the player's choice, or the partner's own.
  claim if hitter is :partner and @shot.flight.hitter is :player {
    @shot.stroke == old @stroke
      and @notes.timing is some(timing)
      and (old @swing_age) == half_bar + timing
      and @shot.flight == @shot.stroke.hit_by_player(arriving.ball.at, timing, @wind)
  }

  claim if hitter is :player and @shot.flight.hitter is :partner {
    wanted = partner.wanted_stand(@partner_feet, @player_feet, @notes.was_stretched)
    reply = partner.reply(arriving.ball.at, wanted, @wind)
    @shot.stroke == reply.stroke and @shot.flight == reply.flight
  }

  // Only the first shot is the feed. Any other that's good is counted once, as its flight stops.
  claim @is_feed == (old @is_feed and @shot.flight.hitter == hitter)
  claim if was_flying
      and not (old @is_feed)
      and arriving.is_good()
      and (arriving.ending is not none or @shot.flight.hitter != hitter) {
    @returns == old @returns + [Shot { ..old @shot, flight: arriving }]
  } else {
    @returns == old @returns
  }

  // The partner moves only to chase the player's shot, and the wind changes only as they hit it.
  claim @partner_feet
    == if was_flying and hitter is :player {
      partner.chase(old @partner_feet, arriving)
    } else {
      old @partner_feet
    }

  claim @wind == old @wind or (hitter is :player and @shot.flight.hitter is :partner)

  if not @is_over() { @play() }
  if @swing_age is some(age) {
    @swing_age = if age + 1 < swing_length { age + 1 } else { none }
  }
}

pub fn Rally.feet(self, side: Side) -> Int {
  if side is :player { @player_feet } else { @partner_feet }
}

// Where the player will stand after this many more ticks, if no key is pressed.
pub fn Rally.player_feet_after(self, ticks: Size) -> Int {
  athlete.run(@player_feet, @player_goal, player_speed * ticks)
}

fn Rally.play(edit self) {
  was_at = @shot.flight.ball.at
  @shot.flight.advance()
  @player_feet = @player_feet_after(1)
  receiver = @shot.flight.hitter.other()
  if receiver is :partner { @partner_feet = partner.chase(@partner_feet, @shot.flight) }
  @notes.note_tick(was_at, @shot.flight, @feet(receiver))

  if @is_over() { return @count_return() }
  if not @shot.flight.is_playable() { return }
  if not athlete.can_reach(receiver, @feet(receiver), @shot.flight.ball.at) { return }
  match receiver {
    :player => if @swing_timing() is some(timing) {
      @player_hits(timing)
    } else {
      @notes.note_miss()
    }
    :partner => @partner_hits()
  }
}

// How early the swing was, if one is under way that can still meet the ball.
fn Rally.swing_timing(self) -> Timing? { Timing.of((try @swing_age) - half_bar) }

fn Rally.player_hits(edit self, timing: Timing) {
  flight = @stroke.hit_by_player(@shot.flight.ball.at, timing, @wind)
  @hit(@stroke, flight, ShotNotes.for_player(timing))
}

// The wind changes only here, so that the player has a whole flight in which to read it.
fn Rally.partner_hits(edit self) {
  @wind = Wind.of(@wind + @gusts.between(-2, 2)) else @wind
  was_stretched = partner.is_stretched(@partner_feet, @shot.flight)
  wanted = partner.wanted_stand(@partner_feet, @player_feet, was_stretched)
  reply = partner.reply(@shot.flight.ball.at, wanted, @wind)
  @hit(reply.stroke, reply.flight, ShotNotes.for_partner(was_stretched))
}

fn Rally.hit(edit self, chosen: Stroke, take flight: Flight, notes: ShotNotes) {
  proved require (notes.timing is not none) == (flight.hitter is :player)

  @count_return()
  @shot = Shot { flight, stroke: chosen, player_feet: @player_feet, partner_feet: @partner_feet }
  (@notes, @is_feed) = (notes, false)
}

fn Rally.count_return(edit self) {
  if not @is_feed and @shot.flight.is_good() { @returns.push(@shot) }
}

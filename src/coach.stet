// What the screen tells the player about the ball that's coming, and about the shot they've chosen.
// None of this changes the rally.
import ./athlete
import ./ball { Wind }
import ./court { Obstacle, Point }
import ./flight { Flight }
import ./rally { Rally }
import ./stroke { Stroke, Timing }

// A swing that starts in `ticks` ticks is perfectly timed, and meets the ball `at` this point.
pub data Approach { ticks: Int, at: Point }

// `safe` has the timings at which the chosen stroke would be playable, from late to early. `flight`
// is the whole shot at the middle one of those, and `stand` is where that would send the partner.
// If the timing is tight, `hazard` is what a swing just outside it would hit.
pub data Preview {
  safe: List<Timing>,
  timing: Timing,
  flight: Flight,
  stand: Int?,
  hazard: Obstacle?,
}

// How a swing compares with the one that the dotted arc was for.
pub type Verdict = very_late | late | sweet | early | very_early

// With fewer safe timings than this, another lift may be the better choice.
const roomy_timings = 8

// There's nothing more to advise once the ball has dropped too low to hit.
fn is_incoming(game: Rally) -> Bool {
  flight = game.shot.flight
  flight.hitter is :partner and not game.is_over() and flight.ball.at.y >= athlete.lowest_reach
}

// Where the player should stand for the ball that's coming.
pub fn stand(game: Rally) -> Int? {
  if is_incoming(game) { athlete.best_stand(game.shot.flight) } else { none }
}

// Returns none if the ball won't come within reach unless the player moves.
pub fn approach(game: Rally) -> Approach? {
  if not is_incoming(game) { return none }
  var flight = game.shot.flight, ticks = 0
  while flight.ending is none {
    flight.advance()
    feet = game.player_feet_after(ticks + 1)
    if flight.is_playable() and athlete.can_reach(:player, feet, flight.ball.at) {
      return Approach { ticks: ticks - rally.sweet_tick, at: flight.ball.at }
    }

    ticks += 1
  }

  none
}

// If the player isn't placed to meet the ball yet, this is the shot from where they should be.
pub fn preview(game: Rally, chosen: Stroke) -> Preview? {
  // It's the whole of the flight that Rally.tick starts, for a swing with this timing from there.
  claim if result is some(shown) {
    real = chosen.hit_by_player(shown.flight.launch.at, shown.timing, game.wind)
    shown.flight.launch == real.launch
      and shown.flight.air == real.air
      and shown.flight.ending is not none
  }

  from = if approach(game) is some(meeting) {
    meeting.at
  } else {
    Point { x: athlete.ideal_lead - (try stand(game)), y: athlete.waist }
  }

  safe = safe_timings(chosen, from, game.wind)
  timing = middle(safe) else 0
  flight = chosen.hit_by_player(from, timing, game.wind)
  hazard = if safe.size < roomy_timings {
    hazard_beside(safe, chosen, from, game.wind)
  } else {
    none
  }

  Preview { safe, timing, stand: athlete.best_stand(flight), flight: flight.played_out(), hazard }
}

// The meter's solid part, from late to early.
fn safe_timings(chosen: Stroke, from: Point, wind: Wind) -> List<Timing> {
  var safe = List<Timing>()
  for timing in -7..=7 {
    if athlete.best_stand(chosen.hit_by_player(from, timing, wind)) is not none {
      safe.push(timing)
    }
  }

  safe
}

fn middle(safe: [Timing]) -> Timing? { safe.get(safe.size / 2) }

// Returns none unless the last shot is the player's, and the meter had a solid part for it.
pub fn verdict(game: Rally) -> Verdict? {
  swing = try game.notes.timing
  flight = game.shot.flight
  judge(swing, safe_timings(game.shot.stroke, flight.launch.at, flight.air.wind))
}

fn judge(swing: Timing, safe: [Timing]) -> Verdict? {
  claim (result is none) == safe.is_empty()

  // Advice always leads toward the middle of the solid part, and a swing outside it is never sweet.
  claim if result is some(:early | :very_early) { swing > safe[safe.size / 2] }
  claim if result is some(:late | :very_late) { swing < safe[safe.size / 2] }
  claim if result is some(:sweet) { safe.has(swing) }

  ticks_early = swing - try middle(safe)
  if ticks_early.abs() <= 1 and safe.has(swing) { return :sweet }
  if ticks_early >= 5 { return :very_early }
  if ticks_early <= -5 { return :very_late }
  if ticks_early > 0 { :early } else { :late }
}

fn hazard_beside(safe: [Timing], chosen: Stroke, from: Point, wind: Wind) -> Obstacle? {
  for outside in [Int(try safe.first()) - 1, Int(try safe.last()) + 1] {
    flight = chosen.hit_by_player(from, Timing.of(outside) else continue, wind).played_out()
    if flight.ending is some(:crashed(obstacle)) and obstacle is :net | :rafter | :wall {
      return obstacle
    }
  }

  none
}

// What the screen tells the player about the ball that's coming, and about the shot they've chosen.
// None of this changes the rally.
//
// The meter's bar has the timings at which a swing meets the ball. Its solid part has those at
// which the chosen stroke would be playable. The dotted arc is for the middle of the solid part,
// which is also what "Sweet" means, and that needn't be the middle of the bar.
import ./athlete
import ./ball { Wind }
import ./court { Obstacle, Point }
import ./flight { Flight }
import ./rally { Rally }
import ./stroke { Stroke, Timing, half_bar }

// A swing that starts in `ticks` ticks is in the middle of the bar, and meets the ball `at` this
// point.
pub data Approach { ticks: Int, at: Point }

// What would come of hitting the ball that's coming with some stroke.
pub data Preview {
  approach: Approach?,  // none if the player has to move first
  solid: List<Timing>,  // the meter's solid part, from late to early
  timing: Timing,       // the middle of that, or of the bar if none of it is solid
  flight: Flight,       // the whole shot, for a swing with that timing
  stand: Int?,          // where that would send the partner
  hazard: Obstacle?,    // if the solid part is narrow, what a swing just outside it would hit
}

// Whether the meter is solid this many ticks before the middle of its bar.
pub fn Preview.is_solid_at(self, ticks: Int) -> Bool { @solid.any(timing => timing == ticks) }

// Whether the ● is on the solid part now.
pub fn Preview.is_time_to_swing(self) -> Bool {
  @approach is some(meeting) and @is_solid_at(meeting.ticks)
}

// How a swing compares with the one that the dotted arc was for.
pub type Verdict = very_late | late | sweet | early | very_early

// With a solid part that's narrower than this, another lift may be the better choice.
const roomy_width = 8

// There's nothing more to advise once the ball has dropped too low to hit.
fn is_incoming(game: Rally) -> Bool {
  flight = game.shot.flight
  flight.hitter is :partner and not game.is_over() and flight.ball.at.y >= athlete.lowest_reach
}

// Where the player should stand for the ball that's coming.
pub fn stand(game: Rally) -> Int? {
  if is_incoming(game) { athlete.best_stand(game.shot.flight) } else { none }
}

// Returns none if the ball won't come within reach unless the player moves.
pub fn approach(game: Rally) -> Approach? {
  if not is_incoming(game) { return none }
  var flight = game.shot.flight, ticks = 0
  while flight.ending is none {
    flight.advance()
    feet = game.player_feet_after(ticks + 1)
    if flight.is_playable() and athlete.can_reach(:player, feet, flight.ball.at) {
      return Approach { ticks: ticks - half_bar, at: flight.ball.at }
    }

    ticks += 1
  }

  none
}

// If the player isn't placed to meet the ball yet, this is the shot from where they should be.
pub fn preview(game: Rally, chosen: Stroke) -> Preview? {
  // It's the whole of the flight that Rally.tick starts, for a swing with this timing from there.
  claim if result is some(shown) {
    real = chosen.hit_by_player(shown.flight.launch.at, shown.timing, game.wind)
    shown.flight.launch == real.launch
      and shown.flight.air == real.air
      and shown.flight.ending is not none
  }

  coming = approach(game)
  from = if coming is some(meeting) {
    meeting.at
  } else {
    Point { x: athlete.ideal_lead - (try stand(game)), y: athlete.waist }
  }

  solid = solid_part(chosen, from, game.wind)
  timing = middle(solid) else 0
  flight = chosen.hit_by_player(from, timing, game.wind)
  hazard = if solid.size < roomy_width {
    hazard_beside(solid, chosen, from, game.wind)
  } else {
    none
  }

  Preview {
    approach: coming,
    solid,
    timing,
    stand: athlete.best_stand(flight),
    flight: flight.played_out(),
    hazard,
  }
}

// From late to early.
fn solid_part(chosen: Stroke, from: Point, wind: Wind) -> List<Timing> {
  var solid = List<Timing>()
  for timing in -half_bar..=half_bar {
    if athlete.best_stand(chosen.hit_by_player(from, timing, wind)) is not none {
      solid.push(timing)
    }
  }

  solid
}

fn middle(solid: [Timing]) -> Timing? { solid.get(solid.size / 2) }

// Returns none unless the last shot is the player's, and the meter had a solid part for it.
pub fn verdict(game: Rally) -> Verdict? {
  swing = try game.notes.timing
  flight = game.shot.flight
  judge(swing, solid_part(game.shot.stroke, flight.launch.at, flight.air.wind))
}

fn judge(swing: Timing, solid: [Timing]) -> Verdict? {
  claim (result is none) == solid.is_empty()

  // Advice always leads toward the middle of the solid part, and a swing outside it is never sweet.
  claim if result is some(:early | :very_early) { swing > solid[solid.size / 2] }
  claim if result is some(:late | :very_late) { swing < solid[solid.size / 2] }
  claim if result is some(:sweet) { solid.has(swing) }

  ticks_early = swing - try middle(solid)
  if ticks_early.abs() <= 1 and solid.has(swing) { return :sweet }
  if ticks_early >= 5 { return :very_early }
  if ticks_early <= -5 { return :very_late }
  if ticks_early > 0 { :early } else { :late }
}

fn hazard_beside(solid: [Timing], chosen: Stroke, from: Point, wind: Wind) -> Obstacle? {
  for outside in [Int(try solid.first()) - 1, Int(try solid.last()) + 1] {
    flight = chosen.hit_by_player(from, Timing.of(outside) else continue, wind).played_out()
    if flight.ending is some(:crashed(obstacle)) and obstacle is :net | :rafter | :wall {
      return obstacle
    }
  }

  none
}

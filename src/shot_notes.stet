// What a rally notes down about one shot, for the screen to comment on. Each hit starts new notes,
// and what happens to the ball never depends on them.
import ./athlete
import ./court { Point }
import ./flight { Flight }
import ./stroke { Timing }

// Why the player didn't hit a ball that was within their reach.
pub type Miss = no_swing | swung_too_early

pub type ShotNotes {
  pub readonly timing: Timing? = none,       // of the swing, if the player hit it
  pub readonly was_stretched: Bool = false,  // whether the partner could only block it back
  pub readonly is_deep: Bool = false,        // whether it got behind its receiver above the waist
  pub readonly miss: Miss? = none,
  has_swung: Bool = false,  // whether the player has begun a swing since it was hit
}

pub fn ShotNotes.for_player(timing: Timing) -> ShotNotes { ShotNotes { timing } }

pub fn ShotNotes.for_partner(was_stretched: Bool) -> ShotNotes { ShotNotes { was_stretched } }

// Call this after each tick of the flight, with where the ball was before it.
pub fn ShotNotes.note_tick(edit self, was_at: Point, flight: Flight, receiver_feet: Int) {
  // Where it lands won't tell, since a fast ball that's too short skims past at the ankles.
  if was_at.y > athlete.waist {
    @is_deep = flight.hitter.other().outward(flight.ball.at.x) > receiver_feet
  }
}

pub fn ShotNotes.note_swing(edit self) { @has_swung = true }

// The ball is within the player's reach, and no swing meets it. So any that they began is over.
pub fn ShotNotes.note_miss(edit self) {
  @miss = if @has_swung { :swung_too_early } else { :no_swing }
}

// Whether the ball has been within the player's reach, and they haven't hit it.
pub fn ShotNotes.was_in_reach(self) -> Bool { @miss is not none }

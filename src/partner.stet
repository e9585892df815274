// The partner, who runs for the ball and tries to send back one that's easy to play.
import ./athlete
import ./ball { Air, Wind }
import ./court { Point, cm, meter }
import ./flight { Flight }
import ./stroke { Stroke }

// This is 0.75 m a second, which is a long step in the time that a shot takes.
pub const speed = 15_000

// How many ticks the partner watches a new shot before moving.
const reaction_time = 15

// A partner who is further than this from where they meant to be can only block the ball back.
const longest_stretch = 60 * cm

// The partner doesn't aim to make the player run further than this.
const longest_run = 3 * meter

// A reply that sends the player further than this from where they were wanted gets a second look.
const tolerable_miss = meter

// A ball that would bring the player nearer than this barely clears the table's end, and is lost
// to anyone who isn't pressed against it.
const nearest_wanted = 230 * cm

// Where the partner aims, in centimeters past the net, with the likeliest first. The others make up
// for the wind, or help a flat shot over the net. From far out, a headwind takes over 2 m off.
const depths = [80, 105, 55, 130, 30, 155, 5, 180, -20, 205, 230, 255, 280, 305, 330, 355]

// From beyond 110 m there may be no playable shot. Every stroke then misses, so this one only
// decides how the miss looks: a high ball with topspin, like the ones that did land from far out.
const hopeless_stroke = Stroke { lift: 7, spin: 5 }

// Returns where the partner stands after one more tick of the player's shot.
pub fn chase(feet: Int, incoming: Flight) -> Int {
  claim (result - feet).abs() <= speed
  claim if feet >= athlete.nearest_stand { result >= athlete.nearest_stand }

  // Once they've reacted, they run at full speed for where they expect to meet the ball.
  claim if incoming.age >= reaction_time and athlete.best_stand(incoming.as_seen()) is some(goal) {
    (result - goal).abs() == max((feet - goal).abs() - speed, 0)
  } else {
    result == feet
  }

  if incoming.age < reaction_time { return feet }
  goal = athlete.best_stand(incoming.as_seen()) else return feet
  athlete.run(feet, goal, speed)
}

// Two shots that look the same move the partner the same way, whatever the wind or the aim.
pub proof fn goes_by_what_is_seen(feet: Int, a: Flight, b: Flight) {
  require a.hitter == b.hitter and a.age == b.age
  require a.ball == b.ball and a.bounces == b.bounces and a.ending == b.ending

  claim chase(feet, a) == chase(feet, b)
}

// Whether a partner who hits the ball now is taking it before they've got back far enough.
pub fn is_stretched(feet: Int, incoming: Flight) -> Bool {
  athlete.best_stand(incoming.as_seen()) is some(goal) and goal - feet > longest_stretch
}

// Where the partner would like to send the player: as far back as they are themselves, unless they
// were stretched and can only drop it short.
pub fn wanted_stand(feet: Int, player_feet: Int, was_stretched: Bool) -> Int {
  // The player is never asked to run more than 3 m either way, or to stand against the table.
  claim if player_feet >= athlete.nearest_stand { (result - player_feet).abs() <= 3 * meter }
  claim result >= 230 * cm

  // It's the partner's own distance, or as near to that as those limits allow.
  claim if not was_stretched and feet >= 230 * cm and player_feet >= athlete.nearest_stand {
    (result - feet).abs() == max((player_feet - feet).abs() - 3 * meter, 0)
  }

  // A stretched partner brings the player in, if there's room to.
  claim if was_stretched and player_feet > 230 * cm { result < player_feet }

  wanted = if was_stretched { min(feet, player_feet) * 7 / 10 } else { feet }
  max(wanted.clamp(player_feet - longest_run, player_feet + longest_run), nearest_wanted)
}

pub data Reply { stroke: Stroke, flight: Flight }

// Tries every stroke, and returns the one that best brings the player to the wanted stand. From so
// far out that none lands, the partner swings anyway.
pub fn reply(from: Point, wanted: Int, wind: Wind) -> Reply {
  claim result.flight.hitter == :partner and result.flight.launch.at == from
  claim result.flight.bounces.is_empty()

  // The stroke that it names is the one that was played, in the real wind.
  claim any depth: Int {
    launch = result.stroke.launch(:partner, from, depth)
    result.flight == Flight(:partner, launch, Air { wind, has_draft: true })
  }

  aim = best_aim(from, wanted, wind)
  chosen = aim?.stroke else hopeless_stroke
  launch = chosen.launch(:partner, from, aim?.depth else stroke.usual_depth)
  Reply { stroke: chosen, flight: Flight(:partner, launch, Air(wind)) }
}

// A playable shot, and where the player should stand for it.
data Aim { stroke: Stroke, depth: Int, stand: Int }

fn best_aim(from: Point, wanted: Int, wind: Wind) -> Aim? {
  first = try likeliest_aims(from, wind).min_by(aim => aim.cost(wanted))
  if wind == 0 or (first.stand - wanted).abs() <= tolerable_miss { return first }

  // The wind can leave even the best of those too deep or too short to get to in time. Trying every
  // depth takes several times as long, so it's kept for this second look.
  all_aims(from, wind).min_by(aim => aim.cost(wanted))
}

// Each stroke, at the first depth where it's playable.
fn likeliest_aims(from: Point, wind: Wind) -> List<Aim> {
  stroke.all.filter_map(candidate => {
    for depth in depths {
      if playable_aim(candidate, depth * cm, from, wind) is some(aim) { return aim }
    }

    none
  })
}

// Each stroke, at every depth where it's playable.
fn all_aims(from: Point, wind: Wind) -> List<Aim> {
  stroke.all.flat_map(candidate => {
    depths.filter_map(depth => playable_aim(candidate, depth * cm, from, wind))
  })
}

fn playable_aim(candidate: Stroke, depth: Int, from: Point, wind: Wind) -> Aim? {
  flight = Flight(:partner, candidate.launch(:partner, from, depth), Air(wind))
  Aim { stroke: candidate, depth, stand: try athlete.best_stand(flight) }
}

// A middling lift is the easiest to watch, and a ball near the middle of the half to judge.
fn Aim.cost(self, wanted: Int) -> Int {
  (@stand - wanted).abs() + (@stroke.lift - 4).abs() * 10 * cm + (@depth - stroke.usual_depth).abs()
}

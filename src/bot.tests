// A player for tests, who goes by the coach's advice and has only the keys' moves.
import random
import ./coach
import ./court { cm, meter }
import ./driver { Driven }
import ./rally { Move, Rally }
import ./record { Record }
import ./stroke { Stroke }

// `step` is how far it tries to draw the partner back with each shot, and `wobble` is the standard
// deviation of its timing, in ticks.
pub type Bot { step: Int, wobble: F64, rng: random.Rng, plan: Stroke? = none, early: Int = 0 }

pub fn Bot.new(step: Int, wobble: F64 = 0.0, seed: Int = 0) -> Bot {
  Bot { step, wobble, rng: random.new(seed) }
}

pub fn Bot.next_move(edit self, game: Rally) -> Move? {
  if game.shot.flight.hitter is :player { @plan = none }
  if coach.approach(game) is some(meeting) and meeting.ticks <= @early { return :swing }
  if step_toward(try coach.stand(game), game) is some(step) { return step }

  if @plan is none and game.player_feet == game.player_goal { @choose(game) }
  plan = try @plan
  if plan.lift != game.stroke.lift {
    return if plan.lift > game.stroke.lift { :more_lift } else { :less_lift }
  }

  if plan.spin == game.stroke.spin { return none }
  if plan.spin > game.stroke.spin { :more_spin } else { :less_spin }
}

fn step_toward(stand: Int, game: Rally) -> Move? {
  if stand - game.player_goal > 30 * cm { return :step_back }
  if game.player_goal - stand > 30 * cm { :step_in } else { none }
}

fn Bot.choose(edit self, game: Rally) {
  slip = (@wobble * @rng.normal()).round().to_int() else panic("the wobble isn't a number")
  var least_cost = Int.max_value()
  for lift in 1..=9 {
    for spin in -3..=8 {
      stroke = Stroke { lift, spin }
      preview = coach.preview(game, stroke) else continue
      stand = preview.stand else continue
      cost = (stand - game.partner_feet - @step).abs() - preview.solid.size * 15 * cm
      if cost < least_cost {
        (@plan, @early, least_cost) = (stroke, preview.timing + slip, cost)
      }
    }
  }
}

// Plays a real rally until its record is at least this wide. Each seed has its own wind.
pub fn record_of(distance: Int, seed: Int = 1) -> Record {
  var game = Rally(seed), record = Record.new()
  game.play_until(Bot(meter), now => {
    record.consider(now.returns)
    record.distance >= distance
  })

  record
}

// Whether a player who takes half a second to react then reaches the ball. Until they react, they
// keep making the `held` move.
pub fn can_get_to(start: Rally, held: Move? = none) -> Bool {
  var game = start
  goal = coach.stand(game) else return false
  game.steer_until(
    now => if now.shot.flight.age <= 25 { held } else { step_toward(goal, now) },
    now => now.notes.was_in_reach() or now.is_over(),
  )

  game.notes.was_in_reach()
}

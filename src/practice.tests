import ./bot
import ./coach
import ./court { cm }
import ./driver { Driven }
import ./rally { Rally }
import ./stroke { Stroke }

test "the list goes up to the first distance that's wider than the record, or 80 m" {
  (record_cm, last) = each(
    (0, 10),
    (990, 10),
    (1000, 15),
    (3920, 40),
    (7490, 75),
    (7500, 80),
    (8000, 80),
    (13_300, 80),
  )

  practices = List.filled_by(last / 5 - 1, at => Mode.practice(10 + 5 * at))
  expect modes(record_cm * cm) == [Mode.real] + practices
}

// Has the player hit the feed with this stroke, at the advised moment, without moving. Returns
// whether the partner then hits it back to where the player can get to it.
fn keeps_it_going(start: Rally, stroke: Stroke) -> Bool {
  var game = copy start
  preview = coach.preview(game, stroke) else return false
  if preview.stand is none or preview.approach is none { return false }
  game.hit_with(stroke, preview.timing)
  game.finish_shot()
  not game.is_over() and bot.can_get_to(game)
}

// The feed doesn't depend on the seed, so these are all the feeds that there are.
test "at every distance the feed lands, the player gets to it, and a stroke keeps it going" {
  :practice(distance) = each(modes(80 * meter)[1..]) else panic("only the first is real")
  start = Rally(1, stand(distance))
  expect start.gap() == distance * meter and start.player_feet == start.partner_feet
  expect start.wind == 0 and start.shot == Rally(2, stand(distance)).shot

  var unplayed = copy start
  unplayed.let_it_drop()
  expect unplayed.shot.flight.is_good() and unplayed.returns.is_empty()
  expect bot.can_get_to(start)
  expect bot.can_get_to(start, :step_back) and bot.can_get_to(start, :step_in)

  var good = List<Stroke>()
  for lift in 1..=9 {
    for spin in -3..=8 {
      if keeps_it_going(start, Stroke { lift, spin }) { good.push(Stroke { lift, spin }) }
    }
  }

  expect not good.is_empty()

  // The seed does decide the wind for the partner's reply, and these give -2 to 2 in turn.
  for seed in [2, 4, 23, 1, 8] { expect keeps_it_going(Rally(seed, stand(distance)), good[0]) }
}

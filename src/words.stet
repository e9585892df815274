// What the game says about distances, shots and the end of a rally.
import ./coach { Preview, Verdict }
import ./court { cm, meter }
import ./flight { Ending }
import ./rally { Rally }

// Rounds down, so that a record never reads as more than was played.
pub fn meters(length: Int) -> Text {
  require length >= 0

  "{length / meter}.{length % meter / (10 * cm)} m"
}

pub fn spin(amount: Int) -> Text {
  if amount > 0 {
    "topspin {amount}"
  } else if amount < 0 {
    "backspin {-amount}"
  } else {
    "no spin"
  }
}

table fault(ending: Ending) -> Str {
  :crashed(:net)        => "hits the net"
  :crashed(:table_edge) => "hits the table's edge"
  :crashed(:rafter)     => "hits a rafter"
  :crashed(:wall)       => "hits the wall above the door"
  :crashed(:roof)       => "hits the roof"
  :crashed(:ground)     => "misses the table"
  :own_half             => "falls short of the net"
  :second_bounce        => "bounces twice"
}

pub table verdict(judged: Verdict) -> Str {
  :very_late  => "Very late"
  :late       => "A little late"
  :sweet      => "Sweet"
  :early      => "A little early"
  :very_early => "Very early"
}

// What the chosen shot would do to a partner who stands here.
pub fn outlook(preview: Preview, partner_feet: Int) -> Text {
  stand = preview.stand else {
    cause = preview.flight.ending else panic("a preview is a whole flight")
    return "This shot {fault(cause)}."
  }

  change = stand - partner_feet
  effect = if change.abs() < 10 * cm {
    "keeps your partner in place"
  } else if change > 0 {
    "draws your partner {meters(change)} back"
  } else {
    "brings your partner {meters(-change)} in"
  }

  warning = if preview.hazard is some(obstacle) { " Mind the {obstacle.name}!" } else { "" }
  "This shot {effect}.{warning}"
}

// Why the rally ended, or none if it hasn't.
pub fn ending(game: Rally) -> Text? {
  flight = game.shot.flight
  cause = try flight.ending
  if game.notes.miss == :swung_too_early {
    return "Too early! Wait for the solid bar before you swing."
  }

  if flight.is_good() and cause is :crashed(:ground) { return unreturned(game) }
  if flight.hitter is :partner { return "Your partner's shot {fault(cause)}." }
  if coach.verdict(game) is some(judged) and judged is not :sweet {
    return "{verdict(judged)}, and your shot {fault(cause)}."
  }

  "Your shot {fault(cause)}."
}

fn unreturned(game: Rally) -> Text {
  match game.shot.flight.hitter.other() {
    :partner if game.notes.is_deep => "Too deep! Your partner couldn't get back in time."
    :partner => "Too short! Your partner couldn't get there in time."
    :player if game.notes.was_in_reach() => "You missed. Swing as the marker crosses the solid bar."
    :player if game.notes.is_deep => "It went over you. Get back to the ▲ next time."
    :player => "It dropped in front of you. Get in to the ▲ next time."
  }
}

// The widest exchange so far, with the returns that led to it.
import ./flight { Flight }
import ./stroke { Stroke }

// One hit of the ball, and how far from the net each friend stood at that moment.
pub data Shot { flight: Flight, stroke: Stroke, player_feet: Int, partner_feet: Int }

pub fn Shot.gap(self) -> Int { @player_feet + @partner_feet }

// Whether these end with a good return by each friend, both made from at least this far apart.
pub spec fn both_returned_from(shots: [Shot], distance: Int) -> Bool {
  shots.size >= 2
    and shots[shots.size - 2].flight.hitter != shots[shots.size - 1].flight.hitter
    and is_return_from(shots[shots.size - 2], distance)
    and is_return_from(shots[shots.size - 1], distance)
}

spec fn is_return_from(shot: Shot, distance: Int) -> Bool {
  shot.flight.bounces.size == 1
    and shot.flight.bounces[0] != shot.flight.hitter
    and shot.player_feet + shot.partner_feet >= distance
}

// `shots` is the record's rally, from its first return to the widest exchange.
pub type Record { pub readonly distance: Int = 0, pub readonly shots: List<Shot> = [] }
  claim if @shots.is_empty() { @distance == 0 } else { both_returned_from(@shots, @distance) }

pub fn Record.new() -> Record { Record {} }

// The record that this rally set with its last return. Returns none if that didn't set one.
pub fn Record.of_rally(take shots: List<Shot>) -> Record? {
  claim if result is some(record) { record.shots == shots }

  distance = try last_exchange(shots)
  for count in 0..shots.size {
    if last_exchange(shots[..count]) is some(earlier) and earlier >= distance { return none }
  }

  Record { distance, shots }
}

// Takes the exchange at the end of this rally as the record, if it's wider. A tie isn't.
pub fn Record.consider(edit self, rally: [Shot]) {
  claim @distance >= old @distance
  claim not both_returned_from(rally, @distance + 1)
  claim @shots == if @distance > old @distance { rally } else { old @shots }

  distance = last_exchange(rally) else return
  if distance > @distance { self = Record { distance, shots: rally } }
}

// The width of the exchange that these shots end with, if they end with one.
pub fn last_exchange(rally: [Shot]) -> Int? {
  [.., first, second] = rally else return none
  if first.flight.hitter == second.flight.hitter { return none }
  if not (first.flight.is_good() and second.flight.is_good()) { return none }
  min(first.gap(), second.gap())
}

import ./ball { Air }
import ./court { Point, Side, cm, meter }

// A finished shot with the friends this many meters apart. It lands this far past the net.
fn shot(hitter: Side, gap: Int, depth: Int = 80 * cm) -> Shot {
  stroke = Stroke { lift: 2, spin: 0 }
  from = Point { x: hitter.outward(2 * meter), y: meter }
  flight = Flight(hitter, stroke.launch(hitter, from, depth), Air(0)).played_out()
  Shot { flight, stroke, player_feet: 2 * meter, partner_feet: (gap - 2) * meter }
}

fn record_after(rally: [Shot]) -> Record {
  var record = Record.new()
  for count in 0..=rally.size { record.consider(rally[..count]) }
  record
}

test "one return sets no record, however wide" {
  expect record_after([shot(:player, 30)]).distance == 0
}

test "an exchange is as wide as its narrower return" {
  expect record_after([shot(:player, 6), shot(:partner, 9)]).distance == 6 * meter
  expect record_after([shot(:partner, 9), shot(:player, 7)]).distance == 7 * meter
}

test "a miss completes no exchange, and nor do two shots by one friend" {
  expect record_after([shot(:player, 6), shot(:partner, 9, 2 * meter)]).distance == 0
  expect record_after([shot(:player, 6), shot(:player, 6)]).distance == 0
}

test "the record keeps the shots that led to it, and none after" {
  rally = [shot(:player, 5), shot(:partner, 8), shot(:player, 9), shot(:partner, 6)]
  record = record_after(rally)
  expect record.distance == 8 * meter and record.shots == rally[..3]
}

test "a tie leaves the earlier record" {
  first = [shot(:player, 6), shot(:partner, 6)]
  var record = record_after(first)
  record.consider([shot(:partner, 7), shot(:player, 6)])
  expect record.shots == first
}

test "a rally is a record only if it ends with its widest exchange" {
  rally = [shot(:player, 5), shot(:partner, 8), shot(:player, 9), shot(:partner, each(6, 8))]
  expect Record.of_rally(rally[..3]) == record_after(rally)
  expect Record.of_rally(rally) is none and Record.of_rally(rally[..each(0, 1)]) is none
}

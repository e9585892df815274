import ./bot { Bot }
import ./court { Point, cm, meter }
import ./driver { Driven }
import ./rally { Move, Rally }
import ./samples { before_the_draft, first_saved }

// The stray moves have the player meet the ball in odd places, and miss it in the end.
test "every record that's played comes back with exactly its shots" (
  seed: u8,
  strays: List<(u8, Move)>,
) {
  var game = Rally(seed), player = Bot(150 * cm, 1.5, seed), record = Record.new()
  for (pause, move) in strays.first_items(20) + [(255, Move.swing)] {
    game.make_move(move)
    for _ in 0..Int(pause) * 2 {
      before = record.distance
      game.play_tick(edit player)
      record.consider(game.returns)
      if record.distance > before { expect decode(encode(record)) == record }
    }
  }
}

test "a record from far out in the wind comes back with exactly its arcs" {
  record = bot.record_of(60 * meter)
  loaded = decode(encode(record)) else panic("it wasn't read")
  expect loaded == record and record.shots.any(shot => shot.flight.air.wind != 0)
  expect loaded.shots.map(shot => shot.flight.arc()) == record.shots.map(shot => shot.flight.arc())
}

// If this fails, a change to the physics or the format has cost every player their record.
test "a record that the first release saved still opens, with the same arcs" {
  record = decode(first_saved()) else panic("it wasn't read")
  expect record.distance == 480 * cm
  expect record.shots.map(shot => shot.flight.ball.at)
    == [Point { x: 2_935_449, y: 1_129_291 }, Point { x: -2_563_577, y: 1_338_370 }]
}

// The numbers are from the release that saved it.
test "a windy record from before the draft still opens, with the arcs that were played" {
  record = decode(before_the_draft()) else panic("it wasn't read")
  points = record.shots.flat_map(shot => shot.flight.arc())
  expect record.distance == 22_232_857 and points.size == 2158
  expect points.sum(point => point.x.abs()) == 8_210_075_037
  expect points.sum(point => point.y) == 4_109_993_720
  expect points.last() == Point { x: -11_660_112, y: 1_088_797 }
  expect decode(encode(record)) == record
}

test "a file that's cut short, added to or changed in any bit is refused" {
  good = first_saved()
  expect decode(good) is not none and decode(good + [0]) is none and decode("hello") is none
  for at in 0..good.size {
    expect decode(good[..at]) is none
    for bit in 0..8 {
      var damaged = copy good
      damaged[at] ^= u8(1 << bit)
      expect decode(damaged) is none
    }
  }
}

type Forgery =
  | no_shots
  | one_shot
  | partner_first
  | exchange_left_out
  | out_of_reach
  | in_the_table
  | player_too_fast
  | partner_too_fast
  | other_stroke
  | off_the_table
  | before_the_bounce
  | past_the_end
  | partly_before_the_draft

test "a rally that breaks a rule is refused, even with the right checksum" {
  var shots = bot.record_of(10 * meter).shots.map(to_saved)
  if shots.size % 2 == 1 { _ = shots.pop() }
  last = shots.size - 1
  expect decode(sealed(shots)) is not none and decode(sealed(shots[..last])) is not none
  match each(Forgery.all) {
    :no_shots => shots.clear()
    :one_shot => shots.truncate(1)
    :partner_first => { _ = shots.remove(0) }
    :exchange_left_out => shots.remove_range(1, 3)
    :out_of_reach => shots[last].partner_feet -= 81 * cm
    :in_the_table => shots[1].player_feet = 169 * cm
    :player_too_fast => shots[last].player_feet += 20 * meter
    :partner_too_fast => {
      _ = shots.pop()
      shots[last - 1].partner_feet += 5 * meter
    }
    :other_stroke => shots[last].stroke.lift = shots[last].stroke.lift % 9 + 1
    :off_the_table => shots[last].launch.speed_x *= 2
    :before_the_bounce => shots[last].ticks = 5
    :past_the_end => shots[last].ticks = 1000
    :partly_before_the_draft => shots[0].has_draft = false
  }

  expect decode(sealed(shots)) is none
}

test "no number in a file makes reading it panic or hang" (number: Int) {
  var shots = (decode(first_saved()) else panic("it wasn't read")).shots.map(to_saved)
  edit shot = shots[each(0, 1)]
  match each(0..7) {
    0 => shot.launch.at.x = number
    1 => shot.launch.at.y = number
    2 => shot.launch.speed_x = number
    3 => shot.launch.speed_y = number
    4 => shot.ticks = number
    5 => shot.player_feet = number
    else => shot.partner_feet = number
  }

  if decode(sealed(shots)) is some(record) { expect record.shots.map(to_saved) == shots }
}

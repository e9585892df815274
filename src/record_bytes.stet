// A record as its file holds it: how each shot was hit, and then a checksum. Reading it flies each
// shot again, and refuses a rally that couldn't have been played.
import bytes { Bytes }
import crc
import ./athlete
import ./ball { Air, Ball, Wind }
import ./court { Side }
import ./flight { Flight }
import ./partner
import ./rally
import ./record { Record, Shot }
import ./stroke { Stroke }

data SavedShot {
  hitter: Side,
  launch: Ball,
  wind: Wind,
  ticks: Int,
  stroke: Stroke,
  player_feet: Int,
  partner_feet: Int,
  has_draft: Bool = false,  // A file from before the hall had a draft doesn't have this.
}

data SavedRecord { shots: List<SavedShot> }
SavedRecord is Bytes { is_saved = true }

const checksum_size = 4

pub fn encode(record: Record) -> List<u8> { sealed(record.shots.map(to_saved)) }

fn to_saved(shot: Shot) -> SavedShot {
  SavedShot {
    hitter: shot.flight.hitter,
    launch: shot.flight.launch,
    wind: shot.flight.air.wind,
    ticks: shot.flight.age,
    stroke: shot.stroke,
    player_feet: shot.player_feet,
    partner_feet: shot.partner_feet,
    has_draft: shot.flight.air.has_draft,
  }
}

fn sealed(take shots: List<SavedShot>) -> List<u8> {
  var contents = bytes.encode(SavedRecord { shots })
  contents.put_le32(crc.crc32(0, contents))
  contents
}

// Returns none unless this is a whole record that keeps the rules.
pub fn decode(contents: [u8]) -> Record? {
  body = contents[..try Size.of(contents.size - checksum_size)]
  if contents.le32(body.size) != crc.crc32(0, body) { return none }
  saved_record = try bytes.try_decode<SavedRecord>(body)
  var shots = List<Shot>()
  for saved in saved_record.shots {
    shot = try flown_again(saved)
    is_in_turn = if shots.last() is some(before) {
      can_follow(before, shot)
    } else {
      can_open(shot)
    }

    if not is_in_turn { return none }
    shots.push(shot)
  }

  Record.of_rally(shots)
}

// Returns none unless it's a good return, hit from within reach with the stroke that it names.
fn flown_again(saved: SavedShot) -> Shot? {
  (hitter, launch) = (saved.hitter, saved.launch)

  // No shot lands from anywhere near 2 km out, and below that nothing can overflow.
  lengths = [launch.at.x, launch.speed_x, saved.player_feet, saved.partner_feet]
  if lengths.any(length => i32.of(length) is none) { return none }
  if min(saved.player_feet, saved.partner_feet) < athlete.nearest_stand { return none }
  feet = if hitter is :player { saved.player_feet } else { saved.partner_feet }
  if not athlete.can_reach(hitter, feet, launch.at) { return none }

  // The stroke decides all but the pace, and so how soon the ball comes down.
  if launch != (Ball { ..saved.stroke.launch(hitter, launch.at, 0), speed_x: launch.speed_x }) {
    return none
  }

  var flight = Flight(hitter, launch, Air { wind: saved.wind, has_draft: saved.has_draft })
  while flight.age < saved.ticks and flight.ending is none { flight.advance() }
  if flight.age != saved.ticks or not flight.is_good() { return none }
  Shot {
    flight,
    stroke: saved.stroke,
    player_feet: saved.player_feet,
    partner_feet: saved.partner_feet,
  }
}

// A real rally's first return is the player's, to a partner who is still beside the table.
fn can_open(shot: Shot) -> Bool {
  shot.flight.hitter is :player and shot.partner_feet == rally.starting_stand
}

// The other friend hit the same ball where it was, in the same hall, and neither ran too fast in
// between.
fn can_follow(before: Shot, shot: Shot) -> Bool {
  ticks = before.flight.age
  before.flight.is_playable()
    and shot.flight.hitter != before.flight.hitter
    and shot.flight.launch.at == before.flight.ball.at
    and shot.flight.air.has_draft == before.flight.air.has_draft
    and (shot.player_feet - before.player_feet).abs() <= rally.player_speed * ticks
    and (shot.partner_feet - before.partner_feet).abs() <= partner.speed * ticks
}

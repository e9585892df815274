// Shows the widest exchange, on top of the arcs that led to it.
import extra/term_ui as ui
import extra/tui { Color }
import ./action
import ./camera { Camera, Lens }
import ./court { Side }
import ./dashboard { line, muted, strong }
import ./picture { Picture }
import ./record { Record, Shot }
import ./scenery
import ./words

// An arc fades from its hitter's tint to this, which barely shows against the hall and the sky.
const dusk = [66, 62, 78]
const returns_to_fade = 12

table tint(side: Side) -> [Int; 3] {
  :player  => [70, 140, 144]
  :partner => [156, 96, 136]
}

// The color of a dotted arc that has this many newer dotted ones in front of it.
fn faded(side: Side, age: Size) -> Color {
  share = min(age, returns_to_fade)
  mixed = List.filled_by(3, at => {
    u8((tint(side)[at] * (returns_to_fade - share) + dusk[at] * share) / returns_to_fade)
  })

  :rgb(mixed[0], mixed[1], mixed[2])
}

// `shown` is the position of the last shot to draw.
pub fn show(record: Record, shown: Size) {
  if record.shots.is_empty() { return show_no_record() }
  line([muted("Widest exchange: "), strong(words.meters(record.distance), action.ball_color)])
  ui.canvas((edit frame) => {
    var picture = Picture(frame.columns, frame.rows)
    lens = Lens { camera: camera_for(record.shots), columns: frame.columns, rows: frame.rows }
    scenery.draw(edit picture, lens)
    draw_shots(edit picture, lens, record.shots[..shown + 1])
    picture.paint(edit frame)
  })

  shot = record.shots[shown]
  hitter = shot.flight.hitter
  line([
    muted("Return {shown + 1} of {record.shots.size}: "),
    strong(if hitter is :player { "you" } else { "partner" }, action.shirt(hitter)),
    strong(
      ", {words.meters(shot.gap())} apart, lift {shot.stroke.lift}, {words.spin(shot.stroke.spin)}"
    ),
  ])
  line([muted("←→ step   ↑↓ jump ten   R back   T practice   Q quit")])
}

fn show_no_record() {
  ui.spacer()
  line([strong("No record yet")])
  line([muted("A distance counts once you have both returned from it.")])
  ui.spacer()
  line([muted("R back   T practice   Q quit")])
}

// One view holds the whole rally, so that it stays still while the shots are stepped through.
fn camera_for(shots: [Shot]) -> Camera {
  var player_feet = 0, partner_feet = 0
  for shot in shots {
    player_feet = max(player_feet, shot.player_feet)
    partner_feet = max(partner_feet, shot.partner_feet)
  }

  Camera.around(player_feet, partner_feet)
}

// The last two shots are drawn in full, and those before them are dotted, and fainter with age.
fn draw_shots(edit picture: Picture, lens: Lens, shots: [Shot]) {
  for at, shot in shots {
    (hitter, arc) = (shot.flight.hitter, shot.flight.arc())
    if at < shots.size - 2 {
      action.draw_dotted_arc(edit picture, lens, arc, faded(hitter, shots.size - 3 - at))
    } else {
      action.draw_arc(edit picture, lens, arc, action.shirt(hitter))
    }

    picture.write(
      lens.column(shot.flight.launch.at.x),
      lens.ground_row(),
      "•",
      action.shirt(hitter),
    )
  }

  last = shots[shots.size - 1]
  for (side, feet) in [(Side.player, last.player_feet), (Side.partner, last.partner_feet)] {
    pose: action.Pose = if side == last.flight.hitter { :follow_through } else { :ready }
    action.draw_friend(edit picture, lens, side, feet, pose)
  }
}

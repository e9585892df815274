// Draws what moves: the two friends, the ball and its arcs.
import extra/tui { Color }
import ./camera { Lens }
import ./coach { Preview }
import ./court { Point, Side, cm }
import ./picture { Picture }
import ./rally { Rally }
import ./stroke { half_bar }

pub const ball_color: Color = :rgb(255, 170, 40)
pub const bad_color: Color = :rgb(255, 96, 96)
pub const good_color: Color = :rgb(110, 220, 120)
const guide_color: Color = :rgb(120, 170, 150)
const trail_color: Color = :rgb(200, 140, 70)
const skin: Color = :rgb(232, 184, 146)
const hair: Color = :rgb(130, 88, 56)
const trousers: Color = :rgb(176, 184, 204)
const bat_color: Color = :rgb(235, 50, 60)

const trail_ticks = 12

pub table shirt(side: Side) -> Color {
  :player  => :rgb(80, 220, 220)
  :partner => :rgb(240, 130, 200)
}

pub type Pose = ready | backswing | follow_through

pub fn draw_friend(edit picture: Picture, lens: Lens, side: Side, feet: Int, pose: Pose) {
  middle = lens.column(side.outward(feet))

  stride = if feet / (20 * cm) % 2 == 0 { 15 } else { 0 }
  (bat_ahead, bat_height) = match pose {
    :ready => (40, 100)
    :backswing => (-35, 85)
    :follow_through => (40, 150)
  }

  // Each part's back, front, bottom and top, in centimeters ahead of the feet and above the ground.
  // One part ends just where the next begins, or a tall screen would show a gap between them.
  parts = [
    (-15, -15, 0, 75, trousers),
    (stride, stride, 0, 75, trousers),
    (-15, stride, 60, 80, trousers),
    (-15, 10, 80, 145, shirt(side)),
    (-5, 10, 145, 170, skin),
    (-5, 10, 166, 175, hair),
    (min(bat_ahead, 15), max(bat_ahead, -15), bat_height, bat_height, skin),
    (bat_ahead, bat_ahead, bat_height - 5, bat_height + 10, bat_color),
  ]

  for (back, front, bottom, top, color) in parts {
    a = middle - side.outward(lens.figure_columns(back * cm))
    b = middle - side.outward(lens.figure_columns(front * cm))
    picture.fill(min(a, b), max(a, b), lens.half_row(top * cm), lens.half_row(bottom * cm), color)
  }
}

// Draws a line of dots through these points.
pub fn draw_arc(edit picture: Picture, lens: Lens, points: [Point], color: Color) {
  for at in 1..points.size {
    (x, y) = (lens.dot_x(points[at - 1].x), lens.dot_y(points[at - 1].y))
    (across, down) = (lens.dot_x(points[at].x) - x, lens.dot_y(points[at].y) - y)
    steps = max(max(across.abs(), down.abs()), 1)
    for step in 0..=steps {
      picture.dot(x + across * step / steps, y + down * step / steps, color)
    }
  }
}

pub fn draw_dotted_arc(edit picture: Picture, lens: Lens, points: [Point], color: Color) {
  for at in 0..points.size by 4 {
    picture.dot(lens.dot_x(points[at].x), lens.dot_y(points[at].y), color)
  }
}

pub fn draw_mark(edit picture: Picture, lens: Lens, at: Point, mark: Str, color: Color) {
  picture.write(lens.column(at.x), lens.row(at.y), mark, color)
}

fn pose_of(game: Rally, side: Side) -> Pose {
  flight = game.shot.flight
  if game.is_over() or (game.is_feed and flight.age == 0) { return :ready }
  if flight.hitter == side and flight.age < 12 { return :follow_through }
  if side is :player and game.swing_age is some(age) {
    return if age < half_bar { :backswing } else { :follow_through }
  }

  is_about_to_hit = side is :partner
    and flight.hitter is :player
    and flight.is_playable()
    and flight.ball.speed_y < 0
  if is_about_to_hit { :backswing } else { :ready }
}

// Once the rally is over, this shows the whole of its last flight, and where that ended.
pub fn draw(edit picture: Picture, lens: Lens, game: Rally, preview: Preview?) {
  if preview is some(shown) { draw_guide(edit picture, lens, game, shown) }
  for side in Side.all {
    draw_friend(edit picture, lens, side, game.feet(side), pose_of(game, side))
  }

  flight = game.shot.flight
  if game.is_over() {
    draw_arc(edit picture, lens, flight.arc(), trail_color)
    draw_mark(edit picture, lens, flight.ball.at, "✕", bad_color)
  } else {
    draw_arc(edit picture, lens, flight.arc().last_items(trail_ticks), trail_color)
    color = if preview is some(shown) and shown.is_time_to_swing() {
      good_color
    } else {
      ball_color
    }

    draw_mark(edit picture, lens, flight.ball.at, "●", color)
  }

  if game.notes.was_stretched and flight.age < 60 {
    draw_mark(
      edit picture,
      lens,
      Point { x: game.partner_feet, y: 205 * cm },
      "Oof!",
      shirt(:partner),
    )
  }
}

// Dots the chosen shot's arc, and marks on the ground where each friend would need to stand.
fn draw_guide(edit picture: Picture, lens: Lens, game: Rally, preview: Preview) {
  color = if preview.stand is none { bad_color } else { guide_color }
  draw_dotted_arc(edit picture, lens, preview.flight.arc(), color)
  if coach.stand(game) is some(stand) {
    picture.write(lens.column(-stand), lens.ground_row(), "▲", shirt(:player))
  }

  if preview.stand is some(stand) {
    picture.write(lens.column(stand), lens.ground_row(), "△", shirt(:partner))
  } else {
    draw_mark(edit picture, lens, preview.flight.ball.at, "!", bad_color)
  }
}

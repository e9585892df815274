import ./camera { Camera }
import ./court { meter }
import ./frames

// Whether each half row is filled, in a column of a picture that has no backdrop.
fn solid_halves(frame: tui.Frame, column: Int) -> List<Bool> {
  frames.column_of(frame, column).flat_map(((letter, style)) => {
    halves: List<Bool> = [letter is '█' | '▀', letter is '█' | '▄' or style.background != :usual]
    halves
  })
}

test "a friend is in one piece from the hair to the hips, at every size" {
  (side, columns, feet) = (each(Side.all), each(64, 120, 300), each(2, 40) * meter)
  for rows in 12..=100 {
    lens = Lens { camera: Camera.around(feet, feet), columns, rows }
    var picture = Picture(columns, rows), frame = tui.Frame.new((columns, rows))
    draw_friend(edit picture, lens, side, feet, :ready)
    picture.paint(edit frame)
    halves = solid_halves(frame, lens.column(side.outward(feet)))
    expect halves[lens.half_row(175 * cm)..lens.half_row(60 * cm) + 1].all(is_solid => is_solid)
  }
}

import ./camera { Camera }
import ./court { Point }
import ./frames

fn drawn(feet: Int, columns: Size, rows: Size) -> tui.Frame {
  var picture = Picture(columns, rows), frame = tui.Frame.new((columns, rows))
  draw(edit picture, Lens { camera: Camera.around(feet, feet), columns, rows })
  picture.paint(edit frame)
  frame
}

fn shown(feet: Int, columns: Size, rows: Size) -> Text { drawn(feet, columns, rows).text() }

test "the parking lot comes into view as the friends move apart" {
  (near, far) = (shown(2 * meter, 80, 19), shown(30 * meter, 80, 19))
  expect near.contains("╵2m") and not near.contains("/")
  expect far.contains("╵30m") and far.contains("/")
}

test "the net and the ruler are drawn at any size and distance" {
  text = shown(each(2, 12, 300) * meter, each(64, 80, 301), each(12, 19, 90))
  expect text.contains("╵0m") and (text.contains("▀") or text.contains("▄"))
}

test "the rafters and the walls are drawn where they stop the ball, and nowhere else" {
  // A column is 10 cm wide here, and a row is 10 cm tall.
  lens = Lens { camera: Camera { left: -15 * meter, right: 15 * meter }, columns: 300, rows: 58 }
  var picture = Picture(300, 58), frame = tui.Frame.new((300, 58))
  draw(edit picture, lens)
  picture.paint(edit frame)
  for row, line in frame.text().lines()[..44] {
    for column in 0..300 {
      (x, y) = ((column - 150) * 10 * cm, (55 - row) * 10 * cm)
      is_solid = [x, x + 10 * cm - 1].any(edge => {
        court.obstacle_on(Point { x: edge, y }, Point { x: edge, y: y + 10 * cm - 1 }) is not none
      })

      expect is_solid == (line.char_list().get(column) is some('█' | '▀' | '▄'))
    }
  }
}

test "a label on the ruler is shown whole or not at all" {
  columns = each(64, 80, 120)
  for feet in 2 * meter..70 * meter by 37 * cm {
    ruler = shown(feet, columns, 13).lines()[12]
    expect ruler.words().all(label => label.starts_with("╵") and label.ends_with("m"))
  }
}

test "a label that just fits is shown" {
  // A column is 50 cm wide, so the mark for 30 m is at column 60.
  columns = each(63, 64)
  camera = Camera { left: 0, right: columns * 50 * cm }
  var picture = Picture(columns, 3), frame = tui.Frame.new((columns, 3))
  draw_ruler(edit picture, Lens { camera, columns, rows: 3 })
  picture.paint(edit frame)
  expect frame.text().trim_end().ends_with(if columns == 64 { "╵30m" } else { "╵25m" })
}

test "the sky shows through each doorway, from the lintel to the floor" {
  (columns, rows) = each((64, 13), (80, 19), (120, 31))
  feet = each(10, 15, 25) * meter
  lens = Lens { camera: Camera.around(feet, feet), columns, rows }
  var sky = Picture(columns, rows), outdoors = tui.Frame.new((columns, rows))
  draw_sky(edit sky, lens)
  draw_lawn(edit sky, lens)
  draw_parking_lot(edit sky, lens)
  sky.paint(edit outdoors)

  (top, bottom) = (lens.row(court.door_top) + 1, lens.ground_row())
  for door in [court.back_door, court.front_door].map(x => lens.column(x)) {
    doorway = frames.column_of(drawn(feet, columns, rows), door)
    expect doorway[top..bottom] == frames.column_of(outdoors, door)[top..bottom]
    expect doorway[top - 2].0 == '█'
  }
}

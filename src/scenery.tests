import ./camera { Camera }

fn shown(feet: Int, columns: Size, rows: Size) -> Text {
  var picture = Picture(columns, rows), frame = tui.Frame.new((columns, rows))
  draw(edit picture, Lens { camera: Camera.around(feet, feet), columns, rows })
  picture.paint(edit frame)
  frame.text()
}

test "the parking lot comes into view as the friends move apart" {
  (near, far) = (shown(2 * meter, 80, 19), shown(30 * meter, 80, 19))
  expect near.contains("╵2m") and not near.contains("/")
  expect far.contains("╵30m") and far.contains("/")
}

test "the net and the ruler are drawn at any size and distance" {
  text = shown(each(2, 12, 300) * meter, each(64, 80, 301), each(12, 19, 90))
  expect text.contains("╵0m") and (text.contains("▀") or text.contains("▄"))
}

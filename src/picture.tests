fn shown(picture: Picture) -> Text {
  var frame = tui.Frame.new((picture.columns, picture.rows))
  picture.paint(edit frame)
  frame.text().trim_end()
}

test "solid pixels are half a cell tall" {
  var picture = Picture(3, 1)
  picture.fill(0, 1, 0, 0, :red)
  picture.fill(1, 2, 1, 1, :red)
  expect shown(picture) == "▀█▄"
}

test "letters cover pixels, which cover dots" {
  var picture = Picture(3, 1)
  for x in 0..6 { picture.dot(x, 3 * (x % 2), :red) }
  picture.fill(1, 2, 0, 1, :red)
  picture.write(2, 0, "o", :red)
  expect shown(picture) == "⢁█o"
}

test "what's outside the picture is left out" {
  var picture = Picture(2, 1)
  picture.wash(-9, 9, -9, 9, :red)
  picture.fill(-9, 0, -9, 9, :red)
  picture.dot(2, -1, :red)
  picture.dot(4, 0, :red)
  picture.write(2, 0, "x", :red)
  expect shown(picture) == "█"
}

test "a dot replaces those of another color in its cell" {
  var picture = Picture(1, 1)
  picture.dot(0, 0, :red)
  picture.dot(1, 3, :blue)
  expect shown(picture) == "⢀"
}

fn obstacle_at(x: Int, y: Int) -> Obstacle? { obstacle_on(Point { x, y }, Point { x, y }) }

test "each rafter is solid right up to its corners, with room on every side" {
  (middle, underside) = each((-950, 270), (-550, 235), (450, 220), (775, 250))
  (x, aside) = each(((middle - 20) * cm, -1), ((middle + 20) * cm, 1))
  (y, beyond) = each((underside * cm, -1), ((underside + 35) * cm, 1))
  expect obstacle_at(x, y) == :rafter
  expect obstacle_at(x + aside, y) is none and obstacle_at(x, y + beyond) is none
}

test "each doorway is 2.85 m tall, with wall from there to the roof" {
  x = each(-1330, -1300, 1100, 1130) * cm
  expect obstacle_on(Point { x, y: 1 }, Point { x, y: 285 * cm - 1 }) is none
  expect obstacle_at(x, each(285, 500) * cm) == :wall
}

test "the net is 15 cm tall" {
  expect obstacle_at(0, each(76, 91) * cm) == :net and obstacle_at(0, 91 * cm + 1) is none
}

test "outdoors begins just past each doorway" {
  expect not is_outdoors(each(-13, 11) * meter)
  expect is_outdoors(each(-13 * meter - 1, 11 * meter + 1))
}

test "the world is mapped onto the screen from left to right, and from the ground up" {
  lens = Lens { camera: Camera { left: -10 * meter, right: 30 * meter }, columns: 80, rows: 30 }
  expect [-10 * meter, -1, 0, 30 * meter - 1].map(x => lens.column(x)) == [0, 19, 20, 79]
  expect [0, 20 * cm, 560 * cm - 1].map(y => lens.row(y)) == [27, 26, 0]
  expect lens.ground_row() == 28
}

test "the camera comes to rest with both friends in view" (player: u32, partner: u32) {
  var camera = Camera.around(2 * meter, 2 * meter)
  for _ in 0..500 { camera.ease_toward(Camera.around(player, partner)) }
  expect camera.left < -Int(player) - meter and camera.right > Int(partner) + meter
}

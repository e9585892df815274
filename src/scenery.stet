// Draws what stands still: the lawn, the hall, the parking lot and the table, on an evening.
import extra/tui { Color }
import ./camera { Lens }
import ./court { Block, cm, meter }
import ./picture { Picture }

const hall_wall: Color = :rgb(48, 44, 46)
const paneling: Color = :rgb(62, 52, 48)
const timber: Color = :rgb(196, 140, 78)
const brick: Color = :rgb(168, 84, 66)
const steel: Color = :rgb(130, 134, 142)
const lamplight: Color = :rgb(255, 226, 150)
const faint: Color = :rgb(150, 150, 160)

const car_colors: [Color; 4] = [
  :rgb(104, 44, 52),
  :rgb(40, 84, 96),
  :rgb(104, 96, 60),
  :rgb(84, 88, 104),
]

pub fn draw(edit picture: Picture, lens: Lens) {
  draw_sky(edit picture, lens)
  draw_lawn(edit picture, lens)
  draw_parking_lot(edit picture, lens)
  draw_hall(edit picture, lens)
  for block in court.blocks { draw_block(edit picture, lens, block) }
  draw_table(edit picture, lens)
  draw_ruler(edit picture, lens)
}

fn draw_sky(edit picture: Picture, lens: Lens) {
  for row in 0..lens.ground_row() {
    glow = row * 100 / lens.ground_row()
    color = Color.rgb(u8(14 + glow * glow / 200), u8(18 + glow / 4), u8(44 + glow / 3))
    picture.wash(0, lens.columns, row, row, color)
  }
}

// Colors the backdrop for a piece of something that stands at x. Its sizes are in centimeters.
fn prop(
  edit picture: Picture,
  lens: Lens,
  x: Int,
  half_width: Int,
  heights: (Int, Int),
  color: Color,
) {
  (middle, reach) = (lens.column(x), lens.figure_columns(half_width * cm))
  picture.wash(
    middle - reach,
    middle + reach,
    lens.row(heights.1 * cm),
    lens.row(heights.0 * cm),
    color,
  )
}

fn draw_lawn(edit picture: Picture, lens: Lens) {
  picture.wash(0, lens.column(0), lens.ground_row(), lens.ground_row(), :rgb(44, 96, 52))
  for x in lens.marks(9 * meter).filter(x => x < court.back_door - 3 * meter) {
    prop(edit picture, lens, x, 0, (0, 200), :rgb(44, 32, 34))
    prop(edit picture, lens, x, 70, (190, 300), :rgb(24, 58, 48))
    prop(edit picture, lens, x, 40, (300, 370), :rgb(24, 58, 48))
  }
}

fn draw_parking_lot(edit picture: Picture, lens: Lens) {
  ground = lens.ground_row()
  picture.wash(lens.column(0), lens.columns, ground, ground, :rgb(62, 64, 70))
  bay = 7 * meter
  for x in lens.marks(bay).filter(x => x > court.front_door) {
    picture.write(lens.column(x), ground, "/", :rgb(220, 220, 200))
    if x / bay % 2 == 1 {
      prop(edit picture, lens, x, 0, (0, 400), :rgb(70, 72, 88))
      picture.write(lens.column(x), lens.row(400 * cm), "✶", lamplight)
    }

    draw_car(edit picture, lens, x + bay / 2, car_colors[x / bay % car_colors.size])
  }
}

fn draw_car(edit picture: Picture, lens: Lens, x: Int, paint: Color) {
  prop(edit picture, lens, x, 50, (90, 130), paint)
  prop(edit picture, lens, x, 30, (100, 100), :rgb(26, 34, 52))
  prop(edit picture, lens, x, 70, (35, 80), paint)
  prop(edit picture, lens, x, 70, (0, 0), :rgb(20, 18, 26))
  for offset in [-lens.figure_columns(50 * cm), lens.figure_columns(50 * cm)] {
    column = lens.column(x) + offset
    picture.write(column, lens.row(70 * cm), "•", :rgb(200, 170, 110))
  }
}

fn draw_hall(edit picture: Picture, lens: Lens) {
  (left, right) = (lens.column(court.back_door), lens.column(court.front_door))
  ground = lens.ground_row()

  // The end columns are the doorways, where the evening shows through.
  picture.wash(left + 1, right - 1, lens.row(court.roof_height), ground, hall_wall)
  picture.wash(left + 1, right - 1, lens.row(90 * cm), ground, paneling)
  picture.wash(left, right, ground, ground, :rgb(134, 92, 50))
  for x in [-1125, -750, -275, 0, 225, 610, 940].map(x => x * cm) {
    (first, last) = (lens.column(x - 40 * cm), lens.column(x + 40 * cm))
    picture.wash(first, last, lens.row(440 * cm), lens.row(360 * cm), :rgb(40, 48, 82))
  }
}

fn draw_block(edit picture: Picture, lens: Lens, block: Block) {
  color: Color = match block.kind {
    :rafter => timber
    :wall | :roof => brick
    :net | :table_edge | :ground => return
  }

  (left, right) = (lens.column(block.left), lens.column(block.right))
  picture.fill(left, right, lens.half_row(block.top), lens.half_row(block.bottom), color)

  // The post that holds a rafter is against the far wall, out of the ball's way.
  if block.kind is :rafter {
    middle = (left + right) / 2
    picture.wash(middle, middle, lens.row(court.roof_height), lens.row(block.top), paneling)
  }
}

fn draw_table(edit picture: Picture, lens: Lens) {
  surface = lens.half_row(court.table_top - 8 * cm)
  for x in [-105 * cm, 105 * cm] {
    picture.fill(lens.column(x), lens.column(x), surface, lens.half_row(0), steel)
  }

  (left, right) = (lens.column(-court.table_end), lens.column(court.table_end))
  picture.fill(left, right, surface, surface, :rgb(50, 140, 235))
  top = min(lens.half_row(court.net_top - 4 * cm), surface - 1)
  picture.fill(lens.column(0), lens.column(0), top, surface - 1, :rgb(240, 240, 240))
}

fn draw_ruler(edit picture: Picture, lens: Lens) {
  row = lens.ground_row() + 1
  picture.wash(0, lens.columns, row, row, :rgb(22, 22, 26))
  for x in lens.marks(lens.ruler_spacing()) {
    (column, label) = (lens.column(x), "╵{x.abs() / meter}m")

    // A label that was cut would read as another number.
    if 0 <= column <= lens.columns - label.char_count() { picture.write(column, row, label, faint) }
  }
}

// Which part of the world is in view, and where that falls on the screen. Heights keep one scale,
// and only the width is squeezed as the friends move apart.
import ./court { cm, meter }

const height_in_view = 560 * cm

// The ground, and the ruler below it.
pub const rows_below_ground = 2

pub data Camera { left: Int, right: Int }

pub fn Camera.around(player_feet: Int, partner_feet: Int) -> Camera {
  margin = 350 * cm + (player_feet + partner_feet) / 20
  Camera { left: -player_feet - margin, right: partner_feet + margin }
}

pub fn Camera.ease_toward(edit self, target: Camera) {
  @left += (target.left - @left) / 20
  @right += (target.right - @right) / 20
}

// A camera's view, fitted to a picture of this size.
pub data Lens { camera: Camera, columns: Int, rows: Int }

pub fn Lens.ground_row(self) -> Int { @rows - rows_below_ground }

pub fn Lens.width(self) -> Int { @camera.right - @camera.left }

pub fn Lens.dot_x(self, x: Int) -> Int { ((x - @camera.left) * @columns * 2).floor_div(@width()) }

pub fn Lens.dot_y(self, y: Int) -> Int {
  @ground_row() * 4 - 1 - (y * @ground_row() * 4).floor_div(height_in_view)
}

pub fn Lens.column(self, x: Int) -> Int { @dot_x(x).floor_div(2) }

pub fn Lens.half_row(self, y: Int) -> Int { @dot_y(y).floor_div(2) }

pub fn Lens.row(self, y: Int) -> Int { @dot_y(y).floor_div(4) }

// How many columns to give this much of a figure or a car. They're squeezed less than the ground
// is, so that they can still be made out from far away.
pub fn Lens.figure_columns(self, length: Int) -> Int {
  unsqueezed = height_in_view / (@ground_row() * 2)
  per_column = (@width() / @columns).clamp(unsqueezed * 3 / 4, unsqueezed * 3 / 2)
  (length + per_column / 2).floor_div(per_column)
}

// The multiples of `spacing` that are in view, with one more at each end.
pub fn Lens.marks(self, spacing: Int) -> List<Int> {
  first = @camera.left.floor_div(spacing)
  List.filled_by(@camera.right.ceil_div(spacing) - first + 1, index => (first + index) * spacing)
}

// The roundest spacing that leaves room for a label at each mark.
pub fn Lens.ruler_spacing(self) -> Int {
  var spacing = meter
  loop {
    for factor in [1, 2, 5] {
      if spacing * factor * @columns >= 8 * @width() { return spacing * factor }
    }

    spacing *= 10
  }
}

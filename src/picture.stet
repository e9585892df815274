// A picture made of terminal cells, in four layers. From the back, they are a backdrop color, fine
// dots (2 by 4 to a cell), solid pixels (1 by 2 to a cell) and letters.
//
// Only the backdrop depends on color, so all that matters to play shows on a terminal without any.
// Whatever falls outside the picture is left out.
import extra/tui { Color }

data Cell {
  backdrop: Color = :usual,
  dots: u8 = 0,
  dot_color: Color = :usual,
  upper: Color? = none,
  lower: Color? = none,
  letter: (Char, Color)? = none,
}

pub type Picture { pub readonly columns: Size, pub readonly rows: Size, cells: List<Cell> }

// The bit of a braille character for each dot, by row and then column.
const dot_bits: [[u8; 2]; 4] = [[0x01, 0x08], [0x02, 0x10], [0x04, 0x20], [0x40, 0x80]]
const blank_braille = 0x2800

pub fn Picture.new(columns: Size, rows: Size) -> Picture {
  Picture { columns, rows, cells: List.filled(columns * rows, Cell {}) }
}

fn Picture.index(self, column: Int, row: Int) -> Int? {
  if 0 <= column < @columns and 0 <= row < @rows { row * @columns + column } else { none }
}

// Colors the backdrop of these cells, including the last column and row.
pub fn Picture.wash(edit self, left: Int, right: Int, top: Int, bottom: Int, color: Color) {
  for row in max(top, 0)..min(bottom + 1, @rows) {
    for column in max(left, 0)..min(right + 1, @columns) {
      @cells[row * @columns + column].backdrop = color
    }
  }
}

// Like `wash`, for solid pixels. `top` and `bottom` count half rows.
pub fn Picture.fill(edit self, left: Int, right: Int, top: Int, bottom: Int, color: Color) {
  for half_row in max(top, 0)..min(bottom + 1, 2 * @rows) {
    for column in max(left, 0)..min(right + 1, @columns) {
      edit cell = @cells[half_row / 2 * @columns + column]
      if half_row % 2 == 0 { cell.upper = color } else { cell.lower = color }
    }
  }
}

// `x` counts half columns, and `y` quarter rows. A cell's dots share one color, so a dot replaces
// any of another color.
pub fn Picture.dot(edit self, x: Int, y: Int, color: Color) {
  edit cell = @cells[@index(x.floor_div(2), y.floor_div(4)) else return]
  if cell.dot_color != color { cell.dots = 0 }
  cell.dots |= dot_bits[y.floor_mod(4)][x.floor_mod(2)]
  cell.dot_color = color
}

pub fn Picture.write(edit self, column: Int, row: Int, text: Str, color: Color) {
  for offset, letter in text.char_list() {
    if @index(column + offset, row) is some(at) { @cells[at].letter = (letter, color) }
  }
}

// Returns the character that shows a cell, its color, and the color behind it.
fn Cell.look(self) -> (Char, Color, Color) {
  if @letter is some((letter, color)) { return (letter, color, @backdrop) }
  match (@upper, @lower) {
    (some(upper), some(lower)) => (if upper == lower { '█' } else { '▀' }, upper, lower)
    (some(upper), none) => ('▀', upper, @backdrop)
    (none, some(lower)) => ('▄', lower, @backdrop)
    (none, none) if @dots == 0 => (' ', :usual, @backdrop)
    (none, none) => {
      braille = Char.of(blank_braille + u32(@dots)) else panic("every braille pattern is a Char")
      (braille, @dot_color, @backdrop)
    }
  }
}

pub fn Picture.paint(self, edit frame: tui.Frame) {
  for at, cell in @cells {
    (letter, color, background) = cell.look()
    frame.put(at % @columns, at / @columns, "{letter}", tui.Style { color, background })
  }
}

// Reads back what a test has drawn, a cell at a time.
import extra/tui { Color }

pub data Mark { column: Int, row: Int, letter: Char, color: Color }

// Every cell that isn't blank. Its rows are counted from `top`.
pub fn marks(frame: tui.Frame, top: Int = 0) -> List<Mark> {
  var found = List<Mark>()
  for row, runs in frame.runs() {
    var column = 0
    for run in runs {
      for letter in run.text.chars {
        if letter != ' ' {
          found.push(Mark { column, row: row - top, letter, color: run.style.color })
        }

        column += 1
      }
    }
  }

  found
}

pub fn Mark.is_dots(self) -> Bool { @letter is '⠁'..='⣿' }

// The letter and the style of each cell in this column, from the top down.
pub fn column_of(frame: tui.Frame, column: Int) -> List<(Char, tui.Style)> {
  frame.runs().map(runs => {
    cells = runs.flat_map(run => run.text.char_list().map(letter => (letter, run.style)))
    cells.get(column) else (' ', tui.Style {})
  })
}

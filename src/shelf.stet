// Fired pots on a shelf, as the screens after dawn and the cabinet show them.
import extra/tui { Frame }
import ./picture { Picture }
import ./pot_art { Stand }
import ./pots { Fired }

const plank = 0x5c4530

// The tally and the season's end have a title, then a shelf across the window, and then their text.
// That takes a blank row, nine lines, a line for a failed save and the line of keys.
const wide_top = 2
const rows_below_wide = 12

// Draws pots side by side on a plank.
pub fn draw(edit frame: Frame, left: Int, top: Int, columns: Size, rows: Size, shown: [Fired]) {
  var canvas = Picture.new(columns, rows)
  pitch = columns / shown.size
  width = min(pitch * 9 / 10, (canvas.height - 2) * 8 / 10)
  height = min(canvas.height - 2, width * 3 / 2)
  floor = (canvas.height + height) / 2
  for x in 0..columns { canvas.solid(x, floor, plank) }
  for slot, pot in shown {
    stand = Stand { left: slot * pitch + (pitch - width) / 2, floor, width, height }
    pot_art.draw_fired(edit canvas, pot, stand)
  }

  canvas.show(edit frame, left, top)
}

pub fn draw_wide(edit frame: Frame, shown: [Fired]) {
  margin = frame.columns % shown.size
  draw(edit frame, margin / 2, wide_top, frame.columns - margin, wide_rows(frame), shown)
}

fn wide_rows(frame: Frame) -> Int { frame.rows - wide_top - rows_below_wide }

pub fn middle_of_wide(frame: Frame) -> Int { wide_top + wide_rows(frame) / 2 }

// Returns the first row of the text.
pub fn below_wide(frame: Frame) -> Int { wide_top + wide_rows(frame) + 1 }

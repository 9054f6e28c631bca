// The cabinet's screen: a shelf for each kind of air, with a place on it for each glaze.
import extra/tui { Frame, Run }
import ./ink { run, strong }
import ./pots { Air, Color, Fired, Glaze }
import ./season { Season }
import ./shelf
import ./standing

// The columns at the left that name each shelf's air.
const label_columns = 7

pub fn draw(edit frame: Frame, so_far: Season) {
  columns = (frame.columns - label_columns) / Glaze.all.size
  rows = (frame.rows - 4) / Air.all.size
  ink.put_centered(edit frame, 0, [strong("Your cabinet: {standing.colors(so_far)}")])
  for tier, air in Air.all {
    frame.put_row(1, 3 + tier * rows + rows / 2 - 1, [run(air.name)])
  }

  for position, glaze in Glaze.all {
    left = label_columns + position * columns
    put_within(edit frame, left, 2, columns, run(glaze.name))
    for tier, air in Air.all {
      color = glaze.color_in(air)
      draw_place(edit frame, left, 3 + tier * rows, columns, rows, color, so_far.pot_in(color))
    }
  }
}

fn draw_place(
  edit frame: Frame,
  left: Int,
  top: Int,
  columns: Size,
  rows: Size,
  color: Color,
  kept: Fired?,
) {
  name = match kept {
    some(pot) => {
      shelf.draw(edit frame, left + 1, top, columns - 2, rows - 1, [pot])
      run("✓ {color.name}", ink.legible(color.rgb))
    }
    none => {
      put_within(edit frame, left, top + rows - 2, columns, run("missing", ink.faint))
      run(color.name, ink.faint)
    }
  }

  put_within(edit frame, left, top + rows - 1, columns, name)
}

// Writes in the middle of these columns.
fn put_within(edit frame: Frame, left: Int, row: Int, columns: Size, label: Run) {
  frame.put_row(left + (columns - ink.width([label])) / 2, row, [label])
}

// What the screen shows, and what each key does.
import extra/term_ui as ui
import extra/tui { Frame, Run }
import ./app { App }
import ./clock
import ./firing { Action, Move }
import ./gauges
import ./ink { run, strong }
import ./keys
import ./kiln
import ./scene

const min_columns = 78
const min_rows = 22

// This runs again after every key or timer, so change the state only inside a handler.
pub fn show(edit app: App) {
  ui.with_size((columns, rows) => {
    if columns < min_columns or rows < min_rows {
      ui.text("The kiln needs a window of {min_columns} by {min_rows}. The night will wait.")
    } else {
      ui.canvas((edit frame) => draw(edit frame, app))
      if ui.every("tick", clock.tick_time) { app.pass_time() }
      work_kiln(edit app)
    }
  })

  if ui.is_pressed(:escape) { ui.quit() }
}

// Caps Lock makes no difference.
fn is_typed(key: Char) -> Bool {
  ui.is_pressed(:char(key)) or ui.is_pressed(:char(key.upper_ascii()))
}

fn work_kiln(edit app: App) {
  if is_typed(' ') or is_typed('p') { app.toggle_pause() }
  for action in Action.all {
    for level in 0..kiln.chamber_count {
      if is_typed(keys.key_for(action, level)) { app.play(Move { action, level }) }
    }
  }
}

fn draw(edit frame: Frame, app: App) {
  ink.clear(edit frame)
  panels_top = frame.rows - gauges.panel_rows - 2
  gauges.draw_header(edit frame, app.fire)
  scene.draw(edit frame, 1, panels_top - 1, app.fire)
  gauges.draw_panels(edit frame, panels_top, app.night, app.fire)
  frame.put_row(1, frame.rows - 2, status(app))
  frame.put_row(1, frame.rows - 1, key_help(app))
}

fn status(app: App) -> List<Run> {
  if app.stage == :paused { return [strong("Paused.")] }
  [run(app.news() else "")]
}

fn key_help(app: App) -> List<Run> {
  match app.stage {
    :firing => ink.key_line([
      ("123", "stoke"),
      ("qwe", "open"),
      ("asd", "close"),
      ("zxc", "ring"),
      ("Space", "pause"),
      ("Esc", "quit"),
    ])
    :paused => ink.key_line([("Space", "carry on"), ("Esc", "quit")])
  }
}

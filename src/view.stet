// What the screen shows, and what each key does.
import extra/term_ui as ui
import extra/tui { Frame, Run }
import ./app { App }
import ./clock
import ./dawn
import ./firing { Action, Move }
import ./gauges
import ./ink { run, strong }
import ./keys
import ./kiln
import ./scene

const min_columns = 78
const min_rows = 22

// This runs again after every key or timer, so change the state only inside a handler.
pub fn show(edit app: App) {
  ui.with_size((columns, rows) => {
    if columns < min_columns or rows < min_rows {
      ui.text("The kiln needs a window of {min_columns} by {min_rows}. The night will wait.")
    } else {
      ui.canvas((edit frame) => draw(edit frame, app))
      if ui.every("tick", clock.tick_time) { app.pass_time() }
      read_keys(edit app)
    }
  })

  if ui.is_pressed(:escape) { ui.quit() }
}

// Caps Lock makes no difference.
fn is_typed(key: Char) -> Bool {
  ui.is_pressed(:char(key)) or ui.is_pressed(:char(key.upper_ascii()))
}

fn read_keys(edit app: App) {
  if ui.is_pressed(:char(' ')) { app.proceed() }
  match app.stage {
    :firing | :paused => {
      if is_typed('p') { app.proceed() }
      work_kiln(edit app)
    }
    :dawn | :unloading(_) | :tally => {
      if ui.is_pressed(:right) or ui.is_pressed(:enter) { app.proceed() }
      if ui.is_pressed(:left) { app.look_back() }
    }
  }
}

fn work_kiln(edit app: App) {
  for action in Action.all {
    for level in 0..kiln.chamber_count {
      if is_typed(keys.key_for(action, level)) { app.play(Move { action, level }) }
    }
  }
}

fn draw(edit frame: Frame, app: App) {
  ink.clear(edit frame)
  match app.stage {
    :firing => draw_kiln(edit frame, app, run(app.news() else ""))
    :paused => draw_kiln(edit frame, app, strong("Paused."))
    :dawn => draw_kiln(edit frame, app, strong("Dawn. The firing is over."))
    :unloading(index) => dawn.draw_pot(edit frame, app.night, app.fire, index)
    :tally => dawn.draw_tally(edit frame, app.night, app.fire)
  }

  frame.put_row(1, frame.rows - 1, key_help(app))
}

fn draw_kiln(edit frame: Frame, app: App, status: Run) {
  panels_top = frame.rows - gauges.panel_rows - 2
  gauges.draw_header(edit frame, app.fire)
  scene.draw(edit frame, 1, panels_top - 1, app.fire)
  gauges.draw_panels(edit frame, panels_top, app.night, app.fire)
  frame.put_row(1, frame.rows - 2, [status])
}

fn key_help(app: App) -> List<Run> {
  stage_keys = match app.stage {
    :firing => ink.key_line([
      ("123", "stoke"),
      ("qwe", "open"),
      ("asd", "close"),
      ("zxc", "ring"),
      ("Space", "pause"),
    ])
    :paused => ink.key_line([("Space", "carry on")])
    :dawn => ink.key_line([("Space", "unload the pots")])
    :unloading(_) => ink.key_line([("Space", "next"), ("←", "back")])
    :tally => ink.key_line([("←", "back")])
  }

  stage_keys + ink.key_line([("Esc", "quit")])
}

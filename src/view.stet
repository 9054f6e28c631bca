// What the screen shows, and when keys and time reach the game.
import extra/term_ui as ui
import extra/tui { Frame, Key, Run }
import ./app { App }
import ./cabinet
import ./clock
import ./controls
import ./dawn
import ./dusk
import ./firing
import ./gauges
import ./glazing
import ./handbook
import ./ink { run, strong }
import ./scene
import ./standing
import ./tally
import ./type_ahead { Wait }

const min_columns = 78
const min_rows = 22

// This runs again after every key or timer, so change the state only inside a handler. `save` tries
// to save the season, and notes how that went.
pub fn show(edit app: App, edit wait: Wait, is_terminal_behind: Bool, save: fn(edit App)) {
  ui.with_size((columns, rows) => {
    has_room = columns >= min_columns and rows >= min_rows
    if has_room {
      ui.canvas((edit frame) => draw(edit frame, app, wait.is_slow))
    } else {
      ask_for_room(app)
    }

    on_key(key => take_keys(edit app, edit wait, [key], has_room, save))
    if app.is_thinking() and ui.every("think", 1ms) {
      held_back = wait.let_her_think(edit app, ui.elapsed())
      take_keys(edit app, edit wait, held_back, has_room, save)
    }

    if has_room and ui.every("tick", clock.tick_time) { keep_time(edit app, is_terminal_behind) }
  })
}

fn take_keys(edit app: App, edit wait: Wait, typed: [Key], has_room: Bool, save: fn(edit App)) {
  for key in typed {
    if app.is_thinking() {
      wait.hold_back(key)
    } else if controls.press(edit app, key, has_room, save) == :quit {
      return ui.quit()
    }
  }
}

// Ctrl-C and its like are left to term_ui.
fn on_key(handle: fn(Key)) {
  ui.intercept_keys(event => {
    :key(key, :plain) = event else return false
    handle(key)
    true
  })
}

// The night waits at the start of each minute, until the terminal has taken it. To wait at every
// tick would make a slow terminal's night longer still, and pots only change by the minute.
fn keep_time(edit app: App, is_terminal_behind: Bool) {
  if is_terminal_behind and app.fire.tick % clock.ticks_per_minute == 0 { return }
  app.pass_time()
}

fn ask_for_room(app: App) {
  if app.overlay is :confirm_quit {
    // If there isn't room for it all, the tags are the first to go.
    ui.styled_text(quit_question(app) + standing.tags(app))
  } else {
    ui.text(
      "The kiln needs a window of {min_columns} by {min_rows}. The night will wait. Esc quits."
    )
    if not standing.tags(app).is_empty() { ui.styled_text(standing.tags(app)) }
  }
}

fn draw(edit frame: Frame, app: App, is_thinking_slowly: Bool) {
  ink.clear(edit frame)
  match app.overlay {
    :handbook(:the_kiln) => {
      handbook.draw(edit frame)
      draw_page_keys(edit frame, app, [
        ("Space", "close the handbook"),
        ("→", "glazing and seasons"),
      ])
    }
    :handbook(:seasons) => {
      handbook.draw_seasons(edit frame)
      draw_page_keys(edit frame, app, [("Space", "close the handbook"), ("←", "the kiln")])
    }
    :glazing(hand) | :thinking(hand, _) => {
      glazing.draw(edit frame, app.night, hand, app.season, is_thinking_slowly)
      draw_page_keys(edit frame, app, glazing.keys(app.night, hand, is_thinking_slowly))
    }
    :cabinet(_) => {
      cabinet.draw(edit frame, app.season else panic("only a season has a cabinet"))
      draw_page_keys(edit frame, app, [("k", "close the cabinet")])
    }
    :confirm_doze | :confirm_quit | none => draw_stage(edit frame, app)
  }
}

// Draws the last line of a page that covers the game.
fn draw_page_keys(edit frame: Frame, app: App, page_keys: [(Str, Str)]) {
  frame.put_row(1, frame.rows - 1, ink.key_line(page_keys))
  ink.put_right(edit frame, frame.columns, frame.rows - 1, standing.tags(app))
}

fn draw_stage(edit frame: Frame, app: App) {
  match app.stage {
    :dusk => dusk.draw(edit frame, app)
    :firing | :paused => draw_kiln(edit frame, app, [run(app.news() else idle_hint(app))])
    :dawn => draw_kiln(edit frame, app, dawn_status(app))
    :unloading(index) =>
      dawn.draw_pot(edit frame, app.night, app.fire, index, app.is_kept(firing.places()[index]))
    :tally => tally.draw(edit frame, app)
    :season_end => standing.draw_end(edit frame, app.season else panic("only a season ends"))
  }

  // Over the kiln, the top line has the tags and is full, so her mark goes in the sky.
  (row, marks) = match app.stage {
    :dusk | :firing | :paused | :dawn => (1, her_mark(app, "firing"))
    :unloading(_) => (0, standing.tags(app) + her_mark(app, "pot"))
    :tally | :season_end => (0, standing.tags(app) + her_mark(app, "tally"))
  }

  ink.put_right(edit frame, frame.columns, row, marks)
  if app.stage is :tally | :season_end {
    ink.put_centered(edit frame, frame.rows - 2, standing.save_failure(app))
  }

  frame.put_row(1, frame.rows - 1, key_help(app, frame.columns))
}

fn dawn_status(app: App) -> List<Run> {
  if app.saving is :failed(_) { return [strong("Dawn. ")] + standing.save_failure(app) }
  [strong("Dawn. The firing is over.")]
}

fn her_mark(app: App, what: Str) -> List<Run> {
  if app.is_watching() { [strong(" The old potter's {what} ")] } else { [] }
}

fn draw_kiln(edit frame: Frame, app: App, status: [Run]) {
  panels_top = frame.rows - gauges.panel_rows - 2
  gauges.draw_header(edit frame, app.fire, standing.tags(app))
  scene.draw(edit frame, 1, panels_top - 1, app.fire)
  gauges.draw_rings(edit frame, 1, app.fire)
  gauges.draw_panels(edit frame, panels_top, app.night, app.fire)
  frame.put_row(1, frame.rows - 2, status)
}

fn idle_hint(app: App) -> Text {
  if app.is_watching() {
    return "The old potter is firing this night, with the wood that you had."
  }

  if app.fire.wood == 0 { "The woodpile is gone. Enter dozes until dawn." } else { "" }
}

fn question(text: Str) -> List<Run> {
  [strong("{text}  ", ink.alarm)] + ink.key_line([("y", "yes"), ("n", "no")])
}

fn quit_question(app: App) -> List<Run> {
  if app.saving is not :done { return question("Quit, and lose what isn't saved?") }
  question(
    if app.has_counted() { "Quit? This night has counted." } else { "Quit, and lose this firing?" }
  )
}

fn key_help(app: App, columns: Int) -> List<Run> {
  way_back = if app.is_watching() { ink.key_line([("m", "my tally")]) } else { [] }
  if app.overlay is :confirm_doze { return question("Doze until dawn?") + way_back }
  if app.overlay is :confirm_quit { return quit_question(app) + way_back }

  stage_keys = match app.stage {
    :dusk => ink.key_line([("Space", "begin"), ("g", "glaze or swap pots")])
    :firing if app.is_watching() => ink.key_line([("Space", "pause"), ("Enter", "skip to dawn")])
    :firing => ink.key_line([
      ("123", "stoke"),
      ("qwe", "open"),
      ("asd", "close"),
      ("zxc", "ring"),
      ("Space", "pause"),
    ])
    :paused => [strong("Paused.  ", ink.alarm)]
      + ink.key_line([("Space", "carry on"), ("Enter", "doze until dawn")])
    :dawn => ink.key_line([("Space", "unload the pots")])
    :unloading(_) => ink.key_line([("Space", "next"), ("←", "back")])
    :tally => ink.key_line([
      ("n", "next night"),
      ("r", "retry"),
      ("o", if app.is_watching() { "watch again" } else { "watch the old potter" }),
      ("←", "back"),
    ])
    :season_end => []
  }

  // The cabinet's key is the one to go if the line is full.
  (first, last) = (stage_keys + way_back, ink.key_line([("?", "help"), ("Esc", "quit")]))
  with_cabinet = first + ink.key_line([("k", "cabinet")]) + last
  if app.season is not none and ink.width(with_cabinet) <= columns {
    with_cabinet
  } else {
    first + last
  }
}

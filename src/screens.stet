// Chooses the screen to draw, and adds the marks and the line of keys that go around it.
import extra/tui { Frame, Run }
import ./app { App }
import ./cabinet
import ./dawn
import ./dusk
import ./fireside
import ./firing
import ./glazing
import ./handbook
import ./ink { strong }
import ./key_help
import ./standing
import ./tally

// `is_thinking_slowly` says that the old potter has kept the player waiting over a swap.
pub fn draw(edit frame: Frame, app: App, is_thinking_slowly: Bool) {
  ink.clear(edit frame)
  match app.overlay {
    :handbook(page) => {
      handbook.draw(edit frame, page)
      draw_page_keys(edit frame, app, handbook.keys(page))
    }
    :glazing(hand) | :thinking(hand, _) => {
      glazing.draw(edit frame, app.night, hand, app.season, is_thinking_slowly)
      draw_page_keys(edit frame, app, glazing.keys(app.night, hand, is_thinking_slowly))
    }
    :cabinet(_) => {
      cabinet.draw(edit frame, app.season else panic("only a season has a cabinet"))
      draw_page_keys(edit frame, app, [("k", "close the cabinet")])
    }
    :confirm_doze | :confirm_quit | none => draw_stage(edit frame, app)
  }
}

// Draws the last line of a page that covers the game.
fn draw_page_keys(edit frame: Frame, app: App, page_keys: [(Str, Str)]) {
  frame.put_row(1, frame.rows - 1, ink.key_line(page_keys))
  ink.put_right(edit frame, frame.columns, frame.rows - 1, standing.tags(app))
}

fn draw_stage(edit frame: Frame, app: App) {
  match app.stage {
    :dusk => dusk.draw(edit frame, app)
    :firing | :paused | :dawn => fireside.draw(edit frame, app)
    :unloading(index) =>
      dawn.draw_pot(edit frame, app.night, app.fire, index, app.is_kept(firing.places()[index]))
    :tally => tally.draw(edit frame, app)
    :season_end => standing.draw_end(edit frame, app.season else panic("only a season ends"))
  }

  // Over the kiln, the top line has the tags and is full, so her mark goes in the sky.
  (row, marks) = match app.stage {
    :dusk | :firing | :paused | :dawn => (1, her_mark(app, "firing"))
    :unloading(_) => (0, standing.tags(app) + her_mark(app, "pot"))
    :tally | :season_end => (0, standing.tags(app) + her_mark(app, "tally"))
  }

  ink.put_right(edit frame, frame.columns, row, marks)
  if app.stage is :tally | :season_end {
    ink.put_centered(edit frame, frame.rows - 2, standing.save_failure(app))
  }

  frame.put_row(1, frame.rows - 1, key_help.line(app, frame.columns))
}

fn her_mark(app: App, what: Str) -> List<Run> {
  if app.is_watching() { [strong(" The old potter's {what} ")] } else { [] }
}

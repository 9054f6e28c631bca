// Connects the game to term_ui: it has the screen drawn, and passes on the keys and the time.
import extra/term_ui as ui
import extra/tui { Key }
import ./app { App }
import ./clock
import ./controls
import ./key_help
import ./screens
import ./standing
import ./type_ahead { Wait }

const min_columns = 78
const min_rows = 22

// This runs again after every key or timer, so change the state only inside a handler. `save` is
// for `controls.press`.
pub fn show(edit app: App, edit wait: Wait, is_terminal_behind: Bool, save: fn(edit App)) {
  ui.with_size((columns, rows) => {
    has_room = columns >= min_columns and rows >= min_rows
    key = pressed_key()
    if not has_room {
      ask_for_room(app)
    } else if key is none {
      // term_ui runs the view again after a key, and only that picture would be seen.
      ui.canvas((edit frame) => screens.draw(edit frame, app, wait.is_slow))
    }

    if key is some(typed) { take_keys(edit app, edit wait, [typed], has_room, save) }
    if app.is_thinking() and ui.every("think", 1ms) {
      held_back = wait.let_her_think(edit app, ui.elapsed())
      take_keys(edit app, edit wait, held_back, has_room, save)
    }

    if has_room and ui.every("tick", clock.tick_time) { keep_time(edit app, is_terminal_behind) }
  })
}

fn take_keys(edit app: App, edit wait: Wait, typed: [Key], has_room: Bool, save: fn(edit App)) {
  for key in typed {
    if app.is_thinking() {
      wait.hold_back(key)
    } else if controls.press(edit app, key, has_room, save) == :quit {
      return ui.quit()
    }
  }
}

// Ctrl-C and its like are left to term_ui.
fn pressed_key() -> Key? {
  var pressed: Key? = none
  ui.intercept_keys(event => {
    :key(key, :plain) = event else return false
    pressed = key
    true
  })

  pressed
}

// The night waits at the start of each minute, until the terminal has taken it. To wait at every
// tick would make a slow terminal's night longer still, and pots only change by the minute.
fn keep_time(edit app: App, is_terminal_behind: Bool) {
  if is_terminal_behind and app.fire.tick % clock.ticks_per_minute == 0 { return }
  app.pass_time()
}

fn ask_for_room(app: App) {
  tags = standing.tags(app)
  if app.overlay is :confirm_quit {
    // If there isn't room for it all, the tags are the first to go.
    ui.styled_text(key_help.quit_question(app) + tags)
  } else {
    ui.text(
      "The kiln needs a window of {min_columns} by {min_rows}. The night will wait. Esc quits."
    )
    if not tags.is_empty() { ui.styled_text(tags) }
  }
}

// kiln
//
// Runs the game on the terminal until the player quits.
import cli
import io
import screen_io { ScreenIo }
import system { unquoted_line }
import terminal
import extra/term_ui as ui
import ./app { App }
import ./link { Link }
import ./night { NightNumber, night_count }
import ./season { Season }
import ./season_file { Problem }
import ./type_ahead { Wait }
import ./view

// Night at the Kiln: stoke a hillside wood kiln until dawn, and see what it did to your pots.
data Options {
  night: NightNumber?,  // play this night, and not one at random
  season: cli.File?,    // carry on the season in this file, or start one there
}

Options is cli.Cli { night as "-n --night N", season as "--season FILE" }

// How long the program has to finish after a signal such as SIGTERM.
const time_to_stop = 5s

// What term_ui keeps between events, and puts back as it was if one panics.
data State { app: App, wait: Wait = Wait.new() }

fn run_view(edit app: App, season_path: Path?) -> ui.Ending {
  var state = State { app }
  ending = ui.run(edit state, ui.Options { uses_mouse: false }, (edit draft, edit provider) => {
    with ui.View = edit provider {
      view.show(
        edit draft.app,
        edit draft.wait,
        Link.is_behind(),
        (edit now) => save_season(edit now, season_path),
      )
    }

    // A frame is painted only after its last pass, so a dawn is saved before it's seen.
    if draft.app.saving is :due { save_season(edit draft.app, season_path) }
  })

  app = state.app
  ending
}

// Takes over the terminal, runs the view until it ends, and then puts the terminal back.
fn run_on_screen(edit app: App, season_path: Path?, edit has_started: Bool) -> ui.Ending {
  (ending, received) = terminal.full_screen(time_to_stop, screen => {
    has_started = true
    with ScreenIo = screen.io(), Link = link.Backlog.new() {
      with ScreenIo = link.Watched {} { run_view(edit app, season_path) }
    }
  })

  // If a signal stopped the program, it exits by that signal once main has returned.
  if received is some(signal) { Signals.exit_with_signal(signal) }
  ending
}

fn chosen_night(options: Options) -> NightNumber {
  options.night else (1 + Random.below(night_count))
}

// Carries on the season in this file, or starts one there. Also says whether the file is new.
fn open_season(path: Path, options: Options) -> (Season, Bool) {
  if season_file.load(path) is some(so_far) {
    if options.night is not none { fail Problem.already_begun }
    return (so_far, false)
  }

  fresh = Season.new(chosen_night(options))
  season_file.create(path, fresh)
  (fresh, true)
}

fn save_season(edit app: App, season_path: Path?) {
  (some(so_far), some(path)) = (app.season, season_path) else return
  season_file.save(path, so_far) catch e {
    return app.note_save(match e {
      Problem(problem) => Text(problem.message)
      io.Error(failure) => "{failure.reason}"
    })
  }

  app.note_save(none)
}

// Returns the exit status, and whether the game got as far as the screen.
fn play(edit app: App, season_path: Path?) -> (u8, Bool) {
  var has_started = false
  ending = run_on_screen(edit app, season_path, edit has_started) catch e {
    return (io.report(1, "kiln: can't use the terminal: {e}"), has_started)
  }

  match ending {
    :quit => (0, true)
    :interrupted => (130, true)  // as a shell reports Ctrl-C
  }
}

pub fn main() -> u8 {
  options = cli.read<Options>("kiln") catch e { return cli.report(e) }
  file = options.season else {
    var app = App.new(chosen_night(options))
    return play(edit app, none).0
  }

  (so_far, is_new) = open_season(file.path(), options) catch e {
    return match e {
      Problem(problem) => io.report(1, "kiln: {file}: {unquoted_line(problem.message)}")
      io.Error(failure) => io.report(1, "kiln: {file}: {failure.reason}")
    }
  }

  var app = App.in_season(so_far)
  (status, has_started) = play(edit app, file.path())
  if is_new and not has_started {
    season_file.discard(file.path(), so_far) catch _ {
      return io.report(1, "kiln: {file}: the new season couldn't be removed")
    }
  }

  if app.saving is not :done { save_season(edit app, file.path()) }
  :failed(reason) = app.saving else return status
  io.report(max(status, 1), "kiln: {file}: the season wasn't saved: {unquoted_line(reason)}")
}

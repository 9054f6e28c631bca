// kiln
//
// Runs the game on the terminal until the player quits.
import cli
import io
import screen_io { ScreenIo }
import system { unquoted_line }
import terminal
import extra/term_ui as ui
import ./app { App }
import ./link { Link }
import ./night { NightNumber, night_count }
import ./saving
import ./season { Season }
import ./season_file { Problem }
import ./type_ahead { Wait }
import ./view

// Night at the Kiln: stoke a hillside wood kiln until dawn, and see what it did to your pots.
data Options {
  night: NightNumber?,  // play this night, and not one at random
  season: cli.File?,    // carry on the season in this file, or start one there
}

Options is cli.Cli { night as "-n --night N", season as "--season FILE" }

// How long the program has to finish after a signal such as SIGTERM.
const time_to_stop = 5s

// How the game ended, with its exit status. Ctrl-C's is the one that a shell reports.
table Ending    | status: u8 {
  quit          | 0
  interrupted   | 130
  never_shown   | 1
  lost_terminal | 1
}

pub fn main() -> u8 {
  options = cli.read<Options>("kiln") catch e { return cli.report(e) }
  file = options.season else {
    var app = App.new(chosen_night(options))
    return play(edit app, none).status
  }

  season_file.explained(() => play_season(file, options)) catch e { report(1, file, e.reason) }
}

fn chosen_night(options: Options) -> NightNumber {
  options.night else (1 + Random.below(night_count))
}

// Carries on the season in this file, or starts one there. Returns the exit status, or fails if the
// file is refused.
fn play_season(file: cli.File, options: Options) -> u8 {
  begun = season_file.load(file.path())
  if begun is not none and options.night is not none { fail Problem.already_begun }

  // A new season's file is written first, so that one which can't be is refused before the screen
  // is taken, and a kill at any time after dusk is shown leaves a season to reopen.
  so_far = begun else Season.new(chosen_night(options))
  if begun is none { season_file.create(file.path(), so_far) }

  var app = App.in_season(so_far)
  ending = play(edit app, file.path())

  // Only taking the screen shows whether it can be taken. If it can't, the new file has to go, or
  // the same command would be refused next time, for choosing the night of a season that has begun.
  if begun is none and ending == :never_shown {
    season_file.discard(file.path(), so_far) catch _ {
      return report(1, file, "the new season couldn't be removed")
    }
  }

  saving.before_quitting(edit app, file.path())
  :failed(reason) = app.saving else return ending.status
  report(max(ending.status, 1), file, "the season wasn't saved: {reason}")
}

fn report(status: u8, file: cli.File, message: Str) -> u8 {
  io.report(status, "kiln: {file}: {unquoted_line(message)}")
}

// Takes over the terminal, runs the view until it ends, and then puts the terminal back.
fn play(edit app: App, season_path: Path?) -> Ending {
  var was_shown = false
  (ending, received) = terminal.full_screen(time_to_stop, screen => {
    was_shown = true
    with ScreenIo = screen.io(), Link = link.Backlog.new() {
      with ScreenIo = link.Watched {} { run_view(edit app, season_path) }
    }
  }) catch e {
    _ = io.report(1, "kiln: can't use the terminal: {e}")
    return if was_shown { :lost_terminal } else { :never_shown }
  }

  // If a signal stopped the program, it exits by that signal once main has returned.
  if received is some(signal) { Signals.exit_with_signal(signal) }
  match ending {
    :quit => :quit
    :interrupted => :interrupted
  }
}

// What term_ui keeps between events, and puts back as it was if one panics.
data State { app: App, wait: Wait = Wait.new() }

fn run_view(edit app: App, season_path: Path?) -> ui.Ending {
  var state = State { app }
  ending = ui.run(edit state, ui.Options { uses_mouse: false }, (edit draft, edit provider) => {
    with ui.View = edit provider {
      view.show(
        edit draft.app,
        edit draft.wait,
        Link.is_behind(),
        save: (edit now) => saving.before_quitting(edit now, season_path),
      )
    }

    saving.at_dawn(edit draft.app, season_path)
  })

  app = state.app
  ending
}

// The line at the foot of each stage's screen. It lists the keys, or else asks a question.
import extra/tui { Run }
import ./app { App }
import ./ink { strong }

pub fn line(app: App, columns: Int) -> List<Run> {
  way_back = if app.is_watching() { ink.key_line([("m", "my tally")]) } else { [] }
  if app.overlay is :confirm_doze { return question("Doze until dawn?") + way_back }
  if app.overlay is :confirm_quit { return quit_question(app) + way_back }

  stage_keys = match app.stage {
    :dusk => ink.key_line([("Space", "begin"), ("g", "glaze or swap pots")])
    :firing if app.is_watching() => ink.key_line([("Space", "pause"), ("Enter", "skip to dawn")])
    :firing => ink.key_line([
      ("123", "stoke"),
      ("qwe", "open"),
      ("asd", "close"),
      ("zxc", "ring"),
      ("Space", "pause"),
    ])
    :paused => [strong("Paused.  ", ink.alarm)]
      + ink.key_line([("Space", "carry on"), ("Enter", "doze until dawn")])
    :dawn => ink.key_line([("Space", "unload the pots")])
    :unloading(_) => ink.key_line([("Space", "next"), ("←", "back")])
    :tally => ink.key_line([
      ("n", "next night"),
      ("r", "retry"),
      ("o", if app.is_watching() { "watch again" } else { "watch the old potter" }),
      ("←", "back"),
    ])
    :season_end => []
  }

  // The cabinet's key is the one to go if the line is full.
  (first, last) = (stage_keys + way_back, ink.key_line([("?", "help"), ("Esc", "quit")]))
  with_cabinet = first + ink.key_line([("k", "cabinet")]) + last
  if app.season is not none and ink.width(with_cabinet) <= columns {
    with_cabinet
  } else {
    first + last
  }
}

pub fn quit_question(app: App) -> List<Run> {
  if app.saving is not :done { return question("Quit, and lose what isn't saved?") }
  question(
    if app.has_counted() { "Quit? This night has counted." } else { "Quit, and lose this firing?" }
  )
}

fn question(text: Str) -> List<Run> {
  [strong("{text}  ", ink.alarm)] + ink.key_line([("y", "yes"), ("n", "no")])
}

// What the game says about how a season stands, and the screen at its end.
import extra/tui { Frame, Run }
import ./app { App }
import ./ink { run, strong }
import ./night { order_count }
import ./season { Season, color_count, round_count }
import ./shelf

const ordinals: [Str; round_count] = ["first", "second", "third", "fourth", "fifth"]

pub fn night_title(app: App) -> Text {
  if app.season is none { return "Night {app.night.number}" }
  "Night {app.night.number}, the {ordinals[app.round]} of five"
}

pub fn colors(so_far: Season) -> Text { "{so_far.cabinet.size} of {color_count} colors" }

// Returns what every screen has to say just now.
pub fn tags(app: App) -> List<Run> {
  var runs = List<Run>()
  if app.is_practice { runs.push(strong("practice ", ink.clean_air)) }
  if app.saving is :failed(_) { runs.push(strong("not saved ", ink.alarm)) }
  runs
}

pub fn save_failure(app: App) -> List<Run> {
  :failed(reason) = app.saving else return []
  [strong("Couldn't save the season's file: {reason}.", ink.alarm)]
}

pub fn draw_end(edit frame: Frame, whole: Season) {
  ink.put_centered(edit frame, 1, [strong("The season's end")])
  if whole.cabinet.is_empty() {
    ink.put_centered(edit frame, shelf.middle_of_wide(frame), [
      run("The cabinet is bare.", ink.faint),
    ])
  } else {
    shelf.draw_wide(edit frame, whole.cabinet.map(exhibit => exhibit.pot))
  }

  top = shelf.below_wide(frame)
  for round, outcome in whole.outcomes {
    name = "Night {whole.night_number(round)}:".pad_end(11)
    ink.put_centered(edit frame, top + round, [
      run("{name}{outcome.filled} of {order_count} orders filled"),
    ])
  }

  filled = whole.orders_filled()
  ink.put_centered(edit frame, top + 6, [
    strong("{filled} of {round_count * order_count} orders, and {colors(whole)}"),
  ])
  ink.put_centered(edit frame, top + 7, [run(remark(filled, whole.cabinet.size))])
}

table remark(orders: Int, colors: Int) -> Str {
  25      | 15      => "The old potter hands you her tongs. \"It's your kiln now.\""
  18..=25 | 10..=15 => "\"Come back in the spring,\" says the old potter. \"I may have questions.\""
  18..=25 | _       => "\"The village is happy,\" says the old potter. \"Now make some for yourself.\""
  _       | 10..=15 => "\"A fine cabinet,\" says the old potter. \"The village is still waiting.\""
  0       | 0       => "\"Well,\" says the old potter, \"the kiln is still standing.\""
  _       | _       => "\"My first season went much the same,\" says the old potter."
}

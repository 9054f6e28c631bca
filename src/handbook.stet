// The old potter's handbook, and the parts of it that dusk and the glazing screen repeat.
import extra/tui { Frame, Run }
import ./app { Page }
import ./ink { run, strong }
import ./kiln { Level }
import ./notes
import ./pots { Air, Color, Form, Glaze }
import ./season
import ./weather { Sky }

// Everything here fits the smallest window.
const columns = 76

pub const both_airs_method = "first where only the softer glaze is molten, in that glaze's air, "
  + "for long enough to settle its color. Then melt the other, in its own air."

pub fn hard_warning(level: Level) -> List<Run> {
  name = kiln.chamber_names[level]
  [run("The {name} chamber is hard to fire: it has orders for both airs.", ink.ember)]
}

fn kiln_lessons() -> List<(Text, Text)> {
  [
    (
      "Wood",
      "A fresh split eats air and smokes, and its heat comes later. Stoking a starved fire "
        + "harder mostly wastes wood.",
    ),
    (
      "Dampers",
      "Closing one gives its chamber and the one below less air, and sends less heat to the "
        + "one above. Smoke drifts uphill with the exhaust.",
    ),
    (
      "Melting",
      "40 minutes at 50° over its melting point finishes a glaze, and eight times as much "
        + "makes it run. A test ring shows how far it has got.",
    ),
    (
      "Color",
      "Only the air while a glaze is molten counts, as it cools too. Up to a third smoke is "
        + "clean, and two thirds or more is smoky.",
    ),
    (
      "Cracks",
      "{pots.minutes_to_crack} minutes in all of climbing \"too fast!\" crack a damp pot, and "
        + "{pots.minutes_to_crack} in all of falling \"too fast!\" crack any. "
        + "{pots.dry_degrees}° dries clay for good.",
    ),
  ]
}

fn glazing_lessons() -> List<(Text, Text)> {
  [
    (
      "Glazing",
      "At any dusk, g lets you give each pot that nobody ordered any glaze. It gets its "
        + "chamber's heat and air, so choose one that suits the orders beside it. "
        + "A retry and the old potter both use your glazes.",
    ),
    (
      "Swaps",
      "There too, s picks up any pot and s again swaps it with one in another chamber, for free. "
        + "Each keeps its glaze and any order. b puts back a pot that you're holding. "
        + "A retry and the old potter use your swaps too. She may think over a swap for a few "
        + "seconds, and refuses one if she can't see how to fill every order.",
    ),
    ("Airs", "A chamber with orders for both airs is hard to fire. Hold it {both_airs_method}"),
  ]
}

fn season_lessons() -> List<(Text, Text)> {
  [
    (
      "Seasons",
      "Start the game with --season FILE to play five nights in a row, over as many sittings "
        + "as you like. Each is saved there as its dawn comes. Quit before that, and you start "
        + "the night afresh.",
    ),
    ("Wood", "In a season, up to {season.max_carried} splits left at dawn join tomorrow's pile."),
    (
      "Cabinet",
      "In a season, k opens your cabinet, with a place for each of the "
        + "{season.color_count} colors. A whole, glossy pot that fills no order takes its color's "
        + "place for good if it's empty, even an ordered pot in a wrong color.",
    ),
    (
      "Retries",
      "Only a night's first firing to reach dawn counts, even if you doze. A retry after that "
        + "is practice, with the same wood. Neither it nor the old potter changes your season.",
    ),
  ]
}

// Writes from the top of a page, and returns the row after the last lesson.
fn draw_lessons(edit frame: Frame, lessons: [(Text, Text)]) -> Int {
  left = (frame.columns - columns) / 2
  var row = (frame.rows - 21) / 2
  for (topic, lesson) in lessons {
    frame.put_row(left, row, [strong(topic)])
    row = ink.put_wrapped(edit frame, left + 8, row, columns - 8, [run(lesson)])
  }

  row
}

pub fn draw(edit frame: Frame, page: Page) {
  match page {
    :the_kiln => draw_kiln_page(edit frame)
    :glazing_and_seasons => _ = draw_lessons(edit frame, glazing_lessons() + season_lessons())
  }
}

// Returns a page's keys, with what they do.
pub fn keys(page: Page) -> List<(Str, Str)> {
  turn = match page {
    :the_kiln => ("→", "glazing and seasons")
    :glazing_and_seasons => ("←", "the kiln")
  }

  [("Space", "close the handbook"), turn]
}

fn draw_kiln_page(edit frame: Frame) {
  left = (frame.columns - columns) / 2
  row = draw_lessons(edit frame, kiln_lessons())
  draw_glazes(edit frame, left, row + 1, _ => false)
  draw_forms(edit frame, left + 44, row + 1)
  for index, sky in Sky.all {
    frame.put_row(left + index % 2 * 44, row + 8 + index / 2, [
      run("{sky.name}: "),
      run(sky.effect, ink.faint),
    ])
  }
}

// Puts an asterisk after each color that `is_marked`.
pub fn draw_glazes(edit frame: Frame, left: Int, top: Int, is_marked: fn(Color) -> Bool) {
  frame.put_row(left, top, [strong("Glaze   melts  clean   mixed   smoky")])
  for index, glaze in Glaze.all {
    colors = Air.all.map(air => {
      color = glaze.color_in(air)
      mark = if is_marked(color) { "*" } else { "" }
      run("{color.name}{mark}".pad_end(8), ink.legible(color.rgb))
    })

    frame.put_row(left, top + 1 + index, [run("{glaze.name.pad_end(8)}{glaze.melts}°  ")] + colors)
  }
}

fn draw_forms(edit frame: Frame, left: Int, top: Int) {
  frame.put_row(left, top, [strong("Form  bears, each minute")])
  for index, form in Form.all {
    limits = "▲{notes.tenths(form.max_climb)}°  ▼{notes.tenths(form.max_fall)}°"
    frame.put_row(left, top + 1 + index, [run(form.name.pad_end(6) + limits)])
  }
}

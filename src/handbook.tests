// These read the handbook off the screen, and hold the game to what it says.
import ./clock
import ./firing { Place }
import ./player { Player, cells }
import ./pots { Pot, Reading }

// Returns the handbook's words, with its lines joined up again.
fn handbook_text() -> Text {
  var player = Player.at_dusk()
  player.session.resize((78, 22))
  player.press("?")
  player.screen().words().list().join(" ")
}

test "the handbook doesn't write off a pot that had a few minutes of each strain" {
  var player = Player.new(), warnings = 0
  player.press("qqww11")
  for minute in 0..clock.night_minutes {
    pace = if minute < 160 { 20 } else { 10 }
    if minute < 430 and minute % pace == 0 { player.press("1") }
    if minute == 464 { player.press("aaaa") }
    for _ in 0..clock.ticks_per_minute { player.app.pass_time() }
    if cells(player.screen().lines()[19], 0, 26).contains("too fast!") { warnings += 1 }
  }

  expect warnings == 17 and player.app.fire.pot_at(Place { level: 0, slot: 0 }).crack is none
  expect not handbook_text().contains(`10 minutes in all of "too fast!" crack a pot`)
}

// Each of the rest quotes a lesson in full, and fires pots by its words. So neither the lesson nor
// the rule can change alone.
type Minutes = Int where 0 <= it <= 20

fn spell(minutes: Size, degrees: Int, climb: Int = 0, is_smoky: Bool = false) -> List<Reading> {
  List.filled(minutes, Reading { degrees, climb, is_smoky })
}

test "pots crack as the handbook says" (pot: Pot, climbing: Minutes, falling: Minutes) {
  text = handbook_text()
  expect text.contains(
    `Cracks 10 minutes in all of climbing "too fast!" crack a damp pot, `
      + `and 10 in all of falling "too fast!" crack any. 600° dries clay for good. Glaze`
  )

  (rise, fall) = (pot.form.max_climb, pot.form.max_fall)
  expect text.contains("{pot.form.name} ▲{rise / 10}.{rise % 10}° ▼{fall / 10}.{fall % 10}°")
  harmless = spell(10, 599, rise) + spell(10, 599, -fall)
  once_dry = spell(1, each(600, 1300), rise + 1) + spell(10, each(20, 599, 600), rise + 1)
  log = spell(climbing / 2, 20, rise + 1)
    + spell(falling / 2, 20, -fall - 1)
    + harmless
    + spell(climbing.ceil_div(2), 599, rise + 1)
    + once_dry
    + spell(falling.ceil_div(2), each(20, 1300), -fall - 1)
  expect (pot.fire(log).crack is not none) == (climbing >= 10 or falling >= 10)
}

test "glazes melt as the handbook says" (pot: Pot) {
  text = handbook_text()
  expect text.contains(
    "Melting 40 minutes at 50° over its melting point finishes a glaze, "
      + "and eight times as much makes it run."
  )
  expect text.contains("{pot.glaze.name} {pot.glaze.melts}°")

  surfaces = [39, 40, 8 * 40 - 1, 8 * 40].map(
    minutes => pot.fire(spell(minutes, pot.glaze.melts + 50)).melt.surface()
  )
  expect surfaces == [:underfired, :glossy, :glossy, :ran]
}

test "glazes take the colors that the handbook says" (pot: Pot, clean: Minutes, smoky: Minutes) {
  if clean + smoky == 0 { return }
  text = handbook_text()
  expect text.contains(
    "Color Only the air while a glaze is molten counts, as it cools too. "
      + "Up to a third smoke is clean, and two thirds or more is smoky. Cracks"
  )

  melts = pot.glaze.melts
  row = text.cut_text("{pot.glaze.name} {melts}° ").1 else panic("the glaze isn't in the table")
  column = if smoky * 2 <= clean { 0 } else if smoky < clean * 2 { 1 } else { 2 }
  log = spell(clean, melts)
    + spell(smoky, melts, climb: -10, is_smoky: true)
    + spell(30, melts - 1, is_smoky: each(false, true))
  expect pot.fire(log).color().name == row.words().get(column)
}

// These read the handbook off the screen, and hold the game to what it says.
import ./clock
import ./firing { Place }
import ./player { Player, cells }

// Returns the handbook's words, with its lines joined up again.
fn handbook_text() -> Text {
  var player = Player.at_dusk()
  player.session.resize((78, 22))
  player.press("?")
  player.screen().words().list().join(" ")
}

test "the handbook doesn't write off a pot that had a few minutes of each strain" {
  var player = Player.new(), warnings = 0
  player.press("qqww11")
  for minute in 0..clock.night_minutes {
    pace = if minute < 160 { 20 } else { 10 }
    if minute < 430 and minute % pace == 0 { player.press("1") }
    if minute == 464 { player.press("aaaa") }
    for _ in 0..clock.ticks_per_minute { player.app.pass_time() }
    if cells(player.screen().lines()[19], 0, 26).contains("too fast!") { warnings += 1 }
  }

  expect warnings == 17 and player.app.fire.pot_at(Place { level: 0, slot: 0 }).crack is none
  expect not handbook_text().contains(`10 minutes in all of "too fast!" crack a pot`)
}

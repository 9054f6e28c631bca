// These go back and forth between the player's pots and the old potter's, by keys and the screen.
import ./player { Player }

const left_arrow = "\x1b[D"

fn is_marked_hers(screen: Str) -> Bool { screen.contains("The old potter's") }

fn Player.is_at_my_empty_tally(edit self) -> Bool {
  screen = @screen()
  screen.contains("0 of 5 orders") and screen.contains("111 splits") and not is_marked_hers(screen)
}

test "her pots and her tally are marked as hers, and mine are there afterwards" {
  var player = Player.cramped()
  player.skip_to_tally()
  expect player.is_at_my_empty_tally()

  player.press("o\ry")
  for number in 1..=9 {
    player.press(" ")
    expect player.screen().contains("Pot {number} of 9") and is_marked_hers(player.screen())
  }

  player.press(" ")
  hers = player.screen()
  expect hers.contains("5 of 5 orders") and hers.contains("15 splits") and is_marked_hers(hers)
  expect not hers.contains("High praise")

  player.press("m")
  expect player.is_at_my_empty_tally()
  player.press(left_arrow)
  expect player.screen().contains("Chalky copper dish") and not is_marked_hers(player.screen())
}

test "I can leave her night and watch it again, and my tally stays until I start another firing" {
  var player = Player.cramped()
  player.skip_to_tally()
  mine = player.screen()
  player.press("o")
  player.wait(30)
  player.press(" ")
  expect player.screen().starts_with(" 20:30 ") and player.screen().contains("Paused.")
  player.press("m")
  expect player.screen() == mine

  player.press("o")
  expect player.screen().starts_with(" 20:00 ")
  player.skip_to_tally()
  player.press("om")
  expect player.is_at_my_empty_tally()

  player.press("r ")
  begun = player.screen()
  player.press("m")
  expect player.screen() == begun and begun.starts_with(" 20:00 ")
}

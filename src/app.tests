// These go back and forth between the player's pots and the old potter's, by keys and the screen.
import extra/tui { Run }
import ./player { Player, doze, left_arrow, unload, whole_night }

fn is_marked_hers(screen: Str) -> Bool { screen.contains("The old potter's") }

fn Player.is_at_my_empty_tally(edit self) -> Bool {
  screen = @screen()
  screen.contains("0 of 5 orders") and screen.contains("111 splits") and not is_marked_hers(screen)
}

test "her pots and her tally are marked as hers, and mine are there afterwards" {
  var player = Player.cramped()
  player.skip_to_tally()
  expect player.is_at_my_empty_tally()

  player.press("o{doze}")
  for number in 1..=9 {
    player.press(" ")
    expect player.screen().contains("Pot {number} of 9") and is_marked_hers(player.screen())
  }

  player.press(" ")
  hers = player.screen()
  expect hers.contains("5 of 5 orders") and hers.contains("15 splits") and is_marked_hers(hers)
  expect not hers.contains("High praise")

  player.press("m")
  expect player.is_at_my_empty_tally()
  player.press(left_arrow)
  expect player.screen().contains("Chalky copper dish") and not is_marked_hers(player.screen())
}

test "I can leave her night and watch it again, and my tally stays until I start another firing" {
  var player = Player.cramped()
  player.skip_to_tally()
  mine = player.screen()
  player.press("o")
  player.wait(30)
  player.press(" ")
  expect player.screen().starts_with(" 20:30 ") and player.screen().contains("Paused.")
  player.press("m")
  expect player.screen() == mine

  player.press("o")
  expect player.screen().starts_with(" 20:00 ")
  player.skip_to_tally()
  player.press("om")
  expect player.is_at_my_empty_tally()

  player.press("r ")
  begun = player.screen()
  player.press("m")
  expect player.screen() == begun and begun.starts_with(" 20:00 ")
}

fn offers_way_back(screen: Str) -> Bool { screen.lines()[21].contains("m my tally") }

// Returns a player at the tally, whose pots are neither blank nor like hers.
fn after_a_near_miss() -> Player {
  var player = Player.cramped()
  player.stoke_steadily(until: 440)
  player.press("zx")
  player.skip_to_tally()
  player
}

// Returns the tally and then each pot, with their colors, as they're seen by going back.
fn shelf_screens(take player: Player) -> List<List<List<Run>>> {
  var seen = List<List<List<Run>>>()
  for _ in 0..=9 {
    seen.push(player.frame().runs())
    player.press(left_arrow)
  }

  seen
}

table Step | typed: Str {
  watch    | "o"
  go_back  | "m"
  next     | " "
  previous | left_arrow
  enter    | "\r"
  yes      | "y"
  escape   | "\x1b"
  help     | "?"
  work     | "1ax"
  unload   | "{doze}{unload}"
}

test "whatever I press, a screen is either mine as it was, or marked as hers" (
  steps: List<(Step, u8)>,
) {
  set_time_limit(120s)
  var player = after_a_near_miss(), is_hers = false
  mine = shelf_screens(player)
  for (step, ticks) in [(Step.watch, u8(0))] + steps.first_items(30) {
    before = player.screen()
    player.press(step.typed)
    if player.session.has_quit() { return }
    if step == :watch and before.contains("orders filled") and player.app.overlay is none {
      is_hers = true
      expect player.app.fire == player.app.night.start and player.app.is_running()
    } else if step == :go_back and is_hers and not before.contains("close the handbook") {
      is_hers = false
      expect shelf_screens(player) == mine
    } else if step == :go_back {
      expect player.screen() == before
    }

    player.skip_ticks(ticks)
    if player.app.overlay is :handbook(_) { continue }
    frame = player.frame()
    screen = frame.text()
    expect is_marked_hers(screen) == is_hers and offers_way_back(screen) == is_hers

    // A question takes the place of the line of keys.
    (shown, rows) = (frame.runs(), if player.app.overlay is none { 22 } else { 21 })
    expect is_hers or mine.any(own => own[..rows] == shown[..rows])
  }
}

test "Esc at one of my pots asks first, after I've watched her too" {
  var player = Player.cramped()
  player.skip_to_tally()
  player.press("om" + left_arrow)
  player.press("\x1b")
  screen = player.screen()
  expect screen.contains("Pot 9 of 9") and screen.contains("lose this firing?")
  expect not is_marked_hers(screen) and not offers_way_back(screen)
}

test "each of her screens says so, in a pause and under a question too, and m leaves it at once" {
  var player = after_a_near_miss()
  mine = shelf_screens(player)
  player.press("o")

  // It stops every 25 minutes until dawn, and then at each pot and at the tally.
  for stop in 0..=34 {
    for typed in ["", "p", "\r", "\x1b"] {
      var watcher = copy player
      watcher.press(typed)
      if watcher.session.has_quit() { continue }
      screen = watcher.screen()
      expect is_marked_hers(screen) and offers_way_back(screen)
      expect screen.lines()[21]
        .contains(if watcher.app.overlay is none { "Esc quit" } else { "n no" })
      watcher.press("m")
      expect watcher.frame().runs() == mine[0]
    }

    if stop >= 24 { player.press(" ") }
    player.skip_minutes(25)
  }

  expect player.screen().contains("5 of 5 orders filled")
}

test "in my own night, m does nothing, and no screen is marked as hers" {
  var player = Player.at_dusk()
  player.session.resize((78, 22))

  // It's the first night of a run, or one that was begun from her tally.
  player.press(each("", "{whole_night}o{doze}{unload}r"))
  player.press(each("", " ", "  ", " \r", " {doze}", " {doze} ", whole_night))
  before = copy player.app
  player.press("m")
  expect player.app == before
  expect not is_marked_hers(player.screen()) and not offers_way_back(player.screen())
}

test "r and n work at her tally as they do at mine" {
  (typed, number) = each(("r", 1), ("n", 2))
  var player = Player.cramped()
  player.skip_to_tally()
  player.press("o")
  player.skip_to_tally()
  expect player.screen().contains("n next night  r retry  o watch")
  player.press(typed)
  expect player.app == App.new(number)
}

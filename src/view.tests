import extra/tui { Frame }
import ./app { Overlay }
import ./firing { Action, Firing, Move, Place }
import ./gauges
import ./ink
import ./keys
import ./kiln
import ./notes
import ./player { Player, doze, each_pot, left_arrow, right_arrow }
import ./pots { Fired }

test "a minute passes each second, except in a pause" {
  var player = Player.new()
  player.wait(3)
  expect player.screen().contains("20:03")
  player.press("p")
  player.wait(3)
  expect player.screen().contains("20:03")
  player.press("p")
  player.wait(2)
  expect player.screen().contains("20:05")
}

test "dawn comes after exactly ten minutes, however many keys are pressed" {
  set_time_limit(120s)
  var player = Player.new()
  for tenth in 1..=200 {
    player.session.advance(100ms)
    player.press(if tenth % 2 == 0 { "q" } else { "a" })
    expect player.app.fire.tick == tenth / 2
  }

  player.wait(579)
  expect player.screen().starts_with(" 05:59 ") and player.app.stage == :firing
  player.wait(1)
  expect player.screen().starts_with(" 06:00 ") and player.app.stage == :dawn
}

test "a program that's held up slows the night, and skips no tick" {
  var player = Player.new()
  lag = each(450ms, 3s, 20m)
  for drawn in 1..=20 {
    player.session.advance(lag)
    _ = player.screen()
    expect player.app.fire.tick == drawn
  }

  // Once it has recovered, no time is made up.
  player.wait(2)
  expect player.app.fire.tick == 30
}

test "a long pause leaves no mark on the firing, and no time is made up after it" {
  var pauser = Player.new(), steady = Player.new()
  pauser.press("11q")
  pauser.wait(5)
  pauser.press(each(" ", "?", "\r", "\x1b"))
  frozen = pauser.screen()
  pauser.press("123qwezxc")
  pauser.wait(60)
  expect pauser.screen() == frozen
  pauser.press(" ")
  pauser.wait(5)

  steady.press("11q")
  steady.wait(10)
  expect pauser.app.fire == steady.app.fire
}

test "stopping the clock hides nothing but the keys" (steps: List<(Move, u8)>, is_hers: Bool) {
  set_time_limit(120s)
  var player = Player.new()
  if is_hers {
    player.skip_to_tally()
    player.press("o")
  }

  for (move, ticks) in steps.first_items(10) {
    player.skip_ticks(ticks)
    player.press("{keys.key_for(move.action, move.level)}")
    running = player.screen()
    for stop in [" ", "p", "\r", "\x1b"] {
      player.press(stop)
      stopped = player.screen().lines().map(line => Text(line))
      expect not player.app.is_running()
      for row, line in running.lines()[..23] { expect stopped[row].contains(line.trim()) }
      player.press(" ")
    }
  }
}

test "each key makes its own move, once" {
  (row, action) = each(
    ("123", Action.stoke),
    ("qwe", :open_damper),
    ("QWE", :open_damper),
    ("asd", :close_damper),
    ("zxc", :pull_ring),
  )
  level = each(0..3)
  var player = Player.new(), expected = copy player.app.fire
  player.press(row[level..level + 1])
  expected.play(Move { action, level })
  expect player.app.fire == expected
}

test "each key works its own chamber" {
  var player = Player.new()
  player.press("133qdDx")
  chambers = player.app.fire.kiln.chambers
  expect chambers.map(chamber => chamber.fresh / kiln.split_fuel) == [1, 0, 2]
  expect chambers.map(chamber => chamber.damper) == [3, 2, 0]
  expect player.app.fire.rings.map(pulled => pulled.size) == [0, 1, 0]
  expect player.screen().contains("wood {"{player.app.night.start.wood - 3}".pad_start(3)}")
}

test "the kiln can't be worked in a pause" {
  var player = Player.new()
  player.press(" 1qsz")
  expect player.app.fire == player.app.night.start and player.screen().contains("Paused")
}

test "a damper's effects on its neighbors are spelled out, for ten seconds" {
  var player = Player.new()
  player.press("s")
  expect player.screen().contains("less air for the middle and the lower, less heat for the upper.")
  player.wait(10)
  expect not player.screen().contains("less air")
}

test "a move that's refused says why" {
  var player = Player.new()
  player.press("aaa")
  expect player.screen().contains("That damper is already shut.")
}

test "a pot that's being rushed gives warning before it cracks" {
  var player = Player.new()
  player.press("qqww")
  while not player.screen().contains("too fast!") {
    player.press("1")
    player.wait(5)
    expect player.app.fire.minute() < 100
  }

  expect firing.places().all(place => player.app.fire.pot_at(place).crack is none)
}

test "the night waits while the window is too small" {
  var player = Player.new()
  player.session.resize(each((77, 24), (80, 21), (1, 1), (0, 0)))
  player.wait(2)
  expect player.app.fire.tick == 0
  player.session.resize((78, 22))
  player.wait(2)
  expect player.screen().contains("20:02")
}

test "a ring's findings stay under the pots after its notice has gone" {
  var player = Player.new()
  player.press("z")
  expect player.screen().contains("Ring: ") and player.screen().count("dry") == 9
  player.wait(10)
  expect player.screen().count("dry") == 6 and player.screen().count("chalky dry") == 3
}

test "a ring can be read in a pause" {
  var player = Player.new()
  player.copy_the_potter(until: 340)
  player.press("z ")
  expect player.screen().contains("Paused.") and player.screen().contains("copper red")
}

test "half an hour later, a ring can still be read in words, without spending another" {
  var player = Player.cramped()
  player.stoke_steadily(until: 480)
  player.press("z")
  player.stoke_steadily(until: 510)
  player.press(each("", " "))
  screen = player.screen()
  expect screen.starts_with(" 04:30 ") and screen.contains("z ○○○·")
  expect screen.contains("Lower ring 04:00: shino gray done, copper red done, celadon jade 34%")
}

// Returns what a ring that's pulled now has to say, going by the pots beside it.
fn ring_in_words(fire: Firing, level: kiln.Level) -> Text {
  glazes = [0, 1, 2].map(slot => {
    pot = fire.pot_at(Place { level, slot })
    "{pot.pot.glaze.name} {pot.color().name} {notes.progress(pot.melt)}"
  })

  name = ["Lower", "Middle", "Upper"][level]
  "{name} ring {clock.wall_time(fire.minute())}: {glazes.join(", ")}"
}

type FewNights = Int where 1 <= it <= 20

test "until dawn, the screen's characters alone give each chamber's latest ring, and no other" (
  number: FewNights,
  pulls: List<(kiln.Level, u8)>,
) {
  set_time_limit(120s)
  var player = Player.new(number), latest: [Text?; 3] = [none, none, none]
  player.session.resize((78, 22))
  player.copy_the_potter(until: 280)
  for (level, minutes) in pulls.first_items(16) {
    if player.app.fire.is_over() { break }
    if player.app.fire.rings_left(level) > 0 {
      latest[level] = ring_in_words(player.app.fire, level)
    }

    player.press(["z", "x", "c"][level])
    player.copy_the_potter(until: min(player.app.fire.minute() + minutes / 4, 600))
    for stop in ["", "p"] {
      var reader = copy player
      reader.press(stop)
      screen = reader.screen()
      for other, name in ["Lower", "Middle", "Upper"] {
        expect screen.count("{name} ring") == if latest[other] is none { 0 } else { 1 }
        if latest[other] is some(words) { expect screen.contains(words) }
      }
    }
  }
}

// Returns the words under the pots, with their colors, for the chamber that's lowest on the screen
// of those that have had a ring pulled.
fn ring_labels(frame: Frame) -> List<(Text, tui.Color)> {
  scene_rows = frame.runs()[..frame.rows - gauges.panel_rows - 2]
  row = scene_rows.last_where(runs => runs.any(part => part.text.contains("○"))) else return []
  row
    .filter(part => part.text.bytes.any(byte => byte.is_letter() or byte.is_digit()))
    .map(part => (Text(part.text.trim()), part.style.color))
}

fn label_for(pot: Fired) -> (Text, tui.Color) {
  (notes.progress(pot.melt), ink.terminal_color(ink.legible(pot.color().rgb)))
}

test "a ring shows the glazes of its own chamber, as they were when it was pulled" {
  var player = Player.new(each(1, 2))
  player.session.resize((120, 40))

  // From the top down, so that each new ring is the lowest on the screen.
  for level in reverse 0..3 {
    player.copy_the_potter(until: 450 - level * 35)
    player.press(["z", "x", "c"][level])
    now = [0, 1, 2].map(slot => player.app.fire.pot_at(Place { level, slot }))
    said = now.map(pot => notes.ring_note(pot.pot.glaze, pot.melt))
    expect player.screen().lines()[38].trim() == "Ring: {said.join(" · ")}"

    player.copy_the_potter(until: 480 - level * 35)
    expect ring_labels(player.frame()) == now.map(label_for)
  }
}

test "a second ring takes the place of the first" {
  var player = Player.new()
  player.session.resize((120, 40))
  player.press("x")
  first = ring_labels(player.frame())
  player.copy_the_potter(until: 400)
  expect ring_labels(player.frame()) == first

  player.press("x")
  now = [0, 1, 2].map(slot => label_for(player.app.fire.pot_at(Place { level: 1, slot })))
  expect ring_labels(player.frame()) == now and now != first
}

test "the cutaway fills a window of any shape" {
  var player = Player.new()
  player.session.resize((each(78, 81, 133, 400), each(22, 25, 51, 120)))
  player.press("123z")
  player.wait(1)
  expect player.screen().contains("█") and player.screen().count("dry") == 9
}

test "a whole night can be drawn, in each kind of weather" {
  var skies = Set<Text>()
  for number in 1..=4 {
    var player = Player.new(number)
    while not player.app.fire.is_over() {
      player.press("123")
      skies.add(player.app.fire.sky().name)
      expect player.screen().lines()[0].contains(player.app.fire.sky().name)
      player.skip_minutes(25)
    }
  }

  expect skies.size == 6
}

test "the night can be won by keys, and the pots come out one by one, each with its note" {
  var player = Player.new()
  player.copy_the_potter()
  expect player.screen().contains("06:00") and player.screen().contains("Dawn.")
  for index, place in firing.places() {
    player.press(" ")
    screen = player.screen().lower_ascii()
    pot = player.app.fire.pot_at(place)
    expect screen.contains("pot {index + 1} of 9") and screen.contains("turned the")
    expect screen.contains("{pot.color().name} {pot.pot.glaze.name} {pot.pot.form.name}")
    expect screen.contains("order filled") == (player.app.night.order_at(place) is not none)
  }

  player.press(" ")
  expect player.screen().contains("5 of 5 orders filled")
    and player.screen().contains("High praise")
  player.press(left_arrow)
  expect player.screen().contains("Pot 9 of 9")
  player.press(left_arrow)
  expect player.screen().contains("Pot 8 of 9")
}

test "a kiln that was never lit gives chalky pots and fills no order" {
  var player = Player.new()
  player.skip_minutes(clock.night_minutes)
  player.press(" ")
  expect player.screen().contains("Chalky") and player.screen().contains("never melted")
  player.press(each_pot)
  expect player.screen().contains("0 of 5 orders filled")
}

test "dusk lists the orders and the wood, and waits for the player" {
  var player = Player.at_dusk(each(1..=10))
  player.session.resize((78, 22))
  player.press("1q")
  player.wait(1)
  screen = player.screen()
  expect player.app.fire == player.app.night.start and screen.contains("keep stoking.")
  expect screen.contains("{player.app.fire.wood} splits")
  for order in player.app.night.orders {
    pot = player.app.fire.pot_at(order.place).pot
    line = screen.lines()[13 + order.place.level]
    expect line.starts_with(
      " {["Lower ", "Middle", "Upper "][order.place.level]} {order.air.name}:"
    )
    expect line.contains("{order.color.name} {pot.glaze.name} {pot.form.name}")
  }
}

test "the handbook fits the smallest window, and time waits while it's open" {
  var player = Player.new()
  player.session.resize((78, 22))
  player.press("?1")
  player.wait(2)
  screen = player.screen()
  expect screen.contains("copper  1120°  green   blush   red")
    and screen.contains("jar   ▲5.0°  ▼4.4°")
  expect screen.contains("A fresh split") and screen.contains("frost: walls that lose heat")
  expect player.app.fire == player.app.night.start
  player.press(each(" ", "?", "\x1b"))
  player.wait(2)
  expect player.screen().contains("20:02") and not player.session.has_quit()
}

test "dozing gives just the night that waiting would have" {
  var dozer = Player.new(), waiter = Player.new()
  dozer.press("112q\r")
  dozer.wait(2)
  expect dozer.app.fire.tick == 0 and dozer.screen().contains("until dawn?")
  dozer.press("y")

  waiter.press("112q")
  waiter.skip_minutes(clock.night_minutes)
  expect dozer.app.fire == waiter.app.fire and dozer.app.stage == :dawn
}

test "Esc asks before it throws a firing away" {
  var player = Player.new()
  player.press("\x1b")
  expect player.screen().contains("lose this firing?")
  player.press("n")
  player.wait(1)
  expect player.screen().contains("20:01") and not player.session.has_quit()
  player.press("\x1b")
  player.press("y")
  expect player.session.has_quit()
}

test "Esc asks even if the window is too small for the kiln" {
  var player = Player.new()
  player.copy_the_potter(until: 500)
  player.session.resize((70, 24))
  player.press("\x1b")
  expect not player.session.has_quit() and player.screen().contains("lose this firing?")
  player.press("n")
  expect not player.session.has_quit() and player.screen().contains("The night will wait.")
  player.press("\x1b")
  player.press("y")
  expect player.session.has_quit()
}

// Returns each printable character of ASCII, and each key that has a name.
fn every_key() -> List<Key> {
  List.filled_by(95, index => Key.char(Char(u8(32 + index))))
    + [:enter, :tab, :backspace, :escape, :up, :down, :left, :right]
    + [:home, :end, :page_up, :page_down, :insert, :delete, :function(1)]
}

test "from dusk's end to the tally, no key throws the firing away unless it answers the question" {
  set_time_limit(120s)
  var player = Player.new()
  player.press("1")
  player.wait(1)

  // Firing, paused, at dawn, and at the first and the last pot, with each overlay or none.
  player.press(each("", " ", doze, "{doze} ", doze + each_pot))
  player.app.overlay = each(
    none,
    Overlay.handbook(:the_kiln),
    Overlay.handbook(:glazing_and_seasons),
    Overlay.confirm_doze,
    Overlay.confirm_quit,
  )
  player.session.resize(each((80, 24), (77, 24), (80, 21), (1, 1)))
  _ = player.screen()
  for key in every_key() {
    var pressed = copy player
    pressed.session.send_event(:key(key, :plain))
    _ = pressed.screen()
    is_yes = player.app.overlay is :confirm_quit and key is :char('y' | 'Y')
    expect pressed.session.has_quit() == is_yes
    expect pressed.app.fire.logs[0].strip_prefix(player.app.fire.logs[0]) is not none
  }
}

test "after the tally comes the same night again, or the next" {
  var player = Player.new(999)
  player.press("1")
  player.skip_to_tally()
  player.press("r")
  expect player.app == App.new(999)
  player.press(" ")
  player.skip_to_tally()
  player.press("n")
  expect player.app == App.new(1)
  player.press(" ")
  player.skip_to_tally()
  player.press("n")
  expect player.app == App.new(2)
}

test "the old potter shows that the orders could be filled, whatever keys are pressed" {
  var player = Player.new(each(1, 2, 3))
  player.skip_to_tally()
  expect player.screen().contains("0 of 5") and player.screen().contains("Esc quit")
  player.press("o")
  player.wait(3)
  player.press("111aaddd")
  player.skip_to_tally()
  expect player.screen().contains("5 of 5 orders filled")
}

test "no keys and no waiting break the game" (steps: List<(u8, u8)>) {
  var player = Player.at_dusk()
  presses = "123qweasdzxc  \r\ryynropm?".char_list()
  for (key, ticks) in steps.first_items(30) {
    player.press("{presses[key % presses.size]}")
    player.skip_ticks(ticks)
    expect player.app.fire.is_over() == (player.app.stage is :dawn | :unloading(_) | :tally)
  }
}

test "each refusal has its own words, and an empty woodpile goes on saying so" {
  var player = Player.at_dusk()
  player.session.resize((78, 22))
  player.press("\r")
  expect player.app.is_running()
  for (typed, notice) in [
    ("qqq", "That damper is already wide open."),
    ("zzzzz", "That chamber has no rings left."),
    ("1".repeat(112)[..], "The woodpile is gone."),
  ] {
    player.press(typed)
    expect player.screen().lines()[20].trim() == notice
  }

  expect player.screen().lines()[0].contains("wood   0")
  player.wait(10)
  expect player.screen().lines()[20].trim() == "The woodpile is gone. Enter dozes until dawn."
}

test "capitals, Enter and the arrows lead through a whole night" {
  var player = Player.at_dusk()
  player.session.resize((78, 22))
  dusk = player.screen()
  player.press("GS")
  expect player.screen().contains("You're holding")
  player.press("B")
  expect player.screen().contains("s pick up")
  player.press("G")
  expect player.screen() == dusk

  player.press(" P")
  expect player.screen().contains("Paused.")
  player.press("\rY")
  expect player.screen().contains("Dawn.")
  for arrow in [right_arrow, left_arrow] {
    player.press(arrow)
    expect player.screen().contains("Pot 1 of 9")
  }

  player.press("\r".repeat(9))
  tally = player.screen()
  expect tally.contains(`The old potter puts the kettle on. "There's always more clay."`)
  player.press("O")
  expect player.screen()
    .contains("The old potter is firing this night, with the wood that you had.")
  expect player.screen().lines()[21].contains("Enter skip to dawn")
  player.press("M")
  expect player.screen() == tally
  player.press("N")
  expect player.screen().contains("Night 2. You have 107 splits")
}

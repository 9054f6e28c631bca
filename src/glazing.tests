// These choose glazes by the keys, and read what came of it off the screen.
import ./player { Player }
import ./pots { Glaze }

fn at_dusk(number: Int = 1) -> Player {
  var player = Player.at_dusk(number)
  player.session.resize((78, 22))
  player
}

fn words(line: Str) -> Text { line.words().list().join(" ") }

test "while I choose, I see each chamber's pots and orders, and what each glaze does" {
  var player = at_dusk(each(1..=10))
  player.press("g")
  lines = player.screen().lines().map(line => words(line))
  for place in firing.places() {
    pot = player.app.fire.shelves[place.level][place.slot]
    wanted = player.app.night.order_at(place)
      .map(order => "ordered {order.color.name}, from {order.air.name} air")
    expect lines[2 + place.level * 4].starts_with(["Lower", "Middle", "Upper"][place.level])
    expect lines[2 + place.level * 4 + place.slot].ends_with(
      "{pot.glaze.name} {pot.form.name} {pot.glaze.melts}° {wanted else "spare"}"
    )
  }

  for glaze in Glaze.all {
    colors = "{glaze.clean.name} {glaze.mixed.name} {glaze.smoky.name}"
    expect lines.has("{glaze.name} {glaze.melts}° {colors}")
  }
}

test "each spare pot can have each glaze, and no other pot changes" {
  var player = at_dusk(), expected = copy player.app.fire.shelves
  (spare, glaze) = (each(0..4), each(Glaze.all))
  place = player.app.night.spare_places()[spare]
  expected[place.level][place.slot].glaze = glaze
  player.glaze(spare, glaze)
  player.press(" ")
  expect player.app.is_running() and player.app.fire.shelves == expected
}

test "the arrows go both ways and wrap around, and leaving doesn't begin the firing or quit" {
  var player = at_dusk()
  player.press("g\x1b[A\x1b[D")
  expect player.screen().contains("> tenmoku vase")
  player.press("\x1b[B")
  expect player.screen().contains("> shino bowl")
  player.press(each(" ", "g", "\r", "\x1b"))
  expect player.screen().contains("Space begin") and not player.session.has_quit()
}

test "once the firing has begun, g does nothing" {
  var player = Player.cramped()
  player.press(each("", " ", "\ry", "\ry ", "\ry          "))
  before = copy player.app
  player.press("g")
  expect player.app == before
}

test "a ring names a shared glaze once, and my glazes last through her firing and a retry" {
  var player = at_dusk()
  for spare in [1, 2] { player.glaze(spare, :celadon) }
  chosen = player.app.fire.shelves
  expect chosen[1].all(pot => pot.glaze == :celadon)

  player.press(" x")
  screen = player.screen()
  expect screen.lines()[1] == " Middle ring 20:00: celadon chalky dry"
  expect screen.lines()[20].trim() == "Ring: celadon dry"

  player.skip_to_tally()
  player.press("o")
  player.skip_to_tally()
  expect player.screen().contains("5 of 5 orders") and player.screen().contains("15 splits")
  expect player.app.fire.shelves == chosen

  var next = copy player
  next.press("n")
  expect next.app.night == Night.new(2)
  player.press("r")
  expect player.app.stage == :dusk and player.app.fire.shelves == chosen
}

test "in a season, just the colors that I lack are marked" {
  var player = Player.with_two_colors()
  player.press(" ".repeat(10) + "ng")
  screen = words(player.screen())
  expect screen.contains("copper 1120° green* blush red*")
  expect screen.contains("tenmoku 1180° black bronze* rust* * not in your cabinet")
  expect screen.count("*") == 13 + 1
}

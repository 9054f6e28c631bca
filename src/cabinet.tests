import ./player { Player, cells, doze, each_pot, pixels, whole_night }
import ./firing

test "the cabinet names every color by its glaze and air, and draws just the pots that I have" {
  var player = Player.with_two_colors()
  player.press("k")
  frame = player.frame()
  screen = frame.text()
  expect screen.contains("Your cabinet: 2 of 15 colors")
  for position, glaze in Glaze.all {
    left = 7 + position * 14
    column = screen.lines().map(line => cells(line, left, left + 14))
    expect column[2] == glaze.name
    for tier, air in Air.all {
      (top, color) = (3 + tier * 6, glaze.color_in(air))
      expect cells(screen.lines()[top + 2], 0, 7) == air.name
      slot = [Color.black, :blush].find(color) else {
        expect column[top..top + 6].join(" ").trim() == "missing {color.name}"
        continue
      }

      var portrait = Frame.new((12, 5))
      fired = player.app.fire.pot_at(firing.Place { level: 0, slot })
      shelf.draw(edit portrait, 0, 0, 12, 5, [fired])
      expect column[top + 5] == "✓ {color.name}"
      expect pixels(frame)[top * 2..top * 2 + 10].map(row => copy row[left + 1..left + 13])
        == pixels(portrait)
    }
  }
}

test "k opens the cabinet at any point in a season, time waits, and closing it goes back there" {
  var player = Player.in_season(Season.new(1))
  to_the_end = "m" + "n{whole_night}".repeat(4) + "n"
  closing = each("k", "K", " ", "\x1b")
  for typed in [
    "",
    "g",
    " ?",
    "  1",
    "p",
    "\r",
    "y",
    " ",
    "\x1b",
    "n{each_pot}",
    "o",
    to_the_end[..],
  ] {
    player.press(typed)
    before = copy player.app
    player.press("k1mr")
    player.wait(1)
    expect player.screen().contains("Your cabinet: 0 of 15 colors")
    player.press(closing)
    expect player.app == before and not player.session.has_quit()
  }

  expect player.screen().contains("The season's end") and player.screen().contains("k cabinet")
}

test "with no season, k does nothing and isn't offered" {
  var player = Player.at_dusk()
  player.press(each("", "g", " ", "  ", " {doze}", whole_night))
  before = copy player.app
  player.press("k")
  expect player.app == before and not player.screen().contains("cabinet")
}

test "the cabinet fits a window of any shape" {
  var player = Player.with_two_colors()
  player.press("k")
  for size in [(78, 22), (81, 120), (400, 23), (133, 51)] {
    player.session.resize(size)
    expect player.screen().count("missing") == 13 and player.screen().count("✓") == 2
  }
}

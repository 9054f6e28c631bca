// These play seasons by the keys, and read how they stand off the screen.
import ./player { Player, cells, doze, each_pot, left_arrow, right_arrow, unload, whole_night }

// Returns the name on each pot's screen, with a ◆ if the cabinet took it.
fn names_on(screens: [Text]) -> List<Text> {
  screens.map(screen => {
    mark = if screen.contains("The cabinet took it.") { " ◆" } else { "" }
    "{cells(screen.lines()[2], 26, 78)}{mark}"
  })
}

fn Player.sees(edit self, phrases: [Str]) {
  screen = @screen()
  for phrase in phrases { expect screen.contains(phrase) }
}

const second_dusk: [Str; 2] = [
  "Night 2, the second of five",
  "137 splits of wood, 30 of them carried",
]

test "the cabinet takes a spare pot, and an ordered one in the wrong color" {
  var player = Player.with_two_colors()
  names = names_on(player.unload())
  expect names[..3] == ["Black tenmoku bowl ◆", "Blush copper jar ◆", "Cracked amber celadon dish"]
  expect names[3..].all(name => name.starts_with("Chalky") and not name.ends_with("◆"))
  player.sees(["Night 1, the first of five: 0 of 5 orders", "2 of 15 colors", "50 splits"])
  expect not player.screen().contains("practice")
  player.press("n")
  player.sees(second_dusk)
}

test "neither practice nor the old potter changes the season" {
  var player = Player.with_two_colors()
  counted = copy player.app.season
  player.press("{unload}r")
  player.sees(["practice", "111 splits", "Space begin"])
  expect player.app.fire.shelves[0][0].glaze == :tenmoku

  player.glaze(0, :shino)
  player.fire_slowly()
  mine = names_on(player.unload())
  expect mine[0] == "Peach shino bowl"
  player.press("o{doze}")
  expect not (mine + names_on(player.unload())).any(name => name.ends_with("◆"))
  player.press("n")
  player.sees(second_dusk)
  expect player.app.season == counted and not player.screen().contains("practice")
}

test "the old potter and a retry both start with the wood that I carried" {
  var player = Player.with_two_colors()
  player.press("{unload}n ")
  player.skip_to_tally()
  player.press("o")
  player.sees(["wood 137"])
  player.skip_to_tally()
  player.sees(["5 of 5 orders", "44 splits"])
  player.press("m")
  player.sees(["0 of 5 orders", "This season: 0 orders filled, and 2 of 15 colors."])
  player.press("r")
  player.sees(second_dusk)
}

test "her moves count if I make them, and the same pots of hers aren't said to be in my cabinet" {
  var player = Player.in_season(Season.new(1))
  player.press(" ")
  player.copy_the_potter()
  names = names_on(player.unload())
  expect names.filter(name => name.ends_with("◆"))
    == ["Gray shino bowl ◆", "Black tenmoku bowl ◆", "White shino jar ◆"]
  expect names.has("White shino vase")
  player.sees(["5 of 5 orders", "15 splits", "5 orders filled, and 3 of 15 colors"])

  player.press("o{doze}")
  expect names_on(player.unload()) == names.map(name => Text(name.trim_suffix(" ◆")))
  player.press("n")
  player.sees(["122 splits of wood, 15 of them carried"])
}

test "every screen of a retry says practice, in a season alone" {
  is_in_season = each(true, false)
  var player = if is_in_season { Player.in_season(Season.new(1)) } else { Player.at_dusk() }
  player.press("{whole_night}r")
  tour = [
    "",
    "g",
    " ?",
    "  ",
    "zxc",
    "k",
    "k",
    "p",
    "\r",
    "y",
    " ",
    "\x1b",
    "n{each_pot}",
    "o",
    "{doze} ",
    each_pot[..],
  ]
  for typed in tour {
    player.press(typed)
    for size in [(77, 22), (78, 22)] {
      player.session.resize(size)
      expect player.screen().contains("practice") == is_in_season
    }
  }

  player.sees(["The old potter's tally"])
}

test "after five nights comes the season's end, where nothing more can be fired" {
  var player = Player.in_season(Season.new(998))
  for (title, wood) in [
    ("998, the first", 122),
    ("999, the second", 137),
    ("1, the third", 141),
    ("2, the fourth", 137),
    ("3, the fifth", 141),
  ] {
    player.sees(["Night {title} of five.", "{wood} splits"])
    player.press(whole_night)
    player.sees(["Night {title} of five: 0 of 5"])
    player.press("n")
  }

  end = player.screen()
  player.sees(["Night 998: 0 of 5", "Night 3:   0 of 5", "0 of 25 orders, and 0 of 15 colors"])
  for typed in [" ", "\r", "r", "n", "o", "g", "1", "m", "p", left_arrow, right_arrow] {
    player.press(typed)
    expect player.screen() == end
  }

  player.press("\x1b")
  expect player.session.has_quit()
}

test "the season's end has each night's own orders, their total and a remark" {
  var player = Player.in_season(Season.new(1))
  for until in [600, 0, 600, 0, 0] {
    player.press(" ")
    player.copy_the_potter(until)
    player.skip_to_tally()
    player.press("n")
  }

  expect player.screen().lines()[11..16].map(line => line.words().get(2) else "").join("")
    == "50500"
  player.sees(["10 of 25 orders", "My first season went much the same"])
}

test "every remark fits the smallest window" {
  expect remark(each(0..=25), each(0..=15)).size <= 78
}

test "Esc doesn't say that a night which has counted will be lost" {
  var player = Player.in_season(Season.new(1))
  player.press(" \x1b")
  player.sees(["lose this firing?"])
  player.press("n{doze}\x1b")
  player.sees(["Quit? This night has counted."])
}

// Returns a player at a season's first tally, who made the old potter's moves until that minute.
fn after_following_her(until: Int) -> Player {
  var player = Player.in_season(Season.new(1))
  player.press(" ")
  player.copy_the_potter(until)
  player.skip_to_tally()
  player
}

test "following her until 03:00 fills two orders, and gives the cabinet five colors" {
  var player = after_following_her(until: 420)
  player.sees([
    "2 of 5 orders",
    "✓ amber celadon cup",
    "✓ green copper dish",
    "7 of 9 pots are sound, with 25 splits",
    `"The kiln is starting to talk to you," says the old potter.`,
  ])
  player.press("k")
  player.sees(["5 of 15 colors", "✓ peach", "✓ blush", "✓ olive", "✓ black", "✓ white"])
}

test "following her until 03:30 fills all but the copper jar's" {
  var player = after_following_her(until: 450)
  player.sees([
    "4 of 5 orders",
    "✗ red copper jar        came out: blush copper jar",
    "8 of 9 pots are sound, with 20 splits",
    `"One for the kiln god," says the old potter.`,
  ])
}

test "the line of keys has the cabinet's only if there's room" {
  var player = Player.in_season(Season.new(1))
  player.press(" ")
  columns = each(83, 84)
  player.session.resize((columns, 22))
  expect player.screen().lines()[21].contains("k cabinet") == (columns == 84)
}

test "a season that I doze through ends with a bare cabinet" {
  var player = Player.in_season(Season.new(1))
  for _ in 0..5 {
    player.press(" ")
    player.skip_to_tally()
    player.press("n")
  }

  player.sees([
    "The cabinet is bare.",
    `"Well," says the old potter, "the kiln is still standing."`,
  ])
}

// These play seasons in the real main, over several sittings on a simulated machine.
import io
import tasks
import extra/tui
import server/scenarios {
  HostProcess, becomes_true, main_host, read_file, run_command, start_command, write_file,
}
import ./main as program
import ./player { down_arrow, doze, each_pot, left_arrow, right_arrow, unload, whole_night, words }

fn with_machine(scene: fn()) { scenarios.run(program.main, autostart: false, scene) }

fn screen(game: HostProcess) -> Text {
  var pane = tui.Pane.new(80, 24, 0)
  _ = pane.push(game.terminal_output().bytes)
  pane.frame(0).text()
}

// Types the keys, and waits for the screen to show the text.
fn press(game: HostProcess, typed: Str, expected: Str) {
  game.type_text(typed)
  _ = becomes_true(1s, () => screen(game).contains(expected))
  expect screen(game).contains(expected)
}

fn open(arguments: Str, expected: Str) -> HostProcess {
  game = start_command(arguments, has_terminal: true)
  press(game, "", expected)
  game
}

fn set_free_bytes(count: Int) { main_host().edit_disk(disk => disk.free_bytes = count) }

fn files() -> Map<Text, List<u8>> { main_host().edit_disk(disk => copy disk.files) }

test "README.md's example runs as it's shown" with scenarios {
  with_machine(() => {
    game = open(
      "--night 1",
      "Night at the Kiln  Night 1. You have 111 splits of wood, and these orders:",
    )
    for (typed, expected) in [
      ("", "Lower  smoky:  red copper jar  jade celadon dish"),
      ("", "Middle clean:  amber celadon cup"),
      ("", "Upper  clean:  black tenmoku jar  green copper dish"),
      (" ", "123 stoke  qwe open  asd close  zxc ring"),
      ("1", "wood 110"),
      ("q", "Opened: more air for the lower, more heat for the middle."),
      ("z", "Ring: shino dry · copper dry · celadon dry"),
      (doze, "Dawn. The firing is over."),
      (" ", "The glaze never melted."),
      (each_pot[..], "Night 1: 0 of 5 orders filled"),
      ("o", "The old potter's firing"),
      ((doze + unload)[..], "Night 1: 5 of 5 orders filled"),
    ] {
      press(game, typed, expected)
    }

    game.type_text("\x1b")
    expect game.wait_for_exit(1s) == 0
  })
}

test "a season is saved at once and at each dawn, and reopens at the next dusk or its end"
    with scenarios {
  with_machine(() => {
    open("--season s --night 998", "Night 998,").signal(:kill)
    for number in [998, 999, 1, 2, 3] {
      game = open("--season s", "Night {number},")
      press(game, " {doze}", "Dawn.")
      game.signal(:kill)
    }

    _ = open("--season s", "0 of 25 orders, and 0 of 15 colors")
  })
}

test "pots that I fired in real time are in the cabinet after a kill at dawn, and after quitting"
    with scenarios {
  set_time_limit(120s)
  with_machine(() => {
    game = open("--season s --night 1", "111 splits")
    expect tasks.sleep(100ms) is :woke  // Every key then comes between two ticks.
    game.type_text("g{left_arrow}  ")
    for _ in 0..=60 {
      game.type_text("1")
      expect tasks.sleep(8s) is :woke
    }

    press(game, doze, "Dawn.")
    game.signal(:kill)
    for _ in 0..2 {
      again = open("--season s", "137 splits of wood, 30 of them carried")
      press(again, "k", "Your cabinet: 2 of 15 colors")
      expect screen(again).contains("✓ black") and screen(again).contains("✓ blush")
      press(again, "k 1111111111", "wood 127")
      expect tasks.sleep(60s) is :woke
      press(again, "\x1b", "lose this firing?")
      expect screen(again).starts_with(" 21:00 ")
      again.type_text("y")
      expect again.wait_for_exit(1s) == 0
    }
  })
}

test "a firing that I quit before dawn leaves no mark, and nor do its glazes" with scenarios {
  with_machine(() => {
    game = open("--season s --night 1", "111 splits")
    press(game, "{whole_night}n", "137 splits")
    (dusk, saved) = (screen(game), read_file("s"))
    press(game, "g", "Glaze the spare pots")
    glazes = screen(game)
    press(game, "{right_arrow}  1111111111", "wood 127")
    press(game, "\x1b", "lose this firing?")
    game.type_text("y")
    expect game.wait_for_exit(1s) == 0 and read_file("s") == saved

    again = open("--season s", dusk)
    press(again, "g", glazes)
  })
}

test "a swap is forgotten if I quit before dawn" with scenarios {
  with_machine(() => {
    game = open("--season s --night 1", "Middle clean:  amber celadon cup")
    dusk = screen(game)
    press(game, "g" + down_arrow.repeat(4) + "s" + down_arrow.repeat(3) + "s ", "Middle no orders")
    press(game, " ", "Space pause")
    expect tasks.sleep(10s) is :woke
    press(game, "\x1b", "lose this firing?")
    expect screen(game).starts_with(" 20:10 ")
    game.type_text("y")
    expect game.wait_for_exit(1s) == 0

    again = open("--season s", dusk)
    expect screen(again).contains("Night 1,") and not screen(again).contains("practice")
  })
}

test "a bad file is refused by name before the screen is taken, and nothing changes"
    with scenarios {
  with_machine(() => {
    game = open("--season good --night 1", "Night 1,")
    press(game, " {doze}", "Dawn.")
    game.signal(:kill)
    good = read_file("good") else panic("it wasn't saved")
    for (name, contents) in [
      ("empty", ""),
      ("hello", "hello"),
      ("half", good[..good.size / 2]),
      ("secret", good[..]),
    ] {
      write_file(name, contents)
    }

    main_host().edit_disk(disk => disk.denied = ["secret"])
    before = files()
    for (name, more, reason) in [
      ("empty", "", "it isn't a season"),
      ("hello", "", "it isn't a season"),
      ("half", "", "it's damaged"),
      ("secret", "", "access is denied"),
      ("nowmine/new", "", "no such file or folder"),
      ("good", "--night 7", "that season has begun, so --night can't choose its night"),
    ] {
      result = run_command("--season {name} {more}")
      expect result.exit_code == 1 and result.stdout == ""
      expect result.stderr == "kiln: {name}: {reason}\n"
      expect files() == before
    }
  })
}

test "with no season, no file is written" with scenarios {
  with_machine(() => {
    before = files()
    game = open("--night 1", "Night 1.")
    press(game, "{whole_night}n", "Night 2.")
    game.type_text("\x1b")
    expect game.wait_for_exit(1s) == 0 and files() == before
  })
}

// Returns a game at the tally of a first night that couldn't be saved, on a disk that's still full.
fn unsaved_game() -> HostProcess {
  game = open("--season s --night 1", "Night 1,")
  fresh = read_file("s")
  set_free_bytes(0)
  press(game, " {doze}", "Dawn. Couldn't save the season's file: ")
  press(game, " ", "Pot 1 of 9")
  expect screen(game).contains("not saved")
  press(game, unload, "0 of 5 orders")
  expect screen(game).contains("Couldn't save") and read_file("s") == fresh
  game
}

test "a save that failed is tried again at the next dawn, whoever's it is" with scenarios {
  (typed, next) = each(("n {doze}", "Night 3,"), ("r {doze}", "Night 2,"), ("o{doze}", "Night 2,"))
  with_machine(() => {
    game = unsaved_game()
    set_free_bytes(1_000_000)
    press(game, typed, "Dawn. The firing is over.")
    expect not screen(game).contains("not saved")
    game.signal(:kill)
    _ = open("--season s", next)
  })
}

test "it's tried again on quitting too, by Esc, Ctrl-C or a signal" with scenarios {
  (typed, status) = each(("\x1b", 0), ("\x03", 130), ("", 143))
  with_machine(() => {
    game = unsaved_game()
    set_free_bytes(1_000_000)
    if typed == "" { game.signal(:term) } else { game.type_text(typed) }
    expect game.wait_for_exit(1s) == status
    _ = open("--season s", "Night 2,")
  })
}

test "a failed save isn't forgotten at the next dusk, or at the season's end" with scenarios {
  (nights, expected) = each((0, "Night 2,"), (4, "The season's end"))
  with_machine(() => {
    game = unsaved_game()
    press(game, "n{whole_night}".repeat(nights) + "n", expected)
    expect screen(game).contains("not saved")
    set_free_bytes(1_000_000)
    game.type_text("\x1b")
    expect game.wait_for_exit(1s) == 0
    _ = open("--season s", expected)
  })
}

test "if the last try fails, the program says so and fails" with scenarios {
  with_machine(() => {
    game = unsaved_game()
    press(game, "\x1b", unsaved_question)
    game.type_text("y")
    expect game.wait_for_exit(1s) == 1
    expect game.terminal_output().contains(`kiln: s: the season wasn't saved: `)
  })
}

test "of two games that finish one night at once, just one counts it" with scenarios {
  with_machine(() => {
    games = [open("--season s --night 1", "Night 1,"), open("--season s", "Night 1,")]
    for index, game in games { game.type_text(" {"1".repeat(82 + index)}{doze}") }
    for game in games { press(game, "", "Dawn.") }
    expect games.count(game => screen(game).contains("another game has changed it")) == 1
    winner =
      games.find_where(game => not screen(game).contains("not saved")) else panic("neither saved")
    _ = open("--season s", "{29 - winner} of them carried")
  })
}

const unsaved_question = "Quit, and lose what isn't saved?"

fn move_folder(from: Path, to: Path) { main_host().run_function(() => io.rename(from, to)) }

test "while the folder is away, Esc warns me and asks, and once it's back, Esc saves and quits"
    with scenarios {
  with_machine(() => {
    write_file("mine/other", "")
    game = open("--season mine/s --night 1", "Night 1,")
    move_folder("mine", "away")
    for (typed, expected) in [(" {doze}", "Dawn."), (unload, "0 of 5 orders"), ("n", "Night 2,")] {
      press(game, typed, expected)
      before = screen(game)
      press(game, "\x1b", unsaved_question)
      expect not screen(game).contains("has counted")
      press(game, "n", before)
    }

    move_folder("away", "mine")
    game.type_text("\x1b")
    expect game.wait_for_exit(1s) == 0
    expect screen(open("--season mine/s", "Night 2,")).contains("137 splits")
  })
}

// The keys that lead from the first tally to each kind of screen.
const screens_after_tally: List<Text> = [
  "",
  left_arrow,
  "?",
  "k",
  "o",
  "o{doze}",
  "o{doze}{unload}",
  "r",
  "r {doze}",
  "n",
  "ng",
  "ngk",
  "n ",
  "n  ",
  "n \r",
  "n {doze}",
  "n{whole_night}".repeat(4) + "n",
]

test "on any screen and in any window, Esc either gets my nights saved, or warns me and asks"
    with scenarios {
  set_time_limit(120s)
  (typed, is_mended) = (each(screens_after_tally), each(false, true))
  (columns, rows) = each((78, 22), (40, 1), (16, 3))
  with_machine(() => {
    game = unsaved_game()
    fresh = read_file("s")
    game.type_text(typed)
    expect game.wait_for_exit(100ms) is none
    game.resize(columns, rows)
    if is_mended { set_free_bytes(1_000_000) }

    // The first two may only close what's open.
    for _ in 0..3 {
      game.type_text("\x1b")
      if game.wait_for_exit(200ms) is not none or screen(game).contains("Quit") { break }
    }

    said = words(screen(game))
    if is_mended {
      expect read_file("s") != fresh and not said.contains("saved")
      expect game.exit_code() == 0 or said.contains("Quit")
    } else {
      expect game.exit_code() is none
      expect said.contains(unsaved_question) and not said.contains("counted")
      game.type_text("y")
      expect game.wait_for_exit(1s) == 1
    }
  })
}

test "Ctrl-C and signals never ask, even if the season can't be saved" with scenarios {
  (typed, status) = each(("\x03", 130), ("", 143))
  with_machine(() => {
    game = unsaved_game()
    if typed == "" { game.signal(:term) } else { game.type_text(typed) }
    expect game.wait_for_exit(1s) == status
    expect game.terminal_output().contains(`kiln: s: the season wasn't saved: `)
  })
}

test "a start with no terminal begins no season, so the same command works on one" with scenarios {
  with_machine(() => {
    for _ in 0..2 {
      result = run_command("--season new --night 5")
      expect result.exit_code == 1 and result.stderr.contains("there's no terminal")
      expect read_file("new") is none
    }

    _ = open("--season new --night 5", "Night 5, the first of five")
  })
}

test "whatever makes a start fail, every file is left as it was" with scenarios {
  (name, night) = (each("new", "fresh", "played", "hello", "nowhere/new"), each("", "--night 1"))
  lack = each("terminal", "output", "input")
  with_machine(() => {
    open("--season fresh --night 1", "Night 1,").signal(:kill)
    earlier = open("--season played --night 1", "Night 1,")
    press(earlier, " {doze}", "Dawn.")
    earlier.signal(:kill)
    write_file("hello", "hello")

    before = files()
    game = start_command(
      "--season {name} {night}",
      piped_input: if lack == "input" { some("unread".bytes) } else { none },
      has_piped_output: lack == "output",
      has_terminal: lack != "terminal",
    )
    expect game.wait_for_exit(1s) == 1 and files() == before
  })
}

test "a new season is kept once its dusk has been shown, however the game ends" with scenarios {
  ending = each("Esc", "Ctrl-C", "hangup", "closed")
  with_machine(() => {
    game = open("--season s --night 5", "Night 5,")
    match ending {
      "Esc" => game.type_text("\x1b")
      "Ctrl-C" => game.type_text("\x03")
      "hangup" => game.signal(:hup)
      else => game.close_input()
    }

    expect game.wait_for_exit(1s) is not none
    _ = open("--season s", "Night 5,")
  })
}

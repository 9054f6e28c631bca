// These read the gauges off the whole screen, as a player does.
import ./firing { Move }
import ./player { Player, cells, words }
import ./pots { Form, Glaze, Melt, Reading }

// Returns the rows of a chamber's panel, with one space between words.
fn panel(screen: Str, level: Level) -> List<Text> {
  screen.lines().last_items(10)[..8].map(line => words(cells(line, level * 26, level * 26 + 26)))
}

fn one_place(tenths: Int) -> Text { (F64(tenths.abs()) / 10.0).to_fixed(1) }

fn is_strained(form: Form, log: [Reading]) -> Bool {
  climb = log[log.size - 1].climb
  climb < -form.max_fall or (climb > form.max_climb and not log.any(had => had.degrees >= 600))
}

// Returns what a pot's line has to say in place of its melting point, if anything.
fn warning(form: Form, log: [Reading]) -> Text? {
  damp = log[..log.find_where(had => had.degrees >= 600) else log.size]
  climbs = damp.count(had => had.climb > form.max_climb)
  falls = log.count(had => had.climb < -form.max_fall)
  if climbs >= 10 or falls >= 10 { return "cracked" }
  if not is_strained(form, log) { return none }
  "too fast! {if log[log.size - 1].climb > 0 { climbs } else { falls }}/10"
}

fn check_panel(rows: [Text], tonight: Night, fire: Firing, level: Level) {
  chamber = fire.kiln.chambers[level]
  had = fire.logs[level][fire.minute() - 1]
  arrow = ["▼", "", "▲"][had.climb.sign() + 1]
  name = ["Lower", "Middle", "Upper"][level]
  expect rows[0] == "{name} {had.degrees}° {arrow}{one_place(had.climb)}/min"

  // The fire's bar is within a cell of its fuel, and of its fresh wood's share of that.
  (embers, fresh) = (rows[1].count("█"), rows[1].count("▒"))
  expect ((embers + fresh) * 40_000 - min(chamber.fuel(), 40_000) * 14).abs() < 40_000
  expect (fresh * chamber.fuel() - (embers + fresh) * chamber.fresh).abs() <= chamber.fuel()

  expect rows[2].starts_with("smoke ")
  expect rows[2].ends_with(if had.is_smoky { "smoky" } else { "clean" })
  expect (rows[2].count("▓") * 125 - chamber.smoke).abs() <= 63
  expect rows[3].contains("damper {["shut", "1/4", "1/2", "3/4", "open"][chamber.damper]} ")

  draft = "draft {fire.kiln.draft(level, fire.sky()) * 100 / 1370}%"
  exhaust = " exhaust +{one_place(fire.kiln.inflow(level, fire.sky()).heat / 20)}°"
  expect rows[4] == if level == 0 { draft } else { draft + exhaust }

  for slot, pot in fire.shelves[level] {
    order = tonight.orders.first_where(wanted => wanted.place == Place { level, slot })
    title = match order {
      some(wanted) => "★{wanted.color.name} {pot.form.name}"
      none => "{pot.glaze.name} {pot.form.name}"
    }

    needs = "{order.map(wanted => "{wanted.air.name} ") else ""}{pot.glaze.melts}°"
    state = warning(pot.form, fire.logs[level]) else needs
    short = "{if order is none { "" } else { "★" }}{pot.form.name} {state}"
    in_full = "{title} {state}"
    room = if order is none { 23 } else { 24 }  // A spare pot has a blank in place of the star.
    expect rows[5 + slot] == if in_full.char_count() <= room { in_full } else { short }
  }
}

// Returns what's written in this color in each of a panel's rows.
fn in_color(frame: Frame, level: Level, color: ink.Rgb) -> List<Text> {
  lines = frame.runs().map(runs => {
    runs
      .map(part => if part.style.color == ink.terminal_color(color) {
        part.text
      } else {
        " ".repeat(part.text.char_count())
      })
      .join("")
  })

  panel(lines.join("\n"), level)
}

// A molten glaze's melting point glows, and a rate that strains any of the pots is a warning.
fn check_colors(frame: Frame, fire: Firing, level: Level) {
  had = fire.logs[level][fire.minute() - 1]
  expect in_color(frame, level, ink.alarm)[0].ends_with("/min")
    == fire.shelves[level].any(pot => is_strained(pot.form, fire.logs[level]))

  glowing = in_color(frame, level, ink.ember)
  for slot, pot in fire.shelves[level] {
    expect (glowing[5 + slot] == "{pot.glaze.melts}°")
      == (had.degrees >= pot.glaze.melts and warning(pot.form, fire.logs[level]) is none)
  }
}

test "all night, each panel shows its own chamber, and the air that its pots had" {
  set_time_limit(120s)
  var player = Player.new(each(1, 2)), smokes = List<Int>()
  for minute in 1..=clock.night_minutes {
    player.copy_the_potter(until: minute)
    frame = player.frame()
    screen = frame.text()
    expect screen.lines()[0].count("━") == minute / 25
    for level in 0..3 {
      check_panel(panel(screen, level), player.app.night, player.app.fire, level)
      check_colors(frame, player.app.fire, level)
      smokes.push(player.app.fire.kiln.chambers[level].smoke)
    }
  }

  // The night came close to the line from both sides.
  expect smokes.any(smoke => 480 <= smoke < 500) and smokes.any(smoke => 500 <= smoke < 520)
}

fn drafts(screen: Str) -> List<Int> {
  [0, 1, 2].map(level => {
    row = panel(screen, level)[4]
    row.trim_prefix("draft ").cut('%').0.to_int() else panic("there's no draft in {row}")
  })
}

fn exhausts(screen: Str) -> List<F64> {
  [0, 1, 2].map(level => {
    row = panel(screen, level)[4]
    (row.cut('+').1 else "0").trim_suffix("°").to_float() else panic("can't read {row}")
  })
}

test "a damper moves the gauges that its notice names, and no others" {
  (key, notice, draft_moves, above) = each(
    ("a", "Narrowed: less air for the lower, less heat for the middle.", [-1, 0, 0], 1),
    (
      "s",
      "Narrowed: less air for the middle and the lower, less heat for the upper.",
      [-1, -1, 0],
      2,
    ),
    ("d", "Narrowed: less air for the upper and the middle.", [0, -1, -1], 0),
    ("q", "Opened: more air for the lower, more heat for the middle.", [1, 0, 0], 1),
    ("w", "Opened: more air for the middle and the lower, more heat for the upper.", [1, 1, 0], 2),
    ("e", "Opened: more air for the upper and the middle.", [0, 1, 1], 0),
  )
  var player = Player.new()
  player.copy_the_potter(until: 300)
  player.press("aaaassssddddqqwwee")
  before = player.screen()
  player.press(key)
  after = player.screen()
  expect after.lines()[22].trim() == notice
  expect [0, 1, 2].map(level => (drafts(after)[level] - drafts(before)[level]).sign())
    == draft_moves
  if above > 0 {
    change = exhausts(after)[above] - exhausts(before)[above]
    expect if notice.starts_with("Opened") { change > 0.0 } else { change < 0.0 }
  }
}

test "each panel counts its own rings" {
  var player = Player.new()
  player.press("xccc")
  screen = player.screen()
  expect [0, 1, 2].map(level => panel(screen, level)[3].count("○")) == [4, 3, 1]
}

test "a ring's line fits the smallest window, whatever its three glazes show" {
  melts = [0, 1, 2].map(smoky_minutes => Melt { work: 4000, minutes: 2, smoky_minutes }) + [Melt {}]
  var widest = Glaze.all.map(glaze => {
    dabs = melts.map(melt => Dab { glaze, melt })
    dabs.max_by(dab => ink.width(ring_line(0, 0, [dab]))) else panic("there are no melts")
  })

  widest.sort_by(dab => ink.width(ring_line(0, 0, [dab])))
  line = ring_line(each(0..3), 599, widest.last_items(3))
  expect line.map(part => part.text).join("").trim_end().char_count() <= 78
}

test "a pot is \"too fast!\" in just the minutes that count toward its crack" {
  var player = Player.new(), warnings = Set<Int>()
  level = each(0..3)
  player.press("qqwwee")
  gentle_minutes = each(0, 200)
  for minute in 0..gentle_minutes + 300 {
    pace = if minute < gentle_minutes { 20 } else { 7 }
    if minute < gentle_minutes + 200 and minute % pace == 0 { player.press("{level + 1}") }
    player.skip_minutes(1)
    frame = player.frame()
    screen = frame.text()
    for other in 0..3 {
      check_colors(frame, player.app.fire, other)
      check_panel(panel(screen, other), player.app.night, player.app.fire, other)
    }

    if screen.contains("too fast!") { warnings.add(player.app.fire.reading(level).climb.sign()) }
  }

  // Rushed from the start, the pots crack as they climb. Dried first, they last until they fall.
  expect warnings.has(if gentle_minutes == 0 { 1 } else { -1 })
}

test "a dry chamber gives no warning as it's rushed, and a damp one beside it still does" {
  var player = Player.new(), quiet_minutes = 0, warned_minutes = 0
  for minute in 0..400 {
    if minute <= 180 and minute % 15 == 0 { player.press("1") }
    if minute == 360 { player.press("qq1111ee3333") }
    player.skip_minutes(1)
    if minute < 360 { continue }

    frame = player.frame()
    fire = copy player.app.fire
    for level in 0..3 {
      check_colors(frame, fire, level)
      check_panel(panel(frame.text(), level), player.app.night, fire, level)
    }

    if fire.reading(0).climb > 65 and fire.reading(0).degrees < 600 {
      expect not panel(frame.text(), 0).join(" ").contains("too fast!")
      quiet_minutes += 1
    }

    if panel(frame.text(), 2).join(" ").contains("too fast!") { warned_minutes += 1 }
  }

  expect quiet_minutes >= 10 and warned_minutes >= 10
}

test "the top line gives the weather that the kiln has, and its next change" {
  var player = Player.new(each(1..=4))
  spells = player.app.fire.forecast.spells
  starts = ["20:00", "22:30", "01:00", "03:30"]
  for spell, sky in spells {
    next = [1, 2, 3].first_where(later => later > spell and spells[later] != sky)
    forecast = next.map(later => ", then {spells[later].name} at {starts[later]}") else ""
    has_turned = spell > 0 and spells[spell - 1] != sky
    expect player.screen().contains("The weather turns to {sky.name}: {sky.effect}.") == has_turned
    expect player.screen().starts_with(" {starts[spell]} ")

    // Look at the first tick of the spell, and at its last.
    for ticks in [749, 1] {
      expect player.screen().lines()[0].contains("  {sky.name}{forecast}   wood")
      var expected = copy player.app.fire.kiln
      player.app.play(Move { action: :stoke, level: 0 })
      expected.stoke(0)
      for _ in 0..ticks {
        player.app.pass_time()
        expected.step(sky)
      }

      expect player.app.fire.kiln == expected
    }
  }
}

test "a rushed pot counts up its ten minutes, and then reads \"cracked\" until dawn" {
  var player = Player.cramped()
  for minute in 0..clock.night_minutes {
    if minute <= 180 and minute % 20 == 0 { player.press("1") }
    if minute == 360 { player.press("qq1111") }
    player.skip_minutes(1)
    if minute < 360 { continue }

    screen = player.screen()
    lines = copy panel(screen, 0)[5..]
    if minute + 1 == 373 {
      expect screen.starts_with(" 02:13 ")
      expect lines == ["bowl too fast! 7/10", "★red jar too fast! 9/10", "★dish too fast! 8/10"]
    }

    for slot, cracks_at in [376, 374, 375] {
      expect lines[slot].ends_with(" cracked") == (minute + 1 >= cracks_at)
    }
  }
}

test "a pot that has climbed too fast counts its falls from one" {
  var player = Player.new(), counts = List<Text>()
  player.press("qqww11")
  for minute in 0..clock.night_minutes {
    pace = if minute < 160 { 20 } else { 10 }
    if minute < 430 and minute % pace == 0 { player.press("1") }
    if minute == 464 { player.press("aaaa") }
    player.skip_minutes(1)
    line = panel(player.screen(), 0)[5]
    if line.cut_text("too fast! ").1 is some(used) { counts.push(used.trim_suffix("/10")) }
  }

  expect counts.join(" ") == "1 2 3 4 5 6 7 8 9 1 2 3 4 5 6 7 8"
}

import ./player { Player, cells, doze, pixels }
import ./pots { Air, Crack, Form, Glaze, Melt, Pot, Strain }

// Returns a player at dawn, who followed the old potter until `until`, and then let the fires die.
fn at_dawn(number: Int, until: Int = clock.night_minutes) -> Player {
  var player = Player.new(number)
  player.copy_the_potter(until)
  player.app.doze()
  player
}

// Returns the words beside the pot, with the lines joined up again.
fn story(frame: Frame) -> Text {
  beside = frame.text().lines()[1..16].map(line => cells(line, 26, 80))
  beside.filter(line => line != "").join(" ")
}

test "each pot's note has the figures of its own chamber" {
  var player = at_dawn(each(1, 2, 3))
  var peaks = Set<Int>()
  for level, name in ["lower", "middle", "upper"] {
    log = player.app.fire.logs[level]
    peak = log.map(reading => reading.degrees).sorted()[599]
    peaks.add(peak)
    for pot in copy player.app.night.start.shelves[level] {
      player.press(" ")
      molten = log.filter(reading => reading.degrees >= pot.glaze.melts)
      smoky = molten.count(reading => reading.is_smoky)
      told = story(player.frame())
      expect player.screen().lines()[0].contains("from the {name} chamber")
      expect told.contains("{pot.glaze.name} {pot.form.name}")
      expect told.contains("smoky for {smoky} of the {molten.size} minutes")
      expect told.contains(
        "had {molten.size} minutes at {pot.glaze.melts}° or more, peaking at {peak}°"
      )
    }
  }

  expect peaks.size == 3
}

test "each pot's chart has the heat and air of its own chamber" {
  var player = at_dawn(each(1, 2))
  for place in firing.places() {
    player.press(" ")
    melts = player.app.fire.shelves[place.level][place.slot].glaze.melts
    chart = pixels(player.frame())[32..44].map(row => copy row[7..79])

    // A column is 8 minutes and 20 seconds wide, which is 25 thirds of a minute.
    thirds = player.app.fire.logs[place.level].flat_map(reading => List.filled(3, reading))
    for x in 0..72 {
      stretch = thirds[x * 25..x * 25 + 25]
      molten = stretch.filter(reading => reading.degrees >= melts)
      counted = if molten.is_empty() { stretch } else { molten[..] }
      smoky = counted.count(reading => reading.is_smoky)
      air = ink.mix(ink.clean_air, ink.smoke, smoky * 100 / counted.size)
      color = if molten.is_empty() { ink.mix(air, ink.paper, 60) } else { air }
      expect chart.count(row => row[x] == color)
        == stretch.map(reading => (reading.degrees * 12).ceil_div(1350)).max()
    }
  }
}

// A column of a chart, as a player sees it. `smoke` is how far its color is from the legend's
// "clean" toward its "smoky", in percent, and means something only if it's bright.
data Bar { height: Int, is_bright: Bool, smoke: Int }

// Reads the chart that's in these rows of the screen.
fn bars(frame: Frame, top: Int, rows: Int) -> List<Bar> {
  chart = copy pixels(frame)[top * 2..(top + rows) * 2]
  List.filled_by(frame.columns - 8, x => {
    color = chart[rows * 2 - 1][7 + x]
    (from_clean, from_smoke) = (ink.distance(color, ink.clean_air), ink.distance(color, ink.smoke))
    Bar {
      height: chart.count(row => row[7 + x] == color),
      is_bright: min(from_clean, from_smoke) < ink.distance(color, ink.paper) / 2,
      smoke: from_clean * 100 / (from_clean + from_smoke),
    }
  })
}

test "a pot that was smoked by stoking in a steady rhythm isn't charted as clean" {
  var player = Player.new()
  player.session.resize((83, 24))
  for minute in 0..clock.night_minutes {
    is_due = if minute < 200 { minute % 20 == 0 } else { minute % 8 == 1 }
    if is_due { player.press("1") }
    player.skip_minutes(1)
  }

  player.press("   ")
  expect story(player.frame()).contains("smoky for 96 of the 128 minutes")
  molten = bars(player.frame(), 16, 6).filter(bar => bar.is_bright)
  expect molten.count(bar => bar.smoke > 50) * 2 > molten.size
}

test "with no colors, a chart still shows that a pot was smoked, and marks no air if nothing melted" {
  var player = Player.cramped()
  player.stoke_steadily(until: 480)
  player.press("z")
  player.stoke_steadily()
  player.press("   ")
  expect story(player.frame()).contains("celadon dish")
  expect story(player.frame()).contains("smoky for 108 of the 145 minutes")
  molten = bars(player.frame(), 15, 5).count(bar => bar.is_bright)
  expect player.screen().lines()[15..20].join("").count("#") * 2 > molten

  player.press("   ")
  for _ in 0..3 {
    player.press(" ")
    screen = player.screen()
    expect screen.contains("from the upper chamber")
    expect screen.lines()[20].trim()
      == "20:00  heat and air, bright while molten:  - clean  + mixed  # smoky   06:00"
    expect ["-", "+", "#"].all(mark => screen.count(mark) == 1)
  }
}

// Up to widths at which a minute has more than one column.
type Columns = Int where 78 <= it <= 700
type Minute = Int where 0 <= it < clock.night_minutes

// Returns the chart of a copper vase, whose glaze melts at 1120 degrees.
fn chart_of(columns: Columns, log: [Reading]) -> Frame {
  var frame = Frame.new((columns, 7))
  draw_chart(edit frame, 0, 6, Pot { glaze: :copper, form: :vase }.fire(log), log)
  frame
}

fn charted(columns: Columns, log: [Reading]) -> List<Bar> { bars(chart_of(columns, log), 0, 6) }

test "a chart shows as much smoke as the pot had, in any rhythm" (columns: Columns, beat: [Bool]) {
  if beat.is_empty() { return }
  log = List.filled_by(600, at => Reading {
    degrees: 1170,
    climb: 0,
    is_smoky: beat[at % beat.size],
  })

  shown = charted(columns, log)

  // Reading a percentage back from a color loses up to two points.
  expect (shown.sum(bar => bar.smoke) / shown.size - log.count(had => had.is_smoky) / 6).abs() <= 2
}

// Returns the characters in each of a chart's columns, apart from the blocks that draw its bar.
fn marks(frame: Frame) -> List<Text> {
  rows = frame.text().lines()[..6].map(line => line.pad_end(frame.columns).char_list())
  List.filled_by(frame.columns - 8, x => {
    rows.map(row => "{row[7 + x]}").filter(glyph => not " ▀▄█✗".contains(glyph)).join("")
  })
}

test "each molten column has the legend's character for its air, and no other column has one" (
  columns: Columns,
  beat: [(Bool, Bool)],
  is_cracked: Bool,
) {
  if beat.is_empty() { return }
  log = List.filled_by(600, at => {
    (is_molten, is_smoky) = beat[at % beat.size]
    Reading {
      degrees: if is_molten { 1120 } else { 1119 },
      climb: if is_cracked { -99 } else { 0 },
      is_smoky,
    }
  })

  frame = chart_of(columns, log)
  legend = Text(frame.text().lines()[6])
  shown = marks(frame)
  for x, mark in shown {
    // The night is cut into slices that fit both the minutes and the columns.
    slices = List.filled_by(600, slice => log[(x * 600 + slice) / shown.size])
    molten = slices.count(had => had.degrees == 1120)
    smoky = slices.count(had => had.degrees == 1120 and had.is_smoky)
    air = if smoky * 2 <= molten - smoky {
      "clean"
    } else if smoky < (molten - smoky) * 2 {
      "mixed"
    } else {
      "smoky"
    }

    if molten == 0 {
      expect mark == ""
    } else {
      expect legend.contains(" {mark} {air} ") and mark.char_count() == 1
    }
  }
}

test "a column that's just a third smoke is clean, and one that's just two thirds is smoky" {
  // At this width, a column is six minutes.
  log = List.filled_by(600, at => Reading { degrees: 1170, climb: 0, is_smoky: at % 6 < at / 6 })
  expect marks(chart_of(108, log))[..7].join("") == "---+###"
}

test "a chart misses no minute" (columns: Columns, minute: Minute, is_smoky: Bool) {
  // The glaze is molten for that minute alone, in air unlike the rest of the night's.
  var log = List.filled(600, Reading { degrees: 400, climb: 0, is_smoky: not is_smoky })
  log[minute] = Reading { degrees: 1120, climb: 0, is_smoky }
  shown = charted(columns, log)
  for x, bar in shown {
    is_then = x * 600 < (minute + 1) * shown.size and minute * shown.size < (x + 1) * 600
    expect bar.is_bright == is_then and bar.height == if is_then { 10 } else { 4 }
    if is_then {
      expect bar.smoke == if is_smoky { 100 } else { 0 }
    }
  }
}

test "a crack is told and marked at the time that it happened, on that pot alone" {
  var player = Player.new()
  player.press("ee")
  for _ in 0..6 {
    player.press("3")
    player.skip_minutes(8)
  }

  player.press(doze)
  for place in firing.places() {
    player.press(" ")
    form = player.app.fire.shelves[place.level][place.slot].form
    log = player.app.fire.logs[place.level]
    rushed =
      List.filled_by(600, minute => minute).filter(minute => log[minute].climb > form.max_climb)
    mark = player.screen().lines()[21].char_list().find('✗')
    expect (rushed.size >= 10) == (place.level == 2)
    if rushed.get(9) is some(minute) {
      expect story(player.frame())
        .contains("It cracked at {clock.wall_time(minute + 1)}, at {log[minute].degrees}°")
      expect mark == 7 + minute * 72 / 600
    } else {
      expect mark is none and not story(player.frame()).contains("racked")
    }
  }
}

test "the verdicts and the tally count an underfired pot of the right color as a miss" {
  var player = at_dawn(1, until: 400)
  var filled = 0, near_misses = 0, lines = List<Text>()
  for place in firing.places() {
    player.press(" ")
    pot = player.app.fire.pot_at(place)
    told = story(player.frame())
    order = player.app.night.orders.first_where(wanted => wanted.place == place) else {
      expect told.contains("Nobody ordered this one.")
      continue
    }

    name = "{order.color.name} {pot.pot.glaze.name} {pot.pot.form.name}".pad_end(22)
    if pot.crack is none and pot.melt.surface() == :glossy and pot.color() == order.color {
      filled += 1
      lines.push("✓ {name}filled")
      expect told.contains("✓ Order filled.")
    } else {
      if pot.crack is none and pot.color() == order.color { near_misses += 1 }
      lines.push("✗ {name}came out: {notes.title(pot)}")
      expect told.contains("✗ Wanted whole, glossy and {order.color.name}, from {order.air.name}")
    }
  }

  player.press(" ")
  screen = player.screen()
  sound = firing.places().count(place => player.app.fire.pot_at(place).is_sound())
  expect filled > 0 and near_misses > 0 and screen.contains("{filled} of 5 orders filled")
  expect screen.lines()[13..18].map(line => Text(line.trim())) == lines
  expect screen.contains("{sound} of 9 pots are sound, with {player.app.fire.wood} splits")
}

// Returns the pixels of a pot on its shelf, as it's drawn in a window of 80 by 24.
fn portrait(pot: Fired) -> List<ink.Rgb> {
  var frame = Frame.new((24, 14))
  shelf.draw(edit frame, 0, 0, 24, 14, [pot])
  pixels(frame).flat_map(row => copy row)
}

test "the pot in the picture is the pot in the note" {
  var player = at_dawn(1, until: 400)
  for place in firing.places() {
    player.press(" ")
    expect pixels(player.frame())[2..30].flat_map(row => copy row[1..25])
      == portrait(player.app.fire.pot_at(place))
  }
}

test "a pot is drawn in the color that it's said to have" {
  glaze = each(Glaze.all)
  melt = Melt { work: 4000, minutes: 60, smoky_minutes: each(0, 30, 60) }
  pot = Fired { pot: Pot { glaze, form: :jar }, melt, crack: none }
  drawn = portrait(pot)
  likeliest = Air.all
    .map(air => glaze.color_in(air))
    .max_by(color => drawn.count(pixel => ink.distance(pixel, color.rgb) < 25))
  expect likeliest == pot.color()
}

test "a crack, and each kind of surface, can be seen on a pot of any form" {
  pot = Pot { glaze: :shino, form: each(Form.all) }
  glossy = Fired { pot, melt: Melt { work: 4000, minutes: 60 }, crack: none }
  flawed = Strain.all.map(cause => Fired { ..glossy, crack: Crack { cause, minute: 9 } })
    + [100, 20_000].map(work => Fired { ..glossy, melt: Melt { work, minutes: 60 } })
  expect Set.of(([glossy, Fired { ..glossy, melt: Melt {} }] + flawed).map(portrait)).size == 6
}

// Stokes the lower chamber at this pace until 23:00, lets it cool, and rushes it at 02:00. Returns
// the player at dawn, and whether any pot was ever "too fast!".
fn reheated(pace: Int) -> (Player, Bool) {
  var player = Player.cramped(), was_warned = false
  for minute in 0..clock.night_minutes {
    if minute <= 180 and minute % pace == 0 { player.press("1") }
    if minute == 360 { player.press("qq1111") }
    player.skip_minutes(1)
    if player.screen().contains("too fast!") { was_warned = true }
  }

  (player, was_warned)
}

test "pots that have been to 680° don't crack as they're reheated" {
  var (player, was_warned) = reheated(15)
  log = copy player.app.fire.logs[0]
  expect notes.peak(log[..360]) == 680 and log[359].degrees == 410
  for name in ["shino bowl", "copper jar", "celadon dish"] {
    player.press(" ")
    expect player.screen().contains("Chalky {name}") and not player.screen().contains("racked")
  }

  expect not was_warned
}

test "pots that have only been to 562° still crack as they're reheated" {
  var (player, was_warned) = reheated(20)
  expect notes.peak(player.app.fire.logs[0][..360]) == 562 and was_warned
  for (name, time) in [
    ("shino bowl", "02:16"),
    ("copper jar", "02:14"),
    ("celadon dish", "02:15"),
  ] {
    player.press(" ")
    expect story(player.frame()).contains("Cracked chalky {name}")
    expect story(player.frame()).contains("while damp. It cracked at {time}")
  }
}

test "the tally lists the orders in the order of its shelf, after a swap too" {
  var player = Player.at_dusk()
  player.app.swap(Place { level: 1, slot: 1 }, Place { level: 2, slot: 1 })
  player.press(" ")
  player.skip_to_tally()
  listed = player.screen().lines().filter(line => line.contains("✗"))
  expect listed.map(line => Text(line.cut_text("came out").0.trim())) == [
    "✗ red copper jar",
    "✗ jade celadon dish",
    "✗ black tenmoku jar",
    "✗ amber celadon cup",
    "✗ green copper dish",
  ]
}

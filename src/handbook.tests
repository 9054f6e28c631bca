// These read the handbook off the screen, and hold the game to what it says.
import random
import ./clock
import ./firing { Move, Place }
import ./firings { pass_minutes, spell }
import ./kiln { Chamber, Damper, Kiln, Level }
import ./night { Night }
import ./player { Player, cells, left_arrow, right_arrow }
import ./pots { Glaze, Pot }
import ./season { Season }
import ./weather { Sky }

// Returns the words of the handbook's first page.
fn handbook_text() -> Text {
  var player = Player.at_dusk()
  player.session.resize((78, 22))
  player.press("?")
  player.words()
}

test "the handbook doesn't write off a pot that had a few minutes of each strain" {
  var player = Player.new(), warnings = 0
  player.press("qqww11")
  for minute in 0..clock.night_minutes {
    pace = if minute < 160 { 20 } else { 10 }
    if minute < 430 and minute % pace == 0 { player.press("1") }
    if minute == 464 { player.press("aaaa") }
    player.skip_minutes(1)
    if cells(player.screen().lines()[19], 0, 26).contains("too fast!") { warnings += 1 }
  }

  expect warnings == 17 and player.app.fire.pot_at(Place { level: 0, slot: 0 }).crack is none
  expect not handbook_text().contains(`10 minutes in all of "too fast!" crack a pot`)
}

// Each of the rest quotes a lesson in full, and fires pots or a kiln by its words. So neither the
// lesson nor the rule can change alone.
type Minutes = Int where 0 <= it <= 20

test "pots crack as the handbook says" (pot: Pot, climbing: Minutes, falling: Minutes) {
  text = handbook_text()
  expect text.contains(
    `Cracks 10 minutes in all of climbing "too fast!" crack a damp pot, `
      + `and 10 in all of falling "too fast!" crack any. 600° dries clay for good. Glaze`
  )

  (rise, fall) = (pot.form.max_climb, pot.form.max_fall)
  expect text.contains("{pot.form.name} ▲{rise / 10}.{rise % 10}° ▼{fall / 10}.{fall % 10}°")
  harmless = spell(10, 599, rise) + spell(10, 599, -fall)
  once_dry = spell(1, each(600, 1300), rise + 1) + spell(10, each(20, 599, 600), rise + 1)
  log = spell(climbing / 2, 20, rise + 1)
    + spell(falling / 2, 20, -fall - 1)
    + harmless
    + spell(climbing.ceil_div(2), 599, rise + 1)
    + once_dry
    + spell(falling.ceil_div(2), each(20, 1300), -fall - 1)
  expect (pot.fire(log).crack is not none) == (climbing >= 10 or falling >= 10)
}

test "glazes melt as the handbook says" (pot: Pot) {
  text = handbook_text()
  expect text.contains(
    "Melting 40 minutes at 50° over its melting point finishes a glaze, "
      + "and eight times as much makes it run. A test ring shows how far it has got. Color"
  )
  expect text.contains("{pot.glaze.name} {pot.glaze.melts}°")

  surfaces = [39, 40, 8 * 40 - 1, 8 * 40].map(
    minutes => pot.fire(spell(minutes, pot.glaze.melts + 50)).melt.surface()
  )
  expect surfaces == [:underfired, :glossy, :glossy, :ran]
}

test "glazes take the colors that the handbook says" (pot: Pot, clean: Minutes, smoky: Minutes) {
  if clean + smoky == 0 { return }
  text = handbook_text()
  expect text.contains(
    "Color Only the air while a glaze is molten counts, as it cools too. "
      + "Up to a third smoke is clean, and two thirds or more is smoky. Cracks"
  )

  melts = pot.glaze.melts
  row = text.cut_text("{pot.glaze.name} {melts}° ").1 else panic("the glaze isn't in the table")
  column = if smoky * 2 <= clean { 0 } else if smoky < clean * 2 { 1 } else { 2 }
  log = spell(clean, melts)
    + spell(smoky, melts, climb: -10, is_smoky: true)
    + spell(30, melts - 1, is_smoky: each(false, true))
  expect pot.fire(log).color().name == row.words().get(column)
}

fn later(take burning: Kiln, minutes: Int, sky: Sky) -> Kiln {
  for _ in 0..minutes * clock.ticks_per_minute { burning.step(sky) }
  burning
}

// Returns one chamber after three hours of a split at this pace, with its damper set like this.
fn stoked_every(pace: Int, damper: Damper, level: Level, sky: Sky) -> Chamber {
  var burning = Kiln {}
  burning.chambers[level].damper = damper
  for _ in 0..180 / pace {
    burning.stoke(level)
    burning = later(burning, pace, sky)
  }

  burning.chambers[level]
}

test "wood burns as the handbook says" {
  expect handbook_text().starts_with(
    "Wood A fresh split eats air and smokes, and its heat comes later. "
      + "Stoking a starved fire harder mostly wastes wood. Dampers"
  )

  // These embers need most of the air, so the heat drops if a split takes some of it.
  (level, sky) = (each(0..3), each(Sky.all))
  var glowing = Kiln {}
  glowing.chambers[level].embers = glowing.draft(level, sky) * 70
  var stoked = copy glowing
  stoked.stoke(level)
  (left, fed) = (later(glowing, 1, sky).chambers[level], later(stoked, 1, sky).chambers[level])
  expect fed.warmth < left.warmth and fed.smoke > left.smoke

  var lit = Kiln {}
  lit.stoke(level)
  expect later(lit, 3, sky).chambers[level].warmth * 5 < later(lit, 30, sky).chambers[level].warmth

  // Thirty more splits on a starved fire give less heat than three do on one that has air.
  starved = stoked_every(6, 1, level, sky)
  gained = stoked_every(3, 1, level, sky).warmth - starved.warmth
  expect starved.smoke >= 500 and gained < stoked_every(60, 4, level, sky).warmth
}

test "dampers work as the handbook says" (dampers: [Damper; 3], level: Level, sky: Sky) {
  expect handbook_text().contains(
    "Dampers Closing one gives its chamber and the one below less air, and sends less heat to "
      + "the one above. Smoke drifts uphill with the exhaust. Melting"
  )

  var open = Kiln {}
  for other, damper in dampers { open.chambers[other] = Chamber { warmth: 1_000_000, damper } }
  if dampers[level] > 0 {
    var closed = copy open
    closed.chambers[level].damper -= 1
    for other in 0..3 {
      expect (closed.draft(other, sky) - open.draft(other, sky)).sign()
        == if other == level or other == level - 1 { -1 } else { 0 }
    }

    if level < 2 {
      expect later(closed, 10, sky).chambers[level + 1].warmth
        < later(open, 10, sky).chambers[level + 1].warmth
    }
  }

  // Each fire is on the edge of smoking, so any smoke that reaches it shows.
  var clear = copy open
  for other in 0..3 { clear.chambers[other].embers = open.draft(other, sky) * 60 }
  var smoking = copy clear
  smoking.chambers[level].smoke = kiln.thickest_smoke
  for other in 0..3 {
    expect (smoking.next(other, sky).smoke > clear.next(other, sky).smoke)
      == (other == level or other == level + 1)
  }
}

test "each kind of weather does what the handbook says" {
  text = handbook_text()
  expect text.ends_with(
    "breeze: a steady draft calm: a lazy draft gale: a fierce draft fog: a weak, smoky draft "
      + "rain: wet wood that smokes frost: walls that lose heat Space close the handbook "
      + "→ glazing and seasons"
  )

  hot = Kiln { chambers: [Chamber { warmth: 1_000_000, damper: 0 }; 3] }
  expect hot.draft(0, :fog) < hot.draft(0, :calm) < hot.draft(0, :breeze) < hot.draft(0, :gale)
  expect Sky.all.min_by(sky => later(hot, 60, sky).chambers[0].warmth) == :frost

  usual = stoked_every(10, 2, 0, :breeze).smoke
  expect stoked_every(10, 2, 0, :fog).smoke > usual and stoked_every(10, 2, 0, :rain).smoke > usual
}

test "the advice at dusk is sound" {
  var player = Player.at_dusk()
  expect player.words().contains(
    "Light the lower chamber first, with a split every 20 seconds to start. "
      + "Its exhaust warms the next. "
      + "Hold each chamber some 50° above its glazes' melting points until a test ring says done. "
      + "Then narrow its damper to 1/4, or its pots may cool too fast and crack. "
      + "Air still counts as they cool. "
      + "An open damper keeps the air clean. For smoke, narrow it and keep stoking. Space begin"
  )

  // firing.tests has the pace, kiln.stet proves the exhaust, and the lesson on melting is above.
  (level, sky) = (each(0..3), each(Sky.all))
  expect stoked_every(10, 4, level, sky).smoke < 500 <= stoked_every(10, 0, level, sky).smoke
}

// Follows the old potter, but leaves one chamber alone once its ring says done, with its damper no
// wider than this. Returns how many of its pots cracked.
fn cracks_after_done(tonight: Night, level: Level, damper: Damper) -> Int {
  var fire = copy tonight.start, is_done = false
  for move in tonight.solution {
    is_done =
      is_done or fire.ring(level, fire.minute()).all(dab => dab.melt.work >= pots.work_to_melt)
    if move is some(hers) and not (is_done and hers.level == level) { fire.play(hers) }
    while is_done and fire.kiln.chambers[level].damper > damper {
      fire.play(Move { action: :close_damper, level })
    }

    pass_minutes(edit fire, 1)
  }

  [0, 1, 2].count(slot => fire.pot_at(Place { level, slot }).crack is not none)
}

test "after \"done\", a damper at 1/4 saves the pots that one left open would crack" {
  var left_open = 0
  for number in 1..=8 {
    tonight = Night.new(number)
    for level in 0..3 {
      expect cracks_after_done(tonight, level, 1) == 0
      left_open += cracks_after_done(tonight, level, 4)
    }
  }

  expect left_open > 0
}

test "the second page explains glazing, swaps and seasons, and fits the smallest window" {
  var player = Player.cramped()
  player.press("?{right_arrow}")
  text = player.words()
  expect text.starts_with("Glazing At any dusk, g lets you")
  for phrase in ["--season FILE", "five nights", "up to 30 splits", "k opens", "the 15 colors"] {
    expect text.contains(phrase)
  }

  expect text.contains(
    "Swaps There too, s picks up any pot and s again swaps it with one in another"
  )
  expect text.contains("refuses one if she can't see how to fill every order. Airs")
  expect text.ends_with("changes your season. Space close the handbook ← the kiln")
  player.press(left_arrow)
  expect player.words() == handbook_text()
}

// Returns the lines that dusk has between the woodpile and the advice.
fn Player.orders_at_dusk(edit self) -> List<Text> {
  screen = @screen()
  expect screen.contains("keep stoking.") and screen.lines()[21].contains("Space begin")
  after = screen.cut_text("these orders:").1 else panic("it isn't dusk")
  after.cut_text("Light the lower").0.trim().lines().map(line => Text(line.trim()))
}

test "dusk lists the orders where their pots now stand, and says if a chamber has none" {
  var player = Player.in_season(Season.new(1))
  player.app.swap(Place { level: 1, slot: 1 }, Place { level: 2, slot: 1 })
  expect player.orders_at_dusk() == [
    "Lower  smoky:  red copper jar  jade celadon dish",
    "Middle no orders",
    "Upper  clean:  black tenmoku jar  amber celadon cup  green copper dish",
  ]
}

test "dusk gives each order its own air, in a chamber that has orders for both" {
  var player = Player.in_season(Season.new(1))
  player.swap(Place { level: 0, slot: 1 }, Place { level: 2, slot: 2 })
  player.session.resize((each(78, 81, 400), 22))
  expect player.orders_at_dusk() == [
    "Lower  clean:  green copper dish",
    "Lower  smoky:  jade celadon dish",
    "Middle clean:  amber celadon cup",
    "Upper  clean:  black tenmoku jar",
    "Upper  smoky:  red copper jar",
    "The lower chamber is hard to fire: it has orders for both airs.",
    "The upper chamber is hard to fire: it has orders for both airs.",
    "Hold each first where only the softer glaze is molten, in that glaze's air,",
    "for long enough to settle its color. Then melt the other, in its own air.",
  ]
}

// Returns the name of each chamber that the screen says is hard to fire.
fn Player.said_to_be_hard(edit self) -> List<Text> {
  lines = @screen().lines().filter(line => line.contains("hard")).map(line => Text(line.trim()))
  lines.map(line => {
    Text(
      line.trim_prefix("The ").trim_suffix(" chamber is hard to fire: it has orders for both airs.")
    )
  })
}

const method = "first where only the softer glaze is molten, in that glaze's air, "
  + "for long enough to settle its color. Then melt the other, in its own air."

test "a swap that puts both airs in one chamber comes with a warning, and the way to fire it" {
  var player = Player.at_dusk()
  player.session.resize((78, 22))
  usual = player.screen()
  (jade_dish, amber_cup) = (Place { level: 0, slot: 2 }, Place { level: 1, slot: 1 })
  player.press("g")
  player.offer(jade_dish, amber_cup)
  expect player.said_to_be_hard() == ["lower"]

  player.press(" ")
  expect player.said_to_be_hard() == ["lower"] and player.words().contains("Hold it {method}")
  expect not player.words().contains("Hold each chamber some 50°")
  expect player.orders_at_dusk()[..4] == [
    "Lower  clean:  amber celadon cup",
    "Lower  smoky:  red copper jar",
    "Middle smoky:  jade celadon dish",
    "Upper  clean:  black tenmoku jar  green copper dish",
  ]

  player.press("g")
  player.offer(jade_dish, amber_cup)
  expect player.said_to_be_hard().is_empty()
  player.press(" ")
  expect player.screen() == usual
}

// Holds both screens to the orders as they now stand, and returns how many chambers are hard.
fn Player.check_warnings(edit self) -> Int {
  tonight = copy @app.night
  hard = [0, 1, 2]
    .filter(level => {
      Set.of(
        tonight.orders.filter(order => order.place.level == level).map(order => order.air)
      ).size == 2
    })
    .map(level => Text(["lower", "middle", "upper"][level]))
  @press("g")
  expect @said_to_be_hard() == hard
  expect @screen().count("ordered") == 5 and @screen().count("°  spare") == 4

  @press(" ")
  dusk = @words()
  expect @said_to_be_hard() == hard and dusk.contains(method) == not hard.is_empty()
  expect dusk.contains("Hold each chamber some 50°") == hard.is_empty()
  expect dusk.starts_with("20:00") and dusk.contains("Night at the Kiln")
  expect dusk.contains("Light the lower chamber") and dusk.contains("keep stoking. Space begin")
  for order in tonight.orders {
    pot = tonight.pot(order.place)
    expect dusk.contains("{order.color.name} {pot.glaze.name} {pot.form.name}")
  }

  hard.size
}

test "after any swaps, both screens name just the chambers with both airs, and it all fits" {
  set_time_limit(120s)
  var seen = Set<Int>(), rng = random.new(1)
  for number in 1..=12 {
    var player = Player.in_season(Season.new(number))
    for _ in 0..12 {
      // She's given only a moment, since a swap that's refused would show nothing new.
      player.app.offer(firing.places()[rng.below(9)], firing.places()[rng.below(9)])
      player.app.think()
      player.app.overlay = none
      seen.add(player.check_warnings())
    }
  }

  expect seen == Set.of([0, 1, 2])
}

test "the method for both airs gives both colors, and the handbook has it too" {
  var player = Player.cramped()
  player.press("?{right_arrow}")
  expect player.words()
    .contains("A chamber with orders for both airs is hard to fire. Hold it {method}")

  (softer, other, is_smoky) = (each(Glaze.all), each(Glaze.all), each(false, true))
  if softer.melts >= other.melts { return }
  log = spell(120, (softer.melts + other.melts) / 2, is_smoky: is_smoky)
    + spell(40, other.melts + 50, is_smoky: not is_smoky)
  for (glaze, wants_smoke) in [(softer, is_smoky), (other, not is_smoky)] {
    pot = Pot { glaze, form: :bowl }.fire(log)
    expect pot.is_sound() and pot.color() == if wants_smoke { glaze.smoky } else { glaze.clean }
  }
}

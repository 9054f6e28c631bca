// These glaze and swap pots by the keys, and read what came of it off the screen.
import tasks
import ./app { App }
import ./player {
  Player, cells, down_arrow, doze, left_arrow, pixels, right_arrow, unload, up_arrow, words,
}
import ./pots { Glaze, Pot }
import ./notes

fn at_dusk(number: Int = 1) -> Player {
  var player = Player.at_dusk(number)
  player.session.resize((78, 22))
  player
}

test "while I choose, I see each chamber's pots and orders, and what each glaze does" {
  var player = at_dusk(each(1..=10))
  player.press("g")
  lines = player.screen().lines().map(line => words(line))
  for place in firing.places() {
    pot = player.app.fire.shelves[place.level][place.slot]
    wanted = player.app.night.order_at(place)
      .map(order => "ordered {order.color.name}, from {order.air.name} air")
    expect lines[2 + place.level * 4].starts_with(["Lower", "Middle", "Upper"][place.level])
    expect lines[2 + place.level * 4 + place.slot].ends_with(
      "{pot.glaze.name} {pot.form.name} {pot.glaze.melts}° {wanted else "spare"}"
    )
  }

  for glaze in Glaze.all {
    colors = "{glaze.clean.name} {glaze.mixed.name} {glaze.smoky.name}"
    expect lines.has("{glaze.name} {glaze.melts}° {colors}")
  }
}

test "each spare pot can have each glaze, and no other pot changes" {
  var player = at_dusk(), expected = copy player.app.fire.shelves
  (spare, glaze) = (each(0..4), each(Glaze.all))
  place = player.app.night.spare_places()[spare]
  expected[place.level][place.slot].glaze = glaze
  player.glaze(spare, glaze)
  player.press(" ")
  expect player.app.is_running() and player.app.fire.shelves == expected
}

test "the arrows go both ways and wrap around, and leaving doesn't begin the firing or quit" {
  var player = at_dusk()
  player.press("g{up_arrow}")
  expect player.screen().contains("> copper dish")
  player.press("{up_arrow}{left_arrow}")
  expect player.screen().contains("> tenmoku vase")
  player.press("{down_arrow}{down_arrow}")
  expect player.screen().contains("> shino bowl")
  player.press(each(" ", "g", "\r", "\x1b"))
  expect player.screen().contains("Space begin") and not player.session.has_quit()
}

test "once the firing has begun, g does nothing" {
  var player = Player.cramped()
  player.press(each("", " ", doze, "{doze} ", "{doze}{unload}"))
  before = copy player.app
  player.press("g")
  expect player.app == before
}

test "a ring names a shared glaze once, and my glazes last through her firing and a retry" {
  var player = at_dusk()
  for spare in [1, 2] { player.glaze(spare, :celadon) }
  chosen = player.app.fire.shelves
  expect chosen[1].all(pot => pot.glaze == :celadon)

  player.press(" x")
  screen = player.screen()
  expect screen.lines()[1] == " Middle ring 20:00: celadon chalky dry"
  expect screen.lines()[20].trim() == "Ring: celadon dry"

  player.skip_to_tally()
  player.press("o")
  player.skip_to_tally()
  expect player.screen().contains("5 of 5 orders") and player.screen().contains("15 splits")
  expect player.app.fire.shelves == chosen

  var next = copy player
  next.press("n")
  expect next.app.night == Night.new(2)
  player.press("r")
  expect player.app.stage == :dusk and player.app.fire.shelves == chosen
}

test "in a season, just the colors that I lack are marked" {
  var player = Player.with_two_colors()
  player.press("{unload}ng")
  screen = player.words()
  expect screen.contains("copper 1120° green* blush red*")
  expect screen.contains("tenmoku 1180° black bronze* rust* * not in your cabinet")
  expect screen.count("*") == 13 + 1
}

const middle_bowl = Place { level: 1, slot: 0 }
const middle_jar = Place { level: 1, slot: 2 }
const upper_vase = Place { level: 2, slot: 1 }

// Returns the lines that name the pots, from the bottom of the hill to the top.
fn Player.pot_lines(edit self) -> List<Text> {
  lines = @screen().lines().map(line => cells(line, 19, 78))
  firing.places().map(place => words(lines[2 + place.level * 4 + place.slot]))
}

fn Player.keys(edit self) -> Text { words(@screen().lines()[21]) }

test "the screen gives the keys, and says in words which pot I'm holding" {
  var player = at_dusk()
  expect player.keys().contains("g glaze or swap pots")
  player.press("g")
  expect player.keys() == "↑↓ pot ←→ glaze s pick up Space done"

  player.point_at(Place { level: 2, slot: 0 })
  expect player.keys() == "↑↓ pot s pick up Space done"
  player.press(each("s", "S"))
  expect player.keys() == "↑↓ pot b put back Space done"

  player.point_at(middle_bowl)
  expect player.keys() == "↑↓ pot ←→ glaze s swap b put back Space done"
  expect player.screen().contains("You're holding the upper chamber's tenmoku jar.")
  expect player.pot_lines().filter(line => line.contains("held"))
    == ["tenmoku jar 1180° ordered black, from clean air held"]
}

test "two pots in one chamber aren't swapped, and closing the screen puts a pot back" {
  var player = at_dusk()
  player.press("g")
  usual = player.screen()
  player.offer(middle_bowl, middle_jar)
  expect player.screen().contains("Not swapped: pots in one chamber get the same heat and air")
  expect player.app.night == Night.new(1)

  player.point_at(upper_vase)
  expect player.screen().contains("You're holding the middle chamber's tenmoku bowl.")
  expect not player.screen().contains("Not swapped")
  player.press(each(" ", "g", "n", "\r", "\x1b"))
  expect player.app == App.new(1)
  player.press("g")
  expect player.screen() == usual
}

test "b puts a pot back from anywhere, and so does s in its own place" {
  var player = at_dusk()
  (place, typed) = each((upper_vase, "b"), (middle_bowl, "b"), (middle_bowl, "s"))
  player.press("g")
  player.point_at(place)
  before = player.screen()
  player.point_at(middle_bowl)
  player.press("s")
  player.point_at(place)
  player.press(typed)
  expect player.screen() == before and player.app.night == Night.new(1)
}

test "a swap that would make an order impossible isn't made, and I can offer the pot elsewhere" {
  var player = at_dusk()
  player.press("g")
  player.offer(Place { level: 0, slot: 1 }, upper_vase)
  expect player.screen()
    .contains("Not swapped: one chamber can't give a glaze both of its ordered colors.")
  expect player.app.night == Night.new(1)

  player.point_at(middle_bowl)
  player.press("s")
  player.wait_for_potter()
  expect player.pot_lines()[1] == "tenmoku bowl 1180° spare"
  expect player.pot_lines()[3] == "copper jar 1120° ordered red, from smoky air"
  expect not player.screen().contains("Not swapped") and not player.screen().contains("holding")
}

test "every refusal and every key fits the smallest window, beside a season's marks" {
  var player = Player.with_two_colors()
  player.press("{unload}r")
  player.app.note_save("the disk is full")
  refusal = each(night.SwapRefusal.all)
  player.app.overlay = :glazing(Hand { at: upper_vase, held: middle_bowl, refusal })
  expect player.screen().lines()[20].trim() == refusal.message
  expect player.keys() == "↑↓ pot ←→ glaze s swap b put back Space done practice not saved"
}

test "I'm still holding a pot after a look at the cabinet" {
  var player = Player.in_season(Season.new(1))
  player.press("gs")
  before = player.screen()
  player.press("ksk")
  expect player.screen() == before and before.contains("holding")
}

table Key  | typed: Str {
  up       | up_arrow
  down     | down_arrow
  far_down | "{down_arrow}{down_arrow}{down_arrow}"
  glaze    | right_arrow
  swap     | "s"
  put_back | "b"
  reopen   | "gg"
}

// Returns each pot's form, with its glaze and color too if it's ordered, in no particular order.
fn Player.stock(edit self) -> List<Text> {
  @pot_lines()
    .map(line => line.trim_suffix(" held"))
    .map(line => Text(if line.ends_with("spare") { line.words().list()[1] } else { line }))
    .sorted()
}

test "no keys add or lose a pot or an order, or glaze an ordered pot" (keys: List<Key>) {
  set_time_limit(120s)
  var player = at_dusk()
  player.press("g")
  usual = player.stock()
  for key in keys.first_items(20) {
    player.press(key.typed)
    player.wait_for_potter()
    expect player.stock() == usual
  }
}

const lower_bowl = Place { level: 0, slot: 0 }
const middle_cup = Place { level: 1, slot: 1 }

// Returns the words of a pot's screen, without the pictures.
fn story(screen: Str) -> Text {
  lines = screen.lines()
  words(lines[0] + " " + lines[1..15].map(line => cells(line, 26, 78)).join(" "))
}

test "a moved order stays an order, a moved spare can be glazed, and she fires my load" {
  var player = at_dusk()
  player.press("g")
  player.offer(middle_cup, upper_vase)
  player.press(right_arrow)
  expect player.pot_lines()[7] == "celadon cup 1160° ordered amber, from clean air"
  player.point_at(middle_cup)
  player.press(right_arrow)
  expect player.pot_lines()[4] == "copper vase 1120° spare"
  player.press("{left_arrow} ")

  dusk = player.words()
  expect dusk.contains("You have 111 splits")
  expect dusk.contains(
    "Middle no orders Upper clean: black tenmoku jar amber celadon cup green copper dish Light"
  )

  player.press(" ")
  expect words(cells(player.screen().lines()[18], 26, 52)) == "shino vase 1100°"
  expect words(cells(player.screen().lines()[18], 52, 78)) == "★amber cup clean 1160°"
  player.skip_to_tally()
  player.press("o{doze}")
  hers = player.unload().map(story)
  expect player.screen().contains("5 of 5 orders filled")
  expect hers[4].contains("middle chamber The old potter's pot White shino vase Nobody ordered")
  expect hers[7].contains("upper chamber The old potter's pot Amber celadon cup ✓ Order filled.")
}

// Returns a player at a season's first tally, who fired a rutile bowl in the lower chamber.
fn with_gold_bowl() -> (Player, List<Text>) {
  var player = Player.in_season(Season.new(1))
  player.glaze(1, :rutile)
  player.swap(middle_bowl, lower_bowl)
  player.fire_slowly()
  told = player.unload().map(story)
  (player, told)
}

fn Player.cabinet(self) -> List<Text> {
  (@app.season else panic("it's no season")).cabinet.map(exhibit => notes.title(exhibit.pot))
}

test "a moved pot is judged by the chamber it was fired in, and the next night has its usual load" {
  var (player, told) = with_gold_bowl()
  expect told[0].contains("from the lower chamber Gold rutile bowl")
  expect told[0].contains("smoky for 31 of the 101 minutes")
  expect told[3].contains("Chalky shino bowl") and told[3].contains("peaked at 284°")
  expect player.cabinet() == ["gold rutile bowl", "blush copper jar"]

  player.press("n")
  usual = Night.new(2)
  expect player.screen().contains("Night 2,") and player.screen().contains("137 splits")
  expect player.app.fire.shelves == usual.start.shelves and player.app.night.orders == usual.orders
}

test "a retry keeps my swaps, and swapping in practice leaves the cabinet alone" {
  var player = with_gold_bowl().0
  player.press("rg")
  expect player.screen().contains("practice") and player.pot_lines()[0] == "rutile bowl 1140° spare"
  player.offer(lower_bowl, middle_bowl)
  player.press(" ")
  player.fire_slowly()
  told = player.unload().map(story)
  expect told[0].contains("Peach shino bowl") and told[3].contains("Chalky rutile bowl")
  expect player.cabinet() == ["gold rutile bowl", "blush copper jar"]
}

test "rings go by where the pots now stand" {
  var player = at_dusk()
  player.swap(lower_bowl, middle_bowl)
  player.press(" z")
  expect words(player.screen().lines()[20]) == "Ring: tenmoku dry · copper dry · celadon dry"
  player.press("x")
  expect words(player.screen().lines()[20]) == "Ring: shino dry · celadon dry"
  expect player.screen().contains("Middle ring 20:00: shino chalky dry, celadon chalky dry")
}

test "a moved pot strains and cracks in its new chamber, and the one that left is spared" {
  var player = at_dusk()
  player.swap(lower_bowl, upper_vase)
  player.press(" ")
  for minute in 0..600 {
    if minute <= 180 and minute % 20 == 0 { player.press("1") }
    if minute == 360 { player.press("qq1111") }
    if minute >= 373 {
      gauge = words(cells(player.screen().lines()[17], 0, 26))
      expect gauge == if minute == 373 { "vase too fast! 9/10" } else { "shino vase cracked" }
    }

    player.skip_minutes(1)
  }

  expect story(player.unload()[7]).contains("from the upper chamber Chalky shino bowl")
}

test "the cutaway goes by where the pots now stand" {
  var player = Player.at_dusk()
  player.session.resize((120, 40))
  usual = pixels(player.frame())
  player.swap(lower_bowl, middle_bowl)
  expect pixels(player.frame()) == usual
  player.swap(lower_bowl, upper_vase)
  expect pixels(player.frame()) != usual
}

test "she fills every order of a load that her usual moves wouldn't, and so can I by the keys" {
  var player = Player.in_season(Season.new(1))
  player.swap(Place { level: 0, slot: 1 }, middle_bowl)
  expect player.app.night.solution != Night.new(1).solution
  player.press(" ")
  player.copy_the_potter()
  player.press(unload)
  expect player.screen().contains("5 of 5 orders filled")
  expect player.app.season?.orders_filled() == 5
  expect player.cabinet().all(name => not name.contains("copper jar"))

  player.press("o")
  player.skip_to_tally()
  expect player.screen().contains("The old potter's") and player.screen().contains("5 of 5 orders")
}

test "once the firing has begun, no pot can be swapped" {
  var player = Player.cramped()
  player.press(each("", " ", doze, "{doze}{unload}", "{doze}{unload}o"))
  before = copy player.app
  player.app.swap(lower_bowl, middle_bowl)
  expect player.app == before
}

// Draws the screen, which handles any keys and timers. Using a second of the processor fails it.
fn Player.answer_promptly(edit self) {
  self = tasks.isolated(limits: tasks.Limits { cpu: :total(1s) }, () => {
    var later = copy self
    _ = later.screen()
    later
  })
}

test "whichever two pots I offer, and however often, the game is never busy for a second" {
  set_time_limit(120s)
  var opened = at_dusk(each(7, 15, 20))
  opened.press("g")
  for one in firing.places() {
    for other in firing.places().filter(place => place.level > one.level) {
      var player = copy opened
      player.point_at(one)
      player.press("s")
      player.point_at(other)
      for typed in ["s", "", "ss", ""] {
        player.session.send_keys(typed)
        player.session.advance(300ms)
        expect player.answer_promptly() succeeds
      }
    }
  }
}

const copper_dish = Place { level: 0, slot: 1 }
const celadon_bowl = Place { level: 2, slot: 0 }
const no_way = "Not swapped: the old potter can't see how to fill every order that way."

test "she says that she's thinking, s does nothing meanwhile, and she needn't think twice" {
  set_time_limit(120s)
  var player = at_dusk(7)
  player.press("gs" + down_arrow.repeat(5))
  for press in 1..=30 {
    player.press(if press % 2 == 0 { "s" } else { "S" })
    player.session.advance(33ms)
    _ = player.screen()
    if press >= 15 {
      expect player.screen().lines()[20].trim() == "The old potter is thinking over that swap."
    }
  }

  player.wait_for_potter()
  refused = player.screen()
  expect refused.contains(no_way) and refused.contains("holding the lower chamber's copper dish.")
  expect not refused.contains("thinking") and player.app.night == Night.new(7)
  player.press("s")
  expect player.screen() == refused

  // It's the same swap from its other end, whatever the spare pots have had since.
  player.press(" ")
  player.glaze(0, :shino)
  player.press("g")
  for place in [celadon_bowl, copper_dish] {
    player.point_at(place)
    player.press("s")
  }

  expect player.screen().contains(no_way)
}

// Returns a player who has just asked for a swap that she has to think about.
fn pending(number: Int, one: Place, other: Place) -> Player {
  var player = at_dusk(number)
  player.press("g")
  for place in [one, other] {
    player.point_at(place)
    player.press("s")
  }

  expect player.app.is_thinking()
  player
}

test "keys that I type during a quick search do just what they'd have done after it" (
  keys: List<Key>,
) {
  set_time_limit(120s)
  var hasty = pending(1, Place { level: 0, slot: 1 }, middle_bowl), patient = copy hasty
  patient.wait_for_potter()
  for key in keys.first_items(6) {
    hasty.session.send_keys(key.typed)
    patient.press(key.typed)
    while patient.app.is_thinking() { patient.app.think() }
  }

  _ = hasty.screen()
  while hasty.app.is_thinking() {
    hasty.session.advance(1ms)
    expect not hasty.screen().contains("thinking")
  }

  expect hasty.app == patient.app
}

test "a slow swap is still made, in any window, and my other keys come after it" {
  set_time_limit(120s)
  (one, other) = (Place { level: 0, slot: 2 }, Place { level: 1, slot: 1 })
  var player = pending(20, one, other)
  player.session.resize(each((78, 22), (40, 10)))
  player.press("ss ")
  player.press("\x1b")
  expect not player.session.has_quit()
  player.wait_for_potter()
  expect player.app.night.pot(other) == Night.new(20).pot(one)
  expect player.session.has_quit()
}

test "a load that she has refused is let through once other swaps have shown her a way" {
  set_time_limit(120s)
  var player = at_dusk(15)
  [lower, middle, upper] = [Glaze.shino, :tenmoku, :celadon].map(glaze => {
    firing.places().first_where(place => player.app.night.pot(place) == Pot { glaze, form: :bowl })
      else panic("there's no such bowl")
  }) else panic("there are three")

  player.press("g")
  player.offer(lower, upper)
  expect player.screen().contains(no_way)

  // Three swaps reach that load, the fourth leaves it, and the last is the one that she refused.
  player.press("b")
  for (one, other) in [
    (upper, middle),
    (middle, lower),
    (middle, upper),
    (lower, upper),
    (lower, upper),
  ] {
    player.offer(one, other)
    expect not player.screen().contains("Not swapped")
  }
}

test "the cabinet waits for her answer, and a retry remembers her refusal" {
  set_time_limit(120s)
  var player = Player.in_season(Season.new(7))
  ask = "gs" + down_arrow.repeat(5) + "s"
  player.press(ask)
  while not player.screen().contains("is thinking") { player.session.advance(100ms) }
  expect player.keys() == "Ctrl-C quit"
  player.press("k")
  while player.screen().contains("is thinking") { player.session.advance(50ms) }
  expect player.screen().contains("Your cabinet")

  player.press("k")
  expect player.screen().contains(no_way)
  expect player.screen().contains("holding the lower chamber's copper dish.")
  player.press("  ")
  player.skip_to_tally()
  player.press("r" + ask)
  expect player.screen().contains(no_way)
}

test "the firing that she finds after a long search is always the same" {
  set_time_limit(120s)
  var player = at_dusk(20)
  player.swap(Place { level: 0, slot: 2 }, Place { level: 1, slot: 1 })
  player.press(" ")
  player.skip_to_tally()
  player.press("o{doze}")
  hers = player.unload().map(story)
  expect hers[2].contains("Amber celadon cup") and hers[2].contains("peaking at 1222°")
  expect hers[2].contains("smoky for 46 of the 155 minutes")
  expect hers[4].contains("Jade celadon dish") and hers[4].contains("peaking at 1215°")
  expect hers[4].contains("smoky for 76 of the 108 minutes")

  tally = player.screen()
  expect tally.contains("5 of 5 orders") and tally.contains("8 of 9 pots are sound, with 36 splits")
  expect player.keys().contains("o watch again")
}

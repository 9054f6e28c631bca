// These look at the cutaway on the whole screen, in a window of 120 by 40 unless they choose one.
import ./firings { pass_minutes }
import ./player { Player, pixels }
import ./pots
import ./weather { Forecast, Sky }

fn watcher() -> Player {
  var player = Player.new()
  player.session.resize((120, 40))
  player
}

// The cutaway has 29 rows of cells, below the top line.
fn cutaway(edit player: Player) -> List<List<Rgb>> { copy pixels(player.frame())[2..60] }

const layout = Layout.new(120, 58)

// Returns the color of each chamber's air, above the pots.
fn airs(edit player: Player) -> List<Rgb> {
  drawn = cutaway(edit player)
  [0, 1, 2].map(level => {
    drawn[layout.floor(level) - layout.height * 7 / 10][layout.start(level) + layout.span / 2]
  })
}

fn red(color: Rgb) -> Int { color >> 16 }

test "a chamber glows as it heats, and the one that's stoked glows most" {
  level = each(0..chamber_count)
  var player = watcher(), was = airs(edit player)[level]
  player.press("qqwwee")
  for _ in 0..4 {
    for _ in 0..3 {
      player.press("{level + 1}")
      player.skip_minutes(15)
    }

    now = airs(edit player)
    expect red(now[level]) > red(was) and now.count(air => red(air) >= red(now[level])) == 1
    was = now[level]
  }
}

test "smoke shows in the chamber that has it" {
  level = each(0..chamber_count)
  var player = watcher()
  player.press("aassdd" + "{level + 1}".repeat(3))
  player.wait(2)
  now = airs(edit player)
  expect player.app.fire.kiln.chambers[level].degrees() < 30
  expect now.find_min_by(air => ink.distance(air, soot)) == level
  expect ink.distance(now[level], soot) < 40
}

test "each damper's plate slides with its own keys" {
  level = each(0..chamber_count)
  var player = watcher()
  player.press("aassdd")
  for notch in 0..=kiln.wide_open {
    drawn = cutaway(edit player)
    for other in 0..chamber_count {
      plate_foot = drawn.find_last_where(row => row[layout.start(other + 1) - 1] == iron)
      opening = if other == level { layout.flue_height() * notch / 4 } else { 0 }
      expect plate_foot == layout.floor(other + 1) - 1 - opening
    }

    player.press(["q", "w", "e"][level])
  }
}

// Returns the cutaway in a window of any size, and where things are in it.
fn surveyed(edit player: Player) -> (List<List<Rgb>>, Layout) {
  frame = player.frame()
  height = (frame.rows - 11) * 2
  (copy pixels(frame)[2..2 + height], Layout.new(frame.columns, height))
}

// Counts the pixels of each chamber's firebox that match.
fn in_fireboxes(edit player: Player, matches: fn(Rgb) -> Bool) -> List<Int> {
  (drawn, plan) = surveyed(edit player)
  [0, 1, 2].map(level => {
    (left, floor) = (plan.start(level) + plan.wall, plan.floor(level))
    drawn[floor - plan.height..floor].sum(row => row[left..left + plan.firebox()].count(matches))
  })
}

// Until a chamber is red hot, nothing else in it is as bright as a flame.
fn flames(edit player: Player) -> List<Int> {
  in_fireboxes(edit player, color => red(color) >= 0xe0)
}

fn fresh_logs(edit player: Player) -> List<Int> {
  in_fireboxes(edit player, color => color == 0x4a2c16)
}

test "only the chamber that was stoked has flames, and they die down with its fire" {
  level = each(0..chamber_count)
  var player = Player.new()
  player.session.resize(each((78, 22), (120, 40)))
  expect flames(edit player) == [0, 0, 0]

  player.press("{level + 1}".repeat(3))
  player.wait(5)
  (young, logs) = (flames(edit player), fresh_logs(edit player))
  for other in 0..chamber_count {
    expect (young[other] > 0) == (other == level) and (logs[other] > 0) == (other == level)
  }

  // The logs have charred, and the embers burn on.
  player.wait(25)
  expect 0 < flames(edit player)[level] < young[level] and fresh_logs(edit player) == [0, 0, 0]

  player.skip_minutes(120)
  expect flames(edit player) == [0, 0, 0]
}

type Splits = Int where 0 <= it <= 4

// Returns the flames and the logs, ten minutes after each chamber had this many splits.
fn fires_after(splits: [Splits]) -> (List<Int>, List<Int>) {
  var player = watcher()
  for level, count in splits { player.press("{level + 1}".repeat(count)) }
  player.skip_minutes(10)
  (flames(edit player), fresh_logs(edit player))
}

test "a chamber's flames and logs are the same whatever burns in the others" (splits: [Splits; 3]) {
  (together, logs) = fires_after(splits)
  for level, count in splits {
    var own: [Splits; 3] = [0; 3]
    own[level] = count
    alone = fires_after(own)
    expect (together[level], logs[level]) == (alone.0[level], alone.1[level])
    expect (together[level] > 0) == (count > 0)
  }
}

// Counts the pixels downhill of the kiln that are some shade of firewood.
fn woodpile(edit player: Player) -> Int {
  (drawn, plan) = surveyed(edit player)
  shades = List.filled_by(101, percent => ink.mix(0x4a3320, ink.wood, percent))
  drawn.sum(
    row => row[..plan.left].count(color => shades.any(shade => ink.distance(color, shade) <= 3))
  )
}

test "the woodpile shrinks in step with the wood, and is gone only when the wood is" {
  set_time_limit(120s)
  var player = Player.new()
  player.session.resize(each((78, 22), (80, 24), (120, 40), (78, 50), (200, 22)))
  full = woodpile(edit player)
  var sizes: List<Int> = [full]
  for wood in reverse 0..111 {
    // Time passes too, under each kind of sky that the night has.
    player.press("{wood % 3 + 1}")
    player.skip_minutes(5)
    size = woodpile(edit player)
    expect player.app.fire.wood == wood and (size > 0) == (wood > 0) and size <= sizes[0]
    expect (size * 111 - full * wood).abs() < 111
    sizes.insert(0, size)
  }

  expect sizes[50] < sizes[111]
}

test "a night with more wood has a larger pile, from dusk on" {
  piles = [1, 2, 3, 4, 5].map(number => {
    var player = Player.at_dusk(number)
    player.session.resize((120, 40))
    (player.app.fire.wood, woodpile(edit player))
  })

  for (wood, size) in piles {
    expect (size - piles[0].1).sign() == (wood - piles[0].0).sign()
  }
}

// Returns which pixels of a stand's place are lighter than a cold chamber's air.
fn outline(drawn: [List<Rgb>], stand: Stand) -> List<List<Bool>> {
  drawn[stand.floor - stand.height..stand.floor].map(row => {
    row[stand.left..stand.left + stand.width].map(color => red(color) > 0x60)
  })
}

test "each chamber is drawn with its own pots, in their order" {
  var player = watcher()
  drawn = cutaway(edit player)
  for place in firing.places() {
    stand = layout.stand(place.level, place.slot)
    var alone = Picture.new(120, 29), frame = Frame.new((120, 29))
    pot_art.draw_in_kiln(edit alone, player.app.fire.pot_at(place).pot.form, stand, brick, brick)
    alone.show(edit frame, 0, 0)
    expect outline(drawn, stand) == outline(pixels(frame), stand)
  }
}

test "smoke rises over the chamber that has it, and the chimney shows only the upper one" {
  level = each(0..chamber_count)
  var lit = watcher(), cold = watcher()
  lit.press("aassdd" + "{level + 1}".repeat(3))
  cold.press("aassdd")
  lit.wait(2)
  cold.wait(2)
  (smoky, clear) = (cutaway(edit lit), cutaway(edit cold))
  for other in 0..chamber_count {
    (x, y) = (layout.start(other) + layout.span / 2, layout.floor(other) - layout.height - 1)
    expect (smoky[y][x] != clear[y][x]) == (other == level)
  }

  (x, y) = (layout.start(chamber_count) + layout.chimney_width() / 2, layout.chimney_top() - 1)
  expect (smoky[y][x] != clear[y][x]) == (level == kiln.top)

  lit.skip_minutes(30)
  cold.skip_minutes(30)
  foot = layout.floor(chamber_count) - 1
  expect (red(cutaway(edit lit)[foot][x]) > red(cutaway(edit cold)[foot][x])) == (level == kiln.top)
}

// Returns the picture of an unlit kiln at that minute.
fn unlit(forecast: Forecast, minute: Int) -> List<List<Rgb>> {
  var fire = Firing.new([[pots.Pot { glaze: :copper, form: :vase }; 3]; 3], forecast, 0)
  pass_minutes(edit fire, minute)
  var frame = Frame.new((78, 11))
  draw(edit frame, 0, 11, fire)
  pixels(frame)
}

test "the sky shows the weather of the moment, and is darkest in the middle of the night" {
  spells = [Sky.rain, :frost, :fog, :gale]
  for index, now in spells {
    minute = index * 150 + 75
    shown = unlit(Forecast { spells }, minute)
    expect Sky.all.filter(sky => unlit(Forecast.steady(sky), minute) == shown) == [now]
  }

  light = [0, 300, 600].map(minute => unlit(Forecast.steady(:calm), minute)[4].sum(red))
  expect light[1] < min(light[0], light[2])
}

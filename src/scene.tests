// These look at the cutaway on the whole screen, in a window of 120 by 40.
import ./clock
import ./player { Player, pixels }

fn watcher() -> Player {
  var player = Player.new()
  player.session.resize((120, 40))
  player
}

// The cutaway has 29 rows of cells, below the top line.
fn cutaway(edit player: Player) -> List<List<Rgb>> { copy pixels(player.frame())[2..60] }

const layout = Layout.new(120, 58)

// Returns the color of each chamber's air, above the pots.
fn airs(edit player: Player) -> List<Rgb> {
  drawn = cutaway(edit player)
  [0, 1, 2].map(level => {
    drawn[layout.floor(level) - layout.height * 7 / 10][layout.start(level) + layout.span / 2]
  })
}

fn red(color: Rgb) -> Int { color >> 16 }

test "a chamber glows as it heats, and the one that's stoked glows most" {
  level = each(0..chamber_count)
  var player = watcher(), was = airs(edit player)[level]
  player.press("qqwwee")
  for _ in 0..4 {
    for _ in 0..3 {
      player.press("{level + 1}")
      for _ in 0..15 * clock.ticks_per_minute { player.app.pass_time() }
    }

    now = airs(edit player)
    expect red(now[level]) > red(was) and now.count(air => red(air) >= red(now[level])) == 1
    was = now[level]
  }
}

test "smoke shows in the chamber that has it" {
  level = each(0..chamber_count)
  var player = watcher()
  player.press("aassdd" + "{level + 1}".repeat(3))
  player.wait(2)
  now = airs(edit player)
  expect player.app.fire.kiln.chambers[level].degrees() < 30
  expect now.find_min_by(air => ink.distance(air, soot)) == level
  expect ink.distance(now[level], soot) < 40
}

test "each damper's plate slides with its own keys" {
  level = each(0..chamber_count)
  var player = watcher()
  player.press("aassdd")
  for notch in 0..=kiln.wide_open {
    drawn = cutaway(edit player)
    for other in 0..chamber_count {
      plate_foot = drawn.find_last_where(row => row[layout.start(other + 1) - 1] == iron)
      opening = if other == level { layout.flue_height() * notch / 4 } else { 0 }
      expect plate_foot == layout.floor(other + 1) - 1 - opening
    }

    player.press(["q", "w", "e"][level])
  }
}

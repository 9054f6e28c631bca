import sim
import system { FakeDisk }
import ./firings { following_her }
import ./player { Player }

with Fs, Disk, FileInfo, FileControl = FakeDisk.new()

// Returns a season from night 1, in which each of these nights was either won or dozed through.
fn played(wins: [Bool]) -> Season {
  var so_far = Season.new(1)
  for round, is_won in wins {
    tonight = so_far.night(round)
    so_far.count(tonight, following_her(tonight, until: if is_won { 600 } else { 0 }))
  }

  so_far
}

test "a season reads back as it was saved, after each night" {
  expect load("s") is none
  create("s", Season.new(1))
  for nights in 0..=5 {
    so_far = played([true, false, true, true, true][..nights])
    save("s", so_far)
    expect load("s") == so_far
  }

  expect create("s", Season.new(1)) fails io.Error { reason: :exists, .. }
}

test "a file that's cut short, added to or changed in any bit is refused" {
  whole = encode(played([true]))
  expect decode(whole + ['\n']) fails :damaged
  for at in 0..whole.size {
    expected = if at < heading.size { Problem.not_a_season } else { :damaged }
    expect problem_with(whole[..at]) == expected
    for bit in 0..8 {
      var changed = copy whole
      changed[at] ^= u8(1 << bit)
      expect problem_with(changed) == expected
    }
  }
}

fn problem_with(contents: [u8]) -> Problem? {
  _ = decode(contents) catch problem { return problem }
  none
}

test "a season that breaks the rules is refused, even with the right checksum" {
  (honest, forged) = each(
    (`"first":1`, `"first":1000`),
    (`"filled":5`, `"filled":6`),
    (`"wood_left":15`, `"wood_left":-1`),
    (`"outcomes":[`, `"outcomes":[{"filled":0,"wood_left":0},`),
    (`"work":`, `"work":99`),
    (`"glaze":"tenmoku"`, `"glaze":"shino"`),
    (`"smoky_minutes":0`, `"smoky_minutes":9000000000000000000`),
  )
  body = json.encode(played([true; 5])).replace(honest, forged)
  expect decode("{first_line(body)}\n{body}") fails :damaged
}

test "a save never replaces another game's nights, or something that isn't a season" {
  theirs = each(
    encode(played([true])),
    encode(played([false; 3])),
    encode(Season.new(2)),
    copy "hello".bytes,
  )
  Fs.files["s"] = theirs
  expect save("s", played([false, false])) fails Problem(_)
  expect Fs.files["s"] == theirs
}

test "a kill or a failing disk during a save leaves the old season or the new" {
  (before, after) = (played([true]), played([true, true]))
  create("s", before)
  simulate(() => sim.with_crashes(() => {
    save("s", after) catch _ {}
  }))

  expect load("s") == before or load("s") == after
}

test "so does a power cut, and a save that returned has lasted" {
  (before, after) = (played([]), played([true]))
  create("s", before)
  Disk.power_loss_after = each(0..10)
  var is_saved = true
  save("s", after) catch _ { is_saved = false }
  Disk.restart(each(0..10))
  expect load("s") == after or (load("s") == before and not is_saved)
}

test "a new season that can't be written leaves no file, wherever the disk fails" {
  Fs.failing_changes = [each(0..10)]
  var is_created = true
  create("s", Season.new(1)) catch _ { is_created = false }
  expect Fs.files.keys() == if is_created { ["s"] } else { List<Text>() }
}

test "a new season isn't discarded once another game has played a night of it" {
  create("s", Season.new(1))
  save("s", played([false]))
  discard("s", Season.new(1))
  expect load("s") == played([false])
}

const after_one_night = "Night at the Kiln season 3255418241\n"
  + `{"first":1,"outcomes":[{"filled":4,"wood_left":20}],"cabinet":[`
  + `{"round":0,"place":{"level":0,"slot":1},"pot":{"pot":{"glaze":"copper","form":"jar"},`
  + `"melt":{"work":11984,"minutes":203,"smoky_minutes":129}}},`
  + `{"round":0,"place":{"level":1,"slot":0},"pot":{"pot":{"glaze":"tenmoku","form":"bowl"},`
  + `"melt":{"work":4501,"minutes":100,"smoky_minutes":0}}},`
  + `{"round":0,"place":{"level":1,"slot":2},"pot":{"pot":{"glaze":"shino","form":"jar"},`
  + `"melt":{"work":14363,"minutes":146,"smoky_minutes":0}}}]}`
  + "\n"

test "a night in which I follow her until 03:30 is saved as exactly this text" {
  var player = Player.in_season(Season.new(1))
  player.press(" ")
  player.copy_the_potter(until: 450)
  player.skip_to_tally()
  save("s", player.app.season else panic("it's no season"))
  expect io.read_text("s") == after_one_night
}

test "that text opens at the second dusk, with its wood and its cabinet" {
  io.save("s", after_one_night)
  var player = Player.in_season(load("s") else panic("there's no file"))
  dusk = player.screen()
  expect dusk.contains("Night 2,") and dusk.contains("127 splits of wood, 20 of them carried")
  player.press("k")
  for phrase in ["3 of 15 colors", "✓ blush", "✓ black", "✓ white"] {
    expect player.screen().contains(phrase)
  }
}

import ./clock

fn Kiln.wait(edit self, minutes: Int, sky: Sky) {
  for _ in 0..minutes * clock.ticks_per_minute { @step(sky) }
}

// Returns a kiln whose chambers have each had a split every `pace` minutes for three hours.
fn fired(dampers: [Damper; 3], sky: Sky, pace: Int = 15) -> Kiln {
  var kiln = Kiln {}
  for level, damper in dampers { kiln.chambers[level].damper = damper }
  for _ in 0..180 / pace {
    kiln.wait(pace - 3, sky)
    for level in 0..chamber_count { kiln.stoke(level) }
    kiln.wait(3, sky)
  }

  kiln
}

test "a kiln with no wood stays cold and clean" {
  var kiln = Kiln {}
  kiln.wait(600, each(Sky.all))
  expect kiln == Kiln {}
}

test "a split smokes first, and gives most of its heat after the smoke has cleared" {
  var kiln = Kiln {}
  kiln.chambers[0].damper = 1
  kiln.stoke(0)
  kiln.wait(3, :breeze)
  early = kiln.chambers[0]
  kiln.wait(9, :breeze)
  cleared = kiln.chambers[0]
  kiln.wait(40, :breeze)
  expect early.smoke > 400 and early.warmth * 8 < kiln.chambers[0].warmth
  expect cleared.smoke < 100 and cleared.warmth * 2 < kiln.chambers[0].warmth
}

test "a fire warms the chambers above it, less with each step, and never the one below" {
  var kiln = Kiln {}
  for _ in 0..10 {
    kiln.stoke(1)
    kiln.wait(15, :breeze)
  }

  expect kiln.chambers[0].warmth == 0
  expect kiln.chambers[1].degrees() > kiln.chambers[2].degrees() > outside_degrees + 30
}

test "over hours, a closed middle damper smokes its chamber and the lower, and cools the upper" {
  sky = each(Sky.all)
  open = fired([3, 4, 3], sky).chambers
  closed = fired([3, 1, 3], sky).chambers
  expect closed[1].smoke > open[1].smoke + 300
  expect closed[0].smoke > open[0].smoke + 100
  expect closed[2].degrees() < open[2].degrees() - 20
}

test "a starved fire gains from a closed damper below it, since it gets less smoke" {
  smoking = Chamber { warmth: 1_000_000, smoke: thickest_smoke, damper: wide_open }
  starved = Chamber { warmth: 1_000_000, embers: 60_000, damper: 2 }
  open = Kiln { chambers: [smoking, starved, Chamber {}] }
  closed = Kiln { chambers: [Chamber { ..smoking, damper: 3 }, starved, Chamber {}] }
  expect closed.inflow(1, :breeze).heat < open.inflow(1, :breeze).heat
  expect closed.next(1, :breeze).warmth > open.next(1, :breeze).warmth
}

test "stoking a choked fire harder gives smoke and less heat" {
  patient = fired([2, 2, 2], :breeze, pace: 10).chambers[0]
  hasty = fired([2, 2, 2], :breeze, pace: 5).chambers[0]
  expect hasty.smoke > 900 and hasty.degrees() < patient.degrees()
}

test "wet wood smokes more, and a gale clears the air" {
  usual = fired([3, 3, 3], :breeze).chambers[0].smoke
  expect fired([3, 3, 3], :rain).chambers[0].smoke > usual
  expect fired([3, 3, 3], :gale).chambers[0].smoke < usual
}

test "frost takes the heat from the walls, and the air is weak in a calm and weaker in fog" {
  var mild = Kiln { chambers: [Chamber { warmth: 1_000_000, damper: 0 }; 3] }
  drafts = [Sky.fog, :calm, :breeze, :gale].map(sky => mild.draft(0, sky))
  expect drafts[0] < drafts[1] < drafts[2] < drafts[3]

  // A gale draws more heat up the flue than frost does, so this difference comes from the walls.
  var frosty = copy mild
  mild.wait(60, :gale)
  frosty.wait(60, :frost)
  expect frosty.chambers[0].degrees() < mild.chambers[0].degrees() - 5
}

test "however hard it's fired, a chamber stays under 1,500 degrees" {
  var kiln = Kiln { chambers: [Chamber { damper: wide_open }; 3] }
  sky = each(Sky.all)
  pace = each(3..9)
  for _ in 0..600 / pace {
    for level in 0..chamber_count { kiln.stoke(level) }
    kiln.wait(pace, sky)
    expect kiln.chambers.all(chamber => chamber.degrees() < 1500)
  }
}

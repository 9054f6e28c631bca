import ./firings { pass_minutes }

const shelf = [
  Pot { glaze: :copper, form: :vase },
  Pot { glaze: :shino, form: :cup },
  Pot { glaze: :tenmoku, form: :jar },
]

fn lit(wood: Size) -> Firing { Firing.new([shelf; 3], Forecast.steady(:breeze), wood) }

// Stokes the lowest chamber, with its damper open, every eight minutes.
fn Firing.roar(edit self, minutes: Int) {
  while @kiln.chambers[0].damper < kiln.wide_open { @play(Move { action: :open_damper, level: 0 }) }
  for _ in 0..minutes / 8 {
    @play(Move { action: :stoke, level: 0 })
    pass_minutes(edit self, 8)
  }
}

test "a move that can't be made is refused, with the reason" {
  var firing = lit(1)
  firing.play(Move { action: :stoke, level: 2 })
  expect firing.play(Move { action: :stoke, level: 0 }) fails :no_wood

  for _ in 0..2 { firing.play(Move { action: :open_damper, level: 0 }) }
  expect firing.play(Move { action: :open_damper, level: 0 }) fails :already_open
  for _ in 0..2 { firing.play(Move { action: :close_damper, level: 1 }) }
  expect firing.play(Move { action: :close_damper, level: 1 }) fails :already_shut
  for _ in 0..rings_per_chamber { firing.play(Move { action: :pull_ring, level: 1 }) }
  expect firing.play(Move { action: :pull_ring, level: 1 }) fails :no_rings
  expect firing.rings_left(0) == rings_per_chamber

  pass_minutes(edit firing, 700)
  expect firing.play(Move { action: :close_damper, level: 2 }) fails :after_dawn
  expect firing.logs.all(log => log.size == 600)
}

test "the same pot comes out differently in a chamber that had a different night" {
  var firing = lit(100)
  firing.roar(400)
  expect firing.pot_at(Place { level: 0, slot: 0 }).color() != :chalky
  expect firing.pot_at(Place { level: 2, slot: 0 }).color() == :chalky
}

test "a ring shows each glaze as it was when the ring was pulled" {
  var firing = lit(100)
  firing.roar(360)
  firing.play(Move { action: :pull_ring, level: 0 })
  slot = each(0..pots_per_chamber)
  pot = firing.pot_at(Place { level: 0, slot })
  firing.roar(80)
  expect firing.ring(0, firing.rings[0][0])[slot] == Dab { glaze: pot.pot.glaze, melt: pot.melt }
  expect pot.melt.minutes > 0 and firing.pot_at(Place { level: 0, slot }).melt != pot.melt
}

test "the kiln has each spell of weather in its turn" {
  spells = [Sky.fog, :gale, :rain, :frost]
  var firing = Firing.new([shelf; 3], Forecast { spells }, 100), bare = Kiln {}
  for sky in spells {
    for _ in 0..10 {
      expect firing.sky() == sky
      firing.play(Move { action: :stoke, level: 0 })
      pass_minutes(edit firing, 15)
      bare.stoke(0)
      for _ in 0..75 { bare.step(sky) }
      expect firing.kiln == bare
    }
  }

  expect firing.is_over()
}

test "any moves can be played through to dawn" (steps: List<(Move, u8)>, sky: Sky) {
  var firing = Firing.new([shelf; 3], Forecast.steady(sky), 5)
  for (move, ticks) in steps {
    firing.play(move) catch _ {}
    for _ in 0..ticks { firing.advance() }
  }

  pass_minutes(edit firing, 600)
  expect firing.is_over() and places().all(place => firing.pot_at(place).color() == :chalky)
}

test "the pace that's advised at dusk, a split every 20 seconds, cracks nothing" {
  var firing = Firing.new([shelf; 3], Forecast.steady(each(Sky.all)), 100)
  for _ in 0..each(0..3) { firing.play(Move { action: :open_damper, level: 0 }) }
  for _ in 0..20 {
    firing.play(Move { action: :stoke, level: 0 })
    pass_minutes(edit firing, 20)
  }

  expect firing.reading(0).degrees > pots.dry_degrees
  expect places().all(place => firing.pot_at(place).crack is none)
}

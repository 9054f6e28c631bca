import ./firings { spell }

const copper_vase = Pot { glaze: :copper, form: :vase }

fn color_after(smoky_minutes: Size) -> Color {
  copper_vase.fire(spell(smoky_minutes, 1170, is_smoky: true) + spell(60 - smoky_minutes, 1170))
    .color()
}

test "copper is green up to a third smoke, red from two thirds, and blush between" {
  expect color_after(each(0, 20)) == :green
  expect color_after(each(21, 39)) == :blush
  expect color_after(each(40, 60)) == :red
}

test "smoke leaves no mark on a glaze that isn't molten" {
  expect copper_vase.fire(spell(300, 1119, is_smoky: true) + spell(60, 1170)).color() == :green
}

test "a glaze is dry, underfired, glossy or running, by its heat work" {
  expect copper_vase.fire([]).melt.surface() == :dry
  expect copper_vase.fire(spell(600, 1119)).melt.surface() == :dry
  expect copper_vase.fire(spell(39, 1170)).melt.surface() == :underfired
  expect copper_vase.fire(spell(each(40, 319), 1170)).melt.surface() == :glossy
  expect copper_vase.fire(spell(320, 1170)).melt.surface() == :ran
}

test "ten minutes of fast climb crack damp clay, even with a rest between" {
  rush = spell(5, 300, climb: 56)
  expect copper_vase.fire(rush + spell(20, 320) + rush).crack == Crack { cause: :steam, minute: 29 }
  expect copper_vase.fire(spell(9, 300, climb: 200)).crack is none
  expect copper_vase.fire(spell(99, 300, climb: 55)).crack is none
  expect copper_vase.fire(spell(99, 600, climb: 200)).crack is none
}

test "drying undoes no crack, and is no help against a fall" {
  dried = spell(1, 600)
  expect copper_vase.fire(spell(10, 300, climb: 56) + dried).crack
    == Crack { cause: :steam, minute: 9 }
  expect copper_vase.fire(spell(9, 300, climb: 56) + dried + spell(99, 300, climb: 56)).crack
    is none
  expect copper_vase.fire(dried + spell(10, 300, climb: -49)).crack
    == Crack { cause: :chill, minute: 10 }
}

test "a fall that cracks a dish spares a cup" {
  log = spell(10, 1100, climb: -50)
  expect Pot { glaze: :shino, form: :dish }.fire(log).crack == Crack { cause: :chill, minute: 9 }
  expect Pot { glaze: :shino, form: :cup }.fire(log).crack is none
}

test "only a whole, glossy pot is sound" {
  expect copper_vase.fire(spell(60, 1170)).is_sound()
  expect not copper_vase.fire(spell(each(10, 400), 1170)).is_sound()
  expect not copper_vase.fire(spell(60, 1170) + spell(10, 900, climb: -99)).is_sound()
}

test "a color tells you both the glaze and the air" {
  colors = Glaze.all.flat_map(glaze => Air.all.map(air => glaze.color_in(air)))
  expect Set.of(colors).size == 15 and not colors.has(:chalky)
}

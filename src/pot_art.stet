// Draws pots, at any size.
import ./ink { Rgb }
import ./picture { Picture, clouds, noise }
import ./pots { Fired, Form }

// A form's width from rim to foot, in percent.
table profile(form: Form) -> [Int; 9] {
  :jar  => [62, 56, 86, 100, 100, 98, 90, 78, 60]
  :vase => [44, 24, 22, 40, 72, 88, 84, 64, 40]
  :dish => [100, 100, 96, 90, 80, 66, 48, 40, 42]
  :bowl => [100, 98, 96, 90, 82, 70, 54, 36, 38]
  :cup  => [66, 66, 66, 66, 64, 62, 58, 44, 40]
}

table height_percent(form: Form) -> Int {
  :jar  => 84
  :vase => 100
  :dish => 32
  :bowl => 54
  :cup  => 62
}

// Where a pot stands. The tallest and widest pots fill it. `floor` is the row below the foot.
pub data Stand { left: Int, floor: Int, width: Int, height: Int }

// A pixel of a pot. `across` is from -100 to 100, left to right, and `down` from 0 to 100.
data Spot { x: Int, y: Int, across: Int, down: Int }

fn spots(form: Form, stand: Stand) -> List<Spot> {
  widths = profile(form)
  height = max((stand.height * height_percent(form) + 50) / 100, 2)
  var found = List<Spot>()
  for row in 0..height {
    down = row * 100 / (height - 1)
    above = min(down * 8 / 100, 7)
    part = down * 8 - above * 100
    reach = max((widths[above] * (100 - part) + widths[above + 1] * part) / 100, 100 / stand.width)
    for column in 0..stand.width {
      offset = (column * 2 + 1 - stand.width) * 100 / stand.width
      if offset.abs() > reach { continue }
      y = stand.floor - height + row
      found.push(Spot { x: stand.left + column, y, across: offset * 100 / reach, down })
    }
  }

  found
}

// Draws a pot in the kiln, lit by the fire on its left.
pub fn draw_in_kiln(edit canvas: Picture, form: Form, stand: Stand, shade: Rgb, light: Rgb) {
  for spot in spots(form, stand) {
    canvas.solid(spot.x, spot.y, ink.mix(shade, light, -spot.across * 2 / 3))
  }
}

const bare_clay = 0x8f6644

// Draws a pot as it came out, in daylight.
pub fn draw_fired(edit canvas: Picture, pot: Fired, stand: Stand) {
  for spot in spots(pot.pot.form, stand) {
    shadow = max((spot.across + 25).abs() - 30, 0) * 55 / 100
    color = ink.mix(surface_color(pot, spot, stand), 0x120a08, shadow)
    if is_on_crack(pot, spot, stand) {
      canvas.wash(spot.x, spot.y, ink.mix(color, 0x000000, 80))
    } else {
      canvas.solid(spot.x, spot.y, color)
    }
  }

  if pot.melt.surface() == :ran {
    for x in stand.width / 6..stand.width - stand.width / 6 {
      canvas.solid(stand.left + x, stand.floor, pot.color().rgb)
    }
  }
}

fn surface_color(pot: Fired, spot: Spot, stand: Stand) -> Rgb {
  (x, y) = (spot.x - stand.left, stand.floor - spot.y)
  color = pot.color().rgb
  is_foot = spot.down > 82 + noise(x, 0) / 9
  match pot.melt.surface() {
    :dry => ink.mix(color, bare_clay, noise(x, y) / 5)
    :underfired | :glossy if is_foot => bare_clay
    :underfired => ink.mix(color, pots.Color.chalky.rgb, 25 + noise(x, y) / 3)
    :glossy => gloss(color, spot, x, y)
    :ran => ink.mix(gloss(color, spot, x, y), bare_clay, noise(x, 0) + 10 - spot.down)
  }
}

// A melted glaze pools darker in places, thins at the rim and catches the light.
fn gloss(color: Rgb, spot: Spot, x: Int, y: Int) -> Rgb {
  pooled = ink.mix(color, 0x000000, clouds(x * 2, y, 6) / 5)
  if spot.down == 0 { return ink.mix(pooled, 0xf0e6d2, 40) }
  ink.mix(pooled, 0xffffff, 75 - (spot.across + 40).abs() * 2 - (spot.down - 45).abs() * 3 / 2)
}

// Steam splits a pot across its belly. A chill runs down from the rim.
fn is_on_crack(pot: Fired, spot: Spot, stand: Stand) -> Bool {
  crack = pot.crack else return false
  (x, up) = (spot.x - stand.left, stand.floor - spot.y)
  match crack.cause {
    :steam => up == stand.height * height_percent(pot.pot.form) / 300 + x / 5 + noise(x / 2, 3) / 50
    :chill => x == stand.width * 4 / 10 + up / 4 + noise(up / 2, 3) / 50
  }
}

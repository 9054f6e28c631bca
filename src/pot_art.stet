// Draws pots, at any size.
import ./ink { Rgb }
import ./picture { Picture }
import ./pots { Form }

// A form's width from rim to foot, in percent.
table profile(form: Form) -> [Int; 9] {
  :jar  => [62, 56, 86, 100, 100, 98, 90, 78, 60]
  :vase => [44, 24, 22, 40, 72, 88, 84, 64, 40]
  :dish => [100, 100, 96, 90, 80, 66, 48, 40, 42]
  :bowl => [100, 98, 96, 90, 82, 70, 54, 36, 38]
  :cup  => [66, 66, 66, 66, 64, 62, 58, 44, 40]
}

table height_percent(form: Form) -> Int {
  :jar  => 84
  :vase => 100
  :dish => 32
  :bowl => 54
  :cup  => 62
}

// Where a pot stands. The tallest and widest pots fill it. `floor` is the row below the foot.
pub data Stand { left: Int, floor: Int, width: Int, height: Int }

// A pixel of a pot. `across` is from -100 to 100, left to right, and `down` from 0 to 100.
data Spot { x: Int, y: Int, across: Int, down: Int }

fn spots(form: Form, stand: Stand) -> List<Spot> {
  widths = profile(form)
  height = max((stand.height * height_percent(form) + 50) / 100, 2)
  var found = List<Spot>()
  for row in 0..height {
    down = row * 100 / (height - 1)
    above = min(down * 8 / 100, 7)
    part = down * 8 - above * 100
    reach = max((widths[above] * (100 - part) + widths[above + 1] * part) / 100, 100 / stand.width)
    for column in 0..stand.width {
      offset = (column * 2 + 1 - stand.width) * 100 / stand.width
      if offset.abs() > reach { continue }
      y = stand.floor - height + row
      found.push(Spot { x: stand.left + column, y, across: offset * 100 / reach, down })
    }
  }

  found
}

// Draws a pot in the kiln, lit by the fire on its left.
pub fn draw_in_kiln(edit canvas: Picture, form: Form, stand: Stand, shade: Rgb, light: Rgb) {
  for spot in spots(form, stand) {
    canvas.solid(spot.x, spot.y, ink.mix(shade, light, -spot.across * 2 / 3))
  }
}

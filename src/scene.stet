// The cutaway of the kiln on its hill.
import extra/tui { Frame }
import ./firing { Firing }
import ./ink { Rgb }
import ./kiln { Chamber, Level, chamber_count }
import ./notes
import ./picture { Picture, clouds, noise }
import ./pot_art { Stand }
import ./sky_art

const glow_by_degrees = [
  (10, 0x17120f),
  (250, 0x331610),
  (500, 0x61170c),
  (750, 0xa3280c),
  (950, 0xd65210),
  (1100, 0xf08624),
  (1200, 0xffb548),
  (1300, 0xffe59c),
  (1400, 0xfffbe8),
]

// Hot clay is kept red, since a brown would come out olive on a terminal with 256 colors.
const clay_by_degrees = [(10, 0x9c8570), (400, 0x220806), (900, 0x500c04), (1300, 0x901c08)]
const flame_by_height = [(0, 0xfffbd8), (45, 0xffe060), (75, 0xff9420), (100, 0xe84c10)]
const earth = 0x231c16
const grass = 0x26361f
const rime = 0xa9bccb
const brick = 0x6b4f3f
const soot = 0x38182c
const iron = 0xa9c0d4

// Where things are, in pixels. Floors are on even rows, so that text can go right below them.
data Layout { left: Int, span: Int, height: Int, rise: Int, wall: Int, lowest_floor: Int }

fn Layout.new(width: Int, height: Int) -> Layout {
  span = min(width * 28 / 100, height * 11 / 10)
  Layout {
    left: (width - span * chamber_count) * 6 / 10,
    span,
    height: min(height * 48 / 100, span * 8 / 10),
    rise: min((height + 4) / 14, span / 9) * 2,
    wall: (span + 12) / 22,
    lowest_floor: height - 2 - height / 40 * 2,
  }
}

fn Layout.start(self, level: Int) -> Int { @left + level * @span }
fn Layout.floor(self, level: Int) -> Int { @lowest_floor - level * @rise }
fn Layout.firebox(self) -> Int { @span / 6 }
fn Layout.flue_height(self) -> Int { max(@height / 4, 4) }
fn Layout.chimney_width(self) -> Int { @span / 9 + 2 * @wall }
fn Layout.chimney_top(self) -> Int { @floor(kiln.top) - @height - @rise / 4 }

// Returns the first row of earth in a column. The hill is terraced under the kiln.
fn Layout.ground(self, x: Int) -> Int {
  if x < @left { return @lowest_floor }
  if x < @start(chamber_count) { return @floor((x - @left) / @span) }
  @floor(chamber_count) - max(x - @start(chamber_count) - @chimney_width(), 0) / 3
}

fn Layout.stand(self, level: Level, slot: Int) -> Stand {
  pitch = (@span - 2 * @wall - @firebox()) / firing.pots_per_chamber
  width = pitch - 1 - pitch / 8
  Stand {
    left: @start(level) + @wall + @firebox() + slot * pitch + pitch - width - pitch / 8,
    floor: @floor(level),
    width,
    height: min(@height * 55 / 100, width * 3 / 2),
  }
}

// Draws the scene across the frame, in these rows.
pub fn draw(edit frame: Frame, top: Int, rows: Size, fire: Firing) {
  var canvas = Picture.new(frame.columns, rows)
  layout = Layout.new(canvas.width, canvas.height)
  sky_art.draw(edit canvas, fire)
  draw_smoke(edit canvas, layout, fire)
  draw_hill(edit canvas, layout, fire)
  draw_woodpile(edit canvas, layout, fire.wood)
  draw_chimney(edit canvas, layout, fire)
  for level in 0..chamber_count { draw_chamber(edit canvas, layout, fire, level) }
  for level in 0..chamber_count { draw_damper(edit canvas, layout, fire, level) }
  canvas.show(edit frame, 0, top)
  for level in 0..chamber_count { label_ring(edit frame, top, layout, fire, level) }
}

fn glow(chamber: Chamber) -> Rgb { ink.gradient(glow_by_degrees, chamber.degrees()) }

// A smoky chamber leaks through its crown, and the chimney shows what the upper one lets out.
fn draw_smoke(edit canvas: Picture, layout: Layout, fire: Firing) {
  for level, chamber in fire.kiln.chambers {
    crown = (layout.start(level) + layout.span / 2, layout.floor(level) - layout.height - 1)
    sky_art.draw_plume(edit canvas, fire, crown, layout.height, max(chamber.smoke - 300, 0) / 7)
  }

  upper = fire.kiln.chambers[kiln.top]
  mouth = (layout.start(chamber_count) + layout.chimney_width() / 2, layout.chimney_top() - 1)
  strength = min(upper.degrees() / 20, 30) + upper.smoke * (2 + upper.damper) / 80
  sky_art.draw_plume(edit canvas, fire, mouth, layout.height * 2, strength)
}

fn draw_hill(edit canvas: Picture, layout: Layout, fire: Firing) {
  for x in 0..canvas.width {
    for y in layout.ground(x)..canvas.height { canvas.wash(x, y, earth) }
    is_bare = x < layout.left or x >= layout.start(chamber_count) + layout.chimney_width()
    if is_bare {
      canvas.wash(x, layout.ground(x), if fire.sky() == :frost { rime } else { grass })
    }
  }
}

fn draw_woodpile(edit canvas: Picture, layout: Layout, wood: Int) {
  width = min(layout.left - 2, layout.span / 2)
  left = layout.left - 1 - width
  for log in 0..(wood * width * layout.height).ceil_div(170) {
    (x, y) = (left + log % width, layout.lowest_floor - 1 - log / width)
    canvas.solid(x, y, ink.mix(0x4a3320, ink.wood, (x + y) % 2 * 50 + noise(x, y) / 3))
  }
}

fn draw_chimney(edit canvas: Picture, layout: Layout, fire: Firing) {
  (left, width) = (layout.start(chamber_count), layout.chimney_width())
  (top, floor) = (layout.chimney_top(), layout.floor(chamber_count))
  upper = fire.kiln.chambers[kiln.top]
  for y in top..floor {
    gas = ink.mix(glow(upper), soot, (floor - y) * 70 / (floor - top) + (4 - upper.damper) * 12)
    for x in 0..width {
      is_wall = x < layout.wall or x >= width - layout.wall
      if is_wall { canvas.solid(left + x, y, brick) } else { canvas.wash(left + x, y, gas) }
    }
  }
}

// Says whether a point is under an arch that's `inset` pixels inside a chamber's outline. The
// point is measured from the chamber's bottom left.
fn Layout.is_under_arch(self, x: Int, up: Int, inset: Int) -> Bool {
  spring = @height * 58 / 100
  (half_width, vault) = (@span - 2 * inset, 2 * (@height - spring - inset))
  (across, above) = (2 * x + 1 - @span, max(2 * (up - spring) + 1, 0))
  (across * vault).pow(2) + (above * half_width).pow(2) <= (half_width * vault).pow(2)
}

fn draw_chamber(edit canvas: Picture, layout: Layout, fire: Firing, level: Level) {
  chamber = fire.kiln.chambers[level]
  light = glow(chamber)
  (left, floor) = (layout.start(level), layout.floor(level))
  for up in 0..layout.height {
    for x in 0..layout.span {
      y = floor - 1 - up
      if layout.is_under_arch(x, up, layout.wall) and layout.is_under_arch(x, up + 1, 0) {
        canvas.wash(left + x, y, air_color(layout, chamber, x, up, fire.tick + level * 40))
      } else if layout.is_under_arch(x, up, 0) {
        canvas.solid(left + x, y, ink.mix(brick, light, 8 + noise(x / 2, y / 2) / 12))
      }
    }
  }

  draw_fire(edit canvas, layout, chamber, level, fire.tick)
  shade = ink.gradient(clay_by_degrees, chamber.degrees())
  for slot, pot in fire.shelves[level] {
    stand = layout.stand(level, slot)
    pot_art.draw_in_kiln(edit canvas, pot.form, stand, shade, ink.mix(shade, 0xff8a3c, 45))
  }
}

// The air is brightest by the fire. Smoke gathers under the roof, and rolls toward the damper.
fn air_color(layout: Layout, chamber: Chamber, x: Int, up: Int, tick: Int) -> Rgb {
  nearness = max(100 - x * 110 / layout.span - up * 50 / layout.height, 0)
  lit = chamber.degrees() + nearness * min(chamber.fuel(), 25_000) / 16_000 - 30
  billow = clouds(x - tick * (1 + chamber.damper) / 4, up, max(layout.span / 7, 2))
  thickness = chamber.smoke * (up * 75 / layout.height + billow / 2) / 1100
  ink.mix(ink.gradient(glow_by_degrees, lit), soot, min(thickness, 85))
}

fn draw_fire(edit canvas: Picture, layout: Layout, chamber: Chamber, level: Level, tick: Int) {
  (left, floor) = (layout.start(level), layout.floor(level))
  percent = min(chamber.embers + chamber.fresh, 30_000) / 330
  for x in layout.wall..layout.wall + layout.firebox() {
    tongue = (layout.height * percent * (30 + noise(left + x, tick) * 70 / 100) + 8000) / 10_000
    for up in 0..tongue {
      if not layout.is_under_arch(x, up, layout.wall) { break }
      canvas.solid(left + x, floor - 1 - up, ink.gradient(flame_by_height, (up + 1) * 100 / tongue))
    }

    logs = min(chamber.fresh * layout.wall + 3000, 15_000 * layout.wall) / 6000
    for up in 0..logs { canvas.solid(left + x, floor - 1 - up, 0x4a2c16) }
  }
}

// The flue leads into the foot of the next chamber, and the damper is a plate that slides down it.
fn draw_damper(edit canvas: Picture, layout: Layout, fire: Firing, level: Level) {
  chamber = fire.kiln.chambers[level]
  (edge, sill, gap) = (layout.start(level + 1), layout.floor(level + 1), layout.flue_height())
  opening = gap * chamber.damper / kiln.wide_open
  for x in edge - layout.wall - 1..edge + layout.wall {
    for up in 0..opening {
      spark = if chamber.degrees() > 150 and noise(x - fire.tick, up) < 30 { 180 } else { 0 }
      canvas.wash(x, sill - 1 - up, ink.gradient(glow_by_degrees, chamber.degrees() + spark))
    }
  }

  for x in edge - (layout.wall + 1) / 2..edge + layout.wall / 2 {
    for up in opening..opening + gap { canvas.solid(x, sill - 1 - up, iron) }
  }
}

// Writes what the chamber's latest ring showed under each pot, in the glaze's color.
fn label_ring(edit frame: Frame, top: Int, layout: Layout, fire: Firing, level: Level) {
  minute = fire.rings[level].last() else return
  row = top + layout.floor(level) / 2
  frame.put(layout.start(level) + layout.wall + 1, row, "○", ink.style(ink.plain, earth))
  for slot, dab in fire.ring(level, minute) {
    text = notes.progress(dab.melt)
    stand = layout.stand(level, slot)
    style = ink.style(ink.legible(dab.glaze.color(dab.melt).rgb), earth)
    frame.put(stand.left + (stand.width - text.size + 1) / 2, row, text, style)
  }
}

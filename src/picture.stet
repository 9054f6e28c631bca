// A picture of roughly square pixels, two to each of the terminal's cells.
import extra/tui { Frame }
import ./ink { Rgb }

// A solid pixel is drawn with a block and not just as a background, so that shapes still show on a
// terminal with no colors.
data Pixel { color: Rgb, is_solid: Bool }

pub type Picture { pub readonly width: Size, pub readonly height: Size, pixels: List<Pixel> }

pub fn Picture.new(columns: Size, rows: Size) -> Picture {
  blank = Pixel { color: ink.paper, is_solid: false }
  Picture { width: columns, height: rows * 2, pixels: List.filled(columns * rows * 2, blank) }
}

fn Picture.index(self, x: Int, y: Int) -> Int? {
  if 0 <= x < @width and 0 <= y < @height { y * @width + x } else { none }
}

// These three ignore whatever falls outside the picture.
pub fn Picture.solid(edit self, x: Int, y: Int, color: Rgb) {
  if @index(x, y) is some(at) { @pixels[at] = Pixel { color, is_solid: true } }
}

pub fn Picture.wash(edit self, x: Int, y: Int, color: Rgb) {
  if @index(x, y) is some(at) { @pixels[at] = Pixel { color, is_solid: false } }
}

pub fn Picture.tint(edit self, x: Int, y: Int, color: Rgb, percent: Int) {
  if @index(x, y) is some(at) {
    @pixels[at].color = ink.mix(@pixels[at].color, color, percent)
  }
}

// Draws the picture with its top left corner in this cell.
pub fn Picture.show(self, edit frame: Frame, left: Int, top: Int) {
  for row in 0..@height / 2 {
    for x in 0..@width {
      upper = @pixels[row * 2 * @width + x]
      lower = @pixels[(row * 2 + 1) * @width + x]
      (glyph, style) = cell(upper, lower)
      frame.put(left + x, top + row, glyph, style)
    }
  }
}

fn cell(upper: Pixel, lower: Pixel) -> (Str, tui.Style) {
  if upper.is_solid == lower.is_solid and ink.distance(upper.color, lower.color) < 24 {
    color = ink.mix(upper.color, lower.color, 50)
    return (if upper.is_solid { "█" } else { " " }, ink.style(color, color))
  }

  if upper.is_solid { return ("▀", ink.style(upper.color, lower.color)) }
  ("▄", ink.style(lower.color, upper.color))
}

// Returns a number from 0 to 99 that looks random, but is always the same for the same point.
pub fn noise(x: Int, y: Int) -> Int {
  seed = (u32.wrap(x) *% 0x9e3779b1) ^ (u32.wrap(y) *% 0x85ebca6b)
  stirred = (seed ^ (seed >> 15)) *% 0x2c1b3c6d
  Int((stirred ^ (stirred >> 13)) % 100)
}

// Like `noise`, but it changes gradually, in blobs of about this size.
pub fn clouds(x: Int, y: Int, size: Int) -> Int {
  (column, row) = (x.floor_div(size), y.floor_div(size))
  (across, down) = (x.floor_mod(size), y.floor_mod(size))
  upper = noise(column, row) * (size - across) + noise(column + 1, row) * across
  lower = noise(column, row + 1) * (size - across) + noise(column + 1, row + 1) * across
  (upper * (size - down) + lower * down) / (size * size)
}

test "solid pixels show as blocks, and the rest as blanks" {
  var picture = Picture.new(4, 1), frame = Frame.new((4, 1))
  for (x, y) in [(0, 0), (1, 1), (2, 0), (2, 1), (-1, 0), (4, 0), (0, 2)] {
    picture.solid(x, y, 0xffffff)
  }

  picture.show(edit frame, 0, 0)
  expect frame.text().trim_end() == "▀▄█"
}

// The game's colors, and ways to write with them.
import extra/tui { Frame, Run, Style }
import ./potter { Aim }

// A color as 0xRRGGBB.
pub type Rgb = Int

pub const paper = 0x14110f
pub const plain = 0xddd2c2
pub const faint = 0x8c8276
pub const track = 0x453e37
pub const gold = 0xffcf66
pub const ember = 0xff8a30
pub const alarm = 0xff5a48
pub const good = 0x8fd67a
pub const wood = 0xb98b57
pub const clean_air = 0x86cfe0
pub const smoke = 0xb79cc9

pub table for_air(air: Aim) -> Rgb {
  :clean => clean_air
  :smoky => smoke
}

const channel_shifts = [16, 8, 0]

fn channel(color: Rgb, shift: Int) -> Int { (color >> shift) & 0xff }

pub fn terminal_color(color: Rgb) -> tui.Color {
  :rgb(u8(channel(color, 16)), u8(channel(color, 8)), u8(channel(color, 0)))
}

pub fn style(color: Rgb, background: Rgb = paper) -> Style {
  Style { color: terminal_color(color), background: terminal_color(background) }
}

pub fn run(text: Str, color: Rgb = plain) -> Run { Run { text, style: style(color) } }

pub fn strong(text: Str, color: Rgb = gold) -> Run {
  Run { text, style: Style { ..style(color), bold: true } }
}

pub fn clear(edit frame: Frame) {
  for row in 0..frame.rows { frame.put(0, row, " ".repeat(frame.columns), style(plain)) }
}

pub fn width(runs: [Run]) -> Int { runs.sum(each_run => each_run.text.char_count()) }

// Writes runs that end just before this column.
pub fn put_right(edit frame: Frame, end: Int, row: Int, runs: [Run]) {
  frame.put_row(end - width(runs), row, runs)
}

// Writes a paragraph and returns the row after it.
pub fn put_wrapped(edit frame: Frame, left: Int, top: Int, columns: Size, runs: [Run]) -> Int {
  rows = tui.wrap(runs, columns)
  for index, row in rows { frame.put_row(left, top + index, row) }
  top + rows.size
}

pub fn put_centered(edit frame: Frame, row: Int, runs: [Run]) {
  frame.put_row((frame.columns - width(runs)) / 2, row, runs)
}

// Lists keys with what they do, as in "Space pause  Esc quit".
pub fn key_line(keys: [(Str, Str)]) -> List<Run> {
  var runs = List<Run>()
  for (key, action) in keys { runs.extend([strong(key), run(" {action}  ", faint)]) }
  runs
}

pub fn capitalized(word: Str) -> Text { word.first_bytes(1).upper_ascii() + word[1..] }

// Returns the color that's this percentage of the way from one to the other.
pub fn mix(from: Rgb, to: Rgb, percent: Int) -> Rgb {
  share = percent.clamp(0, 100)
  channel_shifts.sum(shift => {
    ((channel(from, shift) * (100 - share) + channel(to, shift) * share) / 100) << shift
  })
}

// Returns the color at a point on a scale, whose stops are in rising order.
pub fn gradient(stops: [(Int, Rgb)], at: Int) -> Rgb {
  next = stops.find_where(((position, _)) => position > at) else return stops[stops.size - 1].1
  if next == 0 { return stops[0].1 }
  (from, to) = (stops[next - 1], stops[next])
  mix(from.1, to.1, (at - from.0) * 100 / (to.0 - from.0))
}

pub fn distance(one: Rgb, other: Rgb) -> Int {
  channel_shifts.sum(shift => (channel(one, shift) - channel(other, shift)).abs())
}

// Lightens a glaze's color enough to be read on the paper.
pub fn legible(color: Rgb) -> Rgb { mix(color, 0xffffff, 30) }

expect mix(0x000000, 0xff8040, 50) == 0x7f4020 and mix(0x102030, 0xffffff, -5) == 0x102030
expect [-9, 15, 99].map(at => gradient([(10, 0x00), (20, 0x80)], at)) == [0x00, 0x40, 0x80]

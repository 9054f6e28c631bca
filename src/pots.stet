// Pots and glazes, and what a night of heat and air makes of them.

pub table Color | rgb: Int {
  chalky        | 0xc8b4a0
  green         | 0x32a56e
  blush         | 0xcd828c
  red           | 0xbe1928
  amber         | 0xd79632
  olive         | 0x8c9146
  jade          | 0x87cdb4
  black         | 0x3e3842
  bronze        | 0x96733c
  rust          | 0xb95528
  white         | 0xf0ebdc
  peach         | 0xf0a56e
  gray          | 0x737378
  gold          | 0xe6c350
  lilac         | 0xaf91cd
  blue          | 0x4673cd
}

type Degrees = Int where 0 <= it <= 2000

// A glaze is molten from `melts` degrees up, and takes its color from the air while it is.
pub table Glaze | melts: Degrees | clean: Color | mixed: Color | smoky: Color {
  shino         | 1100           | :white       | :peach       | :gray
  copper        | 1120           | :green       | :blush       | :red
  rutile        | 1140           | :gold        | :lilac       | :blue
  celadon       | 1160           | :amber       | :olive       | :jade
  tenmoku       | 1180           | :black       | :bronze      | :rust
}

// The fastest rise and fall that a form bears, in tenths of a degree a minute.
pub table Form | max_climb: Degrees | max_fall: Degrees {
  jar          | 50                 | 44
  vase         | 55                 | 48
  dish         | 60                 | 40
  bowl         | 65                 | 52
  cup          | 75                 | 56
}

// Until it first reaches this, the clay holds water, which a fast climb turns to steam.
pub const dry_degrees = 600

// A pot cracks once it has had this many minutes of one strain, in a row or not.
pub const minutes_to_crack = 10

// Heat work is the degrees above a glaze's melting point, added up for each minute.
pub const work_to_melt = 2000
pub const work_to_run = 16_000

pub data Pot { glaze: Glaze, form: Form }

// One minute in a chamber. `climb` is in tenths of a degree, and is negative as it cools.
pub data Reading { degrees: Int, climb: Int, is_smoky: Bool }

pub type Air = clean | mixed | smoky
pub type Surface = dry | underfired | glossy | ran
pub type Strain = steam | chill

// `minute` is the position of the reading at which the pot gave way.
pub data Crack { cause: Strain, minute: Size }

// What a glaze has been through while it was molten.
pub data Melt { work: Int = 0, minutes: Int = 0, smoky_minutes: Int = 0 }

pub data Fired { pot: Pot, melt: Melt, crack: Crack? }

pub fn Glaze.color_in(self, air: Air) -> Color {
  match air {
    :clean => @clean
    :mixed => @mixed
    :smoky => @smoky
  }
}

pub fn Melt.surface(self) -> Surface {
  if @minutes == 0 { return :dry }
  if @work < work_to_melt { :underfired } else if @work < work_to_run { :glossy } else { :ran }
}

// Returns the air of a stretch of time, from how much of it was smoky.
pub fn air_of(smoky: Int, total: Int) -> Air {
  if smoky * 3 <= total { return :clean }
  if smoky * 3 < total * 2 { :mixed } else { :smoky }
}

pub fn Melt.air(self) -> Air { air_of(@smoky_minutes, @minutes) }

pub fn Glaze.color(self, melt: Melt) -> Color {
  if melt.minutes == 0 { :chalky } else { @color_in(melt.air()) }
}

pub fn Fired.color(self) -> Color { @pot.glaze.color(@melt) }

pub fn Fired.is_sound(self) -> Bool { @crack is none and @melt.surface() == :glossy }

fn is_damp(log: [Reading]) -> Bool { log.all(reading => reading.degrees < dry_degrees) }

// Returns the strain of a log's last minute.
pub fn Form.strain(self, log: [Reading]) -> Strain? {
  // The gauges warn of just the minutes that count toward a crack.
  claim if log.is_empty() { result is none }
  claim every cause: Strain {
    if not log.is_empty() {
      minutes_of(cause, self, log)
        == minutes_of(cause, self, log[..log.size - 1]) + if result == cause { 1 } else { 0 }
    }
  }

  climb = (try log.last()).climb
  if climb > @max_climb and is_damp(log) { return :steam }
  if climb < -@max_fall { :chill } else { none }
}

// Returns how many of a log's minutes count toward a crack from this cause.
pub fn Form.minutes_strained(self, cause: Strain, log: [Reading]) -> Int {
  claim result == minutes_of(cause, self, log)

  var minutes = 0
  for minute in 0..log.size {
    if @strain(log[..minute + 1]) == cause { minutes += 1 }
  }

  minutes
}

pub fn Glaze.melt(self, log: [Reading]) -> Melt {
  claim result.minutes == log.count(reading => reading.degrees >= @melts)
  claim result.smoky_minutes == log.count(reading => reading.degrees >= @melts and reading.is_smoky)
  claim result.work == log.sum(reading => max(reading.degrees - @melts, 0))

  var melt = Melt {}
  for reading in log {
    if reading.degrees < @melts { continue }
    melt.work += reading.degrees - @melts
    melt.minutes += 1
    if reading.is_smoky { melt.smoky_minutes += 1 }
  }

  melt
}

// The minutes before the first that read 600° or more.
spec fn before_drying(log: [Reading]) -> [Reading] {
  log[..log.find_where(reading => reading.degrees >= 600) else log.size]
}

spec fn minutes_of(strain: Strain, form: Form, log: [Reading]) -> Int {
  match strain {
    :steam => before_drying(log).count(reading => reading.climb > form.max_climb)
    :chill => log.count(reading => reading.climb + form.max_fall < 0)
  }
}

fn Form.first_crack(self, log: [Reading]) -> Crack? {
  claim (result is none)
    == (minutes_of(:steam, self, log) < 10 and minutes_of(:chill, self, log) < 10)
  claim if result is some(crack) {
    crack.minute < log.size
      and stays_whole(self, log[..crack.minute])
      and minutes_of(crack.cause, self, log[..crack.minute]) == 9
      and minutes_of(crack.cause, self, log[..crack.minute + 1]) == 10
  }

  var steamed = 0, chilled = 0
  for minute in 0..log.size {
    invariant steamed == minutes_of(:steam, self, log[..minute]) and steamed < minutes_to_crack
    invariant chilled == minutes_of(:chill, self, log[..minute]) and chilled < minutes_to_crack

    cause = @strain(log[..minute + 1]) else continue
    if cause == :steam { steamed += 1 } else { chilled += 1 }
    if max(steamed, chilled) == minutes_to_crack { return Crack { cause, minute } }
  }

  none
}

// The next three are the handbook's rules, in terms of a chamber's readings alone. They have their
// own numbers and call none of the code above, so that one slip can't change both.
pub spec fn color_from(glaze: Glaze, log: [Reading]) -> Color {
  molten = log.count(reading => reading.degrees >= glaze.melts)
  in_smoke = log.count(reading => reading.degrees >= glaze.melts and reading.is_smoky)
  if molten == 0 { return :chalky }
  if 3 * in_smoke >= 2 * molten { return glaze.smoky }
  if 3 * in_smoke > molten { glaze.mixed } else { glaze.clean }
}

pub spec fn surface_from(glaze: Glaze, log: [Reading]) -> Surface {
  work = log.sum(reading => max(reading.degrees - glaze.melts, 0))
  if log.count(reading => reading.degrees >= glaze.melts) == 0 { return :dry }
  if work >= 8 * 40 * 50 { :ran } else if work >= 40 * 50 { :glossy } else { :underfired }
}

pub spec fn stays_whole(form: Form, log: [Reading]) -> Bool {
  minutes_of(:steam, form, log) < 10 and minutes_of(:chill, form, log) < 10
}

// Returns what became of a pot whose chamber had these readings, one for each minute.
pub fn Pot.fire(self, log: [Reading]) -> Fired uses nothing {
  claim result.pot == self and result.melt == @glaze.melt(log)
  claim result.color() == color_from(@glaze, log)
  claim result.melt.surface() == surface_from(@glaze, log)
  claim (result.crack is none) == stays_whole(@form, log)

  // A crack is dated to the tenth minute of the strain that's blamed for it, and the other strain
  // hadn't got there first.
  claim if result.crack is some(crack) {
    crack.minute < log.size
      and stays_whole(@form, log[..crack.minute])
      and minutes_of(crack.cause, @form, log[..crack.minute + 1]) == 10
  }

  // Once a pot has reached 600°, no climb can crack it. Only falls can, ten minutes of them.
  claim if result.crack is some(crack) and log[..crack.minute + 1].any(had => had.degrees >= 600) {
    crack.cause == :chill and log.count(had => had.climb < -@form.max_fall) >= 10
  }

  // A pot that never met smoke doesn't get a smoky color, and one that met nothing else does.
  claim if log.all(reading => not reading.is_smoky) {
    result.color() == :chalky or result.color() == @glaze.clean
  }

  claim if log.all(reading => reading.is_smoky) {
    result.color() == :chalky or result.color() == @glaze.smoky
  }

  // A glaze has a color exactly if it ever got hot enough to melt.
  claim (result.color() == :chalky) == log.all(reading => reading.degrees < @glaze.melts)

  // A gentle firing, which never moves by more than four degrees a minute, cracks nothing.
  claim if log.all(reading => -40 <= reading.climb <= 40) { result.crack is none }

  Fired { pot: self, melt: @glaze.melt(log), crack: @form.first_crack(log) }
}

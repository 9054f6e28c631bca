// The kiln's physics: three chambers up a hill, each with its own fire and a damper at its exit.
// It's all whole numbers, so the same moves always give the same firing.
import ./weather { Sky }

pub const chamber_count = 3
pub const top = chamber_count - 1

// A chamber's place on the hill. The lowest is 0.
pub type Level = Int where 0 <= it <= top

pub const wide_open = 4

// How many notches a damper is open. At 0 it's shut, though it still leaks a little.
pub type Damper = Int where 0 <= it <= wide_open

// The fuel in one split of wood. A unit of embers burns with one unit of air.
pub const split_fuel = 10_000

pub const thickest_smoke = 1000
pub type Smoke = Int where 0 <= it <= thickest_smoke

const outside_degrees = 10

// Each tick, one part in this many of the fresh wood chars to embers, and of the embers burns.
const charring_ticks = 45
const ember_ticks = 80

// The warmth that a unit of embers gives. A unit of fresh wood gives a quarter of one as it chars.
const ember_warmth = 6

// The percentages of a chamber's exhaust heat and smoke that reach the chamber above.
const heat_carried = 75
const smoke_carried = 40

pub data Chamber {
  warmth: Size = 0,  // in thousandths of a degree above the outside air
  fresh: Size = 0,
  embers: Size = 0,
  smoke: Smoke = 0,
  damper: Damper = 2,
}

pub data Kiln { chambers: [Chamber; chamber_count] = [Chamber {}; chamber_count] }

// What a chamber sends through its damper in one tick. `fumes` is the air that its smoke will use.
pub data Exhaust { heat: Size = 0, fumes: Size = 0 }

// What a chamber's fire does in one tick.
data Burn { charred: Size, burned: Size, air_wanted: Size }

pub fn Chamber.degrees(self) -> Int { outside_degrees + @warmth / 1000 }

pub fn Chamber.fuel(self) -> Int { @fresh + @embers }

// Returns the air that passes through a chamber in one tick. Its own damper matters most, but
// closing the one above backs the draft up too.
pub fn Kiln.draft(self, level: Level, sky: Sky) -> Size {
  own = 250 + 270 * @chambers[level].damper
  percent_free = if level == top { 90 } else { 60 + 10 * @chambers[level + 1].damper }
  own * percent_free * sky.pull / 10_000
}

fn Kiln.exhaust(self, level: Level, sky: Sky) -> Exhaust {
  chamber = @chambers[level]
  air = @draft(level, sky)
  Exhaust { heat: chamber.warmth * air / 1_700_000, fumes: chamber.smoke * air / thickest_smoke }
}

// Returns what reaches a chamber from the one below it in one tick.
pub fn Kiln.inflow(self, level: Level, sky: Sky) -> Exhaust {
  if level == 0 { return Exhaust {} }
  below = @exhaust(level - 1, sky)
  Exhaust { heat: below.heat * heat_carried / 100, fumes: below.fumes * smoke_carried / 100 }
}

// Fresh wood and the fumes from below take their air first. The embers get what's left, or else
// just enough to smolder.
fn Chamber.burn(self, air: Size, fumes: Size, sky: Sky) -> Burn {
  charred = @fresh.ceil_div(charring_ticks)
  air_taken = charred * 3 * sky.damp / 100 + fumes
  glowing = @embers.ceil_div(ember_ticks)
  Burn {
    charred,
    burned: min(glowing, max(air - air_taken, air / 5)),
    air_wanted: air_taken + glowing,
  }
}

// Smoke begins when a fire wants 70% of the air that there is, and is thickest at 170%. It billows
// up faster than it clears.
fn next_smoke(smoke: Smoke, air_wanted: Size, air: Size) -> Smoke {
  settled = (air_wanted * 1000 / air - 700).clamp(0, thickest_smoke)
  if settled > smoke { (smoke * 2 + settled) / 3 } else { (smoke * 7 + settled) / 8 }
}

// Returns a chamber as it will be one tick later.
fn Kiln.next(self, level: Level, sky: Sky) -> Chamber {
  chamber = @chambers[level]
  air = @draft(level, sky)
  from_below = @inflow(level, sky)
  fire = chamber.burn(air, from_below.fumes, sky)
  gained = fire.burned * ember_warmth + fire.charred / 4 + from_below.heat
  lost = @exhaust(level, sky).heat + chamber.warmth * sky.chill / 310_000
  Chamber {
    warmth: chamber.warmth + gained - lost,
    fresh: chamber.fresh - fire.charred,
    embers: chamber.embers + fire.charred - fire.burned,
    smoke: next_smoke(chamber.smoke, fire.air_wanted, air),
    damper: chamber.damper,
  }
}

pub fn Kiln.step(edit self, sky: Sky) { @chambers = [@next(0, sky), @next(1, sky), @next(2, sky)] }

pub fn Kiln.stoke(edit self, level: Level) { @chambers[level].fresh += split_fuel }

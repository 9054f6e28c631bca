// The kiln's physics: three chambers up a hill, each with its own fire and a damper at its exit.
// It's all whole numbers, so the same moves always give the same firing.
import ./weather { Sky }

pub const chamber_count = 3
pub const top = chamber_count - 1

// A chamber's place on the hill. The lowest is 0.
pub type Level = Int where 0 <= it <= top

pub const chamber_names: [Str; chamber_count] = ["lower", "middle", "upper"]
pub const chamber_titles: [Str; chamber_count] = ["Lower", "Middle", "Upper"]

pub const wide_open = 4

// How many notches a damper is open. At 0 it's shut, though it still leaks a little.
pub type Damper = Int where 0 <= it <= wide_open

// The fuel in one split of wood. A unit of embers burns with one unit of air.
pub const split_fuel = 10_000

pub const thickest_smoke = 1000
pub type Smoke = Int where 0 <= it <= thickest_smoke

const outside_degrees = 10
const white_heat = 1_290_000

// Each tick, one part in this many of the fresh wood chars to embers, and of the embers is spent.
const charring_ticks = 45
const ember_ticks = 80

// The warmth that a unit of embers gives. A unit of fresh wood gives a quarter of one as it chars.
const ember_warmth = 8

// The percentages of a chamber's exhaust heat and smoke that reach the chamber above.
const heat_carried = 70
const smoke_carried = 40

pub data Chamber {
  warmth: Size = 0,  // in thousandths of a degree above the outside air
  fresh: Size = 0,
  embers: Size = 0,
  smoke: Smoke = 0,
  damper: Damper = 2,
}

pub data Kiln { chambers: [Chamber; chamber_count] = [Chamber {}; chamber_count] }

// What a chamber sends through its damper in one tick. `fumes` is the air that its smoke will use.
pub data Exhaust { heat: Size = 0, fumes: Size = 0 }

// What a chamber's fire does in one tick. Of the embers that are `spent`, those that find air are
// `burned` for their heat, and the rest go up as smoke.
data Burn { charred: Size, spent: Size, burned: Size, air_wanted: Size }

pub fn Chamber.degrees(self) -> Int { outside_degrees + @warmth / 1000 }

pub fn Chamber.fuel(self) -> Int { @fresh + @embers }

// Returns the air that passes through a chamber in one tick. Its own damper matters most, but
// closing the one above backs the draft up too.
pub fn Kiln.draft(self, level: Level, sky: Sky) -> Size {
  claim 80 <= result <= 1750

  own = 170 + 300 * @chambers[level].damper
  percent_free = if level == top { 90 } else { 60 + 10 * @chambers[level + 1].damper }
  own * percent_free * sky.pull / 10_000
}

fn Kiln.exhaust(self, level: Level, sky: Sky) -> Exhaust {
  claim result.heat * 1000 <= @chambers[level].warmth and result.fumes <= 1750

  chamber = @chambers[level]
  air = @draft(level, sky)
  Exhaust { heat: chamber.warmth * air / 2_000_000, fumes: chamber.smoke * air / thickest_smoke }
}

// Returns what reaches a chamber from the one below it in one tick.
pub fn Kiln.inflow(self, level: Level, sky: Sky) -> Exhaust {
  if level == 0 { return Exhaust {} }
  below = @exhaust(level - 1, sky)
  Exhaust { heat: below.heat * heat_carried / 100, fumes: below.fumes * smoke_carried / 100 }
}

// Fresh wood and the fumes from below take their air first. The embers get what's left, or else
// just enough to smolder.
fn Kiln.fire(self, level: Level, sky: Sky) -> Burn {
  air = @draft(level, sky)
  charred = @chambers[level].fresh.ceil_div(charring_ticks)
  air_taken = charred * 3 * sky.damp / 100 + @inflow(level, sky).fumes
  spent = @chambers[level].embers.ceil_div(ember_ticks)
  Burn {
    charred,
    spent,
    burned: min(spent, max(air - air_taken, air / 5)),
    air_wanted: air_taken + spent,
  }
}

// Smoke begins when a fire wants 70% of the air that there is, and is thickest at 170%. It billows
// up faster than it clears.
fn next_smoke(smoke: Smoke, air_wanted: Size, air: Size) -> Smoke {
  settled = (air_wanted * 1000 / air - 700).clamp(0, thickest_smoke)
  if settled > smoke { (smoke * 2 + settled) / 3 } else { (smoke * 7 + settled) / 8 }
}

// A white-hot chamber also radiates, so no amount of wood takes it far past what a glaze can use.
fn Chamber.wall_loss(self, sky: Sky) -> Size {
  @warmth * sky.chill / 240_000 + max(@warmth - white_heat, 0) / 100
}

// Returns a chamber as it will be one tick later.
pub fn Kiln.next(self, level: Level, sky: Sky) -> Chamber {
  claim result.damper == @chambers[level].damper and result.fuel() <= @chambers[level].fuel()
  claim if is_in_range(self) { result.warmth <= 1_000_000_000 }

  chamber = @chambers[level]
  fire = @fire(level, sky)
  gained = fire.burned * ember_warmth + fire.charred / 4 + @inflow(level, sky).heat
  lost = @exhaust(level, sky).heat + chamber.wall_loss(sky)
  Chamber {
    warmth: chamber.warmth + gained - lost,
    fresh: chamber.fresh - fire.charred,
    embers: chamber.embers + fire.charred - fire.spent,
    smoke: next_smoke(chamber.smoke, fire.air_wanted, @draft(level, sky)),
    damper: chamber.damper,
  }
}

pub fn Kiln.step(edit self, sky: Sky) {
  claim every level in 0..chamber_count { @chambers[level] == (old self).next(level, sky) }

  @chambers = [@next(0, sky), @next(1, sky), @next(2, sky)]
}

pub fn Kiln.stoke(edit self, level: Level) { @chambers[level].fresh += split_fuel }

// Rules out numbers that would overflow: a million degrees, or 100,000 splits in a chamber.
pub spec fn is_in_range(kiln: Kiln) -> Bool {
  every chamber in kiln.chambers {
    max(chamber.warmth, chamber.fresh + chamber.embers) <= 1_000_000_000
  }
}

// Says that two kilns are the same, but that one damper is further closed in the second.
pub spec fn is_closed_further(open: Kiln, closed: Kiln, level: Level) -> Bool {
  closed.chambers[level].damper < open.chambers[level].damper and every other in 0..chamber_count {
    closed.chambers[other]
      == if other == level {
        Chamber { ..open.chambers[other], damper: closed.chambers[other].damper }
      } else {
        open.chambers[other]
      }
  }
}

// Says that two kilns are the same, but that one fire has a fresh split more in the second.
pub spec fn is_stoked(before: Kiln, after: Kiln, level: Level) -> Bool {
  every other in 0..chamber_count {
    added = if other == level { split_fuel } else { 0 }
    after.chambers[other].fresh == before.chambers[other].fresh + added
      and after.chambers[other]
        == Chamber { ..before.chambers[other], fresh: after.chambers[other].fresh }
  }
}

// A closed damper does the same things in any kiln and any weather, so a player can learn them.
pub proof fn closing_a_damper(open: Kiln, closed: Kiln, level: Level, sky: Sky) {
  require is_in_range(open), is_closed_further(open, closed, level)

  // Its own chamber and the one below get less air, and no other chamber's air changes.
  claim every other in 0..chamber_count {
    if other == level or other == level - 1 {
      closed.draft(other, sky) < open.draft(other, sky)
    } else {
      closed.draft(other, sky) == open.draft(other, sky)
    }
  }

  // Less heat reaches the chamber above, if there's any heat to speak of.
  claim if level < top and open.chambers[level].degrees() >= 100 {
    closed.inflow(level + 1, sky).heat < open.inflow(level + 1, sky).heat
  }

  // It never clears the smoke from the lowest chamber that it chokes.
  claim closed.next(max(level - 1, 0), sky).smoke >= open.next(max(level - 1, 0), sky).smoke

  prove closed.draft(level, sky) + 100 <= open.draft(level, sky)

  // A notch is worth at least 100 air, which at 100 degrees carries more heat than rounding loses.
  if open.chambers[level].degrees() >= 100 {
    less_air_carries_less(
      open.chambers[level].warmth,
      closed.draft(level, sky),
      open.draft(level, sky),
    )
  }

  lowest = max(level - 1, 0)
  prove closed.inflow(lowest, sky) == open.inflow(lowest, sky)
  prove closed.fire(lowest, sky).air_wanted == open.fire(lowest, sky).air_wanted
  wanted = open.fire(lowest, sky).air_wanted
  hunger_smokes(
    open.chambers[lowest].smoke,
    wanted,
    open.draft(lowest, sky),
    wanted,
    closed.draft(lowest, sky),
  )

  // Naming the next smoke of each kiln spares the prover a long search.
  prove open.next(lowest, sky).smoke
    == next_smoke(open.chambers[lowest].smoke, wanted, open.draft(lowest, sky))

  // The closed kiln differs only in its draft.
  prove closed.next(lowest, sky).smoke
    == next_smoke(open.chambers[lowest].smoke, wanted, closed.draft(lowest, sky))
}

// The heat that a closed damper holds back is really missed by the chamber above. The exception is
// a starved fire there, which also gets less smoke from below, and may burn the better for it.
pub proof fn closing_cools_the_chamber_above(open: Kiln, closed: Kiln, level: Level, sky: Sky) {
  require is_in_range(open), is_closed_further(open, closed, level), level < top

  spec above = level + 1
  claim closed.inflow(above, sky).heat <= open.inflow(above, sky).heat
  claim closed.inflow(above, sky).fumes <= open.inflow(above, sky).fumes
  claim if open.chambers[level].degrees() >= 100
      and open.fire(above, sky).air_wanted <= open.draft(above, sky) {
    closed.next(above, sky).warmth < open.next(above, sky).warmth
  }

  closing_a_damper(open, closed, level, sky)
  (less, more) = (closed.draft(level, sky), open.draft(level, sky))
  prove less <= more
  prove open.chambers[level].warmth * less <= open.chambers[level].warmth * more
  prove open.chambers[level].smoke * less <= open.chambers[level].smoke * more
  prove closed.exhaust(level, sky).heat <= open.exhaust(level, sky).heat
  prove closed.exhaust(level, sky).fumes <= open.exhaust(level, sky).fumes
  prove closed.chambers[above] == open.chambers[above]
  prove closed.draft(above, sky) == open.draft(above, sky)
  prove closed.exhaust(above, sky) == open.exhaust(above, sky)
  prove closed.fire(above, sky).charred == open.fire(above, sky).charred
  prove closed.fire(above, sky).burned <= open.fire(above, sky).spent
}

// Of two kilns that differ only in one chamber's heat, the hotter warms the next chamber up more.
pub proof fn exhaust_warms_the_chamber_above(cool: Kiln, hot: Kiln, level: Level, sky: Sky) {
  require is_in_range(cool), is_in_range(hot)
  require hot.chambers[level].degrees() >= cool.chambers[level].degrees() + 100
  require every other in 0..chamber_count {
    warmth = if other == level { hot.chambers[other].warmth } else { cool.chambers[other].warmth }
    hot.chambers[other] == Chamber { ..cool.chambers[other], warmth }
  }

  claim if level < top {
    hot.next(level + 1, sky).warmth > cool.next(level + 1, sky).warmth
  }

  prove every other in 0..chamber_count { hot.draft(other, sky) == cool.draft(other, sky) }
  prove hot.exhaust(level, sky).heat >= cool.exhaust(level, sky).heat + 3
  prove hot.exhaust(level, sky).fumes == cool.exhaust(level, sky).fumes
  prove every other in 0..chamber_count {
    hot.inflow(other, sky).fumes == cool.inflow(other, sky).fumes
  }

  if level < top {
    above = level + 1
    prove hot.fire(above, sky) == cool.fire(above, sky)
    prove hot.exhaust(above, sky) == cool.exhaust(above, sky)
    prove hot.inflow(above, sky).heat > cool.inflow(above, sky).heat
  }
}

// In the tick after a stoke, the fire wants far more air, and has gained under a tenth of a degree.
pub proof fn fresh_wood_takes_air_first(before: Kiln, after: Kiln, level: Level, sky: Sky) {
  require is_in_range(before), is_stoked(before, after, level)

  claim after.fire(level, sky).air_wanted >= before.fire(level, sky).air_wanted + 600
  claim after.next(level, sky).smoke >= before.next(level, sky).smoke
  claim after.next(level, sky).warmth < before.next(level, sky).warmth + 100

  air = before.draft(level, sky)
  prove after.draft(level, sky) == air
  prove after.inflow(level, sky) == before.inflow(level, sky)
  prove after.exhaust(level, sky) == before.exhaust(level, sky)
  prove after.fire(level, sky).burned <= before.fire(level, sky).burned
  hunger_smokes(
    before.chambers[level].smoke,
    before.fire(level, sky).air_wanted,
    air,
    after.fire(level, sky).air_wanted,
    air,
  )
}

proof fn less_air_carries_less(warmth: Int, less: Int, more: Int) {
  require warmth >= 90_000, 0 <= less, less + 100 <= more

  claim warmth * less + 9_000_000 <= warmth * more
}

proof fn hunger_smokes(smoke: Smoke, wanted: Size, air: Size, more_wanted: Size, less_air: Size) {
  require wanted <= more_wanted <= 1_000_000_000_000, 0 < less_air <= air

  claim next_smoke(smoke, wanted, air) <= next_smoke(smoke, more_wanted, less_air)

  prove wanted * 1000 / air <= more_wanted * 1000 / less_air
}

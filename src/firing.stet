// A firing under way: the kiln, the clock, the woodpile, and a log of what each chamber has had.
import ./clock { Tick, night_ticks, ticks_per_minute }
import ./kiln { Kiln, Level, chamber_count }
import ./pots { Fired, Glaze, Melt, Pot, Reading }
import ./weather { Forecast, Sky }

pub const pots_per_chamber = 3
pub const pot_count = chamber_count * pots_per_chamber
pub const rings_per_chamber = 4

// From this much smoke up, a chamber counts as smoky.
pub const smoky_from = kiln.thickest_smoke / 2

pub type Shelves = [[Pot; pots_per_chamber]; chamber_count]
pub type Slot = Int where 0 <= it < pots_per_chamber

// Where a pot stands.
pub data Place { level: Level, slot: Slot }

// A spot of glaze on a test ring.
pub data Dab { glaze: Glaze, melt: Melt }

pub type Action = stoke | open_damper | close_damper | pull_ring
pub data Move { action: Action, level: Level }

// A way to fire a night, with a move or none for the start of each minute.
pub type Solution = List<Move?>

pub table Refusal | message: Str {
  after_dawn      | "The night is over."
  no_wood         | "The woodpile is gone."
  already_open    | "That damper is already wide open."
  already_shut    | "That damper is already shut."
  no_rings        | "That chamber has no rings left."
}

pub type Firing {
  pub readonly shelves: Shelves,
  pub readonly forecast: Forecast,
  pub readonly wood: Size,
  pub readonly kiln: Kiln = Kiln {},
  pub readonly tick: Tick = 0,
  pub readonly logs: [List<Reading>; chamber_count] = [[], [], []],
  // The minutes at which rings were pulled from each chamber.
  pub readonly rings: [List<Size>; chamber_count] = [[], [], []],
  // The kiln at the last reading, from which the next one's climb is measured.
  minute_ago: Kiln = Kiln {},
}
  // Every firing stays in the range that the lemmas on dampers and fresh wood are about.
  claim kiln.is_in_range(@kiln)
  claim every chamber in @kiln.chambers {
    chamber.fuel() + @wood * kiln.split_fuel <= 1_000_000_000
  }

  // No minute is missing from a log, and no ring comes from the future.
  claim every level in 0..chamber_count {
    @logs[level].size == @tick / ticks_per_minute
      and @rings[level].size <= rings_per_chamber
      and every minute in @rings[level] { minute <= @logs[level].size }
  }

  // These hold of any method that's added later, too. Fuel comes only from the woodpile, which
  // never grows, and the past, the pots and the forecast stay as they were.
  claim every method {
    @wood <= old @wood
      and fuel_in(@kiln) - fuel_in(old @kiln) <= (old @wood - @wood) * kiln.split_fuel
  }

  claim every method {
    @tick >= old @tick
      and @shelves == old @shelves
      and @forecast == old @forecast
      and every level in 0..chamber_count { (old @logs)[level].is_prefix_of(@logs[level]) }
  }

spec fn fuel_in(burning: Kiln) -> Int {
  burning.chambers[0].fuel() + burning.chambers[1].fuel() + burning.chambers[2].fuel()
}

// A night's woodpile is under 700 splits, since the old potter stokes at most once a minute.
pub fn Firing.new(shelves: Shelves, forecast: Forecast, wood: Size) -> Firing {
  require wood <= 100_000

  claim result.shelves == shelves and result.forecast == forecast and result.wood == wood
  claim result.tick == 0 and result.kiln == Kiln {}

  Firing { shelves, forecast, wood }
}

// Returns every place, from the bottom of the hill to the top.
pub fn places() -> List<Place> {
  var all_places = List<Place>()
  for level in 0..chamber_count {
    for slot in 0..pots_per_chamber { all_places.push(Place { level, slot }) }
  }

  all_places
}

// Many claims use these two, so each has its own.
pub fn Firing.minute(self) -> Size {
  claim result * 5 <= @tick < result * 5 + 5

  @tick / ticks_per_minute
}

pub fn Firing.is_over(self) -> Bool {
  claim result == (@minute() >= 600)

  @tick == night_ticks
}

// Returns the weather now, which is both what the top line shows and what the kiln has.
pub fn Firing.sky(self) -> Sky {
  claim result == @forecast.at(@tick / 5)

  @forecast.at(@minute())
}

pub fn Firing.rings_left(self, level: Level) -> Int { rings_per_chamber - @rings[level].size }

// Returns the latest reading, which is both what the gauges show and what the pots had.
pub fn Firing.reading(self, level: Level) -> Reading {
  claim if @minute() > 0 { result == @logs[level][@minute() - 1] }

  @logs[level].last() else measure(@kiln, @minute_ago, level)
}

fn measure(now: Kiln, minute_ago: Kiln, level: Level) -> Reading {
  chamber = now.chambers[level]
  Reading {
    degrees: chamber.degrees(),
    climb: (chamber.warmth - minute_ago.chambers[level].warmth) / 100,
    is_smoky: chamber.smoke >= smoky_from,
  }
}

// Lets one tick pass, unless it's dawn.
pub fn Firing.advance(edit self) {
  claim never panics
  claim @tick == min(old @tick + 1, night_ticks)
  claim @wood == old @wood and @shelves == old @shelves and @rings == old @rings
  claim @forecast == old @forecast
  claim if (old self).is_over() { identical(self, old self) }

  // The kiln changes just as `Kiln.next` says, in the weather of that moment.
  claim if not (old self).is_over() {
    every level in 0..chamber_count {
      @kiln.chambers[level] == (old @kiln).next(level, (old self).sky())
    }
  }

  // Time adds no fuel to a fire.
  claim every level in 0..chamber_count {
    @kiln.chambers[level].fuel() <= (old @kiln).chambers[level].fuel()
  }

  // As each minute ends, a chamber's log gains that chamber's own heat and air. Nothing in a log is
  // ever rewritten.
  claim every level in 0..chamber_count {
    if @tick != old @tick and @tick % ticks_per_minute == 0 {
      chamber = @kiln.chambers[level]
      @logs[level]
          == (old @logs)[level] + [
            Reading {
              degrees: chamber.degrees(),
              climb: (chamber.warmth - (old @minute_ago).chambers[level].warmth) / 100,
              is_smoky: chamber.smoke >= 500,
            },
          ]
        and @minute_ago == @kiln
    } else {
      @logs[level] == (old @logs)[level] and @minute_ago == old @minute_ago
    }
  }

  if @is_over() { return }
  @kiln.step(@sky())
  @tick += 1
  if @tick % ticks_per_minute != 0 { return }

  @logs[0].push(measure(@kiln, @minute_ago, 0))
  @logs[1].push(measure(@kiln, @minute_ago, 1))
  @logs[2].push(measure(@kiln, @minute_ago, 2))
  @minute_ago = @kiln
}

pub fn Firing.refusal(self, move: Move) -> Refusal? {
  if @is_over() { return :after_dawn }
  damper = @kiln.chambers[move.level].damper
  match move.action {
    :stoke if @wood == 0 => :no_wood
    :open_damper if damper == kiln.wide_open => :already_open
    :close_damper if damper == 0 => :already_shut
    :pull_ring if @rings_left(move.level) == 0 => :no_rings
    else => none
  }
}

pub fn Firing.play(edit self, move: Move) {
  claim never panics
  claim if fails { identical(self, old self) }
  claim identical(self, Firing { ..old self, wood: @wood, kiln: @kiln, rings: @rings })

  // Until dawn, a move works whenever there's wood, a notch or a ring left for it.
  spec notches = (old @kiln).chambers[move.level].damper
  claim succeeds
    == (@tick < night_ticks and match move.action {
      :stoke => old @wood > 0
      :open_damper => notches < 4
      :close_damper => notches > 0
      :pull_ring => (old @rings)[move.level].size < 4
    })

  // It makes just the difference that `closing_a_damper` or `fresh_wood_takes_air_first` is about.
  claim if succeeds {
    match move.action {
      :stoke => kiln.is_stoked(old @kiln, @kiln, move.level)
      :open_damper => kiln.is_closed_further(@kiln, old @kiln, move.level)
        and @kiln.chambers[move.level].damper == notches + 1
      :close_damper => kiln.is_closed_further(old @kiln, @kiln, move.level)
        and @kiln.chambers[move.level].damper == notches - 1
      :pull_ring => @kiln == old @kiln
    }
  }

  // A ring comes from the chamber that was asked for, and is dated now.
  claim every level in 0..chamber_count {
    if succeeds and move == Move { action: :pull_ring, level } {
      @rings[level] == (old @rings)[level] + [@minute()]
    } else {
      @rings[level] == (old @rings)[level]
    }
  }

  // A stoke moves one split from the pile to that chamber's fire, and nothing else moves any wood.
  claim @wood == old @wood - if succeeds and move.action == :stoke { 1 } else { 0 }
  claim every level in 0..chamber_count {
    splits = if level == move.level { old @wood - @wood } else { 0 }
    @kiln.chambers[level].fuel() == (old @kiln).chambers[level].fuel() + splits * kiln.split_fuel
  }

  if @refusal(move) is some(reason) { fail reason }
  match move.action {
    :stoke => {
      @wood -= 1
      @kiln.stoke(move.level)
    }
    :open_damper => @kiln.chambers[move.level].damper += 1
    :close_damper => @kiln.chambers[move.level].damper -= 1
    :pull_ring => @rings[move.level].push(@minute())
  }
}

// Returns a ring that was pulled from a chamber at that minute. It has a dab for each pot there.
pub fn Firing.ring(self, level: Level, minute: Size) -> List<Dab> {
  claim result.size == pots_per_chamber
  claim every slot, dab in result {
    dab.glaze == @shelves[level][slot].glaze and dab.melt == dab.glaze.melt(@logs[level][..minute])
  }

  // A ring that's pulled now shows just what has become of the pots beside it.
  claim if minute == @minute() {
    every slot, dab in result {
      if @pot_at(Place { level, slot }) returns pot { dab.melt == pot.melt }
    }
  }

  log = @logs[level][..minute]
  @shelves[level].map(pot => Dab { glaze: pot.glaze, melt: pot.glaze.melt(log) })
}

// Returns the same ring, with just one dab of a glaze that pots share.
pub fn Firing.ring_by_glaze(self, level: Level, minute: Size) -> List<Dab> {
  claim every dab in @ring(level, minute) { result.has(dab) }
  claim every dab in result { @ring(level, minute).has(dab) }
  claim every later in 0..result.size {
    every earlier in 0..later { result[earlier].glaze != result[later].glaze }
  }

  var dabs = List<Dab>()
  for dab in @ring(level, minute) { dabs.push_unique(dab) }
  dabs
}

// Returns a pot as it would be if it were taken out now.
pub fn Firing.pot_at(self, place: Place) -> Fired {
  // It's the pot that was loaded there, and only its own chamber's log counts.
  spec pot = @shelves[place.level][place.slot]
  spec log = @logs[place.level]
  claim result == pot.fire(log) and result.pot == pot
  claim result.color() == pots.color_from(pot.glaze, log)
  claim result.melt.surface() == pots.surface_from(pot.glaze, log)
  claim (result.crack is none) == pots.stays_whole(pot.form, log)

  @shelves[place.level][place.slot].fire(@logs[place.level])
}

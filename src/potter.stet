// The old potter, who fires a kiln by rules of thumb, making at most one move a minute.
import ./clock
import ./firing { Action, Firing, Move, Solution }
import ./kiln { Chamber, Damper, Level, chamber_count }

// The air that she wants in each chamber while its glazes are molten.
pub type Aim = clean | smoky
pub type Aims = [Aim; chamber_count]

// She brings the chambers to their peaks from the bottom up, at these minutes.
const peak_minutes = [300, 370, 440]

// She climbs at this pace, which is well within the 5° a minute that the weakest form bears.
pub const tenths_per_minute = 42

// A split takes some 20 minutes to give half of its heat, so she stokes for where the chamber
// should be this many minutes from now.
const minutes_ahead = 15

// About this much fuel just holds a chamber at a glaze's heat, so only the rest will raise it.
const holding_fuel = 15_000

// A degree takes 125 units of embers if all of them find air and no heat is lost. She allows twice
// that.
const fuel_per_degree = 250

// She holds this far above the hardest glaze's melting point, until it has had this much work.
const overshoot = 45
const enough_work = 3200

type Stage = warming | soaking | cooling

// What she wants of one chamber just now.
pub data Wish { damper: Damper, wants_wood: Bool }

fn stage(fire: Firing, level: Level) -> Stage {
  shelf = fire.shelves[level]
  if shelf.all(pot => pot.glaze.melt(fire.logs[level]).work >= enough_work) { return :cooling }
  if is_any_molten(fire, level, margin: 20) { :soaking } else { :warming }
}

fn is_any_molten(fire: Firing, level: Level, margin: Int) -> Bool {
  fire.shelves[level].any(pot => fire.reading(level).degrees + margin >= pot.glaze.melts)
}

// Returns how far short of her schedule a chamber is.
fn shortfall(fire: Firing, level: Level) -> Int {
  var peak = 0
  for pot in fire.shelves[level] { peak = max(peak, pot.glaze.melts + overshoot) }
  lag(fire.kiln.chambers[level], peak, peak_minutes[level] - fire.minute(), tenths_per_minute)
}

// Returns how far a chamber is behind a steady climb to this peak, counting the heat still to come
// from its fuel. `pace` is in tenths of a degree a minute.
pub fn lag(chamber: Chamber, peak: Int, minutes_left: Int, pace: Int) -> Int {
  wanted = peak - max(minutes_left - minutes_ahead, 0) * pace / 10
  to_come = (chamber.fuel() - holding_fuel) / fuel_per_degree
  wanted - chamber.degrees() - to_come
}

// Another split would choke a fire that has this much on it already.
fn has_room(chamber: Chamber) -> Bool { chamber.fresh < 5500 and chamber.embers < 26_000 }

// The more heat a smoky chamber still needs, the more air she has to let it have.
fn smoking_damper(short: Int) -> Damper { [-20, -5, 10, 25].count(degrees => short > degrees) }

pub fn warming_wish(chamber: Chamber, short: Int) -> Wish {
  Wish {
    damper: if chamber.degrees() > 800 and short > 40 { 4 } else { 3 },
    wants_wood: short > 0
      and has_room(chamber)
      and (chamber.degrees() > 600 or chamber.fuel() < 11_000),
  }
}

pub fn soaking_wish(chamber: Chamber, short: Int, aim: Aim) -> Wish {
  match aim {
    :clean => Wish {
      damper: 4,
      wants_wood: short > 0 and has_room(chamber) and chamber.smoke < 200,
    }
    :smoky => Wish {
      damper: smoking_damper(short),
      wants_wood: chamber.smoke < 650 and chamber.fresh < 8000,
    }
  }
}

fn wish(fire: Firing, level: Level, aim: Aim) -> Wish {
  chamber = fire.kiln.chambers[level]
  short = shortfall(fire, level)
  is_working_below = level > 0 and stage(fire, level - 1) != :cooling
  match (stage(fire, level), aim) {
    (:warming, _) => warming_wish(chamber, short)
    (:soaking, _) => soaking_wish(chamber, short, aim)
    (:cooling, :clean) => Wish {
      damper: if chamber.fuel() > 6000 or is_working_below { 3 } else { 1 },
      wants_wood: false,
    }

    // A fire that dies in clean air would undo the smoke's work, so she keeps it smoldering.
    (:cooling, :smoky) => Wish {
      damper: 0,
      wants_wood: is_any_molten(fire, level, margin: -40)
        and chamber.smoke < 600
        and chamber.fresh < 3000,
    }
  }
}

fn action(fire: Firing, level: Level, wanted: Wish) -> Action? {
  damper = fire.kiln.chambers[level].damper
  if wanted.wants_wood { return :stoke }
  if damper < wanted.damper { return :open_damper }
  if damper > wanted.damper { :close_damper } else { none }
}

// She starts from a different chamber each minute, so that none is neglected.
fn next_move(fire: Firing, wish_for: fn(Firing, Level) -> Wish) -> Move? {
  for turn in 0..chamber_count {
    level = (fire.minute() + turn) % chamber_count
    move = Move { action: action(fire, level, wish_for(fire, level)) else continue, level }
    if fire.refusal(move) is none { return move }
  }

  none
}

// Fires the kiln until dawn, and returns what she did at the start of each minute.
pub fn work(edit fire: Firing, aims: Aims) -> Solution {
  work_by(edit fire, (now, level) => wish(now, level, aims[level]))
}

// Does the same by other rules than her own.
pub fn work_by(edit fire: Firing, wish_for: fn(Firing, Level) -> Wish) -> Solution {
  var solution: Solution = []
  while not fire.is_over() {
    move = next_move(fire, wish_for)
    if move is some(chosen) {
      fire.play(chosen) catch _ { panic("she only picks allowed moves") }
    }

    solution.push(move)
    for _ in 0..clock.ticks_per_minute { fire.advance() }
  }

  solution
}

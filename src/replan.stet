// Looks for a way to fill a night's orders once its pots have been moved. A chamber may then have
// orders for both airs, which the old potter's rules of thumb can't fill. It can often be done by
// holding the chamber where only its softer glaze is molten, so this tries out timetables.
import random { Rng }
import ./firing { Firing, Solution }
import ./kiln { Damper, Level, chamber_count, wide_open }
import ./night { Order }
import ./potter { Aim, Wish }
import ./pots

// This many firings take three to seven seconds, for which the player is kept waiting. Most
// searches end within a thousand, and few that get this far would ever find a way.
pub const max_trials = 16_000

// A first guess centers each chamber's holds on these minutes, half an hour after her usual peaks.
// They go from the bottom up as hers do, so that each chamber's exhaust warms the next.
const middle_of_holds = [330, 400, 470]

// Below this, a chamber is only being warmed. It's 30° short of the softest glaze's melting point,
// which leaves time to set the air before any color depends on it.
const soaking_degrees = 1070

// `miss` puts each kind of fault on one scale, where a degree-minute of heat work that's lacking
// counts 1. The weights only steer the search, since a pot with no fault scores 0 whatever they
// are. But changing one changes which firings she finds, and so which swaps are refused.
//
// A minute too many of wrong air or of strain counts as much as a minute that's missing at 30° over
// the melting point. A glaze that never melted lacks all of its work however near it came, so the
// degrees that it fell short by count too. Running takes eight times the work that melting does, so
// too much work is divided by eight.
const per_minute_too_many = 30
const per_degree_too_cold = 10
const extra_work_per_point = pots.work_to_run / pots.work_to_melt

// A spell at one heat and air, with the damper no wider than this.
data Hold { aim: Aim, degrees: Int, minutes: Size, damper: Damper = wide_open }

// A chamber climbs until `ready_at`, has each of its holds in turn, and is then left to cool.
data Timetable {
  tenths_per_minute: Int = potter.tenths_per_minute,
  ready_at: Int,
  holds: List<Hold>,
  cooling_damper: Damper = 1,
}

// A search that's carried on a little at a time, so that the game can go on answering. It may miss
// a way that exists. The spare pots make no difference to it.
pub type Search {
  start: Firing,
  pub readonly orders: List<Order>,
  pub readonly trials_left: Size,
  // The plan to try next, and the one that it was varied from.
  plan: List<Timetable>,
  kept: List<Timetable>,
  kept_miss: Int = Int.max_value(),
  failing: List<Level> = [],
  // This stands in for an Rng, which would keep the game's states from being compared.
  rng_state: (u64, u64, u64, u64),
}

pub fn Search.new(start: Firing, orders: [Order]) -> Search {
  plan = List.filled_by(chamber_count, level => first_guess(start, orders, level))
  rng_state = random.new(1).stand_in()
  Search { start, orders, trials_left: max_trials, plan, kept: plan, rng_state }
}

// Makes up to this many more trial firings. If one works, it returns that solution, which is for
// the caller to check.
pub fn Search.carry_on(edit self, trials: Size) -> Solution? {
  var rng = Rng.from_stand_in(@rng_state) else panic("the state came from an Rng")
  for _ in 0..min(trials, @trials_left) {
    @trials_left -= 1
    var trial = copy @start
    solution = follow(edit trial, @plan)
    missed_by = @orders.sum(order => miss(order, trial))
    if missed_by == 0 { return solution }

    // Keeping a plan that's a little worse lets the search out of a dead end.
    if missed_by - rng.below(40) <= @kept_miss {
      (@kept, @kept_miss) = (@plan, missed_by)
      @failing = @orders.filter(order => miss(order, trial) > 0).map(order => order.place.level)
    }

    @plan = @kept
    for _ in 0..=rng.below(4) {
      level = if rng.below(3) == 0 {
        rng.below(chamber_count)
      } else {
        @failing[rng.below(@failing.size)]
      }

      @plan[level].vary(edit rng)
    }
  }

  @rng_state = rng.stand_in()
  none
}

// Where a softer glaze wants the other air, it gets a long spell of that before the next one melts.
fn first_guess(start: Firing, orders: [Order], level: Level) -> Timetable {
  wanted = orders
    .filter(order => order.place.level == level)
    .map(order => (Int(start.shelves[level][order.place.slot].glaze.melts), order.air))
    .sorted_by(((melts, _)) => melts)

  var holds = List<Hold>()
  for index, (melts, aim) in wanted {
    if wanted.get(index + 1) is some((next_melts, next_aim)) {
      if next_aim != aim {
        holds.push(Hold { aim, degrees: (melts + next_melts) / 2, minutes: 120 })
      }
    } else {
      (softest, its_aim) = wanted[0]
      holds.push(Hold { aim, degrees: melts + 60, minutes: 50 })
      holds.push(Hold { aim: its_aim, degrees: softest, minutes: 20, damper: 2 })
    }
  }

  Timetable { ready_at: middle_of_holds[level] - holds.sum(hold => hold.minutes) / 2, holds }
}

fn Timetable.vary(edit self, edit rng: Rng) {
  match rng.below(if @holds.is_empty() { 4 } else { 9 }) {
    0 | 1 => @ready_at += rng.between(-60, 60)
    2 => @tenths_per_minute = rng.between(35, 65)
    3 => @cooling_damper = rng.below(wide_open + 1)
    else => @holds[rng.below(@holds.size)].vary(edit rng)
  }
}

fn Hold.vary(edit self, edit rng: Rng) {
  match rng.below(5) {
    0 | 1 => @degrees += rng.between(-25, 25)
    2 | 3 => @minutes = max(@minutes + rng.between(-30, 30), 0)
    else => @damper = rng.below(wide_open + 1)
  }
}

fn Timetable.wish(self, fire: Firing, level: Level) -> Wish {
  chamber = fire.kiln.chambers[level]
  var ends_at = @ready_at
  for hold in @holds {
    ends_at += hold.minutes
    if fire.minute() >= ends_at { continue }
    short = potter.lag(chamber, hold.degrees, @ready_at - fire.minute(), @tenths_per_minute)
    if chamber.degrees() < soaking_degrees { return potter.warming_wish(chamber, short) }

    hers = potter.soaking_wish(chamber, short, hold.aim)
    damper = min(hers.damper, hold.damper)
    if hold.aim == :clean { return Wish { ..hers, damper } }

    // Fresh wood takes the embers' air, so it cools a smoky chamber that's too hot.
    needs_choking = short < -20 and chamber.fresh < 1500
    return Wish {
      damper,
      wants_wood: chamber.damper <= damper and (hers.wants_wood or needs_choking),
    }
  }

  Wish { damper: @cooling_damper, wants_wood: false }
}

fn follow(edit fire: Firing, plan: [Timetable]) -> Solution {
  potter.work_by(edit fire, (now, level) => plan[level].wish(now, level))
}

// Scores how far a pot is from filling its order, in color, heat and strain. It's 0 if it does.
fn miss(order: Order, fire: Firing) -> Int {
  pot = fire.shelves[order.place.level][order.place.slot]
  log = fire.logs[order.place.level]

  // A crack doesn't say how far past its ten minutes a pot went, which the search needs to know.
  // `Form.minutes_strained` does, but it looks back over the log at each fast climb, and slows the
  // search by about a twentieth. A test holds this count to the pots' own rule.
  var peak = 0, steamed = 0, chilled = 0
  for reading in log {
    peak = max(peak, reading.degrees)
    if peak < pots.dry_degrees and reading.climb > pot.form.max_climb { steamed += 1 }
    if reading.climb < -pot.form.max_fall { chilled += 1 }
  }

  melt = pot.glaze.melt(log)
  wrong_air = if order.air == :clean {
    melt.smoky_minutes
  } else {
    melt.minutes - melt.smoky_minutes
  }

  // Up to a third of the molten minutes may have the wrong air.
  faults = [
    (3 * wrong_air - melt.minutes) * (per_minute_too_many / 3),
    (pot.glaze.melts - peak) * per_degree_too_cold,
    pots.work_to_melt - melt.work,
    (melt.work + 1 - pots.work_to_run).ceil_div(extra_work_per_point),
    (steamed + 1 - pots.minutes_to_crack) * per_minute_too_many,
    (chilled + 1 - pots.minutes_to_crack) * per_minute_too_many,
  ]

  faults.sum(fault => max(fault, 0))
}

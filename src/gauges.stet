// The readouts around the kiln: the clock, weather, wood and rings above, and a panel for each
// chamber.
import extra/tui { Frame, Run }
import ./clock
import ./firing { Dab, Firing, Place }
import ./ink { run, strong }
import ./keys
import ./kiln { Chamber, Kiln, Level }
import ./night { Night }
import ./notes
import ./pots
import ./weather { Sky }

pub const panel_rows = 5 + firing.pots_per_chamber

const max_panel_columns = 36

// The fuel that fills the fire's gauge.
const full_fire = 4 * kiln.split_fuel

// The draft that counts as 100%, which is about a wide-open kiln's in a breeze.
const full_draft = 1370

// Any `tags` go after the night's progress bar, which shrinks to make room.
pub fn draw_header(edit frame: Frame, fire: Firing, tags: [Run]) {
  var right: List<Run> = [run(fire.sky().name)]
  if fire.forecast.next_change(fire.minute()) is some(change) {
    right.push(run(", then {change.sky.name} at {clock.wall_time(change.minute)}", ink.faint))
  }

  right.push(run("   wood ", ink.faint))
  right.push(strong("{fire.wood}".pad_start(3), if fire.wood <= 10 { ink.alarm } else { ink.wood }))
  ink.put_right(edit frame, frame.columns - 1, 0, right)

  length = frame.columns - 56 - ink.width(tags)
  done = length * fire.tick / clock.night_ticks
  frame.put_row(1, 0, [
    strong(clock.wall_time(fire.minute()) + " "),
    run("━".repeat(done), ink.gold),
    run("─".repeat(length - done), ink.track),
    run(" dawn", ink.faint),
  ])
  frame.put_row(length + 14, 0, tags)
}

// Writes a line for each chamber that has had a ring pulled, with what the latest one showed.
pub fn draw_rings(edit frame: Frame, top: Int, fire: Firing) {
  var row = top
  for level in 0..kiln.chamber_count {
    minute = fire.rings[level].last() else continue
    frame.put_row(0, row, ring_line(level, minute, fire.ring_by_glaze(level, minute)))
    row += 1
  }
}

// The longest of these only just fits the smallest window.
fn ring_line(level: Level, minute: Size, dabs: [Dab]) -> List<Run> {
  name = kiln.chamber_titles[level]
  var runs: List<Run> = [run(" {name} ring {clock.wall_time(minute)}: ")]
  for slot, dab in dabs {
    color = dab.glaze.color(dab.melt)
    runs.extend([
      run("{dab.glaze.name} {color.name} {notes.progress(dab.melt)}", ink.legible(color.rgb)),
      run(if slot + 1 < dabs.size { ", " } else { " " }),
    ])
  }

  runs
}

pub fn draw_panels(edit frame: Frame, top: Int, tonight: Night, fire: Firing) {
  third = frame.columns / kiln.chamber_count
  columns = min(third - 2, max_panel_columns)
  for level in 0..kiln.chamber_count {
    left = level * third + (third - columns) / 2
    chamber = fire.kiln.chambers[level]
    frame.put_row(left, top, [strong(kiln.chamber_titles[level], ink.plain)])
    ink.put_right(edit frame, left + columns, top, heat(fire, level))
    frame.put_row(left, top + 1, fire_gauge(chamber, level, columns - 10))
    frame.put_row(left, top + 2, smoke_gauge(chamber, columns - 16))
    frame.put_row(left, top + 3, damper_gauge(chamber, level))
    ink.put_right(edit frame, left + columns, top + 3, ring_count(fire, level))
    frame.put_row(left, top + 4, flows(fire, level))
    for slot in 0..firing.pots_per_chamber {
      place = Place { level, slot }
      needs = pot_needs(tonight, fire, place)
      frame.put_row(left, top + 5 + slot, pot_name(tonight, place, columns - ink.width(needs) - 1))
      ink.put_right(edit frame, left + columns, top + 5 + slot, needs)
    }
  }
}

fn heat(fire: Firing, level: Level) -> List<Run> {
  reading = fire.reading(level)
  is_straining = fire.shelves[level].any(pot => pot.form.strain(fire.logs[level]) is not none)
  arrow = if reading.climb < 0 { "▼" } else if reading.climb > 0 { "▲" } else { " " }
  [
    strong("{reading.degrees}° ", ink.ember),
    run(
      "{arrow}{notes.tenths(reading.climb)}/min",
      if is_straining { ink.alarm } else { ink.faint },
    ),
  ]
}

fn fire_gauge(chamber: Chamber, level: Level, length: Int) -> List<Run> {
  cells = min((chamber.fuel() * length + full_fire * 3 / 4) / full_fire, length)
  fresh = if cells == 0 { 0 } else { (cells * chamber.fresh * 2 / chamber.fuel() + 1) / 2 }
  [
    strong("{keys.key_for(:stoke, level)}"),
    run("   fire  ", ink.faint),
    run("█".repeat(cells - fresh), ink.ember),
    run("▒".repeat(fresh), ink.wood),
    run("·".repeat(length - cells), ink.track),
  ]
}

fn smoke_gauge(chamber: Chamber, length: Int) -> List<Run> {
  // The word changes at the same smoke as a log's `is_smoky` does.
  claim result.last()?.text == if chamber.smoke >= 500 { " smoky" } else { " clean" }

  cells = (chamber.smoke * length + kiln.thickest_smoke / 2) / kiln.thickest_smoke
  is_smoky = chamber.smoke >= firing.smoky_from
  color = ink.for_air(if is_smoky { :smoky } else { :clean })
  [
    run("    smoke ", ink.faint),
    run("▓".repeat(cells), color),
    run("·".repeat(length - cells), ink.track),
    run(if is_smoky { " smoky" } else { " clean" }, color),
  ]
}

fn damper_gauge(chamber: Chamber, level: Level) -> List<Run> {
  [
    strong("{keys.key_for(:open_damper, level)}/{keys.key_for(:close_damper, level)}"),
    run(" damper ", ink.faint),
    run(["shut", "1/4", "1/2", "3/4", "open"][chamber.damper]),
  ]
}

fn ring_count(fire: Firing, level: Level) -> List<Run> {
  left = fire.rings_left(level)
  [
    strong("{keys.key_for(:pull_ring, level)} "),
    run("○".repeat(left)),
    run("·".repeat(firing.rings_per_chamber - left), ink.track),
  ]
}

fn draft_percent(draft: Size) -> Int { draft * 100 / full_draft }

// Rounding never hides what a damper does to the draft in its chamber or the one below.
pub proof fn a_closed_damper_shows(open: Kiln, closed: Kiln, level: Level, sky: Sky) {
  require kiln.is_closed_further(open, closed, level)

  claim draft_percent(closed.draft(level, sky)) < draft_percent(open.draft(level, sky))
  claim if level > 0 {
    draft_percent(closed.draft(level - 1, sky)) < draft_percent(open.draft(level - 1, sky))
  }
}

// These are the two numbers that a neighbor's damper changes.
fn flows(fire: Firing, level: Level) -> List<Run> {
  percent = draft_percent(fire.kiln.draft(level, fire.sky()))
  var runs: List<Run> = [run("draft ", ink.faint), run("{percent}%".pad_end(5))]
  if level > 0 {
    tenths = fire.kiln.inflow(level, fire.sky()).heat * clock.ticks_per_minute / 100
    runs.extend([run("exhaust ", ink.faint), run("+{notes.tenths(tenths)}°")])
  }

  runs
}

// A pot goes by its form alone if there's no room for more. That's only beside a warning, which is
// the same for any two pots of one form in a chamber.
fn pot_name(tonight: Night, place: Place, room: Int) -> List<Run> {
  pot = tonight.pot(place)
  (mark, kind, color) = match tonight.order_at(place) {
    some(order) => (run("★", ink.gold), Text(order.color.name), ink.legible(order.color.rgb))
    none => (run(" ", ink.faint), Text(pot.glaze.name), ink.faint)
  }

  in_full: List<Run> = [mark, run("{kind} {pot.form.name}", color)]
  if ink.width(in_full) <= room { in_full } else { [mark, run(pot.form.name, color)] }
}

fn pot_needs(tonight: Night, fire: Firing, place: Place) -> List<Run> {
  pot = fire.shelves[place.level][place.slot]
  log = fire.logs[place.level]
  if fire.pot_at(place).crack is not none { return [run("cracked", ink.alarm)] }
  if pot.form.strain(log) is some(cause) {
    used = pot.form.minutes_strained(cause, log)
    return [strong("too fast! {used}/{pots.minutes_to_crack}", ink.alarm)]
  }

  is_molten = fire.reading(place.level).degrees >= pot.glaze.melts
  melts = run("{pot.glaze.melts}°", if is_molten { ink.ember } else { ink.faint })
  order = tonight.order_at(place) else return [melts]
  [run("{order.air.name} ", ink.for_air(order.air)), melts]
}

// The screen on which a pot is unloaded after dawn, with its story and its chart.
import extra/tui { Frame, Run }
import ./clock
import ./firing { Firing, Place }
import ./ink { run, strong }
import ./kiln
import ./night { Night }
import ./notes
import ./picture { Picture }
import ./pots { Air, Fired, Reading }
import ./shelf

// The chart's top, unless the chamber got hotter than this.
const chart_degrees = 1350

pub fn draw_pot(edit frame: Frame, tonight: Night, fire: Firing, index: Size, is_kept: Bool) {
  place = firing.places()[index]
  pot = fire.pot_at(place)
  log = fire.logs[place.level]
  frame.put_row(1, 0, [
    strong("Pot {index + 1} of {firing.pot_count}"),
    run("  from the {kiln.chamber_names[place.level]} chamber", ink.faint),
  ])

  chart_rows = frame.rows / 4
  chart_top = frame.rows - chart_rows - 2
  picture_columns = frame.columns * 3 / 10
  shelf.draw(edit frame, 1, 1, picture_columns, chart_top - 2, [pot])

  left = picture_columns + 3
  columns = min(frame.columns - left - 1, 70)
  var row = max(chart_top / 2 - 6, 2)
  frame.put_row(left, row, [
    strong(ink.capitalized(notes.title(pot)), ink.legible(pot.color().rgb)),
  ])
  frame.put_row(left, row + 1, [verdict(tonight, fire, place)])
  if is_kept {
    frame.put_row(left, row + 2, [run("◆ The cabinet took it.", ink.gold)])
  }

  row += 3
  for number, note in notes.explain(pot, log) {
    color = if number == 0 { ink.plain } else { ink.faint }
    row = ink.put_wrapped(edit frame, left, row, columns, [run(note, color)]) + 1
  }

  draw_chart(edit frame, chart_top, chart_rows, pot, log)
}

fn verdict(tonight: Night, fire: Firing, place: Place) -> Run {
  order = tonight.order_at(place) else return run("Nobody ordered this one.", ink.faint)
  if order.is_filled(fire) { return run("✓ Order filled.", ink.good) }
  run("✗ Wanted whole, glossy and {order.color.name}, from {order.air.name} air.", ink.alarm)
}

table air_mark(air: Air) -> Str {
  :clean => "-"
  :mixed => "+"
  :smoky => "#"
}

// Charts the chamber's heat through the night, colored by its air. While the pot's glaze was
// molten, it's bright, and has a character for the air too.
fn draw_chart(edit frame: Frame, top: Int, rows: Size, pot: Fired, log: [Reading]) {
  proved require pot == pot.pot.fire(log)

  left = 7
  var canvas = Picture.new(frame.columns - left - 1, rows)
  scale = max(notes.peak(log), chart_degrees)
  melts = pot.pot.glaze.melts
  melt_y = canvas.height - (melts * canvas.height).ceil_div(scale)
  columns = List.filled_by(canvas.width, x => chart_column(log, x, canvas.width, melts))
  for x, column in columns {
    if x % 2 == 0 { canvas.wash(x, melt_y, ink.track) }
    color = if column.degrees >= melts {
      column.color
    } else {
      ink.mix(column.color, ink.paper, 60)
    }

    for up in 0..(column.degrees * canvas.height).ceil_div(scale) {
      canvas.solid(x, canvas.height - 1 - up, color)
    }
  }

  canvas.show(edit frame, left, top)

  // A molten column's bar always covers this row. The one below it is for a crack's mark.
  for x, column in columns {
    if column.degrees < melts { continue }
    frame.put(left + x, top + rows - 2, air_mark(column.air), ink.style(ink.paper, column.color))
  }

  frame.put_row(1, top + melt_y / 2, [run("{melts}°", ink.ember)])
  if pot.crack is some(crack) {
    frame.put_row(left + crack.minute * canvas.width / log.size, top + rows - 1, [
      strong("✗", ink.alarm),
    ])
  }

  ink.put_centered(edit frame, top + rows, [
    run("heat and air, bright while molten:", ink.faint),
    run("  {air_mark(:clean)} clean", ink.clean_air),
    run("  {air_mark(:mixed)} mixed", ink.mix(ink.clean_air, ink.smoke, 50)),
    run("  {air_mark(:smoky)} smoky", ink.smoke),
  ])
  frame.put_row(1, top + rows, [run(clock.wall_time(0), ink.faint)])
  ink.put_right(edit frame, frame.columns - 1, top + rows, [
    run(clock.wall_time(log.size), ink.faint),
  ])
}

// One column's stretch of the night: its peak heat, its air, and a color for its share of smoke.
data Column { degrees: Int, air: Air, color: ink.Rgb }

// If the glaze was molten for any of the column, only that part's air counts.
fn chart_column(log: [Reading], x: Size, width: Size, melts: Int) -> Column {
  // Time is in units that divide both evenly: a minute is `width` long, and a column `log.size`.
  (start, end) = (x * log.size, (x + 1) * log.size)
  (first, past_last) = (start / width, end.ceil_div(width))
  peak = notes.peak(log[first..past_last])

  var counted = 0, smoky = 0
  for minute in first..past_last {
    if log[minute].degrees < melts <= peak { continue }
    overlap = min((minute + 1) * width, end) - max(minute * width, start)
    counted += overlap
    if log[minute].is_smoky { smoky += overlap }
  }

  color = ink.mix(ink.clean_air, ink.smoke, smoky * 100 / counted)
  Column { degrees: peak, air: pots.air_of(smoky, counted), color }
}

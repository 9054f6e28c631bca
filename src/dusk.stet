// The screen at dusk: the cold kiln, and below it tonight's wood and orders, with some advice.
import extra/tui { Frame, Run }
import ./app { App }
import ./gauges
import ./handbook
import ./ink { run, strong }
import ./kiln
import ./night { Night, Order }
import ./potter { Aim }
import ./scene
import ./standing

// The text fits the smallest window.
const columns = 76

// The text ends just above the line of keys, and the cutaway has whatever rows it leaves.
pub fn draw(edit frame: Frame, app: App) {
  lines = heading(app) + briefing(app.night)
  (left, top) = ((frame.columns - columns) / 2, frame.rows - 1 - lines.size)
  gauges.draw_header(edit frame, app.fire, standing.tags(app))
  scene.draw(edit frame, 1, top - 1, app.fire)
  for index, line in lines { frame.put_row(left, top + index, line) }
}

fn heading(app: App) -> List<List<Run>> {
  title: List<Run> = [strong("Night at the Kiln"), run("  {standing.night_title(app)}. ")]
  wood = "You have {app.night.start.wood} splits of wood"
  so_far = app.season else return [title + [run("{wood}, and these orders:")]]
  [
    title + [run("Cabinet: {standing.colors(so_far)}.")],
    [run("{wood}, {so_far.carried_into(app.round)} of them carried, and these orders:")],
  ]
}

fn briefing(tonight: Night) -> List<List<Run>> {
  var lines = order_lines(tonight), hard = 0
  for level in 0..kiln.chamber_count {
    if tonight.is_hard_to_fire(level) {
      lines.push(handbook.hard_warning(level))
      hard += 1
    }
  }

  if hard > 0 {
    which = if hard == 1 { "it" } else { "each" }
    lines.extend(tui.wrap([run("Hold {which} {handbook.both_airs_method}")], columns))
  }

  lines + tui.wrap([run(first_advice(hard > 0), ink.faint)], columns)
}

fn first_advice(is_any_hard: Bool) -> Text {
  hold = if is_any_hard {
    "Hold a chamber with just one air some 50° above its melting points until a ring says done. "
  } else {
    "Hold each chamber some 50° above its glazes' melting points until a test ring says done. "
  }

  "Light the lower chamber first, with a split every 20 seconds to start. "
    + "Its exhaust warms the next. "
    + hold
    + "Then narrow its damper to 1/4, or its pots may cool too fast and crack. "
    + "Air still counts as they cool. "
    + "An open damper keeps the air clean. For smoke, narrow it and keep stoking."
}

// A chamber has a line for each air that its orders call for.
fn order_lines(tonight: Night) -> List<List<Run>> {
  var lines = List<List<Run>>()
  for level in 0..kiln.chamber_count {
    name = run(kiln.chamber_titles[level].pad_end(7))
    orders = tonight.orders_by_place().filter(order => order.place.level == level)
    if orders.is_empty() { lines.push([name, run("no orders", ink.faint)]) }
    for air in Aim.all {
      wanted = orders.filter(order => order.air == air).map(order => order_name(tonight, order))
      if wanted.is_empty() { continue }
      label = run("{air.name}:", ink.for_air(air))
      lines.push([name, label] + wanted)
    }
  }

  lines
}

fn order_name(tonight: Night, order: Order) -> Run {
  pot = tonight.pot(order.place)
  run("  {order.color.name} {pot.glaze.name} {pot.form.name}", ink.legible(order.color.rgb))
}

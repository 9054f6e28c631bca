// The tally: all of a night's pots on a shelf, and how its orders went.
import extra/tui { Frame, Run }
import ./app { App }
import ./firing { Firing }
import ./ink { run, strong }
import ./night { Order }
import ./notes
import ./season { Season }
import ./shelf
import ./standing

pub fn draw(edit frame: Frame, app: App) {
  (tonight, fire) = (app.night, app.fire)
  all_pots = firing.places().map(place => fire.pot_at(place))
  filled = tonight.filled_by(fire)
  ink.put_centered(edit frame, 1, [
    strong("{standing.night_title(app)}: {filled} of {tonight.orders.size} orders filled"),
  ])
  shelf.draw_wide(edit frame, all_pots)

  top = shelf.below_wide(frame)
  for index, order in tonight.orders_by_place() {
    frame.put_row(frame.columns / 2 - 34, top + index, order_line(order, fire))
  }

  sound = all_pots.count(pot => pot.is_sound())
  wood = fire.wood.with_noun("split", "splits")
  ink.put_centered(edit frame, top + 6, [
    run("{sound} of {all_pots.size} pots are sound, with {wood} of wood left.", ink.faint),
  ])

  if app.is_watching() { return }
  ink.put_centered(edit frame, top + 7, [run(remark(tonight.orders.size - filled))])
  if app.season is some(so_far) { ink.put_centered(edit frame, top + 8, season_line(so_far)) }
}

fn order_line(order: Order, fire: Firing) -> List<Run> {
  pot = fire.pot_at(order.place)
  wanted = "{order.color.name} {pot.pot.glaze.name} {pot.pot.form.name}".pad_end(22)
  if order.is_filled(fire) {
    return [run("✓ ", ink.good), run(wanted), run("filled", ink.faint)]
  }

  [run("✗ ", ink.alarm), run(wanted), run("came out: {notes.title(pot)}", ink.faint)]
}

fn season_line(so_far: Season) -> List<Run> {
  orders = so_far.orders_filled().with_noun("order", "orders")
  [
    run("This season: {orders} filled, and {standing.colors(so_far)}. ", ink.faint),
    strong("k"),
    run(" opens the cabinet.", ink.faint),
  ]
}

table remark(missed: Int) -> Str {
  0     => "The old potter turns each one over, and finds nothing to say. High praise."
  1     => "\"One for the kiln god,\" says the old potter."
  2..=3 => "\"The kiln is starting to talk to you,\" says the old potter."
  else  => "The old potter puts the kettle on. \"There's always more clay.\""
}

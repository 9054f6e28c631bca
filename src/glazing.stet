// The screen on which the player chooses glazes for the pots that nobody ordered.
import extra/tui { Frame, Run }
import ./firing { Place }
import ./handbook
import ./ink { run, strong }
import ./kiln
import ./night { Night }
import ./season { Season }

const columns = 60
const rows = 21

pub fn draw(edit frame: Frame, tonight: Night, chosen: Place, so_far: Season?) {
  (left, top) = ((frame.columns - columns) / 2, (frame.rows - rows) / 2)
  frame.put_row(left, top, [strong("Glaze the spare pots")])
  for place in firing.places() {
    row = top + 2 + place.level * (firing.pots_per_chamber + 1) + place.slot
    if place.slot == 0 {
      frame.put_row(left, row, [run(ink.capitalized(kiln.chamber_names[place.level]))])
    }

    frame.put_row(left + 8, row, pot_line(tonight, place, place == chosen))
  }

  handbook.draw_glazes(
    edit frame,
    left,
    top + 14,
    color => so_far is some(mine) and mine.pot_in(color) is none,
  )
  if so_far is not none {
    frame.put_row(left + 41, top + 19, [run("* not in your cabinet", ink.faint)])
  }
}

fn pot_line(tonight: Night, place: Place, is_chosen: Bool) -> List<Run> {
  pot = tonight.start.shelves[place.level][place.slot]
  name = "{"{pot.glaze.name} {pot.form.name}".pad_end(14)}{pot.glaze.melts}°  "
  if is_chosen { return [strong("> {name}spare")] }
  order = tonight.order_at(place) else return [run("  {name}"), run("spare", ink.faint)]
  [
    run("★ ", ink.gold),
    run("{name}ordered ", ink.faint),
    run(order.color.name, ink.legible(order.color.rgb)),
    run(", from ", ink.faint),
    run("{order.air.name} air", if order.air == :smoky { ink.smoke } else { ink.clean_air }),
  ]
}

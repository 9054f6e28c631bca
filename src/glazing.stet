// The screen on which the player glazes the pots that nobody ordered, and swaps any pots.
import extra/tui { Frame, Run }
import ./app { Hand }
import ./firing { Place }
import ./handbook
import ./ink { run, strong }
import ./kiln
import ./night { Night }
import ./season { Season }

const columns = 60
const rows = 21

pub fn draw(
  edit frame: Frame,
  tonight: Night,
  hand: Hand,
  so_far: Season?,
  is_thinking_slowly: Bool,
) {
  (left, top) = ((frame.columns - columns) / 2, (frame.rows - rows) / 2)
  frame.put_row(left, top, [strong("Glaze the spare pots, or swap pots between chambers")])
  if hand.held is some(held) {
    pot = tonight.pot(held)
    chamber = kiln.chamber_names[held.level]
    frame.put_row(left, top + 1, [
      run("You're holding the {chamber} chamber's {pot.glaze.name} {pot.form.name}."),
    ])
  }

  for place in firing.places() {
    row = top + 2 + place.level * (firing.pots_per_chamber + 1) + place.slot
    if place.slot == 0 {
      frame.put_row(left, row, [run(kiln.chamber_titles[place.level])])
      if tonight.is_hard_to_fire(place.level) {
        frame.put_row(left, row + firing.pots_per_chamber, handbook.hard_warning(place.level))
      }
    }

    mark: List<Run> = if place == hand.held { [strong("  held")] } else { [] }
    frame.put_row(left + 8, row, pot_line(tonight, place, place == hand.at) + mark)
  }

  handbook.draw_glazes(
    edit frame,
    left,
    top + 14,
    color => so_far is some(mine) and mine.pot_in(color) is none,
  )
  if so_far is not none {
    frame.put_row(left + 41, top + 19, [run("* not in your cabinet", ink.faint)])
  }

  if hand.refusal is some(refusal) {
    ink.put_centered(edit frame, top + 20, [run(refusal.message, ink.alarm)])
  } else if is_thinking_slowly {
    ink.put_centered(edit frame, top + 20, [strong("The old potter is thinking over that swap.")])
  }
}

// Returns the keys that do something just now, with what they do.
pub fn keys(tonight: Night, hand: Hand, is_thinking_slowly: Bool) -> List<(Str, Str)> {
  if is_thinking_slowly { return [("Ctrl-C", "quit")] }

  var listed: List<(Str, Str)> = [("↑↓", "pot")]
  if tonight.order_at(hand.at) is none { listed.push(("←→", "glaze")) }
  if hand.held is none { listed.push(("s", "pick up")) }
  if hand.held is some(held) {
    if held != hand.at { listed.push(("s", "swap")) }
    listed.push(("b", "put back"))
  }

  listed + [("Space", "done")]
}

fn pot_line(tonight: Night, place: Place, is_chosen: Bool) -> List<Run> {
  pot = tonight.pot(place)
  name = "{"{pot.glaze.name} {pot.form.name}".pad_end(14)}{pot.glaze.melts}°  "
  order = tonight.order_at(place) else {
    if is_chosen { return [strong("> {name}spare")] }
    return [run("  {name}"), run("spare", ink.faint)]
  }

  [
    run(if is_chosen { "> " } else { "★ " }, ink.gold),
    if is_chosen { strong("{name}ordered ") } else { run("{name}ordered ", ink.faint) },
    run(order.color.name, ink.legible(order.color.rgb)),
    run(", from ", ink.faint),
    run("{order.air.name} air", ink.for_air(order.air)),
  ]
}

import ./firing { Move }
import ./firings { fired_by, following_her, pass_minutes }

fn filled(night: Night, fire: Firing) -> Int { night.orders.count(order => order.is_filled(fire)) }

fn is_won_by_her(night: Night) -> Bool { filled(night, following_her(night)) == 5 }

test "every night can be won, and calls for every chamber and both kinds of air" {
  set_time_limit(120s)
  for number in 1..=night_count {
    night = Night.new(number)
    fire = following_her(night)
    for order in night.orders {
      pot = fire.pot_at(order.place)
      expect pot.crack is none and pot.melt.surface() == :glossy and pot.color() == order.color
      expect pot.melt.air().name == order.air.name
    }

    expect Set.of(night.orders.map(order => order.place)).size == 5
    expect Set.of(night.orders.map(order => order.place.level)).size == 3
    expect Set.of(night.orders.map(order => order.air)).size == 2
    expect Set.of(firing.places().map(place => fire.pot_at(place).pot)).size == 9
    expect 10 <= fire.wood <= 25

    // The kiln starts cold, one key a second is enough, and the pile has 15% more than she burned.
    expect night.start == Firing.new(fire.shelves, fire.forecast, night.start.wood)
    expect night.solution.size == 600
    burned = night.solution.count(move => move?.action == :stoke)
    expect night.start.wood == burned + (burned * 15).ceil_div(100)
  }
}

test "a number always gives the same night, and another number another" {
  expect Night.new(7) == Night.new(7) and Night.new(7).start != Night.new(8).start
}

test "the check refuses too little wood, the wrong color, and moves that stop before dawn" {
  night = Night.new(1)
  expect fills_every_order(night.start, night.solution, night.orders)

  stokes = night.solution.count(move => move?.action == :stoke)
  short = Firing.new(night.start.shelves, night.start.forecast, stokes - 1)
  expect not fills_every_order(short, night.solution, night.orders)

  wrong = Order { ..night.orders[0], color: :blush }
  expect not fills_every_order(night.start, night.solution, night.orders + [wrong])
  expect not fills_every_order(night.start, copy night.solution[..599], night.orders)
}

// Returns a firing of nine copper vases, in which the lower chamber had a split every ten minutes
// until `is_enough`. Until it's dry, it has one every `early_pace` minutes.
fn lower_fired(early_pace: Int, is_enough: fn(pots.Melt) -> Bool) -> Firing {
  vase = Pot { glaze: :copper, form: :vase }
  var fire = Firing.new([[vase; 3]; 3], Forecast.steady(:breeze), endless_wood)
  for _ in 0..2 { fire.play(Move { action: :open_damper, level: 0 }) }
  while not is_enough(vase.glaze.melt(fire.logs[0])) and not fire.is_over() {
    pace = if fire.reading(0).degrees < pots.dry_degrees { early_pace } else { 10 }
    if fire.minute() % pace == 0 { fire.play(Move { action: :stoke, level: 0 }) }
    pass_minutes(edit fire, 1)
  }

  fire
}

test "a pot of the right color fills its order only if it's whole and glossy" {
  order = Order { place: Place { level: 0, slot: 1 }, air: :clean, color: :green }
  surface = each(pots.Surface.underfired, :glossy, :ran)
  is_rushed = each(false, true)
  fire = lower_fired(if is_rushed { 8 } else { 20 }, melt => melt.surface() == surface)
  pot = fire.pot_at(order.place)
  expect pot.color() == :green and pot.melt.surface() == surface
  expect (pot.crack is not none) == is_rushed

  expect order.is_filled(fire) == (surface == :glossy and not is_rushed)
  expect not Order { ..order, color: :red }.is_filled(fire)
  expect not Order { ..order, place: Place { level: 2, slot: 1 } }.is_filled(fire)
}

test "stoking in turn at any steady pace, with the dampers left alone, never wins" {
  for number in 1..=20 {
    night = Night.new(number)
    for pace in 1..=9 {
      fire = fired_by(night.start, now => if now.minute() % pace == 0 and now.wood > 0 {
        Move { action: :stoke, level: now.minute() / pace % 3 }
      } else {
        none
      })

      expect filled(night, fire) < order_count
    }
  }
}

test "whatever I glaze, her moves make the same ordered pots, with the same wood" (
  number: NightNumber,
  choices: List<(Place, Glaze)>,
) {
  usual = Night.new(number)
  var mine = copy usual
  for (place, glaze) in choices.first_items(12) {
    mine.glaze(place, glaze)
    pot = usual.start.shelves[place.level][place.slot]
    expect mine.start.shelves[place.level][place.slot]
      == if usual.order_at(place) is none { Pot { ..pot, glaze } } else { pot }
  }

  (hers, fire) = (following_her(usual), following_her(mine))
  expect mine.orders == usual.orders and filled(mine, fire) == 5 and fire.wood == hers.wood
  expect mine.orders.all(order => fire.pot_at(order.place) == hers.pot_at(order.place))
}

test "every night can still be won with other glazes on all its spare pots, and carried wood" {
  set_time_limit(120s)
  var rng = random.new(1)
  for number in 1..=night_count {
    var mine = Night.new(number)
    mine.add_wood(rng.below(31))
    expect mine.spare_places().size == 4
    for place in mine.spare_places() { mine.glaze(place, Glaze.all[rng.below(5)]) }
    expect is_won_by_her(mine)
  }
}

fn at(level: kiln.Level, slot: firing.Slot) -> Place { Place { level, slot } }

// Swaps two pots, and lets her make up to this many trial firings if she needs to.
fn Night.search_and_swap(edit self, one: Place, other: Place, trials: Size = replan.max_trials) {
  @swap(one, other) catch :no_way_found {
    var search = @search_for(one, other)
    if search.carry_on(trials) is some(solution) { @learn(one, other, solution) }
    @swap(one, other)
  }
}

// Returns each pot, with the color that it's ordered in, from the bottom of the hill to the top.
fn load_of(night: Night) -> List<(Pot, Color?)> {
  firing.places().map(place => (night.pot(place), night.order_at(place)?.color))
}

test "an ordered pot takes its order along, and she keeps to her usual moves if they still do" {
  usual = Night.new(1)
  var mine = copy usual
  mine.search_and_swap(at(1, 1), at(2, 1))
  expect load_of(mine)[4] == (Pot { glaze: :shino, form: :vase }, none)
  expect load_of(mine)[7] == (Pot { glaze: :celadon, form: :cup }, some(Color.amber))
  expect mine.solution == usual.solution
}

test "she finds other moves if she has to, and goes back to her own when the swap is undone" {
  usual = Night.new(1)
  var mine = copy usual
  mine.search_and_swap(at(0, 1), at(1, 0))
  expect mine.solution != usual.solution and is_won_by_her(mine)
  mine.search_and_swap(at(0, 1), at(1, 0))
  expect mine == Night { ..usual, known_solutions: mine.known_solutions }
}

test "a swap is refused within a chamber, or if it would leave an order that can't be filled" {
  (number, one, other, reason) = each(
    (1, at(1, 0), at(1, 2), SwapRefusal.same_chamber),
    (1, at(1, 1), at(1, 1), SwapRefusal.same_chamber),
    (1, at(0, 0), at(2, 2), SwapRefusal.two_colors),
    (7, at(0, 1), at(2, 0), SwapRefusal.no_way_found),
  )

  var mine = Night.new(number), refusal: SwapRefusal? = none
  mine.search_and_swap(one, other, trials: 500) catch e { refusal = e }
  expect refusal == reason and mine == Night.new(number)
}

test "on night 1, a swap between chambers is refused only for two colors of one glaze" {
  set_time_limit(120s)
  usual = Night.new(1)
  var made = 0
  for one in firing.places() {
    for other in firing.places().filter(place => place.level > one.level) {
      var mine = copy usual
      mine.search_and_swap(one, other) catch :two_colors { continue }
      expect is_won_by_her(mine)
      made += 1
    }
  }

  expect made == 19
}

test "spare pots in two chambers can always be swapped, and her moves stay the same" (
  number: NightNumber,
) {
  usual = Night.new(number)
  for one in usual.spare_places() {
    for other in usual.spare_places().filter(place => place.level != one.level) {
      var mine = copy usual
      mine.search_and_swap(one, other)
      expect mine.solution == usual.solution and mine.orders == usual.orders
    }
  }
}

test "whatever I swap and glaze, no pot or order is lost, she fills them all, and I can go back" {
  set_time_limit(120s)
  usual = Night.new(each(1..=6))
  var mine = copy usual, expected = load_of(usual), made = List<(Place, Place)>()
  var rng = random.new(usual.number)
  for _ in 0..8 {
    (from, to, glaze) = (rng.below(9), rng.below(9), Glaze.all[rng.below(5)])
    (one, other) = (firing.places()[from], firing.places()[to])
    mine.glaze(one, glaze)
    if expected[from].1 is none { expected[from].0.glaze = glaze }
    mine.search_and_swap(one, other, trials: 500) catch _ { continue }
    expected.swap(from, to)
    made.push((one, other))
    expect load_of(mine) == expected and is_won_by_her(mine)
    expect mine.start == Firing.new(mine.start.shelves, usual.start.forecast, usual.start.wood)
  }

  // Undoing a swap needs no search.
  for (one, other) in reverse made { mine.swap(one, other) }
  expect not made.is_empty() and mine.orders == usual.orders and mine.solution == usual.solution
}

test "she doesn't give up on a swap whose firing takes thousands of trials to find" {
  set_time_limit(120s)
  var mine = Night.new(20)
  expect mine.search_and_swap(at(0, 2), at(1, 1), trials: 4000) fails :no_way_found
  mine.search_and_swap(at(0, 2), at(1, 1))
  expect is_won_by_her(mine)
}

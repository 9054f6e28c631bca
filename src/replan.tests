import ./firing { Place }
import ./firings { replayed }
import ./night { Night }
import ./pots { Glaze, Pot }
import ./weather { Forecast }

// Returns a kiln whose only orders are two bowls in one chamber, for clean air and for smoke.
fn side_by_side(level: Level, clean: Glaze, smoky: Glaze, wood: Size) -> (Firing, List<Order>) {
  var shelves = [[Pot { glaze: clean, form: :bowl }; 3]; 3]
  shelves[level][1].glaze = smoky
  orders: List<Order> = [
    Order { place: Place { level, slot: 0 }, air: :clean, color: clean.clean },
    Order { place: Place { level, slot: 1 }, air: :smoky, color: smoky.smoky },
  ]

  (Firing.new(shelves, Forecast.steady(:breeze), wood), orders)
}

test "it gets a clean color and a smoky one from the same chamber" {
  (clean, smoky) = each((Glaze.shino, Glaze.celadon), (Glaze.tenmoku, Glaze.copper))
  (start, orders) = side_by_side(each(0..3), clean, smoky, 110)
  var search = Search.new(start, orders)
  fire = replayed(start, search.carry_on(max_trials) else panic("it found no way"))
  expect fire.is_over() and orders.all(order => order.is_filled(fire))
}

test "it gives up if there's too little wood" {
  (start, orders) = side_by_side(0, :shino, :celadon, 10)
  var search = Search.new(start, orders)
  expect search.carry_on(500) is none and search.trials_left == max_trials - 500
}

test "it finds the same moves, however the trials are divided up" {
  (start, orders) = side_by_side(each(0..3), :tenmoku, :copper, 110)
  var at_once = Search.new(start, orders), by_bits = copy at_once, found: Solution? = none
  trials = each(1, 7)
  while found is none { found = by_bits.carry_on(trials) }
  expect found == at_once.carry_on(max_trials) and by_bits.trials_left == at_once.trials_left
}

test "a pot misses by nothing exactly if it fills its order" (
  number: night.NightNumber,
  seed: Int,
) {
  tonight = Night.new(number)
  var plan = List.filled_by(3, level => first_guess(tonight.start, tonight.orders, level))
  var rng = random.new(seed)
  for _ in 0..20 {
    for edit timetable in plan { timetable.vary(edit rng) }
    var fire = copy tonight.start
    _ = follow(edit fire, plan)
    for order in tonight.orders { expect (miss(order, fire) == 0) == order.is_filled(fire) }
  }
}

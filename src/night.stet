// A night's load, weather, woodpile and orders. The orders are pots that the old potter really made
// in that weather, and the woodpile is what she burned, with some to spare.
import random
import ./clock
import ./firing { Firing, Place, Shelves, Solution, pots_per_chamber }
import ./kiln { Level, chamber_count }
import ./pots { Color, Fired, Form, Glaze, Pot }
import ./potter { Aim, Aims }
import ./replan { Search }
import ./weather { Forecast }

// There are few enough that the tests can fire every one.
pub const night_count = 999
pub type NightNumber = Int where 1 <= it <= night_count

pub const order_count = 5
const spare_wood_percent = 15

// She can't stoke more than once a minute.
const endless_wood = clock.night_minutes

// A call for the pot in this place, in this color.
pub data Order { place: Place, air: Aim, color: Color }

pub table SwapRefusal | message: Str {
  same_chamber        | "Not swapped: pots in one chamber get the same heat and air anyway."
  two_colors          | "Not swapped: one chamber can't give a glaze both of its ordered colors."
  no_way_found        | "Not swapped: the old potter can't see how to fill every order that way."
}

pub type Night {
  pub readonly number: NightNumber,
  // The firing as it stands at dusk.
  pub readonly start: Firing,
  pub readonly orders: List<Order>,
  // How the old potter fills the orders.
  pub readonly solution: Solution,
  // Each solution that she has had for these pots, oldest first, so that a swap can be undone.
  known_solutions: List<Solution>,
}
  claim @start.tick == 0 and @orders.size == order_count
  claim fills_every_order(@start, @solution, @orders)

pub fn Order.is_filled(self, fire: Firing) -> Bool {
  // The pot has to be whole, glossy and the right color, going by what its own chamber had.
  spec loaded = fire.shelves[@place.level][@place.slot]
  spec log = fire.logs[@place.level]
  claim result
    == (pots.stays_whole(loaded.form, log)
      and pots.surface_from(loaded.glaze, log) == :glossy
      and pots.color_from(loaded.glaze, log) == @color)

  pot = fire.pot_at(@place)
  pot.is_sound() and pot.color() == @color
}

// Plays a solution through to dawn, under the same rules as a player's.
fn fills_every_order(start: Firing, solution: Solution, orders: [Order]) -> Bool {
  var fire = copy start
  for move in solution {
    if move is some(chosen) {
      fire.play(chosen) catch _ { return false }
    }

    for _ in 0..clock.ticks_per_minute { fire.advance() }
  }

  fire.is_over() and orders.all(order => order.is_filled(fire))
}

// The same number always gives the same night.
pub fn Night.new(number: NightNumber) -> Night {
  var rng = random.new(number)
  loop {
    Draft { start, orders, solution } = take draft(edit rng)
    if start.tick == 0
        and orders.size == order_count
        and fills_every_order(start, solution, orders) {
      return Night { number, start, orders, solution, known_solutions: [solution] }
    }
  }
}

pub fn Night.pot(self, place: Place) -> Pot { @start.shelves[place.level][place.slot] }

pub fn Night.order_at(self, place: Place) -> Order? {
  claim (result is none) == @orders.all(order => order.place != place)
  claim if result is some(order) { order.place == place and @orders.has(order) }

  @orders.first_where(order => order.place == place)
}

pub fn Night.filled_by(self, fire: Firing) -> Int { @orders.count(order => order.is_filled(fire)) }

// Returns the orders by where their pots stand, from the bottom of the hill to the top.
pub fn Night.orders_by_place(self) -> List<Order> {
  @orders.sorted_by(order => (order.place.level, order.place.slot))
}

// Says that a chamber has orders for both airs.
pub fn Night.is_hard_to_fire(self, level: Level) -> Bool {
  Aim.all.all(air => @orders.any(order => order.place.level == level and order.air == air))
}

// Returns the places of the pots that nobody ordered, from the bottom of the hill to the top.
pub fn Night.spare_places(self) -> List<Place> {
  firing.places().filter(place => @order_at(place) is none)
}

// Gives a pot another glaze, unless it's ordered.
pub fn Night.glaze(edit self, place: Place, glaze: Glaze) {
  claim identical(self, Night { ..old self, start: @start })
  claim @start.wood == (old @start).wood and @start.forecast == (old @start).forecast
  claim every level in 0..chamber_count {
    every slot in 0..pots_per_chamber {
      was = (old @start).shelves[level][slot]
      is_chosen = place == Place { level, slot } and @orders.all(order => order.place != place)
      @start.shelves[level][slot] == if is_chosen { Pot { glaze, form: was.form } } else { was }
    }
  }

  if @order_at(place) is not none { return }
  var shelves = copy @start.shelves
  shelves[place.level][place.slot].glaze = glaze
  @reload(shelves, @start.wood)
}

// Returns where the pot in this place stands once two have been swapped.
spec fn moved(place: Place, one: Place, other: Place) -> Place {
  if place == one { other } else if place == other { one } else { place }
}

// Has two pots change places, with any orders for them. It's refused unless she knows a way to fill
// all the orders afterwards. She may find one with `search_for`, and then `learn` it.
pub fn Night.swap(edit self, one: Place, other: Place) {
  claim if fails { identical(self, old self) }
  claim @number == old @number
  claim @start.wood == (old @start).wood and @start.forecast == (old @start).forecast
  claim (fails SwapRefusal.same_chamber) == (one.level == other.level)

  // Each takes the other's place, and no other pot moves.
  claim if succeeds {
    every from: Place {
      to = moved(from, one, other)
      @start.shelves[to.level][to.slot] == (old @start).shelves[from.level][from.slot]
    }
  }

  // However this load is fired, each of the two is judged by its new chamber's log alone.
  claim every fire: Firing {
    if succeeds and fire.shelves == @start.shelves {
      fire.pot_at(other) == (old self).pot(one).fire(fire.logs[other.level])
        and fire.pot_at(one) == (old self).pot(other).fire(fire.logs[one.level])
    }
  }

  // Each order goes with its pot, and is otherwise as it was.
  claim if succeeds {
    every index, order in old @orders {
      @orders[index] == Order { ..order, place: moved(order.place, one, other) }
    }
  }

  // Nobody's order ends up on another pot, and no spare pot gains one.
  claim every index, order in old @orders {
    @pot(@orders[index].place) == (old self).pot(order.place)
      and @orders[index].color == order.color
  }

  claim if succeeds {
    every place: Place {
      @orders.all(order => order.place != moved(place, one, other))
        == (old @orders).all(order => order.place != place)
    }
  }

  if one.level == other.level { fail SwapRefusal.same_chamber }
  (start, orders) = @load_after(one, other)
  if wants_two_colors(start.shelves, orders) { fail SwapRefusal.two_colors }

  // She keeps to her usual moves if they still do.
  solution = @known_solutions.first_where(known => fills_every_order(start, known, orders))
    else fail SwapRefusal.no_way_found
  (@start, @orders, @solution) = (start, orders, solution)
}

// Begins a search for a solution to the load in which these two pots are swapped.
pub fn Night.search_for(self, one: Place, other: Place) -> Search {
  (start, orders) = @load_after(one, other)
  Search.new(start, orders)
}

// Checks the solution that such a search has found, and remembers it, so that the swap can be made.
pub fn Night.learn(edit self, one: Place, other: Place, take solution: Solution) {
  claim identical(self, Night { ..old self, known_solutions: @known_solutions })

  (start, orders) = @load_after(one, other)
  if not fills_every_order(start, solution, orders) { panic("a solution fills the orders") }
  @known_solutions.push(solution)
}

fn Night.load_after(self, one: Place, other: Place) -> (Firing, List<Order>) {
  var shelves = copy @start.shelves
  shelves[one.level][one.slot] = @pot(other)
  shelves[other.level][other.slot] = @pot(one)
  start = Firing.new(shelves, @start.forecast, @start.wood)
  orders = @orders.map(order => Order {
    ..order,
    place: if order.place == one {
      other
    } else if order.place == other {
      one
    } else {
      order.place
    },
  })

  (start, orders)
}

// Says that a chamber has orders for two colors of one glaze, which no firing could fill.
fn wants_two_colors(shelves: Shelves, orders: [Order]) -> Bool {
  claim every fire: Firing {
    if result {
      any order in orders {
        glaze = shelves[order.place.level][order.place.slot].glaze
        pots.color_from(glaze, fire.logs[order.place.level]) != order.color
      }
    }
  }

  orders.any(one => orders.any(other => {
    shelf = shelves[one.place.level]
    one.place.level == other.place.level
      and shelf[one.place.slot].glaze == shelf[other.place.slot].glaze
      and one.color != other.color
  }))
}

pub fn Night.add_wood(edit self, splits: Size) {
  claim identical(self, Night { ..old self, start: @start })
  claim @start.wood == (old @start).wood + splits
  claim @start.shelves == (old @start).shelves and @start.forecast == (old @start).forecast

  @reload(@start.shelves, @start.wood + splits)
}

// Glazes have no effect on the fires, and nor has wood that stays on the pile, so her moves still
// fill the orders. That's checked all the same.
fn Night.reload(edit self, shelves: Shelves, wood: Size) {
  start = Firing.new(shelves, @start.forecast, wood)
  if not fills_every_order(start, @solution, @orders) { panic("her moves still fill the orders") }
  @start = start
}

// A night that hasn't been checked yet.
data Draft { start: Firing, orders: List<Order>, solution: Solution }

fn draft(edit rng: random.Rng) -> Draft {
  shelves = load(edit rng)
  forecast = Forecast.draw(edit rng)
  var aims: Aims = [:clean, :smoky, Aim.all[rng.below(Aim.all.size)]]
  rng.shuffle(edit aims)

  var trial = Firing.new(shelves, forecast, endless_wood)
  solution = potter.work(edit trial, aims)
  wood = ((endless_wood - trial.wood) * (100 + spare_wood_percent)).ceil_div(100)
  orders = choose_orders(trial, aims, edit rng)
  Draft { start: Firing.new(shelves, forecast, wood), orders, solution }
}

// No chamber has two pots of one glaze or one form, and no two pots in the kiln are alike.
fn load(edit rng: random.Rng) -> Shelves {
  var shelves = [[Pot { glaze: :copper, form: :vase }; pots_per_chamber]; chamber_count]
  forms = rng.sample(Form.all, Form.all.size)
  for level in 0..chamber_count {
    for slot, glaze in rng.sample(Glaze.all, pots_per_chamber) {
      shelves[level][slot] = Pot { glaze, form: forms[(Int(glaze) + level) % forms.size] }
    }
  }

  shelves
}

// Orders a pot from every chamber, and the rest from anywhere. Returns no orders if a chamber had
// no pot that's fair to order.
fn choose_orders(trial: Firing, aims: Aims, edit rng: random.Rng) -> List<Order> {
  var fair = firing.places().filter(place => is_fair(trial.pot_at(place), aims[place.level]))
  rng.shuffle(edit fair)

  var chosen = List<Place>()
  for level in 0..chamber_count {
    chosen.push(fair.remove(fair.find_where(place => place.level == level) else return []))
  }

  chosen.extend(fair.first_items(order_count - chamber_count))
  chosen.sort_by(place => (place.level, place.slot))
  chosen.map(place => Order { place, air: aims[place.level], color: trial.pot_at(place).color() })
}

// A pot that she only just got right would ask the player to copy her exactly.
fn is_fair(pot: Fired, aim: Aim) -> Bool {
  melt = pot.melt
  has_clear_color = match aim {
    :clean => melt.smoky_minutes * 5 <= melt.minutes
    :smoky => melt.smoky_minutes * 5 >= melt.minutes * 4
  }

  pot.is_sound()
    and has_clear_color
    and pots.work_to_melt * 5 / 4 <= melt.work <= pots.work_to_run * 3 / 4
}

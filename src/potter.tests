import random
import ./firings { fired_by }
import ./night { Night, order_count }
import ./pots { Pot }
import ./weather { Forecast, Sky }

const copper_vase = Pot { glaze: :copper, form: :vase }

fn fired_by_her(aims: Aims, sky: Sky, wood: Size = 200) -> Firing {
  var fire = Firing.new([[copper_vase; 3]; 3], Forecast.steady(sky), wood)
  expect work(edit fire, aims).size == 600
  fire
}

test "she turns copper red or green in any chamber, in any weather" {
  smoked = each(0..chamber_count)
  var aims: Aims = [:clean; 3]
  aims[smoked] = :smoky
  fire = fired_by_her(aims, each(Sky.all))
  for place in firing.places() {
    pot = fire.pot_at(place)
    expect pot.is_sound() and pot.color() == if place.level == smoked { :red } else { :green }
  }
}

test "she sees the night out when the wood runs short" {
  expect fired_by_her([:clean; 3], :breeze, wood: 10).wood == 0
}

fn aims_of(tonight: Night) -> Aims {
  var aims: Aims = [:clean; 3]
  for order in tonight.orders { aims[order.place.level] = order.air }
  aims
}

test "a player who knows her rules but misses half her chances fills nine orders in ten" {
  var total = 0, rng = random.new(1)
  for number in 1..=40 {
    tonight = Night.new(number)
    aims = aims_of(tonight)
    fire = fired_by(tonight.start, now => {
      if not rng.chance(0.5) { return none }
      next_move(now, (seen, level) => wish(seen, level, aims[level]))
    })

    total += tonight.orders.count(order => order.is_filled(fire))
  }

  expect total >= 40 * order_count * 9 / 10
}

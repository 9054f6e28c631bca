import ./pots { Pot }
import ./weather { Forecast, Sky }

const copper_vase = Pot { glaze: :copper, form: :vase }

fn fired_by_her(aims: Aims, sky: Sky, wood: Size = 200) -> Firing {
  var fire = Firing.new([[copper_vase; 3]; 3], Forecast.steady(sky), wood)
  expect work(edit fire, aims).size == 600
  fire
}

test "she turns copper red or green in any chamber, in any weather" {
  smoked = each(0..chamber_count)
  var aims: Aims = [:clean; 3]
  aims[smoked] = :smoky
  fire = fired_by_her(aims, each(Sky.all))
  for place in firing.places() {
    pot = fire.pot_at(place)
    expect pot.is_sound() and pot.color() == if place.level == smoked { :red } else { :green }
  }
}

test "she sees the night out when the wood runs short" {
  expect fired_by_her([:clean; 3], :breeze, wood: 10).wood == 0
}

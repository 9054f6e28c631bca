// The weather, and what it does to a kiln.
import random
import ./clock

type Percent = Int where 50 <= it <= 150

// `pull` is how hard the chimney draws, `chill` how fast the walls lose heat, and `damp` how much
// air fresh wood needs. Each is a percentage of what it is in a breeze.
pub table Sky | pull: Percent | chill: Percent | damp: Percent | effect: Str {
  breeze      | 100           | 100            | 100           | "a steady draft"
  calm        | 90            | 95             | 100           | "a lazy draft"
  gale        | 125           | 105            | 100           | "a fierce draft"
  fog         | 80            | 100            | 110           | "a weak, smoky draft"
  rain        | 100           | 105            | 140           | "wet wood that smokes"
  frost       | 105           | 115            | 100           | "walls that lose heat"
}

const spell_count = 4
const spell_minutes = clock.night_minutes / spell_count

// A night's weather, in spells of equal length.
pub data Forecast { spells: [Sky; spell_count] }

pub data Change { minute: Int, sky: Sky }

pub fn Forecast.steady(sky: Sky) -> Forecast { Forecast { spells: [sky; spell_count] } }

pub fn Forecast.draw(edit rng: random.Rng) -> Forecast {
  var forecast = Forecast.steady(:breeze)
  for edit spell in forecast.spells { spell = Sky.all[rng.below(Sky.all.size)] }
  forecast
}

// The last spell lasts on past dawn.
pub fn Forecast.at(self, minute: Size) -> Sky {
  // The spells after the first begin at 22:30, 01:00 and 03:30.
  claim result == @spells[[150, 300, 450].count(start => start <= minute)]

  @spells[min(minute / spell_minutes, spell_count - 1)]
}

pub fn Forecast.next_change(self, minute: Size) -> Change? {
  // The weather holds until the change that's forecast, or for good if none is.
  claim if result is some(change) {
    minute < change.minute < clock.night_minutes
      and change.sky == @at(change.minute)
      and change.sky != @at(minute)
  }

  claim every later: Size {
    if minute <= later and (result is none or result is some(change) and later < change.minute) {
      @at(later) == @at(minute)
    }
  }

  for index, sky in @spells {
    start = index * spell_minutes
    if start > minute and sky != @at(minute) { return Change { minute: start, sky } }
  }

  none
}

test "the forecast names the next spell that differs" {
  forecast = Forecast { spells: [:calm, :calm, :rain, :gale] }
  expect forecast.at(299) == :calm and forecast.at(300) == :rain and forecast.at(600) == :gale
  expect forecast.next_change(0) == Change { minute: 300, sky: :rain }
  expect forecast.next_change(300) == Change { minute: 450, sky: :gale }
  expect forecast.next_change(450) is none
}

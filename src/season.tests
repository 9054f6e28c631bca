import ./firings { following_her }
import ./notes

test "the cabinet takes the first spare pot of each color, and none that fills an order" {
  var season = Season.new(1)
  tonight = season.night(0)
  season.count(tonight, following_her(tonight))
  expect season.outcomes == [Outcome { filled: 5, wood_left: 15 }]
  expect season.cabinet.map(exhibit => "{exhibit.place.level} {notes.title(exhibit.pot)}")
    == ["0 gray shino bowl", "1 black tenmoku bowl", "1 white shino jar"]
  expect season.night(1).start.wood == 122
}

test "a season's nights run on past 999, and at most 30 splits are carried" {
  var season = Season.new(998), nights = List<(Int, Int)>()
  while season.next_round() is some(round) {
    tonight = season.night(round)
    nights.push((tonight.number, tonight.start.wood))
    season.count(tonight, following_her(tonight, until: 0))
  }

  expect nights == [(998, 122), (999, 137), (1, 141), (2, 137), (3, 141)]
  expect season.orders_filled() == 0 and season.cabinet.is_empty()
}

// The glazes for a night's spare pots, and how long before dawn the player stops following her.
data Plan { glazes: [Glaze; 4], idle_minutes: u8 }

test "any season goes as a plain model says, and each of its nights could have been won" (
  first: NightNumber,
  plans: [Plan; 5],
) {
  set_time_limit(120s)
  var season = Season.new(first), number: Int = first, carried = 0, score = 0
  var shelf = Map<Text, Fired>()
  for round, plan in plans {
    usual = Night.new(number)
    var tonight = season.night(round)
    expect tonight.number == number and tonight.orders == usual.orders
    expect tonight.start
      == Firing.new(usual.start.shelves, usual.start.forecast, usual.start.wood + carried)

    for index, place in usual.spare_places() { tonight.glaze(place, plan.glazes[index]) }
    hers = following_her(tonight)
    expect tonight.orders.all(order => order.is_filled(hers))

    fire = following_her(tonight, until: 600 - Int(plan.idle_minutes))
    season.count(tonight, fire)
    for place in firing.places() {
      pot = fire.pot_at(place)
      if pot.crack is not none or pot.melt.surface() != :glossy { continue }
      if usual.orders.any(order => order.place == place and order.color == pot.color()) {
        score += 1
      } else if not shelf.has(pot.color().name) {
        shelf[pot.color().name] = pot
      }
    }

    expect season.cabinet.map(exhibit => exhibit.pot) == shelf.values()
    expect season.orders_filled() == score
    carried = min(fire.wood, 30)
    number = if number == 999 { 1 } else { number + 1 }
  }

  expect season.next_round() is none
}

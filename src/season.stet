// A season of five nights: how each one went, and the cabinet of pots that they have filled.
import json { Json }
import ./clock
import ./firing { Firing, Place }
import ./night { Night, NightNumber, night_count, order_count }
import ./pots { Air, Color, Fired, Glaze }

pub const round_count = 5
pub const max_carried = 30
pub const color_count = Glaze.all.size * Air.all.size

// Which of a season's nights one is. The first is 0.
pub type Round = Int where 0 <= it < round_count

pub type OrderCount = Int where 0 <= it <= order_count

// How a night that counted went.
pub data Outcome { filled: OrderCount, wood_left: Size }

// A pot in the cabinet, with when and where it was fired.
pub data Exhibit { round: Round, place: Place, pot: Fired }
  where 0 <= pot.melt.smoky_minutes <= pot.melt.minutes <= clock.night_minutes

pub type Season {
  pub readonly first: NightNumber,
  pub readonly outcomes: List<Outcome> = [],
  pub readonly cabinet: List<Exhibit> = [],
}
  claim @outcomes.size <= round_count

  // Each pot is whole and glossy, comes from a night that counted, and has its color to itself.
  claim every exhibit in @cabinet { exhibit.pot.is_sound() and exhibit.round < @outcomes.size }
  // allow(slow-guard): reading a file stops at the first repeat, and there are only 15 colors.
  claim every later in 0..@cabinet.size {
    every earlier in 0..later { @cabinet[earlier].pot.color() != @cabinet[later].pot.color() }
  }

  // No night is counted over again, and no pot leaves. This holds of any method that's added later.
  claim every method {
    @first == old @first
      and (old @outcomes).is_prefix_of(@outcomes)
      and (old @cabinet).is_prefix_of(@cabinet)
  }

pub Season is Json { is_saved = true }

pub fn Season.new(first: NightNumber) -> Season { Season { first } }

// Returns the first round that hasn't counted, or none if the season is over.
pub fn Season.next_round(self) -> Round? { Round.of(@outcomes.size) }

pub fn Season.night_number(self, round: Round) -> NightNumber {
  claim result == if @first + round <= 999 { @first + round } else { @first + round - 999 }

  (@first - 1 + round) % night_count + 1
}

// Returns the splits that join this round's usual pile. The round before it must have counted.
pub fn Season.carried_into(self, round: Round) -> Size {
  claim result == if round == 0 { 0 } else { min(@outcomes[round - 1].wood_left, 30) }

  if round == 0 { return 0 }
  min(@outcomes[round - 1].wood_left, max_carried)
}

// Returns a round's night as it stands at dusk, with its usual glazes.
pub fn Season.night(self, round: Round) -> Night {
  spec usual = Night.new(@night_number(round))
  claim result.number == @night_number(round) and result.orders == usual.orders
  claim result.start.shelves == usual.start.shelves
    and result.start.forecast == usual.start.forecast
  claim result.start.wood == usual.start.wood + @carried_into(round)

  var tonight = Night.new(@night_number(round))
  tonight.add_wood(@carried_into(round))
  tonight
}

pub fn Season.orders_filled(self) -> Int { @outcomes.sum(outcome => Int(outcome.filled)) }

// Returns the cabinet's pot of this color.
pub fn Season.pot_in(self, color: Color) -> Fired? {
  claim (result is none) == @cabinet.all(exhibit => exhibit.pot.color() != color)

  @cabinet.first_where(exhibit => exhibit.pot.color() == color)?.pot
}

// Says whether the cabinet took the pot that was fired then and there.
pub fn Season.has_taken(self, round: Round, place: Place) -> Bool {
  @cabinet.any(exhibit => exhibit.round == round and exhibit.place == place)
}

// Says that this is the same season as that one, with no fewer nights counted.
pub fn Season.follows_from(self, earlier: Season) -> Bool {
  claim result
    == (earlier.first == @first
      and earlier.outcomes.is_prefix_of(@outcomes)
      and earlier.cabinet.is_prefix_of(@cabinet))

  @first == earlier.first
    and @outcomes.strip_prefix(earlier.outcomes) is not none
    and @cabinet.strip_prefix(earlier.cabinet) is not none
}

spec fn fills_an_order(tonight: Night, fire: Firing, place: Place) -> Bool {
  tonight.order_at(place) is some(order) and order.is_filled(fire)
}

// Says that a season has one more night than it had, with this firing's orders and wood, and that
// any new pots are this firing's and fill no order.
pub spec fn has_gained(before: Season, after: Season, tonight: Night, fire: Firing) -> Bool {
  round = before.outcomes.size
  after.follows_from(before)
    and after.outcomes.size == round + 1
    and after.outcomes[round].filled == tonight.filled_by(fire)
    and after.outcomes[round].wood_left == fire.wood
    and every exhibit in after.cabinet[before.cabinet.size..] {
      exhibit.round == round
        and exhibit.pot == fire.pot_at(exhibit.place)
        and not fills_an_order(tonight, fire, exhibit.place)
    }
}

// Counts a finished firing as the next round's.
pub fn Season.count(edit self, tonight: Night, fire: Firing) {
  proved require fire.is_over(), @outcomes.size < round_count

  claim has_gained(old self, self, tonight, fire)

  // No color that the firing earned is left out.
  claim every place in firing.places() {
    if fire.pot_at(place).is_sound() and not fills_an_order(tonight, fire, place) {
      @pot_in(fire.pot_at(place).color()) is not none
    }
  }

  round = @outcomes.size
  @outcomes.push(Outcome { filled: tonight.filled_by(fire), wood_left: fire.wood })
  for place in firing.places() {
    if tonight.order_at(place) is some(order) and order.is_filled(fire) { continue }
    pot = fire.pot_at(place)
    if pot.is_sound() and @pot_in(pot.color()) is none {
      @cabinet.push(Exhibit { round, place, pot })
    }
  }
}

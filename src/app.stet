// The state of the game, and what the player can do to it. It knows nothing about the screen.
import ./clock
import ./firing { Firing, Move, Place, Solution }
import ./kiln { Level, chamber_names }
import ./night { Night, NightNumber, Order, SwapRefusal }
import ./notes
import ./pots { Glaze }
import ./replan { Search }
import ./season { Round, Season, round_count }

// How long a notice stays up.
const notice_ticks = 10 * clock.ticks_per_minute

// How much the old potter does between two looks at the keyboard. It takes some 50 ms.
const trials_at_a_time = 300

// `unloading` holds the position in `firing.places()` of the pot that's on show.
pub type Stage = dusk | firing | paused | dawn | unloading(Size) | tally | season_end

pub type Page = the_kiln | glazing_and_seasons

// On the glazing screen, the pot that's pointed at, any that has been picked up, and why the last
// key made no swap. A pot that's held hasn't left its place in the kiln.
pub data Hand { at: Place, held: Place? = none, refusal: SwapRefusal? = none }

// Something that the player has called up over the game. Time waits for it. `thinking` is the
// glazing screen while the old potter searches for a way to make the swap in hand, and `cabinet`
// holds whatever it was opened over.
pub type Overlay =
  | handbook(Page)
  | glazing(Hand)
  | thinking(Hand, Search)
  | cabinet(Overlay?)
  | confirm_doze
  | confirm_quit

// Whether a season's file is up to date. `failed` holds the reason why the last try didn't work.
pub type Saving = done | due | failed(Text)

data Notice { text: Text, tick: Int }

pub type App {
  pub readonly night: Night,
  // The firing that's on show, which is the old potter's while the player is watching her.
  pub readonly fire: Firing,
  pub readonly stage: Stage = :dusk,
  pub overlay: Overlay? = none,
  // The player's own firing, for as long as the old potter's is on show.
  set_aside: Firing? = none,
  notice: Notice? = none,
  // Each placing of tonight's orders for which her search has found no way.
  dead_ends: List<List<Order>> = [],
  pub readonly season: Season? = none,
  // In a season, which of its nights this is, and whether that had counted before this dusk.
  pub readonly round: Round = 0,
  pub readonly is_practice: Bool = false,
  pub readonly saving: Saving = :done,
}
  // The player gets the very pots, weather and woodpile for which the orders were checked.
  claim if @stage == :dusk { @fire == @night.start }
  claim @fire.shelves == @night.start.shelves and @fire.forecast == @night.start.forecast
  claim @fire.wood <= @night.start.wood

  // No pot comes out before dawn, and the firing doesn't go on after it.
  claim @fire.is_over() == (@stage is :dawn | :unloading(_) | :tally)

  claim if @set_aside is some(own) {
    @stage is not :dusk | :season_end
      and own.is_over()
      and own.shelves == @night.start.shelves
      and own.forecast == @night.start.forecast
      and own.wood <= @night.start.wood
  }

  // Each of a season's earlier nights has counted once, and so has this one if the player has seen
  // its dawn.
  claim if @season is some(so_far) {
    if @stage == :season_end {
      so_far.outcomes.size == round_count
    } else {
      has_seen_dawn = @is_practice or @set_aside is not none or @fire.is_over()
      @night.number == so_far.night_number(@round)
        and so_far.outcomes.size == @round + if has_seen_dawn { 1 } else { 0 }
    }
  } else {
    @stage != :season_end and not @is_practice and @saving is :done
  }

  // From dawn until another dusk or the season's end, nothing changes or loses the player's firing,
  // and whatever is on show in its place counts as hers. This holds of any method that's added
  // later, too.
  claim every method {
    own = old @set_aside else old @fire
    if own.is_over() and @stage is not :dusk | :season_end {
      (@set_aside else @fire) == own and @night == old @night
    }
  }

  // A season changes only as the player's first firing of a night reaches dawn, and then counts
  // that very firing. Once it has ended, nothing more is fired.
  claim every method {
    is_first_try = not old @is_practice and old @set_aside is none and not (old @fire).is_over()
    if is_first_try and @fire.is_over() and old @season is some(before) {
      @season is some(after) and season.has_gained(before, after, @night, @fire)
    } else {
      @season == old @season
    }
  }

  claim every method {
    if old @stage == :season_end { @stage == :season_end }
  }

  // A night that counts is due to be saved, and only a save that works settles that.
  claim every method except [note_save] {
    if @saving is :done { old @saving is :done and @season == old @season }
  }

pub fn App.new(number: NightNumber) -> App {
  claim result.stage == :dusk and result.night.number == number and not result.is_watching()
  claim result.season is none and result.saving is :done

  tonight = Night.new(number)
  App { night: tonight, fire: tonight.start }
}

// Returns the dusk of a season's first uncounted night, or its end.
pub fn App.in_season(take so_far: Season) -> App {
  claim result.season == so_far and not result.is_practice and not result.is_watching()
  claim result.night == so_far.night(result.round)
  claim result.stage == if so_far.outcomes.size < 5 { :dusk } else { :season_end }

  (round, stage) = match so_far.next_round() {
    some(next) => (next, Stage.dusk)
    none => (round_count - 1, Stage.season_end)
  }

  tonight = so_far.night(round)
  App { night: tonight, fire: tonight.start, stage, season: so_far, round }
}

// Gives an unordered pot another glaze, at dusk.
pub fn App.glaze(edit self, place: Place, glaze: Glaze) {
  claim if old @stage == :dusk {
    @night == glazed(old @night, place, glaze)
  } else {
    identical(self, old self)
  }

  if @stage != :dusk { return }
  @night.glaze(place, glaze)
  @fire = @night.start
}

// Has two pots change places, at dusk.
pub fn App.swap(edit self, one: Place, other: Place) {
  claim if old @stage == :dusk {
    @night == swapped(old @night, one, other)
  } else {
    identical(self, old self)
  }

  if @stage != :dusk { return }
  @night.swap(one, other)
  @fire = @night.start
}

// On the glazing screen, asks to swap the pot that's held with the one that's pointed at. If she
// knows no way to fill the orders then, and hasn't looked for one yet, she begins to think.
pub fn App.offer(edit self, held: Place, at: Place) {
  claim @night == if old @stage == :dusk { swapped(old @night, held, at) } else { old @night }

  @overlay = :glazing(Hand { at })
  @swap(held, at) catch refusal {
    search = @night.search_for(held, at)
    @overlay = if refusal == :no_way_found and not @dead_ends.has(search.orders) {
      :thinking(Hand { at, held }, search)
    } else {
      :glazing(Hand { at, held, refusal })
    }
  }
}

pub fn App.is_thinking(self) -> Bool { @overlay is :thinking(_, _) }

// Lets her think a little longer, and offers the swap again once she has her answer.
pub fn App.think(edit self) {
  // She makes no swap but the one that was asked for.
  claim @night == old @night
    or old @overlay is :thinking(Hand { at, held: some(held), .. }, _)
      and (@night == swapped(old @night, held, at) or any solution: Solution {
        @night == swapped(taught(old @night, held, at, solution), held, at)
      })

  if @stage != :dusk { return }
  :thinking(hand, search) = edit @overlay else return
  (held, at) = (hand.held else panic("a swap begins with a pot in hand"), hand.at)
  match search.carry_on(trials_at_a_time) {
    some(solution) => @night.learn(held, at, solution)
    none if search.trials_left == 0 => @dead_ends.push(search.orders)
    none => return
  }

  @offer(held, at)
}

// Returns from either tally to this night's dusk, with the kiln as the player loaded it.
pub fn App.try_again(edit self) {
  claim @night == old @night
  claim if old @stage == :tally { @stage == :dusk and @is_practice == (@season is not none) }

  if @stage != :tally { return }
  (@fire, @stage, @set_aside, @overlay, @notice) = (@night.start, :dusk, none, none, none)
  @is_practice = @season is not none
}

// Goes on from either tally.
pub fn App.next_night(edit self) {
  claim if old @stage == :tally and old @season is some(so_far) {
    @night == so_far.night(@round) and not @is_practice
  }

  if @stage != :tally { return }
  self = match @season {
    some(so_far) => App { ..App.in_season(so_far), saving: @saving }
    none => App.new(@night.number % night.night_count + 1)
  }
}

// Says that the firing, the pots or the tally on show are the old potter's.
pub fn App.is_watching(self) -> Bool { @set_aside is not none }

// Starts her night from the beginning, at either tally.
pub fn App.watch_the_potter(edit self) {
  claim if old @stage == :tally {
    @is_watching() and @stage == :firing and @fire == @night.start
  } else {
    identical(self, old self)
  }

  if @stage != :tally { return }
  own = @set_aside else @fire
  (@fire, @stage, @set_aside, @overlay, @notice) = (@night.start, :firing, own, none, none)
}

// Returns to the player's own tally, from anywhere in the old potter's night.
pub fn App.stop_watching(edit self) {
  claim not @is_watching() and @fire == (old @set_aside else old @fire)
  claim if (old self).is_watching() { @stage == :tally } else { identical(self, old self) }

  own = @set_aside else return
  (@fire, @stage, @set_aside, @overlay, @notice) = (own, :tally, none, none, none)
}

// Says that the player's firing, whether it's on show or set aside, is one that a season counted.
pub fn App.has_counted(self) -> Bool {
  not @is_practice and @season is some(so_far) and so_far.next_round() != @round
}

// Says that the cabinet took this pot of the firing that's on show.
pub fn App.is_kept(self, place: Place) -> Bool {
  so_far = @season else return false
  @has_counted() and not @is_watching() and so_far.has_taken(@round, place)
}

// Records how a try at saving the season went.
pub fn App.note_save(edit self, take failure: Text?) {
  require @season is not none

  @saving = if failure is some(reason) { :failed(reason) } else { :done }
}

// Opens or closes the cabinet, in a season.
pub fn App.toggle_cabinet(edit self) {
  claim identical(self, App { ..old self, overlay: @overlay })

  if @season is none { return }
  @overlay = if @overlay is :cabinet(under) { under } else { :cabinet(@overlay) }
}

pub fn App.is_running(self) -> Bool { @stage == :firing and @overlay is none }

// Starts, pauses or resumes the firing, and after dawn goes on to the next pot.
pub fn App.proceed(edit self) {
  claim identical(self, App { ..old self, stage: @stage })
  claim (@stage == :paused) == (old @stage == :firing)
  claim (@stage == :firing) == (old @stage is :dusk | :paused)

  @stage = match @stage {
    :firing => :paused
    :dusk | :paused => :firing
    :dawn => :unloading(0)
    :unloading(index) if index + 1 < firing.pot_count => :unloading(index + 1)
    :unloading(_) | :tally => :tally
    :season_end => :season_end
  }
}

pub fn App.look_back(edit self) {
  claim identical(self, App { ..old self, stage: @stage })

  match @stage {
    :tally => @stage = :unloading(firing.pot_count - 1)
    :unloading(index) if index > 0 => @stage = :unloading(index - 1)
    else => {}
  }
}

// These five are for claims, which can't make a call that edits.
fn glazed(tonight: Night, place: Place, glaze: Glaze) -> Night {
  var chosen = copy tonight
  chosen.glaze(place, glaze)
  chosen
}

fn swapped(tonight: Night, one: Place, other: Place) -> Night {
  var chosen = copy tonight
  chosen.swap(one, other) catch _ {}
  chosen
}

fn taught(tonight: Night, one: Place, other: Place, solution: Solution) -> Night {
  var wiser = copy tonight
  wiser.learn(one, other, solution)
  wiser
}

fn advanced(fire: Firing) -> Firing {
  var later = copy fire
  later.advance()
  later
}

fn played(fire: Firing, move: Move) -> Firing {
  var after = copy fire
  after.play(move) catch _ {}
  after
}

pub fn App.pass_time(edit self) {
  claim if old @stage != :firing or old @overlay is not none { identical(self, old self) }
  claim if (old self).is_running() { @fire.tick == min((old @fire).tick + 1, clock.night_ticks) }

  // Nobody makes a move for the player.
  claim if old @stage == :firing and old @overlay is none and not (old self).is_watching() {
    @fire == advanced(old @fire)
  }

  if not @is_running() { return }
  @tick()
}

fn App.tick(edit self) {
  proved require @stage is :firing | :paused

  is_her_turn = @is_watching() and @fire.tick % clock.ticks_per_minute == 0
  if is_her_turn and @night.solution[@fire.minute()] is some(move) { @make(move) }

  sky = @fire.sky()
  @fire.advance()
  if @fire.is_over() {
    @stage = :dawn
    if edit @season is some(so_far) and so_far.next_round() == @round {
      so_far.count(@night, @fire)
      @saving = :due
    }

    if @saving is :failed(_) { @saving = :due }
  }

  if @fire.sky() != sky {
    @say("The weather turns to {@fire.sky().name}: {@fire.sky().effect}.")
  }
}

// Lets the rest of the night go by at once. The player makes no more moves.
pub fn App.doze(edit self) {
  claim if old @stage is :firing | :paused { @stage == :dawn }
  claim if not (old self).is_watching() { @fire.wood == (old @fire).wood }

  @overlay = none
  while @stage is :firing | :paused { @tick() }
}

pub fn App.play(edit self, move: Move) {
  claim if old @stage != :firing or old @overlay is not none { identical(self, old self) }

  // While time runs, the player's move is made just as it was given. Watching, it's ignored.
  claim if old @stage == :firing and old @overlay is none {
    @fire == if (old self).is_watching() { old @fire } else { played(old @fire, move) }
  }

  if @is_running() and not @is_watching() { @make(move) }
}

fn App.make(edit self, move: Move) {
  proved require @stage != :dusk

  @fire.play(move) catch refusal { return @say(refusal.message) }
  match move.action {
    :stoke => {}
    :open_damper => @say(damper_note(move.level, "Opened", "more"))
    :close_damper => @say(damper_note(move.level, "Narrowed", "less"))
    :pull_ring => @say(@ring_note(move.level))
  }
}

// Returns what has just happened, if anything has.
pub fn App.news(self) -> Text? {
  latest = try @notice
  if @fire.tick < latest.tick + notice_ticks { latest.text } else { none }
}

fn App.say(edit self, text: Str) { @notice = Notice { text, tick: @fire.tick } }

fn damper_note(level: Level, verb: Str, amount: Str) -> Text {
  below = if level > 0 { " and the {chamber_names[level - 1]}" } else { "" }
  above = if level < kiln.top { ", {amount} heat for the {chamber_names[level + 1]}" } else { "" }
  "{verb}: {amount} air for the {chamber_names[level]}{below}{above}."
}

fn App.ring_note(self, level: Level) -> Text {
  samples =
    @fire.ring_by_glaze(level, @fire.minute()).map(dab => notes.ring_note(dab.glaze, dab.melt))
  "Ring: {samples.join(" · ")}"
}

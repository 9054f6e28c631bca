// The state of the game, and what the player can do to it. It knows nothing about the screen.
import ./clock
import ./firing { Firing, Move }
import ./kiln { Level, chamber_names }
import ./night { Night, NightNumber }
import ./notes

// How long a notice stays up.
const notice_ticks = 10 * clock.ticks_per_minute

// `unloading` holds the position in `firing.places()` of the pot that's on show.
pub type Stage = firing | paused | dawn | unloading(Size) | tally

data Notice { text: Text, tick: Int }

pub type App {
  pub readonly night: Night,
  pub readonly fire: Firing,
  pub readonly stage: Stage = :firing,
  notice: Notice? = none,
}

pub fn App.new(number: NightNumber) -> App {
  tonight = Night.new(number)
  App { night: tonight, fire: tonight.start }
}

// Pauses or resumes the firing, and after dawn goes on to the next pot.
pub fn App.proceed(edit self) {
  @stage = match @stage {
    :firing => :paused
    :paused => :firing
    :dawn => :unloading(0)
    :unloading(index) if index + 1 < firing.pot_count => :unloading(index + 1)
    :unloading(_) | :tally => :tally
  }
}

pub fn App.look_back(edit self) {
  match @stage {
    :tally => @stage = :unloading(firing.pot_count - 1)
    :unloading(index) if index > 0 => @stage = :unloading(index - 1)
    else => {}
  }
}

pub fn App.pass_time(edit self) {
  claim if old @stage != :firing { identical(self, old self) }
  claim if old @stage == :firing { @fire.tick == min((old @fire).tick + 1, clock.night_ticks) }

  if @stage != :firing { return }
  sky = @fire.sky()
  @fire.advance()
  if @fire.is_over() { @stage = :dawn }
  if @fire.sky() != sky {
    @say("The weather turns to {@fire.sky().name}: {@fire.sky().effect}.")
  }
}

pub fn App.play(edit self, move: Move) {
  claim if old @stage != :firing { identical(self, old self) }

  if @stage != :firing { return }
  @fire.play(move) catch refusal { return @say(refusal.message) }
  match move.action {
    :stoke => {}
    :open_damper => @say(damper_note(move.level, "Opened", "more"))
    :close_damper => @say(damper_note(move.level, "Narrowed", "less"))
    :pull_ring => @say(@ring_note(move.level))
  }
}

// Returns what has just happened, if anything has.
pub fn App.news(self) -> Text? {
  latest = try @notice
  if @fire.tick < latest.tick + notice_ticks { latest.text } else { none }
}

fn App.say(edit self, text: Str) { @notice = Notice { text, tick: @fire.tick } }

fn damper_note(level: Level, verb: Str, amount: Str) -> Text {
  below = if level > 0 { " and the {chamber_names[level - 1]}" } else { "" }
  above = if level < kiln.top { ", {amount} heat for the {chamber_names[level + 1]}" } else { "" }
  "{verb}: {amount} air for the {chamber_names[level]}{below}{above}."
}

fn App.ring_note(self, level: Level) -> Text {
  samples = @fire.shelves[level].map(pot => {
    notes.ring_note(pot.glaze, @fire.ring_sample(level, @fire.minute(), pot.glaze))
  })

  "Ring: {samples.join(" · ")}"
}

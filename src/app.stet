// The state of the game, and what the player can do to it. It knows nothing about the screen.
import ./clock { Tick, night_ticks }

pub data App { tick: Tick = 0, is_paused: Bool = false }

pub fn App.new() -> App { App {} }

pub fn App.pass_time(edit self) {
  if not @is_paused and @tick < night_ticks { @tick += 1 }
}

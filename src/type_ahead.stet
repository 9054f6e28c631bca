// The player's wait while the old potter thinks over a swap. Keys that are typed meanwhile are held
// back, and pressed once she has her answer.
import extra/tui { Key }
import ./app { App }

// This leaves time to say that she's thinking within half a second.
const quiet_thought = 350ms

// `is_slow` says that she has taken long enough for the player to be told.
pub type Wait { began: Duration? = none, pub readonly is_slow: Bool = false, typed: List<Key> = [] }

pub fn Wait.new() -> Wait { Wait {} }

pub fn Wait.hold_back(edit self, key: Key) { @typed.push(key) }

// Lets her think a little longer. Once she has her answer, the wait is over, and this returns the
// keys that were held back. If she was slow, an s was only the player asking again, and is left
// out.
pub fn Wait.let_her_think(edit self, edit app: App, now: Duration) -> List<Key> {
  began = @began else now
  (@began, @is_slow) = (began, now - began >= quiet_thought)
  app.think()
  if app.is_thinking() { return [] }

  over = replace(edit self, Wait {})
  over.typed.filter(key => not (over.is_slow and key is :char('s' | 'S')))
}

// The keys that work the kiln. Each chamber has a column of the keyboard.
import ./firing { Action, Move }
import ./kiln { Level }

table row_for(action: Action) -> [Char; 3] {
  :stoke        => ['1', '2', '3']
  :open_damper  => ['q', 'w', 'e']
  :close_damper => ['a', 's', 'd']
  :pull_ring    => ['z', 'x', 'c']
}

pub fn key_for(action: Action, level: Level) -> Char { row_for(action)[level] }

pub fn move_for(key: Char) -> Move? {
  for action in Action.all {
    if row_for(action).find(key) is some(level) { return Move { action, level } }
  }

  none
}

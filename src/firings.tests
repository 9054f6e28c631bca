// Firings and logs for the tests. The replay here is the tests' own: night.stet's checks each night
// as the game runs, and one slip mustn't change both.
import ./clock
import ./firing { Firing, Move, Solution }
import ./night { Night }
import ./pots { Reading }

// Returns a log of this many minutes, all alike.
pub fn spell(minutes: Size, degrees: Int, climb: Int = 0, is_smoky: Bool = false) -> List<Reading> {
  List.filled(minutes, Reading { degrees, climb, is_smoky })
}

pub fn pass_minutes(edit fire: Firing, minutes: Int) {
  for _ in 0..minutes * clock.ticks_per_minute { fire.advance() }
}

// Fires a kiln until dawn, asking `player` for a move each minute. It fails if one is refused.
pub fn fired_by(start: Firing, player: fn(Firing) -> Move?) -> Firing {
  var fire = copy start
  while not fire.is_over() {
    if player(fire) is some(move) { fire.play(move) }
    pass_minutes(edit fire, 1)
  }

  fire
}

// Makes a solution's moves until that minute, and then lets the fires die.
pub fn replayed(start: Firing, solution: Solution, until: Int = clock.night_minutes) -> Firing {
  fired_by(start, now => if now.minute() < until { solution[now.minute()] } else { none })
}

// Does that with the old potter's solution to a night.
pub fn following_her(tonight: Night, until: Int = clock.night_minutes) -> Firing {
  replayed(tonight.start, tonight.solution, until)
}

// What each key does.
import extra/tui { Key }
import ./app { App, Hand, Overlay }
import ./firing
import ./keys
import ./pots { Glaze }

pub type Outcome = carry_on | quit

// `has_room` says that the window is large enough for the game. If it isn't, only Esc and the
// answers to its question work. `save` is saving.stet's `before_quitting`, or a test's.
pub fn press(edit app: App, typed: Key, has_room: Bool, save: fn(edit App)) -> Outcome {
  // Caps Lock makes no difference.
  key = if typed is :char(letter) { Key.char(letter.lower_ascii()) } else { typed }

  // Whatever else is open can't be seen in a window that's too small.
  shown = if has_room or app.overlay is :confirm_quit { app.overlay } else { none }
  match (key, shown) {
    (:escape, none) => return ask_to_quit(edit app, save)
    (:char('y'), :confirm_quit) => return :quit
    (:escape | :char('n' | ' '), :cabinet(_)) => app.toggle_cabinet()
    (:escape | :char('n' | ' '), some(_)) => app.overlay = none
    _ if not has_room => {}
    (:char('k'), _) => app.toggle_cabinet()
    (:char('m'), none | :confirm_doze | :confirm_quit) => app.stop_watching()
    (_, some(overlay)) => press_in_overlay(edit app, key, overlay)
    (_, none) => press_in_stage(edit app, key)
  }

  :carry_on
}

// Esc asks first, unless the season is saved, and there's no firing to lose or all of its pots have
// been seen.
fn ask_to_quit(edit app: App, save: fn(edit App)) -> Outcome {
  save(edit app)
  if app.saving is :done and app.stage is :dusk | :tally | :season_end { return :quit }
  app.overlay = :confirm_quit
  :carry_on
}

fn press_in_stage(edit app: App, key: Key) {
  match (app.stage, key) {
    (_, :char('?')) => app.overlay = :handbook(:the_kiln)
    (_, :char(' ')) => app.proceed()

    (:dusk, :enter) => app.proceed()
    (:dusk, :char('g')) => app.overlay = :glazing(Hand { at: app.night.spare_places()[0] })

    (:firing | :paused, :char('p')) => app.proceed()
    (:firing | :paused, :enter) => app.overlay = :confirm_doze
    (:firing | :paused, :char(letter)) => if keys.move_for(letter) is some(move) { app.play(move) }

    (:dawn | :unloading(_) | :tally, :right | :enter) => app.proceed()
    (:dawn | :unloading(_) | :tally, :left) => app.look_back()

    (:tally, :char('r')) => app.try_again()
    (:tally, :char('n')) => app.next_night()
    (:tally, :char('o')) => app.watch_the_potter()
    else => {}
  }
}

fn press_in_overlay(edit app: App, key: Key, overlay: Overlay) {
  match (overlay, key) {
    (:handbook(_), :left) => app.overlay = :handbook(:the_kiln)
    (:handbook(_), :right) => app.overlay = :handbook(:glazing_and_seasons)
    (:handbook(_), :char('?')) => app.overlay = none
    (:glazing(hand), _) => load_kiln(edit app, key, hand)
    (:confirm_doze, :char('y')) => app.doze()
    else => {}
  }
}

fn load_kiln(edit app: App, key: Key, hand: Hand) {
  match key {
    :up => app.overlay = :glazing(moved_by(hand, -1))
    :down => app.overlay = :glazing(moved_by(hand, 1))
    :left => change_glaze(edit app, hand, -1)
    :right => change_glaze(edit app, hand, 1)
    :char('s') => pick_up_or_swap(edit app, hand)
    :char('b') => app.overlay = :glazing(Hand { at: hand.at })
    :char('g') | :enter => app.overlay = none
    else => {}
  }
}

fn moved_by(hand: Hand, steps: Int) -> Hand {
  position = hand.at.level * firing.pots_per_chamber + hand.at.slot + steps
  Hand { at: firing.places()[position.floor_mod(firing.pot_count)], held: hand.held }
}

fn change_glaze(edit app: App, hand: Hand, steps: Int) {
  position = Int(app.night.pot(hand.at).glaze) + steps
  app.glaze(hand.at, Glaze.all[position.floor_mod(Glaze.all.size)])
}

// A pot stays in hand if its swap is refused, and goes back if it's put down in its own place.
fn pick_up_or_swap(edit app: App, hand: Hand) {
  match hand.held {
    none => app.overlay = :glazing(Hand { at: hand.at, held: hand.at })
    some(held) if held == hand.at => app.overlay = :glazing(Hand { at: hand.at })
    some(held) => app.offer(held, hand.at)
  }
}

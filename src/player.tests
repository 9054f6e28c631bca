// A player for the tests, who has only the keys and the screen. A Session runs the view with no
// terminal.
import extra/term_ui as ui
import extra/tui { Frame }
import ./app { App }
import ./clock
import ./firing { Place }
import ./ink { Rgb }
import ./keys
import ./pots { Glaze }
import ./season { Season }
import ./type_ahead { Wait }
import ./view

pub const up_arrow = "\x1b[A"
pub const down_arrow = "\x1b[B"
pub const right_arrow = "\x1b[C"
pub const left_arrow = "\x1b[D"

// These keys go from a firing to its dawn, and from dawn to the last pot or to the tally.
pub const doze = "\ry"
pub const each_pot = " ".repeat(firing.pot_count)
pub const unload = each_pot + " "

// These go from dusk to the tally, with the kiln unlit.
pub const whole_night = " {doze}{unload}"

pub data Player { app: App, session: ui.Session, potter_wait: Wait = Wait.new() }

pub fn Player.at_dusk(number: Int = 1) -> Player {
  Player { app: App.new(number), session: ui.Session.new((80, 24)) }
}

// Returns a player who has just begun the firing.
pub fn Player.new(number: Int = 1) -> Player {
  var player = Player.at_dusk(number)
  player.press(" ")
  player
}

// Returns a player who has just begun night 1, in the smallest window.
pub fn Player.cramped() -> Player {
  var player = Player.new()
  player.session.resize((78, 22))
  player
}

// Returns a player who has just opened this season, in the smallest window.
pub fn Player.in_season(so_far: Season) -> Player {
  Player { app: App.in_season(so_far), session: ui.Session.new((78, 22)) }
}

// Returns a player at the first dawn of a season, who has fired a black bowl and a blush jar.
pub fn Player.with_two_colors() -> Player {
  var player = Player.in_season(Season.new(1))
  player.glaze(0, :tenmoku)
  player.fire_slowly()
  player
}

pub fn Player.frame(edit self) -> Frame {
  @session.render((edit provider) => with ui.View = edit provider {
    view.show(
      edit @app,
      edit @potter_wait,
      is_terminal_behind: false,
      save: (edit now) => if now.saving is not :done { now.note_save(none) },
    )
  })
}

pub fn Player.screen(edit self) -> Text { @frame().text() }

pub fn Player.words(edit self) -> Text { words(@screen()) }

pub fn Player.press(edit self, typed: Str) {
  @session.send_keys(typed)
  _ = @screen()
}

pub fn Player.wait(edit self, seconds: Int) {
  _ = @screen()
  for _ in 0..seconds * clock.ticks_per_minute {
    @session.advance(clock.tick_time)
    _ = @screen()
  }
}

// These two let time pass as `wait` does, but more quickly, since they draw nothing.
pub fn Player.skip_ticks(edit self, ticks: Int) {
  for _ in 0..ticks { @app.pass_time() }
}

pub fn Player.skip_minutes(edit self, minutes: Int) {
  @skip_ticks(minutes * clock.ticks_per_minute)
}

// Skips ahead to that minute, making the old potter's moves on the way. She gives each chamber a
// different night, so a screen that mixes them up won't pass for the right one.
pub fn Player.copy_the_potter(edit self, until: Int = clock.night_minutes) {
  while @app.fire.minute() < until {
    if @app.night.solution[@app.fire.minute()] is some(move) {
      @press("{keys.key_for(move.action, move.level)}")
    }

    @skip_minutes(1)
  }
}

// Skips ahead to that minute, stoking the lower chamber every eight minutes on the way.
pub fn Player.stoke_steadily(edit self, until: Int = clock.night_minutes) {
  while @app.fire.minute() < until {
    if @app.fire.minute() % 8 == 0 { @press("1") }
    @skip_minutes(1)
  }
}

// Goes from dusk to dawn, with the last of the steady stokes at 04:00.
pub fn Player.fire_slowly(edit self) {
  @press(" ")
  @stoke_steadily(until: 481)
  while @app.is_running() { @app.pass_time() }
}

// On the glazing screen, goes down the list until its ">" is at this place.
pub fn Player.point_at(edit self, place: Place) {
  for _ in firing.places() {
    lines = @screen().lines().map(line => Text(line))
    top = lines.find_where(line => line.contains("Lower ")) else panic("it's another screen")
    if lines[top + place.level * 4 + place.slot].contains("> ") { return }
    @press(down_arrow)
  }

  panic("the arrow never got there")
}

// On the glazing screen, picks up one pot and tries to swap it with the other.
pub fn Player.offer(edit self, one: Place, other: Place) {
  for place in [one, other] {
    @point_at(place)
    @press("s")
  }

  @wait_for_potter()
}

// Lets time pass until she has stopped thinking, about as fast as it would on a real machine.
pub fn Player.wait_for_potter(edit self) {
  while @app.is_thinking() {
    @session.advance(50ms)
    _ = @screen()
  }
}

// At dusk, swaps two pots.
pub fn Player.swap(edit self, one: Place, other: Place) {
  @press("g")
  @offer(one, other)
  @press(" ")
}

// At dusk, gives a glaze to one of the spare pots, counting from the lowest.
pub fn Player.glaze(edit self, spare: Size, glaze: Glaze) {
  @press("g")
  @point_at(@app.night.spare_places()[spare])
  for _ in Glaze.all {
    if not @screen().contains("> {glaze.name}") { @press(right_arrow) }
  }

  @press(" ")
}

pub fn Player.skip_to_tally(edit self) { @press(doze + unload) }

// Goes from dawn to the tally, and returns each pot's screen.
pub fn Player.unload(edit self) -> List<Text> {
  screens = List.filled_by(firing.pot_count, _ => {
    @press(" ")
    @screen()
  })

  @press(" ")
  screens
}

// Joins up the lines, with one space between words.
pub fn words(text: Str) -> Text { text.words().list().join(" ") }

// Returns what a line of the screen has in these columns, without the blanks around it.
pub fn cells(line: Str, from: Int, to: Int) -> Text {
  var found = ""
  for column, glyph in line.char_list() {
    if from <= column < to { found.push_char(glyph) }
  }

  found.trim()
}

// Returns the screen as rows of pixels, two to each cell.
pub fn pixels(frame: Frame) -> List<List<Rgb>> {
  frame.runs().flat_map(runs => ['▀', '▄'].map(half => runs.flat_map(part => {
    part.text.char_list().map(glyph => {
      rgb(if glyph == '█' or glyph == half { part.style.color } else { part.style.background })
    })
  })))
}

fn rgb(color: tui.Color) -> Rgb {
  :rgb(red, green, blue) = color else return ink.paper
  (Int(red) << 16) | (Int(green) << 8) | Int(blue)
}

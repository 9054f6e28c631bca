// What the game says about a pot or a test ring.
import ./clock
import ./pots { Crack, Fired, Glaze, Melt, Reading }

// What mattered most to a pot.
pub type Cause = cracked(Crack) | never_melted | too_little_heat | too_much_heat | air

pub fn main_cause(pot: Fired) -> Cause {
  // The note blames the air only if nothing else went wrong, and never passes over a crack.
  claim (result is :air) == pot.is_sound()
  claim if pot.crack is some(crack) { result == :cracked(crack) } else { result is not :cracked(_) }

  // A whole pot's note blames the heat in the way that its surface shows.
  claim if pot.crack is none {
    (result is :never_melted) == (pot.melt.surface() == :dry)
      and (result is :too_little_heat) == (pot.melt.surface() == :underfired)
      and (result is :too_much_heat) == (pot.melt.surface() == :ran)
  }

  if pot.crack is some(crack) { return :cracked(crack) }
  match pot.melt.surface() {
    :dry => :never_melted
    :underfired => :too_little_heat
    :ran => :too_much_heat
    :glossy => :air
  }
}

pub fn tenths(amount: Int) -> Text { "{amount.abs() / 10}.{amount.abs() % 10}" }

// Returns a name such as "cracked red copper vase".
pub fn title(pot: Fired) -> Text {
  flaw = match main_cause(pot) {
    :cracked(_) => "cracked "
    :too_little_heat => "underfired "
    :too_much_heat => "overfired "
    :never_melted | :air => ""
  }

  "{flaw}{pot.color().name} {pot.pot.glaze.name} {pot.pot.form.name}"
}

// Explains what mattered most, and then the color if that wasn't it.
pub fn explain(pot: Fired, log: [Reading]) -> List<Text> {
  proved require pot == pot.pot.fire(log)  // The figures come from the log that made this pot.

  cause = main_cause(pot)
  most = match cause {
    :cracked(crack) => crack_note(pot, crack, log[crack.minute])
    :never_melted => dry_note(pot, log)
    :too_little_heat => "Too little heat. {heat_note(pot, log)}, which did only "
      + "{percent_melted(pot.melt)}% of the melting. It needed hotter, or longer."
    :too_much_heat => "Too much heat. {heat_note(pot, log)}, and it ran down onto the shelf."
    :air => return [color_note(pot), "{heat_note(pot, log)}, which melted it to a gloss."]
  }

  if cause is :never_melted { return [most] }
  rest = match pot.melt.surface() {
    :dry => dry_note(pot, log)
    :underfired if cause is :cracked(_) => "{color_note(pot)} It was also underfired."
    :ran if cause is :cracked(_) => "{color_note(pot)} It was also overfired."
    else => color_note(pot)
  }

  [most, rest]
}

pub fn peak(log: [Reading]) -> Int {
  claim log.all(reading => reading.degrees <= result)
  claim log.is_empty() or log.any(reading => reading.degrees == result)

  log.map(reading => reading.degrees).max() else 0
}

fn percent_melted(melt: Melt) -> Int { melt.work * 100 / pots.work_to_melt }

fn molten_time(melt: Melt) -> Text { melt.minutes.with_noun("minute", "minutes") }

fn crack_note(pot: Fired, crack: Crack, reading: Reading) -> Text {
  form = pot.pot.form
  moment = "It cracked at {clock.wall_time(crack.minute + 1)}, at {reading.degrees}°"
  match crack.cause {
    :steam => "Heated too fast while damp. {moment} and climbing "
      + "{tenths(reading.climb)}° a minute. Until it first reaches {pots.dry_degrees}°, "
      + "a {form.name} can't bear more than {tenths(form.max_climb)}° for long."
    :chill => "Cooled too fast. {moment} and falling {tenths(reading.climb)}° a minute. "
      + "A {form.name} can't bear more than {tenths(form.max_fall)}° for long, "
      + "and a closed damper holds the heat in."
  }
}

fn dry_note(pot: Fired, log: [Reading]) -> Text {
  glaze = pot.pot.glaze
  "The glaze never melted. Its chamber peaked at {peak(log)}°, "
    + "and {glaze.name} needs {glaze.melts}°."
}

fn heat_note(pot: Fired, log: [Reading]) -> Text {
  "The glaze had {molten_time(pot.melt)} at {pot.pot.glaze.melts}° or more, peaking at {peak(log)}°"
}

fn color_note(pot: Fired) -> Text {
  melt = pot.melt
  air = match melt.air() {
    :clean => "Clean air"
    :mixed => "A mix of smoke and clean air"
    :smoky => "A smoky, starved fire"
  }

  "{air} turned the {pot.pot.glaze.name} {pot.color().name}. The chamber was smoky for "
    + "{melt.smoky_minutes} of the {molten_time(melt)} that the glaze was molten."
}

// Returns how far a glaze has melted, in at most four characters.
pub fn progress(melt: Melt) -> Text {
  // A ring calls a glaze finished exactly if a pot that was taken out then would be glossy.
  claim (result == "done" or result == "hot!") == (melt.surface() == :glossy)
  claim (result == "hot!") == (melt.surface() == :glossy and melt.work >= 12_000)
  claim (result == "ran") == (melt.surface() == :ran)
  claim (result == "dry") == (melt.surface() == :dry)

  match melt.surface() {
    :dry => "dry"
    :underfired => "{percent_melted(melt)}%"
    :glossy => if melt.work * 4 < pots.work_to_run * 3 { "done" } else { "hot!" }
    :ran => "ran"
  }
}

pub fn ring_note(glaze: Glaze, melt: Melt) -> Text {
  if melt.minutes == 0 { return "{glaze.name} dry" }
  "{glaze.name} {glaze.color(melt).name}, {progress(melt)}"
}

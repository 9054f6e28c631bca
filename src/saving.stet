// When a season is saved. Once its file exists, there are just two occasions:
// - At a dawn, if a night has just counted or an earlier save failed. App marks that as due.
// - On the way out, if anything is still unsaved. Esc tries before it quits, so that it can warn
//   and ask if that fails. Ctrl-C and signals don't go through the game's keys, so main tries too,
//   however the game has ended.
import ./app { App }
import ./season_file

// Call this after each pass of the view. A frame is painted only after its last pass, so a dawn is
// saved before it's seen.
pub fn at_dawn(edit app: App, season_path: Path?) {
  if app.saving is :due { save(edit app, season_path) }
}

pub fn before_quitting(edit app: App, season_path: Path?) {
  if app.saving is not :done { save(edit app, season_path) }
}

fn save(edit app: App, season_path: Path?) {
  (some(so_far), some(path)) = (app.season, season_path) else return
  season_file.explained(() => season_file.save(path, so_far)) catch e {
    return app.note_save(e.reason)
  }

  app.note_save(none)
}

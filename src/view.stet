// What the screen shows, and what each key does.
import extra/term_ui as ui
import ./app { App }
import ./clock

// This runs again after every key or timer, so change the state only inside a handler.
pub fn show(edit app: App) {
  ui.panel("Night at the Kiln", height: :fill, () => {
    ui.label(clock.wall_time(app.tick / clock.ticks_per_minute))
  })

  if ui.every("tick", clock.tick_time) { app.pass_time() }
  if ui.is_pressed(:char('p'), help: "pause") { app.is_paused = not app.is_paused }
  if ui.is_pressed(:char('q'), help: "quit") { ui.quit() }
  ui.key_help()
}

// The screen from the start of a firing until its dawn: the kiln, its gauges and a line of news.
import extra/tui { Frame, Run }
import ./app { App }
import ./gauges
import ./ink { run, strong }
import ./scene
import ./standing

pub fn draw(edit frame: Frame, app: App) {
  panels_top = frame.rows - gauges.panel_rows - 2
  gauges.draw_header(edit frame, app.fire, standing.tags(app))
  scene.draw(edit frame, 1, panels_top - 1, app.fire)
  gauges.draw_rings(edit frame, 1, app.fire)
  gauges.draw_panels(edit frame, panels_top, app.night, app.fire)
  frame.put_row(1, frame.rows - 2, status(app))
}

fn status(app: App) -> List<Run> {
  if app.stage != :dawn { return [run(app.news() else idle_hint(app))] }
  if app.saving is :failed(_) { return [strong("Dawn. ")] + standing.save_failure(app) }
  [strong("Dawn. The firing is over.")]
}

fn idle_hint(app: App) -> Text {
  if app.is_watching() {
    return "The old potter is firing this night, with the wood that you had."
  }

  if app.fire.wood == 0 { "The woodpile is gone. Enter dozes until dawn." } else { "" }
}

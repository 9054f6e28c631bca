// A Session runs the view with no terminal.

type Player { app: App, session: ui.Session }

fn Player.new() -> Player { Player { app: App.new(), session: ui.Session.new((80, 24)) } }

fn Player.screen(edit self) -> Text {
  @session.render((edit provider) => with ui.View = edit provider { show(edit @app) }).text()
}

fn Player.press(edit self, keys: Str) {
  @session.send_keys(keys)
  _ = @screen()
}

fn Player.wait(edit self, seconds: Int) {
  _ = @screen()
  for _ in 0..seconds * clock.ticks_per_minute {
    @session.advance(clock.tick_time)
    _ = @screen()
  }
}

test "a minute passes each second, except in a pause" {
  var player = Player.new()
  player.wait(3)
  expect player.screen().contains("20:03")
  player.press("p")
  player.wait(3)
  expect player.screen().contains("20:03")
  player.press("p")
  player.wait(2)
  expect player.screen().contains("20:05")
}

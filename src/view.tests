// A Session runs the view with no terminal.

type Game { app: App, session: ui.Session }

fn Game.new() -> Game { Game { app: App.new(), session: ui.Session.new((80, 24)) } }

fn Game.screen(edit self) -> Text {
  edit app = @app
  @session.render((edit provider) => with ui.View = edit provider { show(edit app) }).text()
}

fn Game.press(edit self, keys: Str) -> Text {
  @session.send_keys(keys)
  @screen()
}

fn Game.wait(edit self, time: Duration) -> Text {
  @session.advance(time)
  @screen()
}

test "L and S hop, with or without Caps Lock" {
  var game = Game.new()
  expect game.press("lsLLS").contains("Distance 5")
}

test "a daze wears off as time passes" {
  var game = Game.new()
  expect game.press("sl").contains("Distance 0")
  _ = game.wait(1s)
  expect game.press("l").contains("Distance 1")
}

test "Space and Up shift up, and B and Down shift down" {
  var game = Game.new()
  _ = game.press("lsllslsllslls" + each(" ", "\x1b[A"))
  expect game.app.run.scale == 1
  _ = game.press(each("b", "\x1b[B"))
  expect game.app.run.scale == 0
}

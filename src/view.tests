// A Session runs the view with no terminal.
import ./model

type Game { app: App, session: ui.Session }

fn Game.new() -> Game { Game { app: App.new(), session: ui.Session.new((80, 24)) } }

fn Game.screen(edit self) -> Text {
  edit app = @app
  @session.render((edit provider) => with ui.View = edit provider { show(edit app) }).text()
}

fn Game.press(edit self, keys: Str) -> Text {
  @session.send_keys(keys)
  @screen()
}

fn Game.wait(edit self, time: Duration) -> Text {
  @session.advance(time)
  @screen()
}

test "L and S hop, with or without Caps Lock" {
  var game = Game.new()
  expect game.press("lsLLS").contains("Distance 5")
}

test "a daze wears off as time passes" {
  var game = Game.new()
  expect game.press("sl").contains("Distance 0")
  _ = game.wait(1s)
  expect game.press("l").contains("Distance 1")
}

test "Space and Up shift up, and B and Down shift down" {
  var game = Game.new()
  _ = game.press("lsllslsllslls" + each(" ", "\x1b[A"))
  expect game.app.run.scale == 1
  _ = game.press(each("b", "\x1b[B"))
  expect game.app.run.scale == 0
}

test "the screen says when a scale opens, and when a shift is waiting" {
  var game = Game.new()
  expect game.press("lsllsls").contains("Scale 1 opens at a faster pace.")
  expect game.press("ll").contains("Space shifts up to scale 1, at 1.1 taps a second.")
  waiting = game.press(" ")
  expect waiting.contains("Shifting up at the end of this group.") and waiting.contains("[0] 1  · ")
  expect game.press("s").contains(" 0 [1] · ")
}

test "a stumble costs a heart, and says which key was right" {
  var game = Game.new()
  dazed = game.press("ll")
  expect dazed.contains("Lives ♥♥♥♥·") and dazed.contains("You stumbled! That tile is short.")
  expect game.wait(1s).contains("Press S to go on.")
}

// Works out the next key from the text on the screen, by the replacement rule alone.
fn key_from(screen: Str) -> Text {
  line = screen.lines().first_where(line => line.contains(" from scale ")) else panic("no guide")
  (intro, some(parts)) = line.trim().cut(':') else panic("no tiles")
  rounds = match intro.words().list()[5] {
    "once" => 1
    "twice" => 2
    count => count.to_int() else panic("no count")
  }

  hopped = parts.cut_text("›").0.words().count()
  model.replace_letters(intro[..1], rounds)[hopped..hopped + 1]
}

test "the screen and the rule are enough to play every scale without a stumble" {
  var game = Game.new(), screen = game.screen()
  for _ in 0..400 {
    if screen.contains("Space shifts up") { screen = game.press(" ") }
    _ = game.press(key_from(screen))
    screen = game.wait(300ms)
  }

  expect game.app.run.lives == 5 and game.app.run.status is :hopping
  expect screen.contains("This is the top scale.") and screen.contains("?")
}

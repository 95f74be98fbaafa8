// The whole game for tests. A Session runs the view with no terminal.
import extra/term_ui as ui
import extra/tui { Frame }
import ./app { App }
import ./model
import ./player
import ./run { Scale }
import ./view

// A gap of more than 0.2 seconds is a stop, and a frame can be overdue when a wait begins.
const time_between_frames = 150ms

// A little more than the 0.6 seconds that follow a stumble, an ending or a freeze.
pub const time_until_keys_count = 700ms

pub data Game { app: App, session: ui.Session }

pub fn Game.launch(size: (Int, Int)) -> Game {
  Game { app: App.new(0s), session: ui.Session.new(size) }
}

// Returns a game that's past the instructions.
pub fn Game.new(size: (Int, Int) = (80, 24)) -> Game {
  var game = Game.launch(size)
  _ = game.press("\r")
  game
}

// Returns a game whose player has shifted up to this scale as early as they could.
pub fn Game.at(scale: Scale, size: (Int, Int) = (80, 24)) -> Game {
  var game = Game.new(size)
  player.climb_to(edit game.app, scale)
  _ = game.wait(130ms)
  game
}

// Returns a game whose player has just chosen to practice at this scale.
pub fn Game.practicing(scale: Scale, size: (Int, Int) = (64, 19)) -> Game {
  var game = Game.launch(size)
  _ = game.press("{scale}")
  game
}

pub fn Game.frame(edit self) -> Frame {
  edit app = @app
  @session.render((edit provider) => with ui.View = edit provider {
    view.show(edit app, ui.elapsed())
  })
}

pub fn Game.screen(edit self) -> Text { @frame().text() }

pub fn Game.press(edit self, keys: Str) -> Text {
  @session.send_keys(keys)
  frame = @frame()

  // A Session takes no more keys after Ctrl-Z, so a new one stands in for the shell's `fg`.
  if keys.ends_with("\x1a") and not @session.has_quit() {
    @session = ui.Session.new((frame.columns, frame.rows))
    @session.advance(@app.now)
    _ = @frame()
  }

  frame.text()
}

pub fn Game.press_waiting_after_q(edit self, keys: Str) -> Text {
  for key in keys.chars {
    _ = @press("{key}")
    if key == 'q' { _ = @wait_until_keys_count() }
  }

  @screen()
}

// Stands still while the game runs. It draws fewer frames than the real one, to keep tests quick.
pub fn Game.wait(edit self, time: Duration) -> Text {
  var time_left = time
  while time_left > time_between_frames {
    @session.advance(time_between_frames)
    _ = @frame()
    time_left -= time_between_frames
  }

  @session.advance(time_left)
  @screen()
}

pub fn Game.wait_until_keys_count(edit self) -> Text { @wait(time_until_keys_count) }

// Stops the game from outside for a second or less, and types these keys before it can go on.
// Returns the screen that it comes back with, a millisecond before the player can react.
pub fn Game.stop(edit self, time: Duration, keys: Str = "") -> Text {
  require time <= 1s

  @session.advance(time)
  @come_back_to(keys)
}

// Does as `stop` does, but for more than a second. Late keys are read after the first frame.
pub fn Game.freeze(edit self, time: Duration, keys: Str = "", are_keys_late: Bool = false) -> Text {
  require time > 1s

  @session.advance(time)
  if are_keys_late {
    _ = @frame()
    @session.advance(4ms)
  }

  @come_back_to(keys)
}

fn Game.come_back_to(edit self, keys: Str) -> Text {
  screen = @press(keys)
  @session.advance(1ms)
  screen
}

pub fn Game.right_key(self) -> Text { @app.run.next_group().tile.letter }

pub fn Game.wrong_key(self) -> Text { model.wrong_key(@right_key()) }

// Presses the wrong key, and returns the screen once the daze has worn off.
pub fn Game.stumble(edit self) -> Text {
  _ = @press(@wrong_key())
  @wait_until_keys_count()
}

// Presses the right key, and returns the screen once the path has stopped sliding.
pub fn Game.hop(edit self) -> Text {
  @session.send_keys(@right_key())
  _ = @frame()
  @wait(130ms)
}

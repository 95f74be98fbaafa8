// Pausing by P, and by a terminal that's too small.
import ./game { Game }
import ./reading
import ./run { Scale }
import ./situations { Press, State, game_in_state }

test "P stops the game, and hides the path" {
  var game = Game.new()
  _ = game.press("lsllslsl")
  _ = game.wait(1s)
  before = game.app.run
  paused = game.press("p")
  expect paused.contains("Paused") and not paused.contains("scale 0")
  _ = game.press("ls b")
  _ = game.wait(10s)
  _ = game.freeze(1h)
  expect game.press(each("p", "\r")).contains("Distance 8") and game.app.run == before
}

test "a terminal that's too small pauses the game" {
  var game = Game.new()
  _ = game.press("ls")
  game.session.resize(each((63, 24), (80, 18)))
  expect game.screen().contains("needs a terminal of 64 by 19")
  _ = game.wait(10s)
  _ = game.freeze(1h)
  _ = game.press("\rs")
  _ = game.wait_until_keys_count()
  game.session.resize((64, 19))
  expect game.screen().contains("Paused")
  expect game.press("\rl").contains("Distance 3") and game.app.run.lives == 5
}

test "a digit doesn't shift while the terminal is too small" {
  var game = Game.practicing(5)
  before = if each(false, true) { game.hop() } else { game.screen() }
  game.session.resize((63, 19))
  _ = game.screen()
  _ = game.press("2\r2")
  game.session.resize((64, 19))
  _ = game.screen()
  expect game.press("\r") == before
}

test "Q and Enter can't throw away a run or its results while the terminal is too small" {
  (before, unseen) = each(("", "qq"), ("", "q\r"), ("q", "q"), ("q", "\r"))
  var game = Game.new()
  _ = game.press_waiting_after_q("lsl" + before)
  game.session.resize((50, 24))
  _ = game.screen()
  _ = game.press(unseen)
  expect not game.session.has_quit()
  game.session.resize((80, 24))
  expect game.screen().contains(if before == "" { "Paused" } else { "Total          3" })
}

test "the results' 0.6 seconds don't run out while the terminal is too small" {
  var game = Game.new((64, 19))
  results = game.press("lsllslslq")
  game.session.resize((50, 19))
  _ = game.screen()
  _ = game.wait(2s)
  game.session.resize((64, 19))
  _ = game.screen()
  _ = game.wait(100ms)
  expect game.press("q") == results and not game.session.has_quit()
  expect reading.counts(results, "Total") == [8, 8, 0]
  _ = game.wait_until_keys_count()
  _ = game.press("q")
  expect game.session.has_quit()
}

test "while the terminal is too small, no key but Ctrl-C and no wait changes the game" (
  scale: Scale,
  is_practice: Bool,
  state: State,
  is_narrow: Bool,
  size: u8,
  presses: List<(Press, u8)>,
) {
  var game = game_in_state(scale, is_practice, state)
  before = game.app
  game.session.resize(if is_narrow { (Int(size) % 64, 24) } else { (80, Int(size) % 19) })
  _ = game.screen()
  for (press, time) in presses {
    _ = game.press(press.keys())
    _ = game.wait(50ms * Int(time))
    expect not game.session.has_quit()
  }

  _ = game.wait(10s)
  _ = game.freeze(1h)
  game.session.resize((80, 24))
  screen = game.screen()
  expect game.app.run == before.run and game.app.earlier_best == before.earlier_best
  expect screen.contains(match before.run.status {
    :ready => "Enter start"
    :over(_) => if is_practice { "Enter run " } else { "Enter run again" }
    else => "Enter carry on"
  })
}

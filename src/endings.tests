// Ending a run or a practice, the 0.6 seconds in which its results ignore keys, and leaving them.
import ./game { Game }
import ./reading
import ./run { Scale }
import ./situations { Delay, End, Press, game_ended_by, sit_through }

test "Q shows the results once a run has begun, even during a stumble or a pause" {
  var game = Game.new()
  _ = game.press("l" + each("", "l") + each("", "p"))
  _ = game.wait(each(0s, 1s))
  expect game.press("q").contains("You stopped at scale 0.") and not game.session.has_quit()
}

test "keys that were meant for the path don't dismiss the results" {
  var game = Game.new()
  results = game.press_waiting_after_q("lsq")
  expect results.contains("You stopped at scale 0.") and game.press("lsl b") == results
  expect not game.session.has_quit()
  _ = game.press("q")
  expect game.session.has_quit()
}

test "keys just behind Q don't throw away the results, even if they're all typed in a stop" {
  var game = Game.launch((64, 19))
  _ = game.press(each("\r", "0") + "lsllslsl")
  keys = each("qq", "q\r", "q3", "qq\r3")
  results = if each(false, true) { game.stop(800ms, keys) } else { game.press(keys) }
  expect not game.session.has_quit() and reading.counts(results, "Total") == [8, 8, 0]
  _ = game.wait_until_keys_count()
  _ = game.press("q")
  expect game.session.has_quit()
}

test "holding Q down shows the results, and quits in the end" {
  var game = Game.new()
  _ = game.press("lsl")
  for _ in 0..15 {
    expect game.press("q").contains("You stopped") and not game.session.has_quit()
    _ = game.wait(40ms)
  }

  _ = game.press("q")
  expect game.session.has_quit()
}

test "a Q that's pressed just as the tide arrives shows the results, and doesn't quit" {
  var game = Game.new()
  _ = game.press("lsl")
  expect game.wait(4990ms).contains("Q end")

  // No frame is drawn between the tide and the key.
  game.session.advance(20ms)
  screen = game.press("q")
  expect not game.session.has_quit() and screen.contains("Total          3")
}

test "Ctrl-Z just after the tide keeps the results, and they can be left afterward" {
  var game = Game.new()
  _ = game.press("lsl")
  results = game.wait(5s)
  expect game.press("\x1a") == results and game.wait(600ms) == results
  expect game.press("\r").contains("Distance 0")
}

test "however a game ends, its results stay for 0.6 seconds whatever is pressed, and then can be left" (
  scale: Scale,
  end: End,
  presses: List<(Press, Delay)>,
  leaving_key: u8,
) {
  (ended, ending) = game_ended_by(end, scale)
  var game = copy ended, time_left = 600ms
  for (press, delay) in presses {
    expect game.press(press.keys()).contains(ending) and not game.session.has_quit()
    time_left -= sit_through(edit game, delay, time_left)
  }

  _ = game.press("x")
  _ = game.wait(time_left - 1ms)
  key = ["q", "\r", "3"][leaving_key % 3]
  expect game.press(key).contains(ending) and not game.session.has_quit()
  expect game.wait(1ms).contains(ending)
  screen = game.press(key)
  expect if key == "q" { game.session.has_quit() } else { screen.contains("Distance 0") }
}

test "a new run begins just as the first did" {
  var fresh = Game.new(), game = Game.new()
  expect game.press_waiting_after_q("lsllslsl llq\r") == fresh.wait_until_keys_count()
}

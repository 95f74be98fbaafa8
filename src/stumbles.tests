// What a stumble costs, and the daze: the 0.6 seconds after it, in which hops are ignored.
import ./game { Game }
import ./run { Scale }
import ./situations { Delay, Press, game_in_state, sit_through }

test "a stumble costs a heart, and says which key was right" {
  var game = Game.new()
  dazed = game.press("ll")
  expect dazed.contains("Lives ♥♥♥♥·") and dazed.contains("You stumbled! That tile is short.")
  expect game.wait(1s).contains("Press S to go on.")
}

test "a daze wears off as time passes" {
  var game = Game.new()
  expect game.press("sl").contains("Distance 0")
  _ = game.wait(1s)
  expect game.press("l").contains("Distance 1")
}

test "a daze doesn't wear off in a pause" {
  var game = Game.new()
  _ = game.press("sp")
  _ = game.wait(3s)
  _ = game.press("\r")
  _ = game.wait(599ms)
  expect game.press("l").contains("Distance 0")
  _ = game.wait(1ms)
  expect game.press("l").contains("Distance 1")
}

test "after a stumble, hops are ignored for just 0.6 seconds in which the game is running" (
  scale: Scale,
  is_practice: Bool,
  presses: List<(Bool, Delay)>,
) {
  var game = game_in_state(scale, is_practice, :dazed), time_left = 600ms
  (distance, lives) = (game.app.run.distance, game.app.run.lives)
  right = game.right_key()
  for (is_long, delay) in presses {
    expect game.press(if is_long { "l" } else { "s" }).contains("You stumbled!")
    time_left -= sit_through(edit game, delay, time_left)
    if delay is :too_small(_) { _ = game.press("\r") }
  }

  _ = game.press("x")
  _ = game.wait(time_left - 1ms)
  _ = game.press(right)
  expect game.app.run.distance == distance
  _ = game.wait(1ms)
  _ = game.press(right)
  expect game.app.run.distance > distance and game.app.run.lives == lives
}

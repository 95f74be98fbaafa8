// In a stop, the game doesn't run for a second or less. Anything longer is in freezes.tests.
import ./game { Game }
import ./reading { Summary, summary }
import ./run { Scale }
import ./situations { State, game_in_state }

test "a stop of a second or less is ordinary time" {
  time = each(300ms, 1s)
  var game = Game.new()
  _ = game.press("lsllslsl")
  expect not game.stop(time).contains("Paused") and game.app.run.lead == 5s - time
  expect game.press("l").contains("Distance 9")
}

test "a stop of up to a second is like standing still, except to a daze" (
  scale: Scale,
  is_practice: Bool,
  state: State,
  wait: u8,
  length: u8,
) {
  time = 50ms * (1 + Int(length) % 20)
  var game = game_in_state(scale, is_practice, state, wait), still = copy game
  status = game.app.run.status
  (stopped, stood) = (game.stop(time), still.wait(time))
  if status is :dazed(_) and time > 200ms {
    expect game.app.run.status == status and game.app.run.lead == still.app.run.lead
    expect game.app.run.practice == still.app.run.practice
  } else {
    expect stopped == stood and game.app.run == still.app.run
  }
}

test "hops that are typed in a stop just after a stumble are ignored" {
  var game = Game.new((64, 19))
  _ = game.press("lsllslsl" + "s")
  _ = game.wait(50ms)
  screen = game.stop(700ms, "ll")
  expect screen.contains("Distance 8 ") and screen.contains("Lives ♥♥♥♥·")
  _ = game.wait_until_keys_count()
  after = game.press("l")
  expect after.contains("Distance 9 ") and after.contains("Lives ♥♥♥♥·")
}

test "the tide can end a run in a stop, whose keys then leave the results up" {
  var game = Game.new()
  _ = game.press("lsllslsl")
  _ = game.wait(4200ms)
  expect game.stop(900ms, "lpq").contains("The tide caught you") and not game.session.has_quit()
}

test "a key that's typed in a stop or a freeze just after the tide leaves the results up" {
  var game = Game.new((64, 19))
  _ = game.press("lsllslsl")
  results = game.wait(5s)
  _ = game.wait(50ms)
  key = each("q", "\r", "3")
  screen = if each(false, true) { game.freeze(1500ms, key) } else { game.stop(800ms, key) }
  expect screen == results
  expect not game.session.has_quit() and summary(results) == Summary { total: [8, 8, 0] }
  _ = game.wait_until_keys_count()
  _ = game.press("q")
  expect game.session.has_quit()
}

// Which runs count toward the best, and that practice never does.
import ./game { Game }
import ./reading { Summary, summary }
import ./run { Scale }

test "Enter starts again only after a run, and the best run is remembered" {
  var game = Game.new()
  expect game.press("lsl\r").contains("Distance 3")
  expect game.press_waiting_after_q("q\r").contains("Distance 0")
  expect game.press_waiting_after_q("lq").contains("Your best is 3.")
  expect game.press_waiting_after_q("\rlslq").contains("Your best is 3.")
  expect game.press_waiting_after_q("\rlsllq").contains("A new best! The last was 3.")
}

test "a tie isn't a new best, and one more tile is" {
  var game = Game.new((64, 19))
  _ = game.press_waiting_after_q("lsllslslq")
  expect summary(game.press_waiting_after_q("\rlsllslslq")).remark == "Your best is 8."
  expect summary(game.press("\rlsllslsllq")).remark == "A new best! The last was 8."
}

test "Q before a run's first hop shows the results, and keeps the best run" {
  var game = Game.new()
  results = game.press_waiting_after_q("lsllslslq\rq")
  expect not game.session.has_quit() and results.contains("You stopped at scale 0.")
  expect summary(results) == Summary { total: [0, 0, 0], remark: "Your best is 8." }
  expect summary(game.press_waiting_after_q("\rlsllslsllslq"))
    == Summary { total: [11, 11, 0], remark: "A new best! The last was 8." }
}

test "a run that's ended before its first hop doesn't become the best, though a stumble does" {
  (keys, remark) = each(("", ""), ("s", "A new best! The last was 0."))
  var game = Game.new()
  expect summary(game.press_waiting_after_q(keys + "q\rlq")) == Summary { total: [1, 1, 0], remark }
}

test "a run that's left by a digit counts toward the best, and a practice doesn't" {
  var game = Game.launch((64, 19))
  _ = game.press_waiting_after_q("\rlsllslslq")
  results = game.press_waiting_after_q("8lslq")
  expect reading.counts(results, "Total") == [144, 3, 0]
  expect not results.contains("best") and not results.contains("Speed")
  expect results.ends_with("\nEnter run   0-9 practice   Q quit")
  screen = game.press("\r")
  expect screen.contains("Distance 0 ") and screen.contains("[0]") and screen.contains("♥♥♥♥♥")
  expect game.press(" ") == screen
  expect summary(game.press("lsq")) == Summary { total: [2, 2, 0], remark: "Your best is 8." }
}

type Keys = List<u8> where it.size <= 40

test "whatever is done in a practice, the next run and its results are as if it hadn't been" (
  earlier_run: u8,
  scale: Scale,
  keys: Keys,
) {
  var game = Game.launch((64, 19))
  _ = game.press_waiting_after_q(["", "\rq", "\rsq", "\rlsllslslq"][earlier_run % 4])
  var unpracticed = copy game
  _ = game.press("{scale}")
  for key in keys {
    _ = game.press_waiting_after_q(
      ["l", "s", "l", "s", " ", "b", "p\r", "q{key % 10}", "{key % 10}"][key % 9]
    )
    _ = game.wait(250ms)
  }

  _ = game.press_waiting_after_q("q")
  _ = unpracticed.wait(game.app.now - unpracticed.app.now)
  for key in "\r lsllslsl lq".chars { expect game.press("{key}") == unpracticed.press("{key}") }

  expect game.app.run == unpracticed.app.run
}

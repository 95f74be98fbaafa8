// Which key does what, and that the last line of each screen says so truly.
import ./game { Game }
import ./reading
import ./run { Run, Scale }

test "L and S hop, with or without Caps Lock" {
  var game = Game.new()
  expect game.press("lsLLS").contains("Distance 5")
}

test "B, P and Q work with Caps Lock too" {
  var game = Game.at(2)
  expect game.press("B").contains(" 0 [1] 2 ")
  expect game.press("P").contains("Paused")
  expect game.press("Q").contains("You stopped at scale 1.")
}

test "Space and Up shift up, and B and Down shift down" {
  var game = Game.new()
  _ = game.press("lsllslsllslls" + each(" ", "\x1b[A"))
  expect game.app.run.scale == 1
  _ = game.press(each("b", "\x1b[B"))
  expect game.app.run.scale == 0
}

test "Q quits from the instructions before a run's first hop" {
  var game = Game.launch((80, 24))
  expect game.press_waiting_after_q(each("", "\rp", "\rlq\rp")).contains("Q quit")
  _ = game.press("q")
  expect game.session.has_quit()
}

test "a digit does nothing in a run or its pause, or just after the tide" {
  var game = Game.new((64, 19))
  screen = game.press("l5p5\r")
  expect screen.contains("Distance 1 ") and screen.contains("[0]") and screen.contains("Lives")
  results = game.wait(5s)
  _ = game.wait(599ms)
  expect results.contains("The tide caught you") and game.press("5") == results
  _ = game.wait(1ms)
  expect game.press("5").contains("[5]") and game.app.run == Run.new_practice(5)
}

test "other keys do nothing, and nor does a hop with Ctrl or Alt" {
  var game = Game.at(2)
  before = game.screen()
  expect game.press(each("x", "k", "1", "\t", "\x1b[C", "\x1b[D", "\x13", "\x1bl", "\x1bs"))
    == before
}

type Action = right_keys(u8) | key(u8) | wait(u8) | resize(u8, u8)

test "any keys, waits and sizes leave a screen that agrees with the run" (actions: List<Action>) {
  keys = ["l", "s", " ", "b", "p", "\r", "q", "x", "0", "9"]
  var game = Game.new()
  for action in actions {
    match action {
      :right_keys(count) => for _ in 0..Int(count) / 32 { _ = game.press(game.right_key()) }
      :key(choice) => _ = game.press(keys[choice % keys.size])
      :wait(time) => _ = game.wait(20ms * Int(time))
      :resize(columns, rows) => game.session.resize((Int(columns), Int(rows) / 4))
    }

    screen = game.screen()
    if screen.contains("Lives") or screen.contains("In a row") {
      expect screen.contains("Distance {game.app.run.distance.with_commas()} ")
    }

    if game.session.has_quit() { return }
  }
}

// Presses a key that the last line names, and checks it against the words that follow it there.
fn Game.expect_effect_of(edit self, key: reading.NamedKey) {
  var expected = copy @app.run
  screen = @press(key.typed)
  expect @session.has_quit() == (key.action == "quit")
  match key.action {
    "quit" => return
    "end" | "end the run" | "end the practice" => {
      expect screen.contains(match expected.practice {
        some(practice) => "You practiced from scale {practice.first_scale}."
        none => "You stopped at scale {expected.scale}."
      })

      expected.give_up()
    }
    "pause" => expect screen.contains("Replace each long tile")
    "start" | "carry on" =>
      expect screen.contains(if expected.is_practice() { "In a row" } else { "Lives" })
    "run" | "run again" => expected = Run.new()
    "practice" => {
      expect screen.contains("Distance 0 ") and screen.contains("[{key.typed}]")
      expected = Run.new_practice(key.typed.to_int() else panic("that isn't a digit"))
    }
    "long" => expected.hop(:long)
    "short" => expected.hop(:short)
    "up" => expected.shift_up()
    "down" => expected.shift_down()
    else => panic("this test doesn't know what it means to {key.action}")
  }

  expect @app.run == expected
}

type Choice = named_key(u8) | right_key | wait(u8) | freeze | shrink_and_restore
type Choices = List<Choice> where it.size <= 30

test "on every screen, each key that the last line names does what that line says" (
  start: Scale?,
  choices: Choices,
) {
  var game = if start is some(scale) { Game.at(scale) } else { Game.launch((80, 24)) }
  for choice in choices {
    keys = reading.named_keys(game.screen())
    match choice {
      :named_key(index) => {
        var next = copy game
        _ = next.press(keys[index % keys.size].typed)
        if not next.session.has_quit() { game = next }
      }
      :right_key => _ = game.hop()
      :wait(time) => _ = game.wait(50ms * Int(time))
      :freeze => {
        _ = game.freeze(2s)
        _ = game.wait(600ms)  // Until then, keys go by the screen that was frozen.
      }
      :shrink_and_restore => {
        game.session.resize((50, 24))
        _ = game.screen()
        _ = game.wait(50ms)
        game.session.resize((80, 24))
      }
    }

    // Another test says exactly how long the results ignore keys.
    if game.app.run.status is :over(_) { _ = game.wait(600ms) }
    for key in reading.named_keys(game.screen()) {
      var trial = copy game
      trial.expect_effect_of(key)
    }

    screen = game.screen()
    expect screen.contains("0-9 practice") == screen.contains("Q quit")
    if screen.contains("Q quit") { continue }
    if screen.contains("In a row") and reading.working(screen) is none {
      // Digits shift here, so coming back to the same scale only takes back a shift that's waiting.
      var expected = copy game.app.run, trial = copy game
      if expected.waiting_scale is not none { expected.shift_down() }
      _ = trial.press("0123456789{expected.scale}")
      expect trial.app.run == expected
    } else {
      expect game.press("0123456789") == screen
    }
  }
}

// In a freeze, the game doesn't run for more than a second. These tests are on what that does to
// it, and on the keys that count as typed meanwhile. Anything shorter is in stops.tests.
import ./game { Game }
import ./reading { Summary, summary }
import ./run { Scale }
import ./situations { Delay, State, game_in_state, sit_through, time_too_small }

// What a freeze does to the game.

test "a freeze pauses the run, and standing still doesn't" {
  var game = Game.new()
  _ = game.press("lsllslsl")
  expect game.freeze(6s).contains("Paused")
  _ = game.wait_until_keys_count()
  screen = game.press("\r")
  expect screen.contains("Distance 8") and screen.contains("Lives ♥♥♥♥♥")
  expect game.wait(4950ms).contains("Distance 8")
  expect game.wait(50ms).contains("The tide caught you at scale 0.")
}

test "the results stay on the screen through a freeze" {
  var game = Game.new()
  results = game.press_waiting_after_q("lsllslslq")
  expect game.freeze(6s) == results and summary(results) == Summary { total: [8, 8, 0] }
}

test "after a freeze, the game is as if P had been pressed when it began" (
  scale: Scale,
  is_practice: Bool,
  state: State,
  wait: u8,
  extra_micros: u32,
  typed: List<u8>,
) {
  keys = typed.map(choice => ["l", "s", " ", "b", "x"][choice % 5]).join("")
  var game = game_in_state(scale, is_practice, state, wait), paused = copy game
  run = copy game.app.run
  if not paused.app.is_paused { _ = paused.press("p") }
  expect game.freeze(1s + 1us * (1 + Int(extra_micros)), keys) == paused.screen()
  expect game.wait(6s) == paused.screen() and game.app.run == run
}

// Keys typed in a freeze that began during a run or a practice.

test "hops that are typed in a freeze do nothing, and a shift goes on waiting" {
  var game = Game.new()
  _ = game.press("lsllslsll ")
  expect game.freeze(2s, "lls").contains("Paused")
  _ = game.wait_until_keys_count()
  screen = game.press("\r")
  expect screen.contains("Distance 9") and screen.contains("Lives ♥♥♥♥♥")
  expect screen.contains("Shifting up after your next hop.")
  shifted = game.press("s")
  expect shifted.contains("Distance 10") and shifted.contains(" 0 [1] · ")
}

test "a Q that's typed in a freeze ends the run, and no key behind it throws the results away" {
  var game = Game.new()
  _ = game.press("lsllslsl" + each("", "p"))
  results = game.freeze(2s, each("q", "qq", "q\r"), are_keys_late: each(false, true))
  expect not game.session.has_quit() and summary(results) == Summary { total: [8, 8, 0] }
  _ = game.wait_until_keys_count()
  _ = game.press("q")
  expect game.session.has_quit()
}

test "an Enter that's typed in a freeze carries on, and the hops behind it still do nothing" {
  var game = Game.new()
  _ = game.press("lsllslsl")
  screen = game.freeze(2s, "\rll")
  expect screen.contains("Distance 8") and screen.contains("Lives ♥♥♥♥♥")
  _ = game.wait_until_keys_count()
  expect game.press("l").contains("Distance 9")
}

test "whatever is typed in a freeze during a run, it costs nothing and leaves the run on the screen" (
  scale: Scale,
  is_practice: Bool,
  state: State,
  wait: u8,
  typed: List<u8>,
  are_keys_late: Bool,
) {
  keys = typed.map(choice => ["l", "s", " ", "b", "p", "\r", "q", "x", "7"][choice % 9]).join("")
  var game = game_in_state(scale, is_practice, state, wait)
  if not game.screen().contains("Q end") { return }
  var expected = copy game.app.run, is_paused = true
  best = game.app.earlier_best

  // Enter, P and Q act as they do in a pause.
  for key in keys.chars {
    if key == 'q' { expected.give_up() }
    if key == 'p' { is_paused = not is_paused }
    if key == '\r' { is_paused = false }
  }

  screen = game.freeze(2s, keys, are_keys_late)
  expect not game.session.has_quit() and game.app.run == expected and game.app.earlier_best == best
  expect screen.contains(
    if keys.has('q') {
      if expected.is_practice() { "You practiced" } else { "You stopped" }
    } else if is_paused {
      "Replace each long"
    } else {
      if expected.is_practice() { "In a row" } else { "Lives" }
    }
  )
}

// Keys typed in a freeze that began on the instructions or the results.

test "keys typed in a freeze that began on the instructions can't cost a life" {
  var game = Game.launch((64, 19))
  screen = game.freeze(each(1500ms, 2s), "\rs")
  expect screen.contains("Distance 0 ") and screen.contains("Lives ♥♥♥♥♥")
  _ = game.wait_until_keys_count()
  expect game.press("l").contains("Distance 1 ")
}

test "keys typed in a freeze that began on the instructions can start a practice and shift, or quit" {
  var game = Game.launch((64, 19)), quitter = Game.launch((64, 19))
  screen = game.freeze(1500ms, "34")
  expect screen.contains("Practice") and screen.contains("[4]")
  _ = game.wait_until_keys_count()
  expect game.press("q").contains("You practiced from scale 3.")
  _ = quitter.freeze(1500ms, "q")
  expect quitter.session.has_quit()
}

test "a digit that's typed in a freeze starts a practice only if the frozen instructions offered one" {
  (keys, scale) = each(("", 7), ("3p", 7), ("3q", 0), ("3", 3), ("3lp", 3), ("\r", 0))
  var game = Game.launch((64, 19))
  _ = game.press_waiting_after_q(keys)
  _ = game.freeze(2s, each("7", "7p5"))
  _ = game.wait_until_keys_count()
  expect game.press("\r").contains("[{scale}]")
}

test "a run or a practice that's begun and ended in a freeze keeps its results" {
  var game = Game.launch((64, 19))
  _ = game.press_waiting_after_q(each("", "\rlq\rp", "5sq\rp"))
  (keys, ending) =
    each(("5sq", "You practiced from scale 5."), ("\rlsq", "You stopped at scale 0."))
  results = game.freeze(2s, keys + each("7", "q", "\r"), are_keys_late: each(false, true))
  expect not game.session.has_quit() and results.contains(ending)
  expect reading.counts(results, "Total") == [0, 0, 0]
  _ = game.wait_until_keys_count()
  expect game.press("7").contains("[7]")
}

test "a Q that's typed in a freeze before the first hop quits only from the instructions" {
  (keys, quits) = each(("", false), ("p", true), ("q", false))
  var game = Game.new()
  _ = game.press_waiting_after_q("lsllslslq\r" + keys)
  screen = game.freeze(2s, "q")
  expect game.session.has_quit() == quits
  if not quits {
    expect summary(screen) == Summary { total: [0, 0, 0], remark: "Your best is 8." }
  }
}

test "keys typed in a freeze that began on the results leave them up, however long they'd been there" {
  var game = Game.new((64, 19))
  results = game.press_waiting_after_q("lsllslslq")
  _ = game.wait(each(0s, 1300ms))
  expect game.freeze(each(1500ms, 2s), each("q", "\r", "3")) == results
  expect not game.session.has_quit() and summary(results) == Summary { total: [8, 8, 0] }
  _ = game.wait_until_keys_count()
  _ = game.press("q")
  expect game.session.has_quit()
}

test "whatever screen a freeze began on, no three keys in it cost lead, a life or results" {
  var game = Game.launch((64, 19))
  _ = game.press_waiting_after_q(
    each("", "\r", "\rl", "\rs", "\rlp", "\rlq", "\rlq\rp", "5", "5p", "5s", "5sq")
  )
  game.session.advance(2s)
  for _ in 0..3 {
    before = copy game.app.run
    _ = game.press(each("l", "s", "\r", "p", "7", "q"))
    if game.session.has_quit() {
      expect before.status is :ready
      return
    }

    _ = game.wait(199ms)
    if before.status is :over(_) { expect game.app.run == before }
    expect game.app.run.lead >= before.lead and game.app.run.lives >= before.lives
  }
}

// Keys that arrive in the 0.6 seconds after a freeze, and so count as typed in it.

test "a hop that comes just after a freeze counts as typed in it, even after an Enter" {
  var game = Game.new((64, 19))
  _ = game.press("lsllslsl")
  _ = game.freeze(1500ms, "\r")
  _ = game.wait(100ms)
  screen = game.press("s")
  expect screen.contains("Distance 8 ") and screen.contains("Lives ♥♥♥♥♥")
  _ = game.wait_until_keys_count()
  expect game.press("l").contains("Distance 9 ")
}

test "after an Enter in a freeze, the tide waits for 0.6 seconds, and through any stop in them" {
  (has_stop, time_to_tide) = each((false, 5600ms), (true, 6400ms))
  var game = Game.new((64, 19))
  _ = game.press("lsllslsl")
  _ = game.freeze(1500ms, "\r")
  end_of_freeze = game.app.now
  _ = game.wait(200ms)
  if has_stop { _ = game.stop(800ms) }
  expect game.wait(end_of_freeze + time_to_tide - 50ms - game.app.now).contains("Distance 8 ")
  expect game.wait(100ms).contains("The tide caught you at scale 0.")
}

test "a freeze before the first hop comes back on the instructions, where Q quits only later" {
  var game = Game.new((64, 19))
  expect game.freeze(1500ms).ends_with("Q quit")
  var patient = copy game
  _ = game.wait(100ms)
  results = game.press("q")
  expect not game.session.has_quit() and results.contains("You stopped at scale 0.")
  expect summary(results) == Summary { total: [0, 0, 0] }
  _ = patient.wait_until_keys_count()
  _ = patient.press("q")
  expect patient.session.has_quit()
}

test "keys typed in a freeze that began just as another was pressed cost nothing" {
  (keys, text) = each(("qq", "Total          9"), ("\rl", "Lives ♥♥♥♥♥"))
  var game = Game.new((64, 19))
  _ = game.press("lsllslsl" + "l")

  // The game is stopped partway through that key, so its timers go off before it reads any more.
  _ = game.freeze(1500ms)
  expect game.press(keys).contains(text) and not game.session.has_quit()
}

// Types these keys in a freeze. The terminal hands over only 4,095 at a time.
fn Game.flood(edit self, keys: Str) -> Text {
  _ = @freeze(1500ms, keys[..4095])
  @press(keys[4095..])
}

test "the last of very many keys in a freeze cost nothing either" {
  var ended = Game.new((64, 19)), practice = Game.practicing(3)
  _ = ended.press("lsllslsl")
  var resumed = copy ended
  results = ended.flood("q{"l".repeat(4200)}q")
  expect not ended.session.has_quit() and summary(results) == Summary { total: [8, 8, 0] }
  screen = resumed.flood("\r{"s".repeat(5000)}")
  expect screen.contains("Distance 8 ") and screen.contains("Lives ♥♥♥♥♥")
  expect practice.flood("5".repeat(5000)).contains("Enter start")
  _ = practice.wait_until_keys_count()
  expect practice.press("\r").contains("[3]")
}

test "keys that come within 0.6 seconds of a freeze cost nothing, and the tide waits just that long" (
  scale: Scale,
  is_practice: Bool,
  state: State,
  wait: u8,
  presses: List<(u8, Delay)>,
) {
  var game = game_in_state(scale, is_practice, state, wait % 80), time_left = 600ms
  if game.app.run.status is :over(_) { return }
  (before, best) = (copy game.app.run, game.app.earlier_best)
  game.session.advance(2s)
  for (choice, delay) in presses {
    _ = game.press(["l", "s", " ", "b", "p", "\r", "\r", "7", "q"][choice % 9])

    // These 0.6 seconds run on in a terminal that's too small, where no key is taken anyway.
    hidden = if delay is :too_small(length) { time_too_small(length) } else { 0s }
    if hidden < time_left {
      time_left -= hidden + sit_through(edit game, delay, time_left)
    }
  }

  _ = game.press("x")
  _ = game.wait(time_left - 1ms)
  _ = game.press("\rls b7")
  run = copy game.app.run
  expect not game.session.has_quit() and game.app.earlier_best == best
  expect (run.position, run.lead, run.lives) == (before.position, before.lead, before.lives)
  expect (run.scale, run.waiting_scale) == (before.scale, before.waiting_scale)
  if run.status is not :hopping { return }

  _ = game.wait(1ms)
  var standing = copy game
  _ = standing.wait(100ms)
  expect standing.app.run.lead == before.lead - if is_practice { 0s } else { 100ms }
  _ = game.press(run.next_group().tile.letter)
  expect game.app.run.distance > before.distance
}

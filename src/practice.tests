// These tests play a practice by its keys, and read the screen.
import ./game { Game, time_until_keys_count }
import ./model
import ./reading

fn has_header(screen: Str, distance: Int, streak: Int) -> Bool {
  lines = screen.lines()
  lines[0].ends_with(" Practice")
    and lines[1].starts_with("Distance {distance.with_commas()} ")
    and lines[1].ends_with(" In a row {streak}")
}

test "a stumble ends the streak, counts once, and shows the working until the right key" {
  var game = Game.practicing(7)
  expect has_header(game.press("sl"), 55, 2)
  dazed = game.press("l")
  stumbled = game.wait_until_keys_count()
  for screen in [dazed, stumbled] {
    expect has_header(screen, 55, 0)
    expect reading.working(screen) == "[L] → [L]S → [L]SL → L[S]LLS"
  }

  expect game.press("l") == stumbled and game.wait_until_keys_count() == stumbled
  expect has_header(game.press("s"), 76, 1) and reading.working(game.screen()) is none
  results = game.press("lq")
  expect results.lines()[1] == "You practiced from scale 7."
  expect results.contains("Most in a row: 2")
  expect reading.counts(results, "7") == [110, 4, 1]
  expect reading.counts(results, "Total") == [110, 4, 1]
}

test "a shift waits for a shared boundary, and doesn't break the streak" {
  var game = Game.practicing(5)
  waiting = game.press(" ")
  expect waiting.contains("[5]") and waiting.contains("Shifting up after your next hop.")
  shifted = game.press("s")
  expect has_header(shifted, 8, 1) and shifted.contains("[6]")
  expect has_header(game.press("l"), 29, 2)
  back = game.press("b")
  expect has_header(back, 29, 2) and back.contains("[5]")
  results = game.press("q")
  expect results.lines()[1] == "You practiced from scale 5."
  expect reading.counts(results, "5") == [8, 1, 0] and reading.counts(results, "6") == [21, 1, 0]
  expect reading.counts(results, "Total") == [29, 2, 0]
}

test "six stumbles and standing still don't end a practice" {
  var game = Game.practicing(9)
  first = game.screen()
  expect first.contains("This is the top scale.") and game.press(" ") == first
  var workings = List<Text?>()
  for keys in ["ls", "sl", "ls", "sl", "sl", "ls"] {
    _ = game.press(keys[..1])
    workings.push(reading.working(game.wait_until_keys_count()))
    _ = game.press(keys[1..])
  }

  expect workings[0] == "[S] → [L] → [L]S → L[S]L → LS[L]LS → LSLL[S]LSL"
  expect workings[5] == "[L] → [L]S → [L]SL → [L]SLLS → [L]SLLSLSL → L[S]LLSLSLLSLLS"
  expect has_header(game.wait(10s), 432, 1)
  results = game.press("q")
  expect reading.counts(results, "Total") == [432, 6, 6] and results.contains("Most in a row: 1")
}

test "every scale is open, and the advice says what Space will do" {
  var game = Game.practicing(0), screen = game.screen()
  for scale in 0..=9 {
    marks = List.filled_by(10, other => if other == scale { "[{other}]" } else { " {other} " })
    expect screen.contains("Scales {marks.join("")}")
    expect screen.lines()[14]
      == if scale < 9 { "Space shifts up to scale {scale + 1}." } else { "This is the top scale." }
    screen = game.press(" ")
  }
}

test "the speed runs from the first hop to the last, and leaves out whatever paused the game" {
  var game = Game.practicing(0)
  _ = game.wait(3s)
  _ = game.press("l")
  _ = game.wait(2s)
  _ = game.press("s")
  match each("P", "Ctrl-Z", "freeze", "small terminal") {
    "P" => _ = game.press("p")
    "Ctrl-Z" => _ = game.press("\x1a")
    "freeze" => _ = game.freeze(10s)
    else => {
      game.session.resize((50, 19))
      _ = game.screen()  // A Session takes in the new size only when it renders.
    }
  }

  _ = game.wait(10s)
  game.session.resize((64, 19))
  _ = game.screen()
  _ = game.press("\r")
  _ = game.wait(2s)
  _ = game.press("l")
  _ = game.wait(3s)
  expect game.press("q").contains("Speed: 0.5 taps a second")
}

test "the speed is left out under a second, and a stop of up to a second counts toward it" {
  (time, line) =
    each((999ms, "Most in a row: 4"), (1s, "Most in a row: 4   Speed: 3.0 taps a second"))

  var game = Game.practicing(0)
  _ = game.press("lsl")
  _ = game.stop(time - 1ms)  // This returns a millisecond after the stop.
  _ = game.press("l")
  _ = game.wait(2s)
  expect game.press("q").lines()[16] == line
}

fn is_at(screen: Str, scale: Int, distance: Int, streak: Int) -> Bool {
  has_header(screen, distance, streak) and screen.contains("[{scale}]")
}

test "a digit shifts up or down, and it's still the same practice" {
  var game = Game.practicing(0)
  expect is_at(game.press("7"), 7, 0, 0)
  expect is_at(game.press("ls2"), 2, 55, 2)
  results = game.press("lq")
  expect results.lines()[1] == "You practiced from scale 0."
  expect results.contains("Most in a row: 3")
  expect reading.counts(results, "7") == [55, 2, 0] and reading.counts(results, "2") == [3, 1, 0]
  expect reading.counts(results, "Total") == [58, 3, 0]
}

test "a digit before the first hop changes the fog, and doesn't start another practice" {
  var game = Game.practicing(9)
  low = game.press("0")
  expect is_at(low, 0, 0, 0) and reading.letters_ahead(low) == "LSLLSL"
  high = game.press("9")
  expect is_at(high, 9, 0, 0) and reading.letters_ahead(high) == ""
  expect is_at(game.press("s"), 9, 55, 1)
  results = game.press("q")
  expect results.lines()[1] == "You practiced from scale 9."
  expect reading.counts(results, "Total") == [55, 1, 0]
}

test "a digit shifts up at once from a boundary that both scales share" {
  var game = Game.practicing(0)
  expect is_at(game.press("lsllslsl4s"), 4, 13, 9)
  expect is_at(game.press("5s"), 5, 21, 10)
  results = game.press("q")
  expect reading.counts(results, "0") == [8, 8, 0]
  expect reading.counts(results, "4") == [5, 1, 0] and reading.counts(results, "5") == [8, 1, 0]
}

test "a digit is ignored from a stumble until the right key, and then changes the working" {
  var game = Game.practicing(7)
  dazed = game.press("sll")
  expect game.press("3") == dazed
  stumbled = game.wait_until_keys_count()
  expect game.press("3") == stumbled
  expect reading.working(stumbled) == "[L] → [L]S → [L]SL → L[S]LLS"
  expect is_at(game.press("s"), 7, 76, 1)
  expect is_at(game.press("3"), 3, 76, 1)
  _ = game.press("s")
  expect reading.working(game.wait_until_keys_count()) == "[L] → [L]S"
  results = game.press("q")
  expect reading.counts(results, "7") == [76, 3, 1] and reading.counts(results, "3") == [0, 0, 1]
}

test "the digit of the player's own scale does nothing, and nor does one in a pause or a freeze" {
  var game = Game.practicing(5)
  _ = game.press("s")
  before = game.wait(130ms)
  expect is_at(before, 5, 8, 1) and game.press("5") == before
  expect game.press("p2\r") == before
  expect game.freeze(2s, "2", are_keys_late: each(false, true)).contains("Paused")
  expect game.press("\r") == before
}

test "a digit does nothing in a run, and starts a practice wherever the last line says so" {
  var game = Game.launch((64, 19))
  screen = game.press("\rlsllslsl1")
  expect screen.contains("Distance 8 ") and screen.contains("[0]") and screen.contains("Lives")
  results = game.press_waiting_after_q("q3p5sq")
  expect results.lines()[1] == "You practiced from scale 5."
  expect reading.counts(results, "Total") == [8, 1, 0]
}

test "a practice that's paused before its first hop can be gone back to, or swapped for another" {
  var game = Game.launch((64, 19))
  expect game.press("3p").ends_with("Q quit")
  expect game.press("\r").contains("[3]") and game.app.run.is_practice()
  screen = game.press("p5s")
  expect screen.contains("Distance 8 ") and screen.contains("[5]")
  results = game.freeze(2s, "q7", are_keys_late: each(false, true))
  expect results.contains("You practiced from scale 5.")
  expect reading.counts(results, "Total") == [8, 1, 0]
}

test "inside a group of its scale, a digit waits for the end of that group, and says so" {
  var game = Game.practicing(0), screen = game.press("l4")
  for hops, key in "sllslsl".char_list() {
    expect is_at(screen, 0, 1 + hops, 1 + hops)
    expect screen.lines()[14] == "Shifting up to scale 4, where its next group begins."
    screen = game.press("{key}")
  }

  expect is_at(screen, 4, 8, 8) and not screen.contains("Shifting")
  expect game.press("5").lines()[14] == "Shifting up after your next hop."
  expect not game.press("4").contains("Shifting") and is_at(game.press("s"), 4, 13, 9)
}

test "the advice names scale 9 through all 88 hops of the longest wait" {
  var game = Game.practicing(0), screen = game.press("l9")
  for key in model.path_letters()[1..88].chars {
    screen = game.press("{key}")
    expect screen.contains("Shifting up to scale 9,")
  }

  expect is_at(screen, 0, 88, 88) and is_at(game.press("s"), 9, 89, 89)
  expect reading.counts(game.press("q"), "Total") == [89, 89, 0]
}

test "a shift of one scale is announced for the next hop, however much of the top row's group is left" {
  var game = Game.practicing(7), other = Game.practicing(6)
  expect game.press("sl ").lines()[14] == "Shifting up after your next hop."
  expect is_at(game.press("s"), 8, 76, 3) and is_at(game.press("s"), 8, 110, 4)
  expect other.press(" ").lines()[14] == "Shifting up after your next hop."
  expect is_at(other.press("s"), 7, 13, 1)
}

test "a digit's shift of one scale is announced as Space's is, and a longer one by its scale" {
  var game = Game.practicing(0)
  expect game.press("l1").lines()[14] == "Shifting up after your next hop."
  expect game.press("9").lines()[14] == "Shifting up to scale 9, where its next group begins."
}

test "a shift by a digit goes on waiting through a stumble, a pause or a freeze" {
  var game = Game.practicing(0)
  _ = game.press("lsl3")
  match each("stumble", "pause", "freeze") {
    "stumble" => {
      expect reading.working(game.stumble()) == "[L] → [L]S"
      _ = game.press("0")
    }
    "pause" => _ = game.press("p0\r")
    else => {
      _ = game.freeze(2s, "0\r0")
      _ = game.wait_until_keys_count()
    }
  }

  expect game.press("l").contains("Shifting up to scale 3,") and game.press("s").contains("[3]")
}

test "a digit shifts just as Space does in a freeze that began on the instructions" {
  var by_digit = Game.launch((64, 19)), by_space = Game.launch((64, 19))
  screen = by_digit.freeze(2s, "34")
  expect is_at(screen, 4, 0, 0) and screen == by_space.freeze(2s, "3 ")
}

// What a practice should come to, by the rules in README.md and NOTES.md. Its answers don't come
// from the game's code.
type Model {
  position: Int,
  scale: Int,
  wanted_scale: Int? = none,
  has_stumbled: Bool = false,
  streak: Int = 0,
  longest_streak: Int = 0,
  // This stands still in a pause or a freeze.
  clock: Duration = 0s,
  hop_times: List<Duration> = [],
  tiles: List<Int> = List.filled(10, 0),
  hops: List<Int> = List.filled(10, 0),
  stumbles: List<Int> = List.filled(10, 0),
}

fn Model.right_key(self) -> Text { model.letters_from(@scale, @position, 1) }

fn Model.hop(edit self) {
  size = model.replace_letters(@right_key(), @scale).size
  @position += size
  @tiles[@scale] += size
  @hops[@scale] += 1
  @hop_times.push(@clock)
  @streak += 1
  @longest_streak = max(@longest_streak, @streak)
  @has_stumbled = false
  @shift_if_shared()
}

fn Model.shift_if_shared(edit self) {
  if @wanted_scale is some(wanted) and model.is_boundary(wanted, @position) {
    (@scale, @wanted_scale) = (wanted, none)
  }
}

fn Model.speed(self) -> Text {
  time = (@hop_times.last() else 0s) - (@hop_times.first() else 0s)
  if time < 1s { return "" }
  "   Speed: {(F64(@hop_times.size - 1) / time.float_seconds()).to_fixed(1)} taps a second"
}

type Step =
  | right_keys(u8)
  | wrong_key
  | up
  | down
  | digit(Scale)
  | wait(u8)
  | pause(u8)
  | freeze(u8)

type Steps = List<Step> where it.size <= 30

fn Model.follow(edit self, step: Step, edit game: Game) {
  match step {
    :right_keys(count) => for _ in 0..Int(count) % 4 {
      _ = game.press(@right_key())
      @hop()
    }
    :wrong_key => {
      _ = game.press(model.wrong_key(@right_key()))
      _ = game.wait_until_keys_count()
      @clock += time_until_keys_count
      if not @has_stumbled { @stumbles[@scale] += 1 }
      (@has_stumbled, @streak) = (true, 0)
    }
    :up => {
      _ = game.press(" ")
      if not @has_stumbled and @scale < 9 and @wanted_scale is none { @wanted_scale = @scale + 1 }
      @shift_if_shared()
    }
    :down => {
      _ = game.press("b")
      if @has_stumbled { return }
      if @wanted_scale is none { @scale = max(@scale - 1, 0) }
      @wanted_scale = none
    }
    :digit(scale) => {
      _ = game.press("{scale}")
      if not @has_stumbled { @wanted_scale = scale }
      @shift_if_shared()
    }
    :wait(time) => {
      _ = game.wait(30ms * Int(time))
      @clock += 30ms * Int(time)
    }
    :pause(time) => {
      screen = game.press("pls b")
      expect reading.working(screen) is none and not reading.has_tide_pace_or_lives(screen)
      _ = game.wait(10ms * Int(time))
      _ = game.press("\r")
    }
    :freeze(time) => {
      screen = game.freeze(1001ms + 1s * Int(time), "ls b7")
      expect screen.contains("Replace each long") and not reading.has_tide_pace_or_lives(screen)
      _ = game.wait_until_keys_count()
      _ = game.press("\r")
    }
  }
}

test "any practice agrees with the model, and shows no tide, pace or lives" (
  scale: Scale,
  steps: Steps,
) {
  var game = Game.practicing(scale)
  var expected = Model { position: model.practice_start(scale), scale }
  for step in steps {
    expected.follow(step, edit game)
    screen = game.screen()
    expect has_header(screen, expected.tiles.sum(), expected.streak)
    expect screen.contains("[{expected.scale}]") and not reading.has_tide_pace_or_lives(screen)
    expect reading.next_key(screen) == expected.right_key()
    expect screen.contains("Shifting up")
      == (expected.wanted_scale is not none and not expected.has_stumbled)
    height = model.guide_heights[expected.scale]
    expect screen.lines()[3].starts_with("scale {expected.scale + height} ")
    expect reading.working(screen)
      == if expected.has_stumbled {
        some(model.working(expected.scale, height, expected.position))
      } else {
        none
      }
  }

  results = game.press("q")
  expect results.lines()[1] == "You practiced from scale {scale}."
  for row in 0..=9 {
    expect reading.counts(results, "{row}")
      == [expected.tiles[row], expected.hops[row], expected.stumbles[row]]
  }

  expect reading.counts(results, "Total")
    == [expected.tiles.sum(), expected.hops.sum(), expected.stumbles.sum()]
  expect results.lines()[16] == "Most in a row: {expected.longest_streak}{expected.speed()}"
}

import ./game { Game }
import ./model
import ./reading { Summary, summary }

fn words_by_line(screen: Str) -> List<Text> {
  screen.lines().map(line => line.words().list().join(" ")).filter(line => not line.is_empty())
}

test "the results show the tiles, hops and stumbles at each scale" {
  var game = Game.new()
  _ = game.press("lsllslsl " + "lsl")
  expect words_by_line(game.wait(5s))[1..] == [
    "The tide caught you at scale 1.",
    "Scale Tiles Hops Stumbles",
    "0 8 8 0 {"▆".repeat(41)}",
    "1 5 3 0 {"▆".repeat(26)}",
    "2 0 0 0",
    "3 0 0 0",
    "4 0 0 0",
    "5 0 0 0",
    "6 0 0 0",
    "7 0 0 0",
    "8 0 0 0",
    "9 0 0 0",
    "Total 13 11 0",
    "Enter run again 0-9 practice Q quit",
  ]
}

test "Q before the very first hop shows empty results, and another Q quits" {
  var game = Game.new()
  results = game.press_waiting_after_q("q")
  expect not game.session.has_quit() and summary(results) == Summary { total: [0, 0, 0] }
  expect words_by_line(results)[3..13] == List.filled_by(10, scale => "{scale} 0 0 0")
  _ = game.press("q")
  expect game.session.has_quit()
}

test "the first game in README.md leads to the results that it shows, at a key a second" {
  var game = Game.launch((64, 19))
  for key in "\rlsllslsl lsl".chars {
    _ = game.press("{key}")
    _ = game.wait(1s)
  }

  expect game.press("q").lines() == [
    "THE PATH THAT NEVER REPEATS",
    "You stopped at scale 1.",
    "",
    "Scale      Tiles     Hops  Stumbles",
    "    0          8        8         0  ▆▆▆▆▆▆▆▆▆▆▆▆▆▆▆▆▆▆▆▆▆▆▆▆▆▆▆",
    "    1          5        3         0  ▆▆▆▆▆▆▆▆▆▆▆▆▆▆▆▆▆",
    "    2          0        0         0",
    "    3          0        0         0",
    "    4          0        0         0",
    "    5          0        0         0",
    "    6          0        0         0",
    "    7          0        0         0",
    "    8          0        0         0",
    "    9          0        0         0",
    "",
    "Total         13       11         0",
    "",
    "",
    "Enter run again   0-9 practice   Q quit",
  ]
  _ = game.wait_until_keys_count()
  _ = game.press("q")
  expect game.session.has_quit()
}

test "after a run up through every scale and back, each row has the tiles and hops at that scale" {
  (columns, longest_bar) = each((64, 27), (80, 41))
  var game = Game.new((columns, 19)), hopped = List.filled(10, 0), screen = game.screen()
  var hops = List.filled(10, 0)

  // The scale and the key are read from the screen, and the size of each hop comes from the model.
  for turn in 0..300 {
    if turn >= 250 and turn % 5 == 0 {
      screen = game.press("b")
    } else if turn < 250 and screen.contains("Space shifts up") {
      screen = game.press(" ")
    }

    scale = reading.scale(screen)
    key = reading.next_key(screen)
    hopped[scale] += model.replace_letters(key, scale).size
    hops[scale] += 1
    screen = game.press(key)
  }

  lines = game.press("q").lines().map(line => "{line}")
  most = hopped.max() else panic("there are no scales")
  for scale, tiles in hopped {
    expect tiles > 0 and reading.counts(lines[4 + scale], "{scale}") == [tiles, hops[scale], 0]
    expect lines[4 + scale].count("▆") == (longest_bar * tiles).ceil_div(most)
  }

  expect reading.counts(lines[15], "Total") == [hopped.sum(), 300, 0]
}

test "the last stumble says which key was right" {
  var game = Game.new()
  for keys in ["s", "ll", "ss", "ls", "ll"] {
    _ = game.press(keys)
    _ = game.wait(1s)
  }

  expect game.screen().contains("That tile was short, and that was your last life.")
}

test "the last stumble says which tile it was, whichever that is" {
  (keys, name) = each(("ss", "long"), ("sll", "short"))
  var game = Game.new()
  for stumble in ["sl", "ls", "sl", "sl"] {
    _ = game.press(stumble[..1])
    _ = game.wait(1s)
    _ = game.press(stumble[1..])
  }

  // The path goes on S L S, so the last of these keys is wrong.
  results = game.press(keys)
  expect results.contains("That tile was {name}, and that was your last life.")
  expect reading.counts(results, "Total")[2] == 5
}

test "a stumble counts once, at the scale where the player stood" {
  var game = Game.new((64, 19))
  expect reading.working(game.press("lsllslsl s")) is none
  expect reading.working(game.wait_until_keys_count()) is none
  results = game.press("slsq")
  expect reading.counts(results, "0") == [8, 8, 0] and reading.counts(results, "1") == [3, 2, 1]
  expect reading.counts(results, "Total") == [11, 10, 1]
}

test "a stumble and a hop that come while a shift is waiting count at the lower scale" {
  var game = Game.new((64, 19))
  _ = game.press("lsllslsll l")
  _ = game.wait_until_keys_count()
  results = game.press("sq")
  expect results.contains("You stopped at scale 1.")
  expect reading.counts(results, "0") == [10, 10, 1] and reading.counts(results, "1") == [0, 0, 0]
}

import ./player { run_at }

// Draws the scene at the least width that leaves the player in their usual place.
fn picture(run: Run, last_hop: Hop? = none, now: Duration = 0s) -> List<Text> {
  draw(74, run, last_hop, now).text().lines().map(line => "{line}")
}

test "the rows line up, and the path ends in fog" {
  expect picture(run_at(2, 4)) == [
    "scale 3  ── L ─╮╭── S ─╮╭──── L ────╮╭──── L ────╮",
    "",
    "                             o",
    "         ~≈                 /Λ\\",
    "         ≈≈~───╮╭──────╮╭──────╮╭───╮╭──────╮╭───╮░░░░░░░░░░░░░░░░░░░░░░░░",
    "scale 2  ≈~│ S ││  L   ││  L   ││ S ││  L   ││ S │░░░░░░░░░░░░░░░░░░░░░░░░",
    "         ~≈≈───╯╰──────╯╰──────╯╰───╯╰──────╯╰───╯░░░░░░░░░░░░░░░░░░░░░░░░",
    "scale 1  ≈≈╰─L─╯╰─L─╯╰S╯╰─L─╯╰S╯╰─L─╯╰─L─╯╰S╯╰─L─╯",
    "scale 0  ≈~≈━╸━╸━━╸━╸━━╸━━╸━╸━━╸━━╸━╸━━╸━╸━━╸━━╸━╸",
  ]
}

test "a run begins on the shore" {
  expect picture(Run.new())[5]
    == "scale 0  ≈~▓▓▓▓▓▓▓▓▓▓▓▓▓▓▓▓▓▓▓▓▓│  L   ││ S ││  L   ││  L   ││ S ││  L   │"
}

test "a guide that's wider than the screen still shows its letter" {
  lines = picture(run_at(9, 7))
  expect lines[0] == "scale 14 ─╮╭───────────────────────────── L ──────────────────────────────"
  expect lines[5] == "scale 9  ≈~│  L   ││ S ││  L   │░ ? ░░░░░░░░░░░░░░░░░░░░░░░░░░░░░░░░░░░░░░"
}

test "the path slides under a player who's in the air, and then comes to rest" {
  run = run_at(0, 1)
  hop = Hop { tile: :long, at: 1s }
  expect picture(run, hop, 1s)[1].contains("\\o/")
  expect picture(run, hop, 1s)[5].contains("▓│  L   ││ S ││  L   ││  L")
  expect picture(run, hop, 1130ms) == picture(run, none, 1130ms)
}

test "the tide closes in as the lead runs out" {
  var run = run_at(0, 1)
  run.advance_tide(4900ms)
  expect picture(run)[3] == "         ~≈≈~≈≈~≈≈~≈≈~≈≈~≈≈~/Λ\\"
}

test "in the narrowest terminal the player stands further left, and the tide still closes in" {
  var run = run_at(0, 7)
  expect draw(64, run, none, 0s).text().lines()[3..6] == [
    "         ~≈       /Λ\\",
    "         ≈≈~────╮╭───╮╭──────╮╭──────╮╭───╮╭──────╮╭──────╮╭───╮",
    "scale 0  ≈~ L   ││ S ││  L   ││  L   ││ S ││  L   ││  L   ││ S │",
  ]
  run.advance_tide(4900ms)
  expect draw(64, run, none, 0s).text().lines()[3] == "         ~≈≈~≈≈~≈≈/Λ\\"
}

test "the tide's gap shrinks with every second, and is the same at every scale" {
  columns = each(64, 78)
  var low = run_at(0, 1), high = run_at(each(1, 9), 1), earlier_waves = 0
  for _ in 0..5 {
    line = "{draw(columns, low, none, 0s).text().lines()[3]}"
    waves = line.count("~") + line.count("≈")
    expect waves > earlier_waves and draw(columns, high, none, 0s).text().lines()[3] == line
    earlier_waves = waves
    low.advance_tide(1s)
    high.advance_tide(1s)
  }
}

test "every row slides together, so that they line up during a hop too" {
  run = run_at(2, 4)
  (sliding, resting) = (picture(run, Hop { tile: :short, at: 0s }), picture(run))
  for line in [0, 4, 5, 6, 7, 8] {
    expect sliding[line].char_list()[25..55] == resting[line].char_list()[20..50]
  }
}

fn Run.hop_all(edit self, letters: Str) {
  for letter in letters.chars {
    @hop(if letter == 'L' { :long } else { :short })
  }
}

fn run_after(letters: Str) -> Run {
  var run = Run.new()
  run.hop_all(letters)
  run
}

test "the right keys move the player, and cost nothing" {
  run = run_after("LSLLSLSL")
  expect run.distance == 8 and run.lives == 5 and run.status is :hopping
}

test "keys that were typed ahead of a stumble are ignored" {
  run = run_after("LSS" + "LSLLSS")
  expect run.distance == 2 and run.lives == 4
}

test "after the daze, more wrong keys are free and the right one carries on" {
  var run = run_after("LSS")
  run.pass_time(599ms)
  expect run.status == :dazed(1ms)
  run.pass_time(1ms)
  run.hop_all("SSSL")
  expect run.distance == 3 and run.lives == 4 and run.status is :hopping
}

test "the fifth stumble ends the run for good" {
  var run = Run.new()
  for letters in ["S", "LL", "SS", "LS", "LL"] {
    expect run.status is not :over(_)
    run.hop_all(letters)
    run.pass_time(1s)
  }

  run.hop_all("SL")
  run.give_up()
  expect run.status == :over(:out_of_lives) and run.distance == 4
}

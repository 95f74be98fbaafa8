// Plays L and S as hops, and + and - as shifts.
fn Run.play(edit self, keys: Str) {
  for key in keys.chars {
    match key {
      'L' => @hop(:long)
      'S' => @hop(:short)
      '+' => @shift_up()
      '-' => @shift_down()
      else => panic("{key} isn't a key")
    }
  }
}

fn run_after(keys: Str) -> Run {
  var run = Run.new()
  run.play(keys)
  run
}

test "the right keys move the player, and cost nothing" {
  run = run_after("LSLLSLSL")
  expect run.distance == 8 and run.lives == 5 and run.status is :hopping
}

test "keys that were typed ahead of a stumble are ignored" {
  run = run_after("LSS" + "LSLLSS")
  expect run.distance == 2 and run.lives == 4
}

test "after the daze, more wrong keys are free and the right one carries on" {
  var run = run_after("LSS")
  run.pass_time(599ms)
  expect run.status == :dazed(1ms)
  run.pass_time(1ms)
  run.play("SSSL")
  expect run.distance == 3 and run.lives == 4 and run.status is :hopping
}

test "the fifth stumble ends the run for good" {
  var run = Run.new()
  for letters in ["S", "LL", "SS", "LS", "LL"] {
    expect run.status is not :over(_)
    run.play(letters)
    run.pass_time(1s)
  }

  run.play("SL")
  run.give_up()
  expect run.status == :over(:out_of_lives) and run.distance == 4
}

// The first 13 tiles, which end at a boundary of scales 0 to 5.
const opening = "LSLLSLSLLSLLS"

test "a shift up at a shared boundary takes effect at once" {
  run = run_after(opening + "+")
  expect run.scale == 1 and run.distance == 13 and not run.is_shift_waiting
  expect run.next_group() == Group { tile: :long, start: 13, end: 15 }
}

test "a shift up inside a group waits for that group's end" {
  var run = run_after(opening + "L++")
  expect run.scale == 0 and run.is_shift_waiting
  run.play("S")
  expect run.scale == 1 and run.distance == 15 and not run.is_shift_waiting
}

test "a waiting shift outlasts a stumble" {
  var run = run_after(opening + "L+L-")
  run.pass_time(1s)
  run.play("-S")
  expect run.scale == 1 and run.distance == 15
}

test "shifting down takes back a waiting shift, and stops at scale 0" {
  expect run_after(opening + "L+-S").scale == 0
  expect run_after(opening + "+L+-").scale == 1
  expect run_after(opening + "+L--").scale == 0
}

test "each hop counts at the scale where it began" {
  run = run_after(opening + "L+S" + "SL" + "-LS")
  expect run.distance == 20 and run.distance_by_scale == [17, 3, 0, 0, 0, 0, 0, 0, 0, 0]
}

import ./model

// Plays L and S as hops, and +, - and the digits as shifts.
fn Run.play(edit self, keys: Str) {
  for key in keys.chars {
    match key {
      'L' => @hop(:long)
      'S' => @hop(:short)
      '+' => @shift_up()
      '-' => @shift_down()
      else => @shift_to(key.to_digit(10) else panic("{key} isn't a key"))
    }
  }
}

// Stands still for this long, with no stop or freeze.
fn Run.pass_time(edit self, time: Duration) {
  @advance_tide(time)
  @wear_off_daze(time)
  @count_practice_time(time)
}

fn run_after(keys: Str) -> Run {
  var run = Run.new()
  run.play(keys)
  run
}

test "the right keys move the player, and cost nothing" {
  run = run_after("LSLLSLSL")
  expect run.distance == 8 and run.lives == 5 and run.status is :hopping
}

test "keys that were typed ahead of a stumble are ignored" {
  run = run_after("LSS" + "LSLLSS")
  expect run.distance == 2 and run.lives == 4
}

test "after the daze, more wrong keys are free and the right one carries on" {
  var run = run_after("LSS")
  run.pass_time(599ms)
  expect run.status == :dazed(1ms)
  run.pass_time(1ms)
  run.play("SSSL")
  expect run.distance == 3 and run.lives == 4 and run.status is :hopping
}

test "the fifth stumble ends the run for good" {
  var run = Run.new()
  for letters in ["S", "LL", "SS", "LS", "LL"] {
    expect run.status is not :over(_)
    run.play(letters)
    run.pass_time(1s)
  }

  run.play("SL")
  run.give_up()
  expect run.status == :over(:out_of_lives) and run.distance == 4
}

// The first 13 tiles, which end at a boundary of scales 0 to 5.
const opening = "LSLLSLSLLSLLS"

test "a shift up at a shared boundary takes effect at once" {
  run = run_after(opening + "+")
  expect run.scale == 1 and run.distance == 13 and run.waiting_scale is none
  expect run.next_group() == Group { tile: :long, start: 13, end: 15 }
}

test "a shift up inside a group waits for that group's end" {
  var run = run_after(opening + "L++")
  expect run.scale == 0 and run.waiting_scale == 1
  run.play("S")
  expect run.scale == 1 and run.distance == 15 and run.waiting_scale is none
}

test "a waiting shift outlasts a stumble" {
  var run = run_after(opening + "L+L-")
  run.pass_time(1s)
  run.play("-S")
  expect run.scale == 1 and run.distance == 15
}

test "shifting down takes back a waiting shift, and stops at scale 0" {
  expect run_after(opening + "L+-S").scale == 0

  // Scale 2 is open after 21 groups of scale 1, and the long one that follows leaves a shift
  // waiting.
  expect run_after(opening + "+" + model.path_letters()[8..22] + "+-").scale == 1
  expect run_after(opening + "+L--").scale == 0
}

test "each hop counts at the scale where it began" {
  run = run_after(opening + "L+S" + "SL" + "-LS")
  expect run.distance == 20 and run.distance_by_scale == [17, 3, 0, 0, 0, 0, 0, 0, 0, 0]
}

test "a scale is closed until the pace is fast enough" {
  early = run_after("+LSLLSLS+")
  expect early.scale == 0 and early.waiting_scale is none
  expect run_after("LSLLSLSL++").scale == 1
}

test "the tide waits for the first hop, and during a stumble" {
  var run = run_after(each("", "LL"))
  run.pass_time(1h)
  run.pass_time(1h)
  expect run.lead == 5s
}

test "the tide catches a player who stands still" {
  var run = run_after("L")
  run.pass_time(4999ms)
  expect run.status is :hopping
  run.pass_time(1ms)
  run.play("S")
  expect run.status == :over(:caught) and run.distance == 1
}

test "a hop gains the time that the pace takes to cover it" {
  var run = run_after(model.path_letters()[..100])
  run.pass_time(1s)
  run.hop(run.next_group().tile)
  expect run.lead == 4240ms
}

// Plays without a mistake at a steady rate, and shifts up when the pace is too much for that.
fn steady_run(taps_per_minute: Int, highest_scale: Scale) -> Run {
  var run = Run.new()
  while run.status is not :over(_) {
    is_outrun = 60.0 * pace.taps_per_second(run.scale, run.distance) > F64(taps_per_minute)
    if is_outrun and run.scale < highest_scale { run.shift_up() }
    run.hop(run.next_group().tile)
    run.pass_time(1m / taps_per_minute)
  }

  run
}

test "each further scale takes the same fingers further, and the tide still wins" {
  taps_per_minute = each(100, 180, 360)
  var furthest = 0
  for scale in 0..=top_scale {
    run = steady_run(taps_per_minute, scale)
    expect run.status == :over(:caught) and run.scale == scale and run.distance > furthest
    furthest = run.distance
  }
}

type Move = right_keys(u8) | hop(Tile) | up | down | to(Scale) | wait(u8)

// `start` is where on the path the run should have begun.
fn Run.expect_to_follow_path(edit self, start: Int, moves: [Move]) {
  var letters = model.path_letters()
  for move in moves {
    match move {
      :right_keys(count) => for _ in 0..Int(count) / 8 { @hop(@next_group().tile) }
      :hop(key) => @hop(key)
      :up => @shift_up()
      :down => @shift_down()
      :to(scale) => @shift_to(scale)
      :wait(time) => @pass_time(10ms * Int(time))
    }

    position = start + @distance
    beneath = model.replace_letters(@next_group().tile.letter, @scale)
    while letters.size < position + beneath.size { letters = model.replace_letters(letters, 1) }
    expect letters[position..].starts_with(beneath)
    expect @next_group().start == position
  }
}

test "any run keeps in step with the path of the plain model" (moves: List<Move>) {
  var run = Run.new()
  run.expect_to_follow_path(0, moves)
}

test "any practice keeps in step with the plain model too, and doesn't end" (
  scale: Scale,
  moves: List<Move>,
) {
  var run = Run.new_practice(scale)
  run.expect_to_follow_path(model.practice_start(scale), moves)
  expect run.status is not :over(_)
}

test "a practice begins at its scale's first open boundary, with no distance" {
  scale: Scale = each(0..=9)
  run = Run.new_practice(scale)
  expect run.position == model.practice_start(scale) and run.distance == 0 and run.scale == scale
}

test "every scale is open in a practice, but a shift still waits for a shared boundary" {
  var low = Run.new_practice(0), middle = Run.new_practice(5)
  low.play("++++++++++")
  expect low.scale == 9 and low.waiting_scale is none
  middle.play("+")
  expect middle.scale == 5 and middle.waiting_scale == 6
  middle.play("S")
  expect middle.scale == 6 and middle.distance == 8 and middle.position == 432
}

test "a practice outlasts any wait, and more than five stumbles" {
  var run = Run.new_practice(9)
  for keys in ["LS", "SL", "LS", "SL", "SL", "LS"] {
    run.play(keys)
    expect run.status == :dazed(600ms)
    run.pass_time(600ms)
    run.play(keys)
    run.pass_time(1h)
  }

  expect run.status is :hopping and run.distance == 432 and run.stumbles_by_scale[9] == 6
}

fn practice_after(keys: Str) -> Run {
  var run = Run.new_practice(0)
  run.play(keys)
  run
}

test "a shift to any scale takes effect at the first boundary that it shares, and not before" {
  (from, to): (Scale, Scale) = (each(0..=9), each(0..=9))
  var start = Run.new_practice(from)
  for _ in 0..13 {
    var run = copy start
    run.shift_to(to)
    expect run.position == start.position
    while not model.is_boundary(to, run.position) {
      expect run.scale == from and run.waiting_scale == to
      run.hop(run.next_group().tile)
    }

    expect run.scale == to and run.waiting_scale is none
    expect run.position == model.next_boundary(to, start.position)
    start.hop(start.next_group().tile)
  }
}

test "the longest wait is 88 hops, from scale 0 to scale 9" {
  var run = practice_after("L9" + model.path_letters()[1..88])
  expect run.scale == 0
  run.play(model.path_letters()[88..89])
  expect run.scale == 9 and run.distance == 89 and run.hops_by_scale[0] == 89
}

test "a shift to a scale replaces one that's waiting" {
  // Scales 0 to 4 have a boundary after these eight tiles.
  (keys, scale, waiting): (Str, Int, Int?) = each(
    ("76", 0, 6),
    ("73", 3, none),
    ("70", 0, none),
    ("4+7", 4, 7),
    ("4+4", 4, none),
    ("4+2", 2, none),
  )
  run = practice_after("LSLLSLSL" + keys)
  expect run.scale == scale and run.waiting_scale == waiting
}

test "while a shift of several scales waits, shifting up is ignored and shifting down takes it back" {
  expect practice_after("LSLLSLSL27+") == practice_after("LSLLSLSL27")
  expect practice_after("LSLLSLSL27-") == practice_after("LSLLSLSL2")
}

test "a shift to a scale is ignored in a run, after a stumble and at the end" {
  var stumbled = practice_after("L5L"), ended = practice_after("")
  stumbled.pass_time(1s)
  ended.give_up()
  before = each(run_after(""), run_after(opening + "+"), practice_after("L5L"), stumbled, ended)
  var run = copy before
  run.shift_to(each(0..=9))
  expect run == before
}

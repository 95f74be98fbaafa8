// These tests read the whole screen, and compare it with the plain model.
import extra/term_ui as ui
import ./game { Game }
import ./model { guide_heights, tiles_shown }
import ./run { Scale }
import ./reading { Span, letters_ahead, letters_from_highlight, line_with, spans }

// Enough hops to meet every stretch of six tiles that the path has, and every place in a long and a
// short group of the highest guide.
const hops_to_see_everything = 34

test "less shows ahead at each scale, in every width of terminal" {
  scale: Scale = each(0..=9)
  var game = Game.at(scale, (each(64..=80), 19))
  for _ in 0..hops_to_see_everything {
    screen = game.hop()
    expect letters_ahead(screen)
      == model.letters_from(scale, game.app.run.distance, tiles_shown[scale])
    expect line_with(screen, "│").contains("?") == (tiles_shown[scale] == 0)
  }
}

test "scale 0 shows more than scale 1 even while the path is sliding" {
  var game = Game.new((each(64, 73, 74, 80), 19))
  for _ in 0..hops_to_see_everything {
    expect game.press(game.right_key()).contains("\\o/")
    expect letters_from_highlight(game.frame())
      .starts_with(model.letters_from(0, game.app.run.distance, tiles_shown[1] + 1))
  }
}

// Returns the line that should spell out the current group, if this many tiles show ahead.
fn group_line(scale: Int, distance: Int, shown: Int) -> Text {
  height = guide_heights[scale]
  standing = model.standing(scale, height, distance)
  rounds = ["once", "twice", "3 times", "4 times", "5 times"][height - 1]
  var line = "{standing.letter} from scale {scale + height}, replaced {rounds}: "
  for index, letter in model.replace_letters(standing.letter, height).char_list() {
    is_hidden = index >= standing.hopped + shown
    if index == standing.hopped {
      line.add(if is_hidden { "›?" } else { "›{letter}" })
    } else {
      line.add(if is_hidden { " ·" } else { " {letter}" })
    }
  }

  line
}

expect group_line(7, 123, 0) == "L from scale 10, replaced 3 times:  L S L L›?"

test "the current group is spelled out as the rule gives it, as far as the fog" {
  scale: Scale = each(0..=9)
  var game = Game.at(scale, (each(64, 80), 19))
  for _ in 0..hops_to_see_everything {
    screen = game.hop()
    expect line_with(screen, "from scale").trim()
      == group_line(scale, game.app.run.distance, tiles_shown[scale])
  }
}

test "a stumble shows the right letter on the path and in the group, and no further one" {
  scale: Scale = each(0..=9)
  var game = Game.at(scale, (64, 19))
  for _ in 0..each(0..5) { _ = game.hop() }
  distance = game.app.run.distance
  right = model.letters_from(scale, distance, 1)
  name = if right == "L" { "long" } else { "short" }
  shown = max(tiles_shown[scale], 1)
  dazed = game.press(model.wrong_key(right))
  expect dazed.contains("You stumbled! That tile is {name}.")
  expect letters_from_highlight(game.frame()) == model.letters_from(scale, distance, shown)
  screen = game.wait(1s)
  expect dazed.contains("_o_") and screen.contains("_o_")
  expect letters_from_highlight(game.frame()) == model.letters_from(scale, distance, shown)
  expect line_with(screen, "from scale") == group_line(scale, distance, shown)
  expect screen.contains("That tile is {name}. Press {right} to go on.")
  expect reading.working(dazed) is none and reading.working(screen) is none
}

test "the working is the rule's at every place in a group, and fits the narrowest terminal" {
  scale: Scale = each(0..=9)
  var game = Game.practicing(scale)
  for _ in 0..hops_to_see_everything {
    position = model.practice_start(scale) + game.app.run.distance
    expect reading.working(game.stumble()) == model.working(scale, guide_heights[scale], position)
    expect reading.working(game.hop()) is none
  }
}

// Returns the scene, the line that spells out the group, and the working's. The scene is cut where
// a run's tide has got to by the end of a hop.
fn path_in_view(screen: Str) -> List<Text> {
  lines = screen.lines()
  lines[3..13].map(line => reading.from_column(line, 13)) + ["{lines[13]}", "{lines[15]}"]
}

test "a practice shows just what a run shows at the same place, apart from the working" {
  scale: Scale = each(0..=9)
  columns = each(64, 78)
  var run = Game.at(scale, (columns, 19)), practice = Game.practicing(scale, (columns, 19))
  expect practice.app.run.position == run.app.run.distance
  for _ in 0..hops_to_see_everything {
    expect path_in_view(practice.hop()) == path_in_view(run.hop())
    var stumbled_practice = copy practice, stumbled_run = copy run
    expect path_in_view(stumbled_practice.stumble())[..11]
      == path_in_view(stumbled_run.stumble())[..11]
  }
}

test "after a digit, the fog, the top row and the working are those of the player's own scale" {
  (from, to): (Scale, Scale) = (each(0..=9), each(0..=9))
  var start = Game.practicing(from)
  for _ in 0..5 {
    position = model.practice_start(from) + start.app.run.distance
    scale = if model.is_boundary(to, position) { to } else { from }
    height = guide_heights[scale]
    var game = copy start
    screen = game.press("{to}")
    expect letters_ahead(screen) == model.letters_from(scale, position, tiles_shown[scale])
    expect screen.lines()[3].starts_with("scale {scale + height} ")
    expect reading.guide_letters(screen.lines()[3], reading.boundary(screen))
      .starts_with(model.standing(scale, height, position).letter)
    expect line_with(screen, "from scale").trim() == group_line(scale, position, tiles_shown[scale])
    expect reading.working(game.stumble()) == model.working(scale, height, position)
    _ = start.hop()
  }
}

test "only the next key is highlighted, on the path and in the group" {
  scale: Scale = each(0..=9)
  var game = Game.at(scale)
  for _ in 0..5 {
    _ = game.hop()
    next = model.letters_from(scale, game.app.run.distance, 1)
    expect ui.highlighted_text(game.frame()).words().list().join(" ")
      == if tiles_shown[scale] > 0 { "{next} {next}" } else { "?" }
  }
}

test "the reminder gives the replacement rule" {
  var game = Game.at(each(0..=9), (each(64, 80), 19))
  screen = game.screen()
  expect reading.rule(screen)
    == reading.Rule { long: model.replace_letters("L", 1), short: model.replace_letters("S", 1) }
  expect line_with(screen, "Rule").ends_with("  Rule  L → L S   S → L")
}

test "the last line says what each key does" {
  var game = Game.new((64, 19))
  expect game.screen().ends_with("\nL long   S short   Space up   B down   P pause   Q end")
}

test "the header gives the pace at the player's own scale, to the nearest tenth" {
  scale: Scale = each(0..=9)
  var game = Game.at(scale, (each(64, 80), 19))
  for _ in 0..hops_to_see_everything {
    shown = reading.taps_per_second(game.hop(), "Pace")
    expect (shown - model.taps_per_second(scale, game.app.run.distance)).abs() < 0.0501
  }
}

test "a shift up lowers the pace to what the advice promised, and a shift down puts it back" {
  scale: Scale = each(1..=9)
  var game = Game.at(scale)
  below = game.press("b")
  above = game.press(" ")
  expect game.app.run.scale == scale
  expect reading.taps_per_second(above, "Pace") < reading.taps_per_second(below, "Pace")
  expect reading.taps_per_second(above, "Pace")
    == reading.taps_per_second(below, "Space shifts up to scale {scale},")
  expect game.press("b") == below
}

test "tapping a quarter faster than the header says escapes the tide, and a quarter slower doesn't" {
  (effort, is_caught) = each((1.25, false), (0.75, true))
  var game = Game.at(each(0..=9)), screen = game.screen()
  for _ in 0..100 {
    if screen.contains("The tide caught you") { break }
    interval = 1000.0 / (effort * reading.taps_per_second(screen, "Pace"))
    _ = game.press(reading.next_key(screen))
    screen = game.wait(1ms * (interval.to_int() else panic("the pace is 0")))
  }

  expect screen.contains("The tide caught you") == is_caught and game.app.run.lives == 5
}

test "the pace turns red at three taps a second" {
  var game = Game.at(each(0, 5))
  for _ in 0..200 {
    _ = game.hop()
    taps = model.taps_per_second(game.app.run.scale, game.app.run.distance)
    is_red = game.frame()
      .runs()
      .any(row => row.any(run => { run.text.contains("Pace") and run.style.color == :red }))

    expect is_red == (taps >= 3.0)
    if is_red { return }
  }

  panic("the pace never got there")
}

// Returns the line of the scene that's labeled with this scale, with the tide and the path behind
// the player blanked out.
fn row_ahead(screen: Str, scale: Int) -> Text {
  line = screen.lines().first_where(line => line.starts_with("scale {scale} ")) else return ""
  boundary = reading.boundary(screen)
  " ".repeat(boundary) + reading.from_column(line, boundary)
}

// Expects the groups in `lower` to fill each one in `upper` exactly, with the letters of the rule.
fn expect_cover(upper: [Span], lower: [Span]) {
  for group in upper {
    parts = lower.filter(part => group.left <= part.left < group.right)
    expect parts.map(part => part.letter).join("") == model.replace_letters(group.letter, 1)
    expect parts[0].left == group.left and parts[parts.size - 1].right == group.right
    for index in 1..parts.size { expect parts[index - 1].right == parts[index].left }
  }
}

test "on the screen, each group covers just the ones beneath it, and none shows past the fog" {
  scale: Scale = each(1..=9)
  var game = Game.at(scale, (each(64, 78), 19))
  for _ in 0..hops_to_see_everything {
    screen = game.hop()
    tiles = spans(row_ahead(screen, scale), '│', '│')
    beneath = spans(row_ahead(screen, scale - 1), '╰', '╯')
    bars = spans(row_ahead(screen, scale - 2), '━', '╸')
      .map(bar => Span { ..bar, letter: if bar.right - bar.left == 3 { "L" } else { "S" } })
    ahead = model.letters_from(scale, game.app.run.distance, tiles_shown[scale])
    expect tiles.size == ahead.size and beneath.size == model.replace_letters(ahead, 1).size
    expect_cover(tiles, beneath)
    if scale >= 2 {
      expect bars.size == model.replace_letters(ahead, 2).size
      expect_cover(beneath, bars)
    }
  }
}

test "the top row shows the group that the player is in, and stops with the one at the fog" {
  scale: Scale = each(0..=9)
  height = guide_heights[scale]
  var game = Game.at(scale, (each(64, 78), 19))
  for _ in 0..hops_to_see_everything {
    screen = game.hop()
    top = screen.lines()[3]
    expect top.starts_with("scale {scale + height} ")

    // The groups from the player's own on have to spell the tiles in view, and no whole group more.
    standing = model.standing(scale, height, game.app.run.distance)
    guide = reading.guide_letters(top, reading.boundary(screen))
    needed = standing.hopped + max(tiles_shown[scale], 1)
    expect guide.starts_with(standing.letter)
    expect model.replace_letters(guide[..guide.size - 1], height).size < needed
    expect model.replace_letters(guide, height)[standing.hopped..needed]
      == model.letters_from(scale, game.app.run.distance, needed - standing.hopped)

    if height == 1 {
      tiles = spans(row_ahead(screen, scale), '│', '│')
      fog = tiles.last()?.right else 0
      whole = spans(row_ahead(screen, scale + 1), '╭', '╮').filter(group => group.right <= fog)
      expect_cover(whole, tiles)
    }
  }
}

test "the list of scales marks the player's, and those that the pace has opened" {
  var game = Game.at(each(0..=9), (64, 19))
  for _ in 0..hops_to_see_everything {
    screen = game.hop()
    run = game.app.run
    marks = List.filled_by(10, scale => {
      if scale == run.scale { return "[{scale}]" }
      if model.is_open(scale, run.distance) { " {scale} " } else { " · " }
    })

    expect screen.contains("Scales {marks.join("")}")
    expect screen.contains("Distance {run.distance.with_commas()} ")
  }
}

test "the screen says when a scale opens, and when a shift is waiting" {
  var game = Game.new()
  expect game.press("lsllsls").contains("Scale 1 opens at a faster pace.")
  expect game.press("ll").contains("Space shifts up to scale 1, at 1.1 taps a second.")
  waiting = game.press(" ")
  expect waiting.contains("Shifting up after your next hop.") and waiting.contains("[0] 1  · ")
  expect game.press("s").contains(" 0 [1] · ")
}

test "the advice says what Space will do, at every scale" {
  scale: Scale = each(0..9)
  var game = Game.at(scale, (64, 19)), screen = game.hop()
  while not model.is_open(scale + 1, game.app.run.distance) {
    expect screen.contains("Scale {scale + 1} opens at a faster pace.")
    expect game.press(" ") == screen
    screen = game.hop()
  }

  // Only a short tile begins inside a group of the next scale.
  tile = each("L", "S")
  while reading.next_key(screen) != tile { screen = game.hop() }
  expect screen.contains("Space shifts up to scale {scale + 1}, at ")
  screen = game.press(" ")
  if tile == "S" {
    expect screen.contains("Shifting up after your next hop.") and screen.contains("[{scale}]")
    screen = game.hop()
  }

  expect screen.contains("[{scale + 1}]")
}

// Returns the scale that the advice promises, and the position where a player would expect it.
fn promised_shift(screen: Str, scale: Int, position: Int) -> (Int, Int) {
  advice = line_with(screen, "Shifting").trim()
  if advice.strip_suffix(", where its next group begins.") is some(start) {
    target = start.trim_prefix("Shifting up to scale ").to_int() else panic("it names no scale")
    return (target, model.next_boundary(target, position))
  }

  expect advice == "Shifting up after your next hop."
  (scale + 1, model.next_boundary(scale, position + 1))
}

test "a waiting shift comes exactly where the advice says that it will" {
  scale: Scale = each(0..9)
  (is_practice, keys) = each((true, " 0123456789"), (false, " "))
  var start = if is_practice { Game.practicing(scale) } else { Game.at(scale, (64, 19)) }
  while not start.app.run.can_shift_up() { _ = start.hop() }
  for _ in 0..13 {
    for key in keys.chars {
      var game = copy start, screen = game.press("{key}")
      expect screen.contains("Shifting") == (game.app.run.waiting_scale is not none)
      if not screen.contains("Shifting") { continue }
      promise = promised_shift(screen, scale, game.app.run.position)
      while screen.contains("[{scale}]") {
        expect promised_shift(screen, scale, game.app.run.position) == promise
        screen = game.press(reading.next_key(screen))
      }

      expect (game.app.run.scale, game.app.run.position) == promise
    }

    _ = start.hop()
  }
}

test "the screen alone is enough to play every scale without a stumble" {
  var game = Game.new(each((64, 19), (80, 24))), screen = game.screen()
  for _ in 0..400 {
    if screen.contains("Space shifts up") { screen = game.press(" ") }
    _ = game.press(reading.next_key(screen))
    screen = game.wait(300ms)
  }

  expect game.app.run.lives == 5 and game.app.run.status is :hopping
  expect screen.contains("This is the top scale.") and screen.contains("?")
}

type Step = right_keys(u8) | wrong_key | up | down | pause | wait(u8) | resize(u8, u8)
type Steps = List<Step> where it.size <= 40

test "from any scale, shifts, stumbles, pauses and resizes leave a screen that's true to the path" (
  start: Scale,
  steps: Steps,
) {
  var game = Game.at(start)
  for step in steps {
    match step {
      :right_keys(count) => for _ in 0..Int(count) % 8 { _ = game.hop() }
      :wrong_key => _ = game.press(game.wrong_key())
      :up => _ = game.press(" ")
      :down => _ = game.press("b")
      :pause => _ = game.press("p")
      :wait(time) => _ = game.wait(4ms * Int(time))
      :resize(columns, rows) => game.session.resize((64 + Int(columns), 19 + Int(rows) / 4))
    }

    screen = game.wait(130ms)
    run = game.app.run
    if run.status is :over(_) { return }
    if game.app.is_paused { continue }
    shown = max(tiles_shown[run.scale], if run.status is :dazed(_) | :stumbled { 1 } else { 0 })
    expect line_with(screen, "from scale").trim() == group_line(run.scale, run.distance, shown)
    expect reading.next_key(screen) == model.letters_from(run.scale, run.distance, 1)
    expect screen.contains("Lives {"♥".repeat(run.lives)}{"·".repeat(5 - run.lives)}\n")
    if shown > 0 {
      expect letters_from_highlight(game.frame())
        == model.letters_from(run.scale, run.distance, shown)
    } else {
      expect letters_ahead(screen) == "" and line_with(screen, "│").contains("░ ? ░")
    }
  }
}

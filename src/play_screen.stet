// The screen during a run or a practice: the scene, and the numbers and advice around it.
import extra/tui { Frame, Style }
import ./app { App }
import ./ink
import ./pace
import ./run { Run, starting_lives, top_scale }
import ./scene
import ./sight
import ./working

const scene_row = 3
const group_row = scene_row + scene.height + 1

// The pace is shown as a warning from here, which is about where fingers begin to slip.
const hurried_taps_per_second = 3.0

pub fn draw(edit frame: Frame, app: App) {
  draw_header(edit frame, app.run)
  frame.put_frame(0, scene_row, scene.draw(frame.columns, app.run, app.last_hop, app.now))
  draw_guide_group(edit frame, app.run)
  (message, style) = advice(app.run)
  frame.put(0, group_row + 1, message, style)
  draw_working(edit frame, group_row + 2, app.run)
  draw_scales(edit frame, group_row + 3, app.run)
  ink.put_right(edit frame, group_row + 3, "Rule  L → L S   S → L", ink.plain)
  ink.put_keys(edit frame, [
    ("L", "long"),
    ("S", "short"),
    ("Space", "up"),
    ("B", "down"),
    ("P", "pause"),
    ("Q", "end"),
  ])
}

fn draw_header(edit frame: Frame, run: Run) {
  frame.put(0, 0, ink.title, ink.faint)
  frame.put(0, 1, "Distance {run.distance.with_commas()}", ink.strong)
  if run.practice is some(practice) {
    ink.put_right(edit frame, 0, "Practice", ink.good)
    ink.put_right(edit frame, 1, "In a row {practice.streak.with_commas()}", ink.plain)
    return
  }

  hearts = "♥".repeat(run.lives) + "·".repeat(starting_lives - run.lives)
  ink.put_right(edit frame, 0, "Lives {hearts}", Style { color: :red })
  taps = pace.taps_per_second(run.scale, run.distance)
  style = if taps >= hurried_taps_per_second { ink.danger } else { ink.plain }
  ink.put_right(edit frame, 1, "Pace {taps.to_fixed(1)} taps a second", style)
}

// Spells out the group that the player is in, since the scene has no room for the whole of a large
// one.
fn draw_guide_group(edit frame: Frame, run: Run) {
  group = sight.guide_group(run)
  rounds = match sight.sight_at(run.scale).guide_height {
    1 => "once"
    2 => "twice"
    count => "{count} times"
  }

  frame.put(0, group_row, group.tile.letter, Style { ..ink.of_tile(group.tile), bold: true })
  frame.append(" from scale {sight.guide_scale(run)}, replaced {rounds}: ", ink.plain)
  for index, part in group.parts {
    is_next = index == group.hopped
    frame.append(if is_next { "›" } else { " " }, ink.strong)
    match part {
      some(tile) => frame.append(tile.letter, Style { ..ink.of_tile(tile), reverse: is_next })
      none => frame.append(if is_next { "?" } else { "·" }, Style { reverse: is_next })
    }
  }
}

fn advice(run: Run) -> (Text, Style) {
  next = run.next_group().tile
  above = run.scale + 1
  match run.status {
    :ready if not run.is_practice() => ("The tide waits for your first hop.", ink.plain)
    :dazed(_) => ("You stumbled! That tile is {next.name}.", ink.danger)
    :stumbled => ("That tile is {next.name}. Press {next.letter} to go on.", ink.strong)
    _ if run.waiting_scale == above => ("Shifting up after your next hop.", ink.good)
    _ if run.waiting_scale is some(target) =>
      ("Shifting up to scale {target}, where its next group begins.", ink.good)
    _ if run.is_practice() and run.can_shift_up() => ("Space shifts up to scale {above}.", ink.good)
    _ if run.is_practice() => ("This is the top scale.", ink.faint)
    _ if run.can_shift_up() => {
      taps = pace.taps_per_second(above, run.distance).to_fixed(1)
      ("Space shifts up to scale {above}, at {taps} taps a second.", ink.good)
    }
    _ if run.scale == top_scale => ("This is the top scale. Outrun the tide!", ink.faint)
    else => ("Scale {above} opens at a faster pace.", ink.faint)
  }
}

fn draw_working(edit frame: Frame, row: Int, run: Run) {
  frame.put(0, row, "", ink.plain)
  for count, round in working.rounds(run) {
    if count > 0 { frame.append(" → ", ink.faint) }
    for index, tile in round.tiles {
      is_marked = index == round.marked
      letter: Text = if is_marked { "[{tile.letter}]" } else { tile.letter }
      frame.append(letter, Style { ..ink.of_tile(tile), bold: is_marked })
    }
  }
}

fn draw_scales(edit frame: Frame, row: Int, run: Run) {
  frame.put(0, row, "Scales ", ink.plain)
  for scale in 0..=top_scale {
    if scale == run.scale {
      frame.append("[{scale}]", ink.strong)
    } else if run.is_open(scale) {
      frame.append(" {scale} ", if scale > run.scale { ink.good } else { ink.faint })
    } else {
      frame.append(" · ", ink.faint)
    }
  }
}

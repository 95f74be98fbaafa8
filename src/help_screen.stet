// How to play. This shows at the start and during a pause, when it also hides the path.
import extra/tui { Frame }
import ./ink
import ./path
import ./run { Run }
import ./sight

const sample_row = 5
const sample_scale = 4
const hopping_row = sample_row + sample_scale + 2

const about_runs = [
  "Hop it with L and S, ahead of a tide that keeps speeding up.",
  "A wrong key costs a life. Or practice any scale, with no tide.",
]

const about_practice = [
  "Hop it with L and S. This is practice, so take your time.",
  "After a wrong key, you see how to work out the right one.",
  "On the path, a digit from 0 to 9 shifts you to that scale.",
]

pub fn draw(edit frame: Frame, run: Run) {
  is_fresh = run.status is :ready
  frame.put(0, 0, ink.title, ink.strong)
  if not is_fresh { ink.put_right(edit frame, 0, "Paused", ink.good) }
  put_lines(edit frame, 2, [
    "Replace each long tile with a long and a short, and each short",
    "with a long. Do that forever, and you have the path.",
  ])

  draw_sample(edit frame)
  put_lines(edit frame, hopping_row, if run.is_practice() { about_practice } else { about_runs })
  put_lines(edit frame, hopping_row + 3, [
    "Space or ↑ shifts up, so that one tap hops a whole group, and",
    "B or ↓ shifts back down. The higher you go, the less you see,",
    "until you have to work out each tile from the group above it.",
  ])

  ink.put_keys(
    edit frame,
    if is_fresh {
      [("Enter", "start"), ("0-9", "practice"), ("Q", "quit")]
    } else {
      [
        ("Enter", "carry on"),
        ("Q", if run.is_practice() { "end the practice" } else { "end the run" }),
      ]
    },
  )
}

fn put_lines(edit frame: Frame, top: Int, lines: [Str]) {
  for index, line in lines { frame.put(0, top + index, line, ink.plain) }
}

// Draws the first rounds of the rule, with each tile above the ones that replace it.
fn draw_sample(edit frame: Frame) {
  for round in 0..=sample_scale {
    scale = sample_scale - round
    frame.put(2, sample_row + round, "", ink.plain)
    for group in path.groups_between(scale, 0, path.group_size(:long, sample_scale)) {
      inside = sight.width_of(group.tile, scale) - 3
      left = "─".repeat(inside / 2)
      right = "─".repeat(inside - inside / 2)
      frame.append("╭{left}{group.tile.letter}{right}╮", ink.of_tile(group.tile))
    }
  }
}

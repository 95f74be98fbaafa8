// The screen after a run: how it ended, and the tiles, hops and stumbles at each scale.
import extra/tui { Frame, Style }
import ./app { App }
import ./ink
import ./run { Ending, Run }

const table_row = 3
const bar_column = 37

pub fn draw(edit frame: Frame, app: App, ending: Ending) {
  frame.put(0, 0, ink.title, ink.faint)
  frame.put(0, 1, explain(app.run, ending), ink.strong)
  frame.put(0, table_row, line("Scale", "Tiles", "Hops", "Stumbles"), ink.faint)
  draw_scales(edit frame, app.run)

  total_row = table_row + app.run.distance_by_scale.size + 2
  (hops, stumbles) = (app.run.hops_by_scale.sum(), app.run.stumbles_by_scale.sum())
  frame.put(0, total_row, line_of_counts("Total", app.run.distance, hops, stumbles), ink.strong)
  if app.run.practice is some(practice) {
    frame.put(0, total_row + 1, "Most in a row: {practice.longest_streak.with_commas()}", ink.plain)
    if practice.taps_per_second(hops) is some(taps) {
      frame.append("   Speed: {taps.to_fixed(1)} taps a second", ink.plain)
    }
  } else if app.earlier_best is some(best) {
    if app.run.distance > best {
      frame.put(0, total_row + 1, "A new best! The last was {best.with_commas()}.", ink.good)
    } else {
      frame.put(0, total_row + 1, "Your best is {best.with_commas()}.", ink.plain)
    }
  }

  enter = if app.run.is_practice() { "run" } else { "run again" }
  ink.put_keys(edit frame, [("Enter", enter), ("0-9", "practice"), ("Q", "quit")])
}

fn explain(run: Run, ending: Ending) -> Text {
  if run.practice is some(practice) { return "You practiced from scale {practice.first_scale}." }
  match ending {
    :caught => "The tide caught you at scale {run.scale}."
    :out_of_lives => "That tile was {run.next_group().tile.name}, and that was your last life."
    :gave_up => "You stopped at scale {run.scale}."
  }
}

fn draw_scales(edit frame: Frame, run: Run) {
  longest = run.distance_by_scale.max() else panic("there are no scales")
  room = max(frame.columns - bar_column, 0)
  for scale, distance in run.distance_by_scale {
    (hops, stumbles) = (run.hops_by_scale[scale], run.stumbles_by_scale[scale])
    style = if hops > 0 or stumbles > 0 { ink.plain } else { ink.faint }
    frame.put(0, table_row + 1 + scale, line_of_counts("{scale}", distance, hops, stumbles), style)
    if distance > 0 {
      // Rounding up keeps the early scales from vanishing beside the late ones.
      bar = "▆".repeat((room * distance).ceil_div(longest))
      frame.append("  {bar}", Style { color: :yellow })
    }
  }
}

fn line_of_counts(label: Str, tiles: Int, hops: Int, stumbles: Int) -> Text {
  line(label, tiles.with_commas(), hops.with_commas(), stumbles.with_commas())
}

fn line(label: Str, tiles: Str, hops: Str, stumbles: Str) -> Text {
  "{label.pad_start(5)}  {tiles.pad_start(9)}  {hops.pad_start(7)}  {stumbles.pad_start(8)}"
}

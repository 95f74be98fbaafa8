// The screen after a run: how it ended, and the distance at each scale.
import extra/tui { Frame, Style }
import ./app { App }
import ./ink
import ./run { Ending, Run }

const table_row = 3
const number_width = 9
const bar_column = 18

pub fn draw(edit frame: Frame, app: App, ending: Ending) {
  frame.put(0, 0, ink.title, ink.faint)
  frame.put(0, 1, explain(app.run, ending), ink.strong)
  frame.put(0, table_row, line("Scale", "Tiles"), ink.faint)
  draw_scales(edit frame, app.run)

  total_row = table_row + app.run.distance_by_scale.size + 2
  frame.put(0, total_row, line("Total", app.run.distance.with_commas()), ink.strong)
  if app.earlier_best is some(best) {
    if app.run.distance > best {
      frame.put(bar_column, total_row, "A new best! The last was {best.with_commas()}.", ink.good)
    } else {
      frame.put(bar_column, total_row, "Your best is {best.with_commas()}.", ink.plain)
    }
  }

  ink.put_keys(edit frame, [("Enter", "run again"), ("Q", "quit")])
}

fn explain(run: Run, ending: Ending) -> Text {
  match ending {
    :caught => "The tide caught you at scale {run.scale}."
    :out_of_lives => "That tile was {run.next_group().tile.name}, and that was your last life."
    :gave_up => "You stopped at scale {run.scale}."
  }
}

fn draw_scales(edit frame: Frame, run: Run) {
  longest = run.distance_by_scale.max() else panic("there are no scales")
  room = max(frame.columns - bar_column, 0)
  for scale, distance in run.distance_by_scale {
    row = table_row + 1 + scale
    style = if distance > 0 { ink.plain } else { ink.faint }
    frame.put(0, row, line("{scale}", distance.with_commas()), style)
    if distance > 0 {
      // Rounding up keeps the early scales from vanishing beside the late ones.
      bar = "▆".repeat((room * distance).ceil_div(longest))
      frame.put(bar_column, row, bar, Style { color: :yellow })
    }
  }
}

fn line(label: Str, number: Str) -> Text {
  "{label.pad_start(5)}  {number.pad_start(number_width)}"
}

// Which screen is showing, and what each key does.
import extra/term_ui as ui
import extra/tui { Frame, Key }
import ./app { App }
import ./path { Tile }
import ./play_screen
import ./results_screen

const frame_time = 33ms

// The game is drawn on a stage in the middle of the terminal.
const max_stage_columns = 78
const stage_rows = 19

type Command = hop(Tile) | shift_up | shift_down | confirm | quit

table command_for(key: Key) -> Command? {
  :char('l') or :char('L')          => :hop(:long)
  :char('s') or :char('S')          => :hop(:short)
  :char(' ') or :up                 => :shift_up
  :char('b') or :char('B') or :down => :shift_down
  :enter                            => :confirm
  :char('q') or :char('Q')          => :quit
  else                              => none
}

// This runs several times for each key or timer, so the state changes only inside a handler.
pub fn show(edit app: App) {
  ui.canvas((edit frame) => draw(edit frame, app))
  if ui.every("frame", frame_time) { app.advance_to(ui.elapsed()) }
  ui.intercept_keys(event => {
    :key(key, :plain) = event else return false
    command = command_for(key) else return false
    app.advance_to(ui.elapsed())
    obey(edit app, command)
    true
  })
}

fn obey(edit app: App, command: Command) {
  match command {
    :hop(key) => app.hop(key)
    :shift_up => app.shift_up()
    :shift_down => app.shift_down()
    :confirm => app.run_again()
    :quit => if app.run.status is :over(_) { ui.quit() } else { app.give_up() }
  }
}

fn draw(edit frame: Frame, app: App) {
  var stage = Frame.new((min(frame.columns, max_stage_columns), min(frame.rows, stage_rows)))
  match app.run.status {
    :over(ending) => results_screen.draw(edit stage, app, ending)
    else => play_screen.draw(edit stage, app)
  }

  frame.put_frame((frame.columns - stage.columns) / 2, (frame.rows - stage.rows) / 2, stage)
}

// Which screen is showing, and what each key does.
import extra/term_ui as ui
import extra/tui { Frame, Key }
import ./app { App }
import ./help_screen
import ./path { Tile }
import ./play_screen
import ./results_screen
import ./run { Scale }

const frame_time = 33ms

// The game is drawn on a stage in the middle of the terminal.
const min_stage_columns = 64
const max_stage_columns = 78
const stage_rows = 19

type Command = hop(Tile) | shift_up | shift_down | pause | confirm | choose_scale(Scale) | quit

table command_for(key: Key) -> Command? {
  :char('l') or :char('L')          => :hop(:long)
  :char('s') or :char('S')          => :hop(:short)
  :char(' ') or :up                 => :shift_up
  :char('b') or :char('B') or :down => :shift_down
  :char('p') or :char('P')          => :pause
  :enter                            => :confirm
  :char('q') or :char('Q')          => :quit
  :char(other)                      => command_for_digit(other)
  else                              => none
}

fn command_for_digit(key: Char) -> Command? { :choose_scale(try Scale.of(try key.to_digit(10))) }

// This runs several times for each key or timer, so the state changes only inside a handler.
pub fn show(edit app: App, uptime: Duration) {
  ui.with_size((columns, rows) => {
    fits = columns >= min_stage_columns and rows >= stage_rows
    if fits {
      ui.canvas((edit frame) => draw(edit frame, app))
    } else {
      ui.text("The game needs a terminal of {min_stage_columns} by {stage_rows}. Ctrl-C quits.")
    }

    if ui.every("frame", frame_time) { catch_up(edit app, uptime, fits) }
    ui.intercept_keys(event => {
      catch_up(edit app, uptime, fits)

      // A key mustn't act on a screen that the player hasn't seen. Ctrl-C and Ctrl-Z still work.
      if not fits { return false }

      // The key goes on to suspend the program, and the player will need a moment when it's back.
      if event is :key(:char('z'), :ctrl) { app.pause() }
      :key(key, :plain) = event else return false
      obey(edit app, command_for(key) else return false)
      true
    })
  })
}

// The game only goes on while the player can see it.
fn catch_up(edit app: App, uptime: Duration, is_visible: Bool) {
  if not is_visible { app.pause() }
  app.advance_to(ui.elapsed(), uptime, is_visible)
}

fn obey(edit app: App, command: Command) {
  match command {
    :hop(key) => app.hop(key)
    :shift_up => app.shift_up()
    :shift_down => app.shift_down()
    :pause => if app.is_paused { app.carry_on() } else { app.pause() }
    :confirm => app.carry_on()
    :choose_scale(scale) => app.choose_scale(scale)
    :quit => if app.can_leave() { ui.quit() } else { app.give_up() }
  }
}

fn draw(edit frame: Frame, app: App) {
  var stage = Frame.new((min(frame.columns, max_stage_columns), stage_rows))
  match app.run.status {
    :over(ending) => results_screen.draw(edit stage, app, ending)
    _ if app.is_paused => help_screen.draw(edit stage, app.run)
    else => play_screen.draw(edit stage, app)
  }

  frame.put_frame((frame.columns - stage.columns) / 2, (frame.rows - stage.rows) / 2, stage)
}

// Which screen is showing, and what each key does.
import extra/term_ui as ui
import extra/tui { Key }
import ./app { App }
import ./path { Tile }
import ./scene

const frame_time = 33ms

type Command = hop(Tile) | shift_up | shift_down | quit

table command_for(key: Key) -> Command? {
  :char('l') or :char('L')          => :hop(:long)
  :char('s') or :char('S')          => :hop(:short)
  :char(' ') or :up                 => :shift_up
  :char('b') or :char('B') or :down => :shift_down
  :char('q') or :char('Q')          => :quit
  else                              => none
}

// This runs several times for each key or timer, so the state changes only inside a handler.
pub fn show(edit app: App) {
  ui.label("Distance {app.run.distance}  Scale {app.run.scale}  Lives {app.run.lives}")
  ui.canvas(
    (edit frame) => frame.put_frame(0, 0, scene.draw(frame.columns, app.run, app.last_hop, app.now))
  )
  if ui.every("frame", frame_time) { app.advance_to(ui.elapsed()) }
  ui.intercept_keys(event => {
    :key(key, :plain) = event else return false
    command = command_for(key) else return false
    app.advance_to(ui.elapsed())
    obey(edit app, command)
    true
  })
}

fn obey(edit app: App, command: Command) {
  match command {
    :hop(key) => app.hop(key)
    :shift_up => app.shift_up()
    :shift_down => app.shift_down()
    :quit => ui.quit()
  }
}

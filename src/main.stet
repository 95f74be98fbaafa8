// neverpath
//
// The Path That Never Repeats, a game for the terminal.
import cli
import io
import screen_io { ScreenIo }
import terminal
import unix { Process }
import extra/term_ui as ui
import ./app { App }
import ./view

// Hop along long and short tiles, in an order that never repeats.
data Options is cli.Cli {}

// How long the program has to finish after a signal such as SIGTERM.
const time_to_stop = 5s

// This is the only clock that shows a laptop's sleep, and setting the date doesn't move it.
fn uptime() -> Duration {
  Duration.from_ms(Process.read_clock(:since_boot) / 1_000_000)
}

// Takes over the terminal, runs the view until it ends, and then puts the terminal back.
fn run_on_screen(edit app: App) -> ui.Ending {
  (ending, received) = terminal.full_screen(time_to_stop, screen => with ScreenIo = screen.io() {
    ui.run(
      edit app,
      ui.Options { uses_mouse: false },
      (edit draft, edit provider) => with ui.View = edit provider {
        view.show(edit draft, uptime())
      },
    )
  })

  // If a signal stopped the program, it exits by that signal once main has returned.
  if received is some(signal) { Signals.exit_with_signal(signal) }
  ending
}

fn main() -> u8 {
  _ = cli.read<Options>("neverpath") catch e { return cli.report(e) }
  var app = App.new(uptime())
  ending = run_on_screen(edit app) catch e {
    return io.report(1, "neverpath: can't use the terminal: {e}")
  }

  match ending {
    :quit => 0
    :interrupted => 130  // as a shell reports Ctrl-C
  }
}

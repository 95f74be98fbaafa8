// The state of the program, and what the player can do to it. There are no ports here, so the
// caller says what time it is.
import ./path { Tile }
import ./run { Run }
import ./scene { Hop }

pub type App {
  pub readonly run: Run = Run.new(),
  // The instructions show during a pause, so the program starts in one.
  pub readonly is_paused: Bool = true,
  // How long the program had been running at the latest event.
  pub readonly now: Duration = 0s,
  pub readonly last_hop: Hop? = none,
  // The longest of the runs before this one, since the program started.
  pub readonly earlier_best: Size? = none,
}

pub fn App.new() -> App { App {} }

pub fn App.advance_to(edit self, now: Duration) {
  if not @is_paused { @run.pass_time(now - @now) }
  @now = now
}

pub fn App.hop(edit self, key: Tile) {
  if @is_paused { return }
  before = @run.distance
  @run.hop(key)
  if @run.distance > before { @last_hop = Hop { tile: key, at: @now } }
}

pub fn App.shift_up(edit self) {
  if not @is_paused { @run.shift_up() }
}

pub fn App.shift_down(edit self) {
  if not @is_paused { @run.shift_down() }
}

pub fn App.give_up(edit self) {
  @run.give_up()
  @is_paused = false
}

pub fn App.pause(edit self) { @is_paused = @run.status is not :over(_) }

// Ends a pause, or begins a new run if this one is over.
pub fn App.carry_on(edit self) {
  @is_paused = false
  if @run.status is not :over(_) { return }
  @earlier_best = max(@earlier_best else 0, @run.distance)
  @run = Run.new()
  @last_hop = none
}

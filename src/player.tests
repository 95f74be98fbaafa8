// A player for tests, who never makes a mistake and is never late.
import ./app { App }
import ./run { Run, Scale }

// Hops along the path, and shifts up to this scale as early as it can.
pub fn climb_to(edit app: App, scale: Scale) {
  while app.run.scale < scale {
    app.hop(app.run.next_group().tile)
    if app.run.scale < scale { app.shift_up() }
  }
}

// Returns a run that has climbed to this scale, and then taken this many more hops.
pub fn run_at(scale: Scale, hops: Int = 0) -> Run {
  var app = App.new(0s)
  app.carry_on()
  climb_to(edit app, scale)
  for _ in 0..hops { app.hop(app.run.next_group().tile) }
  app.run
}

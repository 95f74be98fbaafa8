// A player for tests, who never makes a mistake and is never late.
import ./run { Run, Scale }

// Shifts up as early as it can, and then takes this many more hops.
pub fn run_at(scale: Scale, hops: Int = 0) -> Run {
  var run = Run.new()
  while run.scale < scale {
    run.hop(run.next_group().tile)
    if run.scale < scale { run.shift_up() }
  }

  for _ in 0..hops { run.hop(run.next_group().tile) }
  run
}

// What the gap between two events was. An event is a frame or a key.
//
// There are two clocks. The program's own misses a laptop's sleep, and stands still while the game
// works through keys that came together, and then catches up all at once. The machine's uptime
// moves on through both.

// The game draws many frames a second, so a longer gap than this means that it didn't get to run.
const stop_threshold = 200ms

const freeze_threshold = 1s

// `length` is the time on the program's clock. `running` is the part of it that uses up the 0.6
// seconds after a stumble, an ending or a freeze.
pub type Gap =
  | frame(length: Duration, running: Duration)  // ordinary play
  | stop(length: Duration)  // a second or less, in which the game didn't run
  | freeze  // more than a second, in which the game didn't run
  | backlog  // more than a second that went on a freeze's keys, and counts for nothing

// Takes the time since the last event on each clock.
pub fn measure(program_time: Duration, machine_time: Duration, is_after_freeze: Bool) -> Gap {
  if machine_time > freeze_threshold { return :freeze }

  // A freeze's keys can take that long to work through, and that mustn't pause the game again.
  if program_time > freeze_threshold {
    return if is_after_freeze { :backlog } else { :freeze }
  }

  if max(program_time, machine_time) > stop_threshold { return :stop(program_time) }

  // The lesser leaves out any work on keys, during which nothing is drawn.
  :frame(program_time, min(program_time, machine_time))
}

test measure {
  200ms, 200ms, false => :frame(200ms, 200ms)
  150ms, 10ms, false  => :frame(150ms, 10ms)
  201ms, 201ms, false => :stop(201ms)
  33ms, 900ms, false  => :stop(33ms)
  1s, 1s, true        => :stop(1s)
  33ms, 1001ms, true  => :freeze
  1001ms, 0s, false   => :freeze
  1001ms, 0s, true    => :backlog
}

// Which keys count just after a freeze.

// A key doesn't say when it was typed, so any that comes this soon after a freeze counts as typed
// in it. The tide waits for as long.
const time_for_keys_to_arrive = 600ms

// Keys typed in a freeze mustn't cost a life, or throw away what the player hasn't seen. So they
// never hop, and they only shift or leave if the frozen screen had nothing to lose. To leave is to
// quit, or to start another run or practice. Any key can pause a run, carry it on or end it.
pub table Keys           | can_hop: Bool | can_shift: Bool | can_leave: Bool {
  fresh                  | true          | true            | true
  frozen_on_instructions | false         | true            | true
  frozen_elsewhere       | false         | false           | false
}

pub type AfterFreeze {
  // What the keys that come now count as.
  pub readonly keys: Keys = :fresh,
  // How much longer the game has to run until they're fresh again.
  pub readonly time_left: Duration = 0s,
}
  claim 0s <= @time_left <= 600ms
  claim (@keys is :fresh) == (@time_left == 0s)

// For a game that hasn't frozen lately.
pub fn AfterFreeze.over() -> AfterFreeze { AfterFreeze {} }

// For a freeze that has just ended. The instructions only count if their "Q quit" would have
// worked.
pub fn AfterFreeze.begin(was_on_instructions: Bool) -> AfterFreeze {
  AfterFreeze {
    keys: if was_on_instructions { :frozen_on_instructions } else { :frozen_elsewhere },
    time_left: time_for_keys_to_arrive,
  }
}

// Keys from the instructions can start a run, and then pause or end it. The ones behind them
// mustn't act on the screen that this brings up, which the player hasn't seen.
pub fn AfterFreeze.hold_back_keys(edit self) {
  if @keys is :frozen_on_instructions { @keys = :frozen_elsewhere }
}

// Returns how much of a gap the tide gains. It waits through any stop until the keys are fresh.
pub fn AfterFreeze.time_for_tide(self, length: Duration, running: Duration) -> Duration {
  if running < @time_left { 0s } else { length - @time_left }
}

pub fn AfterFreeze.run_down(edit self, running: Duration) {
  require running >= 0s

  if running < @time_left { @time_left -= running } else { self = AfterFreeze.over() }
}

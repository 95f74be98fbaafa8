// The state of the program, and what the player can do to it. There are no ports here, so the
// caller says what time it is.
import ./after_freeze { AfterFreeze }
import ./gap
import ./path { Tile, is_boundary }
import ./run { Run, Scale, is_same_but_for_scale, starting_lives }
import ./scene { Hop }

// The results ignore keys for this long, since some that were meant for the run may still come.
const min_time_on_results = 600ms

pub type App {
  pub readonly run: Run = Run.new(),
  // The instructions show during a pause, so the program starts in one.
  pub readonly is_paused: Bool = true,
  // How long the program had been running at the latest event.
  pub readonly now: Duration = 0s,
  // How long the machine had been on by then. src/gap.stet says how the two differ.
  uptime: Duration = 0s,
  // How long the player has had to look at this run's results.
  time_on_results: Duration = 0s,
  after_freeze: AfterFreeze = AfterFreeze.over(),
  pub readonly last_hop: Hop? = none,
  // The longest of the runs before this one, since the program started. Practice isn't a run.
  pub readonly earlier_best: Size? = none,
}
  // **A pause** holds the run still, whatever is pressed and however long it lasts.
  claim every pub method {
    if old @is_paused and @is_paused { @run == old @run }
  }
  // **The results** are never paused.
  claim if @is_paused { @run.status is not :over(_) }
  // **The results** stay until they've been up for 0.6 seconds, however the run ended.
  claim every pub method {
    if old @run.status is :over(_) and old @time_on_results < 600ms { @run == old @run }
  }
  // **The results'** time starts from nothing as the run ends, and goes no faster than the clock.
  claim if @run.status is not :over(_) { @time_on_results == 0s }
  claim every pub method {
    if @time_on_results > old @time_on_results {
      old @run.status is :over(_) and @time_on_results - old @time_on_results <= @now - old @now
    }
  }
  // **A stop** of more than 0.2 seconds, or a freeze, uses up none of the 0.6 seconds after an
  // ending, a freeze or a stumble.
  claim every pub method {
    if @now - old @now > 200ms or @uptime - old @uptime > 200ms {
      @time_on_results == old @time_on_results
        and @after_freeze.time_left >= old @after_freeze.time_left
        and (old @run.status is not :dazed(_) or @run.status == old @run.status)
    }
  }
  // **A freeze** leaves the run just as it was, and so does any other gap of more than a second.
  claim every pub method {
    if @now - old @now > 1s or @uptime - old @uptime > 1s { @run == old @run }
  }
  // **A freeze** pauses the run, unless it's over.
  claim every pub method {
    if (old self).was_frozen_until(@now, @uptime) { @is_paused or @run.status is :over(_) }
  }
  // **The 0.6 seconds after a freeze** are started by nothing else, and no key cuts them short.
  claim every pub method {
    if @after_freeze.time_left > old @after_freeze.time_left {
      (old self).was_frozen_until(@now, @uptime)
    }
  }
  claim every pub method {
    old @after_freeze.time_left - @after_freeze.time_left <= @now - old @now
  }
  // **Keys typed in any freeze** cost no lead, no life and no results.
  claim every pub method {
    if @after_freeze.keys is not :fresh {
      @run.lead >= old @run.lead
        and @run.lives >= old @run.lives
        and (old @run.status is not :over(_) or @run == old @run)
    }
  }
  // **Keys typed in any freeze** can't get from a run to a screen where the next could throw it
  // away. Once they've left a run they count as frozen elsewhere, as on the results, and stay so.
  claim if @run.status is :over(_) { @after_freeze.keys is not :frozen_on_instructions }
  claim every pub method {
    if @after_freeze.keys is :frozen_on_instructions {
      old @after_freeze.keys is not :frozen_elsewhere
        and (@is_in_run() or not (old self).is_in_run())
    }
  }
  // **Keys typed in a freeze that began elsewhere than the instructions** can only end the run.
  // Meanwhile the tide waits, though a daze wears off and a practice's time goes on.
  claim every pub method {
    if @after_freeze.keys is :frozen_elsewhere {
      @run.lead == old @run.lead
        and @run.lives == old @run.lives
        and @run.distance == old @run.distance
        and @run.position == old @run.position
        and @run.scale == old @run.scale
        and @run.waiting_scale == old @run.waiting_scale
        and (@now > old @now or @run.practice == old @run.practice)
        and @run.practice?.streak == (old @run.practice)?.streak
        and (@run.status == old @run.status
          or @run.status is :over(:gave_up)
          or (@now > old @now and old @run.status is :dazed(_)))
    }
  }
  // **The best run** is never forgotten.
  claim every pub method { (@earlier_best else 0) >= (old @earlier_best else 0) }
  // **The best run** is never changed by a practice.
  claim every pub method {
    if old @run.practice is not none { @earlier_best == old @earlier_best }
  }

pub fn App.new(uptime: Duration) -> App { App { uptime } }

// Just after a freeze, a gap in `now` alone is only the time that its keys took to work through.
spec fn App.was_frozen_until(self, now: Duration, uptime: Duration) -> Bool {
  uptime - @uptime > 1s or (now - @now > 1s and @after_freeze.time_left == 0s)
}

pub fn App.advance_to(edit self, now: Duration, uptime: Duration, is_visible: Bool) {
  require now >= @now, uptime >= @uptime

  spec passed = now - old @now
  spec is_freeze = (old self).was_frozen_until(now, uptime)
  spec is_stop = passed > 200ms or uptime - old @uptime > 200ms
  spec time_running = if is_stop { 0s } else { min(passed, uptime - old @uptime) }

  claim @now == now and @uptime == uptime
  claim @run.distance == old @run.distance and @run.lives == old @run.lives

  // Only a freeze pauses the game here. Keys count as typed in it for 0.6 seconds of running time.
  claim if not is_freeze { @is_paused == old @is_paused }
  claim if is_freeze and old @run.status is not :ready | :over(_) {
    @after_freeze.keys is :frozen_elsewhere
  }

  claim @after_freeze.time_left
    == if is_freeze { 600ms } else { max(old @after_freeze.time_left - time_running, 0s) }

  // The tide gains just the time since the last event, or since the keys became fresh. So none of
  // a pause is charged afterward.
  claim if not @is_paused and old @run.status is :hopping and @run.practice is none {
    @run.lead
      == if @after_freeze.keys is not :fresh {
        old @run.lead
      } else {
        max(old @run.lead - (passed - old @after_freeze.time_left), 0s)
      }
  }

  // A daze wears off as the game runs, so it never leaves the player stuck.
  claim if not @is_paused and old @run.status is :dazed(left) {
    if time_running < left {
      @run.status is :dazed(rest) and rest == left - time_running
    } else {
      @run.status is :stumbled
    }
  }

  // The results' time goes on whenever the game runs and the player can see them.
  claim @time_on_results
    == old @time_on_results
      + if old @run.status is :over(_) and is_visible { time_running } else { 0s }

  match gap.measure(now - @now, uptime - @uptime, @after_freeze.keys is not :fresh) {
    :frame(length, running) => @pass_time(length, running, is_visible)
    :stop(length) => @pass_time(length, 0s, is_visible)
    :freeze => @come_back_from_freeze()
    :backlog => {}
  }

  (@now, @uptime) = (now, uptime)
}

// Lets a gap of this length go by, of which only the `running` part uses up any 0.6 seconds.
fn App.pass_time(edit self, length: Duration, running: Duration, is_visible: Bool) {
  require 0s <= running <= length

  if @run.status is :over(_) {
    if is_visible { @time_on_results += running }
  } else if not @is_paused {
    @run.advance_tide(@after_freeze.time_for_tide(length, running))
    @run.wear_off_daze(running)
    @run.count_practice_time(length)
  }

  @after_freeze.run_down(running)
}

fn App.come_back_from_freeze(edit self) {
  @after_freeze = AfterFreeze.begin(was_on_instructions: @is_on_instructions() and @can_leave())
  @pause()
}

// True on the instructions before any hop or stumble, which say "Q quit".
fn App.is_on_instructions(self) -> Bool { @is_paused and @run.status is :ready }

fn App.can_hop(self) -> Bool { not @is_paused and @after_freeze.keys.can_hop }

fn App.can_shift(self) -> Bool { not @is_paused and @after_freeze.keys.can_shift }

// Quitting forgets the best run, and a practice replaces this one, so either has to be what the
// player's screen offered.
pub fn App.can_leave(self) -> Bool {
  claim result == @offers_leaving()

  has_seen_results = @run.status is :over(_) and @time_on_results >= min_time_on_results
  (has_seen_results or @is_on_instructions()) and @after_freeze.keys.can_leave
}

// True on results that the player has had time to see, and on the instructions before any hop or
// stumble.
spec fn App.offers_leaving(self) -> Bool {
  match @run.status {
    :over(_) => @time_on_results >= 600ms and @after_freeze.keys is :fresh
    :ready => @is_paused and @after_freeze.keys is not :frozen_elsewhere
    else => false
  }
}

// False on the results, and on the instructions before a run's first hop.
spec fn App.is_in_run(self) -> Bool {
  if @run.status is :ready { not @is_paused } else { @run.status is not :over(_) }
}

pub fn App.hop(edit self, key: Tile) {
  spec next = (old @run).next_group()
  spec costs_life =
    key != next.tile and old @run.status is not :stumbled and old @run.practice is none

  claim @is_paused == old @is_paused

  // Outside a pause or a freeze, the run gets the key that was pressed, and gets it once.
  claim if not @is_paused
      and @after_freeze.keys is :fresh
      and old @run.status is :ready | :hopping | :stumbled {
    @run.position == (if key == next.tile { next.end } else { next.start })
      and @run.lives == old @run.lives - if costs_life { 1 } else { 0 }
  }

  if not @can_hop() { return }
  before = @run.distance
  @run.hop(key)
  if @run.distance > before { @last_hop = Hop { tile: key, at: @now } }
}

pub fn App.shift_up(edit self) {
  claim @is_paused == old @is_paused and @run.distance == old @run.distance
  claim @run.lead == old @run.lead and @run.lives == old @run.lives

  // One key is one shift, even where the next scale is open too.
  spec is_allowed = not old @is_paused
    and old @after_freeze.keys is not :frozen_elsewhere
    and (old @run).can_shift_up()
  claim (@run.waiting_scale else @run.scale)
    == (old @run.waiting_scale else (old @run.scale + if is_allowed { 1 } else { 0 }))

  if @can_shift() { @run.shift_up() }
}

pub fn App.shift_down(edit self) {
  claim @is_paused == old @is_paused and @run.distance == old @run.distance
  claim @run.lead == old @run.lead and @run.lives == old @run.lives

  // One key takes back a waiting shift, or else goes down one scale.
  claim if not @is_paused
      and @after_freeze.keys is not :frozen_elsewhere
      and old @run.status is :ready | :hopping {
    @run.waiting_scale is none
      and @run.scale
        == if old @run.waiting_scale is none { max(old @run.scale - 1, 0) } else { old @run.scale }
  }

  if @can_shift() { @run.shift_down() }
}

// A digit starts a practice where the screen offers one, and otherwise it's a shift.
pub fn App.choose_scale(edit self, scale: Scale) {
  spec is_on_path = not old @is_paused and old @run.status is not :over(_)
  spec shifts = is_on_path
    and old @after_freeze.keys is not :frozen_elsewhere
    and old @run.practice is not none
    and old @run.status is :ready | :hopping

  // **A digit on the path** changes nothing but the scale, or the shift that's waiting.
  claim if is_on_path { is_same_but_for_scale(@run, old @run) and not @is_paused }

  claim if (old self).offers_leaving() {
    @run == Run.new_practice(scale)
      and not @is_paused
      and @earlier_best == (old self).best_after_leaving()
  } else if not shifts {
    self == old self
  } else if scale <= old @run.scale or is_boundary(scale, @run.position) {
    @run.scale == scale and @run.waiting_scale is none
  } else {
    @run.scale == old @run.scale and @run.waiting_scale == scale
  }

  if @can_leave() { @begin(Run.new_practice(scale)) } else if @can_shift() { @run.shift_to(scale) }
}

pub fn App.give_up(edit self) {
  @after_freeze.hold_back_keys()
  @run.give_up()
  @is_paused = false
}

pub fn App.pause(edit self) {
  claim @run == old @run and (@is_paused or @run.status is :over(_))

  if not @is_on_instructions() { @after_freeze.hold_back_keys() }
  @is_paused = @run.status is not :over(_)
}

// What the best is once this run has been left. A practice doesn't count, and nor does a run that
// ended before any hop or stumble.
spec fn App.best_after_leaving(self) -> Size? {
  if @run.practice is none and (@run.distance > 0 or @run.lives < 5) {
    max(@earlier_best else 0, @run.distance)
  } else {
    @earlier_best
  }
}

// Ends a pause, or begins a new run if this one is over and the player could see its results.
pub fn App.carry_on(edit self) {
  spec runs_again = old @run.status is :over(_) and (old self).offers_leaving()

  claim not @is_paused
  claim @run == if runs_again { Run.new() } else { old @run }
  claim @earlier_best
    == if runs_again { (old self).best_after_leaving() } else { old @earlier_best }

  @is_paused = false
  if @run.status is :over(_) and @can_leave() { @begin(Run.new()) }
}

// Leaves this run or practice for the next.
fn App.begin(edit self, take next: Run) {
  require @can_leave(), next.status is :ready

  was_played = @run.distance > 0 or @run.lives < starting_lives
  if was_played and not @run.is_practice() {
    @earlier_best = max(@earlier_best else 0, @run.distance)
  }

  (@run, @is_paused, @last_hop, @time_on_results) = (next, false, none, 0s)
}

// One run along the path. This module knows nothing about the screen or the clock.
import ./path { Group, Tile }

pub const starting_lives = 5

// A fast player's next keys are already on their way when they stumble, so those are ignored.
pub const daze_time = 600ms

pub type Ending = out_of_lives | gave_up

pub type Status =
  | ready  // before the first hop
  | hopping
  | dazed(Duration)  // just after a wrong key, with the time that's left
  | stumbled         // after the daze, until the right key
  | over(Ending)

pub type Run {
  pub readonly status: Status = :ready,
  // How many tiles are behind the player.
  pub readonly distance: Size = 0,
  pub readonly lives: Size = starting_lives,
}
  claim (@lives == 0) == (@status is :over(:out_of_lives))

pub fn Run.new() -> Run { Run {} }

// Returns what the player has to hop next.
pub fn Run.next_group(self) -> Group { path.group_at(0, @distance) }

pub fn Run.hop(edit self, key: Tile) {
  spec next = (old self).next_group()
  spec is_heard = old @status is :ready | :hopping | :stumbled

  // **The right key** takes the player over exactly one group, and costs no life.
  claim if is_heard and key == next.tile {
    @distance == next.end and @lives == old @lives and @status is :hopping
  }

  // **A wrong key** never moves the player, and one stumble costs one life at most.
  claim if not is_heard or key != next.tile { @distance == old @distance }
  claim @lives
    == old @lives - if key != next.tile and old @status is :ready | :hopping { 1 } else { 0 }

  if @status is :dazed(_) | :over(_) { return }
  group = @next_group()
  if key == group.tile {
    @distance = group.end
    @status = :hopping
  } else if @status is not :stumbled {
    @lives -= 1
    @status = if @lives == 0 { :over(:out_of_lives) } else { :dazed(daze_time) }
  }
}

pub fn Run.pass_time(edit self, time: Duration) {
  require time >= 0s

  claim @distance == old @distance and @lives == old @lives

  if @status is :dazed(left) {
    @status = if time < left { :dazed(left - time) } else { :stumbled }
  }
}

pub fn Run.give_up(edit self) {
  if @status is not :over(_) { @status = :over(:gave_up) }
}

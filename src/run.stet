// One run along the path. A practice is a run with no tide, no lives and every scale open. This
// module knows nothing about the screen or the clock.
import ./pace
import ./path { Group, Tile, is_boundary }
import ./practice { Practice, starting_position }

pub const top_scale = 9

pub type Scale = Int where 0 <= it <= top_scale

pub const starting_lives = 5

// A fast player's next keys are already on their way when they stumble, so those are ignored.
const daze_time = 600ms

// The tide is never further behind than this, so an easy stretch can't pay for a hard one.
pub const max_lead = 5s

pub type Ending = caught | out_of_lives | gave_up

pub type Status =
  | ready  // before the first hop
  | hopping
  | dazed(Duration)  // just after a wrong key, with the time that's left
  | stumbled         // after the daze, until the right key
  | over(Ending)

// Claims spell out the cases of these two, so that a slip here can't change them as well.

// True while the player is standing on the path, where they can shift or stumble.
pub fn Status.is_on_feet(self) -> Bool { self is :ready | :hopping }

// True from a stumble until the right key.
pub fn Status.is_recovering(self) -> Bool { self is :dazed(_) | :stumbled }

pub type Run {
  pub readonly status: Status = :ready,
  // This is none in an ordinary run.
  pub readonly practice: Practice? = none,
  // How many tiles of the path are behind the player.
  pub readonly position: Size = 0,
  // How many of those they hopped, since a practice begins partway along.
  pub readonly distance: Size = 0,
  pub readonly lives: Size = starting_lives,
  // How long the tide will take to reach the player, if they stand still.
  pub readonly lead: Duration = max_lead,
  pub readonly scale: Scale = 0,
  // The scale that the player asked for while they were inside one of its groups.
  pub readonly waiting_scale: Scale? = none,
  pub readonly distance_by_scale: [Size; top_scale + 1] = [0; top_scale + 1],
  pub readonly hops_by_scale: [Size; top_scale + 1] = [0; top_scale + 1],
  pub readonly stumbles_by_scale: [Size; top_scale + 1] = [0; top_scale + 1],
}
  // The player is never partway through a group of their own scale.
  claim is_boundary(@scale, @position)
  // A shift waits only where the two scales don't share a boundary, so only a shift up does.
  claim if @waiting_scale is some(target) { target > @scale and not is_boundary(target, @position) }
  // Only a practice can skip a scale.
  claim if @practice is none and @waiting_scale is some(target) { target == @scale + 1 }
  claim @distance_by_scale.sum() == @distance
  // Hops and stumbles are counted from nothing, and nothing is lost before the first.
  claim if @status is :ready { @hops_by_scale.sum() == 0 and @stumbles_by_scale.sum() == 0 }
  claim if @status is :ready { @lead == 5s and @lives == 5 }
  // The distance is how far the player really went.
  claim if @practice is none { @position == @distance }
  claim every method { @position - old @position == @distance - old @distance }
  // **A practice** has no tide or lives, so it only ends if the player gives up.
  claim if @practice is not none {
    @lead == 5s and @lives == 5 and @status is not :over(:caught | :out_of_lives)
  }
  // A run stays a run, and a practice remembers the scale that was chosen.
  claim every method { @practice?.first_scale == (old @practice)?.first_scale }
  claim every method {
    // **Shared boundaries.** The scale changes only where the old one and the new one both have
    // one.
    if @scale != old @scale {
      is_boundary(old @scale, @position) and is_boundary(@scale, @position)
    }
  }
  // Distance is never lost, and only ever counts at the scale where the player was.
  claim every method {
    @distance >= old @distance and every scale in 0..=top_scale {
      @distance_by_scale[scale] - (old @distance_by_scale)[scale]
        == if scale == old @scale { @distance - old @distance } else { 0 }
    }
  }
  // A hop counts once, at the scale where it began.
  claim every method {
    every scale in 0..=top_scale {
      @hops_by_scale[scale] - (old @hops_by_scale)[scale]
        == if scale == old @scale and @distance > old @distance { 1 } else { 0 }
    }
  }
  // A stumble counts once, where the player stood, however many wrong keys follow it.
  claim every method {
    every scale in 0..=top_scale {
      @stumbles_by_scale[scale] - (old @stumbles_by_scale)[scale]
        == if scale == old @scale
            and old @status is :ready | :hopping
            and @status is :dazed(_) | :over(:out_of_lives) {
              1
            } else {
              0
            }
    }
  }
  // **In a row.** A hop adds one to the streak, a stumble ends it, and nothing else changes it.
  claim every method {
    if @practice is some(after) and old @practice is some(before) {
      after.longest_streak == max(before.longest_streak, after.streak)
        and after.streak
          == if @status is :dazed(_) and old @status is :ready | :hopping {
            0
          } else {
            before.streak + if @distance > old @distance { 1 } else { 0 }
          }
    }
  }
  // The results of a run that's over are final.
  claim every method {
    if old @status is :over(_) { self == old self }
  }
  claim if @status is :dazed(left) { 0s < left <= 600ms }
  claim @lives <= 5
  claim if @practice is none { @lives + @stumbles_by_scale.sum() == 5 }
  claim (@lives == 0) == (@status is :over(:out_of_lives))
  claim 0s <= @lead <= max_lead and (@lead == 0s) == (@status is :over(:caught))

pub fn Run.new() -> Run {
  claim result.status is :ready and result.distance == 0 and result.scale == 0
  claim result.lives == 5 and result.lead == 5s and result.practice is none

  Run {}
}

pub fn Run.new_practice(scale: Scale) -> Run {
  claim result.status is :ready and result.distance == 0 and result.scale == scale
  claim result.position == starting_position(scale) and result.practice == Practice.new(scale)

  Run { practice: Practice.new(scale), position: starting_position(scale), scale }
}

pub fn Run.is_practice(self) -> Bool { @practice is not none }

// Returns what the player has to hop next.
pub fn Run.next_group(self) -> Group {
  claim result.start == @position and result.tile == path.place_of(@scale, @position).tile
  claim result.end == @position + path.size_of(result.tile, @scale)

  path.group_at(@scale, @position)
}

// **No guessing.** The tiles that a hop crosses are the ones that its key turns into by the
// replacement rule, whatever shifts and stumbles came before.
pub proof fn key_follows_from_rule(run: Run, rounds: Size) {
  require run.scale <= rounds, run.position < path.grown(:long, rounds).size

  claim if run.next_group() returns next {
    next.end <= path.grown(:long, rounds).size
      and path.grown(:long, rounds)[run.position..next.end] == path.grown(next.tile, run.scale)
  }

  path.place_is_on_path(run.scale, run.position, rounds)
}

pub fn Run.hop(edit self, key: Tile) {
  spec next = (old self).next_group()
  spec is_heard = old @status is :ready | :hopping | :stumbled
  spec is_stumble = key != next.tile and old @status is :ready | :hopping

  // No key brings the tide closer.
  claim @lead >= old @lead
  claim @lead
    == if is_heard and key == next.tile {
      min(old @lead + pace.time_to_cover(next), 5s)
    } else {
      old @lead
    }

  // **The right key** takes the player over exactly one group, and costs no life.
  claim if is_heard and key == next.tile {
    @position == next.end and @lives == old @lives and @status is :hopping
  }

  // A waiting shift takes effect when the player lands on a boundary of its scale, and nothing else
  // changes the scale.
  claim if old @waiting_scale is some(target) and is_boundary(target, @position) {
    @scale == target and @waiting_scale is none
  } else {
    @scale == old @scale and @waiting_scale == old @waiting_scale
  }

  // That's the first such boundary, since no hop jumps over one.
  claim if old @waiting_scale is some(target) {
    every passed in old @position..@position { not is_boundary(target, passed) }
  }

  // A shift of one scale never waits for more than one hop.
  claim if is_heard and key == next.tile and old @waiting_scale == old @scale + 1 {
    @scale == old @scale + 1
  }

  // **A wrong key** never moves the player, and one stumble costs one life at most.
  claim if not is_heard or key != next.tile {
    @distance == old @distance and @scale == old @scale and @waiting_scale == old @waiting_scale
  }

  claim @lives == old @lives - if is_stumble and @practice is none { 1 } else { 0 }

  // A stumble dazes the player, so that the keys already on their way can't cost more lives.
  claim if is_stumble { @status is :over(:out_of_lives) or @status == :dazed(600ms) }
  claim if not is_stumble and @distance == old @distance { @status == old @status }

  if @status is :dazed(_) | :over(_) { return }
  group = @next_group()
  if key == group.tile {
    proof path.hop_lands_on_boundary(@scale, @position)
    proof path.hop_skips_no_boundary(@scale, @position, @waiting_scale else @scale)
    @distance_by_scale[@scale] += group.end - group.start
    @hops_by_scale[@scale] += 1
    @distance += group.end - group.start
    @position = group.end
    @lead = min(@lead + pace.time_to_cover(group), max_lead)
    @status = :hopping
    if edit @practice is some(practice) { practice.count_hop() }
    if @waiting_scale.take() is some(target) { @shift_or_wait(target) }
  } else if @status.is_on_feet() {
    @stumbles_by_scale[@scale] += 1
    if edit @practice is some(practice) { practice.count_stumble() } else { @lives -= 1 }
    @status = if @lives == 0 { :over(:out_of_lives) } else { :dazed(daze_time) }
  }
}

// **The rule of shifts.** The player is always on a boundary of their own scale. If this scale
// shares it, they shift now. Otherwise the shift waits, and each hop tries it again.
fn Run.shift_or_wait(edit self, scale: Scale) {
  proved require @status is :ready | :hopping, @practice is not none or scale == @scale + 1

  if path.starts_group(scale, @position) {
    (@scale, @waiting_scale) = (scale, none)
  } else {
    @waiting_scale = scale
  }
}

pub fn Run.is_open(self, scale: Scale) -> Bool { @is_practice() or pace.is_open(scale, @distance) }

pub fn Run.can_shift_up(self) -> Bool {
  // Nothing else refuses a shift up.
  claim result
    == (@status is :ready | :hopping
      and @scale < 9
      and (@practice is not none
        or pace.tiles_per_minute(@distance) >= 50 * path.size_of(:long, @scale + 1)))

  @status.is_on_feet() and @scale < top_scale and @is_open(@scale + 1)
}

// Shifts up now if both scales have a boundary here, and otherwise after the next hop.
pub fn Run.shift_up(edit self) {
  spec is_allowed = (old self).can_shift_up() and old @waiting_scale is none
  spec is_shared = is_boundary(old @scale + 1, old @position)

  claim @distance == old @distance and @lives == old @lives
  claim @lead == old @lead and @status == old @status
  claim @scale == old @scale + if is_allowed and is_shared { 1 } else { 0 }
  claim @waiting_scale
    == if is_allowed and not is_shared { some(old @scale + 1) } else { old @waiting_scale }

  if @can_shift_up() and @waiting_scale is none { @shift_or_wait(@scale + 1) }
}

// Takes back a shift that's waiting, or else shifts down, which never has to wait.
pub fn Run.shift_down(edit self) {
  spec is_allowed = old @status is :ready | :hopping

  claim @distance == old @distance and @lives == old @lives
  claim @lead == old @lead and @status == old @status
  claim @scale
    == if is_allowed and old @waiting_scale is none { max(old @scale - 1, 0) } else { old @scale }
  claim @waiting_scale == if is_allowed { none } else { old @waiting_scale }

  if not @status.is_on_feet() { return }
  if @waiting_scale is not none { @waiting_scale = none } else if @scale > 0 { @scale -= 1 }
}

pub spec fn is_same_but_for_scale(run: Run, other: Run) -> Bool {
  run == Run { ..other, scale: run.scale, waiting_scale: run.waiting_scale }
}

// In a practice, shifts to any scale at its first boundary, in place of any shift that's waiting.
pub fn Run.shift_to(edit self, scale: Scale) {
  spec is_allowed = old @practice is not none and old @status is :ready | :hopping

  // **It's the same practice,** with the same place, streak, counts and time, and it hasn't ended.
  claim is_same_but_for_scale(self, old self)

  claim if not is_allowed {
    self == old self
  } else if scale <= old @scale or is_boundary(scale, @position) {
    @scale == scale and @waiting_scale is none
  } else {
    @scale == old @scale and @waiting_scale == scale
  }

  if @is_practice() and @status.is_on_feet() { @shift_or_wait(scale) }
}

// The tide waits for the first hop, and for a player who has stumbled.
pub fn Run.advance_tide(edit self, time: Duration) {
  require time >= 0s

  claim self == Run { ..old self, lead: @lead, status: @status }
  claim if old @status is :hopping and @practice is none {
    @lead == max(old @lead - time, 0s) and @status is :hopping | :over(:caught)
  } else {
    self == old self
  }

  if @status is not :hopping or @is_practice() { return }
  if time < @lead { @lead -= time } else { (@lead, @status) = (0s, :over(:caught)) }
}

pub fn Run.wear_off_daze(edit self, time: Duration) {
  require time >= 0s

  claim self == Run { ..old self, status: @status }
  claim match old @status {
    :dazed(left) if time < left => @status is :dazed(rest) and rest == left - time
    :dazed(_) => @status is :stumbled
    else => @status == old @status
  }

  if @status is :dazed(left) {
    @status = if time < left { :dazed(left - time) } else { :stumbled }
  }
}

// Counts this time toward a practice's speed.
pub fn Run.count_practice_time(edit self, time: Duration) {
  require time >= 0s

  claim self == Run { ..old self, practice: @practice }

  if @status is not :over(_) and edit @practice is some(practice) { practice.pass_time(time) }
}

pub fn Run.give_up(edit self) {
  claim @status is :over(_) and @distance == old @distance and @scale == old @scale
  claim if old @status is not :over(_) { @status is :over(:gave_up) }

  if @status is not :over(_) { @status = :over(:gave_up) }
}

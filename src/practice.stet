// What a practice has that a run doesn't.
import ./pace
import ./path { is_boundary }
import ./run { Scale }

pub type Practice {
  // The scale that the player chose, which shifts don't change.
  pub readonly first_scale: Scale,
  // The hops since the last stumble, or since the start.
  pub readonly streak: Size = 0,
  pub readonly longest_streak: Size = 0,
  // The time played since the first hop, which is none until then.
  pub readonly time_played: Duration? = none,
  // What that came to at the latest hop.
  pub readonly time_to_last_hop: Duration = 0s,
}
  claim @streak <= @longest_streak
  claim every method { @longest_streak == max(old @longest_streak, @streak) }

pub fn Practice.new(first_scale: Scale) -> Practice {
  claim result.first_scale == first_scale and result.longest_streak == 0

  Practice { first_scale }
}

pub fn Practice.count_hop(edit self) {
  @streak += 1
  @longest_streak = max(@longest_streak, @streak)
  @time_to_last_hop = @time_played else 0s
  @time_played = @time_to_last_hop
}

pub fn Practice.count_stumble(edit self) { @streak = 0 }

pub fn Practice.pass_time(edit self, time: Duration) {
  @time_played = @time_played.map(played => played + time)
}

// Returns the player's speed over this many hops, or none if they took too little time to tell.
pub fn Practice.taps_per_second(self, hops: Int) -> F64? {
  if @time_to_last_hop < 1s { return none }
  F64(hops - 1) / @time_to_last_hop.float_seconds()
}

// Returns the scale's first boundary at or after the distance where it opens in a run.
pub fn starting_position(scale: Scale) -> Size {
  claim is_boundary(scale, result) and pace.is_open(scale, result)
  claim every earlier in 0..result {
    not (is_boundary(scale, earlier) and pace.is_open(scale, earlier))
  }

  var position = 0
  while not (pace.is_open(scale, position) and path.starts_group(scale, position)) { position += 1 }
  position
}

expect (starting_position(0), starting_position(5), starting_position(9)) == (0, 424, 3893)

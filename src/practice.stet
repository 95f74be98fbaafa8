// What a practice has that a run doesn't.
import ./pace
import ./path { is_boundary }
import ./run { Scale }

pub type Practice {
  // The scale that the player chose, which shifts don't change.
  pub readonly first_scale: Scale,
  // The hops since the last stumble, or since the start.
  pub readonly streak: Size = 0,
  pub readonly longest_streak: Size = 0,
}
  claim @streak <= @longest_streak
  claim every method { @longest_streak == max(old @longest_streak, @streak) }

pub fn Practice.new(first_scale: Scale) -> Practice { Practice { first_scale } }

pub fn Practice.count_hop(edit self) {
  @streak += 1
  @longest_streak = max(@longest_streak, @streak)
}

pub fn Practice.count_stumble(edit self) { @streak = 0 }

// Returns the scale's first boundary at or after the distance where it opens in a run.
pub fn starting_position(scale: Scale) -> Size {
  claim is_boundary(scale, result) and pace.is_open(scale, result)
  claim every earlier in 0..result {
    not (is_boundary(scale, earlier) and pace.is_open(scale, earlier))
  }

  var position = 0
  while not (pace.is_open(scale, position) and path.starts_group(scale, position)) { position += 1 }
  position
}

expect (starting_position(0), starting_position(5), starting_position(9)) == (0, 424, 3893)

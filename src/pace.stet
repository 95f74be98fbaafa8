// How fast the player has to go. The pace depends only on the distance, so a quick player doesn't
// have to wait for the game to catch up.
import ./path { Group }

const starting_pace = 70

// A scale opens when the pace would cover this many of its long groups in a minute.
const opening_rate = 50

// The average group is this much larger at each scale.
const golden_ratio = 1.618033988749895

// The root makes the first few scales come quickly. After that, each lasts about twenty seconds.
pub fn tiles_per_minute(distance: Size) -> Int {
  claim result >= starting_pace

  // The pace is 70 + 8√distance + distance, rounded down.
  spec root = result - 70 - distance
  claim root >= 0 and root * root <= 8 * 8 * distance < (root + 1) * (root + 1)

  starting_pace + (64 * distance).isqrt() + distance
}

// Returns how long the pace takes to cover a group, which is what a hop over it gains on the tide.
pub fn time_to_cover(group: Group) -> Duration {
  claim if group.start <= group.end { result >= 0s }

  // That's exact to the microsecond, rounded down. A Duration has a limit, so this leaves out
  // groups of billions of tiles. The largest that a player can hop has 89.
  spec pace = tiles_per_minute(group.start)
  claim if 0 <= group.end - group.start <= 1_000_000_000 {
    result.micros() * pace <= 60_000_000 * (group.end - group.start) < (result.micros() + 1) * pace
  }

  1m * (group.end - group.start) / tiles_per_minute(group.start)
}

pub fn is_open(scale: Size, distance: Size) -> Bool {
  claim result == (tiles_per_minute(distance) >= 50 * path.size_of(:long, scale))

  tiles_per_minute(distance) >= opening_rate * path.group_size(:long, scale)
}

// Returns how fast the player has to tap to keep up, on average.
pub fn taps_per_second(scale: Size, distance: Size) -> F64 {
  F64(tiles_per_minute(distance)) / 60.0 / golden_ratio.powi(scale)
}

pub proof fn pace_always_rises(distance: Size, later: Size) {
  require distance < later

  claim if tiles_per_minute(distance) returns pace and tiles_per_minute(later) returns later_pace {
    pace < later_pace
  }
}

// A scale that's open stays open, and so do all of those below it.
pub proof fn scales_stay_open(scale: Size, distance: Size, lower: Size, later: Size) {
  require lower <= scale, distance <= later

  claim if is_open(scale, distance) returns true and is_open(lower, later) returns is_still_open {
    is_still_open
  }

  path.sizes_grow(lower, scale)
}

expect tiles_per_minute(0) == 70 and tiles_per_minute(100) == 250
expect time_to_cover(Group { tile: :long, start: 100, end: 105 }) == 1200ms
expect not is_open(1, 7) and is_open(1, 8)

test "each shift up cuts the tapping by more than a third" (distance: u32) {
  scale: Size = each(0..9)
  expect 3.0 * taps_per_second(scale + 1, Int(distance))
    <= 2.0 * taps_per_second(scale, Int(distance))
}

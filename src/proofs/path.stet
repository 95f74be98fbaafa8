// What's proved about the path, in terms of the replacement rule.
part of path

// **Exact cover.** However far the path is laid, the tiles beneath a group are the ones that its
// own tile turns into. At scale 0, this says that each tile is the one that the rule puts there.
pub proof fn group_covers_its_tiles(scale: Size, position: Size, rounds: Size) {
  require scale <= rounds, position < grown(:long, rounds).size

  claim if group_at(scale, position) returns group {
    group.end <= grown(:long, rounds).size
      and grown(:long, rounds)[group.start..group.end] == grown(group.tile, scale)
  }

  place_is_on_path(scale, position, rounds)
}

// **No gaps or overlaps.** A position is inside a group exactly if that's the group found for it.
pub proof fn groups_divide_the_path(scale: Size, position: Size, other: Size) {
  claim if group_at(scale, position) returns group and group_at(scale, other) returns found {
    (group.start <= other < group.end) == (found == group)
  }

  spec place = place_of(scale, position)
  if place.start <= other < place.start + size_of(place.tile, scale) {
    same_place_throughout(scale, position, other)
  }
}

// A group ends where another starts. If it's short, the group above it ends there too.
pub proof fn hop_lands_on_boundary(scale: Int, position: Int) {
  require scale >= 0, position >= 0, is_boundary(scale, position)

  spec tile = place_of(scale, position).tile
  spec end = position + size_of(tile, scale)
  claim is_boundary(scale, end)
  claim (tile is :long) == is_boundary(scale + 1, position)
  claim if tile is :short { is_boundary(scale + 1, end) }

  end_is_boundary(scale, position)
}

// A hop never jumps over a boundary of a larger scale.
pub proof fn hop_skips_no_boundary(scale: Int, position: Int, larger: Int) {
  require 0 <= scale <= larger, position >= 0, is_boundary(scale, position)

  spec end = position + size_of(place_of(scale, position).tile, scale)
  claim every inside in position + 1..end { not is_boundary(larger, inside) } by {
    same_place_throughout(scale, position, inside)
    boundaries_nest(scale, larger, inside)
  }
}

proof fn boundaries_nest(scale: Int, larger: Int, position: Int) {
  require 0 <= scale <= larger, position >= 0
  decreases larger - scale

  claim if is_boundary(larger, position) { is_boundary(scale, position) }

  if scale < larger { boundaries_nest(scale + 1, larger, position) }
}

// **Fewer taps.** Wherever two taps begin, they go as far as three or four do at the scale below.
pub proof fn shifting_up_saves_taps(scale: Size, position: Size) {
  require is_boundary(scale + 1, position)

  spec end = after_hops(scale + 1, position, 2)
  claim end == after_hops(scale, position, 3) or end == after_hops(scale, position, 4)

  // Each group has one part or two, and a short group is always followed by a long one.
  spec middle = after_hops(scale + 1, position, 1)
  hop_lands_on_boundary(scale + 1, position)
  group_spells_its_keys(scale, 1, position)
  group_spells_its_keys(scale, 1, middle)
}

pub spec data Spot { rounds: Int, position: Int }

pub spec fn breaks_period(spot: Spot, from: Int, period: Int) -> Bool {
  tiles = grown(:long, spot.rounds)
  0 <= from <= spot.position
    and 0 < period
    and spot.position + period < tiles.size
    and tiles[spot.position] != tiles[spot.position + period]
}

// **No loop.** Wherever a loop is said to begin, and however long it's said to be, some later tile
// differs from the one that's a loop further on.
pub proof fn path_never_loops(from: Size, period: Size) {
  require period > 0

  claim any spot: Spot { breaks_period(spot, from, period) }

  // The path begins with long + short + long groups of any scale. Its first two groups and its last
  // two spell the same tiles as far as `fork`, and then differ, which a loop wouldn't allow.
  spec scale = from + period + 1
  spec long = grown(:long, scale)
  spec short = grown(:short, scale)
  spec fork = long.size + short.size - 2
  grown_size(scale)
  grown_splits(scale)
  swapping_changes_only_the_end(scale)

  // This is the layout that the two spots below are taken from.
  prove grown(:long, scale + 2) == long + short + long
  prove breaks_period(Spot { rounds: scale + 2, position: fork - period }, from, period)
    or breaks_period(Spot { rounds: scale + 2, position: long.size + fork - period }, from, period)
}

proof fn swapping_changes_only_the_end(scale: Int) {
  require scale >= 0

  spec long_first = grown(:long, scale) + grown(:short, scale)
  spec short_first = grown(:short, scale) + grown(:long, scale)
  spec fork = long_first.size - 2
  claim fork >= 0 and long_first[..fork] == short_first[..fork]
  claim long_first[fork] != short_first[fork]

  if scale > 0 {
    swapping_changes_only_the_end(scale - 1)
    grown_splits(scale - 1)
  }
}

proof fn grown_splits(rounds: Int) {
  require rounds >= 0

  claim grown(:long, rounds + 1) == grown(:long, rounds) + grown(:short, rounds)
  claim grown(:short, rounds + 1) == grown(:long, rounds)

  if rounds > 0 { grown_splits(rounds - 1) }
}

proof fn grown_size(rounds: Int) {
  require rounds >= 0

  claim grown(:long, rounds).size == size_of(:long, rounds)
  claim grown(:short, rounds).size == size_of(:short, rounds)

  if rounds > 0 {
    grown_size(rounds - 1)
    grown_splits(rounds - 1)
  }
}

pub proof fn sizes_grow(lower: Int, scale: Int) {
  require 0 <= lower <= scale

  claim size_of(:long, lower) <= size_of(:long, scale)

  if lower < scale { sizes_grow(lower, scale - 1) }
}

proof fn place_has_position(scale: Int, position: Int) {
  require scale >= 0, position >= 0
  decreases max(position - scale, 0)

  spec place = place_of(scale, position)
  claim 0 <= place.start <= position < place.start + size_of(place.tile, scale)

  if position >= size_of(:long, scale) { place_has_position(scale + 1, position) }
}

proof fn same_place_throughout(scale: Int, position: Int, other: Int) {
  require scale >= 0, position >= 0
  require place_of(scale, position).start <= other
  require other < place_of(scale, position).start + size_of(place_of(scale, position).tile, scale)
  decreases max(position - scale, 0)

  claim place_of(scale, other) == place_of(scale, position)

  if position >= size_of(:long, scale) { same_place_throughout(scale + 1, position, other) }
}

proof fn end_is_boundary(scale: Int, position: Int) {
  require scale >= 0, position >= 0

  spec place = place_of(scale, position)
  spec end = place.start + size_of(place.tile, scale)
  claim is_boundary(scale, end)

  place_has_position(scale, position)
  if place_of(scale, end).start < end {
    same_place_throughout(scale, position, end - 1)
    same_place_throughout(scale, end, end - 1)
  }
}

pub proof fn place_is_on_path(scale: Int, position: Int, rounds: Int) {
  require 0 <= scale <= rounds, 0 <= position < grown(:long, rounds).size
  decreases rounds - scale

  spec place = place_of(scale, position)
  spec end = place.start + size_of(place.tile, scale)
  claim 0 <= place.start and end <= grown(:long, rounds).size
  claim grown(:long, rounds)[place.start..end] == grown(place.tile, scale)

  grown_size(scale)
  if scale < rounds {
    place_is_on_path(scale + 1, position, rounds)
    grown_splits(scale)
  }
}

// **The same rule at every scale.** The keys that cross a group from `height` scales below it are
// the ones that its letter turns into after that many rounds.
pub proof fn group_spells_its_keys(scale: Int, height: Int, start: Int) {
  require scale >= 0, height >= 0, start >= 0, is_boundary(scale + height, start)
  decreases height

  spec tile = place_of(scale + height, start).tile
  spec keys = grown(tile, height)
  claim is_boundary(scale, start)
  claim after_hops(scale, start, keys.size) == start + size_of(tile, scale + height)
  claim every hops, key in keys { place_of(scale, after_hops(scale, start, hops)).tile == key }

  if height > 0 {
    spec below = scale + height - 1
    spec middle = start + size_of(:long, below)
    spec first = grown(:long, height - 1)
    grown_splits(height - 1)

    // Every group begins with a long one of the scale below, and a long one goes on with a short.
    prove place_of(below, start) == Place { tile: :long, start }
    group_spells_its_keys(scale, height - 1, start)
    if tile is :long {
      same_place_throughout(scale + height, start, middle)
      group_spells_its_keys(scale, height - 1, middle)
      hops_add_up(scale, start, first.size, keys.size)
      prove every hops in first.size..keys.size {
        place_of(scale, after_hops(scale, start, hops)).tile == keys[hops]
      } by {
        hops_add_up(scale, start, first.size, hops)
      }
    }
  }
}

pub proof fn hops_add_up(scale: Int, start: Int, first: Int, total: Int) {
  require 0 <= first <= total
  decreases total

  claim after_hops(scale, start, total)
    == after_hops(scale, after_hops(scale, start, first), total - first)

  if first < total { hops_add_up(scale, start, first, total - 1) }
}

pub proof fn hops_go_forward(scale: Int, start: Int, fewer: Int, more: Int) {
  require scale >= 0, start >= 0, is_boundary(scale, start), 0 <= fewer <= more
  decreases more

  spec end = after_hops(scale, start, more)
  claim end >= start and is_boundary(scale, end)
  claim after_hops(scale, start, fewer) + more - fewer <= end

  if more > 0 {
    hops_go_forward(scale, start, min(fewer, more - 1), more - 1)
    end_is_boundary(scale, after_hops(scale, start, more - 1))
  }
}

// The first hop that reaches a boundary lands exactly on it.
pub proof fn no_boundary_is_skipped(scale: Int, start: Int, hops: Int, position: Int) {
  require scale >= 0, 0 <= start <= position, hops >= 0
  require is_boundary(scale, start), is_boundary(scale, position)
  require position <= after_hops(scale, start, hops)
  require hops == 0 or after_hops(scale, start, hops - 1) < position

  claim after_hops(scale, start, hops) == position

  if position < after_hops(scale, start, hops) {
    hops_go_forward(scale, start, 0, hops - 1)
    same_place_throughout(scale, after_hops(scale, start, hops - 1), position)
  }
}

pub proof fn group_starts_on_boundary(scale: Int, position: Int) {
  require scale >= 0, position >= 0

  spec place = place_of(scale, position)
  claim place.start >= 0 and place_of(scale, place.start) == place

  same_place_throughout(scale, position, place.start)
}

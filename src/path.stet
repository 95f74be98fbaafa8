// The path, and its groups at every scale.
//
// The replacement rule turns a long tile into a long and a short, and a short into a long. A group
// at scale n is the stretch of path that one tile turns into after n rounds of that, so the groups
// at scale 0 are the tiles themselves. Positions and sizes count those tiles.
part proofs/path

pub table Tile | letter: Str {
  long         | "L"
  short        | "S"
}

// `tile` is the tile that this group counts as, and `end` is just past it.
pub data Group { tile: Tile, start: Size, end: Size }

// The replacement rule, as the spec words it.
pub spec fn replaced(tiles: [Tile]) -> [Tile] {
  tiles.flat_map(tile => if tile is :long { [Tile.long, Tile.short] } else { [Tile.long] })
}

// What one tile turns into. The path is what a long tile turns into, as the rounds go on.
pub spec fn grown(tile: Tile, rounds: Int) -> [Tile] {
  if rounds <= 0 { [tile] } else { replaced(grown(tile, rounds - 1)) }
}

pub spec fn size_of(tile: Tile, scale: Int) -> Int {
  claim result >= 1
  claim if tile is :long { result > scale }

  if scale <= 0 { return 1 }
  size_of(:long, scale - 1) + if tile is :long { size_of(:short, scale - 1) } else { 0 }
}

pub spec data Place { tile: Tile, start: Int }

// The group that covers a position, found from the group above it.
pub spec fn place_of(scale: Int, position: Int) -> Place {
  decreases max(position - scale, 0)

  if position < size_of(:long, scale) { return Place { tile: :long, start: 0 } }
  above = place_of(scale + 1, position)
  middle = above.start + size_of(:long, scale)
  if above.tile is :long and position >= middle { return Place { tile: :short, start: middle } }
  Place { tile: :long, start: above.start }
}

pub spec fn is_boundary(scale: Int, position: Int) -> Bool {
  place_of(scale, position).start == position
}

// Where a player at this scale lands after this many hops.
pub spec fn after_hops(scale: Int, start: Int, hops: Int) -> Int {
  if hops <= 0 { return start }
  place = place_of(scale, after_hops(scale, start, hops - 1))
  place.start + size_of(place.tile, scale)
}

// Applies the replacement rule once.
pub fn replace_tiles(tiles: [Tile]) -> List<Tile> {
  claim result == replaced(tiles)

  var next = List<Tile>()
  for tile in tiles {
    next.push(:long)
    if tile is :long { next.push(:short) }
  }

  next
}

// Returns true if a group at this scale starts at this position.
pub fn starts_group(scale: Size, position: Size) -> Bool {
  claim result == is_boundary(scale, position)

  group_at(scale, position).start == position
}

// Returns how many tiles a group covers.
pub fn group_size(tile: Tile, scale: Size) -> Size {
  claim result == size_of(tile, scale)

  var long = 1, short = 1
  for level in 0..scale {
    invariant long == size_of(:long, level) and short == size_of(:short, level)

    (long, short) = (long + short, long)
  }

  if tile is :long { long } else { short }
}

// Returns the group at this scale that covers this position. No tiles are stored, so the path has
// no end to run into.
pub fn group_at(scale: Size, position: Size) -> Group {
  claim result.tile == place_of(scale, position).tile
  claim result.start == place_of(scale, position).start
  claim result.end == result.start + size_of(result.tile, scale)
  claim result.start <= position < result.end

  // Every scale begins with a long group, so go up until that one reaches the position.
  var level = 0, long = 1, short = 1
  while level < scale or long <= position {
    invariant level >= 0 and long == size_of(:long, level) and short == size_of(:short, level)

    (long, short) = (long + short, long)
    level += 1
  }

  // Then replace it, a round at a time, and keep the part that has the position.
  var tile = Tile.long, start = 0
  while level > scale {
    invariant level >= scale and long == size_of(:long, level) and short == size_of(:short, level)
    invariant tile == place_of(level, position).tile and start == place_of(level, position).start

    (long, short) = (short, long - short)
    level -= 1
    if tile is :long and position >= start + long {
      tile = :short
      start += long
    } else {
      tile = :long
    }
  }

  Group { tile, start, end: start + if tile is :long { long } else { short } }
}

// True if this is the group that a player comes to after this many hops.
pub spec fn is_hop(group: Group, scale: Int, start: Int, hops: Int) -> Bool {
  place = place_of(scale, after_hops(scale, start, hops))
  group.tile == place.tile and group.start == place.start
}

// Returns the groups that start from `start`, which is a boundary, up to but not including `end`.
pub fn groups_between(scale: Size, start: Size, end: Size) -> List<Group> {
  claim after_hops(scale, start, result.size) >= end
  claim every hops, group in result {
    is_hop(group, scale, start, hops) and after_hops(scale, start, hops) < end
  }

  var groups = List<Group>(), position = start
  while position < end {
    invariant position == after_hops(scale, start, groups.size)

    group = group_at(scale, position)
    groups.push(group)
    position = group.end
  }

  groups
}

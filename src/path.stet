// The path, and its groups at every scale.
//
// The replacement rule turns a long tile into a long and a short, and a short into a long. A group
// at scale n is the stretch of path that one tile turns into after n rounds of that, so the groups
// at scale 0 are the tiles themselves. Positions and sizes count those tiles.

pub table Tile | letter: Str {
  long         | "L"
  short        | "S"
}

// `tile` is the tile that this group counts as, and `end` is just past it.
pub data Group { tile: Tile, start: Size, end: Size }

// Returns how many tiles a group covers.
pub fn group_size(tile: Tile, scale: Size) -> Size {
  var long = 1, short = 1
  for _ in 0..scale { (long, short) = (long + short, long) }
  if tile is :long { long } else { short }
}

// Returns the group at this scale that covers this position. No tiles are stored, so the path has
// no end to run into.
pub fn group_at(scale: Size, position: Size) -> Group {
  // Every scale begins with a long group, so go up until that one reaches the position.
  var level = 0, long = 1, short = 1
  while level < scale or long <= position {
    (long, short) = (long + short, long)
    level += 1
  }

  // Then replace it, a round at a time, and keep the part that has the position.
  var tile = Tile.long, start = 0
  while level > scale {
    (long, short) = (short, long - short)
    level -= 1
    if tile is :long and position >= start + long {
      tile = :short
      start += long
    } else {
      tile = :long
    }
  }

  Group { tile, start, end: start + if tile is :long { long } else { short } }
}

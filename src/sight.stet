// What the player may see of the path, and where it falls on the screen.
//
// The player's own scale fades into fog ahead. A larger scale, the guide, always shows the group
// that the player is in, so the next key can be worked out by replacing that group's letter.
part proofs/sight

import ./path { Tile, after_hops }
import ./run { Run, Scale, top_scale }

// `tiles_ahead` counts the groups that show at the player's own scale, and the guide is
// `guide_height` scales above that.
pub data Sight { tiles_ahead: Size, guide_height: Size }

pub table sight_at(scale: Scale) -> Sight {
  0 => Sight { tiles_ahead: 6, guide_height: 1 }
  1 => Sight { tiles_ahead: 4, guide_height: 1 }
  2 => Sight { tiles_ahead: 3, guide_height: 1 }
  3 => Sight { tiles_ahead: 2, guide_height: 1 }
  4 => Sight { tiles_ahead: 1, guide_height: 1 }
  5 => Sight { tiles_ahead: 0, guide_height: 1 }
  6 => Sight { tiles_ahead: 0, guide_height: 2 }
  7 => Sight { tiles_ahead: 0, guide_height: 3 }
  8 => Sight { tiles_ahead: 0, guide_height: 4 }
  9 => Sight { tiles_ahead: 0, guide_height: 5 }
}

pub spec fn hides_more(sight: Sight, other: Sight) -> Bool {
  sight.tiles_ahead <= other.tiles_ahead
    and sight.guide_height >= other.guide_height
    and sight != other
}

claim every scale in 0..top_scale { hides_more(sight_at(scale + 1), sight_at(scale)) }

pub fn guide_scale(run: Run) -> Size { run.scale + sight_at(run.scale).guide_height }

// How many tiles the player may see ahead. A stumble shows the one that was missed.
pub spec fn tiles_in_view(run: Run) -> Int {
  tiles = sight_at(run.scale).tiles_ahead
  if tiles == 0 and run.status is :dazed(_) | :stumbled { 1 } else { tiles }
}

// Returns the position where the fog begins.
fn horizon(run: Run) -> Size {
  claim result == after_hops(run.scale, run.position, tiles_in_view(run))

  least = if run.status.is_recovering() { 1 } else { 0 }
  var position = run.position
  for hops in 0..max(sight_at(run.scale).tiles_ahead, least) {
    invariant position == after_hops(run.scale, run.position, hops)

    position = path.group_at(run.scale, position).end
  }

  position
}

// A group as it's drawn. `left` counts columns from the boundary where the player stands.
pub data Piece { tile: Tile, left: Int, width: Int }

// The widths follow the replacement rule too, so a piece is exactly as wide as those beneath it.
// The player's own are 8 and 5 columns.
pub fn width_of(tile: Tile, scales_above_player: Int) -> Int {
  path.group_size(tile, scales_above_player + 4)
}

// Returns the most room that the tiles ahead of the player can need. Scale 0 shows the most of
// them, and the path never has three long tiles in a row.
pub fn max_columns_ahead() -> Int {
  tiles = sight_at(0).tiles_ahead
  shorts = tiles / 3
  shorts * width_of(:short, 0) + (tiles - shorts) * width_of(:long, 0)
}

// Returns the pieces of one scale that the player may see, from left to right. They go back at
// least `columns_behind`, or to the start of the path.
pub fn row(run: Run, scale: Size, columns_behind: Size) -> List<Piece> {
  height = scale - run.scale
  var group = path.group_at(scale, run.position)
  var left =
    -path.groups_between(run.scale, group.start, run.position).sum(own => width_of(own.tile, 0))
  while left > -columns_behind and group.start > 0 {
    group = path.group_at(scale, group.start - 1)
    left -= width_of(group.tile, height)
  }

  end = if height > 0 { max(horizon(run), run.position + 1) } else { horizon(run) }
  var pieces = List<Piece>()
  for shown in path.groups_between(scale, group.start, end) {
    width = width_of(shown.tile, height)
    pieces.push(Piece { tile: shown.tile, left, width })
    left += width
  }

  pieces
}

// The guide's group that the player is in, as tiles of their own scale. A hidden tile is none.
pub data GuideGroup { tile: Tile, parts: List<Tile?>, hopped: Size }

pub fn guide_group(run: Run) -> GuideGroup {
  spec height = sight_at(run.scale).guide_height
  spec keys = path.grown(result.tile, height)
  spec guide = path.place_of(run.scale + height, run.position)

  claim result.tile == guide.tile
  claim after_hops(run.scale, guide.start, result.hopped) == run.position

  // **No guessing.** Replace the guide's letter, skip the tiles that were hopped, and the next is
  // the right key.
  claim result.hopped < keys.size
    and keys[result.hopped] == path.place_of(run.scale, run.position).tile

  // Every letter before the fog is the one that the rule gives, and none beyond it is given away.
  claim result.parts.size == keys.size
  claim every index, key in keys {
    result.parts[index] == if index < result.hopped + tiles_in_view(run) { some(key) } else { none }
  }

  group = path.group_at(guide_scale(run), run.position)
  parts = path.groups_between(run.scale, group.start, group.end)
  hopped = path.groups_between(run.scale, group.start, run.position).size
  fog = horizon(run)
  proof guide_lines_up(run, parts, hopped)
  GuideGroup {
    tile: group.tile,
    parts: parts.map(part => if part.start < fog { some(part.tile) } else { none }),
    hopped,
  }
}

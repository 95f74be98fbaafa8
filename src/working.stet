// Why the right key is what it is: each replacement from the guide's letter down to the player's
// own scale.
import ./path { Tile, place_of, replaced }
import ./run { Run }
import ./sight

// The guide's group as the tiles of one scale. `marked` is the one that covers the next tile.
pub data Round { tiles: List<Tile>, marked: Size }

// True if `next` is `round` with the rule applied, and its mark is on a tile that the marked one
// turned into.
spec fn follows(round: Round, next: Round) -> Bool {
  round.marked < round.tiles.size
    and next.tiles == replaced(round.tiles)
    and replaced(round.tiles[..round.marked]).size <= next.marked
    and next.marked < replaced(round.tiles[..round.marked + 1]).size
}

spec fn marks(round: Round, tile: Tile) -> Bool {
  round.marked < round.tiles.size and round.tiles[round.marked] == tile
}

// Returns no rounds except in a practice, from a stumble until the right key.
pub fn rounds(run: Run) -> List<Round> {
  spec height = sight.sight_at(run.scale).guide_height
  spec is_shown = run.practice is not none and run.status is :dazed(_) | :stumbled

  claim result.size == if is_shown { height + 1 } else { 0 }

  // **The working is true.** It begins with one letter, and each round follows from the one before.
  claim if is_shown { result[0].tiles.size == 1 }
  claim every index in 1..result.size { follows(result[index - 1], result[index]) }

  // Each mark is on the letter of the group that the player is in, from the guide's scale down.
  claim every index, round in result {
    marks(round, place_of(run.scale + height - index, run.position).tile)
  }

  // So the last is on the right key.
  claim if is_shown { marks(result[height], run.next_group().tile) }

  if not run.is_practice() or not run.status.is_recovering() { return [] }
  top = sight.guide_scale(run)
  var round = Round { tiles: [path.group_at(top, run.position).tile], marked: 0 }
  var found: List<Round> = [round]
  for scale in reverse run.scale..top {
    invariant found.size == top - scale + 1 and round == found[found.size - 1]

    // The rounds so far follow from each other, and each marks the player's group at its scale.
    invariant every index in 1..found.size { follows(found[index - 1], found[index]) }
      and every index, earlier in found { marks(earlier, place_of(top - index, run.position).tile) }

    round = next_round(round, path.group_at(scale, run.position).tile)
    found.push(round)
  }

  found
}

// Applies the rule, and moves the mark to this part of the marked tile.
fn next_round(round: Round, part: Tile) -> Round {
  require round.marked < round.tiles.size, part is :long or round.tiles[round.marked] is :long

  claim follows(round, result) and marks(result, part)

  spec (before, after) = (round.tiles[..round.marked], round.tiles[round.marked + 1..])
  prove round.tiles == before + [round.tiles[round.marked]] + after
  first_part = path.replace_tiles(round.tiles[..round.marked]).size
  Round {
    tiles: path.replace_tiles(round.tiles),
    marked: if part is :long { first_part } else { first_part + 1 },
  }
}

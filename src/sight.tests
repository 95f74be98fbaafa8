import ./model
import ./player { run_at }

fn spell(pieces: [Piece]) -> Text { pieces.map(piece => piece.tile.letter).join("") }

test "the start shows six tiles, and the groups above them" {
  expect spell(row(Run.new(), 0, 20)) == "LSLLSL"
  expect row(Run.new(), 1, 20).map(piece => (piece.left, piece.width))
    == [(0, 13), (13, 8), (21, 13), (34, 13)]
}

test "less shows ahead at each scale, and nothing beneath gives it away" {
  scale: Scale = each(0..=9)
  run = run_at(scale, each(0..8))
  ahead = row(run, scale, 20).filter(piece => piece.left >= 0)
  expect ahead.size == model.tiles_shown[scale]
  for lower in max(scale - 2, 0)..scale {
    beneath = row(run, lower, 20).filter(piece => piece.left >= 0)
    expect spell(beneath) == model.replace_letters(spell(ahead), scale - lower)
  }
}

test "each piece is drawn exactly over the pieces that its letter turns into" {
  scale: Scale = each(2..=9)
  run = run_at(scale, each(0..21))
  (upper, lower) = each((guide_scale(run), scale), (scale, scale - 1), (scale - 1, scale - 2))
  beneath = row(run, lower, 200)
  fog = beneath.last().map(last => last.left + last.width) else panic("the row is empty")
  for piece in row(run, upper, 100) {
    right = piece.left + piece.width
    if right > fog { continue }
    parts = beneath.filter(part => piece.left <= part.left < right)
    expect spell(parts) == model.replace_letters(piece.tile.letter, upper - lower)
    expect parts[0].left == piece.left and parts.sum(part => part.width) == piece.width
  }
}

test "the guide's letter and the hops so far give the next key" {
  scale: Scale = each(0..=9)
  run = run_at(scale, each(0..34))
  group = guide_group(run)
  letters = model.replace_letters(group.tile.letter, guide_scale(run) - scale)
  expect letters.size == group.parts.size
  expect letters[group.hopped..].starts_with(run.next_group().tile.letter)
  expect (group.parts[group.hopped] is none) == (model.tiles_shown[scale] == 0)
}

test "a stumble shows the tile that was missed, and no more" {
  var run = run_at(9)
  next = run.next_group().tile
  run.hop(if next is :long { :short } else { :long })
  run.wear_off_daze(each(0s, 1s))
  expect spell(row(run, 9, 0)) == next.letter
}

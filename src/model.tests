// The replacement rule on plain text, and the game's figures, from the words of SPEC.md, README.md
// and NOTES.md. It calls none of the game's code.

// How many tiles show ahead at each scale.
pub const tiles_shown = [6, 4, 3, 2, 1, 0, 0, 0, 0, 0]

// How many scales above the player's the top row is.
pub const guide_heights = [1, 1, 1, 1, 1, 1, 2, 3, 4, 5]

pub fn replace_letters(letters: Str, rounds: Int) -> Text {
  var current: Text = letters
  for _ in 0..rounds {
    var next = ""
    for letter in current.chars {
      next.add(if letter == 'L' { "LS" } else { "L" })
    }

    current = next
  }

  current
}

// Returns the first 2,584 tiles of the path.
pub fn path_letters() -> Text { replace_letters("L", 16) }

// Returns the letters of `count` groups of this scale, from the one that starts at `distance`.
// Every scale spells the same path.
pub fn letters_from(scale: Int, distance: Int, count: Int) -> Text {
  first = groups_behind(scale, distance)
  first_letters(first + count)[first..]
}

pub fn wrong_key(right_key: Str) -> Text {
  if right_key == "L" { "s" } else { "l" }
}

// Returns how many whole groups of this scale there are in the first `distance` tiles.
pub fn groups_behind(scale: Int, distance: Int) -> Int {
  (long, short) = (replace_letters("L", scale).size, replace_letters("S", scale).size)
  var covered = 0, count = 0
  for letter in first_letters(distance / short + 1).chars {
    covered += if letter == 'L' { long } else { short }
    if covered <= distance { count += 1 }
  }

  count
}

// Returns the first position, from this one on, where a group of this scale starts.
pub fn next_boundary(scale: Int, position: Int) -> Int {
  (long, short) = (replace_letters("L", scale).size, replace_letters("S", scale).size)
  var covered = 0
  for letter in first_letters(position / short + 1).chars {
    if covered < position {
      covered += if letter == 'L' { long } else { short }
    }
  }

  covered
}

pub fn is_boundary(scale: Int, position: Int) -> Bool { next_boundary(scale, position) == position }

fn first_letters(count: Int) -> Text {
  var letters = "L"
  while letters.size < count { letters = replace_letters(letters, 1) }
  letters[..count]
}

// The letter of a group, and how many of its parts are behind the player.
pub data Standing { letter: Text, hopped: Int }

// Returns where a player at `scale` stands in the group that's `height` scales above.
pub fn standing(scale: Int, height: Int, distance: Int) -> Standing {
  above = groups_behind(scale + height, distance)
  letters = first_letters(above + 1)
  Standing {
    letter: letters[above..],
    hopped: groups_behind(scale, distance) - replace_letters(letters[..above], height).size,
  }
}

// Returns the working for a player at `scale`, from the group that's `height` scales above.
pub fn working(scale: Int, height: Int, position: Int) -> Text {
  List
    .filled_by(height + 1, rounds => {
      place = standing(scale + height - rounds, rounds, position)
      letters = replace_letters(place.letter, rounds)
      at = place.hopped
      "{letters[..at]}[{letters[at..at + 1]}]{letters[at + 1..]}"
    })
    .join(" → ")
}

// The pace, as NOTES.md gives it.
pub fn tiles_per_minute(distance: Int) -> Int {
  var root = 0
  while (root + 1) * (root + 1) <= 8 * 8 * distance { root += 1 }
  70 + root + distance
}

pub fn is_open(scale: Int, distance: Int) -> Bool {
  tiles_per_minute(distance) >= 50 * replace_letters("L", scale).size
}

// Returns where a practice begins: at the first boundary of this scale where it's open.
pub fn practice_start(scale: Int) -> Int {
  var position = 0
  for letter in path_letters().chars {
    if is_open(scale, position) { break }
    position += replace_letters("{letter}", scale).size
  }

  position
}

// The pace, over the average size of the first 2,584 groups of this scale.
pub fn taps_per_second(scale: Int, distance: Int) -> F64 {
  letters = path_letters()
  tiles = ["L", "S"].sum(letter => letters.count(letter) * replace_letters(letter, scale).size)
  F64(tiles_per_minute(distance)) / 60.0 / (F64(tiles) / F64(letters.size))
}

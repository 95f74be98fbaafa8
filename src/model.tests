// The replacement rule on plain text, from the spec's words. It calls none of the game's code.

pub fn replace_letters(letters: Str, rounds: Int) -> Text {
  var current: Text = letters
  for _ in 0..rounds {
    var next = ""
    for letter in current.chars {
      next.add(if letter == 'L' { "LS" } else { "L" })
    }

    current = next
  }

  current
}

// Returns the first 2,584 tiles of the path.
pub fn path_letters() -> Text { replace_letters("L", 16) }

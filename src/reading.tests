// Reads the text of a screen, as a player would. It calls none of the game's code.
import extra/tui { Frame }

pub fn line_with(screen: Str, text: Str) -> Text {
  screen.lines().first_where(line => line.contains(text)) else panic("no {text} in\n{screen}")
}

// True if the screen has a word about the tide, the pace or lives, or draws a wave or a heart.
pub fn has_tide_pace_or_lives(screen: Str) -> Bool {
  text = screen.replace("Space", "").lower_ascii()
  ["tide", "pace", "taps", "life", "lives", "≈", "~", "♥"].any(sign => text.contains(sign))
}

// Returns the line that has the working, if there is one.
pub fn working(screen: Str) -> Text? {
  screen.lines()
    .first_where(line => line.contains("[L]") or line.contains("[S]"))
    .map(line => "{line.trim()}")
}

// Returns the scale that the player's own row of tiles is labeled with.
pub fn scale(screen: Str) -> Int {
  line_with(screen, "│").words().list()[1].to_int() else panic("no scale in\n{screen}")
}

// Returns the numbers in the row of the results that has this label: tiles, hops and stumbles.
pub fn counts(results: Str, label: Str) -> List<Int> {
  row = results.lines().first_where(line => line.trim().starts_with("{label} "))
    else panic("no row {label} in\n{results}")

  // A scale's row can end in a bar.
  numbers = if label == "Total" { row } else { row.cut_text("▆").0 }
  numbers.words()
    .list()[1..]
    .map(word => word.replace(",", "").to_int() else panic("{word} isn't a number"))
}

// The counts in the total's row, and whatever is said between that and the last line.
pub data Summary { total: List<Int>, remark: Text = "" }

pub fn summary(results: Str) -> Summary {
  lines = results.trim().lines().map(line => line.trim())
  total = lines.find_where(line => line.starts_with("Total ")) else panic("no total in\n{results}")
  Summary {
    total: counts(results, "Total"),
    remark: lines[total + 1..lines.size - 1].join(" ").trim(),
  }
}

// Returns just the Ls and Ss.
fn letters_in(text: Str) -> Text {
  text.char_list().filter(glyph => glyph is 'L' | 'S').map(glyph => "{glyph}").join("")
}

pub fn from_column(line: Str, column: Int) -> Text {
  line.char_list().last_items(max(line.char_count() - column, 0)).map(glyph => "{glyph}").join("")
}

// Returns the column where the next tile begins. The player has to be on the ground.
pub fn boundary(screen: Str) -> Int {
  3 + (line_with(screen, "Λ").char_list().find('Λ') else panic("there's no player"))
}

// Returns the letters on the tiles ahead of the player.
pub fn letters_ahead(screen: Str) -> Text {
  lines = screen.lines()
  feet = lines.find_where(line => line.contains("Λ")) else panic("there's no player")
  letters_in(from_column(lines[feet + 2], boundary(screen)))
}

// Returns the letters of the top row, from the group that's over this column.
pub fn guide_letters(top_row: Str, column: Int) -> Text {
  start = top_row.char_list()[..column + 1].find_last_where(glyph => glyph == '╭') else 0
  letters_in(from_column(top_row, start))
}

// Returns the letters on the tile that's highlighted, and on those after it.
pub fn letters_from_highlight(frame: Frame) -> Text {
  rows = frame.runs()
  tiles = rows.first_where(row => row.any(run => run.text.contains("│"))) else panic("no tiles")
  next = tiles.find_where(run => run.style.reverse) else panic("no tile is highlighted")
  letters_in(tiles[next..].map(run => run.text).join(""))
}

// A key that the last line names: what the terminal sends for it, and what it's said to do.
pub data NamedKey { typed: Text, action: Text }

// A range such as 0-9 names each of its digits.
pub fn named_keys(screen: Str) -> List<NamedKey> {
  last_line = screen.trim().cut_last('\n').1 else panic("there's only one line")
  last_line.trim().split_text("   ").list().flat_map(entry => {
    (name, some(action)) = entry.cut(' ') else panic("{entry} has no action")
    if name == "0-9" {
      return List.filled_by(10, digit => NamedKey { typed: "{digit}", action })
    }

    [NamedKey { typed: name.replace("Enter", "\r").replace("Space", " "), action }]
  })
}

// What the reminder says that each tile is replaced by.
pub data Rule { long: Text, short: Text }

pub fn rule(screen: Str) -> Rule {
  (_, some(reminder)) = line_with(screen, "Rule ").cut_text("Rule  L → ") else panic("no L")
  (long, some(short)) = reminder.cut_text("   S → ") else panic("no S")
  Rule { long: letters_in(long), short: letters_in(short) }
}

// Works out the next key from the screen's own rule, and the group that it says the player is in.
pub fn next_key(screen: Str) -> Text {
  line = line_with(screen, " from scale ")
  (intro, some(parts)) = line.trim().cut(':') else panic("no tiles")
  rounds = match intro.words().list()[5] {
    "once" => 1
    "twice" => 2
    count => count.to_int() else panic("no count")
  }

  shown = rule(screen)
  var letters: Text = intro[..1]
  for _ in 0..rounds {
    letters = letters.char_list()
      .map(letter => if letter == 'L' { shown.long } else { shown.short })
      .join("")
  }

  hopped = parts.cut_text("›").0.words().count()
  letters[hopped..hopped + 1]
}

// Returns the number of taps a second in the line that has this text.
pub fn taps_per_second(screen: Str, text: Str) -> F64 {
  words = line_with(screen, text).cut_text(" taps a second").0.words().list()
  words[words.size - 1].to_float() else panic("there's no pace")
}

// A group that's drawn whole, with the columns of its left edge and just past its right.
pub data Span { letter: Text, left: Int, right: Int }

// Returns the groups in a line that have both of these edges in view.
pub fn spans(line: Str, left_edge: Char, right_edge: Char) -> List<Span> {
  var found = List<Span>(), start: Int? = none, inside = ""
  for column, glyph in line.char_list() {
    if start is some(left) and glyph == right_edge {
      found.push(Span { letter: letters_in(inside), left, right: column + 1 })
      start = none
    } else if start is none and glyph == left_edge {
      (start, inside) = (column, "")
    } else {
      inside.push_char(glyph)
    }
  }

  found
}

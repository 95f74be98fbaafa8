// Reads the text of a screen, as a player would. It calls none of the game's code.
import extra/tui { Frame }

pub fn line_with(screen: Str, text: Str) -> Text {
  screen.lines().first_where(line => line.contains(text)) else panic("no {text} in\n{screen}")
}

// Returns just the Ls and Ss.
fn letters_in(text: Str) -> Text {
  text.char_list().filter(glyph => glyph is 'L' | 'S').map(glyph => "{glyph}").join("")
}

// Returns the letters on the tiles to the right of the player, who has to be on the ground.
pub fn letters_ahead(screen: Str) -> Text {
  player = line_with(screen, "Λ").char_list().find('Λ') else panic("there's no player")
  tiles = line_with(screen, "│").char_list()
  letters_in(tiles[player + 1..].map(glyph => "{glyph}").join(""))
}

// Returns the letters on the tile that's highlighted, and on those after it.
pub fn letters_from_highlight(frame: Frame) -> Text {
  rows = frame.runs()
  tiles = rows.first_where(row => row.any(run => run.text.contains("│"))) else panic("no tiles")
  next = tiles.find_where(run => run.style.reverse) else panic("no tile is highlighted")
  letters_in(tiles[next..].map(run => run.text).join(""))
}

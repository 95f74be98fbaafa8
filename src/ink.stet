// The colors of the game, and what its screens share. Everything can be read without color too.
import extra/tui { Frame, Style }
import ./path { Tile }

pub const title = "THE PATH THAT NEVER REPEATS"

pub const plain = Style {}
pub const strong = Style { bold: true }
pub const faint = Style { dim: true }
pub const good = Style { color: :green, bold: true }
pub const danger = Style { color: :red, bold: true }

pub table of_tile(tile: Tile) -> Style {
  :long  => Style { color: :yellow }
  :short => Style { color: :cyan }
}

pub fn put_right(edit frame: Frame, row: Int, text: Str, style: Style) {
  frame.put(frame.columns - tui.display_width(text), row, text, style)
}

// Lists each key and what it does, on the last row.
pub fn put_keys(edit frame: Frame, keys: [(Str, Str)]) {
  frame.put(0, frame.rows - 1, "", plain)
  for (key, action) in keys {
    frame.append(key, strong)
    frame.append(" {action}   ", faint)
  }
}

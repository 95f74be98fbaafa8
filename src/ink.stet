// The colors of the game. Everything can be read without color too.
import extra/tui { Style }
import ./path { Tile }

pub const plain = Style {}
pub const strong = Style { bold: true }
pub const faint = Style { dim: true }
pub const good = Style { color: :green, bold: true }
pub const danger = Style { color: :red, bold: true }

pub table of_tile(tile: Tile) -> Style {
  :long  => Style { color: :yellow }
  :short => Style { color: :cyan }
}

// Draws the path, with the guide above it and the smaller scales below, and the player and the
// tide.
import extra/tui { Frame, Style }
import ./ink
import ./path { Tile }
import ./run { Run, max_lead }
import ./sight { Piece }

pub const height = 9

const guide_row = 0
const tile_row = 4
const label_width = 9

// How much of the path shows behind the player, if the terminal is wide enough.
const max_columns_behind = 23

const hop_time = 130ms
const wave_time = 250ms

// The latest hop, which is drawn as the path sliding under the player.
pub data Hop { tile: Tile, at: Duration }

// The characters that draw one line of a piece.
data Outline { left: Str, fill: Str, right: Str }

const lid = Outline { left: "╭", fill: "─", right: "╮" }
const sides = Outline { left: "│", fill: " ", right: "│" }
const base = Outline { left: "╰", fill: "─", right: "╯" }
const bar = Outline { left: "━", fill: "━", right: "╸" }

pub fn draw(columns: Int, run: Run, last_hop: Hop?, now: Duration) -> Frame {
  var strip = Frame.new((columns - label_width, height))

  // The column of the boundary where the player stands, counted from the end of the labels. A
  // narrow terminal loses some of the path behind, and none of what the player may see ahead.
  boundary = min(max_columns_behind, strip.columns - sight.max_columns_ahead())

  // The middle of a short tile, so that the player fits on either kind.
  player_column = boundary - 3

  slide = if last_hop is some(hop) { columns_left_to_slide(hop, now) } else { 0 }
  draw_guide(edit strip, run, boundary + slide)
  draw_tiles(edit strip, run, boundary + slide)
  draw_beneath(edit strip, run, boundary + slide)
  if not run.is_practice() { draw_tide(edit strip, player_column, run.lead, now) }
  draw_player(edit strip, player_column, run, slide > 0)

  var frame = Frame.new((columns, height))
  frame.put_frame(label_width, 0, strip)
  frame.put(0, guide_row, "scale {sight.guide_scale(run)}", ink.faint)
  frame.put(0, tile_row + 1, "scale {run.scale}", ink.strong)
  for depth in 1..=min(run.scale, 2) {
    frame.put(0, tile_row + 2 + depth, "scale {run.scale - depth}", ink.faint)
  }

  frame
}

fn columns_left_to_slide(hop: Hop, now: Duration) -> Int {
  time_left = max(hop.at + hop_time - now, 0s)
  sight.width_of(hop.tile, 0) * time_left.ms() / hop_time.ms()
}

fn draw_guide(edit strip: Frame, run: Run, origin: Int) {
  for piece in sight.row(run, sight.guide_scale(run), origin) {
    style = ink.of_tile(piece.tile)
    left = origin + piece.left
    draw_outline(edit strip, left, guide_row, piece.width, lid, style)

    // A wide group runs off the screen, so its letter goes in the middle of the part that shows.
    first = max(left, 0)
    end = min(left + piece.width, strip.columns)
    if end - first >= 5 {
      strip.put((first + end) / 2 - 1, guide_row, " {piece.tile.letter} ", style)
    }
  }
}

fn draw_tiles(edit strip: Frame, run: Run, origin: Int) {
  pieces = sight.row(run, run.scale, origin)
  for piece in pieces {
    style = Style { ..ink.of_tile(piece.tile), dim: piece.left < 0 }
    left = origin + piece.left
    for line, outline in [lid, sides, base] {
      draw_outline(edit strip, left, tile_row + line, piece.width, outline, style)
    }

    if piece.left == 0 {
      highlight = Style { ..style, bold: true, reverse: true }
      strip.put(left + 1, tile_row + 1, " ".repeat(piece.width - 2), highlight)
      draw_letter(edit strip, origin, tile_row + 1, piece, highlight)
    } else {
      draw_letter(edit strip, origin, tile_row + 1, piece, style)
    }
  }

  // The row reaches the left edge, unless the path starts on the screen.
  start = origin + (pieces.first()?.left else 0)
  fog = origin + (pieces.last().map(last => last.left + last.width) else 0)
  for line in tile_row..tile_row + 3 {
    strip.put(0, line, "▓".repeat(max(start, 0)), ink.faint)
    strip.put(fog, line, "░".repeat(max(strip.columns - fog, 0)), ink.faint)
  }

  if fog == origin { strip.put(fog + 1, tile_row + 1, " ? ", ink.strong) }
}

fn draw_beneath(edit strip: Frame, run: Run, origin: Int) {
  for depth in 1..=min(run.scale, 2) {
    line = tile_row + 2 + depth
    for piece in sight.row(run, run.scale - depth, origin) {
      style = Style { ..ink.of_tile(piece.tile), dim: true }
      outline = if depth == 1 { base } else { bar }
      draw_outline(edit strip, origin + piece.left, line, piece.width, outline, style)
      if depth == 1 { draw_letter(edit strip, origin, line, piece, style) }
    }
  }
}

fn draw_outline(
  edit strip: Frame,
  left: Int,
  line: Int,
  width: Int,
  outline: Outline,
  style: Style,
) {
  strip.put(left, line, "{outline.left}{outline.fill.repeat(width - 2)}{outline.right}", style)
}

fn draw_letter(edit strip: Frame, origin: Int, line: Int, piece: Piece, style: Style) {
  strip.put(origin + piece.left + (piece.width - 1) / 2, line, piece.tile.letter, style)
}

// The gap between the tide and the player shows the lead, and is the same at every scale.
fn draw_tide(edit strip: Frame, player_column: Int, lead: Duration, now: Duration) {
  reach = player_column - (player_column - 3) * lead.ms() / max_lead.ms()
  phase = now.ms() / wave_time.ms()
  for line in tile_row - 1..height {
    front = reach - (line + phase) % 2
    for column in 0..front {
      wave = if (column + line + phase) % 3 == 0 { "~" } else { "≈" }
      is_foam = column == front - 1
      strip.put(column, line, wave, Style {
        color: if is_foam { :usual } else { :blue },
        bold: true,
      })
    }
  }
}

fn draw_player(edit strip: Frame, player_column: Int, run: Run, is_in_air: Bool) {
  (top, lines, style) = if run.status.is_recovering() {
    (tile_row - 2, [" * ", "_o_"], ink.danger)
  } else if is_in_air {
    (tile_row - 3, ["\\o/", "/ \\"], ink.strong)
  } else {
    (tile_row - 2, [" o ", "/Λ\\"], ink.strong)
  }

  for line, text in lines { strip.put(player_column - 1, top + line, text, style) }
}

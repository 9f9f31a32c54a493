// A picture of the hall from above. A square is two characters wide, which makes it look square.
import extra/tui { Frame, Style }
import ./furniture { Piece }
import ./grid { Square }
import ./hall { Ground, Hall }
import ./symbols
import ./room { Room }
import ./walk { Step }

pub data Tile { glyph: Text, style: Style = Style {} }

// The part of the hall that's drawn.
pub data Window { corner: Square, columns: Int, rows: Int }

pub const legend = """
  IN entrance   EX exit   IO both   w line   :: aisle   S staff   [] ballot box
  D^ desk   1^ booth 1   == screen   (an arrow points to where the voter stands)
  """

table ground_tile(ground: Ground) -> Tile {
  :floor        => Tile { glyph: "· ", style: Style { dim: true } }
  :wall         => Tile { glyph: "██", style: Style { dim: true } }
  :entrance     => Tile { glyph: "IN", style: Style { color: :green, bold: true } }
  :exit         => Tile { glyph: "EX", style: Style { color: :green, bold: true } }
  :two_way_door => Tile { glyph: "IO", style: Style { color: :green, bold: true } }
  :waiting      => Tile { glyph: "w ", style: Style { color: :yellow } }
  :aisle        => Tile { glyph: "::", style: Style { dim: true } }
}

fn piece_tile(pieces: [Piece], index: Size) -> Tile {
  piece = pieces[index]
  match piece.kind {
    :desk => Tile { glyph: "D{piece.facing.arrow}", style: Style { color: :blue, bold: true } }
    :booth => Tile {
      glyph: "{symbols.of_booth(pieces, index)}{piece.facing.arrow}",
      style: Style { color: :cyan, bold: true },
    }
    :box => Tile { glyph: "[]", style: Style { color: :magenta, bold: true } }
    :screen => Tile {
      glyph: if piece.runs_east() { "==" } else { "||" },
      style: Style { color: :cyan },
    }
    :staff => Tile { glyph: "S ", style: Style { color: :blue, bold: true } }
  }
}

pub fn room_tile(room: Room, square: Square) -> Tile {
  index = room.piece_at(square) else return ground_tile(room.hall.ground(square))
  piece_tile(room.pieces, index)
}

// Tape, doors and furniture are drawn as themselves, even where someone walks.
pub fn add_trail(
  edit tiles: Map<Square, Tile>,
  room: Room,
  steps: [Step],
  style: Style = Style {},
) {
  for step in steps {
    if room.is_bare(step.at) { tiles[step.at] = Tile { glyph: "• ", style } }
  }
}

// The width of the row numbers, with a space after them.
fn margin(hall: Hall) -> Int { "{hall.rows}".size + 1 }

// Returns the characters and lines that the whole hall takes, with its rulers.
pub fn full_size(hall: Hall) -> (Int, Int) { (margin(hall) + 2 * hall.columns, 1 + hall.rows) }

// Returns as much of the hall as fits in the frame, with `center` as near the middle as it can be.
pub fn window_around(hall: Hall, center: Square, frame: Frame) -> Window {
  columns = min(hall.columns, max(frame.columns - margin(hall), 0) / 2)
  rows = min(hall.rows, max(frame.rows - 1, 0))
  corner = Square {
    column: (center.column - columns / 2).clamp(1, hall.columns - columns + 1),
    row: (center.row - rows / 2).clamp(1, hall.rows - rows + 1),
  }

  Window { corner, columns, rows }
}

// Draws each square in the window as `tile_at` says, with column and row numbers around them.
pub fn draw(edit frame: Frame, hall: Hall, window: Window, tile_at: fn(Square) -> Tile) {
  left = margin(hall)
  ruler = Style { dim: true }

  // A number that's cut off, or that runs into the one before, would read as another.
  var free_from = left
  for across in 0..window.columns {
    column = window.corner.column + across
    start = left + 2 * across
    end = start + "{column}".size
    if column % 2 == 1 and free_from <= start and end <= frame.columns {
      frame.put(start, 0, "{column}", ruler)
      free_from = end + 1
    }
  }

  for down in 0..window.rows {
    row = window.corner.row + down
    frame.put(0, 1 + down, "{row}".pad_start(left - 1), ruler)
    for across in 0..window.columns {
      tile = tile_at(Square { column: window.corner.column + across, row })
      frame.put(left + 2 * across, 1 + down, tile.glyph, tile.style)
    }
  }
}

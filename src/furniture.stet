// The things that can be moved. Staff count among them, since each has a chair.
import ./grid { Direction, Square }

// Nobody can see past what's tall. What isn't long covers one square.
pub table Kind | is_tall: Bool | is_long: Bool | has_front: Bool {
  desk         | false         | true          | true
  booth        | true          | false         | true
  box          | false         | false         | false
  screen       | true          | true          | true
  staff        | false         | false         | false
}

pub type Length = Int where it >= 1

// `at` is its top or left end. A voter stands on the side that it's `facing`, and it runs at right
// angles to that.
pub data Piece {
  kind: Kind,
  name: Text,
  at: Square,
  facing: Direction = :south,
  length: Length = 1,
} where kind.is_long or length == 1

// Returns the name for the next screen.
pub fn unused_screen_name(pieces: [Piece]) -> Text {
  claim every piece in pieces { piece.name != result }

  var number = 1
  loop {
    name = "Screen{number}"
    if not pieces.any(piece => piece.name == name) { return name }
    number += 1
  }
}

pub fn Piece.label(self) -> Text { "{@kind.name} {@name}" }

pub fn Piece.runs_east(self) -> Bool { @facing is :north | :south }

// Returns the square that's `offset` along the piece.
pub fn Piece.square(self, offset: Int) -> Square {
  if @runs_east() {
    Square { column: @at.column + offset, row: @at.row }
  } else {
    Square { column: @at.column, row: @at.row + offset }
  }
}

pub fn Piece.squares(self) -> List<Square> {
  claim every square: Square { result.has(square) == occupies(self, square) }

  List.filled_by(@length, offset => @square(offset))
}

// Counts columns plus rows, to the nearest part of the piece.
pub fn Piece.steps_to(self, square: Square) -> Int {
  @squares().map(part => part.steps_to(square)).min() else panic("a piece covers a square")
}

// Returns the square in front of its top or left end, which for a booth is where she marks.
pub fn Piece.front(self) -> Square { @at.toward(@facing) }

pub spec fn occupies(piece: Piece, square: Square) -> Bool {
  if piece.facing is :north | :south {
    square.row == piece.at.row and 0 <= square.column - piece.at.column < piece.length
  } else {
    square.column == piece.at.column and 0 <= square.row - piece.at.row < piece.length
  }
}

// Whether the square touches that side of the piece. One that only touches a corner doesn't.
pub spec fn is_beside(piece: Piece, side: Direction, square: Square) -> Bool {
  across = square.column - piece.at.column
  down = square.row - piece.at.row
  width = if piece.facing is :north | :south { piece.length } else { 1 }
  height = if piece.facing is :north | :south { 1 } else { piece.length }
  match side {
    :north => down == -1 and 0 <= across < width
    :east => across == width and 0 <= down < height
    :south => down == height and 0 <= across < width
    :west => across == -1 and 0 <= down < height
  }
}

pub fn Piece.covers(self, square: Square) -> Bool {
  claim result == occupies(self, square)

  across = square.column - @at.column
  down = square.row - @at.row
  if @runs_east() {
    down == 0 and 0 <= across < @length
  } else {
    across == 0 and 0 <= down < @length
  }
}

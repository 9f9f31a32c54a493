// The hall with its furniture in it.
import ./furniture { Piece, occupies }
import ./grid { Square }
import ./hall { Hall, Tape }

pub type Room { pub readonly hall: Hall, pub readonly pieces: List<Piece> }
  // No furniture is in a wall, in a doorway or on other furniture.
  claim every index in 0..@pieces.size { fits(@hall, @pieces, index, @pieces[index]) }

// Whether the piece has space, if it takes the place of the one at `index`.
pub spec fn fits(hall: Hall, pieces: [Piece], index: Int, piece: Piece) -> Bool {
  every square: Square {
    if occupies(piece, square) { is_vacant(hall, pieces, index, square) }
  }
}

pub spec fn is_vacant(hall: Hall, pieces: [Piece], index: Int, square: Square) -> Bool {
  hall.ground(square) is :floor | :waiting | :aisle
    and every other in 0..pieces.size { other == index or not occupies(pieces[other], square) }
}

// What's in the way.
pub type Obstacle = wall | doorway | piece(Text)

pub Obstacle is Shown {
  fn text(self) -> Text {
    match self {
      :wall => "a wall"
      :doorway => "a doorway"
      :piece(label) => label
    }
  }
}

pub fn Room.new(take hall: Hall) -> Room { Room { hall, pieces: [] } }

pub fn Room.piece_at(self, square: Square) -> Size? {
  @pieces.find_where(piece => piece.covers(square))
}

// Whether it's plain floor with nothing on it.
pub fn Room.is_bare(self, square: Square) -> Bool {
  @hall.ground(square) is :floor and @piece_at(square) is none
}

pub fn Room.add(edit self, take piece: Piece) { @insert(@pieces.size, piece) }

// Puts in another piece, at that place in the plan's order.
pub fn Room.insert(edit self, index: Size, take piece: Piece) {
  require index <= @pieces.size

  @check_space(@pieces.size, piece)
  @pieces.insert(index, piece)
}

pub fn Room.remove(edit self, index: Size) -> Piece {
  require index < @pieces.size

  @pieces.remove(index)
}

// Puts a piece that has been moved or turned in place of the one at `index`.
pub fn Room.replace(edit self, index: Size, take piece: Piece) {
  require index < @pieces.size

  claim succeeds == fits(old @hall, old @pieces, index, piece)
  claim if succeeds { @pieces[index] == piece } else { identical(self, old self) }
  claim identical(@hall, old @hall) and @pieces.size == old @pieces.size
  claim every other in 0..@pieces.size { other == index or @pieces[other] == (old @pieces)[other] }

  @check_space(index, piece)
  @pieces[index] = piece
}

pub fn Room.lay_tape(edit self, square: Square, tape: Tape) {
  claim succeeds == ((old @hall).ground(square) is :floor | :waiting | :aisle)
  claim @pieces == old @pieces
  claim every other: Square {
    @hall.ground(other)
      == if succeeds and other == square { tape } else { (old @hall).ground(other) }
  }

  ground = @hall.ground(square)
  if ground is :wall { fail Obstacle.wall }
  if ground.is_door() { fail Obstacle.doorway }
  @hall.set_ground(square, tape)
}

// Fails with the first obstacle under the piece, other than the piece at `index`.
fn Room.check_space(self, index: Size, piece: Piece) {
  claim succeeds == fits(@hall, @pieces, index, piece)

  for offset in 0..piece.length {
    square = piece.square(offset)
    ground = @hall.ground(square)
    if ground is :wall { fail Obstacle.wall }
    if ground.is_door() { fail Obstacle.doorway }
    if @piece_at(square) is some(other) and other != index {
      fail Obstacle.piece(@pieces[other].label())
    }
  }
}

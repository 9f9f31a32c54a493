// The empty hall: its walls and doors, and the tape on its floor.
import ./grid { Square }

// `symbol` stands for the ground in a plan's map.
pub table Ground | symbol: Char {
  floor          | '.'
  wall           | '#'
  entrance       | 'E'
  exit           | 'X'
  two_way_door   | 'D'
  waiting        | 'w'
  aisle          | ':'
}

// The ground that volunteers can change in an evening.
pub type Tape = Ground where it is :floor | :waiting | :aisle

pub fn Ground.is_entrance(self) -> Bool { self is :entrance | :two_way_door }
pub fn Ground.is_exit(self) -> Bool { self is :exit | :two_way_door }
pub fn Ground.is_door(self) -> Bool { @is_entrance() or @is_exit() }

// Most of a hall is plain floor, so `features` holds only the other squares: walls, doors and tape.
pub type Hall {
  pub readonly columns: Size,
  pub readonly rows: Size,
  pub readonly features: Map<Square, Ground>,
}
  claim every square, _ in @features { 1 <= square.column <= @columns and 1 <= square.row <= @rows }

pub fn Hall.new(columns: Size, rows: Size) -> Hall { Hall { columns, rows, features: Map() } }

pub fn Hall.has(self, square: Square) -> Bool {
  1 <= square.column <= @columns and 1 <= square.row <= @rows
}

// Everything beyond the map's edge counts as wall.
pub fn Hall.ground(self, square: Square) -> Ground {
  if @has(square) { @features.get(square) else :floor } else { :wall }
}

pub fn Hall.set_ground(edit self, square: Square, ground: Ground) {
  require @has(square)

  if ground is :floor { _ = @features.swap_remove(square) } else { @features[square] = ground }
}

pub fn Hall.squares(self) -> List<Square> {
  claim every square: Square { result.has(square) == @has(square) }

  // `stet prove --prune` removes these invariants, but a clean checkout needs them.
  var all = List<Square>()
  for row in 1..@rows + 1 {
    invariant every square: Square { all.has(square) == (@has(square) and square.row < row) }

    for column in 1..@columns + 1 {
      invariant every square: Square {
        all.has(square)
          == (@has(square) and (square.row < row or (square.row == row and square.column < column)))
      }

      all.push(Square { column, row })
    }
  }

  all
}

// Returns them in reading order.
pub fn Hall.entrances(self) -> List<Square> {
  claim every square: Square {
    result.has(square) == (@ground(square) is :entrance | :two_way_door)
  }

  @features.keys()
    .filter(square => @ground(square).is_entrance())
    .sorted_by(square => (square.row, square.column))
}

pub fn Hall.exits(self) -> List<Square> {
  @features.keys().filter(square => @ground(square).is_exit())
}

// Squares of the floor, and the four directions between them.

// Columns and rows count from 1 at the top left, as they do on the screen and in a plan.
pub data Square { column: Int, row: Int }

pub Square is Shown {
  fn text(self) -> Text { "{@column},{@row}" }
}

// These are in clockwise order, and north is the top of the screen.
pub table Direction | across: Int | down: Int | arrow: Char {
  north             | 0           | -1        | '^'
  east              | 1           | 0         | '>'
  south             | 0           | 1         | 'v'
  west              | -1          | 0         | '<'
}

pub table clockwise(direction: Direction) -> Direction {
  :north => :east
  :east  => :south
  :south => :west
  :west  => :north
}

pub fn Square.toward(self, direction: Direction) -> Square {
  Square { column: @column + direction.across, row: @row + direction.down }
}

pub fn Square.away_from(self, direction: Direction) -> Square {
  Square { column: @column - direction.across, row: @row - direction.down }
}

pub fn Square.steps_to(self, other: Square) -> Int {
  (@column - other.column).abs() + (@row - other.row).abs()
}

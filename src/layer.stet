// A value for each square of the map. It's much quicker than a Map when every square is visited.
import ./grid { Square }
import ./hall { Hall }

pub type Layer<T> { rows: List<List<T>> }

pub fn Layer.new<T: Copy>(hall: Hall, value: T) -> Layer<T> {
  Layer { rows: List.filled(hall.rows, List.filled(hall.columns, value)) }
}

pub fn Layer.has(self, square: Square) -> Bool {
  1 <= square.row <= @rows.size and 1 <= square.column <= @rows[square.row - 1].size
}

pub fn Layer.at(self, square: Square) -> edit T {
  require @has(square)

  @rows[square.row - 1][square.column - 1]
}

import ./plan_file

fn furnished() -> Room {
  plan_file.parse("""
    title Test
    map
    #####
    D.w.#
    #...#
    #####
    end
    desk A at 2,3 facing north length 2
    box B at 4,2
    stops box
    """).room
}

fn desk_at(column: Int, row: Int) -> Piece {
  Piece { ..furnished().pieces[0], at: Square { column, row } }
}

test "a piece can move onto squares that it already covers, or onto the line" {
  var room = furnished()
  room.replace(0, desk_at(3, 3))
  expect room.piece_at(Square { column: 4, row: 3 }) == 0
  expect room.piece_at(Square { column: 2, row: 3 }) is none
  room.replace(0, desk_at(2, 2))
}

test "a move that's refused names what's in the way" {
  var room = furnished()
  expect room.replace(0, desk_at(4, 3)) fails :wall
  expect room.replace(0, desk_at(1, 2)) fails :doorway
  expect room.replace(0, desk_at(3, 2)) fails :piece("box B")
  expect room == furnished()
}

test "tape isn't laid on a wall, in a doorway or off the map" {
  var room = furnished()
  expect room.lay_tape(Square { column: 2, row: 1 }, :waiting) fails :wall
  expect room.lay_tape(Square { column: 1, row: 2 }, :aisle) fails :doorway
  expect room.lay_tape(Square { column: 9, row: 2 }, :floor) fails :wall
  expect room == furnished()
}

import ./plan_file
import ./random_halls { rearranged }

// A plain model, which tries points along the line. It takes steps so small that it lands on every
// edge that the line crosses, and between each two of them.
fn sampled_contact(eye: Square, target: Square, square: Square) -> Contact {
  across = target.column - eye.column
  down = target.row - eye.row
  steps = 4 * max(across.abs(), 1) * max(down.abs(), 1)
  var found = Contact.misses
  for step in 0..=steps {
    x = (eye.column - square.column) * steps + across * step
    y = (eye.row - square.row) * steps + down * step
    distance = 2 * max(x.abs(), y.abs())
    if distance < steps { return :cuts }
    if distance == steps { found = :grazes }
  }

  found
}

test "every short line touches just the squares that points along it do" {
  eye = Square { column: 6, row: 6 }
  squares = List.filled_by(121, i => Square { column: 1 + i % 11, row: 1 + i / 11 })
  for target in squares {
    for square in squares {
      expect contact(eye, target, square) == sampled_contact(eye, target, square)
    }
  }
}

// Returns the top five rows of a hall, with a * on each square that can see the first piece.
fn viewpoints(middle_row: Str, furniture: Str) -> Text {
  map = ".......\n.......\n{middle_row}\n.......\n.......\nD......"
  room = plan_file.parse("title Test\nmap\n{map}\nend\n{furniture}\nbox Z at 7,6\nstops Z").room
  piece = room.pieces[0]
  rows = List.filled_by(
    5,
    row => List
      .filled_by(7, column => {
        eye = Square { column: column + 1, row: row + 1 }
        sees = if piece.kind is :booth {
          sees_surface(room, eye, piece)
        } else {
          sees_box(room, eye, piece.at)
        }

        if sees { "*" } else { "." }
      })
      .join(""),
  )
  rows.join(" ")
}

const booth = "booth 1 at 4,1 facing south\n"
const open_wedge = "....... ...*... ..***.. .*****. *******"

test "a surface can be seen from the wedge in front of the booth" {
  expect viewpoints(".......", booth) == open_wedge
  expect viewpoints(".......", "booth 1 at 3,3 facing west")
    == "....... *...... **..... *...... ......."
  expect viewpoints(".......", "booth 1 at 5,3 facing east")
    == "....... ......* .....** ......* ......."
  expect viewpoints(".......", "booth 1 at 4,3 facing north")
    == "..***.. ...*... ....... ....... ......."
}

test "desks, boxes and people don't hide a surface" {
  expect viewpoints("wwwwwww", booth + "desk A at 1,4 facing north length 7") == open_wedge
  expect viewpoints(".......", booth + "staff Jo at 4,2\nbox A at 4,3") == open_wedge
}

test "walls, screens and other booths do" {
  shadowed = "....... ...*... ..*.*.. .**.**. **...**"
  expect viewpoints("...#...", booth) == shadowed
  expect viewpoints(".......", booth + "booth 2 at 4,3 facing north") == shadowed
  expect viewpoints(".......", booth + "screen A at 3,3 facing north length 3")
    == "....... ...*... ....... ....... ......."
}

test "the line hides a box, even by a corner" {
  expect viewpoints("...w...", "box A at 4,1") == "******* ******* ***.*** **...** **...**"
}

test "the exposed squares are those that see into a booth, taken one at a time" (seed: u64) {
  room = rearranged(seed).room
  booths = room.pieces.filter(piece => piece.kind is :booth)
  seeing = room.hall.squares().filter(eye => booths.any(piece => sees_surface(room, eye, piece)))
  expect exposed_squares(room) == Set.of(seeing)
}

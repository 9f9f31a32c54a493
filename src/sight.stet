// Who can see what. A sight line runs from the center of one square to the center of another.
import ./furniture { Piece, occupies }
import ./grid { Square }
import ./room { Room }

// A line that grazes a square touches only its corner.
pub type Contact = misses | grazes | cuts

pub fn contact(eye: Square, target: Square, square: Square) -> Contact {
  claim result == exact_contact(eye, target, square)

  if square == eye { return :cuts }
  if not min(eye.column, target.column) <= square.column <= max(eye.column, target.column)
      or not min(eye.row, target.row) <= square.row <= max(eye.row, target.row) {
    return :misses
  }

  // `distance` is from the line to the square's center, and `reach` is from that center to the
  // farthest corner, at right angles to the line. Both are scaled to be whole numbers.
  across = target.column - eye.column
  down = target.row - eye.row
  distance = 2 * (across * (square.row - eye.row) - down * (square.column - eye.column)).abs()
  reach = across.abs() + down.abs()
  if distance < reach { :cuts } else if distance == reach { :grazes } else { :misses }
}

// The same in exact arithmetic, and in other terms: the line cuts a square if there are corners on
// both sides of it.
spec fn exact_contact(eye: Square, target: Square, square: Square) -> Contact {
  if square == eye { return :cuts }
  if (square.column < eye.column and square.column < target.column)
      or (square.column > eye.column and square.column > target.column)
      or (square.row < eye.row and square.row < target.row)
      or (square.row > eye.row and square.row > target.row) {
    return :misses
  }

  a = side_of_corner(eye, target, square, -1, -1)
  b = side_of_corner(eye, target, square, -1, 1)
  c = side_of_corner(eye, target, square, 1, -1)
  d = side_of_corner(eye, target, square, 1, 1)
  if (a < 0 or b < 0 or c < 0 or d < 0) and (a > 0 or b > 0 or c > 0 or d > 0) { return :cuts }
  if a == 0 or b == 0 or c == 0 or d == 0 { :grazes } else { :misses }
}

spec fn side_of_corner(eye: Square, target: Square, square: Square, right: Int, below: Int) -> Int {
  (target.column - eye.column) * (2 * (square.row - eye.row) + below)
    - (target.row - eye.row) * (2 * (square.column - eye.column) + right)
}

// A booth's side panels hide its surface from 45 degrees and wider.
pub spec fn is_facing(booth: Piece, eye: Square) -> Bool {
  across = eye.column - booth.at.column
  down = eye.row - booth.at.row
  match booth.facing {
    :north => down < across < -down
    :east => -across < down < across
    :south => -down < across < down
    :west => across < down < -across
  }
}

pub spec fn is_opaque(room: Room, square: Square) -> Bool {
  room.hall.features.get(square) == some(:wall)
    or any piece in room.pieces { piece.kind is :booth | :screen and occupies(piece, square) }
}

// A glimpse past a corner is enough to give away a vote.
pub spec fn has_view_of_surface(room: Room, eye: Square, booth: Piece) -> Bool {
  is_facing(booth, eye) and every square: Square {
    if square != booth.at and is_opaque(room, square) {
      exact_contact(eye, booth.at, square) is not :cuts
    }
  }
}

// A glimpse isn't enough to guard a box, and people who are waiting get in the way.
pub spec fn has_view_of_box(room: Room, eye: Square, box: Square) -> Bool {
  every square: Square {
    if square != box
        and (is_opaque(room, square) or room.hall.features.get(square) == some(:waiting)) {
      exact_contact(eye, box, square) is :misses
    }
  }
}

pub fn sees_surface(room: Room, eye: Square, booth: Piece) -> Bool {
  claim result == has_view_of_surface(room, eye, booth)

  faces(booth, eye) and not is_hidden(room, eye, booth.at, :surface)
}

fn faces(booth: Piece, eye: Square) -> Bool {
  claim result == is_facing(booth, eye)

  across = eye.column - booth.at.column
  down = eye.row - booth.at.row
  ahead = across * booth.facing.across + down * booth.facing.down
  aside = across * booth.facing.down - down * booth.facing.across
  aside.abs() < ahead
}

spec fn is_exposed(room: Room, pieces: [Piece], eye: Square) -> Bool {
  room.hall.has(eye) and any booth in pieces {
    booth.kind is :booth and has_view_of_surface(room, eye, booth)
  }
}

// Returns the squares of the map that have a view of some booth's surface.
pub fn exposed_squares(room: Room) -> Set<Square> {
  claim every eye: Square { result.has(eye) == is_exposed(room, room.pieces, eye) }

  eyes = room.hall.squares()
  opaque = opaque_squares(room)
  var exposed = Set<Square>()
  for index, booth in room.pieces {
    if booth.kind is not :booth { continue }

    // A view is mostly blocked by something near the booth, so that's tried first.
    obstacles = opaque.sorted_by(square => square.steps_to(booth.at))
    for done, eye in eyes {
      invariant every square: Square {
        exposed.has(square)
          == (is_exposed(room, room.pieces[..index], square)
            or (eyes[..done].has(square) and has_view_of_surface(room, square, booth)))
      }

      if faces(booth, eye) and not exposed.has(eye) and sees_past(obstacles, eye, booth.at) {
        exposed.add(eye)
      }
    }
  }

  exposed
}

fn opaque_squares(room: Room) -> List<Square> {
  claim every square: Square { result.has(square) == is_opaque(room, square) }

  walls = room.hall.features.keys().filter(square => room.hall.features[square] is :wall)
  walls + room.pieces.filter(piece => piece.kind.is_tall).flat_map(piece => piece.squares())
}

fn sees_past(obstacles: [Square], eye: Square, booth: Square) -> Bool {
  claim result == every obstacle in obstacles { not is_in_way(obstacle, eye, booth, :surface) }

  not obstacles.any(obstacle => hides(obstacle, eye, booth, :surface))
}

pub fn sees_box(room: Room, eye: Square, box: Square) -> Bool {
  claim result == has_view_of_box(room, eye, box)

  not is_hidden(room, eye, box, :box)
}

type Subject = surface | box

spec fn is_obstacle(room: Room, square: Square, subject: Subject) -> Bool {
  is_opaque(room, square) or (subject is :box and room.hall.features.get(square) == some(:waiting))
}

spec fn is_in_way(obstacle: Square, eye: Square, target: Square, subject: Subject) -> Bool {
  touch = exact_contact(eye, target, obstacle)
  obstacle != target and (touch is :cuts or (touch is :grazes and subject is :box))
}

fn is_hidden(room: Room, eye: Square, target: Square, subject: Subject) -> Bool {
  claim result == any square: Square {
    is_obstacle(room, square, subject) and is_in_way(square, eye, target, subject)
  }

  for square, ground in room.hall.features {
    is_solid = ground is :wall or (ground is :waiting and subject is :box)
    if is_solid and hides(square, eye, target, subject) { return true }
  }

  for piece in room.pieces {
    if piece.kind.is_tall and piece_hides(piece, eye, target, subject) { return true }
  }

  false
}

fn piece_hides(piece: Piece, eye: Square, target: Square, subject: Subject) -> Bool {
  claim result == any square: Square {
    occupies(piece, square) and is_in_way(square, eye, target, subject)
  }

  for offset in 0..piece.length {
    if hides(piece.square(offset), eye, target, subject) { return true }
  }

  false
}

fn hides(obstacle: Square, eye: Square, target: Square, subject: Subject) -> Bool {
  claim result == is_in_way(obstacle, eye, target, subject)

  obstacle != target and match contact(eye, target, obstacle) {
    :misses => false
    :grazes => subject is :box
    :cuts => true
  }
}

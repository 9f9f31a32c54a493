// Everything that a plan's file holds.
import ./furniture { Piece }
import ./grid { Square }
import ./hall { Tape }
import ./room { Room, fits }
import ./route { Stop }
import ./walk { Walk }

// Each version of a plan shares the walks that haven't changed since the one before.
pub data Plan {
  title: Text,
  notes: List<Text>,
  room: Room,
  stops: List<Stop>,
  walks: List<Frozen<Walk>>,
}

pub type Change =
  | walks(List<Frozen<Walk>>)
  | place(index: Size, Piece)
  | insert(index: Size, Piece)
  | remove(index: Size)
  | tape(Square, Tape)

// Whether each stop has a piece, which it does in any plan that has been read.
pub spec fn has_every_stop(plan: Plan) -> Bool {
  every stop in plan.stops {
    any piece in plan.room.pieces { stop.accepts(piece) }
  }
}

// A piece that has to stay, since a plan can't be opened unless each stop has one.
pub data Needed { label: Text }

// Whether some stop is for this piece, and for no other.
pub spec fn is_needed(plan: Plan, index: Int) -> Bool {
  pieces = plan.room.pieces
  any stop in plan.stops {
    stop.accepts(pieces[index])
      and every other in 0..pieces.size { other == index or not stop.accepts(pieces[other]) }
  }
}

fn Plan.needs(self, index: Size) -> Bool {
  require index < @room.pieces.size

  claim result == is_needed(self, index)

  pieces = @room.pieces
  @stops.any(stop => {
    stop.accepts(pieces[index])
      and not pieces[..index].any(other => stop.accepts(other))
      and not pieces[index + 1..].any(other => stop.accepts(other))
  })
}

pub spec fn alters_only_pieces(before: Plan, after: Plan) -> Bool {
  identical(after, Plan { ..before, room: after.room })
    and identical(after.room.hall, before.room.hall)
}

spec fn alters_only_ground_at(square: Square, before: Plan, after: Plan) -> Bool {
  identical(after, Plan { ..before, room: after.room })
    and after.room.pieces == before.room.pieces
    and every other: Square {
      other == square or after.room.hall.ground(other) == before.room.hall.ground(other)
    }
}

// Returns the change that undoes this one. It fails if something is in the way, or if a stop would
// be left with no piece.
pub fn Plan.apply(edit self, take change: Change) -> Change {
  spec was = old self
  spec hall = was.room.hall
  spec pieces = was.room.pieces

  claim if fails { identical(self, was) }

  // Each arm says when the change is made, what the whole plan is then, and what undoes it.
  claim match old change {
    :walks(walks) =>
      succeeds and identical(self, Plan { ..was, walks }) and result == :walks(was.walks)
    :place(index, piece) => succeeds == fits(hall, pieces, index, piece)
      and if succeeds {
        alters_only_pieces(was, self)
          and @room.pieces == pieces[..index] + [piece] + pieces[index + 1..]
          and result == :place(index, pieces[index])
      }
    :insert(index, piece) => succeeds == fits(hall, pieces, pieces.size, piece)
      and if succeeds {
        alters_only_pieces(was, self)
          and @room.pieces == pieces[..index] + [piece] + pieces[index..]
          and result == :remove(index)
      }
    :remove(index) => fails == is_needed(was, index)
      and if succeeds {
        alters_only_pieces(was, self)
          and @room.pieces == pieces[..index] + pieces[index + 1..]
          and result == :insert(index, pieces[index])
      }
    :tape(square, tape) => succeeds == (hall.ground(square) is :floor | :waiting | :aisle)
      and if succeeds {
        alters_only_ground_at(square, was, self)
          and @room.hall.ground(square) == tape
          and result is :tape(at, before)
          and at == square
          and before == hall.ground(square)
      }
  }

  // However those are worded, no change ever alters a wall or a door.
  claim every square: Square {
    hall.ground(square) is :floor | :waiting | :aisle
      or @room.hall.ground(square) == hall.ground(square)
  }

  match take change {
    :walks(walks) => :walks(replace(edit @walks, walks))
    :place(index, piece) => {
      before = copy @room.pieces[index]
      @room.replace(index, piece)
      :place(index, before)
    }
    :insert(index, piece) => {
      @room.insert(index, piece)
      :remove(index)
    }
    :remove(index) => {
      if @needs(index) { fail Needed { label: @room.pieces[index].label() } }
      :insert(index, @room.remove(index))
    }
    :tape(square, tape) => {
      before = @room.hall.ground(square)
      @room.lay_tape(square, tape)
      :tape(square, Tape.of(before) else panic("tape is laid only on the floor"))
    }
  }
}

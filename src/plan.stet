// Everything that a plan's file holds.
import ./furniture { Piece }
import ./grid { Square }
import ./hall { Tape }
import ./room { Room, fits }
import ./route { Stop }
import ./walk { Walk }

// Each version of a plan shares the walks that haven't changed since the one before.
pub data Plan {
  title: Text,
  notes: List<Text>,
  room: Room,
  stops: List<Stop>,
  walks: List<Frozen<Walk>>,
}

pub type Change =
  | walks(List<Frozen<Walk>>)
  | place(index: Size, Piece)
  | insert(index: Size, Piece)
  | remove(index: Size)
  | tape(Square, Tape)

// Whether each stop has a piece, which it does in any plan that has been read.
pub spec fn has_every_stop(plan: Plan) -> Bool {
  every stop in plan.stops {
    any piece in plan.room.pieces { stop.accepts(piece) }
  }
}

pub spec fn alters_only_pieces(before: Plan, after: Plan) -> Bool {
  identical(after, Plan { ..before, room: after.room })
    and identical(after.room.hall, before.room.hall)
}

// A piece that has to stay, since a plan can't be opened unless each stop has one.
pub data Needed { label: Text }

// Whether some stop is for this piece, and for no other.
pub spec fn is_needed(plan: Plan, index: Int) -> Bool {
  pieces = plan.room.pieces
  any stop in plan.stops {
    stop.accepts(pieces[index])
      and every other in 0..pieces.size { other == index or not stop.accepts(pieces[other]) }
  }
}

fn Plan.needs(self, index: Size) -> Bool {
  require index < @room.pieces.size

  claim result == is_needed(self, index)

  pieces = @room.pieces
  @stops.any(stop => {
    stop.accepts(pieces[index])
      and not pieces[..index].any(other => stop.accepts(other))
      and not pieces[index + 1..].any(other => stop.accepts(other))
  })
}

// Returns the change that undoes this one. It fails if something is in the way, or if a stop would
// be left with no piece.
pub fn Plan.apply(edit self, take change: Change) -> Change {
  spec pieces = (old @room).pieces

  // It alters only what it names, and never a wall or a door.
  claim every square: Square {
    ((old change) is :tape(taped, _) and taped == square)
      or @room.hall.ground(square) == (old @room).hall.ground(square)
  }

  claim every square: Square {
    if (old @room).hall.ground(square) is not :floor | :waiting | :aisle {
      @room.hall.ground(square) == (old @room).hall.ground(square)
    }
  }

  claim @title == old @title and @notes == old @notes and @stops == old @stops
  claim (old change) is :walks(_) or identical(@walks, old @walks)
  claim (old change) is not :walks(_) or identical(@room, old @room)
  claim if fails or (old change) is not :insert(_, _) | :remove(_) {
    @room.pieces.size == (old @room).pieces.size and every index in 0..@room.pieces.size {
      ((old change) is :place(moved, _) and moved == index)
        or @room.pieces[index] == (old @room).pieces[index]
    }
  }

  // It's refused only for those reasons, and what it returns names what was there before.
  claim match old change {
    :walks(walks) => succeeds and identical(@walks, walks) and result == :walks(old @walks)
    :place(index, piece) => succeeds == fits((old @room).hall, (old @room).pieces, index, piece)
      and if succeeds {
        @room.pieces[index] == piece and result == :place(index, (old @room).pieces[index])
      }
    :insert(index, piece) => succeeds == fits((old @room).hall, pieces, pieces.size, piece)
      and if succeeds {
        @room.pieces == pieces[..index] + [piece] + pieces[index..] and result == :remove(index)
      }
    :remove(index) => fails == is_needed(old self, index)
      and if succeeds {
        @room.pieces == pieces[..index] + pieces[index + 1..]
          and result == :insert(index, pieces[index])
      }
    :tape(square, tape) => succeeds
        == ((old @room).hall.ground(square) is :floor | :waiting | :aisle)
      and if succeeds {
        @room.hall.ground(square) == tape
          and result is :tape(at, before)
          and at == square
          and before == (old @room).hall.ground(square)
      }
  }

  match take change {
    :walks(walks) => :walks(replace(edit @walks, walks))
    :place(index, piece) => {
      before = copy @room.pieces[index]
      @room.replace(index, piece)
      :place(index, before)
    }
    :insert(index, piece) => {
      @room.insert(index, piece)
      :remove(index)
    }
    :remove(index) => {
      if @needs(index) { fail Needed { label: @room.pieces[index].label() } }
      :insert(index, @room.remove(index))
    }
    :tape(square, tape) => {
      before = @room.hall.ground(square)
      @room.lay_tape(square, tape)
      :tape(square, Tape.of(before) else panic("tape is laid only on the floor"))
    }
  }
}

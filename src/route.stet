// The stops that a voter has to make, and whether a walk makes them.
import ./furniture { Kind, Piece, is_beside, occupies }
import ./grid { Direction, Square }
import ./room { Room }
import ./walk { Step, Walk }

// A stop is at any piece of some kind, or at the one with a name.
pub type Stop = any_of(Kind) | named(Text)

pub fn Stop.accepts(self, piece: Piece) -> Bool {
  piece.kind is :desk | :booth | :box and match self {
    :any_of(kind) => piece.kind == kind
    :named(name) => piece.name == name
  }
}

pub fn Stop.label(self, room: Room) -> Text {
  if self is :any_of(kind) { return "a {kind.name}" }
  piece = room.pieces.first_where(each => @accepts(each)) else panic("a stop names a piece")
  piece.label()
}

// Whether she can make the stop at this piece, from this square. She uses a desk or a booth from
// the front, and a box from any side.
pub spec fn serves(stop: Stop, piece: Piece, square: Square) -> Bool {
  is_wanted = match stop {
    :any_of(kind) => kind == piece.kind
    :named(name) => name == piece.name
  }

  is_wanted and match piece.kind {
    :desk | :booth => is_beside(piece, piece.facing, square)
    :box => any side: Direction { is_beside(piece, side, square) }
    :screen | :staff => false
  }
}

pub fn Stop.is_served(self, piece: Piece, square: Square) -> Bool {
  claim result == serves(self, piece, square)

  @accepts(piece)
    and if piece.kind.has_front {
      piece.covers(square.away_from(piece.facing))
    } else {
      Direction.all.any(side => piece.covers(square.toward(side)))
    }
}

// Returns the squares that the stop can be made from at this piece, even if they're blocked.
pub fn Stop.places(self, piece: Piece) -> List<Square> {
  claim every square: Square { result.has(square) == serves(self, piece, square) }

  if not @accepts(piece) { return [] }
  if not piece.kind.has_front { return Direction.all.map(side => piece.at.toward(side)) }
  fronts = piece.squares().map(square => square.toward(piece.facing))
  prove every square: Square {
    if serves(self, piece, square) { fronts.has(square) }
  } by {
    prove occupies(piece, square.away_from(piece.facing)) or not serves(self, piece, square)
  }

  fronts
}

// However the sides are worked out, nobody votes from across the room, or from on top of a piece.
pub proof fn a_stop_is_within_reach(stop: Stop, piece: Piece, square: Square) {
  require serves(stop, piece, square)

  claim not occupies(piece, square)
  claim if piece.kind is :booth | :box {
    (square.column - piece.at.column).abs() + (square.row - piece.at.row).abs() == 1
  }
}

spec fn is_in_reach(room: Room, stop: Stop, square: Square) -> Bool {
  any piece in room.pieces { serves(stop, piece, square) }
}

pub fn Stop.can_be_made(self, room: Room, square: Square) -> Bool {
  claim result == is_in_reach(room, self, square)

  room.pieces.any(piece => @is_served(piece, square))
}

pub type Fault = not_an_entrance | blocked | misses(stop: Size) | extra_stop

// An unfinished walk is right as far as it goes. A broken one is right until its `step`.
pub type Outcome = finished | unfinished | broken(step: Size, fault: Fault)

spec fn is_allowed(room: Room, stops: [Stop], steps: [Step], index: Int) -> Bool {
  step = steps[index]
  made = steps[..index].count(earlier => earlier.is_stop)
  room.hall.ground(step.at) is not :wall
    and (every piece in room.pieces { not occupies(piece, step.at) })
    and (index > 0 or room.hall.ground(step.at) is :entrance | :two_way_door)
    and (not step.is_stop or (made < stops.size and is_in_reach(room, stops[made], step.at)))
}

// Whether she comes in by an entrance, keeps out of the walls and the furniture, makes every stop
// in order and no other, and ends at an exit.
pub spec fn passes(room: Room, stops: [Stop], steps: [Step]) -> Bool {
  (every index in 0..steps.size { is_allowed(room, stops, steps, index) })
    and steps.count(step => step.is_stop) == stops.size
    and steps.last() is some(last)
    and room.hall.ground(last.at) is :exit | :two_way_door
}

// A broken walk is blamed on its first wrong step, for something that's really wrong with it.
pub spec fn is_outcome_of(outcome: Outcome, room: Room, stops: [Stop], steps: [Step]) -> Bool {
  if outcome is :broken(first, fault) {
    first < steps.size
      and not is_allowed(room, stops, steps, first)
      and is_at_fault(room, stops, steps, first, fault)
      and every index in 0..first { is_allowed(room, stops, steps, index) }
  } else {
    every index in 0..steps.size { is_allowed(room, stops, steps, index) }
  }
}

spec fn is_at_fault(room: Room, stops: [Stop], steps: [Step], index: Int, fault: Fault) -> Bool {
  step = steps[index]
  made = steps[..index].count(earlier => earlier.is_stop)
  match fault {
    :not_an_entrance => index == 0 and room.hall.ground(step.at) is not :entrance | :two_way_door
    :blocked => room.hall.ground(step.at) is :wall
      or any piece in room.pieces { occupies(piece, step.at) }
    :misses(stop) =>
      step.is_stop and stop == made < stops.size and not is_in_reach(room, stops[stop], step.at)
    :extra_stop => step.is_stop and made == stops.size
  }
}

// Replays the walk in the room as it's now arranged.
pub fn replay(room: Room, stops: [Stop], walk: Walk) -> Outcome {
  claim (result is :finished) == passes(room, stops, walk.steps)
  claim is_outcome_of(result, room, stops, walk.steps)

  if not room.hall.ground(walk.steps[0].at).is_entrance() { return :broken(0, :not_an_entrance) }

  var made: Size = 0
  for index, step in walk.steps {
    invariant made == walk.steps[..index].count(earlier => earlier.is_stop) <= stops.size
    invariant every earlier in 0..index { is_allowed(room, stops, walk.steps, earlier) }

    if room.hall.ground(step.at) is :wall or room.piece_at(step.at) is not none {
      return :broken(index, :blocked)
    }

    if step.is_stop {
      next = stops.get(made) else return :broken(index, :extra_stop)
      if not next.can_be_made(room, step.at) { return :broken(index, :misses(made)) }
      made += 1
    }
  }

  if made == stops.size and room.hall.ground(walk.end()).is_exit() {
    :finished
  } else {
    :unfinished
  }
}

// Whether this step takes her onto a doorway, after her first stop and before her last.
pub spec fn is_doorway_step(room: Room, steps: [Step], index: Int) -> Bool {
  not steps[index].is_stop
    and room.hall.ground(steps[index].at) is :entrance | :exit | :two_way_door
    and (any before in 0..index { steps[before].is_stop })
    and any after in index + 1..steps.size { steps[after].is_stop }
}

pub spec fn is_first_doorway_step(room: Room, steps: [Step], index: Int) -> Bool {
  is_doorway_step(room, steps, index)
    and every earlier in 0..index { not is_doorway_step(room, steps, earlier) }
}

// Returns the first doorway that she steps onto between her stops.
pub fn doorway_between_stops(room: Room, steps: [Step]) -> Square? {
  claim match result {
    some(square) => any index in 0..steps.size {
      is_first_doorway_step(room, steps, index) and steps[index].at == square
    }
    none => every index in 0..steps.size { not is_doorway_step(room, steps, index) }
  }

  first = try steps.find_where(step => step.is_stop)
  last = try steps.find_last_where(step => step.is_stop)
  between = steps[first..last]
  between.first_where(step => not step.is_stop and room.hall.ground(step.at).is_door())?.at
}

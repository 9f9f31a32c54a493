// Who is placed to see each booth and each ballot box.
import ./furniture { Kind, Piece, is_beside, occupies }
import ./grid { Square }
import ./hall { Ground, Hall }
import ./plan { Plan }
import ./room { Room }
import ./route { serves }
import ./sight { has_view_of_box, has_view_of_surface, is_opaque, sees_box, sees_surface }
import ./walk { Step, Walk }

pub type Role = staff(Text) | waiting | aisle | doorway | voter(Text)

pub data Onlooker { at: Square, role: Role }

// Whether this is where she marks her ballot. If her walk has just reached the booth, and that's
// her next stop, she's taken to be about to.
pub spec fn marks_at(plan: Plan, walk: Walk, booth: Piece) -> Bool {
  (any index in 0..walk.steps.size { stops_at(plan, walk.steps, index, booth) })
    or (walk.steps.last() is some(last)
      and is_due(plan, walk.steps.count(step => step.is_stop), booth, last.at))
}

spec fn stops_at(plan: Plan, steps: [Step], index: Int, booth: Piece) -> Bool {
  steps[index].is_stop
    and is_due(plan, steps[..index].count(step => step.is_stop), booth, steps[index].at)
}

// Whether someone on this square, who has made that many stops, can make her next at this booth and
// at no other. If two would do, nobody knows which she uses, and she can see into the other.
spec fn is_due(plan: Plan, made: Int, booth: Piece, square: Square) -> Bool {
  0 <= made < plan.stops.size
    and serves(plan.stops[made], booth, square)
    and every other in plan.room.pieces {
      other.at == booth.at or not serves(plan.stops[made], other, square)
    }
}

pub fn uses_booth(plan: Plan, walk: Walk, booth: Piece) -> Bool {
  claim result == marks_at(plan, walk, booth)

  var made: Size = 0
  for index, step in walk.steps {
    invariant made == walk.steps[..index].count(earlier => earlier.is_stop)
    invariant every earlier in 0..index { not stops_at(plan, walk.steps, earlier, booth) }

    if not step.is_stop { continue }
    if is_her_only_choice(plan, made, booth, step.at) { return true }
    made += 1
  }

  is_her_only_choice(plan, made, booth, walk.end())
}

// Returns the piece of this kind where she stops next, as seen from the step `now`, or else where
// she stopped last.
pub fn piece_at_step(plan: Plan, walk: Walk, kind: Kind, now: Size) -> Size? {
  var made: Size = 0, latest: Size? = none
  for index, step in walk.steps {
    if not step.is_stop { continue }
    if piece_for_stop(plan, kind, made, step.at) is some(piece) {
      if index >= now { return piece }
      latest = piece
    }

    made += 1
  }

  piece_for_stop(plan, kind, made, walk.end()) else latest
}

// A stop that could be at two booths is at neither. Of two boxes, it's at the first.
fn piece_for_stop(plan: Plan, kind: Kind, made: Size, square: Square) -> Size? {
  stop = try plan.stops.get(made)
  plan.room.pieces.find_where(piece => {
    piece.kind == kind
      and stop.is_served(piece, square)
      and (kind is not :booth or is_her_only_choice(plan, made, piece, square))
  })
}

fn is_her_only_choice(plan: Plan, made: Size, booth: Piece, square: Square) -> Bool {
  claim result == is_due(plan, made, booth, square)

  stop = plan.stops.get(made) else return false
  stop.is_served(booth, square)
    and not plan.room.pieces.any(other => other.at != booth.at and stop.is_served(other, square))
}

// Whether she marks, or is about to, each time that she comes onto the square in front of the
// booth. At any other time the ballot that's being marked there is someone else's.
spec fn comes_only_to_mark(plan: Plan, steps: [Step], booth: Piece) -> Bool {
  every index in 0..steps.size {
    if not steps[index].is_stop and is_beside(booth, booth.facing, steps[index].at) {
      stays_to_mark(plan, steps, index, booth)
    }
  }
}

spec fn stays_to_mark(plan: Plan, steps: [Step], arrival: Int, booth: Piece) -> Bool {
  (any index in arrival + 1..steps.size {
    stays(steps, arrival, index) and stops_at(plan, steps, index, booth)
  })
    or (stays(steps, arrival, steps.size - 1)
      and is_due(plan, steps.count(step => step.is_stop), booth, steps[steps.size - 1].at))
}

spec fn stays(steps: [Step], arrival: Int, until: Int) -> Bool {
  every index in arrival + 1..until + 1 { steps[index].is_stop }
}

fn visits_only_to_mark(plan: Plan, walk: Walk, booth: Piece) -> Bool {
  require booth.kind is :booth

  claim result == comes_only_to_mark(plan, walk.steps, booth)

  front = booth.at.toward(booth.facing)
  for index, step in walk.steps {
    if not step.is_stop
        and step.at == front
        and not marks_before_leaving(plan, walk, index, booth) {
      return false
    }
  }

  true
}

fn marks_before_leaving(plan: Plan, walk: Walk, arrival: Size, booth: Piece) -> Bool {
  require arrival < walk.steps.size

  claim result == stays_to_mark(plan, walk.steps, arrival, booth)

  var made: Size = walk.steps[..arrival + 1].count(step => step.is_stop)
  for index in arrival + 1..walk.steps.size {
    invariant made == walk.steps[..index].count(earlier => earlier.is_stop)
    invariant stays(walk.steps, arrival, index - 1)
    invariant every earlier in arrival + 1..index { not stops_at(plan, walk.steps, earlier, booth) }

    step = walk.steps[index]
    if not step.is_stop { return false }
    if is_her_only_choice(plan, made, booth, step.at) { return true }
    made += 1
  }

  is_her_only_choice(plan, made, booth, walk.end())
}

// Whether this is a waiting, staff or walking square. The square in front of the booth is left out
// of the walk of a voter who comes there only to mark.
pub spec fn is_peopled(plan: Plan, booth: Piece, square: Square) -> Bool {
  plan.room.hall.ground(square) is :waiting | :aisle | :entrance | :exit | :two_way_door
    or (any piece in plan.room.pieces { piece.kind is :staff and piece.at == square })
    or any walk in plan.walks { passes_by(plan, walk.value, booth, square) }
}

spec fn passes_by(plan: Plan, walk: Walk, booth: Piece, square: Square) -> Bool {
  (any step in walk.steps { step.at == square })
    and not (is_beside(booth, booth.facing, square) and comes_only_to_mark(plan, walk.steps, booth))
}

pub spec fn is_private(plan: Plan, booth: Piece) -> Bool {
  every square: Square {
    if is_peopled(plan, booth, square) { not has_view_of_surface(plan.room, square, booth) }
  }
}

// Whether someone in that role really is on that square.
spec fn is_there(plan: Plan, booth: Piece, person: Onlooker) -> Bool {
  is_staff(plan.room, person)
    or is_on_marked_ground(plan.room.hall, person)
    or any walk in plan.walks { is_passer(plan, walk.value, booth, person) }
}

spec fn is_staff(room: Room, person: Onlooker) -> Bool {
  person.role is :staff(name) and any piece in room.pieces {
    piece.kind is :staff and piece.name == name and piece.at == person.at
  }
}

spec fn is_on_marked_ground(hall: Hall, person: Onlooker) -> Bool {
  match person.role {
    :waiting => hall.ground(person.at) is :waiting
    :aisle => hall.ground(person.at) is :aisle
    :doorway => hall.ground(person.at) is :entrance | :exit | :two_way_door
    :staff(_) | :voter(_) => false
  }
}

spec fn is_passer(plan: Plan, walk: Walk, booth: Piece, person: Onlooker) -> Bool {
  person.role is :voter(name) and name == walk.name and passes_by(plan, walk, booth, person.at)
}

// Whether the list has everyone who could see the booth's marking surface, on each square that they
// could see it from, and nobody else.
pub spec fn are_onlookers(people: [Onlooker], plan: Plan, booth: Piece) -> Bool {
  every person: Onlooker {
    people.has(person)
      == (is_there(plan, booth, person) and has_view_of_surface(plan.room, person.at, booth))
  }
}

// However sight lines are worked out, a line that runs right past a booth's opening spoils it.
pub proof fn nobody_waits_at_a_private_booth(plan: Plan, booth: Piece, square: Square) {
  require booth.kind is :booth
  require is_beside(booth, booth.facing, square) and plan.room.hall.ground(square) is :waiting
  require every piece in plan.room.pieces { not occupies(piece, square) }

  claim not is_private(plan, booth)
}

// However her booth is worked out, a voter who goes past one's opening without a pause spoils it,
// whatever she does in the rest of her walk.
pub proof fn nobody_walks_past_a_private_booth(plan: Plan, booth: Piece, walker: Size, at: Size) {
  require booth.kind is :booth and walker < plan.walks.size

  spec steps = plan.walks[walker].steps

  require at + 1 < steps.size and is_beside(booth, booth.facing, steps[at].at)
  require not steps[at].is_stop and not steps[at + 1].is_stop
  require not is_opaque(plan.room, steps[at].at)

  claim not is_private(plan, booth)
}

// Returns everyone who could see the booth's marking surface. A walk that's broken or unfinished
// still counts, or blocking one would make a booth look private.
pub fn onlookers(plan: Plan, booth: Piece) -> List<Onlooker> {
  require booth.kind is :booth

  claim result.is_empty() == is_private(plan, booth)
  claim are_onlookers(result, plan, booth)

  those_who_see(crowd(plan, booth), plan.room, booth)
}

// Walks share most of their squares, so each sight line is traced just once.
fn those_who_see(people: [Onlooker], room: Room, booth: Piece) -> List<Onlooker> {
  claim result.is_empty()
    == every person in people { not has_view_of_surface(room, person.at, booth) }
  claim every person: Onlooker {
    result.has(person) == (people.has(person) and has_view_of_surface(room, person.at, booth))
  }

  var has_view = Map<Square, Bool>(), seeing = List<Onlooker>()
  for index, person in people {
    invariant every square, known in has_view { known == has_view_of_surface(room, square, booth) }
    invariant seeing.is_empty()
      == every earlier in people[..index] { not has_view_of_surface(room, earlier.at, booth) }

    if not has_view.has(person.at) { has_view[person.at] = sees_surface(room, person.at, booth) }
    if has_view[person.at] { seeing.push(person) }
  }

  seeing
}

fn crowd(plan: Plan, booth: Piece) -> List<Onlooker> {
  require booth.kind is :booth

  claim every square: Square {
    result.any(person => person.at == square) == is_peopled(plan, booth, square)
  }

  claim every person: Onlooker { result.has(person) == is_there(plan, booth, person) }

  staff = plan.room.pieces
    .filter(piece => piece.kind is :staff)
    .map(piece => Onlooker { at: piece.at, role: :staff(piece.name) })
  staff + on_marked_ground(plan.room.hall) + voters(plan, booth)
}

table role_on(ground: Ground) -> Role? {
  :waiting                            => :waiting
  :aisle                              => :aisle
  :entrance or :exit or :two_way_door => :doorway
  :floor or :wall                     => none
}

fn on_marked_ground(hall: Hall) -> List<Onlooker> {
  claim every square: Square {
    result.any(person => person.at == square) == (role_on(hall.ground(square)) is not none)
  }

  claim every person: Onlooker { result.has(person) == is_on_marked_ground(hall, person) }

  var people = List<Onlooker>()
  for at, ground in hall.marks {
    invariant every person: Onlooker {
      people.has(person) == (is_on_marked_ground(hall, person) and not _rest.has(person.at))
    }

    invariant every square: Square {
      people.any(person => person.at == square)
        == (role_on(hall.ground(square)) is not none and not _rest.has(square))
    }

    if role_on(ground) is some(role) { people.push(Onlooker { at, role }) }
  }

  people
}

fn voters(plan: Plan, booth: Piece) -> List<Onlooker> {
  require booth.kind is :booth

  claim every square: Square {
    result.any(person => person.at == square)
      == any walk in plan.walks { passes_by(plan, walk.value, booth, square) }
  }

  claim every person: Onlooker {
    result.has(person) == any walk in plan.walks { is_passer(plan, walk.value, booth, person) }
  }

  var people = List<Onlooker>()
  for walk in plan.walks { people.append(passers(plan, walk.value, booth)) }

  people
}

fn passers(plan: Plan, walk: Walk, booth: Piece) -> List<Onlooker> {
  require booth.kind is :booth

  claim every square: Square {
    result.any(person => person.at == square) == passes_by(plan, walk, booth, square)
  }

  claim every person: Onlooker { result.has(person) == is_passer(plan, walk, booth, person) }

  own_square = booth.at.toward(booth.facing)
  is_hers = visits_only_to_mark(plan, walk, booth)
  walk.steps
    .filter(step => not (is_hers and step.at == own_square))
    .map(step => Onlooker { at: step.at, role: :voter(walk.name) })
}

pub spec fn is_watched(plan: Plan, box: Piece) -> Bool {
  any piece in plan.room.pieces {
    piece.kind is :staff and has_view_of_box(plan.room, piece.at, box.at)
  }
}

// Whether the list has every member of staff who can see the box, and nobody else.
pub spec fn are_guards(staff: [Piece], plan: Plan, box: Piece) -> Bool {
  every piece: Piece {
    staff.has(piece)
      == (plan.room.pieces.has(piece)
        and piece.kind is :staff
        and has_view_of_box(plan.room, piece.at, box.at))
  }
}

// However sight lines are worked out, staff can't see a box through a wall.
pub proof fn nobody_watches_through_a_wall(room: Room, eye: Square, wall: Square, box: Square) {
  require room.hall.marks.get(wall) == some(:wall)
  require (eye.row == wall.row == box.row and eye.column < wall.column < box.column)
    or (eye.column == wall.column == box.column and eye.row < wall.row < box.row)

  claim not has_view_of_box(room, eye, box) and not has_view_of_box(room, box, eye)
}

// Returns the staff who can see the box.
pub fn guards(plan: Plan, box: Piece) -> List<Piece> {
  claim result.is_empty() != is_watched(plan, box)
  claim are_guards(result, plan, box)

  plan.room.pieces.filter(piece => piece.kind is :staff and sees_box(plan.room, piece.at, box.at))
}

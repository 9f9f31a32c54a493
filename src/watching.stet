// Who is placed to see each booth and each ballot box.
import ./furniture { Piece, is_beside, occupies }
import ./grid { Square }
import ./hall { Ground, Hall }
import ./plan { Plan }
import ./room { Room }
import ./sight { has_view_of_box, has_view_of_surface, is_opaque, sees_box, sees_surface }
import ./stopping { comes_only_to_mark, visits_only_to_mark }
import ./walk { Walk }

pub type Role = staff(Text) | waiting | aisle | doorway | voter(Text)

pub data Onlooker { at: Square, role: Role }

// Whether this is a waiting, staff or walking square. The square in front of the booth is left out
// of the walk of a voter who comes there only to mark.
pub spec fn is_peopled(plan: Plan, booth: Piece, square: Square) -> Bool {
  plan.room.hall.ground(square) is :waiting | :aisle | :entrance | :exit | :two_way_door
    or (any piece in plan.room.pieces { piece.kind is :staff and piece.at == square })
    or any walk in plan.walks { passes_by(plan, walk.value, booth, square) }
}

spec fn passes_by(plan: Plan, walk: Walk, booth: Piece, square: Square) -> Bool {
  (any step in walk.steps { step.at == square })
    and not (is_beside(booth, booth.facing, square) and comes_only_to_mark(plan, walk.steps, booth))
}

pub spec fn is_private(plan: Plan, booth: Piece) -> Bool {
  every square: Square {
    if is_peopled(plan, booth, square) { not has_view_of_surface(plan.room, square, booth) }
  }
}

// Whether someone in that role really is on that square.
spec fn is_there(plan: Plan, booth: Piece, person: Onlooker) -> Bool {
  is_staff(plan.room, person)
    or is_on_tape_or_door(plan.room.hall, person)
    or any walk in plan.walks { is_passer(plan, walk.value, booth, person) }
}

spec fn is_staff(room: Room, person: Onlooker) -> Bool {
  person.role is :staff(name) and any piece in room.pieces {
    piece.kind is :staff and piece.name == name and piece.at == person.at
  }
}

spec fn is_on_tape_or_door(hall: Hall, person: Onlooker) -> Bool {
  match person.role {
    :waiting => hall.ground(person.at) is :waiting
    :aisle => hall.ground(person.at) is :aisle
    :doorway => hall.ground(person.at) is :entrance | :exit | :two_way_door
    :staff(_) | :voter(_) => false
  }
}

spec fn is_passer(plan: Plan, walk: Walk, booth: Piece, person: Onlooker) -> Bool {
  person.role is :voter(name) and name == walk.name and passes_by(plan, walk, booth, person.at)
}

// Whether the list has everyone who could see the booth's marking surface, on each square that they
// could see it from, and nobody else.
pub spec fn are_onlookers(people: [Onlooker], plan: Plan, booth: Piece) -> Bool {
  every person: Onlooker {
    people.has(person)
      == (is_there(plan, booth, person) and has_view_of_surface(plan.room, person.at, booth))
  }
}

// However sight lines are worked out, a line that runs right past a booth's opening spoils it.
pub proof fn nobody_waits_at_a_private_booth(plan: Plan, booth: Piece, square: Square) {
  require booth.kind is :booth
  require is_beside(booth, booth.facing, square) and plan.room.hall.ground(square) is :waiting
  require every piece in plan.room.pieces { not occupies(piece, square) }

  claim not is_private(plan, booth)
}

// However her booth is worked out, a voter who goes past one's opening without a pause spoils it,
// whatever she does in the rest of her walk.
pub proof fn nobody_walks_past_a_private_booth(plan: Plan, booth: Piece, walker: Size, at: Size) {
  require booth.kind is :booth and walker < plan.walks.size

  spec steps = plan.walks[walker].steps

  require at + 1 < steps.size and is_beside(booth, booth.facing, steps[at].at)
  require not steps[at].is_stop and not steps[at + 1].is_stop
  require not is_opaque(plan.room, steps[at].at)

  claim not is_private(plan, booth)
}

// Returns everyone who could see the booth's marking surface. A walk that's broken or unfinished
// still counts, or blocking one would make a booth look private.
pub fn onlookers(plan: Plan, booth: Piece) -> List<Onlooker> {
  require booth.kind is :booth

  claim are_onlookers(result, plan, booth)
  claim result.is_empty() == is_private(plan, booth) by {
    no_onlooker_means_private(result, plan, booth)
  }

  those_who_see(crowd(plan, booth), plan.room, booth)
}

// `is_private` goes by square and `are_onlookers` by person, and the two agree.
proof fn no_onlooker_means_private(people: [Onlooker], plan: Plan, booth: Piece) {
  require are_onlookers(people, plan, booth)

  claim people.is_empty() == is_private(plan, booth)

  if people.is_empty() {
    prove every square: Square {
      not (is_peopled(plan, booth, square) and has_view_of_surface(plan.room, square, booth))
    } by {
      someone_is_there(plan, booth, square)
    }
  }
}

proof fn someone_is_there(plan: Plan, booth: Piece, at: Square) {
  claim if is_peopled(plan, booth, at) {
    any person: Onlooker { person.at == at and is_there(plan, booth, person) }
  }

  // The prover tries only the people who are mentioned.
  prove if role_on(plan.room.hall.ground(at)) is some(role) {
    is_there(plan, booth, Onlooker { at, role })
  }

  prove every piece in plan.room.pieces {
    if piece.kind is :staff and piece.at == at {
      is_there(plan, booth, Onlooker { at, role: :staff(piece.name) })
    }
  }

  prove every walk in plan.walks {
    if passes_by(plan, walk.value, booth, at) {
      is_there(plan, booth, Onlooker { at, role: :voter(walk.name) })
    }
  }
}

// Walks share most of their squares, so each sight line is traced just once.
fn those_who_see(people: [Onlooker], room: Room, booth: Piece) -> List<Onlooker> {
  claim every person: Onlooker {
    result.has(person) == (people.has(person) and has_view_of_surface(room, person.at, booth))
  }

  var has_view = Map<Square, Bool>(), seeing = List<Onlooker>()
  for person in people {
    invariant every square, known in has_view { known == has_view_of_surface(room, square, booth) }

    if not has_view.has(person.at) { has_view[person.at] = sees_surface(room, person.at, booth) }
    if has_view[person.at] { seeing.push(person) }
  }

  seeing
}

fn crowd(plan: Plan, booth: Piece) -> List<Onlooker> {
  require booth.kind is :booth

  claim every person: Onlooker { result.has(person) == is_there(plan, booth, person) }

  staff = plan.room.pieces
    .filter(piece => piece.kind is :staff)
    .map(piece => Onlooker { at: piece.at, role: :staff(piece.name) })
  staff + on_tape_or_doors(plan.room.hall) + voters(plan, booth)
}

table role_on(ground: Ground) -> Role? {
  :waiting                            => :waiting
  :aisle                              => :aisle
  :entrance or :exit or :two_way_door => :doorway
  :floor or :wall                     => none
}

fn on_tape_or_doors(hall: Hall) -> List<Onlooker> {
  claim every person: Onlooker { result.has(person) == is_on_tape_or_door(hall, person) }

  var people = List<Onlooker>()
  for at, ground in hall.features {
    invariant every person: Onlooker {
      people.has(person) == (is_on_tape_or_door(hall, person) and not _rest.has(person.at))
    }

    if role_on(ground) is some(role) { people.push(Onlooker { at, role }) }
  }

  people
}

fn voters(plan: Plan, booth: Piece) -> List<Onlooker> {
  require booth.kind is :booth

  claim every person: Onlooker {
    result.has(person) == any walk in plan.walks { is_passer(plan, walk.value, booth, person) }
  }

  var people = List<Onlooker>()
  for walk in plan.walks { people.append(passers(plan, walk.value, booth)) }

  people
}

fn passers(plan: Plan, walk: Walk, booth: Piece) -> List<Onlooker> {
  require booth.kind is :booth

  claim every person: Onlooker { result.has(person) == is_passer(plan, walk, booth, person) }

  own_square = booth.front()
  is_hers = visits_only_to_mark(plan, walk, booth)
  walk.steps
    .filter(step => not (is_hers and step.at == own_square))
    .map(step => Onlooker { at: step.at, role: :voter(walk.name) })
}

pub spec fn is_watched(plan: Plan, box: Piece) -> Bool {
  any piece in plan.room.pieces {
    piece.kind is :staff and has_view_of_box(plan.room, piece.at, box.at)
  }
}

// Whether the list has every member of staff who can see the box, and nobody else.
pub spec fn are_guards(staff: [Piece], plan: Plan, box: Piece) -> Bool {
  every piece: Piece {
    staff.has(piece)
      == (plan.room.pieces.has(piece)
        and piece.kind is :staff
        and has_view_of_box(plan.room, piece.at, box.at))
  }
}

// However sight lines are worked out, staff can't see a box through a wall.
pub proof fn nobody_watches_through_a_wall(room: Room, eye: Square, wall: Square, box: Square) {
  require room.hall.features.get(wall) == some(:wall)
  require (eye.row == wall.row == box.row and eye.column < wall.column < box.column)
    or (eye.column == wall.column == box.column and eye.row < wall.row < box.row)

  claim not has_view_of_box(room, eye, box) and not has_view_of_box(room, box, eye)
}

// Returns the staff who can see the box.
pub fn guards(plan: Plan, box: Piece) -> List<Piece> {
  claim result.is_empty() != is_watched(plan, box)
  claim are_guards(result, plan, box)

  plan.room.pieces.filter(piece => piece.kind is :staff and sees_box(plan.room, piece.at, box.at))
}

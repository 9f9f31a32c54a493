// Where a voter can get to, and so whether any walk could pass, or could use a booth.
import ./furniture { Piece, occupies }
import ./grid { Direction, Square }
import ./layer { Layer }
import ./plan { Plan }
import ./room { Room }
import ./route { Stop, passes, serves }
import ./stopping { first_stop_at, marks_ballot_at, rival }
import ./walk { Walk }

// An area is all the floor that can be reached from one entrance, and from any others in it.
type Floor = blocked | cut_off | area(Size)

pub type Reach { floor: Layer<Floor>, exits: List<Square> }

spec fn is_open(room: Room, square: Square) -> Bool {
  room.hall.ground(square) is not :wall
    and every piece in room.pieces { not occupies(piece, square) }
}

spec fn floor_at(floor: Layer<Floor>, square: Square) -> Floor {
  if floor.has(square) { floor.at(square) } else { :blocked }
}

spec fn are_neighbors(a: Square, b: Square) -> Bool {
  (a.column - b.column).abs() + (a.row - b.row).abs() == 1
}

// Whether a step from any area leads to the same area, unless it's blocked.
spec fn is_closed(floor: Layer<Floor>) -> Bool {
  every a: Square, b: Square {
    if are_neighbors(a, b) and floor_at(floor, a) is :area(_) {
      floor_at(floor, b) is :blocked or floor_at(floor, b) == floor_at(floor, a)
    }
  }
}

// Whether it leaves out nowhere that a voter could get to in this room.
pub spec fn leaves_nothing_out(reach: Reach, room: Room) -> Bool {
  is_closed(reach.floor) and every square: Square {
    ground = room.hall.ground(square)
    (floor_at(reach.floor, square) is not :blocked or not is_open(room, square))
      and (floor_at(reach.floor, square) is not :cut_off or ground is not :entrance | :two_way_door)
      and (reach.exits.has(square) or ground is not :exit | :two_way_door)
  }
}

pub fn Reach.new(room: Room) -> Reach {
  claim leaves_nothing_out(result, room)

  var floor = open_floor(room)
  entrances = room.hall.entrances()
  for area, entrance in entrances {
    invariant is_closed(floor)
    invariant every square: Square {
      floor_at(floor, square) is not :blocked or not is_open(room, square)
    }

    invariant every earlier in entrances[..area] { floor_at(floor, earlier) is not :cut_off }

    flood(edit floor, entrance, area)
  }

  Reach { floor, exits: room.hall.exits() }
}

spec fn is_unexplored(floor: Layer<Floor>, room: Room) -> Bool {
  every square: Square {
    floor_at(floor, square) is :cut_off
      or (floor_at(floor, square) is :blocked and not is_open(room, square))
  }
}

fn open_floor(room: Room) -> Layer<Floor> {
  claim is_unexplored(result, room)

  var floor = Layer.new(room.hall, Floor.cut_off)
  for square, ground in room.hall.features {
    if ground is :wall { floor.at(square) = :blocked }
  }

  for piece in room.pieces {
    for square in piece.squares() { floor.at(square) = :blocked }
  }

  floor
}

spec fn only_adds(before: Layer<Floor>, after: Layer<Floor>, area: Size) -> Bool {
  every square: Square {
    floor_at(after, square) == floor_at(before, square)
      or (floor_at(before, square) is :cut_off and floor_at(after, square) == :area(area))
  }
}

fn flood(edit floor: Layer<Floor>, entrance: Square, area: Size) {
  proved require is_closed(floor)

  claim is_closed(floor) and floor_at(floor, entrance) is not :cut_off
  claim only_adds(old floor, floor, area)

  var pending: List<Square> = [entrance]
  while pending.pop() is some(square) {
    invariant only_adds(old floor, floor, area)
    invariant floor_at(floor, entrance) is not :cut_off or pending.has(entrance)
    invariant every a: Square, b: Square {
      if are_neighbors(a, b) and floor_at(floor, a) is :area(_) and floor_at(floor, b) is :cut_off {
        pending.has(b)
      }
    }

    if floor.has(square) and floor.at(square) is :cut_off {
      floor.at(square) = :area(area)
      for direction in Direction.all { pending.push(square.toward(direction)) }
    }
  }
}

fn Reach.area_of(self, square: Square) -> Size? {
  if @floor.has(square) and @floor.at(square) is :area(area) { area } else { none }
}

// Whether a voter could come in, and walk from one square to the other.
pub fn Reach.joins(self, from: Square, to: Square) -> Bool {
  @area_of(from) is some(area) and @area_of(to) == area
}

// Returns the squares where someone who's at `from` could go to make the stop at this piece.
pub fn Reach.places(self, from: Square, stop: Stop, piece: Piece) -> List<Square> {
  stop.places(piece).filter(place => @joins(from, place))
}

pub fn Reach.exits_from(self, square: Square) -> List<Square> {
  @exits.filter(exit => @joins(square, exit))
}

// Why no walk through some square could pass. A booth's are given in this order.
pub type Cause =
  | no_stop_for_it
  | shares_square(booth: Size)
  | out_of_reach
  | stop_out_of_reach(stop: Size)
  | exit_out_of_reach

// Returns why no walk through this square could pass, or none if one could.
pub fn Reach.why_no_walk(self, plan: Plan, square: Square) -> Cause? {
  proved require leaves_nothing_out(self, plan.room)

  claim if result is not none { not has_all_it_needs(self, plan, square) }
  claim every walk: Walk { result is none or not passes_through(plan, walk, square) } by {
    a_walk_has_all_it_needs(self, plan, walk, square)
  }

  if @area_of(square) is none { return :out_of_reach }
  for index, stop in plan.stops {
    if plan.room.pieces.all(piece => @places(square, stop, piece).is_empty()) {
      return :stop_out_of_reach(index)
    }
  }

  if @exits_from(square).is_empty() { :exit_out_of_reach } else { none }
}

pub spec fn passes_through(plan: Plan, walk: Walk, square: Square) -> Bool {
  passes(plan.room, plan.stops, walk.steps) and any step in walk.steps { step.at == square }
}

// Whether there's a way in, a place for each stop and a way out, all in this square's area.
spec fn has_all_it_needs(reach: Reach, plan: Plan, square: Square) -> Bool {
  area = floor_at(reach.floor, square)
  area is :area(_)
    and (every stop in plan.stops { has_place(reach, plan.room, stop, area) })
    and any exit in reach.exits { floor_at(reach.floor, exit) == area }
}

spec fn has_place(reach: Reach, room: Room, stop: Stop, area: Floor) -> Bool {
  any place: Square {
    floor_at(reach.floor, place) == area and any piece in room.pieces { serves(stop, piece, place) }
  }
}

proof fn a_walk_has_all_it_needs(reach: Reach, plan: Plan, walk: Walk, square: Square) {
  require leaves_nothing_out(reach, plan.room)

  claim if passes_through(plan, walk, square) { has_all_it_needs(reach, plan, square) }

  if passes(plan.room, plan.stops, walk.steps) {
    stays_in_her_area(reach, plan, walk, walk.steps.size)
  }
}

// Her first steps, and the stops among them, are all in the area of her entrance.
proof fn stays_in_her_area(reach: Reach, plan: Plan, walk: Walk, count: Int) {
  require leaves_nothing_out(reach, plan.room) and passes(plan.room, plan.stops, walk.steps)
  require 1 <= count <= walk.steps.size

  spec area = floor_at(reach.floor, walk.steps[0].at)

  claim area is :area(_)
  claim every index in 0..count { floor_at(reach.floor, walk.steps[index].at) == area }
  claim every index in 0..plan.stops.size {
    if index < walk.steps[..count].count(step => step.is_stop) {
      has_place(reach, plan.room, plan.stops[index], area)
    }
  }

  if count > 1 { stays_in_her_area(reach, plan, walk, count - 1) }
}

pub spec fn no_walk_could_use(plan: Plan, booth: Piece) -> Bool {
  every walk: Walk {
    not (passes(plan.room, plan.stops, walk.steps) and marks_ballot_at(plan, walk, booth))
  }
}

// Returns why no walk could use the booth, or none if one could.
pub fn Reach.why_unusable(self, plan: Plan, booth: Piece) -> Cause? {
  require booth.kind is :booth
  proved require leaves_nothing_out(self, plan.room)

  claim if result is not none { no_walk_could_use(plan, booth) }

  stop = plan.stops.first_where(each => each.accepts(booth)) else return :no_stop_for_it
  if first_stop_at(plan, booth) is none {
    other = rival(plan.room, stop, booth, booth.front()) else panic("or that stop would do")
    return :shares_square(other)
  }

  @why_no_walk(plan, booth.front())
}

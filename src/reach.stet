// Where a voter can get to, and so whether any walk could pass, or could use a booth.
import ./furniture { Piece }
import ./grid { Direction, Square }
import ./layer { Layer }
import ./plan { Plan }
import ./room { Room }
import ./route { Stop }

// An area is all the floor that can be reached from one entrance, and from any others in it.
type Floor = blocked | cut_off | area(Size)

pub type Reach { floor: Layer<Floor>, exits: List<Square> }

pub fn Reach.new(room: Room) -> Reach {
  var floor = open_floor(room)
  for area, entrance in room.hall.entrances() { flood(edit floor, entrance, area) }
  Reach { floor, exits: room.hall.exits() }
}

fn open_floor(room: Room) -> Layer<Floor> {
  var floor = Layer.new(room.hall, Floor.cut_off)
  for square, ground in room.hall.marks {
    if ground is :wall { floor.at(square) = :blocked }
  }

  for piece in room.pieces {
    for square in piece.squares() { floor.at(square) = :blocked }
  }

  floor
}

fn flood(edit floor: Layer<Floor>, entrance: Square, area: Size) {
  var pending: List<Square> = [entrance]
  while pending.pop() is some(square) {
    if floor.has(square) and floor.at(square) is :cut_off {
      floor.at(square) = :area(area)
      for direction in Direction.all { pending.push(square.toward(direction)) }
    }
  }
}

fn Reach.area_of(self, square: Square) -> Size? {
  if @floor.has(square) and @floor.at(square) is :area(area) { area } else { none }
}

// Whether a voter could come in, and walk from one square to the other.
pub fn Reach.joins(self, from: Square, to: Square) -> Bool {
  @area_of(from) is some(area) and @area_of(to) == area
}

// Returns the squares where someone who's at `from` could go to make the stop at this piece.
pub fn Reach.places(self, from: Square, stop: Stop, piece: Piece) -> List<Square> {
  stop.places(piece).filter(place => @joins(from, place))
}

pub fn Reach.exits_from(self, square: Square) -> List<Square> {
  @exits.filter(exit => @joins(square, exit))
}

// Why no walk through some square could pass. A booth's are given in this order.
pub type Cause =
  | no_stop_for_it
  | shares_square(booth: Size)
  | out_of_reach
  | stop_out_of_reach(stop: Size)
  | exit_out_of_reach

// Returns why no walk through this square could pass, or none if one could.
pub fn Reach.why_no_walk(self, plan: Plan, square: Square) -> Cause? {
  if @area_of(square) is none { return :out_of_reach }
  for index, stop in plan.stops {
    if plan.room.pieces.all(piece => @places(square, stop, piece).is_empty()) {
      return :stop_out_of_reach(index)
    }
  }

  if @exits_from(square).is_empty() { :exit_out_of_reach } else { none }
}

// Returns why no walk could use the booth, or none if one could.
pub fn Reach.why_unusable(self, plan: Plan, booth: Piece) -> Cause? {
  stop = plan.stops.first_where(each => each.accepts(booth)) else return :no_stop_for_it
  if first_stop_at(plan, booth) is none {
    return :shares_square(rival(plan.room, stop, booth) else panic("or that stop would do"))
  }

  @why_no_walk(plan, booth.front())
}

// Returns the first stop that would count as using the booth.
pub fn first_stop_at(plan: Plan, booth: Piece) -> Size? {
  plan.stops.find_where(stop => stop.accepts(booth) and rival(plan.room, stop, booth) is none)
}

// Returns another booth that this stop could be at, when it's made in front of this one.
pub fn rival(room: Room, stop: Stop, booth: Piece) -> Size? {
  room.pieces.find_where(other => other.at != booth.at and stop.is_served(other, booth.front()))
}

// Finds a voter's way through the hall, around the booths' views and the walks that are finished.
import ./crossing
import ./grid { Direction, Square }
import ./legs { Aim, Leg }
import ./plan { Plan }
import ./reach { Reach, no_walk_could_use, passes_through }
import ./route { passes }
import ./search { Footing, Goal }
import ./sight
import ./stopping { marks_ballot_at }
import ./walk { Walk }

// What the finished walks have taken up. A booth is known by its position among the pieces.
pub type Traffic {
  ways_in: Set<Square> = Set(),
  ways_out: Set<Square> = Set(),
  pub readonly booths: Set<Size> = Set(),
}

pub fn Traffic.new() -> Traffic { Traffic {} }

pub spec fn is_her_booth(plan: Plan, walk: Walk, index: Int) -> Bool {
  plan.room.pieces.get(index) is some(piece)
    and piece.kind is :booth
    and marks_ballot_at(plan, walk, piece)
}

pub fn Traffic.add(edit self, plan: Plan, finished: Walk) {
  claim every index: Size {
    @booths.has(index) == ((old @booths).has(index) or is_her_booth(plan, finished, index))
  }

  (way_in, way_out) = crossing.ends_of(finished.steps, plan.stops.size)
  @ways_in.add_all(way_in)
  @ways_out.add_all(way_out)
  for index, piece in plan.room.pieces {
    // Without this, the proof depends on a long search.
    invariant every booth: Size {
      @booths.has(booth)
        == ((old @booths).has(booth) or (booth < index and is_her_booth(plan, finished, booth)))
    }

    if piece.kind is :booth and stopping.uses_booth(plan, finished, piece) { @booths.add(index) }
  }
}

// `exposed` has the squares with a view into some booth.
pub type Router { pub readonly plan: Plan, reach: Reach, exposed: Set<Square> }
  claim reach.leaves_nothing_out(@reach, @plan.room)

pub fn Router.new(take plan: Plan) -> Router {
  claim identical(result.plan, old plan)

  Router { reach: Reach.new(plan.room), exposed: sight.exposed_squares(plan.room), plan }
}

pub spec fn no_walk_could_pass(plan: Plan) -> Bool {
  every walk: Walk { not passes(plan.room, plan.stops, walk.steps) }
}

// Returns her walk as it should now go, or none if no walk could pass.
pub fn Router.mend(self, traffic: Traffic, walk: Walk) -> Walk? {
  claim match result {
    some(mended) => mended.name == walk.name and passes(@plan.room, @plan.stops, mended.steps)
    none => no_walk_could_pass(@plan)
  }

  usable = @usable_entrances()
  entrance = if usable.has(walk.steps[0].at) { walk.steps[0].at } else { try usable.first() }
  @walk_along(traffic, walk.name, entrance, legs.of_walk(@plan, @reach, walk, entrance))
}

// Returns those that a walk could pass from, by row and then column.
fn Router.usable_entrances(self) -> List<Square> {
  claim every walk: Walk {
    if passes(@plan.room, @plan.stops, walk.steps) { result.has(walk.steps[0].at) }
  }

  entrances = @plan.room.hall.entrances()
  var usable = List<Square>()
  for index, entrance in entrances {
    invariant every walk: Walk {
      start = walk.steps[0].at
      if passes_through(@plan, walk, start) and entrances[..index].has(start) { usable.has(start) }
    }

    if @reach.why_no_walk(@plan, entrance) is none { usable.push(entrance) }
  }

  usable
}

// Returns the walk of a new voter who uses this booth, or none if no walk could.
pub fn Router.new_voter(self, traffic: Traffic, name: Str, booth: Size) -> Walk? {
  require booth < @plan.room.pieces.size and @plan.room.pieces[booth].kind is :booth

  claim match result {
    some(walk) => passes(@plan.room, @plan.stops, walk.steps) and is_her_booth(@plan, walk, booth)
    none => no_walk_could_use(@plan, @plan.room.pieces[booth])
  }

  piece = @plan.room.pieces[booth]
  if @reach.why_unusable(@plan, piece) is not none { return none }
  stop = stopping.first_stop_at(@plan, piece) else panic("a stop is for it")
  entrance = @plan.room.hall.entrances().first_where(door => @reach.joins(door, piece.front()))
    else panic("its front is within reach")
  walk = @walk_along(traffic, name, entrance, legs.of_new_voter(@plan, stop, booth))
  if not stopping.uses_booth(@plan, walk, piece) { panic("a new voter uses her booth") }
  walk
}

// The two ends of her own walk, which mustn't cross, as far as they're known. `way_in` is empty
// until she has made her first stop, and `way_out` has just the squares that are kept from her old
// walk.
type OwnWays { way_in: Set<Square> = Set(), way_out: Set<Square> }

fn Router.walk_along(self, traffic: Traffic, name: Str, entrance: Square, course: [Leg]) -> Walk {
  claim result.name == name and passes(@plan.room, @plan.stops, result.steps)

  var walk = Walk.new(name, entrance), own = OwnWays { way_out: legs.kept_way_out(course) }
  for index, leg in course {
    for square in leg.kept { walk.go_to(square) }
    for direction in @new_stretch(traffic, own, index, walk.end(), leg.aim) { walk.go(direction) }
    if leg.aim is not :exit { walk.make_stop() }
    if index == 0 {
      own.way_in = crossing.ends_of(walk.steps, @plan.stops.size).0
    }
  }

  // The search isn't proved, so its answer is checked.
  if route.replay(@plan.room, @plan.stops, walk) is not :finished {
    panic("a walk that's found passes")
  }

  walk
}

// Where a step comes in her walk. The step onto her last stop is both between stops and leaving.
type Part = way_in | between_stops | onto_last_stop | way_out

// Returns her steps to her aim, when she has made that many stops.
fn Router.new_stretch(
  self,
  traffic: Traffic,
  own: OwnWays,
  made: Size,
  from: Square,
  aim: Aim,
) -> List<Direction> {
  stop_count = @plan.stops.size
  part: Part = if made == 0 {
    :way_in
  } else if made < stop_count {
    :between_stops
  } else {
    :way_out
  }

  // Her way out begins on the square of her last stop, unless that's the head of the line.
  last_part = if made > 0 and made == stop_count - 1 { :onto_last_stop } else { part }
  goals = @ends(traffic, made, from, aim)
    .map(at => Goal { at, footing: @footing(traffic, own, last_part, at) })
  search.best_way(@plan.room.hall, from, goals, square => {
    if @reach.joins(from, square) { @footing(traffic, own, part, square) } else { none }
  }) else panic("her aim is within reach")
}

fn Router.footing(self, traffic: Traffic, own: OwnWays, part: Part, square: Square) -> Footing {
  ground = @plan.room.hall.ground(square)
  if ground == if part is :way_in { :waiting } else { :aisle } { return Footing {} }
  crosses = match part {
    :way_in => traffic.ways_out.has(square) or own.way_out.has(square)
    :between_stops => false
    :onto_last_stop | :way_out =>
      ground is :waiting or traffic.ways_in.has(square) or own.way_in.has(square)
  }

  Footing {
    is_doorway: ground.is_door() and part is :between_stops | :onto_last_stop,
    is_harmful: crosses or @exposed.has(square),
    is_off_tape: true,
  }
}

// Returns the squares where the stretch may end.
fn Router.ends(self, traffic: Traffic, made: Size, from: Square, aim: Aim) -> List<Square> {
  match aim {
    :stays(square) => [square]
    :moves_from(square) => @nearest_places(traffic, made, from, square)
    :never_made => @nearest_places(traffic, made, from, from)
    :booth(booth) => [@plan.room.pieces[booth].front()]
    :exit => @reach.exits_from(from)
  }
}

// Chooses a piece for her next stop, and returns the squares for using it that she can reach.
fn Router.nearest_places(
  self,
  traffic: Traffic,
  made: Size,
  from: Square,
  near: Square,
) -> List<Square> {
  stop = @plan.stops[made]
  pieces = @plan.room.pieces
  chosen = List
      .filled_by(pieces.size, index => Size(index))
      .filter(index => not @reach.places(from, stop, pieces[index]).is_empty())
      .min_by(index => {
        piece = pieces[index]

        // She can't use a booth that shares its square, but a stop there is better than no walk.
        is_shared = piece.kind is :booth
          and stopping.rival(@plan.room, stop, piece, piece.front()) is not none
        (is_shared, traffic.booths.has(index), piece.steps_to(near))
      })
    else panic("every stop is within reach")
  @reach.places(from, stop, pieces[chosen])
}

// Where a voter makes each of her stops, and so which desk, booth or box she uses.
import ./furniture { Kind, Piece, is_beside }
import ./grid { Square }
import ./plan { Plan }
import ./room { Room }
import ./route { Stop, serves }
import ./walk { Step, Walk }

// She stands on that square at that step, and has `made` stops behind her.
type Halt { step: Size, at: Square, made: Size }

// Tries a halt for each of her stops in turn, until one passes the test. The last is one more, a
// step beyond the end of her walk, for the stop that she may be about to make there. This runs for
// every booth and walk each time that the screen is drawn, so it builds no list.
fn any_halt(walk: Walk, passes_test: fn(Halt) -> Bool) -> Bool {
  var made: Size = 0
  for index, step in walk.steps {
    invariant made == walk.steps[..index].count(earlier => earlier.is_stop)

    if not step.is_stop { continue }
    if passes_test(Halt { step: index, at: step.at, made }) { return true }
    made += 1
  }

  passes_test(Halt { step: walk.steps.size, at: walk.end(), made })
}

// A stop that could be at two pieces counts for both.
pub spec fn makes_a_stop_at(stops: [Stop], steps: [Step], piece: Piece) -> Bool {
  any index in 0..steps.size { is_stop_at(stops, steps, index, piece) }
}

spec fn is_stop_at(stops: [Stop], steps: [Step], index: Int, piece: Piece) -> Bool {
  made = steps[..index].count(earlier => earlier.is_stop)
  steps[index].is_stop and made < stops.size and serves(stops[made], piece, steps[index].at)
}

pub fn visits(stops: [Stop], walk: Walk, piece: Piece) -> Bool {
  claim result == makes_a_stop_at(stops, walk.steps, piece)

  any_halt(walk, halt => {
    halt.step < walk.steps.size
      and stops.get(halt.made) is some(stop)
      and stop.is_served(piece, halt.at)
  })
}

// Whether someone on this square, who has made that many stops, can make her next at this booth and
// at no other. If two would do, nobody knows which she uses, and she can see into the other.
spec fn is_due(plan: Plan, made: Int, booth: Piece, square: Square) -> Bool {
  0 <= made < plan.stops.size
    and serves(plan.stops[made], booth, square)
    and every other in plan.room.pieces {
      other.at == booth.at or not serves(plan.stops[made], other, square)
    }
}

fn is_her_only_choice(plan: Plan, halt: Halt, booth: Piece) -> Bool {
  claim result == is_due(plan, halt.made, booth, halt.at)

  stop = plan.stops.get(halt.made) else return false
  stop.is_served(booth, halt.at) and rival(plan.room, stop, booth, halt.at) is none
}

// Returns another booth that the stop could be at, when it's made from this square.
pub fn rival(room: Room, stop: Stop, booth: Piece, square: Square) -> Size? {
  room.pieces.find_where(other => other.at != booth.at and stop.is_served(other, square))
}

// Returns the first stop that would count as using the booth.
pub fn first_stop_at(plan: Plan, booth: Piece) -> Size? {
  plan.stops.find_where(
    stop => stop.accepts(booth) and rival(plan.room, stop, booth, booth.front()) is none
  )
}

// Whether this is where she marks her ballot. If her walk has just reached the booth, and that's
// her next stop, she's taken to be about to.
pub spec fn marks_ballot_at(plan: Plan, walk: Walk, booth: Piece) -> Bool {
  (any index in 0..walk.steps.size { stops_at(plan, walk.steps, index, booth) })
    or (walk.steps.last() is some(last)
      and is_due(plan, walk.steps.count(step => step.is_stop), booth, last.at))
}

spec fn stops_at(plan: Plan, steps: [Step], index: Int, booth: Piece) -> Bool {
  steps[index].is_stop
    and is_due(plan, steps[..index].count(step => step.is_stop), booth, steps[index].at)
}

pub fn uses_booth(plan: Plan, walk: Walk, booth: Piece) -> Bool {
  claim result == marks_ballot_at(plan, walk, booth)

  any_halt(walk, halt => is_her_only_choice(plan, halt, booth))
}

// Whether she marks, or is about to, each time that she comes onto the square in front of the
// booth. At any other time the ballot that's being marked there is someone else's.
pub spec fn comes_only_to_mark(plan: Plan, steps: [Step], booth: Piece) -> Bool {
  every index in 0..steps.size {
    if not steps[index].is_stop and is_beside(booth, booth.facing, steps[index].at) {
      stays_to_mark(plan, steps, index, booth)
    }
  }
}

spec fn stays_to_mark(plan: Plan, steps: [Step], arrival: Int, booth: Piece) -> Bool {
  (any index in arrival + 1..steps.size {
    stays(steps, arrival, index) and stops_at(plan, steps, index, booth)
  })
    or (stays(steps, arrival, steps.size - 1)
      and is_due(plan, steps.count(step => step.is_stop), booth, steps[steps.size - 1].at))
}

spec fn stays(steps: [Step], arrival: Int, until: Int) -> Bool {
  every index in arrival + 1..until + 1 { steps[index].is_stop }
}

pub fn visits_only_to_mark(plan: Plan, walk: Walk, booth: Piece) -> Bool {
  require booth.kind is :booth

  claim result == comes_only_to_mark(plan, walk.steps, booth)

  front = booth.front()
  for index, step in walk.steps {
    if not step.is_stop
        and step.at == front
        and not marks_before_leaving(plan, walk, index, booth) {
      return false
    }
  }

  true
}

fn marks_before_leaving(plan: Plan, walk: Walk, arrival: Size, booth: Piece) -> Bool {
  require arrival < walk.steps.size

  claim result == stays_to_mark(plan, walk.steps, arrival, booth)

  any_halt(walk, halt => {
    halt.step > arrival
      and walk.steps[arrival + 1..halt.step].all(step => step.is_stop)
      and is_her_only_choice(plan, halt, booth)
  })
}

// Returns the piece of this kind where she stops next, as seen from the step `now`, or else where
// she stopped last.
pub fn piece_at_step(plan: Plan, walk: Walk, kind: Kind, now: Size) -> Size? {
  var latest: Size? = none
  _ = any_halt(walk, halt => {
    piece = piece_for_halt(plan, kind, halt) else return false
    latest = piece
    halt.step >= now
  })

  latest
}

// A stop that could be at two booths is at neither. Of two boxes, it's at the first.
fn piece_for_halt(plan: Plan, kind: Kind, halt: Halt) -> Size? {
  stop = try plan.stops.get(halt.made)
  plan.room.pieces.find_where(piece => {
    piece.kind == kind
      and stop.is_served(piece, halt.at)
      and (kind is not :booth or is_her_only_choice(plan, halt, piece))
  })
}

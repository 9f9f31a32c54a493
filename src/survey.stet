// A plan together with every verdict on it. The only way to change its plan is to survey a new one,
// so no verdict can be out of date.
import ./crossing { is_crossing }
import ./furniture { Piece, occupies }
import ./grid { Square }
import ./plan { Plan }
import ./reach { Cause, Reach, no_walk_could_use }
import ./route { Outcome, is_doorway_step, is_first_doorway_step, is_outcome_of, passes, serves }
import ./stopping { makes_a_stop_at, marks_ballot_at }
import ./walk { Step }
import ./watching { Onlooker, are_guards, are_onlookers, is_private, is_watched }

// A number is a position among the plan's pieces, or among its walks if it's a walk's problem.
pub type Problem =
  | overlooked(Size)
  | unwatched(Size)
  | untried(Size)
  | in_the_way(Size)
  | crossing
  | through_doorway(Size)
  | failed_walk(Size)
  | no_walk

// Who can see a piece.
pub type Audience = booth(List<Onlooker>) | box(guards: List<Piece>) | not_needed

pub type Survey {
  pub readonly plan: Plan,
  pub readonly audiences: List<Audience>,
  pub readonly outcomes: List<Outcome>,
  pub readonly crossings: Set<Square>,
  pub readonly causes: List<Cause?>,  // for each piece, if it's a booth that no walk could use
}
  claim @audiences.size == @plan.room.pieces.size and @outcomes.size == @plan.walks.size
  claim every index in 0..@audiences.size {
    is_true_of(@audiences[index], @plan, @plan.room.pieces[index])
  }
  claim every index in 0..@outcomes.size {
    (@outcomes[index] is :finished) == passes(@plan.room, @plan.stops, @plan.walks[index].steps)
  }
  claim every index in 0..@outcomes.size {
    is_outcome_of(@outcomes[index], @plan.room, @plan.stops, @plan.walks[index].steps)
  }
  claim every square: Square { @crossings.has(square) == is_crossing(@plan, square) }
  // Volunteers are never told that a booth can't be used when some walk could use it.
  claim @causes.size == @plan.room.pieces.size
  claim every index in 0..@causes.size {
    @causes[index] is none or no_walk_could_use(@plan, @plan.room.pieces[index])
  }

spec fn is_true_of(audience: Audience, plan: Plan, piece: Piece) -> Bool {
  match audience {
    :booth(onlookers) => piece.kind is :booth
      and onlookers.is_empty() == is_private(plan, piece)
      and are_onlookers(onlookers, plan, piece)
    :box(guards) => piece.kind is :box
      and guards.is_empty() != is_watched(plan, piece)
      and are_guards(guards, plan, piece)
    :not_needed => piece.kind is not :booth | :box
  }
}

pub fn Survey.new(take plan: Plan) -> Survey {
  claim identical(result.plan, old plan)

  reachable = Reach.new(plan.room)
  Survey {
    audiences: plan.room.pieces.map(piece => audience_of(plan, piece)),
    outcomes: plan.walks.map(walk => route.replay(plan.room, plan.stops, walk.value)),
    crossings: crossing.crossings(plan),
    causes: plan.room.pieces.map(piece => {
      if piece.kind is :booth { reachable.why_unusable(plan, piece) } else { none }
    }),
    plan,
  }
}

fn audience_of(plan: Plan, piece: Piece) -> Audience {
  claim is_true_of(result, plan, piece)

  match piece.kind {
    :booth => :booth(watching.onlookers(plan, piece))
    :box => :box(watching.guards(plan, piece))
    :desk | :screen | :staff => :not_needed
  }
}

// Whether the plan has this problem.
pub spec fn remains(plan: Plan, problem: Problem) -> Bool {
  pieces = plan.room.pieces
  is_possible(problem, pieces.size, plan.walks.size) and match problem {
    :overlooked(index) => pieces[index].kind is :booth and not is_private(plan, pieces[index])
    :unwatched(index) => pieces[index].kind is :box and not is_watched(plan, pieces[index])
    :untried(index) => needs_a_voter(plan, pieces[index]) and not has_a_voter(plan, pieces[index])
    :in_the_way(index) => covers_tape(plan, pieces[index])
    :crossing => any square: Square { is_crossing(plan, square) }
    :through_doorway(index) => {
      steps = plan.walks[index].steps
      passes(plan.room, plan.stops, steps)
        and any step in 0..steps.size { is_doorway_step(plan.room, steps, step) }
    }
    :failed_walk(index) => not passes(plan.room, plan.stops, plan.walks[index].steps)
    :no_walk => plan.walks.size == 0
  }
}

// Every booth does. Once any walk is finished, so does each desk or box that a stop allows.
spec fn needs_a_voter(plan: Plan, piece: Piece) -> Bool {
  piece.kind is :booth
    or ((any stop in plan.stops { stop.accepts(piece) })
      and any walk in plan.walks { passes(plan.room, plan.stops, walk.steps) })
}

spec fn has_a_voter(plan: Plan, piece: Piece) -> Bool {
  any walk in plan.walks {
    passes(plan.room, plan.stops, walk.steps)
      and if piece.kind is :booth {
        marks_ballot_at(plan, walk.value, piece)
      } else {
        makes_a_stop_at(plan.stops, walk.steps, piece)
      }
  }
}

spec fn covers_tape(plan: Plan, piece: Piece) -> Bool {
  any square: Square {
    occupies(piece, square) and plan.room.hall.ground(square) is :waiting | :aisle
  }
}

// Returns what's still wrong, with what could harm a ballot first.
pub fn Survey.problems(self) -> List<Problem> {
  claim every problem: Problem { result.has(problem) == remains(@plan, problem) }

  // Volunteers who are told that no problems remain can open the doors.
  claim if result.is_empty() { is_ready(@plan) } by { no_problem_means_ready(@plan) }

  possible_problems(@plan.room.pieces.size, @plan.walks.size).filter(problem => @has(problem))
}

spec fn is_ready(plan: Plan) -> Bool {
  plan.walks.size > 0
    and (every walk in plan.walks { passes(plan.room, plan.stops, walk.steps) })
    and (every walk in plan.walks { stays_indoors(plan, walk.steps) })
    and (every piece in plan.room.pieces { piece.kind is not :booth or is_private(plan, piece) })
    and (every piece in plan.room.pieces { piece.kind is not :box or is_watched(plan, piece) })
    and (every piece in plan.room.pieces { is_walked_to_if_usable(plan, piece) })
    and every square: Square { not is_crossing(plan, square) }
}

// Whether some walk makes a stop at the piece, whatever its kind, if any voter might.
spec fn is_walked_to_if_usable(plan: Plan, piece: Piece) -> Bool {
  every stop in plan.stops, square: Square {
    if serves(stop, piece, square) {
      any walk in plan.walks { makes_a_stop_at(plan.stops, walk.steps, piece) }
    }
  }
}

// Whether she comes onto no doorway between any two of her stops, when she may have a ballot.
spec fn stays_indoors(plan: Plan, steps: [Step]) -> Bool {
  every before in 0..steps.size, after in 0..steps.size, index in before + 1..after {
    if steps[before].is_stop and steps[after].is_stop and not steps[index].is_stop {
      plan.room.hall.ground(steps[index].at) is :floor | :waiting | :aisle
    }
  }
}

proof fn no_problem_means_ready(plan: Plan) {
  claim if (every problem: Problem { not remains(plan, problem) }) { is_ready(plan) }

  // The prover tries only the problems that are mentioned.
  if (every problem: Problem { not remains(plan, problem) }) {
    prove not remains(plan, :no_walk) and not remains(plan, :crossing)
    prove every index in 0..plan.walks.size {
      not remains(plan, :failed_walk(index)) and not remains(plan, :through_doorway(index))
    }

    prove every index in 0..plan.room.pieces.size {
      not remains(plan, :overlooked(index))
        and not remains(plan, :unwatched(index))
        and not remains(plan, :untried(index))
    }
  }
}

fn possible_problems(pieces: Size, walks: Size) -> List<Problem> {
  claim every problem: Problem { result.has(problem) == is_possible(problem, pieces, walks) }

  overlooked = List.filled_by(pieces, index => Problem.overlooked(index))
  unwatched = List.filled_by(pieces, index => Problem.unwatched(index))
  through_doorway = List.filled_by(walks, index => Problem.through_doorway(index))
  failed = List.filled_by(walks, index => Problem.failed_walk(index))
  in_the_way = List.filled_by(pieces, index => Problem.in_the_way(index))
  untried = List.filled_by(pieces, index => Problem.untried(index))
  prove every index in 0..pieces { overlooked.has(:overlooked(index)) }
  prove every index in 0..pieces { unwatched.has(:unwatched(index)) }
  prove every index in 0..walks { through_doorway.has(:through_doorway(index)) }
  prove every index in 0..walks { failed.has(:failed_walk(index)) }
  prove every index in 0..pieces { in_the_way.has(:in_the_way(index)) }
  prove every index in 0..pieces { untried.has(:untried(index)) }

  overlooked
    + unwatched
    + through_doorway
    + [Problem.crossing, Problem.no_walk]
    + failed
    + in_the_way
    + untried
}

spec fn is_possible(problem: Problem, pieces: Int, walks: Int) -> Bool {
  match problem {
    :overlooked(index) | :unwatched(index) | :in_the_way(index) | :untried(index) => index < pieces
    :through_doorway(index) | :failed_walk(index) => index < walks
    :crossing | :no_walk => true
  }
}

fn Survey.has(self, problem: Problem) -> Bool {
  claim if is_possible(problem, @plan.room.pieces.size, @plan.walks.size) {
    result == remains(@plan, problem)
  }

  match problem {
    :overlooked(index) => @audiences[index] is :booth(onlookers) and not onlookers.is_empty()
    :unwatched(index) => @audiences[index] is :box(guards) and guards.is_empty()
    :untried(index) =>
      @must_be_tried(@plan.room.pieces[index]) and not @is_tried(@plan.room.pieces[index])
    :in_the_way(index) => @is_in_the_way(@plan.room.pieces[index])
    :crossing => not @crossings.is_empty()
    :through_doorway(index) => @outcomes[index] is :finished
      and route.doorway_between_stops(@plan.room, @plan.walks[index].steps) is not none
    :failed_walk(index) => @outcomes[index] is not :finished
    :no_walk => @plan.walks.is_empty()
  }
}

fn Survey.is_in_the_way(self, piece: Piece) -> Bool {
  claim result == covers_tape(@plan, piece)

  @plan.room.hall.features.any(
    (square, ground) => ground is :waiting | :aisle and piece.covers(square)
  )
}

fn Survey.must_be_tried(self, piece: Piece) -> Bool {
  claim result == needs_a_voter(@plan, piece)

  piece.kind is :booth
    or (@plan.stops.any(stop => stop.accepts(piece)) and @outcomes.has(:finished))
}

// Until someone has walked to a piece and out again, the squares that its voters need aren't known.
fn Survey.is_tried(self, piece: Piece) -> Bool {
  claim result == has_a_voter(@plan, piece)

  for index, walk in @plan.walks {
    if @outcomes[index] is not :finished { continue }
    is_hers = if piece.kind is :booth {
      stopping.uses_booth(@plan, walk.value, piece)
    } else {
      stopping.visits(@plan.stops, walk.value, piece)
    }

    if is_hers { return true }
  }

  false
}

// Returns the squares of the map that should be marked for the problem.
pub fn Survey.squares_of(self, problem: Problem) -> List<Square> {
  // Volunteers can find each problem on the map, unless it's that nobody has walked through.
  claim every square in result { @plan.room.hall.has(square) }
  claim if remains(@plan, problem) and problem is not :no_walk { not result.is_empty() }

  claim match problem {
    :overlooked(index) | :unwatched(index) | :untried(index) | :in_the_way(index) =>
      result.size == 1 and occupies(@plan.room.pieces[index], result[0])
    :crossing => every square: Square { result.has(square) == is_crossing(@plan, square) }
    :through_doorway(index) => result.size == 1 and any step in 0..@plan.walks[index].steps.size {
      is_first_doorway_step(@plan.room, @plan.walks[index].steps, step)
        and @plan.walks[index].steps[step].at == result[0]
    }
    :failed_walk(index) => result.size == 1
      and any step in @plan.walks[index].steps { step.at == result[0] }
    :no_walk => result.is_empty()
  }

  match problem {
    :overlooked(index) | :unwatched(index) | :untried(index) | :in_the_way(index) => {
      [@plan.room.pieces[index].at]
    }
    :crossing => @crossings.keys()
    :through_doorway(index) => [
      route.doorway_between_stops(@plan.room, @plan.walks[index].steps)
        else panic("she goes through a doorway"),
    ]
    :failed_walk(index) => {
      walk = @plan.walks[index]
      :broken(step, _) = @outcomes[index] else return [walk.end()]
      last = walk.steps[..step + 1].last_where(each => @plan.room.hall.has(each.at))
        else panic("a walk starts on the map")
      [last.at]
    }
    :no_walk => []
  }
}

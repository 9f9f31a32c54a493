// Where people who are leaving would have to push through people who are waiting.
import ./grid { Square }
import ./plan { Plan }
import ./walk { Step }

// Whether she's on the square before she has made any stop.
spec fn comes_in_by(steps: [Step], square: Square) -> Bool {
  any index in 0..steps.size {
    steps[index].at == square and steps[..index].count(step => step.is_stop) == 0
  }
}

spec fn leaves_by(steps: [Step], stop_count: Int, square: Square) -> Bool {
  any index in 0..steps.size {
    steps[index].at == square and is_leaving(steps, stop_count, index)
  }
}

// The way out begins where she makes her last stop. If that's also her first, it's the head of the
// line, and the way out begins a step later.
spec fn is_leaving(steps: [Step], stop_count: Int, index: Int) -> Bool {
  made = steps[..index].count(step => step.is_stop)
  if steps[index].is_stop { made > 0 and made + 1 >= stop_count } else { made >= stop_count }
}

// The line backs up along each way in, even where it isn't taped on the floor. A walk that
// leaves the map is already a problem, where it does.
pub spec fn is_crossing(plan: Plan, square: Square) -> Bool {
  plan.room.hall.has(square)
    and (any walk in plan.walks { leaves_by(walk.steps, plan.stops.size, square) })
    and (plan.room.hall.ground(square) is :waiting
      or any walk in plan.walks { comes_in_by(walk.steps, square) })
}

// Returns each square where a way out meets the line, in the order that they're walked.
pub fn crossings(plan: Plan) -> Set<Square> {
  claim every square: Square { result.has(square) == is_crossing(plan, square) }

  var ways_in = Set<Square>(), ways_out = Set<Square>()
  for index, walk in plan.walks {
    invariant every square: Square {
      ways_in.has(square)
        == any earlier in 0..index { comes_in_by(plan.walks[earlier].steps, square) }
    }

    invariant every square: Square {
      ways_out.has(square) == any earlier in 0..index {
        leaves_by(plan.walks[earlier].steps, plan.stops.size, square)
      }
    }

    (way_in, way_out) = ends_of(walk.steps, plan.stops.size)
    ways_in.add_all(way_in)
    ways_out.add_all(way_out)
  }

  hall = plan.room.hall
  ways_out.retain(square => {
    hall.has(square) and (ways_in.has(square) or hall.ground(square) is :waiting)
  })

  ways_out
}

// Returns the squares of her way in, and of her way out.
pub fn ends_of(steps: [Step], stop_count: Size) -> (Set<Square>, Set<Square>) {
  claim every square: Square { result.0.has(square) == comes_in_by(steps, square) }
  claim every square: Square { result.1.has(square) == leaves_by(steps, stop_count, square) }

  var way_in = Set<Square>(), way_out = Set<Square>(), made: Size = 0
  for index, step in steps {
    invariant made == steps[..index].count(earlier => earlier.is_stop)
    invariant every square: Square {
      way_in.has(square) == any earlier in 0..index {
        steps[earlier].at == square and steps[..earlier].count(each => each.is_stop) == 0
      }
    }

    invariant every square: Square {
      way_out.has(square) == any earlier in 0..index {
        steps[earlier].at == square and is_leaving(steps, stop_count, earlier)
      }
    }

    if made == 0 { way_in.add(step.at) }
    if step.is_stop { made += 1 }
    is_head_of_line = step.is_stop and made == 1
    if made >= stop_count and not is_head_of_line { way_out.add(step.at) }
  }

  (way_in, way_out)
}

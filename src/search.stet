// Finds the best way across the floor. It knows nothing of why one square is worse than another.
import ./grid { Direction, Square }
import ./hall { Hall }
import ./layer { Layer }

// What counts against a step onto a square.
pub data Footing { is_doorway: Bool = false, is_harmful: Bool = false, is_off_tape: Bool = false }

// A square where she may end, and what it means for her last step to be onto it.
pub data Goal { at: Square, footing: Footing }

// These are compared in turn.
type Cost { doorways: Int = 0, harmful: Int = 0, off_tape: Int = 0, steps: Int = 0, turns: Int = 0 }

Cost is Ordered

fn Cost.with_step(self, footing: Footing) -> Cost {
  Cost {
    doorways: @doorways + Int(footing.is_doorway),
    harmful: @harmful + Int(footing.is_harmful),
    off_tape: @off_tape + Int(footing.is_off_tape),
    steps: @steps + 1,
    turns: @turns,
  }
}

// The best that's known from one square to a goal, for each direction of the first step.
type Onward { costs: [Cost?; 4] = [none; 4], is_settled: Bool = false }

// Returns the best step for someone who came in with that heading, and the cost of the whole way on
// from here. Directions are in clockwise order from north, and the first wins a tie.
fn Onward.best(self, heading: Direction?) -> (Cost, Direction)? {
  var best: (Cost, Direction)? = none
  for direction in Direction.all {
    var cost = @costs[Int(direction)] else continue
    if heading is some(before) and before != direction { cost.turns += 1 }
    if not (best is some((least, _)) and least <= cost) { best = (cost, direction) }
  }

  best
}

type Lead { cost: Cost, at: Square }

// This is Dijkstra's algorithm, run back from the goals, so that ties can then be broken going
// forward. A square's costs only depend on those of squares that are cheaper before turns are
// counted, so turns can't unsettle it.
type Search { onward: Layer<Onward>, leads: Heap<Lead> = Heap() }

fn is_cheaper(a: Lead, b: Lead) -> Bool { a.cost < b.cost }

// Records a way that begins with a step in this direction onto the square.
fn Search.offer(edit self, onto: Square, direction: Direction, cost: Cost) {
  from = onto.away_from(direction)
  if not @onward.has(from) { return }
  edit onward = @onward.at(from)
  if onward.is_settled or (onward.costs[Int(direction)] is some(known) and known <= cost) { return }
  is_best = onward.costs.all(other => not (other is some(known) and known <= cost))
  onward.costs[Int(direction)] = cost
  if is_best { @leads.push(Lead { cost, at: from }, is_cheaper) }
}

// Returns the steps of the best way to any of the goals, or none if there's no way. `footing_at`
// returns none for a square that's blocked, which the start and the goals mustn't be.
pub fn best_way(
  hall: Hall,
  start: Square,
  goals: [Goal],
  footing_at: fn(Square) -> Footing?,
) -> List<Direction>? {
  if goals.any(goal => goal.at == start) { return [] }

  var search = Search { onward: Layer.new(hall, Onward {}) }
  for goal in goals {
    for direction in Direction.all {
      search.offer(goal.at, direction, Cost {}.with_step(goal.footing))
    }
  }

  loop {
    square = (try search.leads.pop(is_cheaper)).at
    if square == start { return follow(search.onward, start) }
    if replace(edit search.onward.at(square).is_settled, true) { continue }
    footing = footing_at(square) else continue
    for direction in Direction.all {
      (cost, _) = search.onward.at(square).best(direction) else panic("a lead has a cost")
      search.offer(square, direction, cost.with_step(footing))
    }
  }
}

fn follow(onward: Layer<Onward>, start: Square) -> List<Direction> {
  var moves = List<Direction>(), square = start
  loop {
    (cost, direction) = onward.at(square).best(moves.last()) else panic("the way goes on")
    moves.push(direction)
    if cost.steps == 1 { return moves }
    square = square.toward(direction)
  }
}

// Halls that are drawn from a seed, for the tests that try any hall.
import random
import ./furniture { Kind, Piece }
import ./grid { Direction, Square }
import ./hall { Ground, Hall, Tape }
import ./halls { school, tidy }
import ./mending_model { is_open }
import ./plan { Plan }
import ./plan_file
import ./room { Room }
import ./route { Stop }
import ./walk { Walk, unused_name }

const tapes: List<Tape> = [:floor, :waiting, :aisle]
const grounds: List<Ground> = [:wall, :wall, :waiting, :waiting, :aisle, :aisle, :entrance, :exit]
const doors: List<Ground> = [:entrance, :exit, :two_way_door]
const kinds: List<Kind> = [:booth, :booth, :booth, :desk, :box, :screen]

fn pick<T: Copy>(edit rng: random.Rng, choices: [T]) -> T { choices[rng.below(choices.size)] }

// Returns one of two halls after a few careless changes.
pub fn rearranged(seed: u64) -> Plan {
  var rng = random.new(seed)
  var plan = plan_file.parse(if rng.below(2) == 0 { tidy } else { school })
  for number in 0..rng.below(12) {
    hall = plan.room.hall
    at = Square { column: 1 + rng.below(hall.columns), row: 1 + rng.below(hall.rows) }
    match rng.below(4) {
      0 => {
        start = if rng.below(4) == 0 { at } else { hall.entrances()[0] }
        plan.walks.push(Frozen.of(careless_walk(edit rng, "Voter{number}", start)))
      }
      1 => plan.room.lay_tape(at, pick(edit rng, tapes)) catch _ {}
      else => {
        index = rng.below(plan.room.pieces.size)
        var piece = Piece { ..plan.room.pieces[index], at }
        if piece.kind.has_front { piece.facing = pick(edit rng, Direction.all) }
        plan.room.replace(index, piece) catch _ {}
      }
    }
  }

  plan
}

// She may go anywhere, as a hand-written walk can.
fn careless_walk(edit rng: random.Rng, name: Str, start: Square) -> Walk {
  var walk = Walk.new(name, start)
  for _ in 0..rng.below(20) {
    match Direction.all.get(rng.below(5)) {
      some(direction) => walk.go(direction)
      none => walk.make_stop()
    }
  }

  walk
}

// Returns a cramped hall, where some voters wandered and then some of the furniture was moved.
pub fn cramped(seed: u64) -> Plan {
  var rng = random.new(seed)
  var hall = Hall.new(4 + rng.below(3), 3 + rng.below(3))
  squares = hall.squares()
  for _ in 0..rng.below(10) {
    hall.set_ground(pick(edit rng, squares), pick(edit rng, grounds))
  }

  hall.set_ground(pick(edit rng, squares[1..]), :exit)
  hall.set_ground(squares[0], if rng.below(3) == 0 { :two_way_door } else { :entrance })

  var room = Room.new(hall), stops = List<Stop>()
  piece_count = 2 + rng.below(4)
  while stops.is_empty() or room.pieces.size < piece_count {
    kind = pick(edit rng, kinds)
    piece = Piece {
      kind,
      name: "P{room.pieces.size}",
      at: pick(edit rng, squares),
      facing: if kind.has_front { pick(edit rng, Direction.all) } else { :south },
      length: if kind.is_long { 1 + rng.below(2) } else { 1 },
    }

    if kind is :screen and stops.is_empty() { continue }
    room.add(piece) catch _ {
      if stops.is_empty() { continue } else { break }
    }

    if kind is not :screen and (stops.is_empty() or rng.below(2) == 0) {
      stop: Stop = if rng.below(4) == 0 { :named(piece.name) } else { :any_of(kind) }
      stops.insert(rng.below(stops.size + 1), stop)
    }
  }

  var plan = Plan { title: "Cramped", notes: [], room, stops, walks: [] }
  for _ in 0..rng.below(4) { plan.walks.push(Frozen.of(plausible_walk(edit rng, plan))) }
  for _ in 0..rng.below(3) {
    index = rng.below(plan.room.pieces.size)
    piece = Piece { ..plan.room.pieces[index], at: pick(edit rng, squares) }
    plan.room.replace(index, piece) catch _ {}
  }

  plan
}

// Returns a cramped hall where about a third of the bare floor has become doorways.
pub fn drafty(seed: u64) -> Plan {
  var rng = random.new(seed)
  plan = cramped(seed)
  var hall = copy plan.room.hall
  for square in plan.room.hall.squares() {
    if plan.room.is_bare(square) and rng.below(3) == 0 {
      hall.set_ground(square, pick(edit rng, doors))
    }
  }

  var room = Room.new(hall)
  for piece in plan.room.pieces { room.add(piece) }
  Plan { ..plan, room }
}

// She mostly keeps to the rules, as a volunteer's voter has to.
fn plausible_walk(edit rng: random.Rng, plan: Plan) -> Walk {
  hall = plan.room.hall
  starts = if rng.below(8) == 0 { hall.squares() } else { hall.entrances() }
  var walk = Walk.new(unused_name(plan.walks), pick(edit rng, starts))
  for _ in 0..rng.below(1 + rng.below(300)) {
    is_careless = rng.below(200) == 0
    direction = pick(edit rng, Direction.all)
    stop = plan.stops.get(walk.stops_made())
    if stop is none and hall.ground(walk.end()).is_exit() { break }
    if rng.below(100) == 0 or (stop is some(next) and next.can_be_made(plan.room, walk.end())) {
      walk.make_stop()
    } else if is_careless or is_open(plan.room, walk.end().toward(direction)) {
      walk.go(direction)
    }
  }

  walk
}

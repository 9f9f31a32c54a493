// A slow, plain version of m, written from the rules in NOTES.md. It shares only the proved rules
// with the real one.
import ./furniture { Piece }
import ./grid { Direction, Square }
import ./hall { Ground, Hall }
import ./plan { Plan }
import ./room { Room }
import ./route { Stop }
import ./sight
import ./stopping
import ./walk { Walk, unused_name }

pub fn is_open(room: Room, square: Square) -> Bool {
  room.hall.ground(square) is not :wall and room.piece_at(square) is none
}

fn all_squares(hall: Hall) -> List<Square> {
  List.filled_by(hall.columns * hall.rows, index => {
    Square { column: 1 + index % hall.columns, row: 1 + index / hall.columns }
  })
}

fn reachable(room: Room, entrance: Square) -> List<Square> {
  var found: List<Square> = [entrance], done = 0
  while done < found.size {
    for direction in Direction.all {
      next = found[done].toward(direction)
      if is_open(room, next) { found.push_unique(next) }
    }

    done += 1
  }

  found
}

// Returns the entrances that a walk could pass from, by row and then column.
pub fn good_entrances(plan: Plan) -> List<Square> {
  room = plan.room
  all_squares(room.hall).filter(entrance => {
    if not room.hall.ground(entrance).is_entrance() { return false }
    floor = reachable(room, entrance)
    floor.any(square => room.hall.ground(square).is_exit())
      and plan.stops.all(stop => floor.any(square => stop.can_be_made(room, square)))
  })
}

fn counts_as_use(plan: Plan, stop: Stop, booth: Piece) -> Bool {
  front = booth.at.toward(booth.facing)
  plan.room.pieces.filter(piece => stop.is_served(piece, front)) == [booth]
}

// Returns the first entrance of a walk that could use the booth.
pub fn entrance_for(plan: Plan, booth: Piece) -> Square? {
  if not plan.stops.any(stop => counts_as_use(plan, stop, booth)) { return none }
  good_entrances(plan).first_where(entrance => {
    reachable(plan.room, entrance).has(booth.at.toward(booth.facing))
  })
}

pub fn passes(plan: Plan, walk: Walk) -> Bool {
  route.replay(plan.room, plan.stops, walk) is :finished
}

pub fn is_used(plan: Plan, booth: Piece) -> Bool {
  plan.walks.any(walk => passes(plan, walk.value) and stopping.uses_booth(plan, walk.value, booth))
}

pub fn mended(take plan: Plan) -> Plan {
  entrances = good_entrances(plan)
  for index in 0..plan.walks.size {
    walk = plan.walks[index].value
    if passes(plan, walk) or entrances.is_empty() { continue }
    entrance = if entrances.has(walk.steps[0].at) { walk.steps[0].at } else { entrances[0] }
    plan.walks[index] = Frozen.of(rerouted(plan, walk, entrance, none))
  }

  for booth in copy plan.room.pieces {
    if booth.kind is not :booth or is_used(plan, booth) { continue }
    entrance = entrance_for(plan, booth) else continue
    walk = rerouted(plan, Walk.new(unused_name(plan.walks), entrance), entrance, booth)
    plan.walks.push(Frozen.of(walk))
  }

  plan
}

// Returns the squares that she steps onto when she has made that many stops.
fn squares_after(walk: Walk, made: Int) -> List<Square> {
  var squares = List<Square>()
  for index in 1..walk.steps.size {
    step = walk.steps[index]
    if not step.is_stop and walk.steps[..index].count(each => each.is_stop) == made {
      squares.push(step.at)
    }
  }

  squares
}

fn stop_square(walk: Walk, index: Int) -> Square? {
  walk.steps.filter(step => step.is_stop).get(index)?.at
}

fn way_in(walk: Walk) -> List<Square> { [walk.steps[0].at] + squares_after(walk, 0) }

fn rerouted(plan: Plan, before: Walk, entrance: Square, her_booth: Piece?) -> Walk {
  room = plan.room
  count = plan.stops.size
  floor = reachable(room, entrance)
  stays = List.filled_by(count + 1, index => {
    index < count
      and stop_square(before, index) is some(square)
      and floor.has(square)
      and plan.stops[index].can_be_made(room, square)
  })

  kept = List.filled_by(count + 1, index => {
    start_stays = if index == 0 { before.steps[0].at == entrance } else { stays[index - 1] }
    end_stays = stays[index] or stop_square(before, index) is none
    squares = squares_after(before, index)
    if start_stays and end_stays and squares.all(at => is_open(room, at)) { squares } else { [] }
  })

  var line = floor.filter(square => room.hall.ground(square) is :waiting)
  var ways_out = copy kept[count]
  if count > 1 and stays[count - 1] { ways_out.push(stop_square(before, count - 1) else entrance) }
  for other in plan.walks {
    if not passes(plan, other.value) { continue }
    line += way_in(other.value)
    ways_out += squares_after(other.value, count)
    if count > 1 and stop_square(other.value, count - 1) is some(last) { ways_out.push(last) }
  }

  booths = room.pieces.filter(piece => piece.kind is :booth)
  exposed = floor.filter(at => booths.any(booth => sight.sees_surface(room, at, booth)))
  var walk = Walk.new(before.name, entrance)
  for index in 0..=count {
    for square in kept[index] { walk.go_to(square) }
    ends = if index == count {
      floor.filter(square => room.hall.ground(square).is_exit())
    } else if stays[index] {
      floor.filter(square => stop_square(before, index) == square)
    } else {
      piece = if her_booth is some(booth)
          and plan.stops.find_where(stop => counts_as_use(plan, stop, booth)) == index {
        copy booth
      } else {
        chosen_piece(plan, floor, plan.stops[index], stop_square(before, index) else walk.end())
      }

      floor.filter(square => plan.stops[index].is_served(piece, square))
    }

    tape: Ground = if index == 0 { :waiting } else { :aisle }
    her_line = line + way_in(walk)
    harmful = exposed + if index == 0 { ways_out } else if index == count { her_line } else { [] }
    harmful_last = if index > 0 and index == count - 1 { harmful + her_line } else { harmful }
    doorways = floor.filter(square => 0 < index < count and room.hall.ground(square).is_door())
    for direction in best_moves(room, walk.end(), ends, tape, doorways, harmful, harmful_last) {
      walk.go(direction)
    }

    if index < count { walk.make_stop() }
  }

  walk
}

fn chosen_piece(plan: Plan, floor: [Square], stop: Stop, near: Square) -> Piece {
  within_reach = plan.room.pieces.filter(piece => floor.any(at => stop.is_served(piece, at)))
  usable =
    within_reach.filter(piece => piece.kind is not :booth or counts_as_use(plan, stop, piece))
  unused = usable.filter(piece => piece.kind is :booth and not is_used(plan, piece))
  choices = if unused.size > 0 { unused } else if usable.size > 0 { usable } else { within_reach }
  for distance in 0..100 {
    ring = all_squares(plan.room.hall).filter(square => square.steps_to(near) == distance)
    if choices.first_where(piece => ring.any(at => piece.covers(at))) is some(piece) {
      return piece
    }
  }

  panic("there's a piece")
}

// A rank has the five counts and then the moves, so the least is the best.
fn rank_after(
  rank: [Int],
  move: Int,
  is_doorway: Bool,
  is_on_tape: Bool,
  is_harmful: Bool,
) -> List<Int> {
  var next = copy rank
  if is_doorway { next[0] += 1 }
  if not is_on_tape and is_harmful { next[1] += 1 }
  if not is_on_tape { next[2] += 1 }
  next[3] += 1
  if rank.size > 5 and rank[rank.size - 1] != move { next[4] += 1 }
  next + [move]
}

// Goes on from every way that's the best so far to its square and heading, until none gets better.
fn best_moves(
  room: Room,
  start: Square,
  ends: [Square],
  tape: Ground,
  doorways: [Square],
  harmful: [Square],
  harmful_last: [Square],
) -> List<Direction> {
  if ends.has(start) { return [] }
  var best = Map<(Square, Int), List<Int>>(), whole = List<List<Int>>()
  var pending = Deque<(Square, List<Int>)>()
  pending.push_back((start, [0, 0, 0, 0, 0]))
  while pending.pop_front() is some((here, rank)) {
    for move, direction in Direction.all {
      next = here.toward(direction)
      if not is_open(room, next) { continue }
      is_on_tape = room.hall.ground(next) == tape
      if ends.has(next) {
        whole.push(rank_after(rank, move, doorways.has(next), is_on_tape, harmful_last.has(next)))
      }

      longer = rank_after(rank, move, doorways.has(next), is_on_tape, harmful.has(next))
      if best.get((next, move)) is some(known) and known <= longer { continue }
      best[(next, move)] = longer
      pending.push_back((next, longer))
    }
  }

  (whole.min() else panic("there's a way"))[5..].map(move => Direction.all[move])
}

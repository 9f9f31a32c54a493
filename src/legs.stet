// What can be kept of a walk that doesn't pass, and where the rest of it has to go.
import ./grid { Square }
import ./plan { Plan }
import ./reach { Reach }
import ./walk { Walk }

// Where a stretch has to end.
pub type Aim =
  | stays(Square)       // at her old stop
  | moves_from(Square)  // at a piece near her old stop
  | never_made          // at a piece near where she then stands
  | booth(Size)         // at the booth that she was added for
  | exit

// One stretch of her walk. She steps onto the `kept` squares, and goes on from there to her aim.
pub data Leg { kept: List<Square> = [], aim: Aim }

// Returns a leg for each listed stop and one for her way out, if she comes in by this entrance.
pub fn of_walk(plan: Plan, reach: Reach, walk: Walk, entrance: Square) -> List<Leg> {
  stretches = walk.stretches()
  made = stretches.size - 1
  var legs = List<Leg>(), start_stays = walk.steps[0].at == entrance
  for index in 0..=plan.stops.size {
    if index > made {
      legs.push(Leg { aim: new_aim(plan, index) })
      continue
    }

    stretch = stretches[index]
    aim = if index < made {
      aim_for_stop(plan, reach, entrance, index, stretch[stretch.size - 1])
    } else {
      new_aim(plan, index)
    }

    is_kept = start_stays
      and (aim is :stays(_) or index == made)
      and stretch.all(square => reach.joins(entrance, square))
    legs.push(Leg { kept: if is_kept { copy stretch[1..] } else { [] }, aim })
    start_stays = aim is :stays(_)
  }

  legs
}

// Returns the legs of a new voter, who makes that stop at that booth.
pub fn of_new_voter(plan: Plan, stop: Size, booth: Size) -> List<Leg> {
  List.filled_by(plan.stops.size + 1, index => {
    Leg { aim: if index == stop { :booth(booth) } else { new_aim(plan, index) } }
  })
}

fn new_aim(plan: Plan, index: Size) -> Aim {
  if index < plan.stops.size { :never_made } else { :exit }
}

// She made this stop on that square, though it may be one too many.
fn aim_for_stop(plan: Plan, reach: Reach, entrance: Square, index: Size, square: Square) -> Aim {
  stop = plan.stops.get(index) else return :exit
  if reach.joins(entrance, square) and stop.can_be_made(plan.room, square) {
    :stays(square)
  } else {
    :moves_from(square)
  }
}

// Returns the squares that are sure to be on her way out, which begins at her last stop.
pub fn kept_way_out(legs: [Leg]) -> Set<Square> {
  [.., last_stop, way_out] = legs else panic("a plan has a stop")
  var squares = Set.of(way_out.kept)
  if last_stop.aim is :stays(square) { squares.add(square) }
  squares
}

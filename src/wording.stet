// The survey's findings in words, for both the screen and the sheet.
import ./furniture { Piece }
import ./grid { Square }
import ./symbols
import ./plan { Plan }
import ./reach { Cause }
import ./route { Fault }
import ./survey { Problem, Survey }
import ./walk { Walk }
import ./watching { Onlooker, Role }

// Joins words as in "Ada, Bea and Cy".
pub fn listed(words: [Text]) -> Text {
  if words.size < 2 { return words.join("") }
  "{words[..words.size - 1].join(", ")} and {words[words.size - 1]}"
}

pub fn problem_count(count: Size) -> Text {
  match count {
    0 => "No problems remain"
    1 => "1 problem remains"
    else => "{count} problems remain"
  }
}

pub fn placement(pieces: [Piece], index: Size) -> Text {
  piece = pieces[index]
  symbol = if piece.kind is :booth { "{symbols.of_booth(pieces, index)}" } else { piece.name }
  aside = if symbol == piece.name { "" } else { " ({symbol} on the map)" }
  far_end = if piece.length > 1 { " to {piece.square(piece.length - 1)}" } else { "" }
  facing = if piece.kind is :desk | :booth { ", facing {piece.facing.name}" } else { "" }
  "{piece.label()}{aside} at {piece.at}{far_end}{facing}"
}

fn role_name(role: Role) -> Text {
  match role {
    :staff(name) => "{name} (staff)"
    :waiting => "the line"
    :aisle => "an aisle"
    :doorway => "a doorway"
    :voter(name) => "{name}'s walk"
  }
}

// Names each kind of onlooker once, with the square that's nearest to the booth.
pub fn who_sees(onlookers: [Onlooker], booth: Piece) -> List<Text> {
  nearest_by_role(onlookers, booth.at).map((role, square) => "{role_name(role)} at {square}")
}

fn nearest_by_role(onlookers: [Onlooker], booth: Square) -> Map<Role, Square> {
  // Nobody is named who can't see from that square, and nobody who can see is left out.
  claim every role, square in result { onlookers.has(Onlooker { at: square, role }) }
  claim every person in onlookers { is_as_near(result.get(person.role), person.at, booth) }

  var nearest = Map<Role, Square>()
  for index, person in onlookers {
    invariant every role, square in nearest { onlookers.has(Onlooker { at: square, role }) }
    invariant every earlier in onlookers[..index] {
      is_as_near(nearest.get(earlier.role), earlier.at, booth)
    }

    edit square = nearest.get_or_insert(person.role, person.at)
    if person.at.steps_to(booth) < square.steps_to(booth) { square = person.at }
  }

  nearest
}

spec fn is_as_near(named: Square?, other: Square, booth: Square) -> Bool {
  named is some(square)
    and (square.column - booth.column).abs() + (square.row - booth.row).abs()
      <= (other.column - booth.column).abs() + (other.row - booth.row).abs()
}

// Says what's wrong with a step, as in "is blocked by box Main at 3,4".
pub fn fault(survey: Survey, square: Square, reason: Fault) -> Text {
  room = survey.plan.room
  match reason {
    :not_an_entrance => "starts at {square}, which isn't an entrance"
    :blocked => {
      index = room.piece_at(square) else return "is blocked by a wall at {square}"
      "is blocked by {room.pieces[index].label()} at {square}"
    }
    :misses(stop) => "can't use {survey.plan.stops[stop].label(room)} from {square}"
    :extra_stop => "makes a stop too many at {square}"
  }
}

pub fn outcome(survey: Survey, index: Size) -> Text {
  walk = survey.plan.walks[index]
  match survey.outcomes[index] {
    :finished => "makes every stop in order"
    :unfinished => "ends at {walk.end()}, unfinished"
    :broken(step, reason) => fault(survey, walk.steps[step].at, reason)
  }
}

// Lists her entrance, turns, stops and exit, as in "2,7 2,5* 3,5 3,7".
pub fn route(walk: Walk) -> Text {
  walk.landmarks().map(step => if step.is_stop { "*" } else { " {step.at}" }).join("").trim_start()
}

// Says why no walk could use a booth.
fn cause(plan: Plan, reason: Cause) -> Text {
  match reason {
    :no_stop_for_it => "no stop is for it"
    :shares_square(booth) => "it shares its square with {plan.room.pieces[booth].label()}"
    :out_of_reach => "nobody can reach its front"
    :stop_out_of_reach(stop) => "{plan.stops[stop].label(plan.room)} can't be reached from there"
    :exit_out_of_reach => "no exit can be reached from there"
  }
}

pub fn problem(survey: Survey, found: Problem) -> Text {
  pieces = survey.plan.room.pieces
  match found {
    :overlooked(index) => {
      :booth(onlookers) = survey.audiences[index] else panic("only a booth is overlooked")
      "Booth {pieces[index].name} is overlooked by {listed(who_sees(onlookers, pieces[index]))}."
    }
    :unwatched(index) => "No staff can see {pieces[index].label()}."
    :untried(index) => {
      why = if survey.causes[index] is some(reason) { ": {cause(survey.plan, reason)}" } else { "" }
      "No finished walk uses {pieces[index].label()}{why}."
    }
    :in_the_way(index) => "The line or an aisle is blocked by {pieces[index].label()}."
    :crossing => "The line crosses the way out at {listed(survey.crossings.map(at => "({at})"))}."
    :through_doorway(index) => {
      doorway = survey.squares_of(found)[0]
      "{survey.plan.walks[index].name} goes through the doorway at {doorway} between her stops."
    }
    :failed_walk(index) => "{survey.plan.walks[index].name} {outcome(survey, index)}."
    :no_walk => "Nobody has walked through yet."
  }
}

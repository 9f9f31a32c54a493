// Where one voter goes. A walk knows nothing of the room, so it outlives any move of the furniture.
import ./grid { Direction, Square }

const voter_names: List<Text> = ["Ada", "Bea", "Cleo", "Dina", "Esme", "Fay", "Gita", "Hana"]

// She either comes onto the square, or makes her next stop where she's already standing.
pub data Step { at: Square, is_stop: Bool = false }

pub type Walk { pub readonly name: Text, pub readonly steps: List<Step> }
  claim @steps.size > 0 and not @steps[0].is_stop
  // She never jumps, so she can't get past a wall without stepping on it.
  claim every index in 1..@steps.size { follows(@steps[index - 1], @steps[index]) }

spec fn follows(before: Step, after: Step) -> Bool {
  distance = (after.at.column - before.at.column).abs() + (after.at.row - before.at.row).abs()
  distance == if after.is_stop { 0 } else { 1 }
}

// Returns the name for the next voter.
pub fn unused_name(walks: [Frozen<Walk>]) -> Text {
  var number = 0
  loop {
    name = voter_names.get(number) else "Voter{number + 1}"
    if not walks.any(walk => walk.name == name) { return name }
    number += 1
  }
}

pub fn Walk.new(name: Str, start: Square) -> Walk { Walk { name, steps: [Step { at: start }] } }

pub fn Walk.end(self) -> Square { @steps[@steps.size - 1].at }

pub fn Walk.go(edit self, direction: Direction) {
  @steps.push(Step { at: @end().toward(direction) })
}

pub fn Walk.go_to(edit self, square: Square) {
  require @end().steps_to(square) == 1

  @steps.push(Step { at: square })
}

pub fn Walk.make_stop(edit self) { @steps.push(Step { at: @end(), is_stop: true }) }

// Drops the steps after this one.
pub fn Walk.cut_after(edit self, step: Size) { @steps.truncate(step + 1) }

pub fn Walk.stops_made(self) -> Size { @steps.count(step => step.is_stop) }

// Returns her squares from her start or a stop to the next stop, and then those from the last on.
pub fn Walk.stretches(self) -> List<List<Square>> {
  var found = List<List<Square>>(), stretch = List<Square>()
  for step in @steps {
    if step.is_stop { found.push(replace(edit stretch, [])) }
    stretch.push(step.at)
  }

  found.push(stretch)
  found
}

// Returns the steps that come onto a square where she starts, turns, stops or ends, and her stops.
pub fn Walk.landmarks(self) -> List<Step> {
  var found = List<Step>()
  for index, step in @steps {
    if not @goes_straight_through(index) { found.push(step) }
  }

  found
}

fn Walk.goes_straight_through(self, index: Size) -> Bool {
  0 < index < @steps.size - 1 and Direction.all.any(direction => {
    @steps[index - 1].at.toward(direction) == @steps[index].at
      and @steps[index].at.toward(direction) == @steps[index + 1].at
  })
}

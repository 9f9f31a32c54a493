import ./plan_file

// The desk is used from 2,2 and 3,2, the booth from 5,2 and the box from 5,3, 6,2 or 7,3.
const hall = """
  title Test
  map
  #......#
  E......X
  #......#
  end
  desk Register at 2,1 facing south length 2
  booth 1 at 5,1 facing south
  box A at 6,3
  """

fn outcome(moves: Str, stops: Str = "Register booth box", from: Str = "1,2") -> Outcome {
  plan = plan_file.parse("{hall}\nstops {stops}\nwalk Ada from {from} {moves}")
  replay(plan.room, plan.stops, plan.walks[0].value)
}

test "a walk that makes each stop in order and then leaves is finished" {
  expect outcome(">*>>>*>*>>") == :finished
  expect outcome(">>*>>*>>v*^>") == :finished
}

test "it's unfinished until she has made every stop and reached an exit" {
  expect outcome("") == :unfinished
  expect outcome(">*>>>*>*>") == :unfinished
  expect outcome(">*>>>*>>>") == :unfinished
  expect outcome(">*>>>*>*<<<<<") == :unfinished
}

test "a stop can't be skipped, repeated or made early" {
  expect outcome(">>>>*") == :broken(5, :misses(0))
  expect outcome(">**") == :broken(3, :misses(1))
  expect outcome(">*>>>>*<*") == :broken(7, :misses(1))
  expect outcome(">*>>>*>**") == :broken(9, :extra_stop)
}

test "the order is the plan's, and a stop may be listed twice" {
  expect outcome(">>>>>*<<<*>>>*>>", stops: "box desk A") == :finished
  expect outcome(">*", stops: "box desk A") == :broken(2, :misses(0))
}

test "a desk or a booth isn't used from the side, or a box from a corner" {
  expect outcome(">>>^*", stops: "desk") == :broken(5, :misses(0))
  expect outcome(">>>^*", stops: "booth") == :broken(5, :misses(0))
  expect outcome(">>>>*", stops: "box") == :broken(5, :misses(0))
}

test "she can't go through a wall or furniture, leave the map or start inside" {
  expect outcome("^") == :broken(1, :blocked)
  expect outcome(">^") == :broken(2, :blocked)
  expect outcome("<") == :broken(1, :blocked)
  expect outcome("", from: "8,2") == :broken(0, :not_an_entrance)
}

// Returns five rows of a hall, with a * on each square from which the stop can be made.
fn places_for(stop: Stop, furniture: Str) -> Text {
  map = ".....\n".repeat(6)
  room = plan_file.parse("title T\nmap\n{map}D....\nend\n{furniture}\nbox Z at 5,7\nstops Z").room
  var drawing = ""
  for row in 1..=5 {
    for column in 1..=5 {
      drawing.add(if stop.can_be_made(room, Square { column, row }) { "*" } else { "." })
    }

    drawing.add(" ")
  }

  drawing.trim_end()
}

test places_for {
  :any_of(:box), "box A at 3,3"                         => "..... ..*.. .*.*. ..*.. ....."
  :named("A"), "box A at 2,2\nbox B at 4,4"             => ".*... *.*.. .*... ..... ....."
  :any_of(:booth), "booth A at 3,3 facing north"        => "..... ..*.. ..... ..... ....."
  :any_of(:booth), "booth A at 3,3 facing east"         => "..... ..... ...*. ..... ....."
  :any_of(:booth), "booth A at 3,3 facing south"        => "..... ..... ..... ..*.. ....."
  :any_of(:booth), "booth A at 3,3 facing west"         => "..... ..... .*... ..... ....."
  :any_of(:desk), "desk A at 2,3 facing north length 3" => "..... .***. ..... ..... ....."
  :any_of(:desk), "desk A at 3,2 facing east length 3"  => "..... ...*. ...*. ...*. ....."
  :any_of(:desk), "booth A at 3,3 facing north"         => "..... ..... ..... ..... ....."
  :named("A"), "screen A at 3,3 facing north length 1"  => "..... ..... ..... ..... ....."
  :named("A"), "staff A at 3,3"                         => "..... ..... ..... ..... ....."
}

import ./halls { annex, face_to_face, screen_at }
import ./plan_file

fn causes(text: Str) -> List<Cause?> {
  plan = plan_file.parse(text)
  reach = Reach.new(plan.room)
  plan.room.pieces
    .filter(piece => piece.kind is :booth)
    .map(booth => reach.why_unusable(plan, booth))
}

test "both of the annex's booths could be used" { expect causes(annex) == [none, none] }

test "the first cause that's true is given" {
  // Each of these is added to those before it.
  var text = face_to_face.replace("7,3 facing west", "7,3 facing north") + screen_at("10,6")
  expect causes(text)[0] == :exit_out_of_reach
  text += screen_at("10,3") + screen_at("9,4") + screen_at("10,5")
  expect causes(text)[0] == :stop_out_of_reach(2)
  text = text.replace("2,4 facing south", "2,4 facing west")
  expect causes(text)[0] == :stop_out_of_reach(0)
  text += screen_at("2,6")
  expect causes(text)[0] == :out_of_reach
  text = text.replace("7,3 facing north", "7,3 facing west")
  expect causes(text) == [:shares_square(3), :shares_square(2)]
  text = text.replace("desk booth box", "desk box")
  expect causes(text) == [:no_stop_for_it, :no_stop_for_it]
}

test "a stop that names a booth can use it, though it shares its square" {
  expect causes(face_to_face.replace("desk booth box", "booth 2")) == [:shares_square(3), none]
}

test "a booth may open onto a door, but not off the map, and she can't slip between two corners" {
  expect causes("""
    title Edges
    map
    D..#.
    ..#..
    .....
    end
    booth Door at 2,1 facing west
    booth Edge at 1,3 facing south
    booth Corner at 4,3 facing north
    booth Plug at 3,3 facing west
    stops booth
    """)
    == [none, :out_of_reach, :out_of_reach, none]
}

test "each part of a divided hall needs its own stops and exit" {
  expect causes("""
    title Three rooms
    map
    ...#...#...
    ...#...#...
    E.X#E.X#E..
    end
    booth 1 at 1,1 facing south
    booth 2 at 5,1 facing south
    booth 3 at 9,1 facing south
    box A at 7,1
    box B at 11,1
    stops booth box
    """)
    == [:stop_out_of_reach(1), none, :exit_out_of_reach]
}

import ./plan_file

// Two booths face the top wall, and are used from 3,2 and 5,2.
fn hall(top_row: Str, more: Str) -> Plan {
  plan_file.parse("""
    title Test
    map
    {top_row}
    .......
    .......
    D......
    end
    booth 1 at 3,3 facing north
    booth 2 at 5,3 facing north
    box A at 7,4
    stops booth box
    {more}
    """)
}

fn roles_at_booth_1(top_row: Str = ".......", more: Str = "") -> List<Role> {
  plan = hall(top_row, more)
  onlookers(plan, plan.room.pieces[0]).map(person => person.role)
}

test "empty floor sees nothing, but each kind of person does" {
  expect roles_at_booth_1() == []
  expect roles_at_booth_1(".w:X..w") == [:waiting, :aisle, :doorway]
  expect roles_at_booth_1(more: "staff Jo at 2,1") == [:staff("Jo")]
}

test "a voter doesn't overlook her own booth from where she marks" {
  expect roles_at_booth_1(more: "walk Ada from 1,4 ^^>>*<<") == []
  expect roles_at_booth_1(more: "walk Ada from 1,4 ^^>>") == []
}

test "but the rest of her walk does" {
  expect roles_at_booth_1(more: "walk Ada from 1,4 ^^>>*^") == [:voter("Ada")]
}

test "so does someone who squeezes past to another booth, or stops there for something else" {
  expect roles_at_booth_1(more: "walk Ada from 1,4 ^^>>*\nwalk Bea from 1,4 ^^>>>>*")
    == [:voter("Bea")]
  expect roles_at_booth_1(more: "box B at 2,2\nwalk Bea from 1,4 >>>^^>*<<*").has(:voter("Bea"))
}

test "and a voter at a booth opposite" {
  expect roles_at_booth_1(more: "booth 3 at 1,1 facing east\nwalk Bea from 1,4 ^^>^*")
    .has(:voter("Bea"))
}

test "blocking a walk doesn't make a booth private" {
  expect roles_at_booth_1(more: "box B at 1,3\nwalk Ada from 1,4 ^^>^") == [:voter("Ada")]
}

test "a box is guarded by the staff who have a clear view" {
  plan = hall(".......", "staff Jo at 7,1\nstaff Kit at 3,2")
  expect guards(plan, plan.room.pieces[2]).map(piece => piece.name) == ["Jo"]
}

test "she's about to use a booth only if it's her next stop" {
  // She's in front of booth 1 twice: on her way to booth 2, and after she has marked there.
  expect roles_at_booth_1(more: "walk Ada from 1,4 ^^>>>>*<<") == [:voter("Ada"), :voter("Ada")]
}

// Returns the first who sees each of two booths that face each other across a corridor.
fn roles_across_a_corridor(stops: Str) -> List<Role?> {
  plan = plan_file.parse("""
    title Test
    map
    #X#
    ...
    #E#
    end
    booth 1 at 1,2 facing east
    booth 2 at 3,2 facing west
    stops {stops}
    walk Ada from 2,3 ^*^
    """)
  plan.room.pieces.map(booth => onlookers(plan, booth).first()?.role)
}

test "one stop isn't taken for marking at two booths" {
  expect roles_across_a_corridor("booth") == [:voter("Ada"), :voter("Ada")]
  expect roles_across_a_corridor("2") == [:voter("Ada"), none]
}

// Ada's way to the desk, where the line backs up, runs right past the booth that she then uses.
const corridor = """
  title Test
  map
  #########
  E.......#
  #.......#
  X.......#
  #########
  end
  booth 1 at 4,3 facing north
  desk Register at 8,2 facing west length 1
  stops Register booth
  walk Ada from 1,2 >>>>>>*<<<*<vv<<
  """

test "a voter who marks at a booth overlooks it when she passes it at another time" {
  plan = plan_file.parse(corridor)
  expect onlookers(plan, plan.room.pieces[0])
    .has(Onlooker { at: Square { column: 4, row: 2 }, role: :voter("Ada") })

  // She goes on to the box, and comes back the same way.
  expect roles_at_booth_1(more: "walk Ada from 1,4 ^^>>*>>>>v*^<<<<<<vv").has(:voter("Ada"))
}

test "she may make another stop while she's at her booth, or come back to mark again" {
  for (stops, moves, is_excused) in [
    ("box booth", "**>", true),
    ("booth box", "**>", true),
    ("booth booth", "*><*>", true),
    ("box booth", "*><*>", false),
    ("booth box", "*><*>", false),
    ("booth booth", "**><>", false),
  ] {
    plan = plan_file.parse("""
      title Test
      map
      ...
      E.X
      ...
      end
      booth 1 at 2,3 facing north
      box A at 2,1
      stops {stops}
      walk Ada from 1,2 >{moves}
      """)
    expect onlookers(plan, plan.room.pieces[0]).is_empty() == is_excused
  }
}

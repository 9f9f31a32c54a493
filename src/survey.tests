import ./driver { open, saved, screen_after, type_keys, worded_problems }
import ./halls { tidy, two_desk_annex, walked_annex }
import ./plan_file

fn problems_in(text: Str) -> List<Problem> { Survey.new(plan_file.parse(text)).problems() }

test "a tidy hall has no problems" { expect problems_in(tidy) == [] }

test "a booth that's turned around is overlooked, and spoils the walk that used it" {
  expect problems_in(tidy.replace("facing north", "facing west"))
    == [:overlooked(2), :failed_walk(0), :untried(2)]
}

test "a screen can hide the box" {
  expect problems_in(tidy + "screen A at 5,4 facing east length 1") == [:unwatched(3)]
}

test "leaving by the entrance crosses the line" {
  // On her way back she also passes the booth's opening.
  expect problems_in(tidy.replace("#E#", "#D#").replace(">>vv*v", ">v*^<<<<<vvv"))
    == [:overlooked(2), :crossing]
}

test "furniture may not stay on the line" {
  expect problems_in(tidy + "box B at 2,4").has(:in_the_way(4))
}

test "no part of a long piece may stay on the line or an aisle" {
  tape = each("w", ":")
  top_row = each("{tape}..", ".{tape}.", "..{tape}")
  plan = tidy.replace("#.......#", "#{top_row}....#")
  expect problems_in(plan + "desk B at 2,2 facing north length 3").has(:in_the_way(4))
  expect not problems_in(plan + "desk B at 5,2 facing north length 3").has(:in_the_way(4))
}

test "a hall isn't ready until a finished walk has used each booth" {
  expect problems_in(tidy.replace("walk Ada", "note")) == [:no_walk, :untried(2)]
  expect problems_in(tidy.replace("vv*v", "vv*")) == [:failed_walk(0), :untried(2)]
}

// Desk A is used from the door at 2,2 and box B from the one at 4,2, and both from plain floor too.
const doors = """
  title Doors
  map
  .....
  ED.?X
  .....
  end
  desk A at 2,1 facing south length 2
  box B at 4,3
  staff Jo at 5,3
  stops A B

  """

test "a step onto any kind of doorway counts from her first stop until her last, and no other" {
  plan = doors.replace("?", each("E", "X", "D"))
  for (moves, marked) in [
    (">*>v*^>>", ""),
    (">>*>*>", "4,2"),
    (">>*<>><v*^>>", "2,2"),
    (">*><>v*^>>", "2,2"),
    (">>*>*<", ""),  // It's unfinished, which is its problem.
  ] {
    surveyed = Survey.new(plan_file.parse("{plan}walk Ada from 1,2 {moves}"))
    doorways = surveyed.problems().filter(problem => problem is :through_doorway(_))
    expect doorways.map(problem => "{surveyed.squares_of(problem)[0]}").join(" ") == marked
  }
}

// Ada can use both desks from 2,2, and both boxes from 4,2.
const pairs = """
  title Pairs
  map
  .....
  E...X
  .....
  end
  desk A at 2,1 facing south length 1
  desk B at 2,3 facing north length 1
  box C at 4,1
  box D at 4,3
  staff Jo at 3,1
  walk Ada from 1,2 >*>>*>

  """

test "a stop that could be at two desks or two boxes counts for both" {
  expect problems_in(pairs + "stops desk box") == []
}

test "a stop counts only for the pieces that it allows" {
  twice = pairs.replace(">*>>*>", ">*>*>*>") + "desk E at 3,3 facing north length 1\n"
  expect problems_in(twice + "stops A desk box").filter(each => each is :untried(_))
    == [:untried(1)]
}

test "an unfinished walk neither tries a desk nor makes it a problem" {
  bea = "walk Bea from 2,7 ^^>^^>>^*"
  expect not problems_in(two_desk_annex + bea).has(:untried(5))
  expect problems_in(two_desk_annex + "walk Ada from 2,7 ^^*>^^>>*>vv>>>>*vv\n" + bea)
    .has(:untried(5))
}

test "a second desk is a problem until someone is walked to it, and m adds nobody for it" {
  var app = open(two_desk_annex)
  expect app.survey.problems() == [:no_walk, :untried(2), :untried(3)]
  expect type_keys(edit app, "m").contains("Walks: 0 mended, 2 added, 0 left failing.")
  expect worded_problems(app) == ["No finished walk uses desk Late."]

  app = open(saved(app) + "walk Cleo from 2,7 ^^>^^>>^*")
  _ = type_keys(edit app, "m")
  expect saved(app).ends_with("walk Cleo from 2,7 ^^>^^>>^*v*>vv>>>>*vv\n")
  expect worded_problems(app) == ["Booth 1 is overlooked by Cleo's walk at 5,3."]
}

test "a desk that no stop allows needn't be used, and a second box has to be" {
  expect screen_after("m", two_desk_annex.replace("desk booth box", "Check booth box"))
    .contains("No problems remain")
  expect worded_problems(open(walked_annex + "box Second at 8,6"))
    == ["No finished walk uses box Second."]
}

test "someone at exactly 45 degrees doesn't overlook a booth, even at the voter's shoulder" {
  plan = walked_annex.replace("^^*>^^^>>*", "^^*>>>>^^^<*")
  expect problems_in(plan.replace("###########\n#...", "###########\n#..w")) == []
  expect problems_in(plan.replace("###########\n#....", "###########\n#...w")) == [:overlooked(2)]
}

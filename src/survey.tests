import ./halls { tidy }
import ./plan_file

fn problems_in(text: Str) -> List<Problem> { Survey.new(plan_file.parse(text)).problems() }

test "a tidy hall has no problems" { expect problems_in(tidy) == [] }

test "a booth that's turned around is overlooked, and spoils the walk that used it" {
  expect problems_in(tidy.replace("facing north", "facing west"))
    == [:overlooked(2), :failed_walk(0), :untried(2)]
}

test "a screen can hide the box" {
  expect problems_in(tidy + "screen A at 5,4 facing east length 1") == [:unwatched(3)]
}

test "leaving by the entrance crosses the line" {
  // On her way back she also passes the booth's opening.
  expect problems_in(tidy.replace("#E#", "#D#").replace(">>vv*v", ">v*^<<<<<vvv"))
    == [:overlooked(2), :crossing]
}

test "furniture may not stay on the line" {
  expect problems_in(tidy + "box B at 2,4").has(:in_the_way(4))
}

test "no part of a long piece may stay on the line or an aisle" {
  tape = each("w", ":")
  top_row = each("{tape}..", ".{tape}.", "..{tape}")
  plan = tidy.replace("#.......#", "#{top_row}....#")
  expect problems_in(plan + "desk B at 2,2 facing north length 3").has(:in_the_way(4))
  expect not problems_in(plan + "desk B at 5,2 facing north length 3").has(:in_the_way(4))
}

test "a hall isn't ready until a finished walk has used each booth" {
  expect problems_in(tidy.replace("walk Ada", "note")) == [:no_walk, :untried(2)]
  expect problems_in(tidy.replace("vv*v", "vv*")) == [:failed_walk(0), :untried(2)]
}

import ./driver { open, screen_after, worded_problems }
import ./halls { annex, barred_annex, face_to_face, tidy, walked_annex }
import ./plan_file

test "each onlooker is named for what they are, at their square nearest to the booth" {
  problems = worded_problems(open("""
    title Test
    map
    w.....X
    .w...:.
    ...w:..
    .......
    E......
    end
    booth 1 at 4,5 facing north
    staff Jo at 3,1
    staff Kit at 3,3
    staff Lou at 1,4
    stops booth
    walk Ada from 1,5 >^^^>>
    walk Bea from 1,5 >^>>>
    walk Cleo from 1,5 >>
    """))
  expect problems[0]
    == "Booth 1 is overlooked by Jo (staff) at 3,1, Kit (staff) at 3,3, "
      + "the line at 4,3, a doorway at 7,1, an aisle at 5,3, Ada's walk at 4,2 and Bea's walk at 4,4."
}

test "each way that a walk can fail has its own words" {
  for (walk, words) in [
    ("3,2", "starts at 3,2, which isn't an entrance"),
    ("2,5 >", "is blocked by a wall at 3,5"),
    ("2,5 ^>>", "is blocked by staff Jo at 4,4"),
    ("2,5 ^*", "can't use desk Register from 2,4"),
    ("2,5 ^^*^>>>>*>*", "can't use a box from 7,2"),
    ("2,5 ^^*^>>>>*>v**", "makes a stop too many at 7,3"),
    ("2,5 ^^*", "ends at 2,3, unfinished"),
  ] {
    expect worded_problems(open("{tidy}walk Bea from {walk}")) == ["Bea {words}."]
  }
}

test "a blocked line and a hall with no walk are named" {
  expect worded_problems(open(tidy.replace("walk Ada", "note") + "box B at 2,4")) == [
    "Nobody has walked through yet.",
    "The line or an aisle is blocked by box B.",
    "No finished walk uses booth 1: nobody can reach its front.",
  ]
}

test "each reason that no walk could use a booth has its own words" {
  for (before, after, words) in [
    ("desk booth box", "desk 2 box", "no stop is for it"),
    ("7,3 facing north", "4,2 facing east", "it shares its square with booth 2"),
    ("at 5,3", "at 5,2", "nobody can reach its front"),
    ("2,4 facing south", "2,4 facing west", "a desk can't be reached from there"),
    ("staff Jo at 8,4", "staff Jo at 10,6", "no exit can be reached from there"),
  ] {
    expect worded_problems(open(annex.replace(before, after)))
      .has("No finished walk uses booth 1: {words}.")
  }
}

test "the screen and the sheet say why no walk could use a booth, before m and after it" {
  keys = each("", "p", "m", "mp")
  expect screen_after("f\t\t^{keys}", walked_annex)
    .contains("No finished walk uses booth 1: nobody can reach its front.")
  expect screen_after(keys, annex.replace("desk booth box", "desk 1 box"))
    .contains("No finished walk uses booth 2: no stop is for it.")

  barred = screen_after(keys, barred_annex)
  shared = screen_after(keys, face_to_face)
  for (booth, other) in [(1, 2), (2, 1)] {
    expect barred.contains("uses booth {booth}: no exit can be reached from there.")
    expect shared.contains("uses booth {booth}: it shares its square with booth {other}.")
  }
}

test "a route names a square once for each visit, with a * for each stop there" {
  for (moves, listed_route) in [
    ("", "2,5"),
    ("*", "2,5*"),
    ("^^^", "2,5 2,2"),
    ("*^^**^*", "2,5* 2,3** 2,2*"),
    ("^^vv", "2,5 2,3 2,5"),
    ("^>^<v*v", "2,5 2,4 3,4 3,3 2,3 2,4* 2,5"),
  ] {
    plan = plan_file.parse("{tidy}walk Bea from 2,5 {moves}")
    expect route(plan.walks[1].value) == listed_route
  }
}

test problem_count {
  0 => "No problems remain"
  1 => "1 problem remains"
  2 => "2 problems remain"
}

import ./driver { open, saved, type_keys, worded_problems }
import ./halls { annex, barred_annex, face_to_face, porch, school, screen_at, walked_annex }
import ./mending_model as model
import ./plan_file
import ./random_halls { cramped, drafty }
import ./sheet

fn after_m(text: Str) -> Plan {
  plan = plan_file.parse(text)
  Plan { ..plan, walks: mend(Survey.new(plan)).walks }
}

// Returns each walk as it's saved, without its first word.
fn walks_after_m(text: Str) -> List<Text> {
  plan_file.format(after_m(text))
    .lines()
    .filter_map(line => line.strip_prefix("walk "))
    .map(walk => copy walk)
}

test "Ada follows a booth that's nudged and keeps her ways in and out, and Bea is added" {
  expect walks_after_m(school.replace("15,3", "16,3")) == [
    "Ada from 7,12 ^<<<^^^^*<<^^^^^>>>>>>>>>>>>>>*>>>vvvvvv*^<<<vv<<<<<<<<<<<<<<<",
    "Bea from 7,12 ^<<<^^^^*<<^^^>>>>>>>*>>>>>>>>>>vvvv*^^^^<<<<^^<<<<<<<<<<<<<vvvvvvv<",
  ]
}

test "each booth of an empty hall gets a voter, and neither passes the other's" {
  expect after_m(annex) == plan_file.parse(walked_annex)
  expect Survey.new(after_m(annex)).problems() == []
}

test "a new voter keeps to an aisle" {
  expect walks_after_m(annex.replace("#w........#", "#w:::::::.#"))[0]
    == "Ada from 2,7 ^^*>^^^>>*>vvvv>>>^^*vv>v"
}

test "nobody is added for a booth that no walk could use" {
  expect walks_after_m(face_to_face) == []
  expect walks_after_m(annex.replace("desk booth box", "desk 1 box"))
    == ["Ada from 2,7 ^^*>^^^>>*>vvv>>>>*vv"]
}

test "a booth gets no voter of its own if one who was just added uses it" {
  expect walks_after_m(annex.replace("desk booth box", "desk booth 2 box"))
    == ["Ada from 2,7 ^^*>^^^>>*>>*>>>v*<vv>vv"]
}

test "both voters follow a box that's nudged" {
  expect walks_after_m(walked_annex.replace("10,4", "10,5"))
    == ["Ada from 2,7 ^^*>^^^>>*>vvv>>>*v>v", "Bea from 2,7 ^^*>>>>^^^>*>>>vv*<vv>v"]
}

test "Bea follows her booth though a used one is nearer, and Ada is left to overlook it" {
  moved = walked_annex.replace("7,3", "4,3")
  expect walks_after_m(moved)
    == ["Ada from 2,7 ^^*>^^^>>*>vvv>>>>*vv", "Bea from 2,7 ^^*>^^^>*<vv>>>^>>>>*<vv>vv"]
  :booth(onlookers) = Survey.new(after_m(moved)).audiences[3] else panic("it's booth 2")
  expect onlookers.any(person => person.role == :voter("Ada"))
}

test "an unfinished walk goes on from its end" {
  expect walks_after_m(annex + "walk Zoe from 2,7 ^^*>v>>>")
    == ["Zoe from 2,7 ^^*>v>>>^^^^<*>vvv>>>>*vv", "Ada from 2,7 ^^*>>>>^^^>*>>>v*<vv>vv"]
}

test "voters whose entrance is blocked come in by another" {
  expect walks_after_m(walked_annex.replace("#E###", "#E##E") + screen_at("2,6"))
    == ["Ada from 5,7 ^^<<<*>^^^>>*>vvv>>>>*vv", "Bea from 5,7 ^^<<<*>>>>^^^>*>>>v*<vv>vv"]
}

test "a voter whose booth is out of reach goes to another" {
  expect walks_after_m(walked_annex.replace("5,3", "5,2"))
    == ["Ada from 2,7 ^^*>>>>^^^>*>>vvv>*vv", "Bea from 2,7 ^^*>>>>^^^>*>>>v*<vv>vv"]
}

test "if no walk could pass, each is left alone" {
  plan = plan_file.parse(barred_annex)
  expect mend(Survey.new(plan)) == Mending { walks: plan.walks, failing: 2 }
}

test "a stop too many is dropped, with the way to it" {
  expect walks_after_m(annex + "walk Ada from 2,7 ^^*>^^^>>*>vvv>>>>*<v*>v")[0]
    == "Ada from 2,7 ^^*>^^^>>*>vvv>>>>*vv"
}

test "an unused booth comes first for a stop that she never made, though she's at another" {
  adas = "walk Ada from 2,7 ^^*>^^^>>*>vvv>>>>*vv\n"
  plan = after_m(annex + adas + "walk Zoe from 2,7 ^^*>^^^>>")
  expect plan.walks[1].steps.filter(step => step.is_stop).map(step => "{step.at}")[1] == "7,2"
  expect plan.walks.size == 2
}

test "a square that two booths share is her last resort" {
  shared = face_to_face + "walk Ada from 2,7 ^^*\n"
  expect walks_after_m(shared)[0].starts_with("Ada from 2,7 ^^*>>>>^^*")

  // Booth 3 is farther, and in use.
  third = "booth 3 at 9,2 facing east\nwalk Bea from 2,7 ^^*>>>>>>>^^>^*v*<vv>vv\n"
  plan = after_m(shared + third)
  expect plan.walks[0].steps.filter(step => step.is_stop).map(step => "{step.at}")[1] == "10,2"
}

test "a stop that she can still make stays, even on a square that two booths share" {
  expect walks_after_m(walked_annex + "booth 3 at 4,2 facing east")[0]
    == "Ada from 2,7 ^^*>>>>^^^<*>vvv>>>>*vv"
}

test "a stretch that's kept stays as it is, even through a doorway" {
  expect walks_after_m(porch + "walk Ada from 2,4 ^*v^>>>*")[0] == "Ada from 2,4 ^*v^>>>*>>>>>*v"
}

test "m keeps voters indoors between their stops, though each then passes the other's booth" {
  var app = open(porch)
  _ = type_keys(edit app, "m")
  expect saved(app).ends_with("walk Ada from 2,4 ^*>>>*>>>>>*v\nwalk Bea from 2,4 ^*>>>>>*>>>*v\n")
  expect worded_problems(app) == [
    "Booth 1 is overlooked by Bea's walk at 5,3.",
    "Booth 2 is overlooked by Ada's walk at 7,3.",
  ]
}

test "a walk through a doorway between stops is a problem, but it's finished, so m leaves it" {
  adas = "walk Ada from 2,4 ^*>>>*<<<vv>>>>>>>>^^*v\n"
  var app = open(porch + adas)
  expect worded_problems(app)
    == ["Ada goes through the doorway at 2,4 between her stops.", "No finished walk uses booth 2."]
  _ = type_keys(edit app, "m")
  expect saved(app).ends_with(adas + "walk Bea from 2,4 ^*>>>>>*>>>*v\n")
}

test "a voter with no other way goes through a doorway, and the sheet marks the first" {
  var app = open(porch + "screen Wall at 6,2 facing east length 2")
  _ = type_keys(edit app, "m")
  expect saved(app).ends_with("""
    walk Ada from 2,4 ^*>>>*<<<vv>>>>>>>>^^*v
    walk Bea from 2,4 ^*vv>>>>>>>>^^<<<*>>>*v

    """)
  expect worded_problems(app) == [
    "Ada goes through the doorway at 2,4 between her stops.",
    "Bea goes through the doorway at 2,4 between her stops.",
  ]
  expect sheet.text(app.survey.value).contains("\n4 ██!N██████████████EX██ ! 1, 2\n")
}

test "the nearer box is chosen before the route, though only the farther is reached indoors" {
  plan = porch.replace("booth 2 at 7,2 facing south", "").replace("Main at 10,2", "Main at 7,2")
  var app = open(plan + "box Far at 3,2\nscreen Wall at 6,2 facing east length 2")
  _ = type_keys(edit app, "m")
  expect saved(app).ends_with("\n\nwalk Ada from 2,4 ^*>>>*<<<vv>>>>>>>>^^<<<*>>>v\n")
  expect worded_problems(app) == [
    "No staff can see box Far.",
    "Ada goes through the doorway at 2,4 between her stops.",
    "No finished walk uses box Far.",
  ]
}

test "a long desk is as near as its nearest square" {
  expect walks_after_m("""
    title Desks
    map
    ........
    ....E..X
    end
    desk Short at 7,1 facing south length 1
    desk Long at 1,1 facing south length 4
    stops desk
    walk Ada from 5,2
    """)[0]
    .starts_with("Ada from 5,2 <*")
}

test "she makes her last stop from a side of the box that isn't on the line" {
  expect walks_after_m("""
    title Sides
    map
    ...X
    Ew..
    ....
    end
    desk Check at 1,3 facing north length 1
    box Main at 3,2
    stops desk box
    walk Ada from 1,2 *
    """)
    == ["Ada from 1,2 *^>>*>"]
}

test "her only stop is the head of the line, so she makes it from the tape" {
  expect walks_after_m("""
    title One stop
    map
    ...X
    E...
    .w..
    end
    box Main at 3,3
    stops box
    walk Ada from 1,2
    """)[0]
    .starts_with("Ada from 1,2 >v*")
}

test "a new way in keeps off her last stop, though her way out isn't found yet" {
  expect walks_after_m("""
    title Loop
    map
    .....
    E....
    ....X
    end
    box Main at 3,3
    desk Check at 5,2 facing west length 1
    stops desk box
    walk Ada from 1,2 >*>*^^
    """)[0]
    .starts_with("Ada from 1,2 ^>>>v*<*")
}

test "in any cramped hall, m does just what a plain model does" (seed: u64) {
  plan = if each(false, true) { drafty(seed) } else { cramped(seed) }
  done = mend(Survey.new(plan))
  expected = model.mended(plan)
  expect plan_file.format(Plan { ..plan, walks: done.walks }) == plan_file.format(expected)

  failed = plan.walks.count(walk => not model.passes(plan, walk.value))
  expect done.failing == expected.walks.count(walk => not model.passes(plan, walk.value))
  expect done.mended == failed - done.failing and done.added == done.walks.size - plan.walks.size
}

test "m leaves undone only what can't be done, says why, and then has nothing to do" (seed: u64) {
  before = cramped(seed)
  plan = Plan { ..before, walks: mend(Survey.new(before)).walks }
  surveyed = Survey.new(plan)
  for index, walk in before.walks {
    expect plan.walks[index].name == walk.name
    if model.passes(before, walk.value) { expect plan.walks[index] == walk }
  }

  could_pass = not model.good_entrances(plan).is_empty()
  expect plan.walks.all(walk => model.passes(plan, walk.value) == could_pass)
  for index, piece in plan.room.pieces {
    if piece.kind is not :booth { continue }
    expect model.is_used(plan, piece) == (model.entrance_for(plan, piece) is not none)
    expect model.is_used(plan, piece) == (surveyed.causes[index] is none)
  }

  expect mend(surveyed).walks == plan.walks
}

import ../driver { open, screen_after, type_keys }
import ../halls { annex, barred_annex, school, tidy, two_voters, walked_annex }
import ../plan_file

const adas_moves = "^^*^>>>>*>>vv*v"

fn App.walk_along(edit self, moves: Str) {
  for symbol in moves.chars {
    match Direction.all.first_where(direction => direction.arrow == symbol) {
      some(direction) => @go(direction)
      none => @make_stop()
    }
  }
}

fn App.place(self) -> Text { "{@walk_so_far()?.end() else panic("there's no voter")}" }

test "a new voter is walked through every stop" {
  var app = open()
  app.new_walk()
  app.walk_along(adas_moves)
  expect app.survey.outcomes == [:finished, :finished]
  expect app.notice == "Bea has voted. Press n for another voter."
}

test "the arrows and the space bar walk a new voter through" {
  screen = screen_after("n^^ ^>>>> >>vv v")
  expect screen.contains("✓ a box  ✓ out") and screen.contains("Bea has voted.")
}

test "a stop out of order is refused, and so is a step into furniture" {
  var app = open()
  app.new_walk()
  app.walk_along("^^^>>>>*")
  expect app.notice == "Bea can't use desk Register from 6,2."
  app.go(:south)
  expect app.notice == "Bea is blocked by booth 1 at 6,3."
  expect app.place() == "6,2" and app.survey.plan.walks[1].steps.size == 8
}

test "replaying or retracing a walk doesn't change it" {
  var app = open()
  app.walk_along("^^*")
  app.replay_by(2)
  expect app.place() == "3,2"
  app.replay_by(99)
  expect app.place() == "8,5"
  app.replay_by(-99)
  expect app.place() == "2,5" and app.survey.plan == open().survey.plan
}

test "the keys replay her walk both ways, and pick or delete one voter of several" {
  expect screen_after("...,").contains("Ada at 2,3, step 2/15")
  expect screen_after("\t", two_voters).contains("Bea at 5,3, step 9/9")
  expect screen_after("\t\t", two_voters).contains("Ada at 2,5, step 0/15")

  var app = open(two_voters)
  expect type_keys(edit app, "\tx").contains("Bea's walk was deleted.")
  expect app.survey.plan.walks == plan_file.parse(tidy).walks
}

test "a new way replaces the rest of the walk, until it's undone" {
  var app = open()
  app.walk_along("^>")
  expect app.survey.outcomes == [:unfinished] and app.place() == "3,4"
  app.undo()
  expect app.survey.plan == open().survey.plan and app.place() == "2,4"
  app.undo()
  expect app.notice == "There's nothing to undo."
}

test "a broken walk is picked up just before the break" {
  var app = open(tidy + "box B at 5,2")
  app.replay_by(5)
  expect app.place() == "4,2"
}

test "a voter who is cut off by furniture waits in front of it, and goes on when it's moved" {
  expect screen_after("{".".repeat(9)}f^w").contains("Ada at 5,2, step 7/15")
  expect screen_after("{".".repeat(9)}f^vw").contains("Ada at 6,2, step 9/15")
}

test "a voter who hasn't come in yet can try each entrance" {
  var app = open(tidy.replace("#E#####X#", "#E#####D#"))
  for expected in ["2,5", "8,5", "2,5"] {
    app.new_walk()
    expect app.place() == expected and app.survey.plan.walks.size == 2
  }
}

test "a new voter is offered another entrance, and taking it adds nobody" {
  var app = open(walked_annex.replace("#E###", "#E##E"))
  expect type_keys(edit app, "n").contains("Cleo at 2,7")
  expect app.notice == "Press n again to try another entrance."
  expect type_keys(edit app, "n").contains("Cleo at 5,7") and app.survey.plan.walks.size == 3
}

test "a deleted walk can be got back" {
  var app = open()
  app.delete_walk()
  app.go(:north)
  expect app.notice == "Press n to bring in a voter."
  app.undo()
  expect app.survey.outcomes == [:finished]
}

test "x while walking deletes the voter, and no piece" {
  var app = open(walked_annex)
  _ = type_keys(edit app, "x")
  expect app.survey.plan.walks.map(walk => copy walk.name) == ["Bea"]
  expect app.survey.plan.room == plan_file.parse(walked_annex).room
}

test "voters never run out of names" {
  var app = open()
  for _ in 0..9 {
    app.new_walk()
    app.go(:north)
  }

  expect app.survey.plan.walks[7..].map(walk => copy walk.name) == ["Hana", "Voter9", "Voter10"]
}

test "m mends and adds in every mode, and each mode's hints have it" {
  screen = screen_after("{each("w", "f", "l")}m", annex)
  expect screen.contains("Walks: 0 mended, 2 added, 0 left failing. Press u to take that back.")
  expect screen.contains("No problems remain")
  expect screen.lines()[23]
    == "w walk  f furniture  l line  m mend  u undo  p setup sheet  ? help  q quit"
}

test "a nudge only rechecks, m mends, and one u takes back all that m did" {
  var app = open(school)
  screen = type_keys(edit app, "f\t\t\t\t\t>")
  expect screen.contains("Moving booth 1 at 16,3") and screen.contains("7 problems remain")
  nudged = copy app.survey.plan
  expect nudged.walks == plan_file.parse(school).walks

  expect type_keys(edit app, "m").contains("Walks: 1 mended, 1 added, 0 left failing.")
  expect app.survey.problems() == [:overlooked(3), :unwatched(4), :crossing]
  expect app.survey.crossings.map(square => "{square}") == ["4,9"]

  app.undo()
  expect app.survey.plan == nudged
}

test "an m that alters nothing isn't a change" {
  var app = open(annex)
  expect type_keys(edit app, "mm").contains("Walks: 0 mended, 0 added, 0 left failing.\n")
  app.undo()
  expect app.survey.plan.walks == []

  app = open(barred_annex)
  expect type_keys(edit app, "m").contains("Walks: 0 mended, 0 added, 2 left failing.")
  expect not app.has_made_change and type_keys(edit app, "u").contains("nothing to undo")
}

test "a voter whose walk is mended or new is shown at its start, and any other stays put" {
  expect screen_after("m", annex + "walk Zoe from 2,7 ^^*>").contains("Zoe at 2,7, step 0/21")
  expect screen_after("...xm").contains("Ada at 2,5, step 0/")
  expect screen_after("...m", walked_annex + "walk Zoe from 2,7").contains("Ada at 2,5, step 3/21")
}

import ../driver {
  cursor_to, open, panel_after, saved, screen_after, select, type_keys, worded_problems,
}
import ../halls { annex, school, tidy, walked_annex }
import ../plan_file
import ../random_halls { cramped }
import ../sheet

test "the furniture that's selected first is the nearest" {
  expect screen_after("f").contains("Moving desk Register at 3,3, facing west")
  expect screen_after("f\t").contains("Moving staff Jo at 4,4")
  expect screen_after("f\x1b[Z").contains("Moving box Main at 7,4")
}

test "a nudge rechecks every saved walk, and so does the nudge back" {
  plan = tidy + "walk Bea from 2,5 ^^*^>>>>*>v*>vv"
  screen = screen_after("f\t\t^", plan)
  expect screen.contains("Ada is blocked by booth 1 at 6,2.")
  expect screen.contains("Bea is blocked by booth 1 at 6,2.")
  expect screen_after("f\t\t^v", tidy).contains("No problems remain")
}

test "furniture is turned, and isn't pushed into a wall" {
  expect screen_after("fr").contains("Moving desk Register at 3,3, facing north")
  expect screen_after("f^^").contains("There's no room: a wall is in the way.")
}

test "a piece turns clockwise, all the way around" {
  for turns, facing in ["west", "north", "east", "south", "west"] {
    expect screen_after("f{"r".repeat(turns)}").contains("desk Register at 3,3, facing {facing}")
  }
}

test "a box isn't turned, and that isn't a change" {
  var app = open(walked_annex)
  expect type_keys(edit app, "{select(10, 4)}r").contains("There's no front or back to box Main.")
  expect not app.has_made_change and type_keys(edit app, "u").contains("There's nothing to undo.")
}

test "one kind of tape replaces the other, and the cursor stays on the map" {
  expect screen_after("xl^a").contains("4 ██::")
  expect screen_after("xl^a ").contains("4 ██w ")
  expect screen_after("lvv<<<").contains("Marking the floor at 1,5")
}

test "the line can be laid across the way out, and lifted again" {
  screen = screen_after("l^>>>>>> ")
  expect screen.contains("[]><██") and screen.contains("The line crosses the way out at (8,4).")
  expect screen_after("l^>>>>>>  ").contains("No problems remain")
  expect screen_after("l^^^>>>>a").contains("- an aisle at 6,2")
  expect screen_after("l ").contains("a doorway is in the way.")
}

test "a row of three screens makes a booth private, and one u takes down only the last" {
  var app = open(school)
  var screen = type_keys(edit app, "{cursor_to(8, 5)}s>s")
  expect screen.contains("Put up screen Screen2 at 9,5.")
  expect screen.contains("Marking the floor at 9,5")
  expect worded_problems(app).has("Booth 2 is overlooked by Ada's walk at 11,9.")
  with_two = copy app.survey.plan

  screen = type_keys(edit app, ">s")
  expect screen.contains("Booth 2 is private") and screen.contains("3 problems remain")
  expect saved(app).contains("screen Screen3 at 10,5 facing south length 1\n\nstops")

  _ = type_keys(edit app, "u")
  expect app.survey.plan == with_two
}

test "a new screen blocks a walk without altering it, until m mends it" {
  var app = open(walked_annex)
  _ = type_keys(edit app, "{cursor_to(4, 2)}s")
  expect worded_problems(app).has("Ada is blocked by screen Screen1 at 4,2.")
  expect app.survey.plan
    == plan_file.parse(walked_annex + "screen Screen1 at 4,2 facing south length 1")

  expect type_keys(edit app, "m").contains("No problems remain")
  expect saved(app).contains("walk Ada from 2,7 ^^*>>>>^^^<*>vvv>>>>*vv\n")
}

test "a new screen takes the first name that no piece of any kind has" {
  plan = walked_annex + "staff Screen1 at 9,2\nbox Screen3 at 10,2"
  expect screen_after("{cursor_to(4, 6)}s", plan).contains("Put up screen Screen2 at 4,6.")
  expect screen_after("{cursor_to(4, 6)}s>s", plan).contains("Put up screen Screen4 at 5,6.")
}

test "a screen's name is used again once it's taken away, and the new one comes last" {
  var app = open(school)
  expect type_keys(edit app, "{cursor_to(8, 5)}s>s>s<fx").contains("Took away screen Screen2.")
  _ = type_keys(edit app, "{cursor_to(6, 3)}s")
  expect sheet.text(app.survey.value).contains("""
    [ ] screen Screen1 at 8,5
    [ ] screen Screen3 at 10,5
    [ ] screen Screen2 at 6,3

    """)
}

test "a new screen can be nudged and turned like any other" {
  var app = open(walked_annex)
  _ = type_keys(edit app, "{cursor_to(4, 6)}sf>r")
  expect saved(app).contains("screen Screen1 at 5,6 facing west length 1")
}

test "a screen isn't put up in a wall, in a doorway or on furniture, and that isn't a change" {
  (column, row, obstacle) = each((1, 1, "a wall"), (2, 7, "a doorway"), (8, 4, "staff Jo"))
  var app = open(walked_annex)
  expect type_keys(edit app, "{cursor_to(column, row)}s")
    .contains("There's no room: {obstacle} is in the way.")
  expect not app.has_made_change and type_keys(edit app, "u").contains("nothing to undo")
}

test "a screen on the line leaves the tape under it, and is a problem" {
  var app = open(annex)
  _ = type_keys(edit app, "{cursor_to(2, 6)}s")
  expect app.survey.plan.room.hall == plan_file.parse(annex).room.hall
  expect worded_problems(app).has("The line or an aisle is blocked by screen Screen1.")
}

test "x selects the next piece or the first, and u puts each back in its place and selects it" {
  var app = open(school)
  var screen = type_keys(edit app, "{select(17, 8)}x")
  expect screen.contains("Took away screen Tall. Press u to bring it back.")
  expect screen.contains("Moving screen Spare") and screen.contains("3 problems remain")
  expect panel_after(edit app, "").starts_with("Priya and Tom can see box Main")
  expect type_keys(edit app, "x").contains("Moving desk Register")
  expect type_keys(edit app, "u").contains("Moving screen Spare")

  screen = type_keys(edit app, "{each("", "\t", "w", "l")}u")
  expect screen.contains("Moving screen Tall") and screen.contains("4 problems remain")
  expect app.survey.plan == plan_file.parse(school)
}

test "a walk that used a booth which is taken away stays as it was keyed, until m mends it" {
  var app = open(walked_annex)
  _ = type_keys(edit app, "{select(7, 3)}x")
  expect worded_problems(app) == ["Bea can't use a booth from 7,2."]
  expect app.survey.plan == plan_file.parse(walked_annex.replace("booth 2 at 7,3 facing north", ""))

  expect type_keys(edit app, "m").contains("No problems remain")
  expect saved(app).contains("walk Bea from 2,7 ^^*>^^^>>*>>>>>v*<vv>vv\n")
}

test "the box is unwatched once the only helper has gone home" {
  var app = open(walked_annex)
  _ = type_keys(edit app, "{select(8, 4)}x")
  expect worded_problems(app) == ["No staff can see box Main."]
}

test "a desk, a booth or a box can go if no stop is for it, or if another would do" {
  (piece, label) = each(
    ("desk Extra at 5,6 facing north length 2", "desk Extra"),
    ("booth Extra at 5,6 facing north", "booth Extra"),
    ("box Extra at 5,6", "box Extra"),
  )
  plan = walked_annex.replace("desk booth box", each("desk booth box", "Check 1 Main", "Check"))
  var app = open(plan + piece)
  expect type_keys(edit app, "{select(5, 6)}x").contains("Took away {label}.")
  expect app.survey.plan == plan_file.parse(plan)
}

test "the only piece for a stop stays selected where it is, and that isn't a change" {
  (column, row, label) = each((2, 4, "desk Check"), (5, 3, "booth 1"), (10, 4, "box Main"))
  var app = open(walked_annex.replace("desk booth box", "desk 1 box"))
  screen = type_keys(edit app, "{select(column, row)}x")
  expect screen.contains("A stop needs {label}, and no other will do, so it stays.")
  expect screen.contains("Moving {label}")
  expect not app.has_made_change and type_keys(edit app, "u").contains("nothing to undo")
}

test "taking away all that can go leaves a plan that can be opened" {
  var app = open(school)
  _ = type_keys(edit app, "f{"x\t".repeat(30)}m")
  expect app.survey.plan.room.pieces.map(piece => piece.kind) == [:desk, :booth, :box]
  expect plan_file.parse(saved(app)) == app.survey.plan
}

fn can_be_opened(text: Str) -> Bool {
  _ = plan_file.parse(text) catch _ { return false }
  true
}

test "in any hall, s or x alters just its own piece, and one u gives back the plan" (seed: u64) {
  plan = cramped(seed)
  pieces = plan.room.pieces
  for square in plan.room.hall.squares() {
    var app = App.new(plan)
    _ = type_keys(edit app, cursor_to(square.column, square.row))
    var expected = copy pieces
    if plan.room.piece_at(square) is some(index) {
      app.set_mode(:furniture)
      app.select_piece_by(index - app.focus.piece)
      _ = type_keys(edit app, "x")

      // It goes exactly when the plan could be opened without it.
      lines = plan_file.format(plan).lines().filter(line => not line.contains("P{index} at"))
      if can_be_opened(lines.join("\n")) { expected.remove(index) }
    } else {
      _ = type_keys(edit app, "s")
      if plan.room.hall.ground(square) is :floor | :waiting | :aisle {
        expected.push(Piece { kind: :screen, name: "Screen1", at: square })
      }
    }

    expect app.survey.plan.room.pieces == expected
    expect app.survey.plan.room.hall == plan.room.hall and app.survey.plan.walks == plan.walks
    expect plan_file.parse(saved(app)) == app.survey.plan
    app.undo()
    expect app.survey.plan == plan
  }
}

import ./driver {
  cursor_to, disk_full, open, panel_after, saved, screen_after, select, type_keys, worded_problems,
}
import ./furniture { Piece }
import ./halls {
  annex, barred_annex, face_to_face, porch, school, tidy, two_desk_annex, two_voters, walked_annex,
}
import ./plan_file
import ./random_halls { cramped }

test "the screen shows the hall, the voter, her stops and who can see" {
  screen = screen_after("....")
  expect screen.lines()[1..8].join("\n") == """
    Ada at 2,2, step 4/15  ✓ desk Register  next: a booth  a box  out
      1   3   5   7   9
    1 ██████████████████  Jo can see box Main
    2 ██@ • • • • • • ██
    3 ██w D<· · 1^· • ██  Her booth, 1, is private
    4 ██w · S · · []• ██
    5 ██IN██████████EX██
    """
  expect screen.contains("No problems remain")
}

test "a notice lasts until the next key" {
  expect screen_after("<").contains("Ada is blocked by a wall at 1,5.")
  expect not screen_after("<.").contains("blocked")
}

test "Shift-Tab ends a notice too" { expect not screen_after("f^^\x1b[Z").contains("no room") }

test "no key, in any mode, leaves an old notice on the screen" {
  var app = open(tidy)
  app.set_mode(each(Mode.all))
  app.notice = "An old notice"
  key = each(all_keys.char_list().map(char => "{char}") + ["\r", "\x1b[Z", "\x1b[1;2A"])
  _ = type_keys(edit app, key)
  expect app.notice != "An old notice"
}

test "the furniture that's selected first is the nearest" {
  expect screen_after("f").contains("Moving desk Register at 3,3, facing west")
  expect screen_after("f\t").contains("Moving staff Jo at 4,4")
  expect screen_after("f\x1b[Z").contains("Moving box Main at 7,4")
}

test "a nudge rechecks every saved walk, and so does the nudge back" {
  plan = tidy + "walk Bea from 2,5 ^^*^>>>>*>v*>vv"
  screen = screen_after("f\t\t^", plan)
  expect screen.contains("Ada is blocked by booth 1 at 6,2.")
  expect screen.contains("Bea is blocked by booth 1 at 6,2.")
  expect screen_after("f\t\t^v", tidy).contains("No problems remain")
}

test "furniture is turned, and isn't pushed into a wall" {
  expect screen_after("fr").contains("Moving desk Register at 3,3, facing north")
  expect screen_after("f^^").contains("There's no room: a wall is in the way.")
}

test "a piece turns clockwise, all the way around" {
  for turns, facing in ["west", "north", "east", "south", "west"] {
    expect screen_after("f{"r".repeat(turns)}").contains("desk Register at 3,3, facing {facing}")
  }
}

test "one kind of tape replaces the other, and the cursor stays on the map" {
  expect screen_after("xl^a").contains("4 ██::")
  expect screen_after("xl^a ").contains("4 ██w ")
  expect screen_after("lvv<<<").contains("Marking the floor at 1,5")
}

test "the line can be laid across the way out, and lifted again" {
  screen = screen_after("l^>>>>>> ")
  expect screen.contains("[]><██") and screen.contains("The line crosses the way out at (8,4).")
  expect screen_after("l^>>>>>>  ").contains("No problems remain")
  expect screen_after("l^^^>>>>a").contains("- an aisle at 6,2")
  expect screen_after("l ").contains("a doorway is in the way.")
}

test "the help explains m, and still fits the screen" {
  screen = screen_after("?")
  expect screen.contains("press m to") and screen.contains("the setup sheet is printed.")
}

test "m can leave a problem that a walk by hand cures, and the help says so" {
  var app = open(walked_annex)
  _ = type_keys(edit app, "{select(7, 3)}>>m")
  expect saved(app).ends_with("walk Bea from 2,7 ^^*>>>>^^^>>>*>v*^<<<vvv>>>vv\n")
  expect app.survey.problems() == [:overlooked(3)]
  expect type_keys(edit app, "w\t^^ >>>>>^^^>> <<vvv>>> vv").contains("No problems remain")

  screen = screen_after("?")
  expect screen.contains("one stretch at a time")
  expect screen.contains("walking her by hand may still cure a problem")
}

test "a row of three screens makes a booth private, and one u takes down only the last" {
  var app = open(school)
  var screen = type_keys(edit app, "{cursor_to(8, 5)}s>s")
  expect screen.contains("Put up screen Screen2 at 9,5.")
  expect screen.contains("Marking the floor at 9,5")
  expect worded_problems(app).has("Booth 2 is overlooked by Ada's walk at 11,9.")
  with_two = copy app.survey.plan

  screen = type_keys(edit app, ">s")
  expect screen.contains("Booth 2 is private") and screen.contains("3 problems remain")
  expect saved(app).contains("screen Screen3 at 10,5 facing south length 1\n\nstops")

  _ = type_keys(edit app, "u")
  expect app.survey.plan == with_two
}

test "a new screen blocks a walk without altering it, until m mends it" {
  var app = open(walked_annex)
  _ = type_keys(edit app, "{cursor_to(4, 2)}s")
  expect worded_problems(app).has("Ada is blocked by screen Screen1 at 4,2.")
  expect app.survey.plan
    == plan_file.parse(walked_annex + "screen Screen1 at 4,2 facing south length 1")

  expect type_keys(edit app, "m").contains("No problems remain")
  expect saved(app).contains("walk Ada from 2,7 ^^*>>>>^^^<*>vvv>>>>*vv\n")
}

test "a new screen takes the first name that no piece of any kind has" {
  plan = walked_annex + "staff Screen1 at 9,2\nbox Screen3 at 10,2"
  expect screen_after("{cursor_to(4, 6)}s", plan).contains("Put up screen Screen2 at 4,6.")
  expect screen_after("{cursor_to(4, 6)}s>s", plan).contains("Put up screen Screen4 at 5,6.")
}

test "a new screen can be nudged and turned like any other" {
  var app = open(walked_annex)
  _ = type_keys(edit app, "{cursor_to(4, 6)}sf>r")
  expect saved(app).contains("screen Screen1 at 5,6 facing west length 1")
}

test "a screen isn't put up in a wall, in a doorway or on furniture, and that isn't a change" {
  (column, row, obstacle) = each((1, 1, "a wall"), (2, 7, "a doorway"), (8, 4, "staff Jo"))
  var app = open(walked_annex)
  expect type_keys(edit app, "{cursor_to(column, row)}s")
    .contains("There's no room: {obstacle} is in the way.")
  expect not app.has_made_change and type_keys(edit app, "u").contains("nothing to undo")
}

test "a screen on the line leaves the tape under it, and is a problem" {
  var app = open(annex)
  _ = type_keys(edit app, "{cursor_to(2, 6)}s")
  expect app.survey.plan.room.hall == plan_file.parse(annex).room.hall
  expect worded_problems(app).has("The line or an aisle is blocked by screen Screen1.")
}

test "the line's hints and the help have s" {
  expect screen_after("l").lines()[22]
    == "arrows move  space lay or lift the line  a lay or lift an aisle  s add a screen"
  expect screen_after("?").contains("press s to put up a screen")
}

test "a screen's name is used again once it's taken away, and the new one comes last" {
  var app = open(school)
  expect type_keys(edit app, "{cursor_to(8, 5)}s>s>s<fx").contains("Took away screen Screen2.")
  _ = type_keys(edit app, "{cursor_to(6, 3)}s")
  expect sheet.text(app.survey.value).contains("""
    [ ] screen Screen1 at 8,5
    [ ] screen Screen3 at 10,5
    [ ] screen Screen2 at 6,3

    """)
}

test "x selects the next piece or the first, and u puts each back in its place and selects it" {
  var app = open(school)
  var screen = type_keys(edit app, "{select(17, 8)}x")
  expect screen.contains("Took away screen Tall. Press u to bring it back.")
  expect screen.contains("Moving screen Spare") and screen.contains("3 problems remain")
  expect panel_after(edit app, "").starts_with("Priya and Tom can see box Main")
  expect type_keys(edit app, "x").contains("Moving desk Register")
  expect type_keys(edit app, "u").contains("Moving screen Spare")

  screen = type_keys(edit app, "{each("", "\t", "w", "l")}u")
  expect screen.contains("Moving screen Tall") and screen.contains("4 problems remain")
  expect app.survey.plan == plan_file.parse(school)
}

test "a walk that used a booth which is taken away stays as it was keyed, until m mends it" {
  var app = open(walked_annex)
  _ = type_keys(edit app, "{select(7, 3)}x")
  expect worded_problems(app) == ["Bea can't use a booth from 7,2."]
  expect app.survey.plan == plan_file.parse(walked_annex.replace("booth 2 at 7,3 facing north", ""))

  expect type_keys(edit app, "m").contains("No problems remain")
  expect saved(app).contains("walk Bea from 2,7 ^^*>^^^>>*>>>>>v*<vv>vv\n")
}

test "the box is unwatched once the only helper has gone home" {
  var app = open(walked_annex)
  _ = type_keys(edit app, "{select(8, 4)}x")
  expect worded_problems(app) == ["No staff can see box Main."]
}

test "a desk, a booth or a box can go if no stop is for it, or if another would do" {
  (piece, label) = each(
    ("desk Extra at 5,6 facing north length 2", "desk Extra"),
    ("booth Extra at 5,6 facing north", "booth Extra"),
    ("box Extra at 5,6", "box Extra"),
  )
  plan = walked_annex.replace("desk booth box", each("desk booth box", "Check 1 Main", "Check"))
  var app = open(plan + piece)
  expect type_keys(edit app, "{select(5, 6)}x").contains("Took away {label}.")
  expect app.survey.plan == plan_file.parse(plan)
}

test "the only piece for a stop stays selected where it is, and that isn't a change" {
  (column, row, label) = each((2, 4, "desk Check"), (5, 3, "booth 1"), (10, 4, "box Main"))
  var app = open(walked_annex.replace("desk booth box", "desk 1 box"))
  screen = type_keys(edit app, "{select(column, row)}x")
  expect screen.contains("A stop needs {label}, and no other will do, so it stays.")
  expect screen.contains("Moving {label}")
  expect not app.has_made_change and type_keys(edit app, "u").contains("nothing to undo")
}

test "taking away all that can go leaves a plan that can be opened" {
  var app = open(school)
  _ = type_keys(edit app, "f{"x\t".repeat(30)}m")
  expect app.survey.plan.room.pieces.map(piece => piece.kind) == [:desk, :booth, :box]
  expect plan_file.parse(saved(app)) == app.survey.plan
}

test "in any hall, s or x alters just its own piece, and one u gives back the plan" (seed: u64) {
  plan = cramped(seed)
  pieces = plan.room.pieces
  for square in plan.room.hall.squares() {
    var app = App.new(plan)
    _ = type_keys(edit app, cursor_to(square.column, square.row))
    var expected = copy pieces
    if plan.room.piece_at(square) is some(index) {
      app.set_mode(:furniture)
      app.select_piece_by(index - app.focus.piece)
      _ = type_keys(edit app, "x")

      // It goes exactly when the plan could be opened without it.
      lines = plan_file.format(plan).lines().filter(line => not line.contains("P{index} at"))
      if can_be_opened(lines.join("\n")) { expected.remove(index) }
    } else {
      _ = type_keys(edit app, "s")
      if plan.room.hall.ground(square) is :floor | :waiting | :aisle {
        expected.push(Piece { kind: :screen, name: "Screen1", at: square })
      }
    }

    expect app.survey.plan.room.pieces == expected
    expect app.survey.plan.room.hall == plan.room.hall and app.survey.plan.walks == plan.walks
    expect plan_file.parse(saved(app)) == app.survey.plan
    app.undo()
    expect app.survey.plan == plan
  }
}

fn can_be_opened(text: Str) -> Bool {
  _ = plan_file.parse(text) catch _ { return false }
  true
}

test "the furniture's hints and the help have x" {
  expect screen_after("f").lines()[22]
    == "arrows nudge  r turn  tab next piece  shift-tab previous piece  x take away"
  expect screen_after("?").contains("press x to take the selected piece out")
}

test "p shows the sheet, which scrolls, and Esc goes back" {
  expect screen_after("frp").contains("3 ██! D^· · !^· • ██ ! 1, 2")
  expect not screen_after("p", size: (80, 10)).contains("WALKS")
  expect screen_after("p{"v".repeat(20)}", size: (80, 10)).contains("WALKS")
  expect screen_after("p\x1b").contains("Ada at 2,5")
}

test "? explains the map, and keys don't move anything meanwhile" {
  expect screen_after("?").contains("a walked square")
  expect screen_after("?^x?").contains("Ada at 2,5, step 0/15")
}

test "a sheet's map that's too wide scrolls sideways" {
  wide = "title Wide\nmap\nD{".".repeat(99)}\nend\nbox A at 100,1\nstops A"
  expect not screen_after("p", wide).contains("!]")
  expect screen_after("p{">".repeat(30)}", wide).contains("· !] ! 1")
}

// Choosing among a few keys often gets further than typing at random.
const all_keys = "^>v<^>v<^>v<   ,.\t\tnxuwwfflrap?mls"

type KeyChoice = Size where it < all_keys.size
type Columns = Int where 0 <= it <= 100
type Rows = Int where 0 <= it <= 30

test "whatever is typed, the plan can be saved and read back, and undo restores it" (
  choices: List<KeyChoice>,
  columns: Columns,
  rows: Rows,
) {
  original = plan_file.parse(tidy + "screen A at 5,4 facing north length 2\nwalk Bea from 8,5 vv*")
  var app = App.new(original)
  for choice in choices {
    _ = type_keys(edit app, all_keys[choice..choice + 1], (columns, rows))
    reopened = open(plan_file.format(app.survey.plan))
    expect reopened.survey.plan == app.survey.plan
    expect reopened.survey.problems() == app.survey.problems()
  }

  for _ in choices { app.undo() }
  expect app.survey.plan == original
}

fn unsaved_app() -> App {
  var app = open(tidy)
  app.save_failure = disk_full
  app
}

test "the warning that the plan isn't saved stays while the sheet is read" {
  var app = unsaved_app()
  expect type_keys(edit app, "p").contains("NOT SAVED: the disk is full")
}

test "whatever is typed, on a screen of any height, the warning that it isn't saved is shown" (
  choices: List<KeyChoice>,
  rows: Rows,
) {
  var app = unsaved_app()
  for choice in choices {
    screen = type_keys(edit app, all_keys[choice..choice + 1], (80, rows))
    expect rows == 0 or screen.contains("NOT SAVED")
  }
}

test "the warning names the whole of the rescue copy, however long its name or the reason is" {
  name = "{"a".repeat(each(1..=240))}.plan.rescue2"
  var app = unsaved_app()
  app.save_failure = SaveFailure { reason: "why ".repeat(each(1, 30)), rescue: :kept(name) }
  screen = type_keys(edit app, "")
  expect screen.starts_with("NOT SAVED:") and screen.words().list().join("").contains(name)
  if "NOT SAVED: … Kept in {name}".char_count() <= 80 { expect screen.lines()[0].ends_with(name) }
}

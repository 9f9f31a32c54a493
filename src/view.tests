import ./driver { disk_full, open, saved, screen_after, select, type_keys, worded_problems }
import ./halls { school, tidy, walked_annex }
import ./plan_file

// Choosing among a few keys often gets further than typing at random.
const all_keys = "^>v<^>v<^>v<   ,.\t\tnxuwwfflrap?mls"

type KeyChoice = Size where it < all_keys.size
type Columns = Int where 0 <= it <= 100
type Rows = Int where 0 <= it <= 30

test "the screen shows the hall, the voter, her stops and who can see" {
  screen = screen_after("....")
  expect screen.lines()[1..8].join("\n") == """
    Ada at 2,2, step 4/15  ✓ desk Register  next: a booth  a box  out
      1   3   5   7   9
    1 ██████████████████  Jo can see box Main
    2 ██@ • • • • • • ██
    3 ██w D<· · 1^· • ██  Her booth, 1, is private
    4 ██w · S · · []• ██
    5 ██IN██████████EX██
    """
  expect screen.contains("No problems remain")
}

test "the example in README.md runs as it's shown" {
  var app = open(school)
  screen = type_keys(edit app, "f")
  expect screen.contains("4 problems remain") and screen.contains("2. No staff can see box Main.")
  expect screen.contains("Moving staff Tom at 14,10")
  expect type_keys(edit app, "v>>>>>").contains("Tom can see box Main")

  printed = sheet.text(app.survey.value)
  expect printed.starts_with("SETUP SHEET: Ashgrove School hall\n3 problems remain.\n")
  expect printed.contains("""
    PROBLEMS (marked ! above)
    1. Booth 2 is overlooked by the line at 7,11, a doorway at 7,12 and Ada's walk at 9,7.
    2. The line crosses the way out at (4,9).
    3. No finished walk uses booth 2.
    """)
  expect printed.contains("[ ] box Main at 19,9: watched by Tom\n[ ] staff Tom at 19,11\n")
}

test "Enter does what Space does" {
  var app = open(walked_annex)
  _ = type_keys(edit app, "n^^\r")
  expect saved(app).ends_with("walk Cleo from 2,7 ^^*\n")

  app = open(walked_annex)
  _ = type_keys(edit app, "l^>\r")
  expect saved(app).contains("#ww.......#\n#E#######X#")
  _ = type_keys(edit app, "\r")
  expect app.survey.plan == plan_file.parse(walked_annex)
}

test "a notice lasts until the next key" {
  expect screen_after("<").contains("Ada is blocked by a wall at 1,5.")
  expect not screen_after("<.").contains("blocked")
}

test "Shift-Tab ends a notice too" { expect not screen_after("f^^\x1b[Z").contains("no room") }

test "no key, in any mode, leaves an old notice on the screen" {
  var app = open(tidy)
  app.set_mode(each(Mode.all))
  app.notice = "An old notice"
  key = each(all_keys.char_list().map(char => "{char}") + ["\r", "\x1b[Z", "\x1b[1;2A"])
  _ = type_keys(edit app, key)
  expect app.notice != "An old notice"
}

test "the line's hints and the help have s" {
  expect screen_after("l").lines()[22]
    == "arrows move  space lay or lift the line  a lay or lift an aisle  s add a screen"
  expect screen_after("?").contains("press s to put up a screen")
}

test "the furniture's hints and the help have x" {
  expect screen_after("f").lines()[22]
    == "arrows nudge  r turn  tab next piece  shift-tab previous piece  x take away"
  expect screen_after("?").contains("press x to take the selected piece out")
}

test "the help explains m, and still fits the screen" {
  screen = screen_after("?")
  expect screen.contains("press m to") and screen.contains("the setup sheet is printed.")
}

test "m can leave a problem that a walk by hand cures, and the help says so" {
  var app = open(walked_annex)
  _ = type_keys(edit app, "{select(7, 3)}>>m")
  expect saved(app).ends_with("walk Bea from 2,7 ^^*>>>>^^^>>>*>v*^<<<vvv>>>vv\n")
  expect app.survey.problems() == [:overlooked(3)]
  expect type_keys(edit app, "w\t^^ >>>>>^^^>> <<vvv>>> vv").contains("No problems remain")

  screen = screen_after("?")
  expect screen.contains("one stretch at a time")
  expect screen.contains("walking her by hand may still cure a problem")
}

test "? explains the map, and keys don't move anything meanwhile" {
  expect screen_after("?").contains("a walked square")
  expect screen_after("?^x?").contains("Ada at 2,5, step 0/15")
}

test "m and u do nothing while the sheet or the help is open" {
  var app = open(walked_annex)
  _ = type_keys(edit app, "{select(7, 3)}x")
  for keys in ["pmup", "?mu?"] {
    _ = type_keys(edit app, keys)
    expect worded_problems(app) == ["Bea can't use a booth from 7,2."]
  }

  expect type_keys(edit app, "u").contains("No problems remain")
  expect app.survey.plan == plan_file.parse(walked_annex)
}

test "p shows the sheet, which scrolls, and Esc goes back" {
  expect screen_after("frp").contains("3 ██! D^· · !^· • ██ ! 1, 2")
  expect not screen_after("p", size: (80, 10)).contains("WALKS")
  expect screen_after("p{"v".repeat(20)}", size: (80, 10)).contains("WALKS")
  expect screen_after("p\x1b").contains("Ada at 2,5")
}

test "a sheet's map that's too wide scrolls sideways" {
  wide = "title Wide\nmap\nD{".".repeat(99)}\nend\nbox A at 100,1\nstops A"
  expect not screen_after("p", wide).contains("!]")
  expect screen_after("p{">".repeat(30)}", wide).contains("· !] ! 1")
}

test "whatever is typed, the plan can be saved and read back, and undo restores it" (
  choices: List<KeyChoice>,
  columns: Columns,
  rows: Rows,
) {
  original = plan_file.parse(tidy + "screen A at 5,4 facing north length 2\nwalk Bea from 8,5 vv*")
  var app = App.new(original)
  for choice in choices {
    _ = type_keys(edit app, all_keys[choice..choice + 1], (columns, rows))
    reopened = open(plan_file.format(app.survey.plan))
    expect reopened.survey.plan == app.survey.plan
    expect reopened.survey.problems() == app.survey.problems()
  }

  for _ in choices { app.undo() }
  expect app.survey.plan == original
}

fn unsaved_app() -> App {
  var app = open(tidy)
  app.save_failure = disk_full
  app
}

test "the warning that the plan isn't saved stays while the sheet is read" {
  var app = unsaved_app()
  expect type_keys(edit app, "p").contains("NOT SAVED: the disk is full")
}

test "whatever is typed, on a screen of any height, the warning that it isn't saved is shown" (
  choices: List<KeyChoice>,
  rows: Rows,
) {
  var app = unsaved_app()
  for choice in choices {
    screen = type_keys(edit app, all_keys[choice..choice + 1], (80, rows))
    expect rows == 0 or screen.contains("NOT SAVED")
  }
}

test "the warning names the whole of the rescue copy, however long its name or the reason is" {
  name = "{"a".repeat(each(1..=240))}.plan.rescue2"
  var app = unsaved_app()
  app.save_failure = SaveFailure { reason: "why ".repeat(each(1, 30)), rescue: :kept(name) }
  screen = type_keys(edit app, "")
  expect screen.starts_with("NOT SAVED:") and screen.words().list().join("").contains(name)
  if "NOT SAVED: … Kept in {name}".char_count() <= 80 { expect screen.lines()[0].ends_with(name) }
}

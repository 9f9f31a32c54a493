import ./driver { disk_full, open, panel_after, screen_after, type_keys }
import ./halls { school, tidy, two_voters }
import ./random_halls { rearranged }

// Returns each line that a panel shows, after the name of its color if it has one.
fn shown(panel: fn(edit ui.ViewProvider)) -> List<Text> {
  var session = ui.Session.new((400, 60)), lines = List<Text>()
  for runs in session.render(panel).runs() {
    line = runs.map(run => "{color_name(run.style)}{run.text}").join("").words().list().join(" ")
    if not line.is_empty() { lines.push(line) }
  }

  lines
}

fn color_name(style: Style) -> Str {
  match style.color {
    :red => "RED "
    :green => "GREEN "
    :yellow => "YELLOW "
    else => ""
  }
}

fn views_of(app: App) -> List<Text> {
  shown((edit provider) => with ui.View = edit provider { views(app) })
}

// Returns the box that the first verdict is about.
fn first_box(app: App) -> Text {
  views_of(app)[0].cut_text(" box ").1 else panic("it names a box")
}

// Booth 1 faces the whole hall, and Jo is just outside the wedge that can see into it.
const hall = """
  title Test
  map
  .......
  .......
  .......
  .......
  D.....X
  end
  booth 1 at 1,1 facing east
  staff Jo at 2,2
  staff Kit at 5,2
  box A at 2,4
  box B at 6,4
  stops booth box
  """

// Returns the app with Bea at the end of these moves.
fn after(moves: Str, more: Str = "") -> App { open("{hall}\nwalk Bea from 1,5 {moves}\n{more}") }

test "in any hall, the screen counts and lists every problem" (seed: u64) {
  app = App.new(rearranged(seed))
  problems = app.survey.problems()
  lines = shown((edit provider) => with ui.View = edit provider {
    heading(app, problems)
    problem_list(app, problems)
  })

  color = if problems.is_empty() { "GREEN" } else { "RED" }
  expect lines[0] == "{app.survey.plan.title} {color} {wording.problem_count(problems.size)}"
  expect lines.size == 1 + problems.size
  for index, problem in problems {
    expect lines[1 + index] == "{index + 1}. {wording.problem(app.survey.value, problem)}"
  }
}

test "a stop isn't ticked because she has reached the exit" {
  app = open(tidy.replace("^^*^>>>>*>>vv*v", "^^*^>>>>>>vvv"))
  expect shown((edit provider) => with ui.View = edit provider { status(app) })
    == ["Ada at 8,5, step 13/13 GREEN ✓ desk Register next: a booth a box out"]
}

test "every box and every onlooker is shown, with the nearest box first" {
  expect views_of(after(">>>>>>^^^^")) == [
    "GREEN Jo and Kit can see box B",
    "RED Booth 1 is overlooked by",
    "- Kit (staff) at 5,2",
    "- a doorway at 7,5",
    "- Bea's walk at 7,1",
    "RED From here she can see into booth 1.",
    "GREEN Jo and Kit can see box A",
  ]
}

test "she's said to see into a booth only from a square that has a view of it" {
  var app = after(">>>>>>^^^^")
  app.replay_by(-7)
  expect not views_of(app).any(line => line.contains("From here"))

  // Cleo passes through the square where Ada marks.
  app = open(tidy + "walk Cleo from 2,5 ^^^>>>>>")
  app.replay_by(9)
  expect views_of(app)[1..] == ["RED Her booth, 1, is overlooked by", "- Cleo's walk at 6,2"]
}

test "a step behind a booth shows at once who is overlooked" {
  screen = screen_after("n^^^>>>>")
  expect screen.contains("Booth 1 is overlooked by\n") and screen.contains("- Bea's walk at 6,2")
  expect screen.contains("From here she can see into booth 1.")
}

test "the booth that's shown is the selected voter's, and every walk is on the map" {
  // Ada starts nearer to booth 2 than to her own.
  screen = screen_after("", two_voters)
  expect screen.contains("Her booth, 1, is private")
    and not screen.contains("Booth 2 is overlooked by\n")
  expect screen.contains("3 ██w D<· • 1^· • ██")
  expect screen_after("\t", two_voters).contains("Her booth, 2, is overlooked by")
}

test "a voter who has no booth yet is shown the nearest" {
  expect screen_after("n^", two_voters).contains("Booth 2 is overlooked by\n")
  expect screen_after("n^^^>>>>>", two_voters).contains("Booth 1 is overlooked by\n")
}

test "her booth stays on the screen while another is moved" {
  screen = screen_after("f", tidy + "booth 2 at 3,4 facing west")
  expect screen.contains("Her booth, 1, is private") and screen.contains("Booth 2 is overlooked by")
}

test "at her second booth, the screen says who can see into that one" {
  var app = open("""
    title Two ballots
    map
    #######
    D......
    .......
    .......
    end
    booth 1 at 3,3 facing north
    booth 2 at 5,2 facing south
    staff Jo at 5,4
    stops 1 2
    walk Ada from 1,2 >>*>v>*
    """)
  app.replay_by(99)
  expect views_of(app) == ["RED Her booth, 2, is overlooked by", "- Jo (staff) at 5,4"]
}

test "at every step, her booth is where she's marking or will mark next, or else marked last" {
  order: List<Int> = [each(1..=3), each(1..=3), each(1..=3)]
  stops = order.map(booth => each("booth", "{booth}"))

  // Booth n is used from column n + 1. `hers` has the booth that should be shown at each step.
  var moves = "", column = 1, hers: List<Int> = [order[0]]
  for booth in order {
    way = (if column <= booth { ">" } else { "<" }).repeat((booth + 1 - column).abs()) + "*"
    moves.add(way)
    hers.grow_by(way.size, booth)
    column = booth + 1
  }

  hers.push(order[2])
  var app = open("""
    title Three ballots
    map
    D....
    .....
    end
    booth 1 at 2,2 facing north
    booth 2 at 3,2 facing north
    booth 3 at 4,2 facing north
    stops {stops.join(" ")}
    walk Ada from 1,1 {moves}>
    """)
  app.replay_by(-99)
  for booth in hers {
    expect views_of(app)[0].contains("Her booth, {booth},")
    app.replay_by(1)
  }
}

test "staff are named for a box only while she's out of their way" {
  expect views_of(after("^^"))[0] == "GREEN Jo and Kit can see box A"
  expect views_of(after("^^>"))[0] == "GREEN Kit can see box A"
  expect views_of(after("^^>>"))[0] == "GREEN Jo can see box A"

  screened = "screen S at 4,3 facing east length 1"
  expect views_of(after("^^>", screened))[0] == "YELLOW She hides box A from staff"
  expect views_of(after("", "screen S at 2,3 facing north length 3"))[0]
    == "RED No staff can see box A"
}

test "she doesn't hide a box by a corner" {
  expect views_of(after("^^", "staff Lou at 1,2\nbox C at 2,3"))[0]
    == "GREEN Jo, Kit and Lou can see box C"
}

test "the screen says when she stands between the staff and the box" {
  expect screen_after("n^^^>>v").contains("Jo can see box Main")
  expect screen_after("n^^^>>>vv").contains("She hides box Main from staff")
}

test "at every step, her box is where she's stopping or will stop next, or else stopped last" {
  // Box A is used from column 2, B from 3 and C from 4. Twin is used from there too, and comes
  // first in the plan, so it's hers unless her stop names C.
  order: List<Int> = [each(2..=4), each(2..=4)]
  stops = order.map(column => each("box", ["A", "B", "C"][column - 2]))
  var moves = "", at = 1, used = List<(Size, Text)>()
  for index, column in order {
    moves.add((if at <= column { ">" } else { "<" }).repeat((column - at).abs()) + "*")
    box = if stops[index] == "box" { ["A", "B", "Twin"][column - 2] } else { stops[index] }
    used.push((moves.size, box))
    at = column
  }

  // Her walk may be unfinished. A box that she has just reached counts, as a booth does.
  moves.add(">")
  moves.truncate(each(0..=moves.size))
  end = 1 + moves.count(">") - moves.count("<")
  made = moves.count("*")
  used.truncate(made)
  if made < stops.size and 2 <= end <= 4 {
    if stops[made] == "box" { used.push((moves.size, ["A", "B", "Twin"][end - 2])) }
    if stops[made] == ["A", "B", "C"][end - 2] { used.push((moves.size, stops[made])) }
  }

  var app = open("""
    title Several boxes
    map
    .....
    D....
    .....
    end
    box Twin at 4,1
    box A at 2,3
    box B at 3,3
    box C at 4,3
    stops {stops.join(" ")}
    walk Ada from 1,2 {moves}
    """)
  app.replay_by(-99)
  for step in 0..=moves.size {
    nearest = ["A", "A", "B", "Twin", "Twin"][app.center().column - 1]
    hers = used.first_where(stop => stop.0 >= step) else used.last()
    expect first_box(app) == (hers.map(stop => copy stop.1) else nearest)

    // The nearest comes first while the line is moved, wherever her box is.
    var laying = copy app
    laying.set_mode(:line)
    expect first_box(laying) == nearest
    app.replay_by(1)
  }
}

const two_boxes = """
  title Two boxes
  map
  ###########
  #.........#
  #.........#
  #.........#
  #E#######X#
  end
  box Left at 3,2
  box Right at 9,2
  staff Jo at 6,2
  stops Right Left
  walk Ada from 2,5 ^^>>>>>>>*<<<<<<*>>>>>>>vv
  """

test "the screen follows her from one box to the next, and a new voter is shown the nearest" {
  var app = open(two_boxes)
  for step in 0..=26 {
    expect app.focus.step == step
    expect panel_after(edit app, "")
      .starts_with("Jo can see box {if step <= 10 { "Right" } else { "Left" }}")
    _ = type_keys(edit app, ".")
  }

  expect panel_after(edit app, "n").starts_with("Jo can see box Left")
}

// Nobody uses box Postal, and ten walks pass booth 1.
fn crowded_school() -> App {
  moves = "^<<<^^^^*>>>>>>>>>>>^^^*vvv>>>>v*^<<<vv<<<<<<<<<<<<<<<"
  walks =
    "Ada Bea Cy Di Ed Flo Gus Hal Ivy Jan".words().map(name => "walk {name} from 7,12 {moves}\n")
  unwalked = school.cut_text("walk Ada").0.replace("15,3 facing north", "15,3 facing south")
  open("{unwalked}box Postal at 12,4\n{walks.join("")}")
}

test "her own box comes first at every step, though another is nearer" {
  var app = crowded_school()
  for step in 0..=54 {
    expect app.focus.step == step
    expect panel_after(edit app, "")
      .starts_with("No staff can see box Main Her booth, 1, is overlooked by - ")
    _ = type_keys(edit app, ".")
  }
}

test "many onlookers don't cut the first verdict short" {
  var app = crowded_school()
  expect type_keys(edit app, "f\t\t\t").contains("Moving box Postal")
  expect panel_after(edit app, "").starts_with("Priya and Tom can see box Postal Her booth, 1,")
}

test "many boxes don't push her booth off the screen" {
  boxes = List.filled_by(30, i => "box B{i} at {i + 2},1\n").join("")
  row = ".".repeat(30)
  screen = screen_after(
    "",
    "title Many\nmap\nD{row}\n.{row}\nend\n{boxes}booth 1 at 5,2 facing south\nstops booth",
  )
  expect screen.contains("No staff can see box B0") and screen.contains("Booth 1 is private")
}

type Crowd = Int where 0 <= it <= 30
type HallRows = Int where 4 <= it <= 30

test "however many can see her box or her booth, the screen says whether her box is watched" (
  staff: Crowd,
  voters: Crowd,
  hall_rows: HallRows,
  has_long_names: Bool,
  is_unsaved: Bool,
) {
  // All the staff can see the box, and every other voter goes past the booth.
  surname = if has_long_names { "-Featherstonehaugh" } else { "" }
  names = List.filled_by(staff, index => "S{index}{surname}")
  floor = ".".repeat(29)
  var app = open("""
    title Crowd
    map
    {".{floor}\n".repeat(hall_rows - 2)}D{floor}
    .{floor}
    end
    booth 1 at 3,{hall_rows} facing north
    box Main{surname} at 30,{hall_rows - 1}
    {List.filled_by(staff, index => "staff {names[index]} at {index + 1},1\n").join("")}
    stops booth box
    walk Ada from 1,{hall_rows - 1} >>*{">".repeat(26)}*
    {List.filled_by(voters, index => "walk V{index}{surname} from 1,{hall_rows - 1} >>>\n").join("")}
    """)
  if is_unsaved { app.save_failure = disk_full }
  app.replay_by(-99)
  panel = panel_after(edit app, "")
  (who, some(_)) = panel.cut_text(" can see box Main{surname} ") else panic("it's cut: {panel}")

  // The staff are counted only if their names might fill the panel by themselves.
  named = if staff == 0 { "No staff" } else { wording.listed(names) }
  expect who == named or (has_long_names and staff > 7 and who == "{staff} staff")
}

test "on a short screen, a verdict that just fills the panel keeps its last letter" {
  name = "M".repeat(each(1..=31))
  var app = open(school.replace("box Main", "box {name}"))
  expect panel_after(edit app, "", each(9..=14)).starts_with("No staff can see box {name}")
}

import ./driver { open }
import ./halls { tidy }
import ./random_halls { rearranged }

// Returns each line that a panel shows, after the name of its color if it has one.
fn shown(panel: fn(edit ui.ViewProvider)) -> List<Text> {
  var session = ui.Session.new((400, 60)), lines = List<Text>()
  for runs in session.render(panel).runs() {
    line = runs.map(run => "{color_name(run.style)}{run.text}").join("").words().list().join(" ")
    if not line.is_empty() { lines.push(line) }
  }

  lines
}

fn color_name(style: Style) -> Str {
  match style.color {
    :red => "RED "
    :green => "GREEN "
    :yellow => "YELLOW "
    else => ""
  }
}

fn views_of(app: App) -> List<Text> {
  shown((edit provider) => with ui.View = edit provider { views(app) })
}

// Booth 1 faces the whole hall, and Jo is just outside the wedge that can see into it.
const hall = """
  title Test
  map
  .......
  .......
  .......
  .......
  D.....X
  end
  booth 1 at 1,1 facing east
  staff Jo at 2,2
  staff Kit at 5,2
  box A at 2,4
  box B at 6,4
  stops booth box
  """

// Returns the app with Bea at the end of these moves.
fn after(moves: Str, more: Str = "") -> App { open("{hall}\nwalk Bea from 1,5 {moves}\n{more}") }

test "every box and every onlooker is shown, with the nearest box first" {
  expect views_of(after(">>>>>>^^^^")) == [
    "GREEN Jo and Kit can see box B",
    "RED Booth 1 is overlooked by",
    "- Kit (staff) at 5,2",
    "- a doorway at 7,5",
    "- Bea's walk at 7,1",
    "RED From here she can see into booth 1.",
    "GREEN Jo and Kit can see box A",
  ]
}

test "staff are named for a box only while she's out of their way" {
  expect views_of(after("^^"))[0] == "GREEN Jo and Kit can see box A"
  expect views_of(after("^^>"))[0] == "GREEN Kit can see box A"
  expect views_of(after("^^>>"))[0] == "GREEN Jo can see box A"

  screened = "screen S at 4,3 facing east length 1"
  expect views_of(after("^^>", screened))[0] == "YELLOW She hides box A from staff"
  expect views_of(after("", "screen S at 2,3 facing north length 3"))[0]
    == "RED No staff can see box A"
}

test "she doesn't hide a box by a corner" {
  expect views_of(after("^^", "staff Lou at 1,2\nbox C at 2,3"))[0]
    == "GREEN Jo, Kit and Lou can see box C"
}

test "she's said to see into a booth only from a square that has a view of it" {
  var app = after(">>>>>>^^^^")
  app.replay_by(-7)
  expect not views_of(app).any(line => line.contains("From here"))

  // Cleo passes through the square where Ada marks.
  app = open(tidy + "walk Cleo from 2,5 ^^^>>>>>")
  app.replay_by(9)
  expect views_of(app)[1..] == ["RED Her booth, 1, is overlooked by", "- Cleo's walk at 6,2"]
}

test "in any hall, the screen counts and lists every problem" (seed: u64) {
  app = App.new(rearranged(seed))
  problems = app.survey.problems()
  lines = shown((edit provider) => with ui.View = edit provider {
    heading(app, problems)
    problem_list(app, problems)
  })

  color = if problems.is_empty() { "GREEN" } else { "RED" }
  expect lines[0] == "{app.survey.plan.title} {color} {wording.problem_count(problems.size)}"
  expect lines.size == 1 + problems.size
  for index, problem in problems {
    expect lines[1 + index] == "{index + 1}. {wording.problem(app.survey.value, problem)}"
  }
}

test "a stop isn't ticked because she has reached the exit" {
  app = open(tidy.replace("^^*^>>>>*>>vv*v", "^^*^>>>>>>vvv"))
  expect shown((edit provider) => with ui.View = edit provider { status(app) })
    == ["Ada at 8,5, step 13/13 GREEN ✓ desk Register next: a booth a box out"]
}

test "at her second booth, the screen says who can see into that one" {
  var app = open("""
    title Two ballots
    map
    #######
    D......
    .......
    .......
    end
    booth 1 at 3,3 facing north
    booth 2 at 5,2 facing south
    staff Jo at 5,4
    stops 1 2
    walk Ada from 1,2 >>*>v>*
    """)
  app.replay_by(99)
  expect views_of(app) == ["RED Her booth, 2, is overlooked by", "- Jo (staff) at 5,4"]
}

test "at every step, her booth is where she's marking or will mark next, or else marked last" {
  order: List<Int> = [each(1..=3), each(1..=3), each(1..=3)]
  stops = order.map(booth => each("booth", "{booth}"))

  // Booth n is used from column n + 1. `hers` has the booth that should be shown at each step.
  var moves = "", column = 1, hers: List<Int> = [order[0]]
  for booth in order {
    way = (if column <= booth { ">" } else { "<" }).repeat((booth + 1 - column).abs()) + "*"
    moves.add(way)
    hers.grow_by(way.size, booth)
    column = booth + 1
  }

  hers.push(order[2])
  var app = open("""
    title Three ballots
    map
    D....
    .....
    end
    booth 1 at 2,2 facing north
    booth 2 at 3,2 facing north
    booth 3 at 4,2 facing north
    stops {stops.join(" ")}
    walk Ada from 1,1 {moves}>
    """)
  app.replay_by(-99)
  for booth in hers {
    expect views_of(app)[0].contains("Her booth, {booth},")
    app.replay_by(1)
  }
}

// Returns the box that the first verdict is about.
fn first_box(app: App) -> Text {
  views_of(app)[0].cut_text(" box ").1 else panic("it names a box")
}

test "at every step, her box is where she's stopping or will stop next, or else stopped last" {
  // Box A is used from column 2, B from 3 and C from 4. Twin is used from there too, and comes
  // first in the plan, so it's hers unless her stop names C.
  order: List<Int> = [each(2..=4), each(2..=4)]
  stops = order.map(column => each("box", ["A", "B", "C"][column - 2]))
  var moves = "", at = 1, used = List<(Size, Text)>()
  for index, column in order {
    moves.add((if at <= column { ">" } else { "<" }).repeat((column - at).abs()) + "*")
    box = if stops[index] == "box" { ["A", "B", "Twin"][column - 2] } else { stops[index] }
    used.push((moves.size, box))
    at = column
  }

  // Her walk may be unfinished. A box that she has just reached counts, as a booth does.
  moves.add(">")
  moves.truncate(each(0..=moves.size))
  end = 1 + moves.count(">") - moves.count("<")
  made = moves.count("*")
  used.truncate(made)
  if made < stops.size and 2 <= end <= 4 {
    if stops[made] == "box" { used.push((moves.size, ["A", "B", "Twin"][end - 2])) }
    if stops[made] == ["A", "B", "C"][end - 2] { used.push((moves.size, stops[made])) }
  }

  var app = open("""
    title Several boxes
    map
    .....
    D....
    .....
    end
    box Twin at 4,1
    box A at 2,3
    box B at 3,3
    box C at 4,3
    stops {stops.join(" ")}
    walk Ada from 1,2 {moves}
    """)
  app.replay_by(-99)
  for step in 0..=moves.size {
    nearest = ["A", "A", "B", "Twin", "Twin"][app.center().column - 1]
    hers = used.first_where(stop => stop.0 >= step) else used.last()
    expect first_box(app) == (hers.map(stop => copy stop.1) else nearest)

    // The nearest comes first while the line is moved, wherever her box is.
    var laying = copy app
    laying.set_mode(:line)
    expect first_box(laying) == nearest
    app.replay_by(1)
  }
}

import ./driver { open, screen_after }
import ./halls { tidy }

// These are spelled out here, so that a change to the scene's own styles is noticed.
fn letter_for(style: Style) -> Str {
  match (style.color, style.reverse) {
    (:red, true) => "R"
    (:red, false) => "r"
    (:green, true) => "G"
    (:green, false) => "g"
    (:yellow, true) => "Y"
    else => "."
  }
}

// Returns the map with a letter for each square that's red, green or selected. It's a capital if
// the color fills the square.
fn colors_of(app: App) -> Text {
  var frame = Frame.new(picture.full_size(app.survey.plan.room.hall))
  draw(edit frame, app, app.survey.problems())
  var rows = List<Text>()
  for runs in frame.runs()[1..] {
    letters = runs.map(run => letter_for(run.style).repeat(run.text.char_count())).join("")
    var row = ""
    for at in 2..letters.size by 2 { row.add(letters[at..at + 1]) }
    rows.push(row)
  }

  rows.join("\n")
}

test "with no problems nothing is red, and the voter and her way so far are green" {
  var app = open(tidy)
  app.replay_by(6)
  expect colors_of(app) == """
    .........
    .ggG.....
    .........
    .........
    .g.....g.
    """
}

test "an overlooked booth and its onlookers are red, and so is the floor with a view into it" {
  app = open("""
    title Test
    map
    .w.:X
    .....
    .....
    E....
    end
    booth 1 at 3,4 facing north
    staff Jo at 2,2
    stops booth
    walk Ada from 1,4 ^
    walk Bea from 1,4 >^>>
    """)
  expect colors_of(app) == """
    rRrRR
    .Rrr.
    G.RR.
    g.R..
    """
}

test "a hidden box and a piece on the line are red" {
  app = open(tidy + "screen A at 5,4 facing east length 1\nbox B at 2,4")
  expect colors_of(app) == """
    .........
    .........
    .........
    .R....R..
    .G.....g.
    """
}

test "each square of a crossing is red" {
  var app = open(tidy.replace("#E#", "#D#").replace(">>vv*v", ">v*^<<<<<vvv"))
  app.replay_by(5)
  expect colors_of(app) == """
    .........
    .gG..R...
    .R...R...
    .R.......
    .R.....g.
    """
}

test "a failed walk is red where it breaks, or where it's left unfinished" {
  expect colors_of(open(tidy + "walk Bea from 2,5 ^>>>\nwalk Cleo from 2,5 ^^^>")) == """
    .........
    ..R......
    .........
    ...R.....
    .G.....g.
    """
}

test "a booth that's only unused isn't red" {
  expect colors_of(open(tidy.replace("walk Ada", "note"))) == """
    .........
    .....r...
    .........
    .........
    .g.....g.
    """
}

test "all of the selected piece is yellow, and so is the cursor" {
  var app = open(tidy.replace("west length 1", "west length 2"))
  app.set_mode(:furniture)
  expect colors_of(app).lines()[2..4] == ["..Y......", "..Y......"]
  app.set_mode(:line)
  app.move_cursor(:east)
  expect colors_of(app).lines()[2..4] == ["...Y.....", "........."]
}

test "the floor that has a view of the surface is shaded" {
  expect screen_after("xn").contains("2 ██· · · · ░░· · ██")
}

test "a map that doesn't fit follows the voter" {
  wide = "title Wide\nmap\nD{".".repeat(99)}\nend\nbox A at 100,1\nstops A\nwalk Ada from 1,1"
  screen = screen_after(">".repeat(97), wide)
  expect screen.contains("• @ · []") and screen.contains("95  97  99")
}

test "so does one that's too tall" {
  tall = "title Tall\nmap\nD\n{".\n".repeat(59)}end\nbox A at 1,60\nstops A\nwalk Ada from 1,1"
  expect screen_after("v".repeat(57), tall).contains("58 @\n59 ·\n60 []")
}

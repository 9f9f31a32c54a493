import ./halls { tidy }
import ./random_halls { rearranged }

const small =
  "title Room 4\nnote Mind the step.\nmap\n#E##\nXw..\n....\nend\nbox Main at 1,3\nstops box\n"

fn mistake_in(text: Str) -> Text {
  _ = parse(text) catch mistake { return "{mistake}" }
  "none"
}

test "a plan has a title, notes and a map" {
  plan = parse(small)
  expect plan.title == "Room 4" and plan.notes == ["Mind the step."]
  expect plan.room.hall.columns == 4 and plan.room.hall.rows == 3
  expect plan.room.hall.ground(Square { column: 2, row: 1 }) == :entrance
  expect plan.room.hall.ground(Square { column: 3, row: 2 }) == :floor
  expect plan.room.hall.ground(Square { column: 5, row: 2 }) == :wall
}

test "what a Windows editor adds makes no difference" {
  expect parse("\u{feff}" + small.replace("\n", " \r\n\r\n")) == parse(small)
}

test "a mistake in the map or the headings is named, with its line" {
  expect mistake_in("") == "the plan has no map"
  expect mistake_in(small.replace("title Room 4", "")) == "the plan has no title"
  expect mistake_in("map\n...") == "line 1: the map needs a line after it that says end"
  expect mistake_in("map\nend") == "line 1: the map is empty"
  expect mistake_in("map 2\nend") == "line 1: map should be alone on its line"
  expect mistake_in("map\n..\n.\nend")
    == "line 3: each row of the map needs 2 squares, with no spaces"
  expect mistake_in("map\n.é\nend") == "line 2: é isn't one of the map's symbols"
  expect mistake_in("title Again\n" + small) == "line 2: the plan already has a title line"
  expect mistake_in("piano\n" + small) == "line 1: a line can't begin with piano"
  expect mistake_in("note \x1b[2J\n" + small) == "line 1: there's a control character"
}

test "furniture has a name, a place, and for some kinds a front and a length" {
  expect parse(small + "desk Register at 2,2 facing north length 2").room.pieces[1..] == [
    Piece {
      kind: :desk,
      name: "Register",
      at: Square { column: 2, row: 2 },
      facing: :north,
      length: 2,
    },
  ]
}

test "a mistake in the furniture or a walk is named" {
  for (line, message) in [
    ("box", "expected box NAME at COLUMN,ROW"),
    ("booth 1 at 2,2 facing up", "expected booth NAME at COLUMN,ROW facing north|east|south|west"),
    ("box A at 2", "expected COLUMN,ROW, not 2"),
    ("box A at -9223372036854775808,1", "-9223372036854775808,1 isn't on the map"),
    ("box A at 2,1", "box A runs into a doorway"),
    ("box A at 3,2", "box A runs into staff Jo"),
    ("walk Ada", "expected walk NAME from COLUMN,ROW MOVES"),
    ("walk Ada from 2,1 v?", "a move is one of ^ > v < *, not ?"),
    ("box Jo at 2,2", "the name Jo is taken"),
    ("box desk at 2,2", "the name desk is taken"),
    ("screen A at 2,2 facing east length 0", "a length is 1 or more"),
    ("screen A at 2,2 facing east length 9223372036854775807", "screen A runs into a wall"),
  ] {
    expect mistake_in("{small}staff Jo at 3,2\n{line}") == "line 11: {message}"
  }
}

test "a plan needs its doors and its stops, and each walk a name of its own" {
  expect mistake_in(small.replace("E", "#")) == "the plan has no entrance"
  expect mistake_in(small.replace("X", "#")) == "the plan has no exit"
  expect mistake_in(small.replace("X", "#").replace("E", "D")) == "none"
  expect mistake_in(small.replace("stops box", "")) == "the plan has no stops"
  expect mistake_in(small.replace("stops box", "stops")) == "line 9: no stops are listed"
  expect mistake_in(small.replace("stops box", "stops Jo\nstaff Jo at 3,2"))
    == "line 9: Jo isn't a desk, a booth or a box in this plan"
  expect mistake_in(small + "walk Ada from 2,1\n".repeat(2)) == "line 11: the name Ada is taken"
}

test "a plan is written as it was read" {
  expect format(parse(tidy)) == tidy
  expect parse(format(parse(small))) == parse(small)
  expect parse(format(parse(small + "note\nnote end"))).notes == ["Mind the step.", "", "end"]
}

test "any plan is read back as it was written" (seed: u64) {
  plan = rearranged(seed)
  expect parse(format(plan)) == plan
}

test "no text makes the reader panic" (before: Text, after: Text) {
  _ = mistake_in(before + small + after)
}

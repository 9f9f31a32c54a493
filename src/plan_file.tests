const small = "title Room 4\nnote Mind the step.\nmap\n#E#\nXw.\nend\n"

fn mistake_in(text: Str) -> Text {
  _ = parse(text) catch mistake { return "{mistake}" }
  "none"
}

test "a plan has a title, notes and a map" {
  plan = parse(small)
  expect plan.title == "Room 4" and plan.notes == ["Mind the step."]
  expect plan.hall.columns == 3 and plan.hall.rows == 2
  expect plan.hall.ground(Square { column: 2, row: 1 }) == :entrance
  expect plan.hall.ground(Square { column: 3, row: 2 }) == :floor
  expect plan.hall.ground(Square { column: 4, row: 2 }) == :wall
}

test "what a Windows editor adds makes no difference" {
  expect parse("\u{feff}" + small.replace("\n", " \r\n\r\n")) == parse(small)
}

test "a mistake in the map or the headings is named, with its line" {
  expect mistake_in("") == "the plan has no map"
  expect mistake_in(small.replace("title Room 4", "")) == "the plan has no title"
  expect mistake_in("map\n...") == "line 1: the map needs a line after it that says end"
  expect mistake_in("map\nend") == "line 1: the map is empty"
  expect mistake_in("map 2\nend") == "line 1: map should be alone on its line"
  expect mistake_in("map\n..\n.\nend")
    == "line 3: each row of the map needs 2 squares, with no spaces"
  expect mistake_in("map\n.é\nend") == "line 2: é isn't one of the map's symbols"
  expect mistake_in("title Again\n" + small) == "line 2: the plan already has a title"
  expect mistake_in("piano\n" + small) == "line 1: a line can't begin with piano"
  expect mistake_in("note \x1b[2J\n" + small) == "line 1: there's a control character"
}

test "no text makes the reader panic" (before: Text, after: Text) {
  _ = mistake_in(before + small + after)
}

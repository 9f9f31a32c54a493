import ./halls { annex, tidy, walked_annex }
import ./plan_file
import ./random_halls { rearranged }

fn sheet_for(plan: Str) -> Text { text(Survey.new(plan_file.parse(plan))) }

test "a tidy hall's sheet says where everything goes" {
  expect sheet_for(tidy + "note Bring tape.") == """
    SETUP SHEET: Room 4
    No problems remain.
    Bring tape.

      1   3   5   7   9
    1 ██████████████████
    2 ██• • • • • • • ██
    3 ██w D<· · 1^· • ██
    4 ██w · S · · []• ██
    5 ██IN██████████EX██

    {picture.legend}
    • a walked square   * a stop, among a walk's entrance, turns and exit below

    FURNITURE (at column,row)
    [ ] desk Register at 3,3, facing west
    [ ] staff Jo at 4,4
    [ ] booth 1 at 6,3, facing north: private
    [ ] box Main at 7,4: watched by Jo

    WALKS (to desk Register, then a booth, then a box)
    Ada makes every stop in order.
      2,5 2,3* 2,2 6,2* 8,2 8,4* 8,5
    """
}

test "each problem is marked on the map, and explained below it" {
  sheet =
    sheet_for(tidy.replace("facing north", "facing west") + "screen A at 5,4 facing north length 2")
  expect sheet.contains("""
    2 ██• • • • ! • • ██ ! 3
    3 ██w D<· · !<· • ██ ! 1, 4
    4 ██w · S ====!]• ██ ! 2
    """)
  expect sheet.contains("""
    PROBLEMS (marked ! above)
    1. Booth 1 is overlooked by the line at 2,3 and Ada's walk at 4,2.
    2. No staff can see box Main.
    3. Ada can't use a booth from 6,2.
    4. No finished walk uses booth 1.
    """)
  expect sheet.contains("facing west: OVERLOOKED") and sheet.contains("7,4: OUT OF SIGHT")
  expect sheet.contains("[ ] screen A at 5,4 to 6,4\n")
}

test "each kind of ground and furniture has its own picture, and a long piece both its ends" {
  sheet = sheet_for("""
    title Test
    map
    D.......
    w:......
    E......X
    end
    screen A at 3,1 facing east length 3
    screen B at 4,1 facing south length 2
    desk C at 4,2 facing south length 3
    booth É at 7,1 facing east
    stops desk
    """)
  expect sheet.contains("""
    1 IO· ||====· !>·  ! 2
    2 w ::||DvDvDv· ·
    3 IN· ||· · · · EX
    """)
  expect sheet.contains("[ ] screen A at 3,1 to 3,3\n")
  expect sheet.contains("[ ] desk C at 4,2 to 6,2, facing south\n")
}

test "every square of a crossing is marked" {
  sheet = sheet_for(tidy.replace("#E#", "#D#").replace(">>vv*v", ">v*^<<<<<vvv"))
  expect sheet.contains("3 ██! D<· · !^• · ██ ! 1, 2\n4 ██! · S · · []· ██ ! 2\n5 ██!O")
  expect sheet.contains("2. The line crosses the way out at (2,3), (2,4) and (2,5).")
}

test "a walk that leaves the map is marked where it does" {
  sheet = sheet_for(tidy + "walk Bea from 2,5 vv")
  expect sheet.contains("5 ██!N██████████EX██ ! 1")
  expect sheet.contains("1. Bea is blocked by a wall at 2,6.")
}

test "in any hall, the sheet marks and numbers each problem once, and nothing else" (seed: u64) {
  surveyed = Survey.new(rearranged(seed))
  hall = surveyed.plan.room.hall
  problems = surveyed.problems()
  sheet = of(surveyed)
  expect Set.of(problems).size == problems.size
  expect sheet.heading.lines()[1] == "{wording.problem_count(problems.size)}."

  numbered = sheet.details.lines().filter(line => line.cut('.').0.to_int() is not none)
  expect numbered.size == problems.size
  for index, problem in problems {
    expect numbered[index] == "{index + 1}. {wording.problem(surveyed, problem)}"
  }

  expect sheet.map.size == hall.rows + 1
  for row in 1..=hall.rows {
    drawn = sheet.map[row].trim_start().strip_prefix("{row} ") else panic("a row has its number")
    chars = drawn.char_list()
    for column in 1..=hall.columns {
      expect (chars[2 * column - 2] == '!')
        == problems.any(problem => surveyed.squares_of(problem).has(Square { column, row }))
    }

    var numbers = List<Text>()
    for index, problem in problems {
      if surveyed.squares_of(problem).any(square => square.row == row) {
        numbers.push("{index + 1}")
      }
    }

    margin = chars[min(2 * hall.columns, chars.size)..].map(char => "{char}").join("")
    expect margin == if numbers.is_empty() { "" } else { " ! {numbers.join(", ")}" }
  }
}

test "in any hall, the checklist agrees with the problems, and names a box's staff" (seed: u64) {
  surveyed = Survey.new(rearranged(seed))
  problems = surveyed.problems()
  lines = of(surveyed).details.lines()
  checklist = lines.filter(line => line.starts_with("[ ] "))
  expect checklist.size == surveyed.plan.room.pieces.size
  for index, piece in surveyed.plan.room.pieces {
    line = checklist[index]
    expect line.starts_with(
      "[ ] {piece.kind.name} {piece.name} at {piece.at.column},{piece.at.row}"
    )
    expect line.ends_with(": private")
      == (piece.kind is :booth and not problems.has(:overlooked(index)))
    expect line.ends_with(": OVERLOOKED") == problems.has(:overlooked(index))
    expect line.ends_with(": OUT OF SIGHT") == problems.has(:unwatched(index))
    if surveyed.audiences[index] is :box(guards) and not guards.is_empty() {
      expect line.ends_with(": watched by {guards.map(guard => guard.name).join(" and ")}")
    }
  }

  for index, walk in surveyed.plan.walks {
    expect lines.has("{walk.name} makes every stop in order.") != problems.has(:failed_walk(index))
  }
}

test "walks that meet beyond the map's edge are blocked, and put no mark on the ruler" {
  sheet = sheet_for(tidy + "walk Bea from 2,5 <^^^^^***>")
  expect sheet.contains("\n  1   3   5   7   9\n")
  expect sheet.contains("Bea is blocked by a wall at 1,5.") and not sheet.contains("crosses")
}

test "a finished walk has its route under it, and one that fails has none" {
  expect sheet_for(walked_annex + "walk Cleo from 2,7 ^^*>").ends_with("""
    Ada makes every stop in order.
      2,7 2,5* 3,5 3,2 5,2* 6,2 6,5 10,5* 10,7
    Bea makes every stop in order.
      2,7 2,5* 6,5 6,2 7,2* 10,2 10,3* 9,3 9,5 10,5 10,7
    Cleo ends at 3,5, unfinished.
    """)
  expect not sheet_for(annex).contains("•")
}

test "in any hall, the map marks just the bare floor that some walk covers" (seed: u64) {
  surveyed = Survey.new(rearranged(seed))
  plan = surveyed.plan
  map = of(surveyed).map
  for row in 1..=plan.room.hall.rows {
    chars = map[row].trim_start().trim_prefix("{row} ").char_list()
    for column in 1..=plan.room.hall.columns {
      square = Square { column, row }
      is_walked = plan.walks.any(walk => walk.steps.any(step => step.at == square))
      glyph = chars[2 * column - 2]
      expect glyph == '!' or (glyph == '•') == (is_walked and plan.room.is_bare(square))
    }
  }
}

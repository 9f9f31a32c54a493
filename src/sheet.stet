// The setup sheet: where everything goes, with the remaining problems at_fault.
import extra/tui { Frame }
import ./grid { Square }
import ./picture { Tile }
import ./survey { Audience, Problem, Survey }
import ./wording

const walks_legend = "• a walked square   * a stop, among a walk's entrance, turns and exit below"

// It's in parts because prose can be wrapped to fit a screen, and a map can't.
pub data Sheet { heading: Text, map: List<Text>, details: Text }

pub fn of(survey: Survey) -> Sheet {
  problems = survey.problems()
  top: List<Text> = ["SETUP SHEET: {survey.plan.title}", "{wording.problem_count(problems.size)}."]
  Sheet {
    heading: (top + survey.plan.notes).join("\n"),
    map: map_with_problems(survey, problems),
    details: details(survey, problems),
  }
}

pub fn text(survey: Survey) -> Text {
  sheet = of(survey)
  "{sheet.heading}\n\n{sheet.map.join("\n")}\n\n{sheet.details}"
}

fn details(survey: Survey, problems: [Problem]) -> Text {
  plan = survey.plan
  var lines: List<Text> = [picture.legend]
  if not plan.walks.is_empty() { lines.push(walks_legend) }
  if not problems.is_empty() { lines += ["", "PROBLEMS (marked ! above)"] }
  for index, problem in problems {
    lines.push("{index + 1}. {wording.problem(survey, problem)}")
  }

  lines += ["", "FURNITURE (at column,row)"]
  for index, audience in survey.audiences {
    lines.push("[ ] {wording.placement(plan.room.pieces, index)}{verdict(audience)}")
  }

  lines += ["", "WALKS (to {plan.stops.map(stop => stop.label(plan.room)).join(", then ")})"]
  for index, walk in plan.walks {
    lines.push("{walk.name} {wording.outcome(survey, index)}.")
    if survey.outcomes[index] is :finished { lines.push("  {wording.route(walk.value)}") }
  }

  lines.join("\n")
}

fn verdict(audience: Audience) -> Text {
  match audience {
    :booth([]) => ": private"
    :booth(_) => ": OVERLOOKED"
    :box([]) => ": OUT OF SIGHT"
    :box(guards) => ": watched by {wording.listed(guards.map(guard => guard.name))}"
    :not_needed => ""
  }
}

// Puts a ! on each square that has a problem, and the problems' numbers at the end of its row.
fn map_with_problems(survey: Survey, problems: [Problem]) -> List<Text> {
  room = survey.plan.room
  var at_fault = Set<Square>(), numbers_by_row = Map<Int, List<Text>>()
  for index, problem in problems {
    for square in survey.squares_of(problem) {
      at_fault.add(square)
      numbers_by_row.get_or_insert(square.row, []).push_unique("{index + 1}")
    }
  }

  var trails = Map<Square, Tile>()
  for walk in survey.plan.walks { picture.add_trail(edit trails, room, walk.steps) }

  var frame = Frame.new(picture.full_size(room.hall))
  window = picture.window_around(room.hall, Square { column: 1, row: 1 }, frame)
  picture.draw(edit frame, room.hall, window, square => {
    tile = trails.get(square) else picture.room_tile(room, square)
    if at_fault.has(square) { Tile { glyph: "!{tile.glyph.char_list()[1]}" } } else { tile }
  })

  var lines = List<Text>()
  for row, line in frame.text().lines() {
    lines.push(match numbers_by_row.get(row) {
      some(numbers) =>
        "{line}{" ".repeat(frame.columns - line.char_count())} ! {numbers.join(", ")}"
      none => line
    })
  }

  lines
}

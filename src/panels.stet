// The words around the map.
import extra/term_ui as ui
import extra/tui { Run, Style }
import ./app { App }
import ./sight
import ./spotlight
import ./survey { Problem }
import ./wording

const good = Style { color: :green, bold: true }
const bad = Style { color: :red, bold: true }
const faint = Style { dim: true }
const strong = Style { bold: true }

pub fn heading(app: App, problems: [Problem]) {
  ui.row(gap: 1, () => {
    ui.label(app.survey.plan.title, style: strong, width: :fill)
    ui.label(
      wording.problem_count(problems.size),
      style: if problems.is_empty() { good } else { bad },
    )
  })
}

// Says what the arrow keys are moving.
pub fn status(app: App) {
  match app.focus.mode {
    :voter => progress(app)
    :furniture => {
      placement = wording.placement(app.survey.plan.room.pieces, app.focus.piece)
      ui.label("Moving {placement}", style: strong)
    }
    :line => ui.label("Marking the floor at {app.focus.cursor}", style: strong)
  }
}

// Shows where the voter is, and which stop is next.
fn progress(app: App) {
  walk = app.walk_so_far() else return ui.label("Press n to bring in a voter.")
  plan = app.survey.plan
  last = plan.walks[app.focus.walk].steps.size - 1
  var runs: List<Run> = [
    Run { text: "{walk.name} at {walk.end()}, step {walk.steps.size - 1}/{last} ", style: strong },
  ]
  made = walk.stops_made()
  has_left = made == plan.stops.size and plan.room.hall.ground(walk.end()).is_exit()
  done = if has_left { made + 1 } else { made }
  for index, label in plan.stops.map(stop => stop.label(plan.room)) + ["out"] {
    runs.push(
      if index < done {
        Run { text: " ✓ {label} ", style: good }
      } else if index == done {
        Run { text: " next: {label} ", style: Style { reverse: true } }
      } else {
        Run { text: " {label} ", style: faint }
      }
    )
  }

  ui.styled_text(runs)
}

// Shows who could see her marking surface, and whether staff can see each box.
pub fn views(app: App) {
  pieces = app.survey.plan.room.pieces
  center = app.center()
  hers = if app.focus.mode is :voter { spotlight.her_box(app) } else { none }
  boxes = List
    .filled_by(pieces.size, index => Size(index))
    .filter(index => pieces[index].kind is :box)
    .sorted_by(index => (hers != index, pieces[index].at.steps_to(center)))

  // Only one box comes first, so that many boxes can't push her booth off the screen.
  ui.with_size((columns, rows) => {
    if boxes.first() is some(first) {
      verdict = box_verdict(app, first, columns, rows)
      ui.styled_text([verdict])

      // With no row left for the rest, their ellipsis would be drawn over its end.
      if tui.wrap([verdict], columns).size >= rows { return }
    }

    // The rest get only the rows that are left, so they can't squeeze that verdict.
    ui.column(height: :fill, () => {
      booth_verdicts(app)
      if boxes.size > 1 {
        ui.label("")
        for index in boxes[1..] { ui.styled_text([box_verdict(app, index, columns, rows)]) }
      }
    })
  })
}

fn booth_verdicts(app: App) {
  hers = spotlight.her_booth(app)
  if hers is some(index) { booth_verdict(app, index) }
  if spotlight.booth_in_focus(app) is some(index) and hers != index { booth_verdict(app, index) }

  glimpsed = spotlight.booths_she_overlooks(app)
  if not glimpsed.is_empty() {
    ui.label("")
    ui.text("From here she can see into {wording.listed(glimpsed)}.", style: bad)
  }
}

// The staff are counted if naming them would overflow a panel of this size.
fn box_verdict(app: App, index: Size, columns: Size, rows: Size) -> Run {
  :box(guards) = app.survey.audiences[index] else panic("it's a box")
  box = app.survey.plan.room.pieces[index]
  voter = app.walk_so_far()?.end()
  clear =
    guards.filter(guard => not (voter is some(at) and sight.contact(guard.at, box.at, at) is :cuts))
  if guards.is_empty() {
    Run { text: "No staff can see box {box.name}", style: bad }
  } else if clear.is_empty() {
    Run { text: "She hides box {box.name} from staff", style: Style { color: :yellow, bold: true } }
  } else {
    named = "{wording.listed(clear.map(guard => guard.name))} can see box {box.name}"
    fits = tui.wrap([Run { text: named }], columns).size <= rows
    Run {
      text: if fits { named } else { "{clear.size} staff can see box {box.name}" },
      style: good,
    }
  }
}

fn booth_verdict(app: App, index: Size) {
  :booth(onlookers) = app.survey.audiences[index] else panic("it's a booth")
  booth = app.survey.plan.room.pieces[index]
  is_hers = spotlight.her_booth(app) == index
  name = if is_hers { "Her booth, {booth.name}," } else { "Booth {booth.name}" }
  ui.label("")
  if onlookers.is_empty() { return ui.text("{name} is private", style: good) }
  ui.text("{name} is overlooked by", style: bad)
  for who in wording.who_sees(onlookers, booth) { ui.text("- {who}") }
}

pub fn problem_list(app: App, problems: [Problem]) {
  for index, problem in problems {
    ui.text("{index + 1}. {wording.problem(app.survey.value, problem)}")
  }
}

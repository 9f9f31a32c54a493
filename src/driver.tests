// Opens a plan in the app, types into it and reads what it shows, for the tests of any module. A
// Session runs the view with no terminal.
import extra/term_ui as ui
import ./app { App, SaveFailure }
import ./halls { tidy }
import ./picture
import ./plan_file
import ./view
import ./wording

pub fn open(plan: Str = tidy) -> App { App.new(plan_file.parse(plan)) }

pub const disk_full = SaveFailure { reason: "the disk is full", rescue: :kept("hall.plan.rescue") }

// Returns the screen after the keys. In `keys`, ^ > v and < stand for the arrow keys.
pub fn type_keys(edit app: App, keys: Str, size: (Int, Int) = (80, 24)) -> Text {
  var session = ui.Session.new(size)
  session.send_keys(
    keys.replace("^", "\x1b[A").replace("v", "\x1b[B").replace(">", "\x1b[C").replace("<", "\x1b[D")
  )
  frame = session.render((edit provider) => with ui.View = edit provider { view.show(edit app) })
  frame.text()
}

pub fn screen_after(keys: Str, plan: Str = tidy, size: (Int, Int) = (80, 24)) -> Text {
  var app = open(plan)
  type_keys(edit app, keys, size)
}

// Returns the words beside the map on 80 columns, run together however they're wrapped.
pub fn panel_after(edit app: App, keys: Str, height: Int = 24) -> Text {
  map_width = min(picture.full_size(app.survey.plan.room.hall).0, 50)
  rows = type_keys(edit app, keys, (80, height)).lines().map(line => line.char_list())
  top = if app.save_failure is none { 2 } else { 3 }
  beside = rows[top..].map(row => row[min(map_width, row.size)..].map(char => "{char}").join(""))
  beside.join(" ").words().list().join(" ")
}

// Returns the keys that bring the line's cursor to this square, from any mode.
pub fn cursor_to(column: Int, row: Int) -> Text {
  "l{"<^".repeat(22)}{">".repeat(column - 1)}{"v".repeat(row - 1)}"
}

// Returns the keys that select the piece on this square, from any mode.
pub fn select(column: Int, row: Int) -> Text { "{cursor_to(column, row)}f" }

pub fn saved(app: App) -> Text { plan_file.format(app.survey.plan) }

pub fn worded_problems(app: App) -> List<Text> {
  app.survey.problems().map(problem => wording.problem(app.survey.value, problem))
}

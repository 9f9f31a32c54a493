// How the screen is laid out, and what each key does.
import extra/term_ui as ui
import extra/tui { Key, Style }
import ./app { App }
import ./grid { Direction }
import ./panels
import ./picture
import ./scene

// The map scrolls sooner than leave less than this for what's beside and below it.
const side_columns = 30
const problem_rows = 3

// This runs again after every key or timer, so the state changes only inside a handler.
pub fn show(edit app: App) {
  ui.intercept_keys(event => {
    :key(key, :plain) = event else return false
    app.notice.clear()
    if key is :char('q') { ui.quit() } else { press(edit app, key) }
    true
  })

  problems = app.survey.problems()
  panels.heading(app, problems)
  panels.progress(app)
  ui.with_size((columns, rows) => {
    (full_columns, full_rows) = picture.full_size(app.survey.plan.room.hall)
    width = min(full_columns, max(columns - side_columns, columns / 2))
    height = max(rows - problem_rows, rows / 2)
    ui.row(height: :fixed(min(max(full_rows, height * 2 / 3), height)), gap: 2, () => {
      ui.canvas(width: :fixed(width), (edit frame) => scene.draw(edit frame, app, problems))
      ui.column(width: :fill, padding: (0, 1), () => panels.views(app))
    })

    ui.column(height: :fill, () => panels.problem_list(app, problems))
  })

  ui.label(app.notice, style: Style { color: :yellow, bold: true })
  ui.label("arrows walk  space make a stop  , . replay  tab next voter  n new  x delete")
  ui.label("u undo  q quit")
}

table direction_of(key: Key) -> Direction? {
  :up    => :north
  :right => :east
  :down  => :south
  :left  => :west
  else   => none
}

fn press(edit app: App, key: Key) {
  if direction_of(key) is some(direction) { return app.go(direction) }
  match key {
    :char(' ') | :enter => app.make_stop()
    :char(',') => app.replay_by(-1)
    :char('.') => app.replay_by(1)
    :tab => app.next_walk()
    :char('n') => app.new_walk()
    :char('x') => app.delete_walk()
    :char('u') => app.undo()
    else => {}
  }
}

// How the screen is laid out, and what each key does.
import extra/term_ui as ui
import extra/tui { Key, Run, Style }
import ./app { App, Mode, SaveFailure }
import ./grid { Direction }
import ./panels
import ./picture
import ./scene
import ./sheet
import ./spotlight

// The map scrolls sooner than leave less than this for what's beside and below it.
const side_columns = 30
const problem_rows = 3

// A panel that's shorter than this can't spare a blank row above and below its verdicts.
const padded_panel_rows = 5

const sideways_step = 10

const help = """
  Walk a voter to each stop in turn, press space there, and then take her out by
  an exit. Give each booth a voter of its own. Every walk is saved as you go, and
  is checked again whenever the furniture or the line is moved.

  Or press m to have the routes found. It mends each walk that fails, and adds a
  voter for each booth that has none. The sheet lists the routes, for taping.
  m picks one stretch at a time, so walking her by hand may still cure a problem.

  {picture.legend}
  @ the voter   • a walked square   ░░ floor with a view into the booth
  >< the line crosses the way out   Anything else in red is a problem's cause.

  A booth is private if nobody who is waiting, working or walking could see into
  it. Walls, screens and booths block a view. Desks and boxes are too low.
  Try turning a booth to face a wall, and coming to it from the side.
  Or, while moving the line's cursor, press s to put up a screen there.

  A box is watched if someone on the staff can see it, past those and the line.

  While moving furniture, press x to take the selected piece out of the hall.

  When you quit, the setup sheet is printed.
  """

// This runs again after every key or timer, so the state changes only inside a handler.
pub fn show(edit app: App) {
  if app.save_failure is some(failure) { warn_unsaved(failure) }
  match app.page {
    none => show_hall(edit app)
    some(:sheet(first_column)) => show_sheet(edit app, first_column)
    some(:help) => {
      ui.scroll("help", () => ui.text(help))
      page_keys(edit app)
    }
  }
}

// If there's no room for both, the reason gives way to the rescue copy's name.
fn warn_unsaved(failure: SaveFailure) {
  ui.row(gap: 1, style: Style { color: :red, bold: true, reverse: true }, () => {
    ui.label("NOT SAVED:", width: :fixed(10))
    ui.label(failure.reason, width: :fill)
    match failure.rescue {
      :not_needed => {}
      :kept(name) => ui.text("Kept in {name}")
      :failed(_) => ui.text("Can't write a rescue copy")
    }
  })
}

fn show_sheet(edit app: App, first_column: Size) {
  page = sheet.of(app.survey.value)
  ui.scroll("sheet", () => {
    ui.text(page.heading)
    ui.label("")
    for line in page.map { ui.label(line, first_column: first_column) }
    ui.label("")
    ui.text(page.details)
  })

  if ui.is_pressed(:left) { app.page = :sheet(max(first_column - sideways_step, 0)) }
  if ui.is_pressed(:right)
      and first_column + sideways_step < 2 * app.survey.plan.room.hall.columns {
    app.page = :sheet(first_column + sideways_step)
  }

  page_keys(edit app)
}

fn page_keys(edit app: App) {
  key_line("arrows scroll|esc back to the hall|q quit")
  if ui.is_pressed(:escape) or ui.is_pressed(:char('p')) or ui.is_pressed(:char('?')) {
    app.page = none
  }

  if ui.is_pressed(:char('q')) { ui.quit() }
}

fn show_hall(edit app: App) {
  ui.intercept_keys(event => {
    if event is :key(_, _) { app.notice.clear() }
    if event is :key(:tab, :shift) and app.focus.mode is :furniture { app.select_piece_by(-1) }
    :key(key, :plain) = event else return false
    press(edit app, key)
    true
  })

  problems = app.survey.problems()
  panels.heading(app, problems)
  panels.status(app)
  ui.with_size((columns, rows) => {
    (full_columns, full_rows) = picture.full_size(app.survey.plan.room.hall)
    width = min(full_columns, max(columns - side_columns, columns / 2))
    height = max(rows - problem_rows, rows / 2)
    ui.row(height: :fixed(min(max(full_rows, height * 2 / 3), height)), gap: 2, () => {
      ui.canvas(width: :fixed(width), (edit frame) => scene.draw(edit frame, app, problems))
      margin = if height < padded_panel_rows { 0 } else { 1 }
      ui.column(width: :fill, padding: (0, margin), () => panels.views(app))
    })

    ui.column(height: :fill, () => panels.problem_list(app, problems))
  })

  ui.label(spotlight.notice(app), style: Style { color: :yellow, bold: true })
  key_line(mode_keys(app.focus.mode))
  key_line("w walk|f furniture|l line|m mend|u undo|p setup sheet|? help|q quit")
}

table mode_keys(mode: Mode) -> Str {
  :voter     => "arrows step|space make a stop|,/. replay|tab next voter|n new|x delete"
  :furniture => "arrows nudge|r turn|tab next piece|shift-tab previous piece|x take away"
  :line      => "arrows move|space lay or lift the line|a lay or lift an aisle|s add a screen"
}

// `hints` has a | between hints, each of which begins with its key.
fn key_line(hints: Str) {
  var runs = List<Run>()
  for hint in hints.split('|') {
    (key, some(action)) = hint.cut(' ') else panic("a hint says what its key does")
    runs.push(Run { text: key, style: Style { bold: true } })
    runs.push(Run { text: " {action}  ", style: Style { dim: true } })
  }

  ui.styled_text(runs)
}

table direction_of(key: Key) -> Direction? {
  :up    => :north
  :right => :east
  :down  => :south
  :left  => :west
  else   => none
}

fn press(edit app: App, key: Key) {
  match key {
    :char('w') => app.set_mode(:voter)
    :char('f') => app.set_mode(:furniture)
    :char('l') => app.set_mode(:line)
    :char('m') => app.mend_walks()
    :char('u') => app.undo()
    :char('p') => app.page = :sheet(0)
    :char('?') => app.page = :help
    :char('q') => ui.quit()
    else => match app.focus.mode {
      :voter => press_for_voter(edit app, key)
      :furniture => press_for_furniture(edit app, key)
      :line => press_for_line(edit app, key)
    }
  }
}

fn press_for_voter(edit app: App, key: Key) {
  if direction_of(key) is some(direction) { return app.go(direction) }
  match key {
    :char(' ') | :enter => app.make_stop()
    :char(',') => app.replay_by(-1)
    :char('.') => app.replay_by(1)
    :tab => app.next_walk()
    :char('n') => app.new_walk()
    :char('x') => app.delete_walk()
    else => {}
  }
}

fn press_for_furniture(edit app: App, key: Key) {
  if direction_of(key) is some(direction) { return app.nudge(direction) }
  if key is :char('r') { app.turn() }
  if key is :char('x') { app.take_piece_away() }
  if key is :tab { app.select_piece_by(1) }
}

fn press_for_line(edit app: App, key: Key) {
  if direction_of(key) is some(direction) { return app.move_cursor(direction) }
  if key is :char(' ') | :enter { app.toggle_tape(:waiting) }
  if key is :char('a') { app.toggle_tape(:aisle) }
  if key is :char('s') { app.put_up_screen() }
}

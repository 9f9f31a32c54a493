// What the screen shows, and what each key does.
import extra/term_ui as ui
import extra/tui { Style }
import ./app { App }
import ./grid { Square }
import ./picture

// This runs again after every key or timer, so the state changes only inside a handler.
pub fn show(edit app: App) {
  hall = app.survey.plan.room.hall
  ui.label(app.survey.plan.title, style: Style { bold: true })
  ui.canvas((edit frame) => {
    window = picture.window_around(hall, Square { column: 1, row: 1 }, frame)
    picture.draw(
      edit frame,
      hall,
      window,
      square => picture.room_tile(app.survey.plan.room, square),
    )
  })

  if ui.is_pressed(:char('q'), help: "quit") { ui.quit() }
  ui.key_help()
}

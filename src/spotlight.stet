// What the screen singles out, going by the selected voter and where she stands.
import ./app { App }
import ./furniture { Kind }
import ./stopping
import ./watching { Onlooker }

// Returns the booth where the selected voter marks her ballot, if her walk has got to one.
pub fn her_booth(app: App) -> Size? { her_piece(app, :booth) }

// Returns the box where she casts it, if her walk has got to one.
pub fn her_box(app: App) -> Size? { her_piece(app, :box) }

fn her_piece(app: App, kind: Kind) -> Size? {
  so_far = try app.walk_so_far()
  walk = app.survey.plan.walks[app.focus.walk].value
  stopping.piece_at_step(app.survey.plan, walk, kind, so_far.steps.size - 1)
}

// Returns the booth whose view is shown: hers while she's walking, or else the nearest.
pub fn booth_in_focus(app: App) -> Size? {
  if app.focus.mode is :voter and her_booth(app) is some(booth) { return booth }
  pieces = app.survey.plan.room.pieces
  center = app.center()
  nearest = try pieces.find_min_by(piece => (piece.kind is not :booth, piece.at.steps_to(center)))
  if pieces[nearest].kind is :booth { nearest } else { none }
}

// Returns the labels of the booths that she overlooks from where she stands.
pub fn booths_she_overlooks(app: App) -> List<Text> {
  walk = app.walk_so_far() else return []
  her = Onlooker { at: walk.end(), role: :voter(walk.name) }
  var labels = List<Text>()
  for index, audience in app.survey.audiences {
    if audience is :booth(onlookers) and onlookers.has(her) {
      labels.push(app.survey.plan.room.pieces[index].label())
    }
  }

  labels
}

// Returns the last key's notice, or else any reminder about the voter who is being walked.
pub fn notice(app: App) -> Text {
  if app.notice.is_empty()
      and app.focus.mode is :voter
      and app.survey.plan.walks.get(app.focus.walk) is some(walk)
      and app.reminders.about(walk.name) is some(reminder) {
    return reminder
  }

  app.notice
}

// The state of the interface, which knows nothing of the screen. What a volunteer can do to the
// plan is in the parts.
part app/history, app/walking, app/arranging

import ./furniture { Piece, unused_screen_name }
import ./grid { Direction, Square, clockwise }
import ./hall { Tape }
import ./mending
import ./plan { Change, Needed, Plan, alters_only_pieces, has_every_stop, is_needed }
import ./reminder { Reminders }
import ./room { Obstacle, is_vacant }
import ./route
import ./survey { Survey }
import ./walk { Walk, unused_name }
import ./wording

// What the arrow keys move.
pub type Mode = voter | furniture | line

// A page to read, which covers the map while it's open.
pub type Page = sheet(first_column: Size) | help

// What the volunteer is looking at. `step` is how far along her walk the voter was last put, which
// may be past where the furniture now lets her get.
pub data Focus {
  mode: Mode = :voter,
  walk: Size = 0,
  step: Size = 0,
  piece: Size = 0,
  cursor: Square = Square { column: 1, row: 1 },
}

// Why the plan isn't in its own file, and what has become of it instead.
pub data SaveFailure { reason: Text, rescue: RescueOutcome }
pub type RescueOutcome = not_needed | kept(name: Text) | failed(reason: Text)

// The whole App is copied at each key, so what's large is Frozen.
pub type App {
  pub readonly survey: Frozen<Survey>,
  pub readonly focus: Focus = Focus {},
  pub page: Page? = none,
  pub notice: Text = "",
  pub save_failure: SaveFailure? = none,
  pub readonly has_made_change: Bool = false,  // even one that has been undone
  pub readonly reminders: Reminders = Reminders.new(),
  history: List<Frozen<Undo>> = [],
}

pub fn App.new(take plan: Plan) -> App {
  var app = App { survey: Frozen.of(Survey.new(plan)) }
  app.select_walk(0)
  app
}

fn App.tell(edit self, message: Str) { @notice = message }

// The piece or the square that's selected is the one nearest to what was being moved before.
pub fn App.set_mode(edit self, mode: Mode) {
  center = @center()
  if mode == @focus.mode { return }
  @focus.mode = mode
  @focus.cursor = center
  @focus.piece = @survey.plan.room.pieces.find_min_by(piece => piece.at.steps_to(center))
    else panic("every stop has a piece")
}

// Returns the square of whatever the arrow keys are moving.
pub fn App.center(self) -> Square {
  match @focus.mode {
    :voter => @walk_so_far()?.end() else @survey.plan.room.hall.entrances()[0]
    :furniture => @selected_piece().at
    :line => @focus.cursor
  }
}

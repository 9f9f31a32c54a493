// The state of the interface, and what a volunteer can do to it. It knows nothing of the screen.
part app/walking, app/arranging

import ./furniture { Piece, unused_screen_name }
import ./grid { Direction, Square, clockwise }
import ./hall { Tape }
import ./mending
import ./plan { Change, Needed, Plan, has_every_stop, is_needed }
import ./reminder { Reminders }
import ./room { Obstacle, is_vacant }
import ./route
import ./survey { Survey }
import ./walk { Walk, unused_name }
import ./wording

// What the arrow keys move.
pub type Mode = voter | furniture | line

// A page to read, which covers the map while it's open.
pub type Page = sheet(first_column: Size) | help

// What the volunteer is looking at. `step` is how far along her walk the voter was last put, which
// may be past where the furniture now lets her get.
pub data Focus {
  mode: Mode = :voter,
  walk: Size = 0,
  step: Size = 0,
  piece: Size = 0,
  cursor: Square = Square { column: 1, row: 1 },
}

// Why the plan isn't in its own file, and what has become of it instead.
pub data SaveFailure { reason: Text, rescue: RescueOutcome }
pub type RescueOutcome = not_needed | kept(name: Text) | failed(reason: Text)

type Undo { change: Change, focus: Focus, reminders: Reminders }

// The whole App is copied at each key, so what's large is Frozen.
pub type App {
  pub readonly survey: Frozen<Survey>,
  pub readonly focus: Focus = Focus {},
  pub page: Page? = none,
  pub notice: Text = "",
  pub save_failure: SaveFailure? = none,
  pub readonly has_made_change: Bool = false,  // even one that has been undone
  pub readonly reminders: Reminders = Reminders.new(),
  history: List<Frozen<Undo>> = [],
}

pub fn App.new(take plan: Plan) -> App {
  var app = App { survey: Frozen.of(Survey.new(plan)) }
  app.select_walk(0)
  app
}

// Every change to the plan comes through here or through `undo`. Returns false if it's refused.
fn App.change(edit self, take change: Change) -> ignorable Bool {
  before = @survey
  reverse = @apply(change) catch refusal {
    @tell(match refusal {
      Obstacle(obstacle) => "There's no room: {obstacle} is in the way."
      Needed(piece) => "A stop needs {piece.label}, and no other will do, so it stays."
    })

    return false
  }

  @history.push(Frozen.of(Undo { change: reverse, focus: @focus, reminders: @reminders }))
  @reminders = @reminders.after_change(before.value, @survey.value)
  true
}

pub fn App.undo(edit self) {
  spec before = old @survey.plan

  claim if (old @history).last() is some(latest) {
    @focus == latest.focus and match latest.change {
      :insert(index, piece) => alters_only_pieces(before, @survey.plan)
        and @survey.plan.room.pieces
          == before.room.pieces[..index] + [piece] + before.room.pieces[index..]
      :remove(index) => alters_only_pieces(before, @survey.plan)
        and @survey.plan.room.pieces
          == before.room.pieces[..index] + before.room.pieces[index + 1..]
      else => true
    }
  }

  last = @history.pop() else return @tell("There's nothing to undo.")
  _ = @apply(last.change) catch _ { panic("what was there before still fits") }
  @focus = last.focus
  @reminders = last.reminders
}

fn App.apply(edit self, take change: Change) -> Change {
  var plan = copy @survey.plan
  reverse = plan.apply(change)
  @has_made_change = @has_made_change or plan != @survey.plan
  @survey = Frozen.of(Survey.new(plan))
  reverse
}

fn App.tell(edit self, message: Str) { @notice = message }

// The piece or the square that's selected is the one nearest to what was being moved before.
pub fn App.set_mode(edit self, mode: Mode) {
  center = @center()
  if mode == @focus.mode { return }
  @focus.mode = mode
  @focus.cursor = center
  @focus.piece = @survey.plan.room.pieces.find_min_by(piece => piece.at.steps_to(center))
    else panic("every stop has a piece")
}

// Returns the square of whatever the arrow keys are moving.
pub fn App.center(self) -> Square {
  match @focus.mode {
    :voter => @walk_so_far()?.end() else @survey.plan.room.hall.entrances()[0]
    :furniture => @selected_piece().at
    :line => @focus.cursor
  }
}

spec fn alters_only_pieces(before: Plan, after: Plan) -> Bool {
  identical(after, Plan { ..before, room: after.room })
    and identical(after.room.hall, before.room.hall)
}

// This is here to be proved: one u after either key's change gives back the plan that there was.
pub fn undo_takes_back(take app: App, is_screen: Bool) -> ProofOnly<Bool> {
  claim result

  spec before = app.survey.plan
  spec focus = app.focus
  count = app.survey.plan.room.pieces.size
  if is_screen { app.put_up_screen() } else { app.take_piece_away() }
  if app.survey.plan.room.pieces.size != count { app.undo() }
  proof_only(
    alters_only_pieces(before, app.survey.plan)
      and app.survey.plan.room.pieces == before.room.pieces
      and app.focus == focus
  )
}

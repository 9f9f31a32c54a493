// How the plan is changed, and how a change is taken back.
part of app

// The change that reverses one, and what else to put back along with it.
type Undo { change: Change, focus: Focus, reminders: Reminders }

// Every change to the plan comes through here or through `undo`. Returns false if it's refused.
fn App.change(edit self, take change: Change) -> ignorable Bool {
  before = @survey
  reverse = @apply(change) catch refusal {
    @tell(match refusal {
      Obstacle(obstacle) => "There's no room: {obstacle} is in the way."
      Needed(piece) => "A stop needs {piece.label}, and no other will do, so it stays."
    })

    return false
  }

  @history.push(Frozen.of(Undo { change: reverse, focus: @focus, reminders: @reminders }))
  @reminders = @reminders.after_change(before.value, @survey.value)
  true
}

pub fn App.undo(edit self) {
  spec before = old @survey.plan

  claim if (old @history).last() is some(latest) {
    @focus == latest.focus and match latest.change {
      :insert(index, piece) => alters_only_pieces(before, @survey.plan)
        and @survey.plan.room.pieces
          == before.room.pieces[..index] + [piece] + before.room.pieces[index..]
      :remove(index) => alters_only_pieces(before, @survey.plan)
        and @survey.plan.room.pieces
          == before.room.pieces[..index] + before.room.pieces[index + 1..]
      else => true
    }
  }

  last = @history.pop() else return @tell("There's nothing to undo.")
  _ = @apply(last.change) catch _ { panic("what was there before still fits") }
  @focus = last.focus
  @reminders = last.reminders
}

fn App.apply(edit self, take change: Change) -> Change {
  var plan = copy @survey.plan
  reverse = plan.apply(change)
  @has_made_change = @has_made_change or plan != @survey.plan
  @survey = Frozen.of(Survey.new(plan))
  reverse
}

// This and the next are here to be proved. A lemma can't call a method that edits the app.
pub fn undo_takes_down_a_screen(take app: App) -> ProofOnly<Bool> {
  claim result

  spec before = app
  count = app.survey.plan.room.pieces.size
  app.put_up_screen()
  if app.survey.plan.room.pieces.size != count { app.undo() }
  proof_only(has_same_plan_and_focus(before, app))
}

pub fn undo_brings_back_a_piece(take app: App) -> ProofOnly<Bool> {
  claim result

  spec before = app
  count = app.survey.plan.room.pieces.size
  app.take_piece_away()
  if app.survey.plan.room.pieces.size != count { app.undo() }
  proof_only(has_same_plan_and_focus(before, app))
}

spec fn has_same_plan_and_focus(before: App, after: App) -> Bool {
  alters_only_pieces(before.survey.plan, after.survey.plan)
    and after.survey.plan.room.pieces == before.survey.plan.room.pieces
    and after.focus == before.focus
}

// The state of the interface, and what a volunteer can do to it. It knows nothing of the screen.
import ./furniture { Kind, Piece, unused_screen_name }
import ./grid { Direction, Square, clockwise }
import ./hall { Tape }
import ./mending
import ./plan { Change, Needed, Plan, has_every_stop, is_needed }
import ./reminder { Reminders }
import ./room { Obstacle, is_vacant }
import ./route
import ./survey { Survey }
import ./walk { Walk, unused_name }
import ./watching { Onlooker }
import ./wording

// What the arrow keys move.
pub type Mode = voter | furniture | line

// A page to read, which covers the map while it's open.
pub type Page = sheet(first_column: Size) | help

// What the volunteer is looking at. `step` is how far along her walk the voter was last put, which
// may be past where the furniture now lets her get.
pub data Focus {
  mode: Mode = :voter,
  walk: Size = 0,
  step: Size = 0,
  piece: Size = 0,
  cursor: Square = Square { column: 1, row: 1 },
}

// Why the plan isn't in its own file, and what has become of it instead.
pub data SaveFailure { reason: Text, rescue: RescueOutcome }
pub type RescueOutcome = not_needed | kept(name: Text) | failed(reason: Text)

type Undo { change: Change, focus: Focus, reminders: Reminders }

// The whole App is copied at each key, so what's large is Frozen.
pub type App {
  pub readonly survey: Frozen<Survey>,
  pub readonly focus: Focus = Focus {},
  pub page: Page? = none,
  pub notice: Text = "",
  pub save_failure: SaveFailure? = none,
  pub readonly has_made_change: Bool = false,  // even one that has been undone
  pub readonly reminders: Reminders = Reminders.new(),
  history: List<Frozen<Undo>> = [],
}

pub fn App.new(take plan: Plan) -> App {
  var app = App { survey: Frozen.of(Survey.new(plan)) }
  app.select_walk(0)
  app
}

// Every change to the plan comes through here or through `undo`. Returns false if it's refused.
fn App.change(edit self, take change: Change) -> ignorable Bool {
  before = @survey
  reverse = @apply(change) catch refusal {
    @tell(match refusal {
      Obstacle(obstacle) => "There's no room: {obstacle} is in the way."
      Needed(piece) => "A stop needs {piece.label}, and no other will do, so it stays."
    })

    return false
  }

  @history.push(Frozen.of(Undo { change: reverse, focus: @focus, reminders: @reminders }))
  @reminders = @reminders.after_change(before.value, @survey.value)
  true
}

pub fn App.undo(edit self) {
  spec before = old @survey.plan

  claim if (old @history).last() is some(latest) {
    @focus == latest.focus and match latest.change {
      :insert(index, piece) => alters_only_pieces(before, @survey.plan)
        and @survey.plan.room.pieces
          == before.room.pieces[..index] + [piece] + before.room.pieces[index..]
      :remove(index) => alters_only_pieces(before, @survey.plan)
        and @survey.plan.room.pieces
          == before.room.pieces[..index] + before.room.pieces[index + 1..]
      else => true
    }
  }

  last = @history.pop() else return @tell("There's nothing to undo.")
  _ = @apply(last.change) catch _ { panic("what was there before still fits") }
  @focus = last.focus
  @reminders = last.reminders
}

fn App.apply(edit self, take change: Change) -> Change {
  var plan = copy @survey.plan
  reverse = plan.apply(change)
  @has_made_change = @has_made_change or plan != @survey.plan
  @survey = Frozen.of(Survey.new(plan))
  reverse
}

fn App.tell(edit self, message: Str) { @notice = message }

// Returns the selected walk, as far as where the voter now stands.
pub fn App.walk_so_far(self) -> Walk? {
  var walk = copy (try @survey.plan.walks.get(@focus.walk)).value
  walk.cut_after(min(@focus.step, @last_good_step()))
  walk
}

fn App.last_good_step(self) -> Size {
  :broken(step, _) =
    @survey.outcomes[@focus.walk] else return @survey.plan.walks[@focus.walk].steps.size - 1
  max(step, 1) - 1
}

// A finished walk is shown from its start, and any other from where it needs work.
fn App.select_walk(edit self, index: Size) {
  @focus.walk = index
  outcome = @survey.outcomes.get(index) else return
  @focus.step = if outcome is :finished { 0 } else { @last_good_step() }
}

pub fn App.next_walk(edit self) {
  count = @survey.plan.walks.size
  if count > 0 { @select_walk((@focus.walk + 1) % count) }
}

// If the selected voter hasn't left the doorway, this moves her to the next entrance instead.
pub fn App.new_walk(edit self) {
  entrances = @survey.plan.room.hall.entrances()
  var walks = copy @survey.plan.walks
  if walks.get(@focus.walk) is some(current) and current.steps.size == 1 {
    next = if entrances.find(current.end()) is some(index) {
      (index + 1) % entrances.size
    } else {
      0
    }

    return @replace_walk(Walk.new(current.name, entrances[next]))
  }

  walks.push(Frozen.of(Walk.new(unused_name(walks), entrances[0])))
  index = walks.size - 1
  @change(:walks(walks))
  @select_walk(index)
  if entrances.size > 1 { @tell("Press n again to try another entrance.") }
}

pub fn App.delete_walk(edit self) {
  if @survey.plan.walks.is_empty() { return }
  var walks = copy @survey.plan.walks
  removed = walks.remove(@focus.walk)
  @change(:walks(walks))
  @select_walk(0)
  @tell("{removed.name}'s walk was deleted. Press u to get it back.")
}

// Mends the walks that don't pass and adds the voters who are missing, all as one change.
pub fn App.mend_walks(edit self) {
  spec before = old @survey.plan

  claim identical(@survey.plan, Plan { ..before, walks: @survey.plan.walks })
  claim mending.keeps_voters(before, @survey.plan.walks)
  claim mending.leaves_nothing_undone(before, @survey.plan.walks)

  done = mending.mend(@survey.value)
  counts = "Walks: {done.mended} mended, {done.added} added, {done.failing} left failing."
  if done.mended + done.added == 0 { return @tell(counts) }

  is_hers_new = done.walks.get(@focus.walk) != @survey.plan.walks.get(@focus.walk)
  @change(:walks(done.walks))
  if is_hers_new { @select_walk(@focus.walk) }
  @tell("{counts} Press u to take that back.")
}

pub fn App.go(edit self, direction: Direction) {
  var walk = @walk_so_far() else return @tell("Press n to bring in a voter.")
  walk.go(direction)
  @take_step(walk)
}

pub fn App.make_stop(edit self) {
  var walk = @walk_so_far() else return @tell("Press n to bring in a voter.")
  walk.make_stop()
  @take_step(walk)
}

// `walk` is her walk so far, with one more step. If her saved walk goes the same way it's kept, and
// otherwise this takes its place.
fn App.take_step(edit self, take walk: Walk) {
  outcome = route.replay(@survey.plan.room, @survey.plan.stops, walk)
  if outcome is :broken(step, fault) {
    return @tell("{walk.name} {wording.fault(@survey.value, walk.steps[step].at, fault)}.")
  }

  newest = walk.steps.size - 1
  saved = @survey.plan.walks[@focus.walk].steps.get(newest)
  if outcome is :finished { @tell("{walk.name} has voted. Press n for another voter.") }
  if saved == some(walk.steps[newest]) {
    @focus.step = newest
  } else {
    if saved is not none {
      @tell("{walk.name} goes a new way from here. Press u for the old one.")
    }

    @replace_walk(walk)
  }
}

fn App.replace_walk(edit self, take walk: Walk) {
  last = walk.steps.size - 1
  var walks = copy @survey.plan.walks
  walks[@focus.walk] = Frozen.of(walk)
  @change(:walks(walks))
  @focus.step = last
}

// Moves her along her saved walk without changing it, until it ends or is broken.
pub fn App.replay_by(edit self, steps: Int) {
  walk = @walk_so_far() else return
  @focus.step = (walk.steps.size - 1 + steps).clamp(0, @last_good_step())
}

// The piece or the square that's selected is the one nearest to what was being moved before.
pub fn App.set_mode(edit self, mode: Mode) {
  center = @center()
  if mode == @focus.mode { return }
  @focus.mode = mode
  @focus.cursor = center
  @focus.piece = @survey.plan.room.pieces.find_min_by(piece => piece.at.steps_to(center))
    else panic("every stop has a piece")
}

pub fn App.selected_piece(self) -> read Piece { @survey.plan.room.pieces[@focus.piece] }

// Returns the square of whatever the arrow keys are moving.
pub fn App.center(self) -> Square {
  match @focus.mode {
    :voter => @walk_so_far()?.end() else @survey.plan.room.hall.entrances()[0]
    :furniture => @selected_piece().at
    :line => @focus.cursor
  }
}

pub fn App.select_piece_by(edit self, offset: Int) {
  @focus.piece = (@focus.piece + offset).floor_mod(@survey.plan.room.pieces.size)
}

pub fn App.nudge(edit self, direction: Direction) {
  piece = @selected_piece()
  @change(:place(@focus.piece, Piece { ..piece, at: piece.at.toward(direction) }))
}

// A long piece turns about its top or left end.
pub fn App.turn(edit self) {
  piece = @selected_piece()
  if not piece.kind.has_front { return @tell("There's no front or back to {piece.label()}.") }
  @change(:place(@focus.piece, Piece { ..piece, facing: clockwise(piece.facing) }))
}

pub fn App.take_piece_away(edit self) {
  spec before = old @survey.plan
  spec index = old @focus.piece

  claim alters_only_pieces(before, @survey.plan)
  claim @survey.plan.room.pieces
    == if is_needed(before, index) {
      before.room.pieces
    } else {
      before.room.pieces[..index] + before.room.pieces[index + 1..]
    }

  // However it's decided what may go, no stop loses its last piece, and some piece is selected.
  claim if has_every_stop(before) { has_every_stop(@survey.plan) }
  claim if has_every_stop(before) and before.stops.size > 0 {
    @focus.piece < @survey.plan.room.pieces.size
  }

  label = @selected_piece().label()
  if not @change(:remove(@focus.piece)) { return }
  if @focus.piece == @survey.plan.room.pieces.size { @focus.piece = 0 }
  @tell("Took away {label}. Press u to bring it back.")
}

pub fn App.move_cursor(edit self, direction: Direction) {
  next = @focus.cursor.toward(direction)
  if @survey.plan.room.hall.has(next) { @focus.cursor = next }
}

// Lays this tape at the cursor, or lifts it if it's already there.
pub fn App.toggle_tape(edit self, tape: Tape) {
  is_there = @survey.plan.room.hall.ground(@focus.cursor) == tape
  @change(:tape(@focus.cursor, if is_there { :floor } else { tape }))
}

pub fn App.put_up_screen(edit self) {
  spec before = old @survey.plan
  spec count = before.room.pieces.size

  claim alters_only_pieces(before, @survey.plan) and @focus == old @focus
  claim if is_vacant(before.room.hall, before.room.pieces, count, @focus.cursor) {
    @survey.plan.room.pieces.size == count + 1
      and @survey.plan.room.pieces[..count] == before.room.pieces
      and is_new_screen(@survey.plan.room.pieces[count], before.room.pieces, @focus.cursor)
  } else {
    @survey.plan.room.pieces == before.room.pieces
  }

  pieces = @survey.plan.room.pieces
  screen = Piece { kind: :screen, name: unused_screen_name(pieces), at: @focus.cursor }
  if @change(:insert(pieces.size, screen)) { @tell("Put up {screen.label()} at {screen.at}.") }
}

spec fn is_new_screen(piece: Piece, others: [Piece], at: Square) -> Bool {
  piece == Piece { kind: :screen, name: piece.name, at, facing: :south, length: 1 }
    and every other in others { other.name != piece.name }
}

spec fn alters_only_pieces(before: Plan, after: Plan) -> Bool {
  identical(after, Plan { ..before, room: after.room })
    and identical(after.room.hall, before.room.hall)
}

// This is here to be proved: one u after either key's change gives back the plan that there was.
pub fn undo_takes_back(take app: App, is_screen: Bool) -> ProofOnly<Bool> {
  claim result

  spec before = app.survey.plan
  spec focus = app.focus
  count = app.survey.plan.room.pieces.size
  if is_screen { app.put_up_screen() } else { app.take_piece_away() }
  if app.survey.plan.room.pieces.size != count { app.undo() }
  proof_only(
    alters_only_pieces(before, app.survey.plan)
      and app.survey.plan.room.pieces == before.room.pieces
      and app.focus == focus
  )
}

// The keys that arrange the room: its furniture, its tape and new screens.
part of app

pub fn App.selected_piece(self) -> read Piece { @survey.plan.room.pieces[@focus.piece] }

pub fn App.select_piece_by(edit self, offset: Int) {
  @focus.piece = (@focus.piece + offset).floor_mod(@survey.plan.room.pieces.size)
}

pub fn App.nudge(edit self, direction: Direction) {
  piece = @selected_piece()
  @change(:place(@focus.piece, Piece { ..piece, at: piece.at.toward(direction) }))
}

// A long piece turns about its top or left end.
pub fn App.turn(edit self) {
  piece = @selected_piece()
  if not piece.kind.has_front { return @tell("There's no front or back to {piece.label()}.") }
  @change(:place(@focus.piece, Piece { ..piece, facing: clockwise(piece.facing) }))
}

pub fn App.take_piece_away(edit self) {
  spec before = old @survey.plan
  spec index = old @focus.piece

  claim alters_only_pieces(before, @survey.plan)
  claim @survey.plan.room.pieces
    == if is_needed(before, index) {
      before.room.pieces
    } else {
      before.room.pieces[..index] + before.room.pieces[index + 1..]
    }

  // However it's decided what may go, no stop loses its last piece, and some piece is selected.
  claim if has_every_stop(before) { has_every_stop(@survey.plan) }
  claim if has_every_stop(before) and before.stops.size > 0 {
    @focus.piece < @survey.plan.room.pieces.size
  }

  label = @selected_piece().label()
  if not @change(:remove(@focus.piece)) { return }
  if @focus.piece == @survey.plan.room.pieces.size { @focus.piece = 0 }
  @tell("Took away {label}. Press u to bring it back.")
}

pub fn App.move_cursor(edit self, direction: Direction) {
  next = @focus.cursor.toward(direction)
  if @survey.plan.room.hall.has(next) { @focus.cursor = next }
}

// Lays this tape at the cursor, or lifts it if it's already there.
pub fn App.toggle_tape(edit self, tape: Tape) {
  is_there = @survey.plan.room.hall.ground(@focus.cursor) == tape
  @change(:tape(@focus.cursor, if is_there { :floor } else { tape }))
}

pub fn App.put_up_screen(edit self) {
  spec before = old @survey.plan
  spec count = before.room.pieces.size

  claim alters_only_pieces(before, @survey.plan) and @focus == old @focus
  claim if is_vacant(before.room.hall, before.room.pieces, count, @focus.cursor) {
    @survey.plan.room.pieces.size == count + 1
      and @survey.plan.room.pieces[..count] == before.room.pieces
      and is_new_screen(@survey.plan.room.pieces[count], before.room.pieces, @focus.cursor)
  } else {
    @survey.plan.room.pieces == before.room.pieces
  }

  pieces = @survey.plan.room.pieces
  screen = Piece { kind: :screen, name: unused_screen_name(pieces), at: @focus.cursor }
  if @change(:insert(pieces.size, screen)) { @tell("Put up {screen.label()} at {screen.at}.") }
}

spec fn is_new_screen(piece: Piece, others: [Piece], at: Square) -> Bool {
  piece == Piece { kind: :screen, name: piece.name, at, facing: :south, length: 1 }
    and every other in others { other.name != piece.name }
}

// The live map: the room, with the walks, one booth's sight lines and the trouble drawn over it.
import extra/tui { Frame, Style }
import ./app { App }
import ./grid { Square }
import ./picture { Tile }
import ./room { Room }
import ./sight
import ./spotlight
import ./survey { Problem }

const alarm = Style { color: :red, bold: true, reverse: true }
const in_view = Style { color: :red }
const selected = Style { color: :yellow, bold: true, reverse: true }
const voter_style = Style { color: :green, bold: true, reverse: true }

// What's drawn over the room, by square.
fn overlay(app: App, problems: [Problem]) -> Map<Square, Tile> {
  survey = app.survey.value
  room = survey.plan.room
  var tiles = Map<Square, Tile>()
  for walk in survey.plan.walks { picture.add_trail(edit tiles, room, walk.steps) }

  walked = app.walk_so_far()
  if walked is some(walk) {
    picture.add_trail(edit tiles, room, walk.steps, Style { color: :green })
  }

  var alarming = List<Square>()
  for problem in problems {
    if problem is not :untried(_) { alarming.append(survey.squares_of(problem)) }
  }

  if spotlight.booth_in_focus(app) is some(booth) and survey.audiences[booth] is :booth(onlookers) {
    alarming.append(onlookers.map(person => person.at))
  }

  for square in alarming { restyle(edit tiles, room, square, alarm) }
  for square in survey.crossings { tiles[square] = Tile { glyph: "><", style: alarm } }
  if walked is some(walk) { tiles[walk.end()] = Tile { glyph: "@ ", style: voter_style } }

  if app.focus.mode is :line { restyle(edit tiles, room, app.focus.cursor, selected) }
  if app.focus.mode is :furniture {
    piece = app.selected_piece()
    for offset in 0..piece.length { restyle(edit tiles, room, piece.square(offset), selected) }
  }

  tiles
}

fn restyle(edit tiles: Map<Square, Tile>, room: Room, square: Square, style: Style) {
  tiles.get_or_insert_by(square, () => picture.room_tile(room, square)).style = style
}

pub fn draw(edit frame: Frame, app: App, problems: [Problem]) {
  room = app.survey.plan.room
  tiles = overlay(app, problems)
  booth = spotlight.booth_in_focus(app)
  window = picture.window_around(room.hall, app.center(), frame)
  picture.draw(edit frame, room.hall, window, square => {
    if tiles.get(square) is some(tile) { return tile }
    if booth is some(index)
        and room.is_bare(square)
        and sight.sees_surface(room, square, room.pieces[index]) {
      return Tile { glyph: "░░", style: in_view }
    }

    picture.room_tile(room, square)
  })
}

// The text of a plan, which volunteers write by hand. README.md describes it.
import ./furniture { Kind, Length, Piece }
import ./grid { Direction, Square }
import ./hall { Ground, Hall }
import ./plan { Plan }
import ./room { Room }
import ./route { Stop }
import ./walk { Walk }

const stop_symbol = '*'

// `line` is none if the mistake is something that the plan leaves out.
pub data Mistake { line: Int?, message: Text }

pub Mistake is Shown {
  fn text(self) -> Text {
    if @line is some(number) { "line {number}: {@message}" } else { @message }
  }
}

// A line of the file, split after its first word.
type Line { number: Int, keyword: Text, rest: Text }

fn Line.mistake(self, message: Str) -> Mistake { Mistake { line: @number, message } }

fn missing(what: Str) -> Mistake { Mistake { line: none, message: "the plan has no {what}" } }

pub fn parse(text: Str) -> Plan {
  lines = split_lines(text)
  start = lines.find_where(line => line.keyword == "map") else fail missing("map")
  length = lines[start..].find_where(line => line.keyword == "end")
    else fail lines[start].mistake("the map needs a line after it that says end")
  var room = Room.new(parse_map(lines[start], lines[start + 1..start + length]))

  var title: Text? = none, notes = List<Text>()
  var stops: Line? = none, walks = List<Frozen<Walk>>()
  for line in lines[..start] + lines[start + length + 1..] {
    match line.keyword {
      "title" if title is none => title = line.rest
      "note" => notes.push(line.rest)
      "stops" if stops is none => stops = line
      "walk" => walks.push(Frozen.of(parse_walk(line, room.hall, walks)))
      "title" | "map" | "stops" => fail line.mistake("the plan already has a {line.keyword} line")
      else => add_piece(edit room, line)
    }
  }

  if room.hall.entrances().is_empty() { fail missing("entrance") }
  if not room.hall.features.any((_, ground) => ground.is_exit()) { fail missing("exit") }

  Plan {
    title: title else fail missing("title"),
    notes,
    stops: parse_stops(stops else fail missing("stops"), room),
    room,
    walks,
  }
}

// Leaves out blank lines, and makes the space between words a single one.
fn split_lines(text: Str) -> List<Line> {
  var lines = List<Line>()
  for index, source in text.trim_prefix("\u{feff}").lines() {
    words = source.words().list()
    keyword = words.first() else continue
    line = Line { number: index + 1, keyword, rest: words[1..].join(" ") }
    if words.any(word => word.char_list().any(char => char.is_unsafe_to_print())) {
      fail line.mistake("there's a control character")
    }

    if keyword is "map" | "end" and words.size > 1 {
      fail line.mistake("{keyword} should be alone on its line")
    }

    lines.push(line)
  }

  lines
}

fn parse_map(heading: Line, rows: [Line]) -> Hall {
  top = rows.first() else fail heading.mistake("the map is empty")
  var hall = Hall.new(top.keyword.char_count(), rows.size)
  for row, line in rows {
    symbols = line.keyword.char_list()
    if symbols.size != hall.columns or not line.rest.is_empty() {
      fail line.mistake("each row of the map needs {hall.columns} squares, with no spaces")
    }

    for column, symbol in symbols {
      ground = Ground.all.first_where(each => each.symbol == symbol)
        else fail line.mistake("{symbol} isn't one of the map's symbols")
      hall.set_ground(Square { column: column + 1, row: row + 1 }, ground)
    }
  }

  hall
}

// Reads a line such as "desk Register at 4,2 facing south length 3".
fn add_piece(edit room: Room, line: Line) {
  kind =
    Kind.from_name(line.keyword) else fail line.mistake("a line can't begin with {line.keyword}")
  words = line.rest.words().list()
  word_count = 3 + (if kind.has_front { 2 } else { 0 }) + (if kind.is_long { 2 } else { 0 })
  if words.size != word_count or words[1] != "at" { fail line.mistake(usage(kind)) }

  var piece = Piece { kind, name: words[0], at: parse_square(line, room.hall, words[2]) }
  if kind.has_front {
    ("facing", some(facing)) =
      (words[3], Direction.from_name(words[4])) else fail line.mistake(usage(kind))
    piece.facing = facing
  }

  if kind.is_long {
    ("length", some(length)) = (words[5], words[6].to_int()) else fail line.mistake(usage(kind))
    piece.length = Length.of(length) else fail line.mistake("a length is 1 or more")
  }

  if room.pieces.any(other => other.name == piece.name) or Kind.from_name(piece.name) is not none {
    fail line.mistake("the name {piece.name} is taken")
  }

  label = piece.label()
  room.add(piece) catch obstacle { fail line.mistake("{label} runs into {obstacle}") }
}

fn usage(kind: Kind) -> Text {
  facing = if kind.has_front { " facing north|east|south|west" } else { "" }
  length = if kind.is_long { " length SQUARES" } else { "" }
  "expected {kind.name} NAME at COLUMN,ROW{facing}{length}"
}

fn parse_square(line: Line, hall: Hall, word: Str) -> Square {
  numbers = word.split(',').map(part => part.to_int())
  [some(column), some(row)] = numbers else fail line.mistake("expected COLUMN,ROW, not {word}")
  square = Square { column, row }
  if not hall.has(square) { fail line.mistake("{square} isn't on the map") }
  square
}

// Reads a line such as "stops Register booth box".
fn parse_stops(line: Line, room: Room) -> List<Stop> {
  var stops = List<Stop>()
  for word in line.rest.words() {
    stop: Stop = if Kind.from_name(word) is some(kind) { :any_of(kind) } else { :named(word) }
    if not room.pieces.any(piece => stop.accepts(piece)) {
      fail line.mistake("{word} isn't a desk, a booth or a box in this plan")
    }

    stops.push(stop)
  }

  if stops.is_empty() { fail line.mistake("no stops are listed") }
  stops
}

// Reads a line such as "walk Ada from 1,5 >>*^^>*". It needn't suit the furniture.
fn parse_walk(line: Line, hall: Hall, earlier: [Frozen<Walk>]) -> Walk {
  words = line.rest.words().list()
  [name, "from", start, ..] =
    words else fail line.mistake("expected walk NAME from COLUMN,ROW MOVES")
  if earlier.any(other => other.name == name) { fail line.mistake("the name {name} is taken") }

  var walk = Walk.new(name, parse_square(line, hall, start))
  for symbol in words[3..].join("").chars {
    if symbol == stop_symbol {
      walk.make_stop()
    } else {
      walk.go(
        Direction.all.first_where(direction => direction.arrow == symbol)
          else fail line.mistake("a move is one of ^ > v < *, not {symbol}")
      )
    }
  }

  walk
}

// Returns text that `parse` reads as the same plan.
pub fn format(plan: Plan) -> Text {
  hall = plan.room.hall
  var text = "title {plan.title}\n"
  for note in plan.notes { text.add("note {note}\n") }

  text.add("\nmap\n")
  for row in 1..=hall.rows {
    for column in 1..=hall.columns { text.push_char(hall.ground(Square { column, row }).symbol) }
    text.add("\n")
  }

  text.add("end\n\n")
  for piece in plan.room.pieces { text.add("{format_piece(piece)}\n") }
  text.add("\nstops {plan.stops.map(stop => format_stop(stop)).join(" ")}\n\n")
  for walk in plan.walks { text.add("{format_walk(walk.value)}\n") }
  text
}

fn format_piece(piece: Piece) -> Text {
  facing = if piece.kind.has_front { " facing {piece.facing.name}" } else { "" }
  length = if piece.kind.is_long { " length {piece.length}" } else { "" }
  "{piece.kind.name} {piece.name} at {piece.at}{facing}{length}"
}

fn format_stop(stop: Stop) -> Text {
  match stop {
    :any_of(kind) => kind.name
    :named(name) => name
  }
}

fn format_walk(walk: Walk) -> Text {
  var moves = ""
  for index in 1..walk.steps.size {
    from = walk.steps[index - 1].at
    direction = Direction.all.first_where(each => from.toward(each) == walk.steps[index].at)
    moves.push_char(direction?.arrow else stop_symbol)
  }

  "walk {walk.name} from {walk.steps[0].at} {moves}".trim_end()
}

// The text of a plan, which volunteers write by hand. README.md describes it.
import ./grid { Square }
import ./hall { Ground, Hall }
import ./plan { Plan }

// `line` is none if the mistake is something that the plan leaves out.
pub data Mistake { line: Int?, message: Text }

pub Mistake is Shown {
  fn text(self) -> Text {
    if @line is some(number) { "line {number}: {@message}" } else { @message }
  }
}

// A line of the file, split after its first word.
type Line { number: Int, keyword: Text, rest: Text }

fn Line.mistake(self, message: Str) -> Mistake { Mistake { line: @number, message } }

fn missing(what: Str) -> Mistake { Mistake { line: none, message: "the plan has no {what}" } }

pub fn parse(text: Str) -> Plan {
  lines = split_lines(text)
  start = lines.find_where(line => line.keyword == "map") else fail missing("map")
  length = lines[start..].find_where(line => line.keyword == "end")
    else fail lines[start].mistake("the map needs a line after it that says end")
  hall = parse_map(lines[start], lines[start + 1..start + length])

  var title: Text? = none, notes = List<Text>()
  for line in lines[..start] + lines[start + length + 1..] {
    match line.keyword {
      "title" if title is none => title = line.rest
      "note" => notes.push(line.rest)
      "title" | "map" => fail line.mistake("the plan already has a {line.keyword}")
      else => fail line.mistake("a line can't begin with {line.keyword}")
    }
  }

  Plan { title: title else fail missing("title"), notes, hall }
}

// Leaves out blank lines, and makes the space between words a single one.
fn split_lines(text: Str) -> List<Line> {
  var lines = List<Line>()
  for index, source in text.trim_prefix("\u{feff}").lines() {
    words = source.words().list()
    keyword = words.first() else continue
    line = Line { number: index + 1, keyword, rest: words[1..].join(" ") }
    if words.any(word => word.char_list().any(char => char.is_unsafe_to_print())) {
      fail line.mistake("there's a control character")
    }

    if keyword is "map" | "end" and words.size > 1 {
      fail line.mistake("{keyword} should be alone on its line")
    }

    lines.push(line)
  }

  lines
}

fn parse_map(heading: Line, rows: [Line]) -> Hall {
  top = rows.first() else fail heading.mistake("the map is empty")
  var hall = Hall.new(top.keyword.char_count(), rows.size)
  for row, line in rows {
    symbols = line.keyword.char_list()
    if symbols.size != hall.columns or not line.rest.is_empty() {
      fail line.mistake("each row of the map needs {hall.columns} squares, with no spaces")
    }

    for column, symbol in symbols {
      ground = Ground.all.first_where(each => each.symbol == symbol)
        else fail line.mistake("{symbol} isn't one of the map's symbols")
      hall.set_ground(Square { column: column + 1, row: row + 1 }, ground)
    }
  }

  hall
}

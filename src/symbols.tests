import random
import ./driver { open, saved, screen_after, select, type_keys }
import ./halls { walked_annex }
import ./sheet

fn annex_with_booths(first: Str, second: Str) -> Text {
  walked_annex.replace("booth 1 ", "booth {first} ").replace("booth 2 ", "booth {second} ")
}

test "a booth whose name isn't a symbol gets a letter, on the screen and the sheet" {
  (first, second, drawn) = each(("10", "11", "a^• b^"), ("C", "D", "C^• a^"), ("10", "a", "b^• a^"))
  expect screen_after(each("", "p"), annex_with_booths(first, second)).contains("3 ██· • · {drawn}")
}

test "once the letters have run out, a booth is drawn as ?" {
  booths = List.filled_by(54, index => "booth B{index} at {index + 1},1 facing north\n").join("")
  plan = "title Row\nmap\n{".".repeat(55)}D\nend\n{booths}booth c at 55,1 facing north\nstops booth"
  expect screen_after("", plan, (200, 24))
    .lines()[3]
    .replace("^", "")
    .starts_with("1 abdefghijklmnopqrstuvwxyzABCEFGHIJKLMNOPQRSTUVWXYZ????cIO")
}

test "the furniture list and the line for a piece that's moved give a symbol that isn't the name" {
  var app = open(annex_with_booths("10", "a"))
  expect sheet.text(app.survey.value).contains("""
    [ ] booth 10 (b on the map) at 5,3, facing north: private
    [ ] booth a at 7,3, facing north: private
    """)
  expect type_keys(edit app, "f\t\t")
    .contains("Moving booth 10 (b on the map) at 5,3, facing north")
  expect type_keys(edit app, "\tv").contains("Moving booth a at 7,4, facing north")
  expect saved(app).contains("booth 10 at 5,3 facing north\nbooth a at 7,4 facing north\n")
}

test "taking a booth away can change another's letter, until it's undone" {
  var app = open(annex_with_booths("10", "11"))
  screen = type_keys(edit app, "{select(5, 3)}x")
  expect screen.contains("3 ██· • · · • a^") and screen.contains("Moving booth 11 (a on the map)")
  expect type_keys(edit app, "u").contains("3 ██· • · a^• b^")
}

test "on the sheet a problem's ! covers a booth's letter, which the furniture list still gives" {
  unwalked = annex_with_booths("10", "11").cut_text("walk Ada").0
  printed = sheet.text(open(unwalked).survey.value)
  expect printed.contains("3 ██· · · !^· !^· · · ██")
  expect printed.contains("booth 10 (a on the map)") and printed.contains("booth 11 (b on the map)")
}

const own_symbols = "0123456789abcdefghijklmnopqrstuvwxyzABCEFGHIJKLMNOPQRSTUVWXYZ"

// Returns up to 70 names that differ, of which any share may be single characters.
fn piece_names(edit rng: random.Rng) -> List<Text> {
  alphabet = "{own_symbols}DDD?![=>É票".char_list()
  longest = 1 + rng.below(3)
  var names = List<Text>()
  for _ in 0..=rng.below(70) {
    name = List.filled_by(1 + rng.below(longest), _ => "{alphabet[rng.below(alphabet.size)]}")
    names.push_unique(name.join(""))
  }

  names
}

test "whatever booths are called, each has a symbol of its own, which the sheet gives" (seed: u64) {
  var rng = random.new(seed)
  var plan = "title Row\nmap\n{".".repeat(71)}D\nend\nbox Main at 71,1\nstops box\n"
  var booths = List<(Text, Int)>()
  for index, name in piece_names(edit rng) {
    if rng.below(8) == 0 {
      plan.add("desk {name} at {index + 1},1 facing north length 1\n")
    } else {
      plan.add("booth {name} at {index + 1},1 facing north\n")
      booths.push((name, index + 1))
    }
  }

  row = screen_after("", plan, (200, 24)).lines()[3].char_list()
  symbols = booths.map(((_, column)) => "{row[2 * column]}")
  expect not symbols.has("D")
  if booths.size <= 50 {
    expect Set.of(symbols).size == booths.size and not symbols.has("?")
  }

  list = sheet.text(open(plan).survey.value)
  var free = own_symbols[10..].char_list().map(letter => "{letter}")
  free.retain(letter => not booths.any(booth => booth.0 == letter))
  for index, (name, column) in booths {
    symbol = symbols[index]
    keeps_name = name.size == 1 and own_symbols.contains(name)
    expect symbol == if keeps_name { name } else if free.is_empty() { "?" } else { free.remove(0) }
    aside = if symbol == name { "" } else { " ({symbol} on the map)" }
    expect list.contains("[ ] booth {name}{aside} at {column},1,")
  }
}

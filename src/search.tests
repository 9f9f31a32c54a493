import random

const off_tape = Footing { is_off_tape: true }
const harmful = Footing { ..off_tape, is_harmful: true }
const doorway = Footing { ..off_tape, is_doorway: true }

const all_footings: List<Footing> = [
  Footing {},
  off_tape,
  harmful,
  doorway,
  Footing { ..doorway, is_harmful: true },
]

// In `rows`, she starts at S and may end at any G. A : is tape, a ! is harmful, a D is a doorway
// and a # is blocked.
fn way_across(rows: [Str]) -> Text? {
  var symbols = Map<Square, Char>()
  for row, line in rows {
    for column, symbol in line.char_list() {
      symbols[Square { column: column + 1, row: row + 1 }] = symbol
    }
  }

  start = symbols.keys().first_where(square => symbols[square] == 'S') else panic("it has a start")
  goals = symbols.keys().filter(square => symbols[square] == 'G')
  moves = try best_way(
    Hall.new(rows[0].size, rows.size),
    start,
    goals.map(at => Goal { at, footing: off_tape }),
    square => footing_of(symbols[square]),
  )
  moves.map(move => "{move.arrow}").join("")
}

table footing_of(symbol: Char) -> Footing? {
  '#'  => none
  ':'  => Footing {}
  '!'  => harmful
  'D'  => doorway
  else => off_tape
}

test "she takes any harmful steps to avoid a doorway, and as few doorways as she has to" {
  expect way_across(["SDG", "!#!", "!!!"]) == "vv>>^^"
  expect way_across(["SDDG", "!##!", "!D!!"]) == "vv>>>^^"
}

test "she goes any distance to avoid a harmful step, and takes one if she has to" {
  expect way_across(["S!G", ".#.", "..."]) == "vv>>^^"
  expect way_across(["S!G", ".#.", ".#."]) == ">>"
  expect way_across(["S#G"]) is none
}

test "tape comes before distance, and distance before turns" {
  expect way_across(["S.G", ":#:", ":::"]) == "vv>>^^"
  expect way_across(["S....G", "..####", "#G####"]) == ">vv"
}

test "turns come before the order of directions" {
  expect way_across(["S.#", "...", "..G"]) == "vv>>"
  expect way_across(["S..", "...", "..G"]) == ">>vv"
  expect way_across([".G.", "GSG", ".G."]) == "^"
  expect way_across(["...", "GS.", ".G."]) == "v"
}

// Returns the rank of the best of all the ways that go on from these moves and never double back.
fn best_of_all(
  floor: Map<Square, Footing>,
  goals: [Goal],
  squares: [Square],
  moves: [Int],
) -> List<Int>? {
  here = squares[squares.size - 1]
  var ranks = List<List<Int>>()
  for goal in goals {
    if goal.at != here { continue }
    footings = squares[1..].map(square => if square == here { goal.footing } else { floor[square] })
    counts: List<Int> = [
      footings.count(footing => footing.is_doorway),
      footings.count(footing => footing.is_harmful),
      footings.count(footing => footing.is_off_tape),
      moves.size,
      max(moves.chunks_by(move => move).size - 1, 0),
    ]
    ranks.push(counts + moves)
  }

  for move, direction in Direction.all {
    next = here.toward(direction)
    if floor.has(next)
        and not squares.has(next)
        and best_of_all(floor, goals, squares + [next], moves + [move]) is some(rank) {
      ranks.push(rank)
    }
  }

  ranks.min()
}

test "on any small floor, no other way is better" (seed: u64) {
  var rng = random.new(seed)
  hall = Hall.new(2 + rng.below(3), 2 + rng.below(3))
  var floor = Map<Square, Footing>()
  for row in 1..=hall.rows {
    for column in 1..=hall.columns {
      if row + column == 2 or rng.below(6) > 0 {
        floor[Square { column, row }] = all_footings.get(rng.below(8)) else off_tape
      }
    }
  }

  squares = floor.keys()
  start = squares[rng.below(squares.size)]
  goals = List.filled_by(1 + rng.below(3), _ => {
    Goal { at: squares[rng.below(squares.size)], footing: all_footings[rng.below(5)] }
  })

  found = best_way(hall, start, goals, square => floor.get(square))
  expected = best_of_all(floor, goals, [start], [])
  expect found.map(moves => moves.map(move => Int(move))) == expected.map(rank => copy rank[5..])
}

import ./driver { open }
import ./halls { tidy }

const adas_moves = "^^*^>>>>*>>vv*v"

fn App.walk_along(edit self, moves: Str) {
  for symbol in moves.chars {
    match Direction.all.first_where(direction => direction.arrow == symbol) {
      some(direction) => @go(direction)
      none => @make_stop()
    }
  }
}

fn App.place(self) -> Text { "{@walk_so_far()?.end() else panic("there's no voter")}" }

test "a new voter is walked through every stop" {
  var app = open()
  app.new_walk()
  app.walk_along(adas_moves)
  expect app.survey.outcomes == [:finished, :finished]
  expect app.notice == "Bea has voted. Press n for another voter."
}

test "a stop out of order is refused, and so is a step into furniture" {
  var app = open()
  app.new_walk()
  app.walk_along("^^^>>>>*")
  expect app.notice == "Bea can't use desk Register from 6,2."
  app.go(:south)
  expect app.notice == "Bea is blocked by booth 1 at 6,3."
  expect app.place() == "6,2" and app.survey.plan.walks[1].steps.size == 8
}

test "replaying or retracing a walk doesn't change it" {
  var app = open()
  app.walk_along("^^*")
  app.replay_by(2)
  expect app.place() == "3,2"
  app.replay_by(99)
  expect app.place() == "8,5"
  app.replay_by(-99)
  expect app.place() == "2,5" and app.survey.plan == open().survey.plan
}

test "a new way replaces the rest of the walk, until it's undone" {
  var app = open()
  app.walk_along("^>")
  expect app.survey.outcomes == [:unfinished] and app.place() == "3,4"
  app.undo()
  expect app.survey.plan == open().survey.plan and app.place() == "2,4"
  app.undo()
  expect app.notice == "There's nothing to undo."
}

test "a broken walk is picked up just before the break" {
  var app = open(tidy + "box B at 5,2")
  app.replay_by(5)
  expect app.place() == "4,2"
}

test "a voter who hasn't come in yet can try each entrance" {
  var app = open(tidy.replace("#E#####X#", "#E#####D#"))
  for expected in ["2,5", "8,5", "2,5"] {
    app.new_walk()
    expect app.place() == expected and app.survey.plan.walks.size == 2
  }
}

test "a deleted walk can be got back" {
  var app = open()
  app.delete_walk()
  app.go(:north)
  expect app.notice == "Press n to bring in a voter."
  app.undo()
  expect app.survey.outcomes == [:finished]
}

test "voters never run out of names" {
  var app = open()
  for _ in 0..9 {
    app.new_walk()
    app.go(:north)
  }

  expect app.survey.plan.walks[7..].map(walk => copy walk.name) == ["Hana", "Voter9", "Voter10"]
}

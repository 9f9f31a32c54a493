import random
import ./app { App }
import ./driver { open, screen_after, type_keys }
import ./halls { walked_annex }
import ./plan_file

const replaced_notice = "Ada's finished walk was replaced. Repeating u brings it back."

test "the step that replaces her walk has a notice of its own, and the reminder follows" {
  var app = open(walked_annex)
  expect type_keys(edit app, "^>").lines()[21]
    == "Ada goes a new way from here. Press u for the old one."
  expect type_keys(edit app, ">").lines()[21] == replaced_notice
}

test "the screen says that her finished walk was replaced, until u has brought it back" {
  var app = open(walked_annex)
  expect type_keys(edit app, "^v^>").contains(replaced_notice)
  expect not type_keys(edit app, "\t").contains("replaced")
  expect type_keys(edit app, "\t").contains(replaced_notice)
  expect type_keys(edit app, "uu").contains(replaced_notice)

  screen = type_keys(edit app, "u")
  expect screen.contains("No problems remain") and not screen.contains("replaced")
  expect app.survey.plan == plan_file.parse(walked_annex)
}

test "that isn't said once m or the arrows have finished her new walk" {
  expect not screen_after("^v^>{each("m", "<^ >^^^>> >vvv>>>> vv")}.", walked_annex)
    .contains("replaced")
}

test "it's said after a step past her exit too, and after u takes back what ended it" {
  expect screen_after("{".".repeat(21)}^", walked_annex).contains(replaced_notice)
  expect screen_after("^v^{each("m", "x")}u", walked_annex).contains(replaced_notice)
}

test "it isn't said of a new voter with her name, or of a walk that furniture had broken" {
  expect not screen_after(each("^v^xn^", "f>w,v^"), walked_annex).contains("replaced")
}

// Whether her walk isn't finished, and repeating u would give her back a finished one in its place.
fn has_lost_her_walk(take app: App, name: Str) -> Bool {
  var later: Walk? = none
  app.notice.clear()
  while app.notice.is_empty() {
    index = app.survey.plan.walks.find_where(each => each.name == name) else return false
    walk = copy app.survey.plan.walks[index].value
    if app.survey.outcomes[index] is :finished { return later is not none and later != walk }
    later = walk
    app.undo()
  }

  false
}

const walking_keys = "^>v<^>v< ,..\t\tnxuuumwwf"

test "whatever is typed, a walk is said to be replaced just while u would bring it back" (
  seed: u64,
) {
  var rng = random.new(seed)
  var app = open(walked_annex)
  for _ in 0..30 {
    if rng.below(10) == 0 { app.replay_by(99) }
    choice = rng.below(walking_keys.size)
    notice = type_keys(edit app, walking_keys[choice..choice + 1]).lines()[21]
    if not app.notice.is_empty() {
      expect notice == app.notice
    } else if app.focus.mode is :voter
        and app.walk_so_far() is some(hers)
        and has_lost_her_walk(app, hers.name) {
      expect notice == replaced_notice.replace("Ada", hers.name)
    } else {
      expect notice == ""
    }
  }
}

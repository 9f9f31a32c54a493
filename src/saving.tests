// These tests run copies of the real main on a simulated machine, and look at what they save.
import sim
import unix { SignalKind }
import extra/tui
import server/scenarios {
  HostProcess, becomes_true, main_host, read_file, remove_file, run_command, start_command, wait,
  write_file,
}
import ./halls { school, tidy, walked_annex, with_bea }
import ./main
import ./plan_file

with scenarios

fn screen_of(program: HostProcess) -> Text {
  var pane = tui.Pane.new(80, 24, 0)
  _ = pane.push(program.terminal_output().bytes)
  pane.frame(0).text()
}

fn shows(program: HostProcess, text: Str) -> Bool {
  becomes_true(2s, () => screen_of(program).contains(text))
}

fn on_machine(scene: fn()) { scenarios.run(main.main, autostart: false, scene) }

fn start_run() -> HostProcess { start_command("hall.plan", has_terminal: true) }

// Saves the plan as hall.plan, and starts a run that has it on the screen.
fn start_with(plan: Str) -> HostProcess {
  write_file("hall.plan", plan)
  program = start_run()
  expect shows(program, plan_file.parse(plan).title)
  program
}

fn start_two_at_once() -> (HostProcess, HostProcess) {
  write_file("hall.plan", tidy)
  (first, second) = (start_run(), start_run())
  expect shows(first, "Room 4") and shows(second, "Room 4")
  (first, second)
}

fn close_terminal(program: HostProcess) {
  program.signal(:hup)
  expect program.wait_for_exit(5s) is not none
}

fn top_row(program: HostProcess) -> Text { screen_of(program).cut('\n').0 }

fn last_words(program: HostProcess) -> Text {
  program.terminal_output().cut_text("voterwalk: ").1 else ""
}

fn copies_named(message: Str) -> List<Text> {
  message.words().filter(word => word.contains(".rescue")).map(word => copy word)
}

fn warns_of_copy(program: HostProcess, name: Str) -> Bool {
  becomes_true(1s, () => {
    row = top_row(program)
    row.starts_with("NOT SAVED") and row.words().has(name)
  })
}

fn file_names() -> List<Text> { main_host().edit_disk(disk => disk.files.keys()).sorted() }

test "a change is still there after the program is killed" {
  on_machine(() => {
    first = start_with(tidy)
    expect shows(first, "No problems remain")
    first.type_text("fr")
    expect becomes_true(1s, () => read_file("hall.plan") != some(tidy))
    first.signal(:kill)
    expect shows(start_run(), "Ada can't use desk Register")
  })
}

test "trying to turn a box doesn't rewrite the plan" {
  on_machine(() => {
    program = start_with(walked_annex)
    program.type_text("f\x1b[Zr")
    expect shows(program, "There's no front or back to box Main.")
    program.type_text("uq")
    expect program.wait_for_exit(5s) == 0 and read_file("hall.plan") == some(walked_annex)
  })
}

test "of two copies that change one plan at once, one saves and the other says that it didn't" {
  on_machine(() => {
    (adder, deleter) = start_two_at_once()
    adder.type_text("nq")
    deleter.type_text("xq")
    codes = (adder.wait_for_exit(5s), deleter.wait_for_exit(5s))
    adder_won = codes.0 == 0
    saved = if adder_won { with_bea } else { copy tidy.cut_text("walk").0 }
    expect codes == if adder_won { (0, 1) } else { (1, 0) }
    expect read_file("hall.plan") == some(saved)
  })
}

test "the warning goes once the change has been saved after all" {
  on_machine(() => {
    program = start_with(tidy)
    write_file("hall.plan", "")
    program.type_text("n")
    expect shows(program, "NOT SAVED")
    write_file("hall.plan", tidy)
    expect becomes_true(1s, () => not screen_of(program).contains("NOT SAVED"))
    expect read_file("hall.plan") == some(with_bea)
  })
}

test "an edit made while it runs is kept, and so is the change that couldn't be saved" {
  on_machine(() => {
    program = start_with(tidy)
    write_file("hall.plan", tidy + "note Bring tape.\n")
    program.type_text("n")
    expect shows(program, "NOT SAVED: something else has changed the plan's file")

    // Unlike a notice, the warning outlasts the next key.
    program.type_text("f")
    expect shows(program, "Moving desk Register") and shows(program, "NOT SAVED")
    program.type_text("q")
    expect program.wait_for_exit(5s) == 1
    expect program.terminal_output().contains("walk Bea from 2,5")
    expect read_file("hall.plan") == some(tidy + "note Bring tape.\n")
  })
}

test "work that was saved and then written over or removed isn't lost without a word" {
  is_removed = each(false, true)
  on_machine(() => {
    program = start_with(tidy)
    program.type_text("n")
    expect becomes_true(1s, () => read_file("hall.plan") == some(with_bea))

    // An editor that had the plan open all along saves its own copy.
    theirs: Text? = if is_removed { none } else { tidy + "note Bring tape.\n" }
    if theirs is some(text) { write_file("hall.plan", text) } else { remove_file("hall.plan") }

    expect shows(program, "NOT SAVED")
    program.type_text("q")
    expect program.wait_for_exit(5s) == 1
    expect program.terminal_output().contains("walk Bea from 2,5")
    expect read_file("hall.plan") == theirs
  })
}

const up = "\x1b[A"
const edited_school = school + "note Bring tape.\n"

fn school_with_tom_at(place: Str) -> Text { school.replace("Tom at 14,10", "Tom at {place}") }

// Moves Tom and lets that be saved. Then an editor saves the hall as it was, with a note.
fn nudge_and_lose_the_file() -> HostProcess {
  program = start_with(school)
  program.type_text("f{up}")
  expect becomes_true(1s, () => read_file("hall.plan") == some(school_with_tom_at("14,9")))
  write_file("hall.plan", edited_school)
  program
}

test "work that can't be saved is in a rescue copy after the terminal is closed" {
  on_machine(() => {
    program = nudge_and_lose_the_file()
    expect warns_of_copy(program, "hall.plan.rescue")
    expect read_file("hall.plan.rescue") == some(school_with_tom_at("14,9"))
    program.type_text(up)
    expect shows(program, "Tom at 14,8")
    close_terminal(program)
    expect read_file("hall.plan.rescue") == some(school_with_tom_at("14,8"))
    expect run_command("hall.plan.rescue --sheet").stdout.contains("staff Tom at 14,8")
    expect read_file("hall.plan") == some(edited_school)
  })
}

test "a file that has the copy's name is left alone, and quitting names the copy" {
  on_machine(() => {
    write_file("hall.plan.rescue", "last year")
    program = nudge_and_lose_the_file()
    expect warns_of_copy(program, "hall.plan.rescue2")
    program.type_text("{up}q")
    expect program.wait_for_exit(5s) == 1
    expect read_file("hall.plan.rescue") == some("last year")
    expect read_file("hall.plan.rescue2") == some(school_with_tom_at("14,8"))
    expect program.terminal_output().contains("staff Tom at 14,8\r\nscreen Tall")
    expect last_words(program).contains("hall.plan.rescue2")
  })
}

test "a copy that something else has changed is left alone" {
  on_machine(() => {
    program = nudge_and_lose_the_file()
    expect warns_of_copy(program, "hall.plan.rescue")
    write_file("hall.plan.rescue", "theirs")
    program.type_text(up)
    expect warns_of_copy(program, "hall.plan.rescue2")
    close_terminal(program)
    expect read_file("hall.plan.rescue") == some("theirs")
    expect read_file("hall.plan.rescue2") == some(school_with_tom_at("14,8"))
  })
}

test "a run whose changes are saved leaves no copy" {
  on_machine(() => {
    program = start_with(school)
    program.type_text("f{up}q")
    expect program.wait_for_exit(5s) == 0 and file_names() == ["hall.plan"]
  })
}

test "a run that changes nothing warns of an edit, and leaves no copy" {
  on_machine(() => {
    program = start_with(school)
    write_file("hall.plan", edited_school)
    program.type_text("....,")
    expect shows(program, "NOT SAVED")
    expect top_row(program) == "NOT SAVED: something else has changed the plan's file"
    program.type_text("q")
    expect program.wait_for_exit(5s) == 1 and file_names() == ["hall.plan"]
  })
}

const names: List<Text> = ["hall.plan", "hall.plan.rescue", "hall.plan.rescue2"]

type Name = Size where it < names.size
type Column = Int where 2 <= it <= 6

type Doing =
  | nudge_left
  | nudge_right
  | nudge_and_undo
  | they_write_words(Name)
  | they_write_plan(Name, Column)
  | they_remove(Name)

type Doings = List<Doing> where it.size <= 12
type Exit = quit | ctrl_c | closed_terminal | term

fn with_jo_at(column: Column) -> Text { tidy.replace("Jo at 4,4", "Jo at {column},4") }

// What should be in the plan's folder. `saved` is what the run last had in the plan's own file, and
// `rescued` is the name and the text of its last copy.
type Folder {
  files: Map<Text, Text>,
  saved: Text,
  has_changed: Bool = false,
  rescued: (Text, Text)? = none,
}

// Returns the name of the file that should now hold the plan, if one should.
fn Folder.keep(edit self, plan: Text) -> Text? {
  may_save = if @files.get("hall.plan") is some(there) {
    there == @saved or there == plan
  } else {
    plan != @saved
  }

  if may_save {
    (@files["hall.plan"], @saved) = (plan, plan)
    return "hall.plan"
  }

  if not @has_changed { return none }
  var name = "hall.plan.rescue", number = 1
  if @rescued is some((last, text)) and @files.get(last) == some(text) {
    name = last
  } else {
    while @files.has(name) {
      number += 1
      name = "hall.plan.rescue{number}"
    }
  }

  (@files[name], @rescued) = (plan, some((name, plan)))
  name
}

fn Folder.write(edit self, name: Str, text: Text) {
  write_file(name, text)
  @files[name] = text
}

fn Folder.check(self) {
  expect file_names() == @files.keys().sorted()
  for name, text in @files { expect read_file(name) == some(text) }
}

test "whatever others do and however it ends, the work is in a file and nobody else's is touched" (
  doings: Doings,
  has_last_nudge: Bool,
  exit: Exit,
) {
  on_machine(() => {
    var folder = Folder { files: Map.of_pairs([("hall.plan", tidy)]), saved: tidy }
    var column: Column = 4
    program = start_with(tidy)
    program.type_text("f\t")
    for doing in doings {
      match doing {
        :nudge_left | :nudge_right => {
          program.type_text(if doing is :nudge_left { "\x1b[D" } else { "\x1b[C" })
          column = Column.of(column + if doing is :nudge_left { -1 } else { 1 }) else column
          folder.has_changed = true
        }
        :nudge_and_undo => {
          if column is 3 | 6 { continue }  // There's furniture above her.
          program.type_text("{up}u")
          folder.has_changed = true
        }
        :they_write_words(name) => folder.write(names[name], "theirs")
        :they_write_plan(name, theirs) => folder.write(names[name], with_jo_at(theirs))
        :they_remove(name) => {
          if folder.files.swap_remove(names[name]) is not none { remove_file(names[name]) }
        }
      }

      wait(510ms)
      holder = folder.keep(with_jo_at(column))
      folder.check()
      expect top_row(program).starts_with("NOT SAVED") == (holder != some("hall.plan"))
      expect copies_named(top_row(program)) == copies_named(holder else "")
    }

    // No timer comes between this key and the end.
    if has_last_nudge {
      program.type_text(if column == 2 { "\x1b[C" } else { "\x1b[D" })
      (column, folder.has_changed) = (if column == 2 { 3 } else { column - 1 }, true)
      wait(1ms)
    }

    match exit {
      :quit => program.type_text("q")
      :ctrl_c => program.type_text("\x03")
      :closed_terminal => program.signal(:hup)
      :term => program.signal(:term)
    }

    code = program.wait_for_exit(5s)
    holder = folder.keep(with_jo_at(column))
    folder.check()
    if exit is :quit {
      expect code == if holder == some("hall.plan") { 0 } else { 1 }
    }

    expect code is not none and copies_named(last_words(program)) == copies_named(holder else "")
  })
}

test "two runs that rescue their work at once each get a copy of their own" {
  on_machine(() => {
    (adder, deleter) = start_two_at_once()
    write_file("hall.plan", "theirs")

    // The first is held at each of its file operations in turn, while the second starts its own.
    operation = each(1..=60)
    (_, second) = sim.pause_at_file_operation(
      operation,
      100ms,
      () => {
        adder.type_text("nq")
        adder.wait_for_exit(5s)
      },
      _ => deleter.type_text("xq"),
    )

    if operation == 60 { expect second is none }  // So no operation was left out.
    if second is none { deleter.type_text("xq") }
    for (program, text) in [(adder, with_bea), (deleter, copy tidy.cut_text("walk").0)] {
      expect program.wait_for_exit(5s) == 1
      expect copies_named(last_words(program)).map(name => read_file(name)) == [some(text)]
    }

    expect file_names() == names and read_file("hall.plan") == some("theirs")
  })
}

test "keys that leave the plan as it was don't make a copy" {
  on_machine(() => {
    program = start_with(with_bea)
    write_file("hall.plan", "theirs")

    // Ada retraces a step, Bea tries the only entrance again, and tape is refused in the doorway.
    program.type_text("{up}\tnl q")
    expect program.wait_for_exit(5s) == 1 and file_names() == ["hall.plan"]
  })
}

test "a signal at any point of a save, timed or on quitting, doesn't lose the last change" {
  on_machine(() => {
    program = start_with(tidy)
    is_edited = each(false, true)
    if is_edited { write_file("hall.plan", "theirs") }
    signal: SignalKind = each(:hup, :term)
    keys = each("nq", "n")
    operation = each(1..=60)
    (_, sent) = sim.pause_at_file_operation(
      operation,
      100ms,
      () => {
        program.type_text(keys)
        program.wait_for_exit(5s)
      },
      _ => program.signal(signal),
    )

    if operation == 60 and keys == "nq" { expect sent is none }  // So no operation was left out.
    expect file_names() == names[..if is_edited { 2 } else { 1 }]
    expect read_file(if is_edited { "hall.plan.rescue" } else { "hall.plan" }) == some(with_bea)
  })
}

// These tests save on a fake disk, or run copies of the real main on a simulated machine.
import file_details
import sim
import system { FakeDisk, FakeLog }
import unix { SignalKind }
import extra/tui
import server/scenarios {
  HostProcess, becomes_true, main_host, read_file, remove_file, run_command, start_command, wait,
  write_file,
}
import ./halls { school, tidy }
import ./main

const with_bea = tidy + "walk Bea from 2,5\n"
const with_cleo = with_bea + "walk Cleo from 2,5\n"

fn screen_of(program: HostProcess) -> Text {
  var pane = tui.Pane.new(80, 24, 0)
  _ = pane.push(program.terminal_output().bytes)
  pane.frame(0).text()
}

fn shows(program: HostProcess, text: Str) -> Bool {
  becomes_true(2s, () => screen_of(program).contains(text))
}

test "a change is still there after the program is killed" with scenarios {
  scenarios.run(main.main, autostart: false, () => {
    write_file("hall.plan", tidy)
    first = start_command("hall.plan", has_terminal: true)
    expect shows(first, "No problems remain")
    first.type_text("fr")
    expect becomes_true(1s, () => read_file("hall.plan") != some(tidy))
    first.signal(:kill)
    expect shows(start_command("hall.plan", has_terminal: true), "Ada can't use desk Register")
  })
}

test "of two copies that change one plan at once, one saves and the other says that it didn't"
    with scenarios {
  scenarios.run(main.main, autostart: false, () => {
    write_file("hall.plan", tidy)
    adder = start_command("hall.plan", has_terminal: true)
    deleter = start_command("hall.plan", has_terminal: true)
    expect shows(adder, "Room 4") and shows(deleter, "Room 4")
    adder.type_text("nq")
    deleter.type_text("xq")
    codes = (adder.wait_for_exit(5s), deleter.wait_for_exit(5s))
    adder_won = codes.0 == 0
    saved = if adder_won { tidy + "walk Bea from 2,5\n" } else { copy tidy.cut_text("walk").0 }
    expect codes == if adder_won { (0, 1) } else { (1, 0) }
    expect read_file("hall.plan") == some(saved)
  })
}

test "the warning goes once the change has been saved after all" with scenarios {
  scenarios.run(main.main, autostart: false, () => {
    write_file("hall.plan", tidy)
    program = start_command("hall.plan", has_terminal: true)
    expect shows(program, "Room 4")
    write_file("hall.plan", "")
    program.type_text("n")
    expect shows(program, "NOT SAVED")
    write_file("hall.plan", tidy)
    expect becomes_true(1s, () => not screen_of(program).contains("NOT SAVED"))
    expect read_file("hall.plan") == some(with_bea)
  })
}

test "an edit made while it runs is kept, and so is the change that couldn't be saved"
    with scenarios {
  scenarios.run(main.main, autostart: false, () => {
    write_file("hall.plan", tidy)
    program = start_command("hall.plan", has_terminal: true)
    expect shows(program, "Room 4")
    write_file("hall.plan", tidy + "note Bring tape.\n")
    program.type_text("n")
    expect shows(program, "NOT SAVED: something else has changed the plan's file")

    // Unlike a notice, the warning outlasts the next key.
    program.type_text("f")
    expect shows(program, "Moving desk Register") and shows(program, "NOT SAVED")
    program.type_text("q")
    expect program.wait_for_exit(5s) == 1
    expect program.terminal_output().contains("walk Bea from 2,5")
    expect read_file("hall.plan") == some(tidy + "note Bring tape.\n")
  })
}

// This is more than a save makes, as the test of a power cut checks.
const disk_changes = 12

fn disk_with_plan() -> FakeDisk {
  var disk = FakeDisk.new()
  disk.files["hall.plan"] = copy tidy.bytes
  disk
}

// Returns whether it was saved.
fn Stored.save_text(edit self, text: Str) -> Bool {
  @save("hall.plan", plan_file.parse(text)) catch _ { return false }
  true
}

test "a power cut during a save leaves the old plan or the new one"
    with Fs, Disk, FileInfo = disk_with_plan(), Log = FakeLog.new() {
  var stored = load("hall.plan")
  change = each(0..=disk_changes)
  Disk.power_loss_after = change
  is_saved = stored.save_text(with_bea)
  if change == disk_changes { expect is_saved }
  Disk.restart(each(0..10))
  expect Fs.files["hall.plan"] == with_bea or (not is_saved and Fs.files["hall.plan"] == tidy)
}

test "after two saves fail at any point, the next one saves a retry, a later change or an undo"
    with Fs, Disk, FileInfo = disk_with_plan(), Log = FakeLog.new() {
  var stored = load("hall.plan")
  for text in [with_bea, with_cleo] {
    Fs.failing_changes = [each(0..=disk_changes)]
    _ = stored.save_text(text)
  }

  Fs.failing_changes = []
  next = each(with_cleo, with_cleo + "walk Dina from 2,5\n", tidy)
  expect stored.save_text(next)
  Disk.restart(0)
  expect Fs.files["hall.plan"] == next
}

test "someone else's edit is kept, even after a save that failed"
    with Fs, Disk, FileInfo = disk_with_plan(), Log = FakeLog.new() {
  var stored = load("hall.plan")
  Fs.failing_changes = [each(0..=disk_changes)]
  _ = stored.save_text(with_bea)
  Fs.failing_changes = []
  theirs = tidy + "note Bring tape.\n"
  Fs.files["hall.plan"] = copy theirs.bytes
  for _ in 0..2 {
    expect stored.save("hall.plan", plan_file.parse(with_cleo)) fails ChangedElsewhere {}
  }

  _ = stored.save_text(tidy)
  expect Fs.files["hall.plan"] == theirs
}

test "a change that failed to save and was undone leaves the file as it was typed"
    with Fs, Disk, FileInfo = disk_with_plan(), Log = FakeLog.new() {
  Fs.files["hall.plan"] = copy "\n\n{tidy}".bytes
  var stored = load("hall.plan")
  Fs.free_bytes = 0
  expect not stored.save_text(with_bea)
  expect stored.save_text(tidy) and Fs.files["hall.plan"] == "\n\n{tidy}"
}

test "a plan whose file was removed is saved again"
    with Fs, Disk, FileInfo = disk_with_plan(), Log = FakeLog.new() {
  var stored = load("hall.plan")
  io.remove("hall.plan")
  expect stored.save_text(with_bea) and Fs.files["hall.plan"] == with_bea
}

test "work that was saved and then written over or removed isn't lost without a word"
    with scenarios {
  is_removed = each(false, true)
  scenarios.run(main.main, autostart: false, () => {
    write_file("hall.plan", tidy)
    program = start_command("hall.plan", has_terminal: true)
    expect shows(program, "Room 4")
    program.type_text("n")
    expect becomes_true(1s, () => read_file("hall.plan") == some(with_bea))

    // An editor that had the plan open all along saves its own copy.
    theirs: Text? = if is_removed { none } else { tidy + "note Bring tape.\n" }
    if theirs is some(text) { write_file("hall.plan", text) } else { remove_file("hall.plan") }

    expect shows(program, "NOT SAVED")
    program.type_text("q")
    expect program.wait_for_exit(5s) == 1
    expect program.terminal_output().contains("walk Bea from 2,5")
    expect read_file("hall.plan") == theirs
  })
}

const versions: List<Text> = [tidy, with_bea, with_cleo]

type Version = Size where it < versions.size
type Event = we_save(Version) | they_save(Version) | they_remove

test "whatever others do, a save succeeds only if the file then has the plan" (events: List<Event>)
    with Fs, Disk, FileInfo = disk_with_plan(), Log = FakeLog.new() {
  var stored = load("hall.plan"), ours: Version = 0, on_disk: Version? = 0
  for event in events {
    match event {
      :they_save(version) => {
        Fs.files["hall.plan"] = copy versions[version].bytes
        on_disk = version
      }
      :they_remove => {
        io.remove("hall.plan")
        on_disk = none
      }
      :we_save(version) => {
        // It leaves others' text alone, and only a change brings back a file that was removed.
        may_save = if on_disk is some(there) {
          there == ours or there == version
        } else {
          version != ours
        }

        expect stored.save_text(versions[version]) == may_save
        if may_save { (ours, on_disk) = (version, some(version)) }
        expect Fs.files.get("hall.plan") == on_disk.map(there => copy versions[there].bytes)
      }
    }
  }
}

const up = "\x1b[A"
const edited_school = school + "note Bring tape.\n"

fn top_row(program: HostProcess) -> Text { screen_of(program).cut('\n').0 }

fn last_words(program: HostProcess) -> Text {
  program.terminal_output().cut_text("voterwalk: ").1 else ""
}

fn warns_of_copy(program: HostProcess, name: Str) -> Bool {
  becomes_true(1s, () => {
    row = top_row(program)
    row.starts_with("NOT SAVED") and row.words().has(name)
  })
}

fn file_names() -> List<Text> { main_host().edit_disk(disk => disk.files.keys()).sorted() }

fn school_with_tom_at(place: Str) -> Text { school.replace("Tom at 14,10", "Tom at {place}") }

// Moves Tom and lets that be saved. Then an editor saves the hall as it was, with a note.
fn nudge_and_lose_the_file() -> HostProcess {
  write_file("hall.plan", school)
  program = start_command("hall.plan", has_terminal: true)
  expect shows(program, "Ashgrove")
  program.type_text("f{up}")
  expect becomes_true(1s, () => read_file("hall.plan") == some(school_with_tom_at("14,9")))
  write_file("hall.plan", edited_school)
  program
}

fn close_terminal(program: HostProcess) {
  program.signal(:hup)
  expect program.wait_for_exit(5s) is not none
}

test "work that can't be saved is in a rescue copy after the terminal is closed" with scenarios {
  scenarios.run(main.main, autostart: false, () => {
    program = nudge_and_lose_the_file()
    expect warns_of_copy(program, "hall.plan.rescue")
    expect read_file("hall.plan.rescue") == some(school_with_tom_at("14,9"))
    program.type_text(up)
    expect shows(program, "Tom at 14,8")
    close_terminal(program)
    expect read_file("hall.plan.rescue") == some(school_with_tom_at("14,8"))
    expect run_command("hall.plan.rescue --sheet").stdout.contains("staff Tom at 14,8")
    expect read_file("hall.plan") == some(edited_school)
  })
}

test "a file that has the copy's name is left alone, and quitting names the copy" with scenarios {
  scenarios.run(main.main, autostart: false, () => {
    write_file("hall.plan.rescue", "last year")
    program = nudge_and_lose_the_file()
    expect warns_of_copy(program, "hall.plan.rescue2")
    program.type_text("{up}q")
    expect program.wait_for_exit(5s) == 1
    expect read_file("hall.plan.rescue") == some("last year")
    expect read_file("hall.plan.rescue2") == some(school_with_tom_at("14,8"))
    expect program.terminal_output().contains("staff Tom at 14,8\r\nscreen Tall")
    expect last_words(program).contains("hall.plan.rescue2")
  })
}

test "a copy that something else has changed is left alone" with scenarios {
  scenarios.run(main.main, autostart: false, () => {
    program = nudge_and_lose_the_file()
    expect warns_of_copy(program, "hall.plan.rescue")
    write_file("hall.plan.rescue", "theirs")
    program.type_text(up)
    expect warns_of_copy(program, "hall.plan.rescue2")
    close_terminal(program)
    expect read_file("hall.plan.rescue") == some("theirs")
    expect read_file("hall.plan.rescue2") == some(school_with_tom_at("14,8"))
  })
}

test "a run whose changes are saved leaves no copy" with scenarios {
  scenarios.run(main.main, autostart: false, () => {
    write_file("hall.plan", school)
    program = start_command("hall.plan", has_terminal: true)
    expect shows(program, "Ashgrove")
    program.type_text("f{up}q")
    expect program.wait_for_exit(5s) == 0 and file_names() == ["hall.plan"]
  })
}

test "a run that changes nothing warns of an edit, and leaves no copy" with scenarios {
  scenarios.run(main.main, autostart: false, () => {
    write_file("hall.plan", school)
    program = start_command("hall.plan", has_terminal: true)
    expect shows(program, "Ashgrove")
    write_file("hall.plan", edited_school)
    program.type_text("....,")
    expect shows(program, "NOT SAVED")
    expect top_row(program) == "NOT SAVED: something else has changed the plan's file"
    program.type_text("q")
    expect program.wait_for_exit(5s) == 1 and file_names() == ["hall.plan"]
  })
}

const names: List<Text> = ["hall.plan", "hall.plan.rescue", "hall.plan.rescue2"]

type Name = Size where it < names.size
type Column = Int where 2 <= it <= 6

type Doing =
  | nudge_left
  | nudge_right
  | nudge_and_undo
  | they_write_words(Name)
  | they_write_plan(Name, Column)
  | they_remove(Name)

type Doings = List<Doing> where it.size <= 12
type Exit = quit | ctrl_c | closed_terminal | term

fn with_jo_at(column: Column) -> Text { tidy.replace("Jo at 4,4", "Jo at {column},4") }

// What should be in the plan's folder. `saved` is what the run last had in the plan's own file, and
// `rescued` is the name and the text of its last copy.
type Folder {
  files: Map<Text, Text>,
  saved: Text,
  has_changed: Bool = false,
  rescued: (Text, Text)? = none,
}

// Returns the name of the file that should now hold the plan, if one should.
fn Folder.keep(edit self, plan: Text) -> Text? {
  may_save = if @files.get("hall.plan") is some(there) {
    there == @saved or there == plan
  } else {
    plan != @saved
  }

  if may_save {
    (@files["hall.plan"], @saved) = (plan, plan)
    return "hall.plan"
  }

  if not @has_changed { return none }
  var name = "hall.plan.rescue", number = 1
  if @rescued is some((last, text)) and @files.get(last) == some(text) {
    name = last
  } else {
    while @files.has(name) {
      number += 1
      name = "hall.plan.rescue{number}"
    }
  }

  (@files[name], @rescued) = (plan, some((name, plan)))
  name
}

fn Folder.write(edit self, name: Str, text: Text) {
  write_file(name, text)
  @files[name] = text
}

fn Folder.check(self) {
  expect file_names() == @files.keys().sorted()
  for name, text in @files { expect read_file(name) == some(text) }
}

test "whatever others do and however it ends, the work is in a file and nobody else's is touched" (
  doings: Doings,
  has_last_nudge: Bool,
  exit: Exit,
) with scenarios {
  scenarios.run(main.main, autostart: false, () => {
    var folder = Folder { files: Map(), saved: tidy }, column: Column = 4
    folder.write("hall.plan", tidy)
    program = start_command("hall.plan", has_terminal: true)
    expect shows(program, "Room 4")
    program.type_text("f\t")
    for doing in doings {
      match doing {
        :nudge_left | :nudge_right => {
          program.type_text(if doing is :nudge_left { "\x1b[D" } else { "\x1b[C" })
          column = Column.of(column + if doing is :nudge_left { -1 } else { 1 }) else column
          folder.has_changed = true
        }
        :nudge_and_undo => {
          if column is 3 | 6 { continue }  // There's furniture above her.
          program.type_text("{up}u")
          folder.has_changed = true
        }
        :they_write_words(name) => folder.write(names[name], "theirs")
        :they_write_plan(name, theirs) => folder.write(names[name], with_jo_at(theirs))
        :they_remove(name) => {
          if folder.files.swap_remove(names[name]) is not none { remove_file(names[name]) }
        }
      }

      wait(510ms)
      holder = folder.keep(with_jo_at(column))
      folder.check()
      expect top_row(program).starts_with("NOT SAVED") == (holder != some("hall.plan"))
      expect copies_named(top_row(program)) == copies_named(holder else "")
    }

    // No timer comes between this key and the end.
    if has_last_nudge {
      program.type_text(if column == 2 { "\x1b[C" } else { "\x1b[D" })
      (column, folder.has_changed) = (if column == 2 { 3 } else { column - 1 }, true)
      wait(1ms)
    }

    match exit {
      :quit => program.type_text("q")
      :ctrl_c => program.type_text("\x03")
      :closed_terminal => program.signal(:hup)
      :term => program.signal(:term)
    }

    code = program.wait_for_exit(5s)
    holder = folder.keep(with_jo_at(column))
    folder.check()
    if exit is :quit {
      expect code == if holder == some("hall.plan") { 0 } else { 1 }
    }

    expect code is not none and copies_named(last_words(program)) == copies_named(holder else "")
  })
}

fn copies_named(message: Str) -> List<Text> {
  message.words().filter(word => word.contains(".rescue")).map(word => copy word)
}

// Returns the copy's name, if it was saved.
fn Rescue.save_text(edit self, text: Str) -> Text? {
  @save("hall.plan", plan_file.parse(text)) catch _ { return none }
}

test "a power cut leaves a rescue copy as it was before a save or after it, and never a part"
    with Fs, Disk, FileInfo = disk_with_plan(), Log = FakeLog.new() {
  var rescue = Rescue.new()
  before: Text? = each(none, with_bea)
  if before is some(text) { expect rescue.save_text(text) == some("hall.plan.rescue") }
  change = each(0..=disk_changes)
  Disk.power_loss_after = change
  is_saved = rescue.save_text(with_cleo) == some("hall.plan.rescue")
  if change == disk_changes { expect is_saved }
  Disk.restart(each(0..10))
  after = Fs.files.get("hall.plan.rescue").map(bytes => bytes.utf8_lossy())
  expect after == some(with_cleo) or (not is_saved and after == before)
}

test "after two rescues fail at any point, the next one finishes the same copy"
    with Fs, Disk, FileInfo = disk_with_plan(), Log = FakeLog.new() {
  var rescue = Rescue.new()
  for text in [with_bea, with_cleo] {
    Fs.failing_changes = [each(0..=disk_changes)]
    _ = rescue.save_text(text)
  }

  Fs.failing_changes = []
  next = each(with_bea, with_cleo, tidy)
  expect rescue.save_text(next) == some("hall.plan.rescue")
  Disk.restart(0)
  expect Fs.files["hall.plan.rescue"] == next and not Fs.files.has("hall.plan.rescue2")
}

test "a copy that can't be replaced is left for a new one, which is then kept up to date"
    with Fs, Disk, FileInfo, FileControl = disk_with_plan(), Log = FakeLog.new() {
  var rescue = Rescue.new()
  expect rescue.save_text(with_bea) == some("hall.plan.rescue")
  match each("locked", "folder", "pipe", "link") {
    "locked" => file_details.chmod("hall.plan.rescue", 0o444)
    other => {
      io.rename("hall.plan.rescue", "theirs")
      if other == "folder" { io.make_folders("hall.plan.rescue") }
      if other == "pipe" { file_details.make_pipe("hall.plan.rescue", 0o644) }
      if other == "link" { file_details.make_symlink("theirs", "hall.plan.rescue") }
    }
  }

  for text in [with_cleo, tidy] {
    expect rescue.save_text(text) == some("hall.plan.rescue2")
    expect Fs.files["hall.plan.rescue2"] == text
  }

  expect Fs.files.any((_, bytes) => bytes == with_bea)
}

test "someone else's copy isn't taken over because it has the same plan"
    with Fs, Disk, FileInfo = disk_with_plan(), Log = FakeLog.new() {
  var rescue = Rescue.new()
  if each(false, true) { expect rescue.save_text(tidy) == some("hall.plan.rescue") }
  Fs.files["hall.plan.rescue"] = copy with_bea.bytes
  for text in [with_bea, with_cleo] { expect rescue.save_text(text) == some("hall.plan.rescue2") }
  expect Fs.files["hall.plan.rescue"] == with_bea
}

test "the copies' names never run out"
    with Fs, Disk, FileInfo = disk_with_plan(), Log = FakeLog.new() {
  var rescue = Rescue.new()
  for number in 1..=120 {
    name = rescue.save_text(with_bea) else panic("there's room")
    expect name == "hall.plan.rescue{if number == 1 { "" } else { "{number}" }}"
    Fs.files[name] = copy "theirs".bytes
  }
}

test "two runs that rescue their work at once each get a copy of their own" with scenarios {
  scenarios.run(main.main, autostart: false, () => {
    write_file("hall.plan", tidy)
    adder = start_command("hall.plan", has_terminal: true)
    deleter = start_command("hall.plan", has_terminal: true)
    expect shows(adder, "Room 4") and shows(deleter, "Room 4")
    write_file("hall.plan", "theirs")

    // The first is held at each of its file operations in turn, while the second starts its own.
    operation = each(1..=60)
    (_, second) = sim.pause_at_file_operation(
      operation,
      100ms,
      () => {
        adder.type_text("nq")
        adder.wait_for_exit(5s)
      },
      _ => deleter.type_text("xq"),
    )

    if operation == 60 { expect second is none }  // So no operation was left out.
    if second is none { deleter.type_text("xq") }
    for (program, text) in [(adder, with_bea), (deleter, copy tidy.cut_text("walk").0)] {
      expect program.wait_for_exit(5s) == 1
      expect copies_named(last_words(program)).map(name => read_file(name)) == [some(text)]
    }

    expect file_names() == names and read_file("hall.plan") == some("theirs")
  })
}

test "keys that leave the plan as it was don't make a copy" with scenarios {
  scenarios.run(main.main, autostart: false, () => {
    write_file("hall.plan", with_bea)
    program = start_command("hall.plan", has_terminal: true)
    expect shows(program, "Room 4")
    write_file("hall.plan", "theirs")

    // Ada retraces a step, Bea tries the only entrance again, and tape is refused in the doorway.
    program.type_text("{up}\tnl q")
    expect program.wait_for_exit(5s) == 1 and file_names() == ["hall.plan"]
  })
}

test "a signal at any point of a save, timed or on quitting, doesn't lose the last change"
    with scenarios {
  scenarios.run(main.main, autostart: false, () => {
    write_file("hall.plan", tidy)
    program = start_command("hall.plan", has_terminal: true)
    expect shows(program, "Room 4")
    is_edited = each(false, true)
    if is_edited { write_file("hall.plan", "theirs") }
    signal: SignalKind = each(:hup, :term)
    keys = each("nq", "n")
    operation = each(1..=60)
    (_, sent) = sim.pause_at_file_operation(
      operation,
      100ms,
      () => {
        program.type_text(keys)
        program.wait_for_exit(5s)
      },
      _ => program.signal(signal),
    )

    if operation == 60 and keys == "nq" { expect sent is none }  // So no operation was left out.
    expect file_names() == names[..if is_edited { 2 } else { 1 }]
    expect read_file(if is_edited { "hall.plan.rescue" } else { "hall.plan" }) == some(with_bea)
  })
}

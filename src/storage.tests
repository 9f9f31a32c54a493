// These tests save on a fake disk. Those in saving.tests run the whole program.
import file_details
import system { FakeLog }
import ./halls { disk_with_plan, tidy, with_bea }

with Fs, Disk, FileInfo, FileControl = disk_with_plan(), Log = FakeLog.new()

const with_cleo = with_bea + "walk Cleo from 2,5\n"

// This is more than a save makes, as the test of a power cut checks.
const disk_changes = 12

// Returns whether it was saved.
fn Stored.save_text(edit self, text: Str) -> Bool {
  @save("hall.plan", plan_file.parse(text)) catch _ { return false }
  true
}

// Returns the copy's name, if it was saved.
fn Rescue.save_text(edit self, text: Str) -> Text? {
  @save("hall.plan", plan_file.parse(text)) catch _ { return none }
}

test "a power cut during a save leaves the old plan or the new one" {
  var stored = load("hall.plan")
  change = each(0..=disk_changes)
  Disk.power_loss_after = change
  is_saved = stored.save_text(with_bea)
  if change == disk_changes { expect is_saved }
  Disk.restart(each(0..10))
  expect Fs.files["hall.plan"] == with_bea or (not is_saved and Fs.files["hall.plan"] == tidy)
}

test "after two saves fail at any point, the next one saves a retry, a later change or an undo" {
  var stored = load("hall.plan")
  for text in [with_bea, with_cleo] {
    Fs.failing_changes = [each(0..=disk_changes)]
    _ = stored.save_text(text)
  }

  Fs.failing_changes = []
  next = each(with_cleo, with_cleo + "walk Dina from 2,5\n", tidy)
  expect stored.save_text(next)
  Disk.restart(0)
  expect Fs.files["hall.plan"] == next
}

test "someone else's edit is kept, even after a save that failed" {
  var stored = load("hall.plan")
  Fs.failing_changes = [each(0..=disk_changes)]
  _ = stored.save_text(with_bea)
  Fs.failing_changes = []
  theirs = tidy + "note Bring tape.\n"
  Fs.files["hall.plan"] = copy theirs.bytes
  for _ in 0..2 {
    expect stored.save("hall.plan", plan_file.parse(with_cleo)) fails ChangedElsewhere {}
  }

  _ = stored.save_text(tidy)
  expect Fs.files["hall.plan"] == theirs
}

test "a change that failed to save and was undone leaves the file as it was typed" {
  Fs.files["hall.plan"] = copy "\n\n{tidy}".bytes
  var stored = load("hall.plan")
  Fs.free_bytes = 0
  expect not stored.save_text(with_bea)
  expect stored.save_text(tidy) and Fs.files["hall.plan"] == "\n\n{tidy}"
}

test "a plan whose file was removed is saved again" {
  var stored = load("hall.plan")
  io.remove("hall.plan")
  expect stored.save_text(with_bea) and Fs.files["hall.plan"] == with_bea
}

const versions: List<Text> = [tidy, with_bea, with_cleo]

type Version = Size where it < versions.size
type Event = we_save(Version) | they_save(Version) | they_remove

test "whatever others do, a save succeeds only if the file then has the plan" (
  events: List<Event>,
) {
  var stored = load("hall.plan"), ours: Version = 0, on_disk: Version? = 0
  for event in events {
    match event {
      :they_save(version) => {
        Fs.files["hall.plan"] = copy versions[version].bytes
        on_disk = version
      }
      :they_remove => {
        io.remove("hall.plan")
        on_disk = none
      }
      :we_save(version) => {
        // It leaves others' text alone, and only a change brings back a file that was removed.
        may_save = if on_disk is some(there) {
          there == ours or there == version
        } else {
          version != ours
        }

        expect stored.save_text(versions[version]) == may_save
        if may_save { (ours, on_disk) = (version, some(version)) }
        expect Fs.files.get("hall.plan") == on_disk.map(there => copy versions[there].bytes)
      }
    }
  }
}

test "a power cut leaves a rescue copy as it was before a save or after it, and never a part" {
  var rescue = Rescue.new()
  before: Text? = each(none, with_bea)
  if before is some(text) { expect rescue.save_text(text) == some("hall.plan.rescue") }
  change = each(0..=disk_changes)
  Disk.power_loss_after = change
  is_saved = rescue.save_text(with_cleo) == some("hall.plan.rescue")
  if change == disk_changes { expect is_saved }
  Disk.restart(each(0..10))
  after = Fs.files.get("hall.plan.rescue").map(bytes => bytes.utf8_lossy())
  expect after == some(with_cleo) or (not is_saved and after == before)
}

test "after two rescues fail at any point, the next one finishes the same copy" {
  var rescue = Rescue.new()
  for text in [with_bea, with_cleo] {
    Fs.failing_changes = [each(0..=disk_changes)]
    _ = rescue.save_text(text)
  }

  Fs.failing_changes = []
  next = each(with_bea, with_cleo, tidy)
  expect rescue.save_text(next) == some("hall.plan.rescue")
  Disk.restart(0)
  expect Fs.files["hall.plan.rescue"] == next and not Fs.files.has("hall.plan.rescue2")
}

test "a copy that can't be replaced is left for a new one, which is then kept up to date" {
  var rescue = Rescue.new()
  expect rescue.save_text(with_bea) == some("hall.plan.rescue")
  match each("locked", "folder", "pipe", "link") {
    "locked" => file_details.chmod("hall.plan.rescue", 0o444)
    other => {
      io.rename("hall.plan.rescue", "theirs")
      if other == "folder" { io.make_folders("hall.plan.rescue") }
      if other == "pipe" { file_details.make_pipe("hall.plan.rescue", 0o644) }
      if other == "link" { file_details.make_symlink("theirs", "hall.plan.rescue") }
    }
  }

  for text in [with_cleo, tidy] {
    expect rescue.save_text(text) == some("hall.plan.rescue2")
    expect Fs.files["hall.plan.rescue2"] == text
  }

  expect Fs.files.any((_, bytes) => bytes == with_bea)
}

test "someone else's copy isn't taken over because it has the same plan" {
  var rescue = Rescue.new()
  if each(false, true) { expect rescue.save_text(tidy) == some("hall.plan.rescue") }
  Fs.files["hall.plan.rescue"] = copy with_bea.bytes
  for text in [with_bea, with_cleo] { expect rescue.save_text(text) == some("hall.plan.rescue2") }
  expect Fs.files["hall.plan.rescue"] == with_bea
}

test "the copies' names never run out" {
  var rescue = Rescue.new()
  for number in 1..=120 {
    name = rescue.save_text(with_bea) else panic("there's room")
    expect name == "hall.plan.rescue{if number == 1 { "" } else { "{number}" }}"
    Fs.files[name] = copy "theirs".bytes
  }
}

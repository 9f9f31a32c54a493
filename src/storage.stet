// Keeps a plan's file up to date, or else a rescue copy beside it.
import io
import ./plan { Plan }
import ./plan_file

// `text` is what the file held when it was last read or saved, and `plan` is what that says. A save
// that fails may still have replaced the file, so `in_doubt` is what else it may hold since then.
pub type Stored {
  text: Frozen<Text>,
  pub readonly plan: Frozen<Plan>,
  in_doubt: List<Frozen<Text>> = [],
  is_piped: Bool = false,
}

pub data ChangedElsewhere {}

pub ChangedElsewhere is Shown {
  fn text(self) -> LogLine { "something else has changed the plan's file" }
}

pub fn load(path: Path) -> Stored {
  text = io.read_text(path)
  Stored { plan: Frozen.of(plan_file.parse(text)), text: Frozen.of(text), is_piped: is_pipe(path) }
}

fn is_pipe(path: Path) -> Bool { io.stat(path) is some(found) and found.kind is :pipe }

// Succeeds only if the file then has this plan. It won't write over someone else's edit.
pub fn Stored.save(edit self, path: Path, plan: Plan) {
  claim never uses files except [files.read, io.update]
  claim before io.update(target, _, _, _) { target == path }

  is_unchanged = plan == @plan.value
  if is_unchanged and @in_doubt.is_empty() { return @check_file(path) }
  text = if is_unchanged { copy @text } else { Frozen.of(plan_file.format(plan)) }
  io.update(path, wait: 1s, current => {
    @in_doubt.retain(attempt => current == some(attempt.value.bytes))
    is_ours = not @in_doubt.is_empty() or current == some(@text.value.bytes)
    if current is some(bytes) and not is_ours and bytes != text.value.bytes {
      fail ChangedElsewhere {}
    }

    @in_doubt.push_unique(text)
    copy text.value.bytes
  })

  self = Stored { text, plan: Frozen.of(copy plan) }
}

// Fails if the file no longer holds what it did. A plan that came through a pipe can't be read
// twice.
fn Stored.check_file(self, path: Path) {
  if @is_piped and is_pipe(path) { return }
  if read_back(path) != @text.value.bytes { fail ChangedElsewhere {} }
}

// Reading a pipe or a device that has taken the file's place might never end.
fn read_back(path: Path) -> List<u8> {
  if io.stat(path) is some(found) and found.kind is not :file { fail ChangedElsewhere {} }
  io.read(path)
}

// The latest rescue copy that this run made, if any, and which of the names it has.
pub type Rescue { stored: Stored? = none, number: Int = 1 }

pub fn Rescue.new() -> Rescue { Rescue {} }

// Saves the plan in a copy beside `path`, and returns the copy's name.
pub fn Rescue.save(edit self, path: Path, plan: Plan) -> Text {
  claim never uses files except [files.read, io.save_new, Stored.save]
  claim before io.save_new(target, _, _) { is_rescue_of(target, path) }
  claim before Stored.save(_, target, _) { is_rescue_of(target, path) }

  if not @update_copy(path, plan) { @make_copy(path, plan) }
  "{rescue_path(path, @number).name() else panic("it ends in a name")}"
}

// The ending counts as data, so a link that has this name is never followed.
fn rescue_path(path: Path, number: Int) -> Path {
  ending = if number == 1 { "rescue" } else { "rescue{number}" }
  "{path}.{ending}"
}

spec fn is_rescue_of(target: Path, path: Path) -> Bool {
  any number: Int { target == rescue_path(path, number) }
}

// Returns false if there's no copy that this run can still replace.
fn Rescue.update_copy(edit self, path: Path, plan: Plan) -> Bool {
  edit stored = @stored else return false
  target = rescue_path(path, @number)
  {
    // Someone else's text is theirs even if it's this very plan, which `save` would accept.
    found = read_back(target)
    if found != stored.text.value.bytes
        and not stored.in_doubt.any(text => text.value.bytes == found) {
      return false
    }

    stored.save(target, plan)
  } catch e {
    // Another name wouldn't mend the disk, and each try could leave one more file.
    if e is io.Error(failure) and failure.reason is :full | :other { fail failure }
    return false
  }

  true
}

// Makes a copy under the first free name.
fn Rescue.make_copy(edit self, path: Path, plan: Plan) {
  text = Frozen.of(plan_file.format(plan))
  stored = Stored { text, plan: Frozen.of(copy plan) }
  var number = 0
  loop {
    number += 1
    target = rescue_path(path, number)
    if io.exists(target) { continue }
    io.save_new(target, text.value.bytes, wait: 1s) catch e {
      if e.reason is :exists { continue }

      // It may have been made and not synced, which the next save has to finish.
      if io.exists(target) {
        self = Rescue { stored: Stored { ..stored, in_doubt: [text] }, number }
      }

      fail e
    }

    self = Rescue { stored, number }
    return
  }
}

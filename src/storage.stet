// Keeps a plan's file up to date.
import io
import ./plan { Plan }
import ./plan_file

// `text` is what the file held when it was last read or saved, and `plan` is what that says. A save
// that fails may still have replaced the file, so `in_doubt` is what else it may hold since then.
pub type Stored {
  text: Frozen<Text>,
  pub readonly plan: Frozen<Plan>,
  in_doubt: List<Frozen<Text>> = [],
}

pub data ChangedElsewhere {}

pub ChangedElsewhere is Shown {
  fn text(self) -> LogLine { "something else has changed the plan's file" }
}

pub fn load(path: Path) -> Stored {
  text = io.read_text(path)
  Stored { plan: Frozen.of(plan_file.parse(text)), text: Frozen.of(text) }
}

// Succeeds only if the file then has this plan. It won't write over someone else's edit.
pub fn Stored.save(edit self, path: Path, plan: Plan) {
  is_unchanged = plan == @plan.value
  if is_unchanged and @in_doubt.is_empty() { return @check_file(path) }
  text = if is_unchanged { copy @text } else { Frozen.of(plan_file.format(plan)) }
  io.update(path, wait: 1s, current => {
    @in_doubt.retain(attempt => current == some(attempt.value.bytes))
    is_ours = not @in_doubt.is_empty() or current == some(@text.value.bytes)
    if current is some(bytes) and not is_ours and bytes != text.value.bytes {
      fail ChangedElsewhere {}
    }

    @in_doubt.push_unique(text)
    copy text.value.bytes
  })

  self = Stored { text, plan: Frozen.of(copy plan) }
}

// Fails if the file no longer holds what it did. A plan that came through a pipe can't be read
// twice.
fn Stored.check_file(self, path: Path) {
  if io.stat(path) is some(found) and found.kind is :pipe { return }
  if io.read(path) != @text.value.bytes { fail ChangedElsewhere {} }
}

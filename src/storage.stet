// Keeps a plan's file up to date.
import io
import ./plan { Plan }
import ./plan_file

// `text` is what the file held when it was last read or written, and `plan` is what that says.
pub type Stored { text: Frozen<Text>, pub readonly plan: Frozen<Plan> }

pub data ChangedElsewhere {}

pub ChangedElsewhere is Shown {
  fn text(self) -> LogLine { "something else has changed the plan's file" }
}

pub fn load(path: Path) -> Stored {
  text = io.read_text(path)
  Stored { plan: Frozen.of(plan_file.parse(text)), text: Frozen.of(text) }
}

// Does nothing if the file already has this plan. It won't write over someone else's edit.
pub fn Stored.save(edit self, path: Path, plan: Plan) {
  if plan == @plan.value { return }
  text = plan_file.format(plan)
  io.update(path, wait: 1s, current => {
    if current is some(bytes) and bytes != @text.value.bytes and bytes != text.bytes {
      fail ChangedElsewhere {}
    }

    copy text.bytes
  })

  self = Stored { text: Frozen.of(text), plan: Frozen.of(copy plan) }
}

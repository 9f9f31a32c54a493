// The reminder that a voter's finished walk was replaced.
//
// One stray arrow replaces the rest of a walk, and the notice of it lasts only until the next key.
// So from the change that gives a voter an unfinished walk in place of a finished one, she has a
// reminder, until one that finishes her walk or deletes her. Undo puts back the reminders that
// there were before a change, so it can bring one back too.
import ./survey { Survey }
import ./walk { Walk }

pub type Reminders { voters: Set<Text> = Set() }

pub fn Reminders.new() -> Reminders { Reminders {} }

// Returns the reminders that there are once a change has turned `before` into `after`.
pub fn Reminders.after_change(self, before: Survey, after: Survey) -> Reminders {
  var voters = Set<Text>()
  for index, walk in after.plan.walks {
    if after.outcomes[index] is :finished { continue }
    if @voters.has(walk.name) or replaces_finished_walk(before, index, walk.value) {
      voters.add(walk.name)
    }
  }

  Reminders { voters }
}

// A walk that furniture has broken still has its steps, so it hasn't been replaced.
fn replaces_finished_walk(before: Survey, index: Size, walk: Walk) -> Bool {
  earlier = before.plan.walks.get(index) else return false
  before.outcomes[index] is :finished and earlier.name == walk.name and earlier.steps != walk.steps
}

pub fn Reminders.about(self, voter: Str) -> Text? {
  if not @voters.has(voter) { return none }
  "{voter}'s finished walk was replaced. Repeating u brings it back."
}

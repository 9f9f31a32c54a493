// The keys that pick a voter, walk her and have routes found.
part of app

// Returns the selected walk, as far as where the voter now stands.
pub fn App.walk_so_far(self) -> Walk? {
  var walk = copy (try @survey.plan.walks.get(@focus.walk)).value
  walk.cut_after(min(@focus.step, @last_good_step()))
  walk
}

fn App.last_good_step(self) -> Size {
  :broken(step, _) =
    @survey.outcomes[@focus.walk] else return @survey.plan.walks[@focus.walk].steps.size - 1
  max(step, 1) - 1
}

// A finished walk is shown from its start, and any other from where it needs work.
fn App.select_walk(edit self, index: Size) {
  @focus.walk = index
  outcome = @survey.outcomes.get(index) else return
  @focus.step = if outcome is :finished { 0 } else { @last_good_step() }
}

pub fn App.next_walk(edit self) {
  count = @survey.plan.walks.size
  if count > 0 { @select_walk((@focus.walk + 1) % count) }
}

// If the selected voter hasn't left the doorway, this moves her to the next entrance instead.
pub fn App.new_walk(edit self) {
  entrances = @survey.plan.room.hall.entrances()
  var walks = copy @survey.plan.walks
  if walks.get(@focus.walk) is some(current) and current.steps.size == 1 {
    next = if entrances.find(current.end()) is some(index) {
      (index + 1) % entrances.size
    } else {
      0
    }

    return @replace_walk(Walk.new(current.name, entrances[next]))
  }

  walks.push(Frozen.of(Walk.new(unused_name(walks), entrances[0])))
  index = walks.size - 1
  @change(:walks(walks))
  @select_walk(index)
  if entrances.size > 1 { @tell("Press n again to try another entrance.") }
}

pub fn App.delete_walk(edit self) {
  if @survey.plan.walks.is_empty() { return }
  var walks = copy @survey.plan.walks
  removed = walks.remove(@focus.walk)
  @change(:walks(walks))
  @select_walk(0)
  @tell("{removed.name}'s walk was deleted. Press u to get it back.")
}

// Mends the walks that don't pass and adds the voters who are missing, all as one change.
pub fn App.mend_walks(edit self) {
  spec before = old @survey.plan

  claim identical(@survey.plan, Plan { ..before, walks: @survey.plan.walks })
  claim mending.keeps_voters(before, @survey.plan.walks)
  claim mending.leaves_nothing_undone(before, @survey.plan.walks)

  done = mending.mend(@survey.value)
  counts = "Walks: {done.mended} mended, {done.added} added, {done.failing} left failing."
  if done.mended + done.added == 0 { return @tell(counts) }

  is_hers_new = done.walks.get(@focus.walk) != @survey.plan.walks.get(@focus.walk)
  @change(:walks(done.walks))
  if is_hers_new { @select_walk(@focus.walk) }
  @tell("{counts} Press u to take that back.")
}

pub fn App.go(edit self, direction: Direction) {
  var walk = @walk_so_far() else return @tell("Press n to bring in a voter.")
  walk.go(direction)
  @take_step(walk)
}

pub fn App.make_stop(edit self) {
  var walk = @walk_so_far() else return @tell("Press n to bring in a voter.")
  walk.make_stop()
  @take_step(walk)
}

// `walk` is her walk so far, with one more step. If her saved walk goes the same way it's kept, and
// otherwise this takes its place.
fn App.take_step(edit self, take walk: Walk) {
  outcome = route.replay(@survey.plan.room, @survey.plan.stops, walk)
  if outcome is :broken(step, fault) {
    return @tell("{walk.name} {wording.fault(@survey.value, walk.steps[step].at, fault)}.")
  }

  newest = walk.steps.size - 1
  saved = @survey.plan.walks[@focus.walk].steps.get(newest)
  if outcome is :finished { @tell("{walk.name} has voted. Press n for another voter.") }
  if saved == some(walk.steps[newest]) {
    @focus.step = newest
  } else {
    if saved is not none {
      @tell("{walk.name} goes a new way from here. Press u for the old one.")
    }

    @replace_walk(walk)
  }
}

fn App.replace_walk(edit self, take walk: Walk) {
  last = walk.steps.size - 1
  var walks = copy @survey.plan.walks
  walks[@focus.walk] = Frozen.of(walk)
  @change(:walks(walks))
  @focus.step = last
}

// Moves her along her saved walk without changing it, until it ends or is broken.
pub fn App.replay_by(edit self, steps: Int) {
  walk = @walk_so_far() else return
  @focus.step = (walk.steps.size - 1 + steps).clamp(0, @last_good_step())
}

// What the key m does to a plan's walks.
import ./plan { Plan }
import ./reach { no_walk_could_use }
import ./route { passes }
import ./router { Router, Traffic, is_her_booth, no_walk_could_pass }
import ./survey { Survey }
import ./walk { Walk, unused_name }

pub data Mending { walks: List<Frozen<Walk>>, mended: Size = 0, added: Size = 0, failing: Size = 0 }

// Whether each of the plan's voters is in her place, with the same walk if it was finished.
pub spec fn keeps_voters(plan: Plan, walks: [Frozen<Walk>]) -> Bool {
  walks.size >= plan.walks.size and every index in 0..plan.walks.size {
    walks[index].name == plan.walks[index].name
      and (walks[index] == plan.walks[index] or not is_finished(plan, plan.walks[index].value))
  }
}

// Whether a walk fails only if no walk could pass, and a booth is unused only if none could use it.
pub spec fn leaves_nothing_undone(plan: Plan, walks: [Frozen<Walk>]) -> Bool {
  (every walk in walks { is_finished(plan, walk.value) or no_walk_could_pass(plan) })
    and every index in 0..plan.room.pieces.size { is_seen_to(plan, walks, index) }
}

spec fn is_seen_to(plan: Plan, walks: [Frozen<Walk>], index: Int) -> Bool {
  piece = plan.room.pieces[index]
  piece.kind is not :booth or is_used(plan, walks, index) or no_walk_could_use(plan, piece)
}

spec fn is_finished(plan: Plan, walk: Walk) -> Bool { passes(plan.room, plan.stops, walk.steps) }

spec fn is_used(plan: Plan, walks: [Frozen<Walk>], booth: Int) -> Bool {
  any walk in walks {
    is_finished(plan, walk.value) and is_her_booth(plan, walk.value, booth)
  }
}

spec fn counts_any_change(plan: Plan, mending: Mending) -> Bool {
  mending.mended + mending.added > 0 or identical(mending.walks, plan.walks)
}

spec fn is_true_of(traffic: Traffic, plan: Plan, walks: [Frozen<Walk>]) -> Bool {
  every booth in traffic.booths { is_used(plan, walks, booth) }
}

// Mends each walk that doesn't pass, and then adds a voter for each booth that's still unused.
pub fn mend(survey: Survey) -> Mending {
  claim keeps_voters(survey.plan, result.walks)
  claim leaves_nothing_undone(survey.plan, result.walks)
  claim counts_any_change(survey.plan, result)

  plan = survey.plan
  router = Router.new(plan)
  var traffic = Traffic.new(), mending = Mending { walks: plan.walks }
  for index, walk in plan.walks {
    invariant is_true_of(traffic, plan, plan.walks)

    if survey.outcomes[index] is :finished { traffic.add(plan, walk.value) }
  }

  for index, walk in plan.walks {
    invariant mending.walks.size == plan.walks.size and keeps_voters(plan, mending.walks)
    invariant counts_any_change(plan, mending)
    invariant every later in index..plan.walks.size { mending.walks[later] == plan.walks[later] }
    invariant every earlier in 0..index {
      is_finished(plan, mending.walks[earlier].value) or no_walk_could_pass(plan)
    }

    invariant is_true_of(traffic, plan, mending.walks)

    if survey.outcomes[index] is :finished { continue }
    if router.mend(traffic, walk.value) is some(mended) {
      spec before = mending.walks
      mending.walks[index] = Frozen.of(mended)
      proof booths_stay_used(plan, before, mending.walks, index)
      traffic.add(plan, mended)
      mending.mended += 1
    } else {
      mending.failing += 1
    }
  }

  for index, piece in plan.room.pieces {
    invariant keeps_voters(plan, mending.walks) and counts_any_change(plan, mending)
    invariant every walk in mending.walks {
      is_finished(plan, walk.value) or no_walk_could_pass(plan)
    }

    invariant is_true_of(traffic, plan, mending.walks)
    invariant every earlier in 0..index { is_seen_to(plan, mending.walks, earlier) }

    if piece.kind is not :booth or traffic.booths.has(index) { continue }
    if router.new_voter(traffic, unused_name(mending.walks), index) is some(added) {
      spec before = mending.walks
      mending.walks.push(Frozen.of(added))
      proof booths_stay_used(plan, before, mending.walks, before.size)
      traffic.add(plan, added)
      mending.added += 1
    }
  }

  mending
}

// When a finished walk is put at `at`, in place of none or of a failed one, its booths are used
// along with those that were before.
proof fn booths_stay_used(plan: Plan, before: [Frozen<Walk>], after: [Frozen<Walk>], at: Size) {
  require before.size <= after.size and at < after.size and is_finished(plan, after[at].value)
  require at >= before.size or not is_finished(plan, before[at].value)
  require every index in 0..before.size { index == at or after[index] == before[index] }

  claim every booth: Size {
    if is_used(plan, before, booth) or is_her_booth(plan, after[at].value, booth) {
      is_used(plan, after, booth)
    }
  }
}

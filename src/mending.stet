// What the key m does to a plan's walks.
import ./router { Router, Traffic }
import ./survey { Survey }
import ./walk { Walk, unused_name }

pub data Mending { walks: List<Frozen<Walk>>, mended: Size = 0, added: Size = 0, failing: Size = 0 }

// Mends each walk that doesn't pass, and then adds a voter for each booth that's still unused.
pub fn mend(survey: Survey) -> Mending {
  plan = survey.plan
  router = Router.new(plan)
  var traffic = Traffic.new(), mending = Mending { walks: plan.walks }
  for index, walk in plan.walks {
    if survey.outcomes[index] is :finished { traffic.add(plan, walk.value) }
  }

  for index, walk in plan.walks {
    if survey.outcomes[index] is :finished { continue }
    if router.mend(traffic, walk.value) is some(mended) {
      traffic.add(plan, mended)
      mending.walks[index] = Frozen.of(mended)
      mending.mended += 1
    } else {
      mending.failing += 1
    }
  }

  for index, piece in plan.room.pieces {
    if piece.kind is not :booth or traffic.uses(index) { continue }
    if router.new_voter(traffic, unused_name(mending.walks), index) is some(added) {
      traffic.add(plan, added)
      mending.walks.push(Frozen.of(added))
      mending.added += 1
    }
  }

  mending
}

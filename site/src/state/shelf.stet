// The last few plans that others have replaced, newest first.
import ../grove/plan { Plan }

const max_shelved = 5

// `closed` is the plan that `opened` replaces. It's none if that needn't be kept. If `opened` was
// on the shelf, the two just swap.
pub fn shelved(plans: [Plan], closed: Plan?, opened: Plan) -> List<Plan> {
  claim if closed is some(newest) { result.first() == newest }
  claim result.size <= max(plans.size, 5)

  // Opening an earlier plan never loses another.
  claim if plans.has(opened) {
    every plan in plans { plan == opened or result.has(plan) }
  }

  var kept = plans.filter(it => it != opened and it != closed)
  if closed is some(newest) { kept.insert(0, newest) }
  if not plans.has(opened) { kept.truncate(max_shelved) }
  kept
}

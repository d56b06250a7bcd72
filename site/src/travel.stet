// Saves carrying a garment across the city when one just like it is at the right depot already.
must only panic explicitly

import ./optimal { keeps_everyone, wastes_nothing }
import ./plan { Plan }

pub fn shorten(edit plan: Plan) {
  claim keeps_everyone(old plan, plan)
  claim if wastes_nothing(old plan) { wastes_nothing(plan) }

  for request in 0..plan.requests.size {
    held = copy plan.promised[request] else continue
    if is_local(plan, held) or plan.is_handed_over(held) { continue }
    (kind, district) = (copy plan.donations[held].kind, copy plan.requests[request].district)
    for nearer in 0..plan.donations.size {
      if plan.donations[nearer].kind == kind
          and plan.donations[nearer].depot == district
          and not is_local(plan, nearer)
          and not plan.is_handed_over(nearer) {
        plan.exchange(held, nearer)
        break
      }
    }
  }
}

// Whether this donation is promised to someone in its depot's own district.
fn is_local(plan: Plan, donation: Size) -> Bool {
  proved require donation < plan.donations.size

  plan.holders[donation] is some(holder)
    and plan.requests[holder].district == plan.donations[donation].depot
}

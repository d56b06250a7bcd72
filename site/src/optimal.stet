// What it means for a plan to be the best, and why a plan that's blocked by locked stock is.
// Nothing in this file runs.
import ./plan { Plan }

// The requests that are met, out of all of them or only the urgent ones.
pub spec fn met(plan: Plan, urgent_only: Bool) -> [Int] {
  range_list(0, plan.requests.size).filter(request => is_met(plan, request, urgent_only))
}

pub spec fn is_met(plan: Plan, request: Int, urgent_only: Bool) -> Bool {
  counts(plan, request, urgent_only) and plan.promised[request] is not none
}

pub spec fn counts(plan: Plan, request: Int, urgent_only: Bool) -> Bool {
  0 <= request < plan.requests.size and (plan.requests[request].is_urgent or not urgent_only)
}

// No other plan for the same drive, and so with the same handovers, meets more requests.
pub spec fn is_best(plan: Plan, urgent_only: Bool) -> Bool {
  every rival: Plan {
    if is_for_same_drive(rival, plan) {
      met(rival, urgent_only).size <= met(plan, urgent_only).size
    }
  }
}

pub spec fn wastes_nothing(plan: Plan) -> Bool {
  every request, promise in plan.promised {
    every donation, holder in plan.holders {
      if promise is none and holder is none {
        not plan.donations[donation].kind.fits(plan.requests[request].kind)
      }
    }
  }
}

pub spec fn is_for_same_drive(one: Plan, other: Plan) -> Bool {
  one.requests == other.requests and one.donations == other.donations
}

// All that fits this request is locked.
pub spec fn is_stuck(plan: Plan, locked: Set<Size>, request: Int) -> Bool {
  0 <= request < plan.requests.size and every donation in 0..plan.donations.size {
    if plan.donations[donation].kind.fits(plan.requests[request].kind) { locked.has(donation) }
  }
}

// Each locked donation has been handed over, or its holder is stuck with the locked ones.
pub spec fn is_deadlocked(plan: Plan, locked: Set<Size>) -> Bool {
  every donation in 0..plan.donations.size {
    if locked.has(donation) {
      plan.holders[donation] is some(holder)
        and (plan.requests[holder].handed_over is not none or is_stuck(plan, locked, holder))
    }
  }
}

// For a request that the rival meets, gives one that the plan meets in its place. If the rival
// gives it a locked donation, that's the donation's holder. Otherwise it's the request itself.
spec fn stand_in(plan: Plan, rival: Plan, locked: Set<Size>, request: Int) -> Int {
  if rival.promised.get(request) is some(some(donation))
      and locked.has(donation)
      and plan.holders.get(donation) is some(some(holder)) {
    holder
  } else {
    request
  }
}

// Beyond the handovers, the plan serves only requests that count, and any that it leaves waiting
// are stuck.
pub spec fn is_finished(plan: Plan, locked: Set<Size>, urgent_only: Bool) -> Bool {
  is_deadlocked(plan, locked) and every request, promise in plan.promised {
    if counts(plan, request, urgent_only) {
      promise is not none or is_stuck(plan, locked, request)
    } else {
      promise is none or plan.requests[request].handed_over is not none
    }
  }
}

pub proof fn finished_is_best(plan: Plan, locked: Set<Size>, urgent_only: Bool) {
  require is_finished(plan, locked, urgent_only)
  claim is_best(plan, urgent_only)

  prove every rival: Plan {
    if is_for_same_drive(rival, plan) {
      met(rival, urgent_only).size <= met(plan, urgent_only).size
    }
  } by {
    cannot_be_beaten(plan, rival, locked, urgent_only)
  }
}

// No two requests have the same stand-in, so a rival can't meet more of them than the plan does.
proof fn cannot_be_beaten(plan: Plan, rival: Plan, locked: Set<Size>, urgent_only: Bool) {
  require is_finished(plan, locked, urgent_only) and is_for_same_drive(rival, plan)
  claim met(rival, urgent_only).size <= met(plan, urgent_only).size

  theirs = met(rival, urgent_only)

  prove every one in 0..theirs.size {
    every other in 0..one {
      stand_in(plan, rival, locked, theirs[one]) != stand_in(plan, rival, locked, theirs[other])
    }
  } by {
    stand_ins_differ(plan, rival, locked, theirs[one], theirs[other])
  }

  stand_ins = theirs.map(request => stand_in(plan, rival, locked, request))
  prove every request in stand_ins { met(plan, urgent_only).has(request) } by {
    is_listed(plan, request, urgent_only)
  }

  pigeonhole(stand_ins, request => request, met(plan, urgent_only))
}

proof fn is_listed(plan: Plan, request: Int, urgent_only: Bool) {
  require is_met(plan, request, urgent_only)
  claim met(plan, urgent_only).has(request)
}

proof fn stand_ins_differ(plan: Plan, rival: Plan, locked: Set<Size>, one: Int, other: Int) {
  require is_deadlocked(plan, locked) and is_for_same_drive(rival, plan)
  require one != other and is_met(rival, one, false) and is_met(rival, other, false)
  claim stand_in(plan, rival, locked, one) != stand_in(plan, rival, locked, other)
}

// A plan stays the best if it's changed without taking anyone's garment away.
pub proof fn stays_best(before: Plan, after: Plan, urgent_only: Bool) {
  require is_best(before, urgent_only) and keeps_everyone(before, after)
  claim is_best(after, urgent_only)

  pigeonhole(met(before, urgent_only), request => request, met(after, urgent_only))
}

pub spec fn keeps_everyone(before: Plan, after: Plan) -> Bool {
  is_for_same_drive(before, after) and every request, promise in before.promised {
    promise is none or after.promised[request] is not none
  }
}

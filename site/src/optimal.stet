// What it means for a plan to be the best, and why a plan that's blocked by locked stock is.
// From that it follows that handing over doesn't change who waits. Nothing in this file runs.
import ./drive { Donation, Request }
import ./plan { Plan }

// The line has a first round for the urgent requests, and then a second for the rest. Each goes in
// order of arrival.
pub spec fn turn_of(plan: Plan, request: Int) -> Int {
  if plan.requests.get(request)?.is_urgent == true { request } else { plan.requests.size + request }
}

// The requests that are met, out of those who come in the first so many turns.
pub spec fn met(plan: Plan, turns: Int) -> [Int] {
  range_list(0, plan.requests.size).filter(request => is_met(plan, request, turns))
}

pub spec fn is_met(plan: Plan, request: Int, turns: Int) -> Bool {
  counts(plan, request, turns) and is_served(plan, request)
}

pub spec fn is_served(plan: Plan, request: Int) -> Bool {
  plan.promised.get(request) is some(some(_))
}

pub spec fn counts(plan: Plan, request: Int, turns: Int) -> Bool {
  0 <= request < plan.requests.size and turn_of(plan, request) < turns
}

// No rival meets more of the requests in those turns.
pub spec fn is_best(plan: Plan, turns: Int) -> Bool {
  every rival: Plan {
    if is_rival(rival, plan) { met(rival, turns).size <= met(plan, turns).size }
  }
}

// Wherever the line is cut, nobody could do better for those ahead of the cut.
pub spec fn is_fair(plan: Plan) -> Bool { is_fair_so_far(plan, 2 * plan.requests.size) }

pub spec fn is_fair_so_far(plan: Plan, turns: Int) -> Bool {
  every cut in 0..=turns { is_best(plan, cut) }
}

// A rival has the same stock and the same people, and keeps the plan's handovers.
pub spec fn is_rival(rival: Plan, plan: Plan) -> Bool {
  rival.donations == plan.donations
    and rival.requests.size == plan.requests.size
    and every at, request in plan.requests {
      rival.requests[at].kind == request.kind
        and rival.requests[at].is_urgent == request.is_urgent
        and (request.handed_over is none or rival.promised[at] == request.handed_over)
    }
}

pub spec fn wastes_nothing(plan: Plan) -> Bool {
  every request, promise in plan.promised {
    every donation, holder in plan.holders {
      if promise is none and holder is none {
        not plan.donations[donation].kind.fits(plan.requests[request].kind)
      }
    }
  }
}

pub spec fn is_for_same_drive(one: Plan, other: Plan) -> Bool {
  one.requests == other.requests and one.donations == other.donations
}

// All that fits this request is locked.
pub spec fn is_stuck(plan: Plan, locked: Set<Size>, request: Int) -> Bool {
  0 <= request < plan.requests.size and every donation in 0..plan.donations.size {
    if plan.donations[donation].kind.fits(plan.requests[request].kind) { locked.has(donation) }
  }
}

// Each locked donation has been handed over, or its holder is stuck with the locked ones.
pub spec fn is_deadlocked(plan: Plan, locked: Set<Size>) -> Bool {
  every donation in 0..plan.donations.size {
    if locked.has(donation) {
      plan.holders[donation] is some(holder)
        and (plan.requests[holder].handed_over is not none or is_stuck(plan, locked, holder))
    }
  }
}

// For a request that the rival meets, gives one that the plan meets in its place. If the rival
// gives it a locked donation, that's the donation's holder. Otherwise it's the request itself.
spec fn stand_in(plan: Plan, rival: Plan, locked: Set<Size>, request: Int) -> Int {
  if rival.promised.get(request) is some(some(donation))
      and locked.has(donation)
      and plan.holders.get(donation) is some(some(holder)) {
    holder
  } else {
    request
  }
}

// Beyond the handovers, the plan serves only requests that count, and any that it leaves waiting
// are stuck.
pub spec fn is_finished(plan: Plan, locked: Set<Size>, turns: Int) -> Bool {
  is_deadlocked(plan, locked) and every request, promise in plan.promised {
    if counts(plan, request, turns) {
      promise is not none or is_stuck(plan, locked, request)
    } else {
      promise is none or plan.requests[request].handed_over is not none
    }
  }
}

pub proof fn finished_is_best(plan: Plan, locked: Set<Size>, turns: Int) {
  require is_finished(plan, locked, turns)
  claim is_best(plan, turns)

  prove every rival: Plan {
    if is_rival(rival, plan) { met(rival, turns).size <= met(plan, turns).size }
  } by {
    cannot_be_beaten(plan, rival, locked, turns)
  }
}

// No two requests have the same stand-in, so a rival can't meet more of them than the plan does.
proof fn cannot_be_beaten(plan: Plan, rival: Plan, locked: Set<Size>, turns: Int) {
  require is_finished(plan, locked, turns) and is_rival(rival, plan)
  claim met(rival, turns).size <= met(plan, turns).size

  theirs = met(rival, turns)

  prove every one in 0..theirs.size {
    every other in 0..one {
      stand_in(plan, rival, locked, theirs[one]) != stand_in(plan, rival, locked, theirs[other])
    }
  } by {
    stand_ins_differ(plan, rival, locked, theirs[one], theirs[other])
  }

  stand_ins = theirs.map(request => stand_in(plan, rival, locked, request))
  prove every request in stand_ins { met(plan, turns).has(request) } by {
    is_listed(plan, request, turns)
  }

  pigeonhole(stand_ins, request => request, met(plan, turns))
}

proof fn is_listed(plan: Plan, request: Int, turns: Int) {
  require is_met(plan, request, turns)
  claim met(plan, turns).has(request)
}

proof fn stand_ins_differ(plan: Plan, rival: Plan, locked: Set<Size>, one: Int, other: Int) {
  require is_deadlocked(plan, locked) and is_rival(rival, plan)
  require one != other and is_served(rival, one) and is_served(rival, other)
  claim stand_in(plan, rival, locked, one) != stand_in(plan, rival, locked, other)
}

// A plan stays the best if it's changed without taking anyone's garment away.
proof fn stays_best(before: Plan, after: Plan, turns: Int) {
  require is_best(before, turns) and keeps_everyone(before, after)
  claim is_best(after, turns)

  pigeonhole(met(before, turns), request => request, met(after, turns))
}

pub proof fn stays_fair(before: Plan, after: Plan, turns: Int) {
  require is_fair_so_far(before, turns) and keeps_everyone(before, after)
  claim is_fair_so_far(after, turns)

  prove every cut in 0..=turns { is_best(after, cut) } by { stays_best(before, after, cut) }
}

pub spec fn keeps_everyone(before: Plan, after: Plan) -> Bool {
  is_for_same_drive(before, after) and every request, promise in before.promised {
    promise is none or after.promised[request] is not none
  }
}

pub spec fn leave_the_same_waiting(one: Plan, other: Plan) -> Bool {
  every request in 0..one.requests.size { is_served(one, request) == is_served(other, request) }
}

// Each of these plans meets as many as the other, both before and after any request's turn.
proof fn fair_rivals_agree(one: Plan, other: Plan) {
  require is_fair(one) and is_fair(other) and is_rival(one, other) and is_rival(other, one)
  claim leave_the_same_waiting(one, other)

  prove every request in 0..one.requests.size {
    is_served(one, request) == is_served(other, request)
  } by {
    turn_adds_its_request(one, request)
    turn_adds_its_request(other, request)
  }
}

proof fn turn_adds_its_request(plan: Plan, request: Int) {
  spec turn = turn_of(plan, request)

  require 0 <= request < plan.requests.size

  claim met(plan, turn + 1).size == met(plan, turn).size + Int(is_served(plan, request))

  count_differs_at(
    range_list(0, plan.requests.size),
    request,
    at => is_met(plan, at, turn + 1),
    at => is_met(plan, at, turn),
  )
}

// With this stock, the same people wait in a fair plan for either list of requests.
pub spec fn have_same_waiting(earlier: [Request], later: [Request], stock: [Donation]) -> Bool {
  every before: Plan {
    every after: Plan {
      if is_fair_for(before, earlier, stock) and is_fair_for(after, later, stock) {
        leave_the_same_waiting(before, after)
      }
    }
  }
}

pub spec fn is_fair_for(plan: Plan, requests: [Request], stock: [Donation]) -> Bool {
  is_fair(plan) and plan.requests == requests and plan.donations == stock
}

// A fair plan already keeps any handovers of what it promises, so marking those changes no wait.
pub proof fn promises_can_be_kept(plan: Plan, later: [Request]) {
  require is_fair(plan) and later.size == plan.requests.size
  require every at, request in plan.requests {
    later[at] == request or later[at] == Request { ..request, handed_over: plan.promised[at] }
  }

  claim have_same_waiting(plan.requests, later, plan.donations)

  prove every before: Plan {
    every after: Plan {
      if is_fair_for(before, plan.requests, plan.donations)
          and is_fair_for(after, later, plan.donations) {
        leave_the_same_waiting(before, after)
      }
    }
  } by {
    fair_rivals_agree(before, plan)
    fair_rivals_agree(plan, after)
  }
}

// To know that two drives have the same people waiting, one fair plan of each is enough.
pub proof fn one_plan_tells(one: Plan, other: Plan) {
  require is_fair(one) and is_fair(other) and leave_the_same_waiting(one, other)
  require one.donations == other.donations and one.requests.size == other.requests.size
  claim have_same_waiting(one.requests, other.requests, one.donations)

  prove every before: Plan {
    every after: Plan {
      if is_fair_for(before, one.requests, one.donations)
          and is_fair_for(after, other.requests, one.donations) {
        leave_the_same_waiting(before, after)
      }
    }
  } by {
    fair_rivals_agree(before, one)
    fair_rivals_agree(other, after)
  }
}

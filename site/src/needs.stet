// What an appeal has to ask for: one garment for each unmet request, and no more.
import ./clothes { Kind }
import ./drive { Request }
import ./filter { Filter }
import ./plan { Plan }
import ./tally

pub data Need { key kind: Kind, quantity: Int, urgent: Int }

// Returns what the people in the filter are waiting for, from the smallest size up.
pub fn of(plan: Plan, filter: Filter) -> List<Need> {
  // The quantities equal the unmet requests, both in all and kind by kind.
  claim result.sum(need => need.quantity) == tally.count_unmet(plan, filter)
  claim every kind: Kind {
    result.sum(need => quantity_of(need, kind)) == count_unmet_of(plan, filter, kind)
  }

  // Each kind has one line, which asks for all who wait for it and says how many are urgent.
  claim result.all_distinct(need => need.kind)
  claim every need in result { is_exact(need, plan, filter) }
  claim every need in result { need.quantity > 0 }
  claim every need in result { need.kind.garment == filter.garment }

  // Nobody who waits is left off.
  claim every at, request in plan.requests {
    if tally.is_unmet(plan, filter, at) {
      any need in result { need.kind == request.kind }
    }
  }

  gather(unmet(plan, filter)).sorted_by(need => (Int(need.kind.size), -need.kind.warmth.frost))
}

pub spec fn is_exact(need: Need, plan: Plan, filter: Filter) -> Bool {
  need.quantity == count_unmet_of(plan, filter, need.kind)
    and need.urgent == count_urgent_of(plan, filter, need.kind)
}

pub spec fn quantity_of(need: Need, kind: Kind) -> Int {
  if need.kind == kind { need.quantity } else { 0 }
}

pub spec fn count_unmet_of(plan: Plan, filter: Filter, kind: Kind) -> Int {
  range_list(0, plan.requests.size)
    .count(at => tally.is_unmet(plan, filter, at) and plan.requests[at].kind == kind)
}

pub spec fn count_urgent_of(plan: Plan, filter: Filter, kind: Kind) -> Int {
  range_list(0, plan.requests.size).count(at => {
    tally.is_unmet(plan, filter, at)
      and plan.requests[at].kind == kind
      and plan.requests[at].is_urgent
  })
}

pub fn unmet(plan: Plan, filter: Filter) -> List<Request> {
  claim result.size == tally.count_unmet(plan, filter)
  claim every kind: Kind {
    result.count(request => request.kind == kind) == count_unmet_of(plan, filter, kind)
  }

  claim every kind: Kind {
    result.count(request => request.kind == kind and request.is_urgent)
      == count_urgent_of(plan, filter, kind)
  }

  var waiting = List<Request>()
  for at, request in plan.requests {
    if plan.promised[at] is none and filter.has_request(request) { waiting.push(request) }
  }

  waiting
}

fn gather(requests: [Request]) -> List<Need> {
  claim every need in result { need.quantity > 0 }
  claim result.sum(need => need.quantity) == requests.size
  claim every kind: Kind {
    result.sum(need => quantity_of(need, kind)) == requests.count(request => request.kind == kind)
  }

  claim result.all_distinct(need => need.kind)
  claim every need in result { counts_all(need, requests) }

  var needs = List<Need>()
  for at, request in requests {
    invariant needs.sum(need => need.quantity) == at
    invariant needs.all_distinct(need => need.kind)
    invariant every need in needs { counts_all(need, requests[..at]) }
    invariant every done in requests[..at] {
      any need in needs { need.kind == done.kind }
    }

    urgent = Int(request.is_urgent)
    if needs.find_where(need => need.kind == request.kind) is some(line) {
      needs[line].quantity += 1
      needs[line].urgent += urgent
    } else {
      needs.push(Need { kind: request.kind, quantity: 1, urgent })
    }
  }

  needs
}

spec fn counts_all(need: Need, requests: [Request]) -> Bool {
  need.quantity == requests.count(request => request.kind == need.kind)
    and need.urgent == requests.count(request => request.kind == need.kind and request.is_urgent)
}

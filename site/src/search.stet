// Makes room for one more request, the newcomer. If all that fits them is taken, someone who holds
// it may change to something else, whose holder may change too, until the chain ends at a spare.
must only panic explicitly

import ./clothes { Kind }
import ./optimal { is_for_same_drive }
import ./plan { Plan }

// For each kind that's asked for, the donations that fit it, with the best first.
pub type Choices = Map<Kind, List<Size>>

pub spec fn are_choices_for(choices: Choices, plan: Plan) -> Bool {
  (every request in plan.requests { choices.has(request.kind) })
    and every kind, fitting in choices {
      every donation in fitting {
        donation < plan.donations.size and plan.donations[donation].kind.fits(kind)
      }
    }
}

pub spec fn locks_handovers(plan: Plan, locked: Set<Size>) -> Bool {
  every request in plan.requests {
    if request.handed_over is some(donation) { locked.has(donation) }
  }
}

pub data Search {
  newcomer: Size,
  // Each donation that was reached, with someone who could change to it.
  takers: Map<Size, Size> = Map(),
  // The newcomer, and then the holder of each donation that was reached.
  line: List<Size>,
  spare: Size? = none,
}

// Looks through all that fits the newcomer, then all that fits its holders, and so on. So it finds
// the shortest chain. It leaves out the locked donations, which lead to no spare. It also passes
// over a holder who needs the same kind as someone in line, and so could reach nothing new.
pub fn find_spare(plan: Plan, choices: Choices, locked: Set<Size>, newcomer: Size) -> Search {
  proved require are_choices_for(choices, plan) and locks_handovers(plan, locked)
  proved require newcomer < plan.requests.size and plan.promised[newcomer] is none
  claim terminates
  claim result.newcomer == newcomer and result.is_chained(plan)
  claim result.leads_back(plan, result.takers.size)
  claim every donation, _ in result.takers { not locked.has(donation) }
  claim if result.spare is some(spare) {
    result.takers.has(spare) and plan.holders[spare] is none
  } else {
    result.is_in_order(plan, locked) and every request in result.line {
      result.has_tried(plan, choices[plan.requests[request].kind], locked)
    }
  }

  var search = Search { newcomer, line: [newcomer] }, next: Size = 0
  while next < search.line.size {
    decreases plan.donations.size + 1 - next
    invariant search.line.size == search.takers.size + 1
      and search.takers.size <= plan.donations.size
    invariant search.leads_back(plan, search.takers.size)
    invariant search.newcomer == newcomer and search.is_in_order(plan, locked)
    invariant every at in 0..next {
      search.has_tried(plan, choices[plan.requests[search.line[at]].kind], locked)
    }

    request = copy search.line[next]
    fitting = choices[plan.requests[request].kind]
    for tried, donation in fitting {
      invariant search.newcomer == newcomer and search.is_in_order(plan, locked)
      invariant search.line.get(next) == request
      invariant search.line.size == search.takers.size + 1
        and search.takers.size <= plan.donations.size
      invariant search.leads_back(plan, search.takers.size)
      invariant every at in 0..next {
        search.has_tried(plan, choices[plan.requests[search.line[at]].kind], locked)
      }

      invariant search.has_tried(plan, fitting[..tried], locked)

      if search.speaks_for_holder(plan, donation) or locked.has(donation) { continue }
      spec before = search
      search.takers[donation] = request
      proof pigeonhole_in_range(
        search.takers.keys(),
        reached => Int(reached),
        0,
        plan.donations.size,
      )
      prove search.takers.keys() == before.takers.keys() + [donation]
      prove every reached, _ in before.takers { search.rank(reached) == before.rank(reached) }
      prove search.rank(donation) == before.takers.size
      holder = plan.holders[donation] else return Search { ..search, spare: donation }
      search.line.push(holder)
    }

    next += 1
  }

  search
}

// Whether someone in line needs just what this donation's holder does.
pub fn Search.speaks_for_holder(self, plan: Plan, donation: Size) -> Bool {
  proved require donation < plan.donations.size
  proved require every request in @line { request < plan.requests.size }

  holder = plan.holders[donation] else return false
  @line.any(request => plan.requests[request].kind == plan.requests[holder].kind)
}

// Gives the spare to its taker, and what they give back to its taker, until the newcomer has one.
pub fn Search.pass_along(self, edit plan: Plan, spare: Size) {
  proved require @newcomer < plan.requests.size and plan.promised[@newcomer] is none
  proved require @is_chained(plan) and @takers.has(spare) and plan.holders[spare] is none
  proved require @leads_back(plan, @takers.size)
  claim terminates
  claim changes_only(old plan, plan, @newcomer) and plan.promised[@newcomer] is not none
  claim @leaves_the_rest(old plan, plan)

  var donation = spare
  loop {
    decreases @rank(donation)
    invariant @leads_back(plan, @rank(donation))
    invariant changes_only(old plan, plan, @newcomer) and plan.promised[@newcomer] is none
    invariant @is_chained(plan) and @takers.has(donation) and plan.holders[donation] is none
    invariant @leaves_the_rest(old plan, plan)

    taker = @takers[donation]
    donation = plan.promise(taker, donation) else return
  }
}

// If there was no spare, nothing that fits anyone in line can ever be freed.
pub fn Search.lock_reached(self, plan: Plan, choices: Choices, edit locked: Set<Size>) {
  proved require are_choices_for(choices, plan)
  proved require every request in @line { request < plan.requests.size }
  claim every donation: Size {
    locked.has(donation)
      == ((old locked).has(donation)
        or any request in @line { choices[plan.requests[request].kind].has(donation) })
  }

  for request in @line {
    for donation in choices[plan.requests[request].kind] { locked.add(donation) }
  }
}

// Nobody but the newcomer has gained a garment, or lost one.
pub spec fn changes_only(before: Plan, after: Plan, newcomer: Int) -> Bool {
  is_for_same_drive(before, after) and every request, promise in before.promised {
    request == newcomer or (promise is none) == (after.promised[request] is none)
  }
}

// Only donations that were reached have changed hands.
pub spec fn Search.leaves_the_rest(self, before: Plan, after: Plan) -> Bool {
  every donation, holder in before.holders {
    @takers.has(donation) or after.holders.get(donation) == some(holder)
  }
}

// Each taker fits the donation, and is a link in the chain.
pub spec fn Search.is_chained(self, plan: Plan) -> Bool {
  every donation, taker in @takers {
    donation < plan.donations.size
      and @is_link(plan, taker)
      and plan.donations[donation].kind.fits(plan.requests[taker].kind)
  }
}

// How many donations were reached before this one.
pub spec fn Search.rank(self, donation: Size) -> Int {
  claim 0 <= result <= @takers.size
  claim @takers.has(donation) == (result < @takers.size)

  @takers.keys().find(donation) else @takers.size
}

// Up to this rank, what a taker would give back was reached earlier, so no chain goes in a circle.
pub spec fn Search.leads_back(self, plan: Plan, last: Int) -> Bool {
  every donation, taker in @takers {
    if @rank(donation) <= last and plan.promised.get(taker) is some(some(held)) {
      @rank(held) < @rank(donation)
    }
  }
}

// This is the newcomer, or someone who would give back a donation that has a taker.
pub spec fn Search.is_link(self, plan: Plan, request: Size) -> Bool {
  request < plan.requests.size
    and plan.requests[request].handed_over is none
    and if plan.promised[request] is some(held) { @takers.has(held) } else { request == @newcomer }
}

// No spare has been found yet, and everyone who could make room is in line.
pub spec fn Search.is_in_order(self, plan: Plan, locked: Set<Size>) -> Bool {
  @spare is none
    and @is_chained(plan)
    and @line.has(@newcomer)
    and (every request in @line { @is_link(plan, request) })
    and every donation, _ in @takers {
      not locked.has(donation) and plan.holders[donation] is some(holder) and @line.has(holder)
    }
}

pub spec fn Search.has_tried(self, plan: Plan, donations: [Size], locked: Set<Size>) -> Bool {
  every donation in donations {
    locked.has(donation)
      or plan.holders.get(donation) is some(some(holder)) and any request in @line {
        plan.requests.get(request)?.kind == plan.requests[holder].kind
      }
  }
}

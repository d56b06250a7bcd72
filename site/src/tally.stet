// Counts what a filter shows of a plan.
import ./clothes { ClothingSize, Garment, Warmth }
import ./filter { Filter }
import ./plan { Plan }

// What has become of some requests. One that's been handed over is among the matched too.
pub data Demand {
  own_size: Int = 0,
  size_up: Int = 0,
  handed_over: Int = 0,
  waiting: Int = 0,
  urgent_waiting: Int = 0,
}

pub fn Demand.matched(self) -> Int { @own_size + @size_up }
pub fn Demand.total(self) -> Int { @matched() + @waiting }

// It's rounded down, so that 100% means that nobody is waiting.
pub fn Demand.percent_met(self) -> Int? {
  claim if @own_size >= 0 and @size_up >= 0 and @waiting > 0 { result is some(met) and met < 100 }
  claim if @own_size + @size_up > 0 and @waiting == 0 { result == 100 }

  if @total() > 0 { 100 * @matched() / @total() } else { none }
}

// What has become of some stock. "Here" means that it's promised to a request in the filter.
pub data Supply { here: Int = 0, elsewhere: Int = 0, spare: Int = 0 }

pub fn Supply.total(self) -> Int { @here + @elsewhere + @spare }

pub spec fn is_unmet(plan: Plan, filter: Filter, request: Int) -> Bool {
  0 <= request < plan.requests.size
    and filter.has_request(plan.requests[request])
    and plan.promised[request] is none
}

pub spec fn count_unmet(plan: Plan, filter: Filter) -> Int {
  range_list(0, plan.requests.size).count(request => is_unmet(plan, filter, request))
}

spec fn has_larger_size(plan: Plan, filter: Filter, request: Int) -> Bool {
  plan.promised.get(request) is some(some(donation))
    and filter.has_request(plan.requests[request])
    and plan.donations[donation].kind.size.height > plan.requests[request].kind.size.height
}

pub fn demand(plan: Plan, filter: Filter) -> Demand {
  spec everyone = range_list(0, plan.requests.size)
  claim result.waiting == count_unmet(plan, filter)
  claim result.urgent_waiting
    == everyone.count(at => is_unmet(plan, filter, at) and plan.requests[at].is_urgent)
  claim result.size_up == everyone.count(at => has_larger_size(plan, filter, at))
  claim result.handed_over
    == plan.requests.count(it => filter.has_request(it) and it.handed_over is not none)
  claim result.handed_over <= result.own_size + result.size_up
  claim result.own_size + result.size_up + result.waiting
    == plan.requests.count(request => filter.has_request(request))

  var tally = Demand {}
  for at, request in plan.requests {
    if not filter.has_request(request) { continue }
    if request.handed_over is not none { tally.handed_over += 1 }
    if plan.promised[at] is some(donation) {
      if plan.donations[donation].kind.size == request.kind.size {
        tally.own_size += 1
      } else {
        tally.size_up += 1
      }
    } else {
      tally.waiting += 1
      if request.is_urgent { tally.urgent_waiting += 1 }
    }
  }

  tally
}

// How many requests for these garments are unmet, in the whole city.
pub fn waiting_in_city(plan: Plan, garments: [Garment]) -> Int {
  var waiting = 0
  for at, request in plan.requests {
    if plan.promised[at] is none and garments.has(request.kind.garment) { waiting += 1 }
  }

  waiting
}

// How much of these garments' stock is only a trial's, in the whole city.
pub fn trial_stock(plan: Plan, garments: [Garment]) -> Int {
  plan.donations.count(donation => donation.is_trial and garments.has(donation.kind.garment))
}

// The part of the stock in view to count, such as one column of a chart.
pub data Shelf { size: ClothingSize? = none, warmth: Warmth? = none }

// The claims count by this, and not by `is_on_shelf`, so that a slip in that can't change them too.
spec fn is_counted(plan: Plan, filter: Filter, shelf: Shelf, donation: Int) -> Bool {
  0 <= donation < plan.donations.size
    and filter.has_donation(plan.donations[donation])
    and (if shelf.size is some(size) { plan.donations[donation].kind.size == size })
    and (if shelf.warmth is some(warmth) { plan.donations[donation].kind.warmth == warmth })
}

fn is_on_shelf(plan: Plan, filter: Filter, shelf: Shelf, donation: Int) -> Bool {
  claim result == is_counted(plan, filter, shelf, donation)

  plan.donations.get(donation) is some(found)
    and (shelf.size is none or shelf.size == found.kind.size)
    and (shelf.warmth is none or shelf.warmth == found.kind.warmth)
    and filter.has_donation(found)
}

pub fn supply(plan: Plan, filter: Filter, shelf: Shelf = Shelf {}) -> Supply {
  spec everything = range_list(0, plan.donations.size)

  // A garment is spare only if no request at all is promised it, whether or not that one's in view.
  claim result.spare
    == everything.count(at => is_counted(plan, filter, shelf, at) and is_unpromised(plan, at))
  claim result.here
    == everything.count(at => is_counted(plan, filter, shelf, at) and is_for(plan, filter, at))
  claim result.here + result.elsewhere + result.spare
    == everything.count(at => is_counted(plan, filter, shelf, at))

  var tally = Supply {}
  for at in 0..plan.donations.size {
    invariant tally.here + tally.elsewhere + tally.spare
      == range_list(0, at).count(done => is_counted(plan, filter, shelf, done))

    if not is_on_shelf(plan, filter, shelf, at) { continue }
    match plan.holders[at] {
      none => tally.spare += 1
      some(holder) if filter.has_request(plan.requests[holder]) => tally.here += 1
      else => tally.elsewhere += 1
    }
  }

  tally
}

spec fn is_unpromised(plan: Plan, donation: Int) -> Bool {
  every promise in plan.promised { promise is not some(given) or given != donation }
}

spec fn is_for(plan: Plan, filter: Filter, donation: Int) -> Bool {
  any request, promise in plan.promised {
    promise is some(given) and given == donation and filter.has_request(plan.requests[request])
  }
}

// No filter makes more look spare than there is with no filter.
pub proof fn frees_nothing(plan: Plan, filter: Filter, shelf: Shelf) {
  claim supply(plan, filter, shelf: shelf).spare
    <= supply(plan, Filter { garment: filter.garment }, shelf: shelf).spare
}

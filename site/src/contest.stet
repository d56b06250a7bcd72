// Works out who competes with the people who are waiting in a filter: what stock in the whole city
// would fit them, who was promised it, and who else is waiting for it.
import ./clothes { ClothingSize, Kind, Warmth }
import ./drive { District, Request }
import ./filter { Filter }
import ./needs
import ./plan { Plan }
import ./tally

// A size, which is split by warmth only when the filter is narrow enough to leave room for that.
pub data Bracket { size: ClothingSize, warmth: Warmth? }

pub fn Bracket.title(self) -> Text { @size.title(warmth: @warmth) }

// Most stock goes to requests of its own warmth, so few ribbons cross if each warmth stays
// together.
pub fn Bracket.order(self) -> (Int, Int) { (-(@warmth?.frost else 0), Int(@size)) }

// A request for the contested stock. It's "ours" if it's in the filter.
pub data Bid { request: Request, need: Bracket, is_ours: Bool, won: Bracket? }

pub data Contest { bids: List<Bid> }

spec fn is_contested(plan: Plan, filter: Filter, offered: Kind) -> Bool {
  any at, request in plan.requests {
    tally.is_unmet(plan, filter, at) and offered.fits(request.kind)
  }
}

spec fn is_competing(plan: Plan, filter: Filter, at: Int) -> Bool {
  0 <= at < plan.requests.size
    and if plan.promised[at] is some(held) {
      is_contested(plan, filter, plan.donations[held].kind)
    } else {
      filter.has_request(plan.requests[at]) or any donation in plan.donations {
        is_contested(plan, filter, donation.kind) and donation.kind.fits(plan.requests[at].kind)
      }
    }
}

// The size of the garment that a request was promised, and its warmth if a size is chosen.
spec fn stock_of(plan: Plan, filter: Filter, at: Int) -> Bracket? {
  some(some(held)) = plan.promised.get(at) else return none
  kind = plan.donations[held].kind
  Bracket { size: kind.size, warmth: if filter.size is not none { kind.warmth } else { none } }
}

pub fn of(plan: Plan, filter: Filter) -> Contest {
  // All who wait in the filter are shown waiting, and no one else is shown as one of them.
  claim result.bids.count(bid => bid.is_ours and bid.won is none) == tally.count_unmet(plan, filter)
  claim every bid in result.bids { bid.is_ours == filter.has_request(bid.request) }

  // The rest are those who hold, or wait for, a donation that would fit someone who waits here.
  claim result.bids.map(bid => bid.request)
    == range_list(0, plan.requests.size)
      .filter(at => is_competing(plan, filter, at))
      .map(at => plan.requests[at])

  // Each is shown with the stock that they were really promised, whatever they asked for.
  claim result.bids.map(bid => bid.won)
    == range_list(0, plan.requests.size)
      .filter(at => is_competing(plan, filter, at))
      .map(at => stock_of(plan, filter, at))

  // So nobody is shown holding a garment that's too small or too light for them.
  claim every bid in result.bids {
    if bid.won is some(stock) {
      stock.size.height >= bid.request.kind.size.height
        and if stock.warmth is some(warmth) { warmth.frost >= bid.request.kind.warmth.frost }
    }
  }

  lacking = needs.of(plan, filter).map(need => need.kind)
  contested =
    Set.of(plan.donations.map(donation => donation.kind).filter(kind => fits_any(kind, lacking)))

  prove every at, request in plan.requests {
    if tally.is_unmet(plan, filter, at) { lacking.has(request.kind) }
  }

  prove every kind: Kind { fits_any(kind, lacking) == is_contested(plan, filter, kind) }
  prove every donation in plan.donations {
    contested.has(donation.kind) == is_contested(plan, filter, donation.kind)
  }

  prove every kind in contested {
    any donation in plan.donations { donation.kind == kind }
  }

  var bids = List<Bid>()
  for at, request in plan.requests {
    invariant bids.map(bid => bid.request)
      == range_list(0, at)
        .filter(done => is_competing(plan, filter, done))
        .map(done => plan.requests[done])

    is_ours = filter.has_request(request)
    won = plan.promised[at].map(donation => plan.donations[donation].kind)
    is_bidding = if won is some(kind) {
      contested.has(kind)
    } else {
      is_ours or contested.any(kind => kind.fits(request.kind))
    }

    prove is_bidding == is_competing(plan, filter, at)
    if is_bidding {
      bids.push(Bid {
        request,
        need: bracket(request.kind, filter),
        is_ours,
        won: won.map(kind => bracket(kind, filter)),
      })
    }
  }

  Contest { bids }
}

fn fits_any(offered: Kind, lacking: [Kind]) -> Bool { lacking.any(kind => offered.fits(kind)) }

fn bracket(kind: Kind, filter: Filter) -> Bracket {
  Bracket { size: kind.size, warmth: if filter.size is none { none } else { kind.warmth } }
}

pub fn Contest.promised(self, is_ours: Bool) -> Int {
  @bids.count(bid => bid.won is not none and bid.is_ours == is_ours)
}

pub fn Contest.waiting(self, is_ours: Bool) -> Int {
  @bids.count(bid => bid.won is none and bid.is_ours == is_ours)
}

pub fn Contest.handed_over(self) -> Int { @bids.count(bid => bid.request.handed_over is not none) }

// A handover is left out, since it would have stayed however urgent its request was.
pub fn Contest.urgent_promised(self) -> Int {
  @bids.count(bid => {
    bid.won is not none and bid.request.is_urgent and bid.request.handed_over is none
  })
}

// How much of the stock went to others in each district, with the most first.
pub fn Contest.rival_districts(self) -> List<(District, Int)> {
  rivals = @bids.filter(bid => bid.won is not none and not bid.is_ours)
  District.all
    .map(district => (district, rivals.count(bid => bid.request.district == district)))
    .filter(((_, count)) => count > 0)
    .sorted_by(((_, count)) => -count)
}

// A plan says which donation is promised to which request. Only this file can change one, so its
// claims hold whatever the matching and the page do.
must only panic explicitly

import ./drive { Donation, Drive, Request, are_sound_handovers }

pub type Plan {
  pub readonly requests: List<Request>,
  pub readonly donations: List<Donation>,
  // For each request, the donation that it's promised.
  pub readonly promised: List<Size?>,
  // For each donation, the request that it's promised to.
  pub readonly holders: List<Size?>,
}
  claim @promised.size == @requests.size and @holders.size == @donations.size
  // The two lists tell the same story.
  claim every request, promise in @promised {
    if promise is some(donation) { donation < @holders.size and @holders[donation] == request }
  }
  claim every donation, holder in @holders {
    if holder is some(request) { request < @promised.size and @promised[request] == donation }
  }
  // Whatever is promised fits.
  claim every request, promise in @promised {
    if promise is some(donation) { @donations[donation].kind.fits(@requests[request].kind) }
  }
  // Whatever has been handed over stays with its request.
  claim every at, request in @requests {
    request.handed_over is none or @promised[at] == request.handed_over
  }

// Returns a plan in which nothing has been promised yet, apart from what's been handed over.
pub fn Plan.new(drive: Drive) -> Plan {
  proved require are_sound_handovers(drive.requests, drive.donations)
  claim result.requests == drive.requests and result.donations == drive.donations
  claim every at, promise in result.promised { promise == drive.requests[at].handed_over }

  var holders = List<Size?>.filled(drive.donations.size, none)
  for at, request in drive.requests {
    if request.handed_over is some(donation) { holders[donation] = at }
  }

  Plan {
    requests: drive.requests,
    donations: drive.donations,
    promised: drive.requests.map(request => request.handed_over),
    holders,
  }
}

pub fn Plan.is_handed_over(self, donation: Size) -> Bool {
  proved require donation < @donations.size

  @holders[donation] is some(holder) and @requests[holder].handed_over is not none
}

// Promises a spare donation to a request. If that had another, it's given back and returned.
pub fn Plan.promise(edit self, request: Size, donation: Size) -> Size? {
  proved require request < @requests.size and donation < @donations.size
  proved require @holders[donation] is none and @requests[request].handed_over is none
  proved require @donations[donation].kind.fits(@requests[request].kind)
  claim @requests == old @requests and @donations == old @donations
  claim @promised == (old @promised).with_item_at(request, donation)
  claim result == (old @promised)[request]

  given_back = copy @promised[request]
  if given_back is some(former) { @holders[former] = none }
  @promised[request] = donation
  @holders[donation] = request
  given_back
}

// Two donations of one kind change places, so that each goes where the other was going.
pub fn Plan.exchange(edit self, one: Size, other: Size) {
  proved require one < @donations.size and other < @donations.size
  proved require @donations[one].kind == @donations[other].kind
  proved require not @is_handed_over(one) and not @is_handed_over(other)
  claim @requests == old @requests and @donations == old @donations
  claim every request, promise in old @promised {
    (promise is none) == (@promised[request] is none)
  }

  claim @holders[one] == (old @holders)[other] and @holders[other] == (old @holders)[one]

  @holders.swap(one, other)
  if @holders[one] is some(request) { @promised[request] = one }
  if @holders[other] is some(request) { @promised[request] = other }
}

// These are the two harms that the brief rules out, in its own words.
pub proof fn does_no_harm(plan: Plan) {
  // No garment is promised twice.
  claim every one, promise in plan.promised {
    every other in 0..one { promise is none or promise != plan.promised[other] }
  }

  // None is matched to someone who needs a larger or a warmer one.
  claim every request, promise in plan.promised {
    if promise is some(donation) {
      plan.donations[donation].kind.size.height >= plan.requests[request].kind.size.height
        and plan.donations[donation].kind.warmth.frost >= plan.requests[request].kind.warmth.frost
    }
  }
}

// Nobody is asked to give back what they've taken home, or is sent to fetch what someone else has.
pub proof fn takes_nothing_back(plan: Plan) {
  claim every at, request in plan.requests {
    if request.handed_over is some(taken) {
      every other, promise in plan.promised { (promise == taken) == (other == at) }
    }
  }
}

// What a drive has been given, and what it has been asked for.
import ./clothes { Kind }

// Each district has one depot, which takes in donations and hands out what was requested.
pub table District | title: Str {
  songinokhairkhan | "Songinokhairkhan"
  chingeltei       | "Chingeltei"
  sukhbaatar       | "Sükhbaatar"
  bayanzurkh       | "Bayanzürkh"
  bayangol         | "Bayangol"
  khan_uul         | "Khan-Uul"
}

// One person's request for one garment. Nothing in it says who they are.
pub data Request {
  kind: Kind,
  district: District,
  is_urgent: Bool = false,
  // The donation that they've taken home already.
  handed_over: Size? = none,
}

// One garment, and the depot where it was left. A trial's garments are only supposed to be there.
pub data Donation { kind: Kind, depot: District, is_trial: Bool = false }

// A request or a donation is known by its position here. The requests are in order of arrival.
pub data Drive { requests: List<Request>, donations: List<Donation> }

// Whatever was handed over is there, fits, and went to just one request.
pub spec fn are_sound_handovers(requests: [Request], donations: [Donation]) -> Bool {
  every one, request in requests {
    if request.handed_over is some(given) {
      given < donations.size
        and donations[given].kind.fits(request.kind)
        and every other in 0..one { requests[other].handed_over != given }
    }
  }
}

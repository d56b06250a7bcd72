import ./clothes { ClothingSize, Warmth }
import ./drive { District }
import ./examples { asks, gives }
import ./invent

fn promises(requests: List<Request>, donations: List<Donation>) -> List<Size?> {
  best_plan(Drive { requests, donations }).promised
}

test "a drive may have no requests, or no donations" {
  expect promises([], [gives(:m)]) == []
  expect promises([asks(:m)], []) == [none]
}

test "the right size is chosen before a larger one, and no more warmth than is needed" {
  expect promises([asks(:cm122)], [gives(:cm134), gives(:cm122, :deep), gives(:cm122)]) == [2]
}

test "an urgent request goes ahead of one that came earlier" {
  expect promises([asks(:cm122), asks(:cm110, is_urgent: true)], [gives(:cm122)]) == [none, 0]
}

test "people move up a size, one after another, to make room for a smaller child" {
  requests = [asks(:cm122), asks(:cm134), asks(:cm110)]
  expect promises(requests, [gives(:cm122), gives(:cm134), gives(:cm146)]) == [1, 2, 0]
}

test "an urgent request changes garments to make room, but is never left without" {
  requests = [asks(:cm122, :deep), asks(:cm122, :deep), asks(:cm122, is_urgent: true)]
  expect promises(requests, [gives(:cm122, :deep), gives(:cm134)]) == [0, none, 1]
}

test "a handover stays, even if someone urgent waits, or a swap would serve one more" {
  requests = [asks(:cm110, handed_over: 0), asks(:cm122, :deep, is_urgent: true)]
  expect promises(requests, [gives(:cm122, :deep), gives(:cm110)]) == [0, none]
}

// With only four sizes, generated requests have to compete.
type Step = Int where 0 <= it < 4

// Says by brute force whether all of these requests can be met at once.
fn can_all_be_met(requests: [Request], donations: [Donation]) -> Bool {
  first = requests.first() else return true
  for at, donation in donations {
    if not donation.kind.fits(first.kind) or donations[..at].has(donation) { continue }
    var rest: List<Donation> = donations
    _ = rest.remove(at)
    if can_all_be_met(requests[1..], rest) { return true }
  }

  false
}

test "a request waits only if it can't be met along with those ahead of it" (
  wanted: [(Step, Warmth, Bool); 8],
  given: [(Step, Warmth); 7],
) {
  requests = wanted.map(
    ((step, warmth, is_urgent)) => asks(ClothingSize.all[step], warmth, is_urgent: is_urgent)
  )
  donations = given.map(((step, warmth)) => gives(ClothingSize.all[step], warmth))
  promised = promises(requests, donations)

  var served = List<Request>()
  for is_urgent in [true, false] {
    for at, request in requests {
      if request.is_urgent != is_urgent { continue }
      has_room = can_all_be_met(served + [request], donations)
      expect (promised[at] is not none) == has_room
      if has_room { served.push(request) }
    }
  }
}

// A request takes the donation that it picks home, if that fits it and nobody has yet.
test "everyone else is matched just as if the handovers had never been in the drive" (
  wanted: [(Step, Warmth, District, Bool, u8); 10],
  given: [(Step, Warmth, District); 9],
) {
  donations = given.map(((step, warmth, depot)) => gives(ClothingSize.all[step], warmth, depot))
  var requests = List<Request>(), left = List<Size>.filled_by(donations.size, at => at)
  for (step, warmth, district, is_urgent, pick) in wanted {
    var request = asks(ClothingSize.all[step], warmth, district, is_urgent: is_urgent)
    at = Int(pick) % donations.size
    if at < left.size and donations[left[at]].kind.fits(request.kind) {
      request.handed_over = left.remove(at)
    }

    requests.push(request)
  }

  rest = promises(requests.filter(it => it.handed_over is none), left.map(at => donations[at]))
  var expected = rest.map(promise => promise.map(at => left[at]))
  for at, request in requests {
    if request.handed_over is not none { expected.insert(at, request.handed_over) }
  }

  expect promises(requests, donations) == expected
}

// The claims would allow both of these harms, since neither changes how many are met.
test "in a whole drive, nobody jumps the line, or gets a worse fit than one that's spare" {
  plan = best_plan(invent.drive(each(1, 8, 9999)))
  line =
    List.filled_by(plan.requests.size, at => at).sorted_by(at => not plan.requests[at].is_urgent)
  var passed_over = Set<Kind>(), spare = Set<Kind>()
  for at, donation in plan.donations {
    if plan.holders[at] is none { spare.add(donation.kind) }
  }

  for at in line {
    needed = plan.requests[at].kind
    if plan.promised[at] is some(donation) {
      given = plan.donations[donation].kind
      expect not passed_over.any(kind => given.fits(kind))
      expect not spare.any(kind => kind.fits(needed) and bulk(kind) < bulk(given))
    } else {
      passed_over.add(needed)
    }
  }

  expect passed_over.size > 0
}

fn bulk(kind: Kind) -> (Int, Int) { (kind.size.height, kind.warmth.frost) }

fn fingerprint(plan: Plan) -> Int {
  var hash = 0
  for promise in plan.promised { hash = (hash * 31 + (promise else 5000)) % 1_000_000_007 }
  hash
}

// A link to an invented drive should go on showing the same plan, however the search is changed.
test "invented drives keep their plans, garment for garment" {
  expect [1, 2, 8, 37, 9999].map(number => fingerprint(best_plan(invent.drive(number))))
    == [331341879, 897197247, 938629230, 736886904, 79506423]
}

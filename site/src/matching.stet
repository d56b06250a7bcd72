// Finds the plan that meets the most requests, and serves the urgent ones first.
//
// Requests are taken one at a time. If all that fits one is taken, people who were served earlier
// may change to something else that fits them, to make room. Nobody who has been served loses out.
import ./drive { Donation, Drive, Request }
import ./plan { Plan }

pub fn best_plan(drive: Drive) -> Plan {
  var matcher = Matcher {
    plan: Plan(drive),
    choices: drive.requests.map(request => choices_for(request, drive.donations)),
  }

  matcher.serve_all(urgent_only: true)
  matcher.serve_all(urgent_only: false)
  matcher.plan
}

// Returns the donations that fit, with the closest in size first, and then the closest in warmth.
fn choices_for(request: Request, donations: [Donation]) -> List<Size> {
  var choices = List<Size>()
  for at, donation in donations {
    if donation.kind.fits(request.kind) { choices.push(at) }
  }

  choices.sort_by(at => {
    donation = donations[at]
    (Int(donation.kind.size), Int(donation.kind.warmth), donation.depot != request.district)
  })

  choices
}

type Matcher {
  plan: Plan,
  choices: List<List<Size>>,
  // These donations can never be freed, since their holders can wear nothing outside this set.
  locked: Set<Size> = Set(),
}

// What a search found. Each donation that it reached has someone who could change to it.
type Search { takers: Map<Size, Size>, spare: Size? }

fn Matcher.serve_all(edit self, urgent_only: Bool) {
  for request in 0..@plan.requests.size {
    if urgent_only and not @plan.requests[request].is_urgent { continue }
    if @plan.promised[request] is none { @serve(request) }
  }
}

fn Matcher.serve(edit self, request: Size) {
  search = @search(request)
  if search.spare is some(spare) {
    pass_along(edit @plan, spare, search.takers)
  } else {
    for donation, _ in search.takers { @locked.add(donation) }
  }
}

// Looks for a spare among all that fits the newcomer, then among all that fits its holders, and so
// on.
fn Matcher.search(self, newcomer: Size) -> Search {
  var takers = Map<Size, Size>(), line: List<Size> = [newcomer], next: Size = 0
  while next < line.size {
    request = copy line[next]
    for donation in @choices[request] {
      if @locked.has(donation) or takers.has(donation) { continue }
      takers[donation] = request
      holder = @plan.holders[donation] else return Search { takers, spare: donation }
      line.push(holder)
    }

    next += 1
  }

  Search { takers, spare: none }
}

// Gives the spare to its taker, and what they give back to its taker, until the newcomer has one.
fn pass_along(edit plan: Plan, spare: Size, takers: Map<Size, Size>) {
  var donation = spare
  loop {
    taker = takers.get(donation) else panic("the search reached every donation in the chain")
    donation = plan.promise(taker, donation) else return
  }
}

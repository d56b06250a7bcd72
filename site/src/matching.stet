// Finds the plan that meets the most requests, and serves the urgent ones first.
//
// Requests are taken one at a time. If all that fits one is taken, people who were served earlier
// may change to something else that fits them, to make room. Nobody who has been served loses out.
// What's been handed over is locked from the start, so it takes no part in that.
must only panic explicitly

import ./clothes { Kind }
import ./drive { Donation, Drive, Request, are_sound_handovers }
import ./optimal { counts, is_best, is_deadlocked, is_stuck, keeps_everyone, wastes_nothing }
import ./plan { Plan }
import ./search { Choices, changes_only }
import ./travel

pub fn best_plan(drive: Drive) -> Plan {
  proved require are_sound_handovers(drive.requests, drive.donations)
  claim result.requests == drive.requests and result.donations == drive.donations

  // No plan meets more requests, and no plan meets more of the urgent ones. Every plan keeps the
  // handovers.
  claim is_best(result, false) and is_best(result, true)

  // Nobody waits while something that fits them is spare.
  claim wastes_nothing(result)

  claim terminates

  var choices = Choices()
  for request in drive.requests {
    if not choices.has(request.kind) {
      choices[request.kind] = choices_for(request.kind, drive.donations)
    }
  }

  var matcher = Matcher { plan: Plan(drive), choices, locked: handovers(drive.requests) }

  matcher.serve_all(urgent_only: true)
  spec after_urgent = matcher.plan
  proof optimal.finished_is_best(matcher.plan, matcher.locked, true)

  matcher.serve_all(urgent_only: false)
  proof optimal.finished_is_best(matcher.plan, matcher.locked, false)

  var plan = copy matcher.plan
  travel.shorten(edit plan)

  // Neither the second round nor the exchanges leave anyone without, so both counts stay the best.
  proof optimal.stays_best(after_urgent, plan, true)
  proof optimal.stays_best(matcher.plan, plan, false)
  plan
}

fn handovers(requests: [Request]) -> Set<Size> {
  claim every donation: Size {
    result.has(donation) == any request in requests { request.handed_over == donation }
  }

  var handed_over = Set<Size>()
  for request in requests {
    if request.handed_over is some(donation) { handed_over.add(donation) }
  }

  handed_over
}

// Returns the donations that fit, with the closest in size first, and then the closest in warmth.
fn choices_for(needed: Kind, donations: [Donation]) -> List<Size> {
  claim every at in result { at < donations.size and donations[at].kind.fits(needed) }

  claim misses_nothing(result, needed, donations)

  var choices = List<Size>()
  for at, donation in donations {
    if donation.kind.fits(needed) { choices.push(at) }
  }

  choices.sort_by(at => (Int(donations[at].kind.size), Int(donations[at].kind.warmth)))
  choices
}

spec fn misses_nothing(choices: [Size], needed: Kind, donations: [Donation]) -> Bool {
  every at, donation in donations {
    if donation.kind.fits(needed) { choices.has(at) }
  }
}

type Matcher {
  plan: Plan,
  choices: Choices,
  // These donations can never be freed, since their holders have taken them home, or can wear
  // nothing outside this set.
  locked: Set<Size>,
}
  claim search.are_choices_for(@choices, @plan)
  claim every kind, fitting in @choices { misses_nothing(fitting, kind, @plan.donations) }
  claim is_deadlocked(@plan, @locked) and search.locks_handovers(@plan, @locked)

fn Matcher.serve_all(edit self, urgent_only: Bool = false) {
  claim keeps_everyone(old @plan, @plan)
  claim every request, promise in @plan.promised {
    if counts(@plan, request, urgent_only) {
      promise is not none or is_stuck(@plan, @locked, request)
    } else {
      (promise is none) == ((old @plan).promised[request] is none)
    }
  }

  for request in 0..@plan.requests.size {
    // Whoever has had their turn is served or stuck, and nobody else has gained or lost.
    invariant keeps_everyone(old @plan, @plan)
    invariant every other, promise in @plan.promised {
      if other < request and counts(@plan, other, urgent_only) {
        promise is not none or is_stuck(@plan, @locked, other)
      } else {
        (promise is none) == ((old @plan).promised[other] is none)
      }
    }

    if urgent_only and not @plan.requests[request].is_urgent { continue }
    if @plan.promised[request] is none { @serve(request) }
  }
}

fn Matcher.serve(edit self, newcomer: Size) {
  proved require newcomer < @plan.requests.size and @plan.promised[newcomer] is none
  claim changes_only(old @plan, @plan, newcomer)
  claim @plan.promised[newcomer] is not none or is_stuck(@plan, @locked, newcomer)
  claim every donation in old @locked { @locked.has(donation) }

  found = search.find_spare(@plan, @choices, @locked, newcomer)
  if found.spare is some(spare) {
    found.pass_along(edit @plan, spare)
  } else {
    found.lock_reached(@plan, @choices, edit @locked)
  }
}

// Finds the plan that meets the most requests, and serves the urgent ones first.
//
// Requests are taken one at a time. If all that fits one is taken, people who were served earlier
// may change to something else that fits them, to make room. Nobody who has been served loses out.
// What's been handed over is locked from the start, so it takes no part in that.
must only panic explicitly

import ./clothes { Kind }
import ./drive { Donation, Drive, Request, are_sound_handovers }
import ./optimal { is_best, is_deadlocked, is_fair, is_stuck, keeps_everyone, wastes_nothing }
import ./plan { Plan }
import ./search { Choices, changes_only }
import ./travel

pub fn best_plan(drive: Drive) -> Plan {
  proved require are_sound_handovers(drive.requests, drive.donations)
  claim result.requests == drive.requests and result.donations == drive.donations

  // No plan meets more requests, and no plan meets more of the urgent ones. Every plan keeps the
  // handovers.
  claim is_best(result, 2 * drive.requests.size) and is_best(result, drive.requests.size)

  // Nobody waits so that someone behind them in line can be served.
  claim is_fair(result)

  // Nobody waits while something that fits them is spare.
  claim wastes_nothing(result)

  claim terminates

  var choices = Choices()
  for request in drive.requests {
    if not choices.has(request.kind) {
      choices[request.kind] = choices_for(request.kind, drive.donations)
    }
  }

  var matcher = Matcher { plan: Plan(drive), choices, locked: handovers(drive.requests) }

  proof optimal.finished_is_best(matcher.plan, matcher.locked, 0)
  matcher.serve_all(urgent_only: true)
  matcher.serve_all(urgent_only: false)

  var plan = copy matcher.plan
  travel.shorten(edit plan)

  // The exchanges leave nobody without, so every count stays the best.
  proof optimal.stays_fair(matcher.plan, plan, 2 * drive.requests.size)
  plan
}

fn handovers(requests: [Request]) -> Set<Size> {
  claim every donation: Size {
    result.has(donation) == any request in requests { request.handed_over == donation }
  }

  var handed_over = Set<Size>()
  for request in requests {
    if request.handed_over is some(donation) { handed_over.add(donation) }
  }

  handed_over
}

// Returns the donations that fit, with the closest in size first, and then the closest in warmth.
fn choices_for(needed: Kind, donations: [Donation]) -> List<Size> {
  claim every at in result { at < donations.size and donations[at].kind.fits(needed) }

  claim misses_nothing(result, needed, donations)

  var choices = List<Size>()
  for at, donation in donations {
    if donation.kind.fits(needed) { choices.push(at) }
  }

  choices.sort_by(at => (Int(donations[at].kind.size), Int(donations[at].kind.warmth)))
  choices
}

spec fn misses_nothing(choices: [Size], needed: Kind, donations: [Donation]) -> Bool {
  every at, donation in donations {
    if donation.kind.fits(needed) { choices.has(at) }
  }
}

type Matcher {
  plan: Plan,
  choices: Choices,
  // These donations can never be freed, since their holders have taken them home, or can wear
  // nothing outside this set.
  locked: Set<Size>,
}
  claim search.are_choices_for(@choices, @plan)
  claim every kind, fitting in @choices { misses_nothing(fitting, kind, @plan.donations) }
  claim is_deadlocked(@plan, @locked) and search.locks_handovers(@plan, @locked)

fn Matcher.serve_all(edit self, urgent_only: Bool = false) {
  spec start = if urgent_only { 0 } else { old @plan.requests.size }
  proved require has_had(@plan, @locked, start)
  claim keeps_everyone(old @plan, @plan) and has_had(@plan, @locked, start + @plan.requests.size)

  for request in 0..@plan.requests.size {
    invariant keeps_everyone(old @plan, @plan) and has_had(@plan, @locked, start + request)

    spec before = @plan
    if @plan.promised[request] is none and (@plan.requests[request].is_urgent or not urgent_only) {
      @serve(request)
    }

    proof optimal.stays_fair(before, @plan, start + request)
    proof optimal.finished_is_best(@plan, @locked, start + request + 1)
  }
}

// Whoever has had their turn is served or stuck, and nobody else has been promised anything.
spec fn has_had(plan: Plan, locked: Set<Size>, turns: Int) -> Bool {
  optimal.is_finished(plan, locked, turns) and optimal.is_fair_so_far(plan, turns)
}

fn Matcher.serve(edit self, newcomer: Size) {
  proved require newcomer < @plan.requests.size and @plan.promised[newcomer] is none
  claim changes_only(old @plan, @plan, newcomer)
  claim @plan.promised[newcomer] is not none or is_stuck(@plan, @locked, newcomer)
  claim every donation in old @locked { @locked.has(donation) }

  found = search.find_spare(@plan, @choices, @locked, newcomer)
  if found.spare is some(spare) {
    found.pass_along(edit @plan, spare)
  } else {
    found.lock_reached(@plan, @choices, edit @locked)
  }
}

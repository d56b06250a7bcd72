import ./drive { Donation, Drive }
import ./examples { asks, gives }
import ./invent
import ./matching

test "two like coats don't cross the city in opposite directions" {
  requests = [asks(:m, district: :chingeltei), asks(:m, district: :khan_uul)]
  donations = [gives(:m, depot: :khan_uul), gives(:m, depot: :chingeltei)]
  expect matching.best_plan(Drive { requests, donations }).promised == [1, 0]
}

test "a coat that's been handed over isn't exchanged for a nearer one, or as one" {
  donations = [gives(:m, depot: :khan_uul), gives(:m, depot: :chingeltei)]
  var requests = [asks(:m, district: :chingeltei), asks(:m, district: :khan_uul)]
  taker: Size = each(0, 1)
  requests[taker].handed_over = taker
  expect matching.best_plan(Drive { requests, donations }).promised == [0, 1]
}

test "a trial's garment stays in its district too" {
  requests = [asks(:m, district: :chingeltei)]
  donations = [gives(:m), Donation { ..gives(:m, depot: :chingeltei), is_trial: true }]
  expect matching.best_plan(Drive { requests, donations }).promised == [1]
}

test "no depot sends away, or leaves spare, a kind of garment that it also has to fetch" {
  plan = matching.best_plan(invent.drive(each(1, 2)))
  var fetched = Set<Donation>()
  for at, donation in plan.donations {
    if plan.holders[at] is some(holder) and plan.requests[holder].district != donation.depot {
      fetched.add(Donation { kind: donation.kind, depot: plan.requests[holder].district })
    }
  }

  expect fetched.size > 0
  for at, donation in plan.donations { expect is_local(plan, at) or not fetched.has(donation) }
}

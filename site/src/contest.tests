import ./examples
import ./invent
import ./matching

const small = matching.best_plan(examples.small_drive())

fn listed(filter: Filter) -> List<Text> {
  of(small, filter).bids.map(bid => {
    whose = if bid.is_ours { "Our" } else { "Their" }
    "{whose} {bid.need.title()} gets {bid.won?.title() else "nothing"}"
  })
}

test "a shortage competes with a smaller size, and with those who need more warmth" {
  expect listed(Filter { size: :cm122, warmth: :winter }) == [
    "Their Size 110, −25 °C gets Size 122, −25 °C",
    "Their Size 122, −40 °C gets nothing",
    "Their Size 122, −40 °C gets Size 122, −40 °C",
    "Their Size 122, −40 °C gets nothing",
    "Our Size 122, −25 °C gets nothing",
    "Their Size 110, −25 °C gets nothing",
  ]
}

test "a depot competes with other districts, only for stock that would fit those who wait" {
  contest = of(small, Filter { depot: :chingeltei })
  expect (contest.promised(true), contest.promised(false), contest.urgent_promised()) == (0, 1, 1)
  expect (contest.waiting(true), contest.waiting(false)) == (2, 2)
  expect contest.rival_districts() == [(:bayangol, 1)]
}

expect listed(Filter { garment: :deel }) == ["Our Size 122 gets nothing"]
expect listed(Filter { age: :adult }) == []

test "every garment that would fit someone who waits is accounted for" {
  plan = matching.best_plan(invent.drive(each(1, 2)))
  filters = District.all.map(depot => Filter { depot })
    + ClothingSize.all.flat_map(size => Warmth.all.map(warmth => Filter { size, warmth }))
  for filter in filters {
    waiting = needs.unmet(plan, filter)
    fitting = plan.donations.count(gift => waiting.any(request => gift.kind.fits(request.kind)))
    contest = of(plan, filter)
    expect contest.promised(true) + contest.promised(false) == fitting
    expect contest.waiting(true) == waiting.size
  }
}

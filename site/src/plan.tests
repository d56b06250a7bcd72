import ./examples { asks, gives }

test "a request that's promised another garment gives the first one back" {
  var plan = Plan(Drive { requests: [asks(:cm122)], donations: [gives(:cm122), gives(:cm134)] })
  expect plan.promise(0, 0) is none
  expect plan.holders == [0, none]
  expect plan.promise(0, 1) == 0
  expect plan.promised == [1] and plan.holders == [none, 0]
}

import ./drive { District }
import ./examples
import ./invent
import ./matching

const small = matching.best_plan(examples.small_drive())

test "the totals of a small drive" {
  expect small.promised == [0, none, 1, none, none, 2, none, none]
  expect demand(small, Filter {})
    == Demand { own_size: 2, size_up: 1, waiting: 4, urgent_waiting: 1 }
  expect supply(small, Filter {}) == Supply { here: 3, spare: 5 }
}

test "a handover counts as matched, and as a size up if it is one" {
  var drive = examples.small_drive()
  drive.requests[0].handed_over = 1
  plan = matching.best_plan(drive)
  expect demand(plan, Filter {})
    == Demand { own_size: 2, size_up: 1, handed_over: 1, waiting: 4, urgent_waiting: 2 }
  expect demand(plan, Filter { depot: :bayangol }).handed_over == 0
}

test "stock that went to another district isn't spare at its depot" {
  filter = Filter { depot: :bayangol }
  expect demand(small, filter) == Demand { own_size: 2, waiting: 2 }
  expect supply(small, filter) == Supply { here: 2, elsewhere: 1, spare: 4 }
}

test "stock that went to a younger child isn't spare for an older one" {
  expect supply(small, Filter { age: :primary }) == Supply { here: 1, elsewhere: 1, spare: 1 }
  expect supply(small, Filter { size: :cm122, warmth: :winter }) == Supply { elsewhere: 2 }
}

test "a shelf has one size, or one kind" {
  expect supply(small, Filter {}, shelf: Shelf { size: :xl }) == Supply { spare: 2 }
  expect supply(small, Filter {}, shelf: Shelf { size: :xl, warmth: :deep }) == Supply { spare: 1 }
}

test "the depots' spare stock and waiting requests add up to the city's" {
  plan = matching.best_plan(invent.drive(1))
  depots = District.all.map(depot => Filter { depot })
  expect depots.sum(filter => supply(plan, filter).spare) == supply(plan, Filter {}).spare
  expect depots.sum(filter => demand(plan, filter).waiting) == demand(plan, Filter {}).waiting
}

import ./drive { Donation, Drive }
import ./examples
import ./invent
import ./matching

const small = matching.best_plan(examples.small_drive())

fn listed(filter: Filter) -> List<Text> {
  of(small, filter)
    .map(need => "{need.quantity}/{need.urgent} {need.kind.size.label} {need.kind.warmth.name}")
}

expect listed(Filter {}) == ["1/0 110 winter", "2/1 122 deep", "1/0 122 winter"]
expect listed(Filter { depot: :bayangol }) == ["1/0 110 winter", "1/0 122 winter"]
expect listed(Filter { garment: :deel }) == ["1/0 122 winter"]
expect listed(Filter { age: :adult }) == []

test "if just what's needed arrives, nobody waits and no more is spare" {
  var drive = invent.drive(each(1..=3))
  before = matching.best_plan(drive)
  for need in of(before, Filter {}) {
    drive.donations.grow_by(need.quantity, Donation { kind: need.kind, depot: :bayangol })
  }

  after = matching.best_plan(drive)
  expect tally.demand(after, Filter {}).waiting == 0
  expect tally.supply(after, Filter {}).spare == tally.supply(before, Filter {}).spare
}

import ./matching

test "a drive's number says which drive it is" {
  expect drive(7) == drive(7)
  expect drive(7) != drive(8)
}

test "a drive has more of each garment than requests" (number: Int) {
  invented = drive(number)
  for garment in Garment.all {
    asked = invented.requests.count(request => request.kind.garment == garment)
    expect invented.donations.count(donation => donation.kind.garment == garment) > asked
  }
}

test "many children still have no coat that fits" {
  plan = matching.best_plan(drive(each(1..=8)))
  var children = 0
  for at, request in plan.requests {
    is_childs_coat = request.kind.garment == :coat and request.kind.size.age != :adult
    if is_childs_coat and plan.promised[at] is none { children += 1 }
  }

  expect children >= 50
}

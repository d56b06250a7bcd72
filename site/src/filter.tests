import ./examples { asks, gives }

test "a depot has its own district's requests, and the stock that was left there" {
  filter = Filter { depot: :chingeltei }
  expect filter.has_request(asks(:m, district: :chingeltei)) and not filter.has_request(asks(:m))
  expect filter.has_donation(gives(:m, depot: :chingeltei)) and not filter.has_donation(gives(:m))
  expect not filter.has_request(asks(:m, district: :chingeltei, garment: :deel))
}

test "an age group's stock takes in the next size up" {
  filter = Filter { age: :primary }
  expect ClothingSize.all.filter(size => filter.has_request(asks(size))) == [:cm122, :cm134]
  expect ClothingSize.all.filter(size => filter.has_donation(gives(size, :light)))
    == [:cm122, :cm134, :cm146]
}

test "a shortage's stock takes in whatever is warmer" {
  filter = Filter { size: :cm122, warmth: :winter }
  expect Warmth.all.filter(warmth => filter.has_request(asks(:cm122, warmth))) == [:winter]
  expect Warmth.all.filter(warmth => filter.has_donation(gives(:cm134, warmth))) == [:winter, :deep]
}

test "choosing something twice lets go of it" {
  expect Filter {}.toggle_age(:adult).toggle_age(:adult) == Filter {}
  expect Filter {}.toggle_depot(:bayangol).toggle_depot(:bayangol) == Filter {}
  expect Filter {}.toggle_size(:m, warmth: :deep).toggle_size(:m, warmth: :deep) == Filter {}
}

test "an age group and a size never contradict each other" {
  expect Filter { age: :adult }.toggle_size(:cm86) == Filter { size: :cm86 }
  expect Filter { age: :adult }.toggle_size(:m) == Filter { age: :adult, size: :m }
  expect Filter { size: :cm86, warmth: :deep }.toggle_age(:adult) == Filter { age: :adult }
}

test "another garment keeps the depot and the age group, but not the shortage" {
  filter = Filter { age: :adult, depot: :bayangol, size: :m, warmth: :deep }
  expect filter.with_garment(:deel) == Filter { garment: :deel, age: :adult, depot: :bayangol }
  expect filter.with_garment(:coat) == filter
}

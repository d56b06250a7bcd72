// What the reader has chosen to look at. A filter only picks from a finished plan, and the matching
// never sees one.
import ./clothes { AgeGroup, ClothingSize, Garment, Kind, Warmth }
import ./drive { District, Donation, Request }

// A part that's none lets everything through. A shortage is a size and a warmth together.
pub data Filter {
  garment: Garment = :coat,
  age: AgeGroup? = none,
  depot: District? = none,
  size: ClothingSize? = none,
  warmth: Warmth? = none,
}

pub fn Filter.is_narrowed(self) -> Bool { self != Filter { garment: @garment } }

// The age groups are stated by height, so that this also checks the table of sizes.
spec fn age_by_height(height: Int) -> AgeGroup {
  match height {
    ..=110 => :under_five
    111..=134 => :primary
    135..=158 => :secondary
    else => :adult
  }
}

pub fn Filter.has_size(self, size: ClothingSize) -> Bool {
  claim result
    == ((if @age is some(age) { age_by_height(size.height) == age })
      and (if @size is some(chosen) { size == chosen }))

  (@age is none or @age == size.age) and (@size is none or @size == size)
}

pub fn Filter.has_kind(self, kind: Kind) -> Bool {
  kind.garment == @garment and @has_size(kind.size) and (@warmth is none or @warmth == kind.warmth)
}

pub fn Filter.has_request(self, request: Request) -> Bool {
  // A request is in view exactly when it agrees with all that has been chosen.
  claim result
    == (request.kind.garment == @garment
      and (if @depot is some(depot) { request.district == depot })
      and (if @age is some(age) { age_by_height(request.kind.size.height) == age })
      and (if @size is some(size) { request.kind.size == size })
      and (if @warmth is some(warmth) { request.kind.warmth == warmth }))

  // With nothing chosen, nobody who asked for this garment is left out.
  claim if not @is_narrowed() { result == (request.kind.garment == @garment) }

  @has_kind(request.kind) and (@depot is none or @depot == request.district)
}

// The stock in view is what's at the chosen depot and would fit a request of a chosen kind. So it
// takes in the next size up, and anything warmer.
pub fn Filter.has_donation(self, donation: Donation) -> Bool {
  claim result
    == ((if @depot is some(depot) { donation.depot == depot })
      and any request: Request { @has_request(request) and donation.kind.fits(request.kind) })

  // With nothing chosen, none of this garment's stock is left out.
  claim if not @is_narrowed() { result == (donation.kind.garment == @garment) }

  // For each size in view, the least demanding request that the filter could have is the witness.
  prove every size: ClothingSize {
    if @has_size(size)
        and donation.kind.fits(Kind { garment: @garment, size, warmth: @warmth else :light }) {
      any request: Request { @has_request(request) and donation.kind.fits(request.kind) }
    }
  } by {
    kind = Kind { garment: @garment, size, warmth: @warmth else :light }
    could_be_worn(self, donation.kind, Request { kind, district: @depot else :bayangol })
  }

  offered = donation.kind
  (@depot is none or @depot == donation.depot) and ClothingSize.all.any(size => {
    @has_size(size) and offered.fits(Kind { garment: @garment, size, warmth: @warmth else :light })
  })
}

proof fn could_be_worn(filter: Filter, offered: Kind, witness: Request) {
  require filter.has_request(witness) and offered.fits(witness.kind)
  claim any request: Request { filter.has_request(request) and offered.fits(request.kind) }
}

// Nobody drops out of sight between the depots, the age groups or the shortages, and nobody is
// counted under two of them.
pub proof fn shows_everyone_once(request: Request) {
  spec whole = Filter { garment: request.kind.garment }
  claim District.all.count(depot => Filter { ..whole, depot }.has_request(request)) == 1
  claim AgeGroup.all.count(age => Filter { ..whole, age }.has_request(request)) == 1
  claim every size: ClothingSize {
    every warmth: Warmth {
      Filter { ..whole, size, warmth }.has_request(request)
        == (size == request.kind.size and warmth == request.kind.warmth)
    }
  }
}

// No size is chosen outside the chosen age group, and no warmth without a size.
pub spec fn Filter.is_coherent(self) -> Bool {
  if @size is some(size) { @age is none or @age == size.age } else { @warmth is none }
}

// Choosing what's already chosen lets go of it. A choice also lets go of any that it contradicts.

pub fn Filter.with_garment(self, garment: Garment) -> Filter {
  claim result.garment == garment and result.depot == @depot and result.age == @age
  claim if @is_coherent() { result.is_coherent() }

  if garment == @garment { self } else { Filter { garment, age: @age, depot: @depot } }
}

pub fn Filter.toggle_depot(self, depot: District) -> Filter {
  claim if @depot == depot { result.depot is none } else { result.depot == depot }
  claim Filter { ..result, depot: @depot } == self

  Filter { ..self, depot: if @depot == depot { none } else { depot } }
}

pub fn Filter.toggle_age(self, age: AgeGroup) -> Filter {
  claim if @age == age { result.age is none } else { result.age == age }
  claim result.garment == @garment and result.depot == @depot
  claim if @is_coherent() { result.is_coherent() }

  if @age == age { return Filter { ..self, age: none } }
  Filter { garment: @garment, depot: @depot, age }
}

pub fn Filter.toggle_size(self, size: ClothingSize, warmth: Warmth? = none) -> Filter {
  spec was_chosen = @size == size and @warmth == warmth
  claim if was_chosen { result == Filter { ..self, size: none, warmth: none } }
  claim if not was_chosen { result.size == size and result.warmth == warmth }
  claim result.garment == @garment and result.depot == @depot and result.is_coherent()

  if @size == size and @warmth == warmth { return @without_size() }
  Filter { ..self, size, warmth, age: if @age == size.age { @age } else { none } }
}

pub fn Filter.without_size(self) -> Filter { Filter { ..self, size: none, warmth: none } }

// This is what a chart of all the sizes is drawn from, with the chosen ones standing out in it.
pub fn Filter.every_size(self) -> Filter { Filter { garment: @garment, depot: @depot } }

// What the reader has chosen to look at. A filter only picks from a finished plan, and the matching
// never sees one.
import ./clothes { AgeGroup, ClothingSize, Garment, Kind, Warmth }
import ./drive { District, Donation, Request }

// A part that's none lets everything through. A shortage is a size and a warmth together.
pub data Filter {
  garment: Garment = :coat,
  age: AgeGroup? = none,
  depot: District? = none,
  size: ClothingSize? = none,
  warmth: Warmth? = none,
}

pub fn Filter.is_narrowed(self) -> Bool { self != Filter { garment: @garment } }

pub fn Filter.has_size(self, size: ClothingSize) -> Bool {
  (@age is none or @age == size.age) and (@size is none or @size == size)
}

pub fn Filter.has_kind(self, kind: Kind) -> Bool {
  kind.garment == @garment and @has_size(kind.size) and (@warmth is none or @warmth == kind.warmth)
}

pub fn Filter.has_request(self, request: Request) -> Bool {
  // With nothing chosen, nobody who asked for this garment is left out.
  claim if not @is_narrowed() { result == (request.kind.garment == @garment) }

  @has_kind(request.kind) and (@depot is none or @depot == request.district)
}

// The stock in view is what's at the chosen depot and would fit a request of a chosen kind. So it
// takes in the next size up, and anything warmer.
pub fn Filter.has_donation(self, donation: Donation) -> Bool {
  offered = donation.kind
  (@depot is none or @depot == donation.depot) and ClothingSize.all.any(size => {
    @has_size(size) and offered.fits(Kind { garment: @garment, size, warmth: @warmth else :light })
  })
}

// Choosing what's already chosen lets go of it. A choice also lets go of any that it contradicts.

pub fn Filter.with_garment(self, garment: Garment) -> Filter {
  if garment == @garment { self } else { Filter { garment, age: @age, depot: @depot } }
}

pub fn Filter.toggle_depot(self, depot: District) -> Filter {
  Filter { ..self, depot: if @depot == depot { none } else { depot } }
}

pub fn Filter.toggle_age(self, age: AgeGroup) -> Filter {
  if @age == age { return Filter { ..self, age: none } }
  Filter { garment: @garment, depot: @depot, age }
}

pub fn Filter.toggle_size(self, size: ClothingSize, warmth: Warmth? = none) -> Filter {
  if @size == size and @warmth == warmth { return @without_size() }
  Filter { ..self, size, warmth, age: if @age == size.age { @age } else { none } }
}

pub fn Filter.without_size(self) -> Filter { Filter { ..self, size: none, warmth: none } }

// This is what a chart of all the sizes is drawn from, with the chosen ones standing out in it.
pub fn Filter.every_size(self) -> Filter { Filter { garment: @garment, depot: @depot } }

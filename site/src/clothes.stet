// What a garment is, and whom it fits.

pub table Garment | title: Str      | singular: Str           | plural: Str {
  coat            | "Coats"         | "coat"                  | "coats"
  trousers        | "Snow trousers" | "pair of snow trousers" | "pairs of snow trousers"
  deel            | "Deels"         | "deel"                  | "deels"
}

pub table AgeGroup | title: Str    | people: Str {
  under_five       | "Under 5"     | "children under 5"
  primary          | "Ages 5–9"    | "children aged 5 to 9"
  secondary        | "Ages 10–14"  | "children aged 10 to 14"
  adult            | "15 and over" | "people aged 15 and over"
}

// The sizes go from the smallest to the largest. A height is the wearer's, in centimeters.
pub table ClothingSize | label: Str | height: Int | age: AgeGroup {
  cm86                 | "86"       | 86          | :under_five
  cm98                 | "98"       | 98          | :under_five
  cm110                | "110"      | 110         | :under_five
  cm122                | "122"      | 122         | :primary
  cm134                | "134"      | 134         | :primary
  cm146                | "146"      | 146         | :secondary
  cm158                | "158"      | 158         | :secondary
  s                    | "S"        | 164         | :adult
  m                    | "M"        | 170         | :adult
  l                    | "L"        | 176         | :adult
  xl                   | "XL"       | 182         | :adult
}

// The levels go from the lightest to the warmest, each with the degrees of frost that it's made
// for.
pub table Warmth | title: Str    | frost: Int {
  light          | "Light"       | 10
  winter         | "Winter"      | 25
  deep           | "Deep winter" | 40
}

pub fn Warmth.rating(self) -> Text { "−{@frost} °C" }

pub fn ClothingSize.title(self, warmth: Warmth? = none) -> Text {
  if warmth is some(level) { "Size {@label}, {level.rating()}" } else { "Size {@label}" }
}

pub fn Garment.counted(self, count: Int) -> Text { count.with_noun(@singular, @plural) }

// Two garments of one kind are interchangeable.
pub data Kind { garment: Garment, size: ClothingSize, warmth: Warmth }

pub fn Kind.sizes_above(self, needed: Kind) -> Int { Int(@size) - Int(needed.size) }

pub fn Kind.fits(self, needed: Kind) -> Bool {
  // The rule is stated in centimeters and degrees, so that it also checks the tables' order.
  spec skips_a_size = any between: ClothingSize {
    needed.size.height < between.height < @size.height
  }

  claim result
    == (@garment == needed.garment
      and @size.height >= needed.size.height
      and not skips_a_size
      and @warmth.frost >= needed.warmth.frost)

  @garment == needed.garment
    and 0 <= @sizes_above(needed) <= 1
    and Int(@warmth) >= Int(needed.warmth)
}

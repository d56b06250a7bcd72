// Short ways for tests to write requests and donations.
import ./clothes { ClothingSize, Garment, Kind, Warmth }
import ./drive { District, Donation, Drive, Request }

pub fn asks(
  size: ClothingSize,
  warmth: Warmth = :winter,
  district: District = :bayangol,
  garment: Garment = :coat,
  is_urgent: Bool = false,
  handed_over: Size? = none,
) -> Request {
  Request { kind: Kind { garment, size, warmth }, district, is_urgent, handed_over }
}

pub fn gives(
  size: ClothingSize,
  warmth: Warmth = :winter,
  depot: District = :bayangol,
  garment: Garment = :coat,
) -> Donation {
  Donation { kind: Kind { garment, size, warmth }, depot }
}

// A drive that's small enough to work out by hand. Each request's comment says what it gets.
pub fn small_drive() -> Drive {
  Drive {
    requests: [
      asks(:cm110, district: :chingeltei),  // Donation 0, which is a size up
      asks(:cm122, :deep, district: :chingeltei),  // Nothing
      asks(:cm122, :deep, is_urgent: true),  // Donation 1
      asks(:cm122, :deep, district: :chingeltei, is_urgent: true),  // Nothing
      asks(:cm122),  // Nothing
      asks(:m),  // Donation 2
      asks(:cm122, garment: :deel),  // Nothing
      asks(:cm110),  // Nothing
    ],
    donations: [
      gives(:cm122),
      gives(:cm122, :deep),
      gives(:m),
      gives(:l, depot: :chingeltei),
      gives(:l),
      gives(:cm122, :light),
      gives(:xl, :deep),
      gives(:xl),
    ],
  }
}

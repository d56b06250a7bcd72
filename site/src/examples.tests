// Short ways for tests to write requests and donations.
import ./clothes { ClothingSize, Garment, Kind, Warmth }
import ./drive { District, Donation, Request }

pub fn asks(
  size: ClothingSize,
  warmth: Warmth = :winter,
  district: District = :bayangol,
  garment: Garment = :coat,
  is_urgent: Bool = false,
) -> Request {
  Request { kind: Kind { garment, size, warmth }, district, is_urgent }
}

pub fn gives(
  size: ClothingSize,
  warmth: Warmth = :winter,
  depot: District = :bayangol,
  garment: Garment = :coat,
) -> Donation {
  Donation { kind: Kind { garment, size, warmth }, depot }
}

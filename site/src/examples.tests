// Short ways for tests to write requests and donations.
import ./clothes { ClothingSize, Garment, Kind, Warmth }
import ./drive { District, Donation, Drive, Request }

pub fn asks(
  size: ClothingSize,
  warmth: Warmth = :winter,
  district: District = :bayangol,
  garment: Garment = :coat,
  is_urgent: Bool = false,
  handed_over: Size? = none,
) -> Request {
  Request { kind: Kind { garment, size, warmth }, district, is_urgent, handed_over }
}

pub fn gives(
  size: ClothingSize,
  warmth: Warmth = :winter,
  depot: District = :bayangol,
  garment: Garment = :coat,
) -> Donation {
  Donation { kind: Kind { garment, size, warmth }, depot }
}

// A drive that's small enough to work out by hand. Each request's comment says what it gets.
pub fn small_drive() -> Drive {
  Drive {
    requests: [
      asks(:cm110, district: :chingeltei),  // Donation 0, which is a size up
      asks(:cm122, :deep, district: :chingeltei),  // Nothing
      asks(:cm122, :deep, is_urgent: true),  // Donation 1
      asks(:cm122, :deep, district: :chingeltei, is_urgent: true),  // Nothing
      asks(:cm122),  // Nothing
      asks(:m),  // Donation 2
      asks(:cm122, garment: :deel),  // Nothing
      asks(:cm110),  // Nothing
    ],
    donations: [
      gives(:cm122),
      gives(:cm122, :deep),
      gives(:m),
      gives(:l, depot: :chingeltei),
      gives(:l),
      gives(:cm122, :light),
      gives(:xl, :deep),
      gives(:xl),
    ],
  }
}

pub const header = "type,id,garment,size,warmth,district,urgent,promised,handed_over"

// The file that most page tests start from, with its last three cells for A1 and for A2.
pub fn small_file(first: Str = "no,,", second: Str = "no,,") -> Text {
  """
    {header}
    request,A1,coat,110,-25,Chingeltei,{first}
    request,A2,coat,122,-25,Bayangol,{second}
    request,A3,coat,122,-40,Chingeltei,yes,,
    request,A4,deel,M,-10,Khan-Uul,no,,
    donation,C1,coat,122,-40,Bayangol,,,
    donation,C2,coat,110,-25,Sukhbaatar,,,
    donation,C3,coat,XL,-40,Khan-Uul,,,
    donation,C4,coat,110,-10,Chingeltei,,,

    """
}

// The same drive, as a spreadsheet might save it, with a column that mustn't be kept.
pub fn untidy_file() -> Text {
  [
    "\u{feff}name,type,id,garment,size,warmth,district,urgent",
    `"Bat, Saraa",request,A1,coat,110,-25,Chingeltei,no`,
    ",request,A2,coat,122,-25,Bayangol,no",
    ", Request ,A3,COAT,122,−40,chingeltei,Yes",
    ",request,A4,deel,M,-10,Khan-Uul,no",
    ",donation,C1,coat,122,-40,Bayangol,",
    ",donation,C2,coat,110,-25,Sukhbaatar,",
    ",donation,C3,coat,XL,-40,Khan-Uul,",
    ",donation,C4,coat,110,-10,Chingeltei,",
    ",,,,,,,\r\n",
  ].join("\r\n")
}

// Makes a file of alike rows, from groups such as `(3, "request", "coat,122,-40")`.
pub fn file_of(groups: [(Int, Str, Str)]) -> Text {
  var text = "{header}\n", number = 0
  for (count, row_type, kind) in groups {
    for _ in 0..count {
      number += 1
      text.add("{row_type},N{number},{kind},Bayangol,,,\n")
    }
  }

  text
}

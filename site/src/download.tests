import ./clothes { ClothingSize, Garment, Warmth }
import ./drive { Drive }
import ./examples { asks, gives }
import ./invent
import ./loading

fn lines(written: Sheet) -> List<Text> { csv.rows(text(written), ',').map(row => row.join(",")) }

test "a download has the requests and then the donations, with each promise and its depot" {
  drive = Drive {
    requests: [
      asks(:cm110, district: :chingeltei, handed_over: 1),
      asks(:cm122, :deep, district: :khan_uul, is_urgent: true),
      asks(:xl, :light, garment: :trousers),
    ],
    donations: [gives(:xl, depot: :sukhbaatar, garment: :trousers), gives(:cm122, :deep)],
  }

  expect lines(Sheet(drive, ["A1", "A2", "A3"], ["T1", "C1"])) == [
    "type,id,garment,size,warmth,district,urgent,promised,handed_over,from_depot",
    "request,A1,coat,110,-25,Chingeltei,no,C1,yes,Bayangol",
    "request,A2,coat,122,-40,Khan-Uul,yes,,no,",
    "request,A3,trousers,XL,-10,Bayangol,no,T1,no,Sükhbaatar",
    "donation,T1,trousers,XL,-25,Sükhbaatar,,,,",
    "donation,C1,coat,122,-40,Bayangol,,,,",
  ]
}

test "a spreadsheet is told that the file is UTF-8, and not to take an id for a number" {
  written = Sheet(Drive { requests: [asks(:m)], donations: [gives(:m)] }, ["1-2"], ["007"])
  expect text(written).starts_with("\u{feff}") and text(written).ends_with("\r\n")
  expect lines(written)[1..] == [
    "request,'1-2,coat,M,-25,Bayangol,no,'007,no,Bayangol",
    "donation,'007,coat,M,-25,Bayangol,,,,",
  ]
}

test "the first invented drive's download has its whole plan" {
  rows = csv.rows(text(sheet.numbered(invent.drive(1))), ',')
  (requests, donations) = (rows[1..1087], rows[1087..])
  expect requests.all(row => row[0] == "request") and requests[0][1] == "R0001"
  expect donations.all(row => row[0] == "donation") and donations[0][1] == "G0001"
  expect donations.size == 1335
  expect requests.count(row => row[7] != "") == 861
  expect requests.count(row => row[7] != "" and row[9] != row[5]) == 334
}

expect loading.read(text(sheet.numbered(invent.drive(1)))).sheet == sheet.numbered(invent.drive(1))

// Ids are made of these, so that many look like a number, a date or a truth value.
const id_parts: List<Text> = ["", "0", "1-", "1E", "true", "a", "A", "Ж", "٣", "123456789"]

fn id_of(first: u8, second: u8, at: Int) -> Text {
  "{id_parts[Int(first) % id_parts.size]}{id_parts[Int(second) % id_parts.size]}{at.zero_pad(2)}"
}

// The same drive always has the same plan, so the second download has to equal the first.
test "a download loads again as the same drive, with the same handovers and plan" (
  wanted: [(u8, u8, Garment, ClothingSize, Warmth, District, Bool, Bool); 8],
  given: [(u8, u8, Garment, ClothingSize, Warmth, District); 4],
) {
  var drive = Drive { requests: [], donations: [] }
  var request_ids = List<Text>(), donation_ids = List<Text>()
  for at, (first, second, garment, size, warmth, depot) in given {
    drive.donations.push(gives(size, warmth, depot, garment))
    donation_ids.push(id_of(first, second, at))
  }

  for at, (first, second, garment, size, warmth, district, is_urgent, is_handed) in wanted {
    var request = asks(size, warmth, district, garment, is_urgent)
    if is_handed {
      request.handed_over = drive.donations.size
      drive.donations.push(gives(size, :deep, garment: garment))
      donation_ids.push(id_of(second, first, 20 + at))
    }

    drive.requests.push(request)
    request_ids.push(id_of(first, second, 10 + at))
  }

  written = Sheet(drive, request_ids, donation_ids)
  expect loading.read(text(written)).sheet == written
}

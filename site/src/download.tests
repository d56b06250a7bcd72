import ./drive { Drive }
import ./examples { asks, gives }
import ./invent

fn lines(written: Sheet) -> List<Text> { csv.rows(text(written), ',').map(row => row.join(",")) }

test "a download has the requests and then the donations, with each promise and its depot" {
  drive = Drive {
    requests: [
      asks(:cm110, district: :chingeltei, handed_over: 1),
      asks(:cm122, :deep, district: :khan_uul, is_urgent: true),
      asks(:xl, :light, garment: :trousers),
    ],
    donations: [gives(:xl, depot: :sukhbaatar, garment: :trousers), gives(:cm122, :deep)],
  }

  expect lines(Sheet(drive, ["A1", "A2", "A3"], ["T1", "C1"])) == [
    "type,id,garment,size,warmth,district,urgent,promised,handed_over,from_depot",
    "request,A1,coat,110,-25,Chingeltei,no,C1,yes,Bayangol",
    "request,A2,coat,122,-40,Khan-Uul,yes,,no,",
    "request,A3,trousers,XL,-10,Bayangol,no,T1,no,Sükhbaatar",
    "donation,T1,trousers,XL,-25,Sükhbaatar,,,,",
    "donation,C1,coat,122,-40,Bayangol,,,,",
  ]
}

test "a spreadsheet is told that the file is UTF-8, and not to take an id for a number" {
  written = Sheet(Drive { requests: [asks(:m)], donations: [gives(:m)] }, ["1-2"], ["007"])
  expect text(written).starts_with("\u{feff}") and text(written).ends_with("\r\n")
  expect lines(written)[1..] == [
    "request,'1-2,coat,M,-25,Bayangol,no,'007,no,Bayangol",
    "donation,'007,coat,M,-25,Bayangol,,,,",
  ]
}

test "the first invented drive's download has its whole plan" {
  rows = csv.rows(text(sheet.numbered(invent.drive(1))), ',')
  (requests, donations) = (rows[1..1087], rows[1087..])
  expect requests.all(row => row[0] == "request") and requests[0][1] == "R0001"
  expect donations.all(row => row[0] == "donation") and donations[0][1] == "G0001"
  expect donations.size == 1335
  expect requests.count(row => row[7] != "") == 861
  expect requests.count(row => row[7] != "" and row[9] != row[5]) == 334
}

import ./download
import ./examples { asks, file_of, gives, header, small_file, untidy_file }

fn faults_of(file: Str) -> List<Text> {
  _ = read(file) catch refusal {
    return refusal.faults.map(fault => "{fault.line}: {fault.reason}")
  }

  []
}

fn fault_lines(file: Str) -> List<Text> { faults_of(file).map(fault => Text(fault.cut(':').0)) }

test "a file is read as its requests and donations, in order" {
  found = read(small_file()).sheet
  expect found.request_ids == ["A1", "A2", "A3", "A4"]
  expect found.donation_ids == ["C1", "C2", "C3", "C4"]
  expect found.drive.requests == [
    asks(:cm110, district: :chingeltei),
    asks(:cm122),
    asks(:cm122, :deep, district: :chingeltei, is_urgent: true),
    asks(:m, :light, district: :khan_uul, garment: :deel),
  ]
  expect found.drive.donations == [
    gives(:cm122, :deep),
    gives(:cm110, depot: :sukhbaatar),
    gives(:xl, :deep, depot: :khan_uul),
    gives(:cm110, :light, depot: :chingeltei),
  ]
}

expect read(untidy_file()).sheet == read(small_file()).sheet
expect read(header).sheet.drive == Drive { requests: [], donations: [] }

test "the columns come in any order and any case, and others may repeat" {
  found =
    read("\nDistrict,note,WARMTH, Size ,garment,ID,type,note\nBayangol,,-25,m,coat,a,request").sheet
  expect found.drive.requests == [asks(:m)] and found.request_ids == ["a"]
}

type ReadColumn = Column where it != :from_depot

// The small file with a handover, and with this in place of one column's heading.
fn headed(column: Column, heading: Str) -> Text {
  headings = read_columns.map(it => if it == column { heading } else { it.heading })
  rows_below = small_file(first: "no,C1,yes")[header.size..]
  headings.map(it => "\"{it.replace("\"", "\"\"")}\"").join(",") + rows_below
}

fn with_inserted(text: Str, place: u8, more: Str) -> Text {
  at = Int(place) % (text.size + 1)
  "{text[..at]}{more}{text[at..]}"
}

const separators = " \t\n\u{a0}\u{200b}\u{3000}_-–—?!.,:;*#+/'\"’«»()[]…？"

test "a heading is found whatever its capitals, spaces and punctuation" (
  column: ReadColumn,
  changes: [(Bool, u8, u8); 12],
) {
  choices = separators.chars.list()
  var heading = ""
  for at, letter in column.heading.replace("_", "").bytes {
    (is_capital, before, after) = changes[at]
    if before < 128 { heading.push_char(choices[Int(before) % choices.size]) }
    heading.push(if is_capital { letter.upper_ascii() } else { letter })
    if after > 200 { heading.push_char(choices[Int(after) % choices.size]) }
  }

  expect read(headed(column, heading)) == read(small_file(first: "no,C1,yes"))
}

fn outcome(file: Str) -> Sheet? {
  (read(file).sheet) catch _ { return none }
}

test "a column is missing just when no heading is its own, even if its cells are all blank" {
  column: Column = each(:urgent, :promised, :handed_over)
  expect read(header).missing == [] and read(small_file()).missing == []
  expect read(small_file().replace(column.heading, "note")).missing == [column]
}

test "from_depot is never read, so it may hold anything, or be there twice" {
  file = small_file(first: "no,,,Mars,Venus").replace(header, "{header},from_depot,from_depot")
  expect read(file) == read(small_file())
}

test "a bad id's reason gives the longest that's allowed" {
  expect faults_of(small_file().replace("A1", "A".repeat(21)))
    == ["2: The id cell must be 1 to 20 letters, digits or inner hyphens."]
}

test "no other spelling of a heading is guessed at" (column: ReadColumn, place: u8) {
  heading = with_inserted(column.heading, place, each("s", "2", "я", "\u{301}", "✗"))
  expect outcome(headed(column, heading)) == outcome(headed(column, "note"))
  expect outcome(headed(column, heading)) != outcome(headed(column, column.heading))
}

test "a row may stop short, or run on with blank cells, but have nothing beyond the header" {
  start = "{header}\nrequest,A1,coat,M,-25,Bayangol"
  expect faults_of(start) == [] and faults_of("{start},,,,,") == []
  expect faults_of("{start},,,,Saraa") == ["2: It has more cells than the header."]
}

test "only a request that's marked as handed over has its promised cell read" {
  expect read(small_file(first: "no,C1,Yes")).sheet.drive.requests[0].handed_over == 0
  ending = each("no,C1,no", "no,C1,", "no,C9,no", ",not an id!,")
  expect read(small_file(first: ending)) == read(small_file())
}

test "a donation's last three cells are ignored" {
  expect read(small_file().replace("Bayangol,,,", "Bayangol,maybe,C9,yes")) == read(small_file())
}

test "a handover is a fault if its garment is missing, or was handed over already" {
  missing = "2: It's marked as handed over, but no donation has the id in its promised cell."
  expect faults_of(small_file(first: "no,{each("C9", "c1", "A2")},yes")) == [missing]
  expect faults_of(small_file(first: "no,,yes"))
    == ["2: It's marked as handed over, but its promised cell is blank."]
  expect faults_of(small_file(first: "no,C1,yes", second: "no,C1,yes"))
    == ["3: Its garment was handed over already, on line 2."]
}

test "a handover is a fault if its garment doesn't fit, and the reason says how" {
  expect faults_of(small_file(second: "no,C2,yes"))
    == ["3: The garment that it was handed, on line 7, is too small."]
  expect faults_of(small_file(first: "no,C3,yes"))
    == ["2: The garment that it was handed, on line 8, is more than one size too large."]
  expect faults_of(small_file(first: "no,C4,yes"))
    == ["2: The garment that it was handed, on line 9, is not warm enough."]
  expect faults_of(small_file(first: "no,C2,yes").replace("C2,coat", "C2,deel"))
    == ["2: The garment that it was handed, on line 7, is of another sort."]
}

test "a bad header is a fault on its own line" {
  expect faults_of(small_file().replace("warmth,", "")) == ["1: The header has no warmth column."]
  expect faults_of("\n{header},Size") == ["2: The header has more than one size column."]
  expect faults_of(each("", "\u{feff}", ",,\n")) == ["1: There's no header."]
  expect fault_lines("\"{small_file()}") == ["1"]
}

test "every fault is given, in the order of the lines" {
  expect faults_of(small_file().replace("deel,M", "deel,120").replace("C4", "A1")) == [
    "5: The size cell must be 86, 98, 110, 122, 134, 146, 158, S, M, L or XL.",
    "9: Its id is used already, on line 2.",
  ]
  expect fault_lines(small_file(first: "soon,C9,yes", second: "no,,perhaps") + "x,,,,,")
    == ["2", "2", "3", "10", "10", "10", "10", "10", "10"]
}

test "a fault in a garment's row isn't blamed on whoever was handed it" {
  bad = each("gift,C1,coat,122,-40,Bayangol", "donation,C1,coat,12,-40,Bayangol")
  file = small_file(first: "no,C1,yes").replace("donation,C1,coat,122,-40,Bayangol", bad)
  expect fault_lines(file) == ["6"]
}

test "no reason quotes a name that a stray comma has moved into our columns" {
  reasons = faults_of(untidy_file().replace("\"", ""))
  expect reasons.size > 0 and not reasons.any(it => it.contains("Saraa") or it.contains("Bat"))
}

const slips: List<Text> = [
  "",
  ",",
  "\"",
  "\n",
  "\r",
  " ",
  "'",
  "-",
  "1",
  "2",
  "ü",
  "yes",
  "\u{feff}",
]

test "a damaged file is refused with its lines, or else loads and survives a download" (
  damage: [(u16, u8); 2],
) {
  var file: List<u8> = small_file(first: "no,C2,yes", second: "no,C1,yes").bytes
  for (place, slip) in damage {
    at = Int(place) % file.size
    file = concat([file[..at], slips[Int(slip) % slips.size], file[at + 1..]])
  }

  found = read(file) catch refusal {
    expect refusal.faults.size > 0 and refusal.faults.all(fault => 1 <= fault.line <= 11)
    return
  }

  expect read(download.text(found.sheet)).sheet == found.sheet
}

test "a file can have 10,000 rows, apart from empty ones, and no more" {
  set_time_limit(2m)
  full = file_of([(1, "request", "coat,M,-25"), (9999, "donation", "coat,M,-25")]) + ",,\n"
  expect read(full).sheet.drive.donations.size == 9999

  handed = full.replace("N1,coat,M,-25,Bayangol,,,", "N1,coat,M,-25,Bayangol,,Last,yes")
  expect faults_of(handed + "donation,Next,coat,M,-25,Bayangol\ndonation,Last,coat,M,-25,Bayangol")
    == ["10003: A file can have 10,000 rows, and this is one more."]
}

// Reads a coordinator's file as a drive, or refuses all of it.
import csv
import ./cells { RowType }
import ./clothes { Kind }
import ./drive { District, Donation, Drive, Request }
import ./layout { Column, read_columns }
import ./rows { Fault, Refusal, Row }
import ./sheet { Sheet }

// Where each of our columns is. Any other is left behind here.
data Header { positions: Map<Column, Size>, width: Size }

// What one row says. A part is none if its cell is at fault, and the rest can still be checked.
data ParsedRow {
  line: Int,
  id: Text,
  row_type: RowType?,
  kind: Kind?,
  district: District?,
  is_urgent: Bool = false,
  // The id of the garment that a request says it was handed.
  handover: Text? = none,
}

// `missing` has those of our columns that the file did without.
pub data Reading { sheet: Sheet, missing: List<Column> }

pub fn read(file: [u8]) -> Reading {
  var faults = List<Fault>(), parsed_rows = List<ParsedRow>()
  found = rows.of(file, edit faults)
  header = read_header(found, faults)
  for row in found[1..] { parsed_rows.push(parse_row(header, row, edit faults)) }
  check_ids(parsed_rows, edit faults)

  // The rest wasn't read, so a handover's garment might only seem to be missing.
  if rows.is_too_long(found) { fail Refusal(faults) }

  asked = parsed_rows.filter(parsed => parsed.row_type == :request)
  given = parsed_rows.filter(parsed => parsed.row_type != :request)
  handovers = find_handovers(asked, given, edit faults)
  if not faults.is_empty() { fail Refusal(faults) }

  requests = List.filled_by(asked.size, at => asked[at].as_request(handovers[at]))
  drive = Drive { requests, donations: given.map(parsed => parsed.as_donation()) }
  Reading {
    sheet: Sheet(drive, asked.map(parsed => parsed.id), given.map(parsed => parsed.id)),
    missing: read_columns.filter(column => not header.positions.has(column)),
  }
}

// No row can be judged without a good header, so this refuses the file at once.
fn read_header(found: [Row], unreadable: [Fault]) -> Header {
  if unreadable.first() is some(fault) and found.all(row => row.line > fault.line) {
    fail Refusal([fault])
  }

  row = found.first() else fail Refusal([Fault { line: 1, reason: "There's no header." }])
  var positions = Map<Column, Size>(), reasons = List<Text>()
  headings = row.cells.map(cells.heading)
  for column in read_columns {
    wanted = cells.heading(column.heading)
    if headings.find(wanted) is some(at) {
      positions[column] = at
    } else if column.role == :required {
      reasons.push("The header has no {column.heading} column.")
    }

    if headings.count(heading => heading == wanted) > 1 {
      reasons.push("The header has more than one {column.heading} column.")
    }
  }

  if not reasons.is_empty() {
    fail Refusal(reasons.map(reason => Fault { line: row.line, reason }))
  }

  Header { positions, width: row.cells.size }
}

// A cell is blank if the file doesn't have its column, or if the row stops short of it.
fn Header.cell(self, row: Row, column: Column) -> Text {
  at = @positions.get(column) else return ""
  cell = row.cells.get(at) else return ""

  // A download marks the ids that a spreadsheet would change.
  if column.holds_an_id { csv.unescape_formula(cell) } else { cell }
}

// Reads one cell, and notes a fault if it doesn't hold what its column should.
fn Header.value<T: Owned>(
  self,
  row: Row,
  column: Column,
  parse: fn(Str) -> T?,
  edit faults: List<Fault>,
) -> T? {
  value = parse(@cell(row, column))
  if value is none {
    faults.push(Fault {
      line: row.line,
      reason: "The {column.heading} cell must be {column.holds()}.",
    })
  }

  value
}

fn parse_row(header: Header, row: Row, edit faults: List<Fault>) -> ParsedRow {
  if row.cells.find_last_where(cell => not cell.is_empty()) is some(last) and last >= header.width {
    faults.push(Fault { line: row.line, reason: "It has more cells than the header." })
  }

  row_type = header.value(row, :row_type, cells.row_type, edit faults)
  var parsed = ParsedRow {
    line: row.line,
    id: header.cell(row, :id),
    row_type,
    kind: read_kind(header, row, edit faults),
    district: header.value(row, :district, cells.district, edit faults),
  }

  if row_type == :request {
    parsed.is_urgent = header.value(row, :urgent, cells.yes_or_no, edit faults) == true
    if header.value(row, :handed_over, cells.yes_or_no, edit faults) == true {
      parsed.handover = header.cell(row, :promised)
    }
  }

  parsed
}

fn read_kind(header: Header, row: Row, edit faults: List<Fault>) -> Kind? {
  garment = header.value(row, :garment, cells.garment, edit faults)
  size = header.value(row, :size, cells.size, edit faults)
  warmth = header.value(row, :warmth, cells.warmth, edit faults)
  Kind { garment: try garment, size: try size, warmth: try warmth }
}

fn check_ids(parsed_rows: [ParsedRow], edit faults: List<Fault>) {
  var lines = Map<Text, Int>()
  for parsed in parsed_rows {
    if not cells.is_id(parsed.id) {
      faults.push(Fault { line: parsed.line, reason: "The id cell must be {Column.id.holds()}." })
    } else if lines.get(parsed.id) is some(first) {
      faults.push(Fault {
        line: parsed.line,
        reason: "Its id is used already, on line {first.with_commas()}.",
      })
    } else {
      lines[parsed.id] = parsed.line
    }
  }
}

// Returns, for each request, the position of the garment that it was handed.
fn find_handovers(asked: [ParsedRow], given: [ParsedRow], edit faults: List<Fault>) -> List<Size?> {
  claim result.size == asked.size and are_sound(result, asked, given)

  // Unless there's a fault, the handovers are just those that the file gives.
  claim if faults.is_empty() { are_as_written(result, asked, given) }

  var positions = Map<Text, Size>(), taken_on = Map<Text, Int>(), handovers = List<Size?>()
  for at, gift in given {
    invariant every id, first in positions { first < given.size and given[first].id == id }

    _ = positions.get_or_insert(gift.id, at)
  }

  for done, parsed in asked {
    invariant handovers.size == done and are_sound(handovers, asked, given)
    invariant every handover in handovers {
      if handover is some(at) { taken_on.has(given[at].id) }
    }

    invariant if faults.is_empty() { are_as_written(handovers, asked, given) }

    var handover: Size? = none
    if parsed.handover is some(id) {
      found = positions.get(id)
      if objection(parsed, found.map(at => given[at]), taken_on.get(id)) is some(reason) {
        faults.push(Fault { line: parsed.line, reason })
      } else {
        handover = found
      }

      _ = taken_on.get_or_insert(id, parsed.line)
    }

    handovers.push(handover)
  }

  handovers
}

spec fn are_sound(handovers: [Size?], asked: [ParsedRow], given: [ParsedRow]) -> Bool {
  handovers.size <= asked.size and every one, handover in handovers {
    if handover is some(at) {
      at < given.size
        and (if (given[at].kind, asked[one].kind) is (some(offered), some(needed)) {
          offered.fits(needed)
        })
        and every other in 0..one { handovers[other] != at }
    }
  }
}

spec fn are_as_written(handovers: [Size?], asked: [ParsedRow], given: [ParsedRow]) -> Bool {
  handovers.size <= asked.size and every one, handover in handovers {
    if handover is some(at) {
      at < given.size and asked[one].handover == given[at].id
    } else {
      asked[one].handover is none
    }
  }
}

// Says why a request can't have been handed the garment that it names, if it can't.
fn objection(request: ParsedRow, named: ParsedRow?, taken_on: Int?) -> Text? {
  if request.handover == "" {
    return "It's marked as handed over, but its promised cell is blank."
  }

  gift =
    named else return "It's marked as handed over, but no donation has the id in its promised cell."
  if taken_on is some(line) {
    return "Its garment was handed over already, on line {line.with_commas()}."
  }

  (needed, offered) = (try request.kind, try gift.kind)
  if offered.fits(needed) { return none }
  "The garment that it was handed, on line {gift.line.with_commas()}, is {misfit(offered, needed)}."
}

fn misfit(offered: Kind, needed: Kind) -> Str {
  if offered.garment != needed.garment { return "of another sort" }
  match offered.sizes_above(needed) {
    ..=-1 => "too small"
    0 | 1 => "not warm enough"
    else => "more than one size too large"
  }
}

fn ParsedRow.as_request(self, handed_over: Size?) -> Request {
  (kind, district) = @known_parts()
  Request { kind, district, is_urgent: @is_urgent, handed_over }
}

fn ParsedRow.as_donation(self) -> Donation {
  (kind, depot) = @known_parts()
  Donation { kind, depot }
}

fn ParsedRow.known_parts(self) -> (Kind, District) {
  (some(kind), some(district)) = (@kind, @district) else panic("a bad cell refuses the file")
  (kind, district)
}

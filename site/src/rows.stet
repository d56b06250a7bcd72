// Cuts a file into its rows, and says what's wrong with a file.
import csv
import unicode
import ./layout { most_faults, most_rows }

// A reason never quotes the file. A stray comma can move a person's name into any column.
pub data Fault { line: Int, reason: Text }

pub type Refusal { pub readonly faults: List<Fault>, pub readonly has_more: Bool }

pub fn Refusal.new(faults: [Fault]) -> Refusal {
  var first = faults.sorted_by(fault => fault.line)
  first.truncate(most_faults)
  Refusal { faults: first, has_more: faults.size > most_faults }
}

// `line` is the one that the row starts on.
pub data Row { line: Int, cells: List<Text> }

// Returns the header and then the rows, without those that are empty or can't be read. It stops at
// the first row that's one too many.
pub fn of(file: [u8], edit faults: List<Fault>) -> List<Row> {
  text = file.utf8() else fail Refusal(encoding_faults(file))
  strict = csv.repair(text, ',', csv.Leniency { quotes: :allow_bare, trim_around_quotes: true })
  var reader = csv.line_reader(','), lines = strict.split('\n'), rows = List<Row>()

  // So a quote that's never closed costs only its own line.
  (reader.reread_after_error, reader.max_row_bytes) = (true, Size.largest())
  while next_step(edit reader, () => lines.next()) is some(step) {
    if step is :invalid(kind) {
      faults.push(Fault { line: reader.line, reason: "It isn't CSV, since {kind.message()}." })
    }

    if step is not :row { continue }
    cells = reader.row.map(cell => Text(unicode.trim(cell)))
    if cells.all(cell => cell.is_empty()) { continue }
    rows.push(Row { line: reader.line, cells })
    if is_too_long(rows) {
      reason = "A file can have {most_rows.with_commas()} rows, and this is one more."
      faults.push(Fault { line: reader.line, reason })
      break
    }
  }

  rows
}

pub fn is_too_long(rows: [Row]) -> Bool { rows.size - 1 > most_rows }

fn next_step(edit reader: csv.LineReader, next_line: fn() -> Str?) -> csv.LineResult? {
  if reader.reread_next() is some(step) { return step }
  if next_line() is some(line) { return reader.add_line(line) }
  if reader.is_mid_row() { reader.end() } else { none }
}

fn encoding_faults(file: [u8]) -> List<Fault> {
  var faults = List<Fault>(), line = 1
  for bytes in file.split('\n') {
    if bytes.utf8() is none {
      faults.push(Fault { line, reason: "It isn't UTF-8 text. Save the sheet as CSV UTF-8." })
    }

    line += 1
  }

  faults
}

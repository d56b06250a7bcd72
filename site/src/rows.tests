// Each row that's read, and then each fault.
fn listed(file: [u8]) -> List<Text> {
  var faults = List<Fault>()
  rows = of(file, edit faults) catch refusal {
    faults = refusal.faults
    []
  }

  rows.map(row => "{row.line}: {row.cells.join("|")}")
    + faults.map(fault => "{fault.line}! {fault.reason}")
}

test "empty rows are left out, and still count as lines" {
  ending = each("\n", "\r\n", "\r")
  file = ["\u{feff}", "a,b", " , ,,", "", "c,d", ",,"].join(ending)
  expect listed(file) == ["2: a|b", "5: c|d"]
}

test "spaces around a cell are dropped, whether or not it's quoted" {
  expect listed("\u{feff}\"a\", b\u{a0}, \" c,d \" ,5\" tall") == ["1: a|b|c,d|5\" tall"]
}

test "a cell may have several lines" {
  expect listed("a,\"b\nc\"\nd,e\n") == ["1: a|b\nc", "3: d|e"]
}

test "a misplaced quote costs only its own line" {
  expect listed("a\n\"b\"c\nd\n\"e\nf\n") == [
    "1: a",
    "3: d",
    "5: f",
    "2! It isn't CSV, since there's text after a cell's closing quote.",
    "4! It isn't CSV, since a quote isn't closed.",
  ]
}

test "a file that isn't UTF-8 is refused, with the lines that aren't" {
  expect listed(concat(["a\nS", [0xfc], "khbaatar\nü\n"]))
    == ["2! It isn't UTF-8 text. Save the sheet as CSV UTF-8."]
}

test "a refusal has the first ten faults, by their lines" {
  count = each(10, 11)
  refusal = Refusal(List.filled_by(count, at => Fault { line: count - at, reason: "" }))
  expect refusal.faults.map(fault => fault.line) == [1, 2, 3, 4, 5, 6, 7, 8, 9, 10]
  expect refusal.has_more == (count == 11)
}

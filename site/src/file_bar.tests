import csv
import test_tabs { BrowserTab, css, open_tab, wait }
import ./examples { small_file, untidy_file }
import ./invent
import ./sheet
import ./shown { filters_shown, rows, statuses, totals }
import ./steps { downloaded, load, open_with, press, search, try_donation }

with test_tabs

test "an invented drive's download is named as one, and has no filter or trial in it" {
  tab = open_tab("/?drive=2&garment=deel&depot=bayangol")
  tab.click("Suppose it's answered")
  tab.click("Download the drive")
  expect tab.downloads().map(file => file.name) == ["invented-drive-2.csv"]
  expect tab.downloads()[0].body == download.text(sheet.numbered(invent.drive(2))).bytes
  expect tab.count(css(".trials li")) == 1
}

fn expect_small_drive(tab: BrowserTab) {
  expect totals(tab) == "3 2 1 2"
  expect rows(tab) == [
    "A1 110 −25 °C Chingeltei Ordinary Matched C2: 110, −25 °C Sükhbaatar Hand over",
    "A2 122 −25 °C Bayangol Ordinary Waiting",
    "A3 122 −40 °C Chingeltei Urgent Matched C1: 122, −40 °C Bayangol Hand over",
  ]
  expect tab.texts(css(".appeal li")) == ["1 × size 122, for −25 °C"]
}

test "a file is matched, with its own ids" {
  expect_small_drive(open_with(small_file(first: each("no,,", "no,C1,no"))))
}

test "an untidy file gives the same drive, and its names are neither shown nor downloaded" {
  tab = open_with(untidy_file())
  expect_small_drive(tab)
  expect not tab.screen().contains("Saraa") and not downloaded(tab).contains("Saraa")
  expect downloaded(tab) == downloaded(open_with(small_file()))
}

test "the page names the file, and nothing calls it invented" {
  tab = open_with(small_file())
  expect tab.is_visible("Ulaanbaatar · winter.csv")
  tab.click("Copy the appeal")
  tab.click("Download")
  tab.click("Download the drive")
  copied = tab.copied() else panic("it was copied")
  expect copied.starts_with("Wanted: 1 coat\n\nWe can't meet 1 request for")
  expect tab.downloads()[0].text() == copied and tab.downloads()[1].name == "drive-plan.csv"
  for text in [copied, tab.screen().replace("Back to the invented drives", "")] {
    expect not text.lower_ascii().contains("invent")
  }
}

test "after a reload, or from a link, the page asks for the file and shows no figures" {
  first = open_with(small_file())
  first.click("Bayangol")
  expect first.address() == "/?drive=file&garment=coat&depot=bayangol"
  second = open_tab(first.address())
  first.reload()
  for tab in [first, second] {
    expect tab.texts(css("h1")) == ["Load this drive's file to see it."]
    expect tab.count(css(".dashboard, figure")) == 0 and not tab.is_visible("Download the drive")
    load(tab, small_file())
    expect filters_shown(tab) == ["Bayangol"] and totals(tab) == "1 0 1 0"
  }
}

test "there's a way back to the invented drives, which keep their own trials" {
  tab = open_tab("/")
  tab.click("Try this donation")
  load(tab, small_file())
  expect_small_drive(tab)
  tab.click("Back to the invented drives")
  expect tab.is_visible("Ulaanbaatar · invented drive no. 1") and totals(tab) == "670 565 105 309"
  tab.back()
  expect_small_drive(tab)
  tab.reload()
  tab.click("Back to the invented drives")
  expect totals(tab) == "670 565 105 259"
}

test "each file that's loaded starts with no trials, and shows the whole city" {
  tab = open_with(small_file())
  tab.click("Bayangol")
  tab.click("Suppose it's answered")
  expect rows(tab)
    == ["A2 122 −25 °C Bayangol Ordinary Matched Trial garment: 122, −25 °C Bayangol"]
  load(tab, small_file())
  expect_small_drive(tab)
  expect tab.count(css(".trials li, .trial-notice")) == 0
}

test "a bad file is refused, and the drive that was showing stays, with its trials" {
  set_time_limit(2m)
  tab = if each(true, false) { open_with(small_file()) } else { open_tab("/?drive=2") }
  tab.click("Bayangol")
  tab.click("Try this donation")
  (address, shown) = (tab.address(), tab.texts(css(".masthead, .dashboard")))
  bad_files: List<(Text, Text)> = [
    (small_file(second: "no,C2,yes"), "Line 3"),
    (small_file(first: "no,C1,yes", second: "no,C1,yes"), "Line 3"),
    (small_file(first: "no,C9,yes"), "Line 2"),
    (small_file(first: "no,,yes"), "Line 2"),
    (small_file().replace("warmth,", ""), "Line 1"),
    (small_file().replace("deel,M", "deel,120").replace("C4", "A1"), "Line 5, Line 9"),
  ]
  for (file, lines) in bad_files {
    load(tab, file, name: "bad.csv")
    expect tab.is_visible("bad.csv wasn't loaded.")
    expect tab.texts(css(".faults li")).map(fault => Text(fault.cut(':').0)).join(", ") == lines
    expect tab.address() == address and tab.texts(css(".masthead, .dashboard")) == shown
  }
}

test "the first ten faults show until they're dismissed, or a good file is loaded" {
  tab = open_with(examples.file_of([(11, "request", "coat,M,25")]))
  expect tab.texts(css(".faults li")).size == 10
  expect tab.is_visible("Line 11: The warmth cell must be -10, -25 or -40.")
  expect tab.is_visible("These are only its first ten faults.")
  if each(true, false) { tab.click("Dismiss") } else { load(tab, small_file()) }
  expect tab.count(css(".faults")) == 0
}

test "the table has a file's requests in their order of arrival" {
  tab = open_with(small_file().replace("A1", "Z1"))
  expect rows(tab).map(row => Text(row.cut(' ').0)) == ["Z1", "A2", "A3"]
}

test "the guide has each column" {
  tab = open_tab("/")
  tab.click("How to lay out the file")
  expect tab.texts(css(".guide dt")).join(",") == examples.header
}

fn expect_handover(tab: BrowserTab) {
  expect tab.texts(css(".totals dd")).join("|")
    == "3|4 donated|1|1 a size up, 1 handed over|2|1 urgent|3|on the shelves"
  expect rows(tab) == [
    "A1 110 −25 °C Chingeltei Ordinary Handed over C1: 122, −40 °C Bayangol Undo",
    "A2 122 −25 °C Bayangol Ordinary Waiting",
    "A3 122 −40 °C Chingeltei Urgent Waiting",
  ]
  expect tab.texts(css(".appeal li"))
    == ["1 × size 122, for −40 °C 1 urgent", "1 × size 122, for −25 °C"]
  expect tab.has_text(css(".story"), "handed over already")
  expect not tab.has_text(css(".story"), "served first")
}

test "a handover stays through a trial and a filter, and comes back from the download" {
  tab = open_with(small_file(first: "no,C1,yes"))
  expect_handover(tab)
  try_donation(tab, "1", "122", "−40 °C")
  expect statuses(tab) == ["Handed over", "Waiting", "Matched"]
  tab.click("Chingeltei")
  expect rows(tab)[0].contains("Handed over C1:")

  tab.click("Bayangol")
  expect tab.is_visible("0 a size up, 0 handed over") and tab.is_visible("1 donated here")
  file = downloaded(tab)
  expect csv.rows(file, ',')[1..].map(row => row[7..].join(","))
    == ["C1,yes,Bayangol", ",no,", ",no,", ",no,", ",,", ",,", ",,", ",,"]
  load(tab, file)
  expect_handover(tab)
}

test "the table can be searched for what's been handed over" {
  tab = open_with(small_file(first: "no,C1,yes"))
  search(tab, "handed over")
  expect statuses(tab) == ["Handed over"]
}

test "headings with other spaces and punctuation keep their handovers and who is urgent" {
  usual = small_file(first: "no,C1,yes")
  tab = open_with(usual.replace("urgent", "Urgent?").replace("handed_over", "Handed over"))
  expect_handover(tab)
  expect warnings(tab) == []
  expect downloaded(tab) == downloaded(open_with(usual))
  load(tab, usual.replace("handed_over", "handed_over,Urgent?"))
  expect tab.texts(css(".faults li")) == ["Line 1: The header has more than one urgent column."]
}

fn warnings(tab: BrowserTab) -> List<Text> { tab.texts(css(".warnings p")) }

const no_handovers = "winter.csv has no handed_over column, so none of its rows counts as handed over unless you mark it here. A garment that has gone home may be promised again."

test "a file with no handed_over column loads, and the page says what follows" {
  tab = open_with(small_file(first: "no,C1,yes").replace("handed_over", "taken_home"))
  expect_small_drive(tab)
  wait(1m)
  expect warnings(tab) == [no_handovers] and not tab.screen().contains("taken")
}

test "with only six columns, the page also says that nobody is urgent" {
  lines = csv.rows(small_file(first: "no,C1,yes"), ',').map(row => row[..6].join(","))
  tab = open_with(lines.join("\n"))
  expect rows(tab)[1].contains("A2 122 −25 °C Bayangol Ordinary Matched C1:")
  expect warnings(tab) == [
    "winter.csv has no urgent column, so nobody in it counts as urgent, and its requests are served in order of arrival.",
    no_handovers,
  ]
}

test "a missing column is mentioned until that's dismissed, or another file is loaded" {
  tab = open_with(untidy_file())
  press(tab, "Hand over A1")
  for label in ["Download the drive", "Back to the invented drives", "Back to winter.csv"] {
    tab.click(label)
    expect warnings(tab) == [no_handovers]
  }

  load(tab, "type,id", name: "bad.csv")
  expect warnings(tab) == [no_handovers]
  if each(true, false) {
    tab.click("Dismiss the warning")
  } else {
    load(tab, small_file().replace("promised", "note"))
  }

  expect tab.count(css(".warnings")) == 0
  load(tab, untidy_file())
  expect warnings(tab) == [no_handovers]
}

// Each request that's promised a garment, with that garment's id.
fn promises(file: Str) -> List<(Text, Text)> {
  csv.rows(file, ',')[1..].filter(row => row[7] != "").map(row => (row[1], row[7]))
}

fn with_all_handed_over(file: Str) -> Text {
  var text = "", table_rows = csv.rows(file, ',')
  for edit row in table_rows {
    if row[7].starts_with("G") { row[8] = "yes" }
    csv.add_exact_row(edit text, row, ',')
  }

  text
}

test "the first drive loads with its plan, which a new request changes until it's handed over" {
  set_time_limit(2m)
  tab = open_tab("/")
  first = downloaded(tab)
  load(tab, first)
  expect tab.is_visible("Ulaanbaatar · winter.csv") and downloaded(tab) == first

  longer = first + "request,N1,coat,122,-40,Bayangol,yes,,,"
  load(tab, longer)
  expect totals(tab) == "671 565 106 259" and promises(downloaded(tab)).last()?.0 == "N1"

  load(tab, with_all_handed_over(longer))
  expect promises(first).size == 861 and promises(downloaded(tab)) == promises(first)
  expect tab.texts(css(".totals dd")).join("|")
    == "671|824 donated|565|171 a size up, 565 handed over|106|2 urgent|259|on the shelves"
  expect tab.texts(css(".appeal li")).has("13 × size 122, for −40 °C 1 urgent")
}

// Half of these requests can only be met by moving someone up a size, which is slow to search for.
test "a file of 10,000 rows loads in good time, and one more row is refused" {
  set_time_limit(60s)
  file = examples.file_of([
    (2500, "request", "coat,122,-25"),
    (2500, "request", "coat,110,-25"),
    (2500, "donation", "coat,122,-25"),
    (2500, "donation", "coat,134,-25"),
  ])
  tab = open_with(file)
  expect tab.has_text(css("h1"), "5,000 coats for 5,000 requests. Every child has one that fits.")
  press(tab, "Hand over N1")
  load(tab, downloaded(tab), name: "again.csv")
  expect tab.is_visible("5,000 a size up, 1 handed over")
  load(tab, file + "donation,Extra,coat,M,-25,Bayangol", name: "long.csv")
  expect tab.texts(css(".faults li"))
    == ["Line 10,002: A file can have 10,000 rows, and this is one more."]
  expect tab.is_visible("Ulaanbaatar · again.csv") and tab.has_text(css("h1"), "5,000 coats")
}

import csv
import test_tabs { BrowserTab, css, open_blank_tab, open_tab, wait }
import ./examples { small_file }
import ./shown { filters_shown, notice, one_change, rows, statuses, totals, two_changes }
import ./steps { downloaded, load, open_with, press, search, try_donation }

with test_tabs

// The last three cells of each request.
fn last_cells(file: Str) -> List<Text> {
  csv.rows(file, ',').filter(row => row[0] == "request").map(row => row[7..].join(","))
}

pub fn expect_first_handed_over(tab: BrowserTab) {
  expect rows(tab) == [
    "A1 110 −25 °C Chingeltei Ordinary Handed over C2: 110, −25 °C Sükhbaatar Undo",
    "A2 122 −25 °C Bayangol Ordinary Waiting",
    "A3 122 −40 °C Chingeltei Urgent Matched C1: 122, −40 °C Bayangol Hand over",
  ]
  expect totals(tab) == "3 2 1 2" and tab.is_visible("0 a size up, 1 handed over")
  expect tab.texts(css(".appeal li")) == ["1 × size 122, for −25 °C"]
}

test "a request that's promised a garment can be handed it, and one that waits has no button" {
  tab = open_with(small_file())
  expect tab.texts(css("tbody button")) == ["Hand over", "Hand over"] and notice(tab) == ""
  press(tab, "Hand over A1")
  expect_first_handed_over(tab)
  expect notice(tab) == one_change
  tab.click("Deels")
  expect rows(tab) == ["A4 M −10 °C Khan-Uul Ordinary Waiting"] and notice(tab) == one_change
}

test "a handover is in the download, and comes back from it" {
  tab = open_with(small_file())
  press(tab, "Hand over A1")
  tab.click(each("Download the drive", "Download now"))
  file = tab.downloads()[0].text()
  expect last_cells(file) == ["C2,yes,Sükhbaatar", ",no,", "C1,no,Bayangol", ",no,"]
  expect notice(tab) == "" and not tab.is_visible("Download now")
  press(tab, "Undo A1")
  expect notice(tab) == one_change
  load(tab, file)
  expect_first_handed_over(tab)
  expect notice(tab) == ""
}

test "handovers that are undone leave no trace" {
  tab = open_with(small_file())
  before = downloaded(tab)
  for label in ["Hand over A1", "Hand over A3"] { press(tab, label) }
  expect notice(tab) == two_changes
  for label in ["Undo A1", "Undo A3"] { press(tab, label) }
  expect notice(tab) == "" and downloaded(tab) == before
}

test "a file's handover can be undone, which frees its garment for someone urgent" {
  tab = open_with(small_file(first: "no,C1,yes"))
  expect statuses(tab) == ["Handed over", "Waiting", "Waiting"]
  press(tab, "Undo A1")
  expect rows(tab) == rows(open_with(small_file()))
  expect totals(tab) == "3 2 1 2" and tab.is_visible("0 a size up, 0 handed over")
  expect notice(tab) == one_change
  press(tab, "Hand over A1")
  expect_first_handed_over(tab)
  expect notice(tab) == one_change
}

test "the marks last through filters, a refused file and the invented drives, but no longer" {
  tab = open_with(small_file())
  for label in ["Hand over A3", "Bayangol", "Clear filters"] { press(tab, label) }
  load(tab, small_file().replace("warmth,", ""), name: "bad.csv")
  expect tab.is_visible("bad.csv wasn't loaded.")
  tab.click("Back to the invented drives")
  expect rows(tab).size == 10 and tab.count(css("tbody button")) == 0 and notice(tab) == ""
  tab.back()
  expect notice(tab) == one_change
  expect rows(tab)[2] == "A3 122 −40 °C Chingeltei Urgent Handed over C1: 122, −40 °C Bayangol Undo"

  load(tab, small_file())
  expect statuses(tab) == ["Matched", "Waiting", "Matched"] and notice(tab) == ""
  press(tab, "Hand over A3")
  tab.reload()
  expect tab.texts(css("h1")) == ["Load this drive's file to see it."]
}

test "downloading an appeal or an invented drive doesn't save the changes" {
  tab = open_with(small_file())
  for label in ["Hand over A3", "Download", "Back to the invented drives", "Download the drive"] {
    press(tab, label)
  }

  tab.back()
  expect tab.downloads().size == 2 and notice(tab) == one_change
}

fn waiting_ids(file: Str) -> List<Text> {
  csv.rows(file, ',').filter(row => row[0] == "request" and row[7] == "").map(row => row[1])
}

test "in a whole drive, the same people wait, and the table keeps its search and its page" {
  set_time_limit(2m)
  tab = open_tab("/")
  first = downloaded(tab)
  load(tab, first)
  search(tab, "R0001")
  press(tab, "Hand over R0001")
  expect rows(tab).size == 1 and rows(tab)[0].contains("Handed over G1314:")
  expect tab.value("Search") == "R0001" and totals(tab) == "670 565 105 259"
  expect tab.has_text(css(".totals"), "a size up, 1 handed over")

  search(tab, "")
  tab.click("Page 3")
  press(tab, css("tbody tr:first-child button"))
  expect tab.is_visible("21–30 of 670") and rows(tab)[0].contains("Handed over")
  expect notice(tab) == two_changes
  expect waiting_ids(downloaded(tab)) == waiting_ids(first)
}

test "a trial's garment can't be handed over, but a real one beside it can" {
  tab = open_with(small_file())
  try_donation(tab, "1", "122", "−25 °C")
  expect rows(tab)[1]
    == "A2 122 −25 °C Bayangol Ordinary Matched Trial garment: 122, −25 °C Sükhbaatar"
  press(tab, "Hand over A1")
  expect statuses(tab) == ["Handed over", "Matched", "Matched"]
  tab.click(css(".trials button.small"))
  expect_first_handed_over(tab)
}

// The trial's coat is at A3's own depot, so A2 is promised C1. If A2 took that home, A3 would be
// left with a coat that doesn't exist.
test "a garment that only a trial frees isn't handed over" {
  tab = open_with(small_file())
  before = downloaded(tab)
  tab.click("Chingeltei")
  try_donation(tab, "1", "122", "−40 °C")
  tab.click("Clear filters")
  shown = rows(tab)
  expect shown[1].contains("Matched C1:")
  press(tab, "Hand over A2")
  expect tab.has_text(css(".toasts"), "A2 wasn't marked. Only a trial frees that garment")
  expect rows(tab) == shown and notice(tab) == "" and downloaded(tab) == before
}

// The trial's coat is lighter than C1, so B1 has that, and B2 moves down from C2 to C1.
test "during a trial, a request is handed the garment in its row, and not the download's" {
  tab = open_with("""
    {examples.header}
    request,B1,coat,122,-10,Bayangol
    request,B2,coat,122,-25,Bayangol
    donation,C1,coat,122,-25,Bayangol
    donation,C2,coat,134,-25,Bayangol
    """)
  expect last_cells(downloaded(tab)) == ["C1,no,Bayangol", "C2,no,Bayangol"]
  try_donation(tab, "1", "122", "−10 °C")
  expect rows(tab)[1].contains("Matched C1:")
  press(tab, "Hand over B2")
  expect rows(tab)[1].contains("Handed over C1:")
  expect last_cells(downloaded(tab)) == ["C2,no,Bayangol", "C1,yes,Bayangol"]
}

test "after an undo, a trial helps as many as it would if the file had had no handover" {
  (tab, other) = (open_with(small_file(first: "no,C1,yes")), open_with(small_file()))
  for it in [tab, other] {
    for _ in 0..2 { try_donation(it, "1", "122", "−40 °C") }
  }

  expect tab.texts(css(".trials li strong")) == ["Meets 1 more request", "Meets 1 more request"]
  press(tab, "Undo A1")
  expect tab.texts(css(".trials li strong")) == ["Meets 1 more request", "Meets no more requests"]
  tab.click("Download now")
  offer = " {tab.texts(css(".put-back"))[0]}"
  expect tab.texts(css(".masthead, .dashboard")).map(text => text.replace(offer, ""))
    == other.texts(css(".masthead, .dashboard"))
}

fn ids(tab: BrowserTab) -> Text { rows(tab).map(row => Text(row.cut(' ').0)).join(" ") }

test "the table keeps its filters and its sort, and its page for as long as that has rows" {
  tab = open_with(examples.file_of([(13, "request", "coat,M,-25"), (12, "donation", "coat,M,-25")]))
  for label in ["Bayangol", "Request", "Request", "Filter by Status"] { tab.click(label) }
  tab.click(css("label", text: "Matched 12"))
  tab.press("escape")
  tab.click("Next page")
  expect ids(tab) == "N2 N1"
  press(tab, "Hand over N2")
  expect ids(tab) == "N1" and tab.is_visible("11–11 of 11")
  press(tab, "Hand over N1")
  expect ids(tab) == "N12 N11 N10 N9 N8 N7 N6 N5 N4 N3"
  expect filters_shown(tab) == ["Bayangol"]
  try_donation(tab, "1", "M", "−25 °C")
  expect tab.is_visible("1–10 of 11")
}

test "both buttons work by keyboard, and keep the focus" {
  tab = open_with(small_file())
  key = each("enter", "space")
  tab.focus("Hand over A3")
  tab.press("shift+tab")
  wait(1s)
  tab.press(key)
  expect_first_handed_over(tab)
  expect tab.is_focused("Undo A1")
  wait(1s)
  tab.press(key)
  expect tab.is_focused("Hand over A1") and notice(tab) == ""
}

test "if a press takes its own button away, the focus stays with the table" {
  tab = open_with(small_file(second: "no,C1,yes"))
  wait(1s)
  tab.press_in("Undo A2", "enter")
  expect statuses(tab) == ["Matched", "Waiting", "Matched"]
  expect tab.count(css(".ledger:focus-within")) == 1
  tab.press_in("Download now", "enter")
  expect notice(tab) == "" and tab.count(css(".ledger:focus-within")) == 1
}

test "on a phone or a tablet, both buttons are in view, and a tap doesn't move them" {
  set_time_limit(2m)
  width = each(360, 800, 1024)
  tab = open_blank_tab()
  tab.add_touch_screen()
  tab.visit("/")
  tab.resize(width, 700)
  load(tab, small_file())
  wait(10s)
  box = tab.bounding_box("Hand over A1")
  expect box.x >= 0.0 and box.x + box.width <= F64(width)

  tab.focus("Hand over A1")
  before = tab.bounding_box("Hand over A1")
  tab.tap("Hand over A1")
  expect statuses(tab)[0] == "Handed over" and notice(tab) == one_change
  expect tab.bounding_box("Undo A1").overlaps(before)
    and not tab.overflows_horizontally(css("html"))
  wait(1s)
  tab.tap("Undo A1")
  expect statuses(tab)[0] == "Matched" and notice(tab) == ""
}

test "the notice stays in view, and never covers the button that has the focus" {
  set_time_limit(2m)
  tab = open_with(examples.file_of([(10, "request", "coat,M,-25"), (10, "donation", "coat,M,-25")]))
  tab.resize(each(360, 1400), 500)
  wait(1s)
  tab.press_in("Hand over N1", "enter")
  for number in 2..=10 {
    tab.press("tab")
    (button, shown) = (tab.bounding_box("Hand over N{number}"), tab.bounding_box(css(".changes")))
    expect tab.is_focused("Hand over N{number}") and not button.overlaps(shown)
    expect shown.y >= 0.0 and shown.y + shown.height <= 500.0
  }
}

fn everything(tab: BrowserTab) -> List<Text> { tab.texts(css(".masthead, .pile, tbody")) }

test "after many presses, the page shows what it would if they had been in the file" {
  set_time_limit(2m)
  tab = open_tab("/?drive=8")
  load(tab, downloaded(tab))
  tab.click("Ages 5–9")
  tab.click("Suppose it's answered")
  for row in [1, 2, 3, 5, 2, 8, 1, 9, 10, 2] {
    button = css("tbody tr:nth-child({row}) button")
    if tab.count(button) == 1 { press(tab, button) }
  }

  other = open_with(downloaded(tab))
  other.click("Ages 5–9")
  other.click("Suppose it's answered")
  expect tab.count(css("tbody .handed-over")) > 1 and everything(tab) == everything(other)
}

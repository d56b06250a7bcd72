import csv
import test_tabs { BrowserTab, css, open_tab, wait }
import ./examples { small_file }
import ./shown { notice, one_change, rows, statuses, two_changes }
import ./steps { downloaded, load, open_with, press, search }

with test_tabs

const put_back = "Put the mark back"
const offer_for_second = "You undid A2's handover of C1, a coat in size 122 for −40 °C."

fn offer(tab: BrowserTab) -> Text { tab.texts(css(".put-back p")).join("") }

fn open_and_undo() -> BrowserTab {
  tab = open_with(small_file(second: "no,C1,yes"))
  press(tab, "Undo A2")
  tab
}

test "a mark is put back with its row hidden, though someone urgent then waits again" {
  tab = open_and_undo()
  expect statuses(tab) == ["Matched", "Waiting", "Matched"]
  expect notice(tab, place: "main") == one_change
  expect tab.texts(css(".changes strong")) == ["1 change hasn't been downloaded."]
  tab.click("Chingeltei")
  expect offer(tab) == offer_for_second
  press(tab, put_back)
  tab.click("Clear filters")
  expect rows(tab)[1..] == [
    "A2 122 −25 °C Bayangol Ordinary Handed over C1: 122, −40 °C Bayangol Undo",
    "A3 122 −40 °C Chingeltei Urgent Waiting",
  ]
  expect notice(tab, place: "main") == "" and offer(tab) == "" and not tab.is_visible(put_back)
  expect tab.texts(css(".appeal li")) == ["1 × size 122, for −40 °C 1 urgent"]

  for label in ["Undo A2", "Hand over A3"] { press(tab, label) }
  expect offer(tab) == "" and notice(tab, place: "main") == two_changes
}

test "the offer outlasts a download, a refused file or press, and a visit to the invented drives" {
  tab = open_and_undo()
  tab.click("Hand over A3")
  expect tab.has_text(css(".toasts"), "marked nothing")
  _ = downloaded(tab)
  load(tab, "type,id", name: "bad.csv")
  tab.click("Back to the invented drives")
  expect offer(tab) == ""
  for label in ["Back to winter.csv", "Deels"] { tab.click(label) }
  expect offer(tab) == offer_for_second and notice(tab, place: "main") == ""
  press(tab, put_back)
  expect notice(tab, place: "main") == one_change
  expect downloaded(tab) == downloaded(open_with(small_file(second: "no,C1,yes")))
}

test "the next Undo replaces the offer, and another file ends it" {
  tab = open_with(small_file(first: "no,C2,yes", second: "no,C1,yes"))
  for label in ["Undo A2", "Undo A1"] { press(tab, label) }
  expect offer(tab) == "You undid A1's handover of C2, a coat in size 110 for −25 °C."

  // This click may have been meant for A2's offer.
  tab.click(put_back)
  expect statuses(tab) == ["Matched", "Waiting", "Matched"]
  press(tab, put_back)
  expect statuses(tab) == ["Handed over", "Waiting", "Matched"] and offer(tab) == ""
  press(tab, "Undo A1")
  load(tab, small_file())
  expect offer(tab) == ""
}

test "putting a mark back counts the trials again, and a double click is one press" {
  tab = open_with(small_file(first: "no,C1,yes"))
  tab.click("Suppose it's answered")
  before = tab.texts(css(".masthead, .dashboard"))
  press(tab, "Undo A1")
  expect tab.texts(css(".trials li strong")) == ["Meets 1 more request"]
  wait(1s)
  tab.double_click(put_back)
  expect tab.texts(css(".masthead, .dashboard")) == before
}

test "a whole drive's last request is handed over, undone and put back, and no other is marked" {
  set_time_limit(2m)
  tab = open_tab("/")
  load(tab, downloaded(tab))
  search(tab, "R1086")
  press(tab, "Hand over R1086")
  expect rows(tab).size == 1 and rows(tab)[0].starts_with("R1086 ")
  expect rows(tab)[0].contains("Handed over G1021:") and notice(tab) == one_change
  press(tab, "Undo R1086")
  expect offer(tab).starts_with("You undid R1086's handover of G1021,")
  press(tab, put_back)
  marked = csv.rows(downloaded(tab), ',').filter(row => row[8] == "yes")
  expect marked.map(row => "{row[1]} {row[7]}") == ["R1086 G1021"]
}

test "it works by keyboard, and the focus stays with the table" {
  tab = open_and_undo()
  wait(1s)
  tab.press_in(put_back, each("enter", "space"))
  expect statuses(tab)[1] == "Handed over" and tab.count(css(".ledger:focus-within")) == 1
}

test "the offer stays in view, and never covers the button that has the focus" {
  set_time_limit(2m)
  tab = open_with(examples.file_of([(10, "request", "coat,M,-25"), (10, "donation", "coat,M,-25")]))
  tab.resize(each(360, 1400), 600)
  for label in ["Hand over N2", "Hand over N1", "Undo N1"] {
    wait(1s)
    tab.press_in(label, "enter")
  }

  for _ in 2..=10 {
    tab.press("tab")
    shown = tab.bounding_box(css(".put-back"))
    expect not tab.bounding_box(css(".handover:focus")).overlaps(tab.bounding_box(css(".notices")))
    expect shown.y >= 0.0 and shown.y + shown.height <= 600.0
  }
}

import test_tabs { css, open_tab, wait }
import ./examples { small_file }
import ./filter { Filter }
import ./invent
import ./matching
import ./plain
import ./shown { rows, statuses }
import ./steps { open_with, search }

with test_tabs

test "the ledger has each request in the filter, and what it was promised" {
  tab = open_tab("/?size=cm122&warmth=deep&depot=chingeltei")
  expect rows(tab) == [
    "R0335 122 −40 °C Chingeltei Urgent Matched G0321: 122, −40 °C Bayangol",
    "R0359 122 −40 °C Chingeltei Urgent Matched G0809: 122, −40 °C Bayangol",
    "R0651 122 −40 °C Chingeltei Ordinary Waiting",
    "R0685 122 −40 °C Chingeltei Ordinary Waiting",
  ]
}

test "a request has the same garment whatever the filter" {
  tab = open_tab("/")
  tab.type("Search", "R0022")
  for choice in ["Ages 5–9", "Songinokhairkhan", "Size 134, −25 °C", "Clear filters"] {
    tab.click(choice)
    wait(1s)
    expect rows(tab)
      == ["R0022 134 −25 °C Songinokhairkhan Ordinary A size up G0961: 146, −25 °C Bayangol"]
  }
}

test "on another drive, no filter takes back a garment that a trial gave" {
  tab = open_tab("/?drive=2")
  tab.click("Suppose it's answered")
  for choice in ["Ages 5–9", "Chingeltei", "Size 122, −40 °C", "Size 134", "Clear filters"] {
    tab.click(choice)
    expect tab.texts(css("h1")) == ["887 coats for 610 requests. Every child has one that fits."]
    expect tab.count(css("tbody .status")) > 0 and tab.count(css("tbody .status.danger")) == 0
  }
}

test "another filter starts from its first page" {
  tab = open_tab("/")
  tab.click("Next page")
  expect tab.is_visible("11–20 of 670")
  tab.click("Bayangol")
  expect tab.is_visible("1–10 of 66")
}

test "a search for a warmth finds those who are waiting for it" {
  tab = open_tab("/?size=cm122&warmth=deep&depot=chingeltei")
  search(tab, "122 −40")
  expect statuses(tab) == ["Matched", "Matched", "Waiting", "Waiting"]
}

// One row of each size, warmth and status is tried, since a promised garment repeats some words.
test "a search for all that a row shows finds that row" {
  set_time_limit(2m)
  var samples = Map<(Text, Text, Bool, Bool), Text>()
  for row in plain.rows(matching.best_plan(invent.drive(1)), Filter {}) {
    words = row.words().list()
    samples[(Text(words[1]), Text(words[2]), row.contains("Waiting"), row.contains("size up"))] =
      row
  }

  tab = open_tab("/")
  for _, row in samples {
    tab.type("Search", "")
    tab.paste("Search", row)
    wait(1s)
    expect rows(tab) == [row]
  }
}

test "the warmths sort from the lightest to the warmest" {
  tab = open_tab("/")
  tab.click("Warmth")
  expect rows(tab)[0].starts_with("R0015 134 −10 °C")
  tab.click("Warmth")
  expect rows(tab)[0].starts_with("R0002 98 −40 °C")
}

test "a handover has a tick, and a match has only its green dot" {
  tab = open_with(small_file(first: "no,C2,yes"))
  expect tab.texts(css("tbody .status:has(svg)")) == ["Handed over"]
  expect tab.texts(css("tbody .status.success")) == ["Matched"]
}

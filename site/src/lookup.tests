// A search for a request whose row is hidden.
import test_tabs { BrowserTab, css, open_tab, wait }
import ./examples { small_file }
import ./reading { open_with }

with test_tabs

fn search(tab: BrowserTab, text: Str) {
  tab.type("Search", text)
  wait(1s)
}

fn hints(tab: BrowserTab) -> List<Text> { tab.texts(css(".hidden-requests p")) }

fn rows(tab: BrowserTab) -> List<Text> { tab.texts(css("tbody tr:has(.status)")) }

fn garment_shown(tab: BrowserTab) -> Text { tab.texts(css("[role=tab][aria-selected=true]"))[0] }

test "a search for a request under another garment names it, and one click shows its row" {
  tab = open_with(small_file())
  search(tab, "A4")
  expect hints(tab) == ["A4 has asked for a deel, but its row is hidden here."]
  tab.click("Show A4")
  expect rows(tab) == ["A4 M −10 °C Khan-Uul Ordinary Waiting"] and garment_shown(tab) == "Deels"
  expect tab.value("Search") == "A4" and hints(tab) == []
}

test "so does a search in other capitals, for one that a filter hides" {
  tab = open_with(small_file())
  tab.click("Chingeltei")
  search(tab, "a2")
  expect hints(tab) == ["A2 has asked for a coat, but its row is hidden here."]
  tab.click("Show A2")
  expect rows(tab) == ["A2 122 −25 °C Bayangol Ordinary Waiting"] and tab.value("Search") == "a2"
}

test "a search for anything but a request's whole id offers nothing" {
  tab = open_with(small_file())
  tab.click("Snow trousers")
  search(tab, each("A9", "A", "C1", "A1 A2"))
  expect rows(tab) == [] and hints(tab) == [] and tab.count(css(".hidden-requests button")) == 0
}

test "an invented drive's search does the same" {
  tab = open_tab("/")
  search(tab, "R0007")
  expect hints(tab) == ["R0007 has asked for a pair of snow trousers, but its row is hidden here."]
  tab.click("Show R0007")
  expect garment_shown(tab) == "Snow trousers" and rows(tab).size == 1
  expect rows(tab)[0].starts_with("R0007 ") and rows(tab)[0].contains("G0179:")
}

import random { Rng }
import test_tabs { BrowserTab, css, open_tab, wait }
import unicode
import ./examples { small_file }
import ./shown { garment_shown, notice, one_change, rows, statuses }
import ./steps { open_with, press, search }

with test_tabs

fn hints(tab: BrowserTab) -> List<Text> { tab.texts(css(".hidden-requests p")) }

test "a search for a request under another garment names it, and one click shows its row" {
  tab = open_with(small_file())
  search(tab, "A4")
  expect hints(tab) == ["A4 has asked for a deel, but its row is hidden here."]
  tab.click("Show A4")
  expect rows(tab) == ["A4 M −10 °C Khan-Uul Ordinary Waiting"] and garment_shown(tab) == "Deels"
  expect tab.value("Search") == "A4" and hints(tab) == []
}

test "so does a search in other capitals, for one that a filter hides" {
  tab = open_with(small_file())
  tab.click("Chingeltei")
  search(tab, "a2")
  expect hints(tab) == ["A2 has asked for a coat, but its row is hidden here."]
  tab.click("Show A2")
  expect rows(tab) == ["A2 122 −25 °C Bayangol Ordinary Waiting"] and tab.value("Search") == "a2"
}

test "a search for anything but a request's whole id offers nothing" {
  tab = open_with(small_file())
  tab.click("Snow trousers")
  search(tab, each("A9", "A", "C1", "A1 A2"))
  expect statuses(tab) == [] and hints(tab) == [] and tab.count(css(".hidden-requests button")) == 0
}

test "an invented drive's search does the same" {
  tab = open_tab("/")
  search(tab, "R0007")
  expect hints(tab) == ["R0007 has asked for a pair of snow trousers, but its row is hidden here."]
  tab.click("Show R0007")
  expect garment_shown(tab) == "Snow trousers" and statuses(tab).size == 1
  expect rows(tab)[0].starts_with("R0007 ") and rows(tab)[0].contains("G0179:")
}

test "ids that differ only in their capitals are both named, and each leads to its own row" {
  tab = open_with(small_file().replace("A4", "a1"))
  press(tab, "Snow trousers")
  search(tab, "A1")
  expect hints(tab) == [
    "A1 has asked for a coat, but its row is hidden here.",
    "a1 has asked for a deel, but its row is hidden here.",
  ]
  press(tab, "Show a1")
  expect rows(tab) == ["a1 M −10 °C Khan-Uul Ordinary Waiting"] and garment_shown(tab) == "Deels"
  expect hints(tab) == ["A1 has asked for a coat, but its row is hidden here."]
}

test "a row that a handover takes out of the table's own filter is said to be hidden" {
  tab = open_with(small_file())
  press(tab, "Filter by Status")
  tab.click(css("label", showing: "Matched"))
  tab.press("escape")
  search(tab, "A1")
  press(tab, "Hand over A1")
  expect statuses(tab) == [] and notice(tab) == one_change
  expect hints(tab) == ["A1 has asked for a coat, but its row is hidden here."]
  press(tab, "Show A1")
  expect rows(tab)
    == ["A1 110 −25 °C Chingeltei Ordinary Handed over C2: 110, −25 °C Sükhbaatar Undo"]
  expect tab.value("Search") == "A1"
}

test "after a row has been shown, another filter still starts from its first page" {
  tab = open_tab("/")
  search(tab, "R0007")
  press(tab, "Show R0007")
  search(tab, "")
  press(tab, "Next page")
  expect tab.is_visible("11–20 of 272")
  press(tab, "Bayangol")
  expect tab.is_visible("1–10 of 30")
}

test "a row that's far down what's found is brought into the window" {
  set_time_limit(2m)
  file = examples.file_of([(30, "request", "deel,M,-25"), (1, "request", "coat,M,-25")])
  tab = open_with(file.replace(",N", ",N3").replace("N318,", "N3,"))
  tab.resize(each(360, 1400), 500)
  search(tab, "n3")
  expect statuses(tab).size == 1 and hints(tab).size == 1
  tab.press_in("Show N3", "enter")
  wait(1s)
  box = tab.bounding_box(css("tbody tr:nth-child(8)"))
  expect rows(tab)[7].starts_with("N3 ") and 0.0 <= box.y and box.y + box.height <= 500.0
  expect tab.count(css(".ledger:focus-within")) == 1
}

// Many ids are part of others, two differ only in capitals, and some are in Cyrillic. The short
// ones come last, so that their rows are on a later page of what's found.
fn crowded_ids() -> List<Text> {
  List.filled_by(40, at => "N{139 - at}") + ["N13", "N12", "N1", "n1", "Өр-1", "Й7", "И7"]
}

fn crowded_file(edit rng: Rng) -> Text {
  var text = "{examples.header}\n"
  for id in crowded_ids() {
    garment = ["coat", "coat", "deel"][rng.below(3)]
    (size, district) = (["110", "M"][rng.below(2)], ["Bayangol", "Khan-Uul"][rng.below(2)])
    text.add("request,{id},{garment},{size},-25,{district},{["yes", "no"][rng.below(2)]}\n")
  }

  for number in 0..12 { text.add("donation,C{number},coat,M,-25,Bayangol\n") }
  text
}

fn choose_at_random(tab: BrowserTab, edit rng: Rng) {
  for label in ["Deels", "Bayangol", "Under 5", "Size M", "Size 110, −40 °C", "Request"] {
    if rng.below(4) == 0 { tab.click(label) }
  }

  for (column, value) in [("Status", "Waiting"), ("Priority", "Urgent")] {
    if rng.below(3) > 0 { continue }
    tab.click("Filter by {column}")
    option = css("label", showing: value)
    if tab.is_visible(option) { tab.click(option) }
    tab.press("escape")
  }
}

fn has_row(tab: BrowserTab, id: Str) -> Bool { rows(tab).any(row => row.starts_with("{id} ")) }

test "whatever is chosen, a search for a request's id finds its row, or leads to it in one click" {
  set_time_limit(2m)
  var rng = random.new(each(0..30))
  tab = open_with(crowded_file(edit rng))
  choose_at_random(tab, edit rng)
  id = crowded_ids()[38 + rng.below(9)]
  typed = [unicode.lower(id), unicode.upper(id), " {id} "][rng.below(3)]
  search(tab, typed)
  if tab.is_visible("Show {id}") {
    expect not has_row(tab, id)
    tab.click("Show {id}")
  } else {
    while not has_row(tab, id) and tab.is_visible("Next page") and tab.is_enabled("Next page") {
      tab.click("Next page")
    }
  }

  expect has_row(tab, id) and tab.value("Search") == typed and not tab.is_visible("Show {id}")
  expect not tab.is_visible(if id == "И7" { "Show Й7" } else { "Show И7" })
}

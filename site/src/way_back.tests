// What the invented drives say and offer while a file is loaded.
import csv
import random
import test_tabs { BrowserTab, css, open_tab }
import ./examples { small_file }
import ./shown { filters_shown, garment_shown, notice, rows, statuses }
import ./steps { downloaded, load, open_with, press }

with test_tabs

test "once Back and a filter have taken the loaded drive out of the history, there's still a way to it" {
  tab = open_with(small_file(), name: "mine.csv")
  for label in ["Hand over A1", "Hand over A3"] { press(tab, label) }
  tab.back()
  tab.click("Deels")
  unsaved =
    "2 changes to mine.csv haven't been downloaded. A reload or another file would lose them."
  expect notice(tab, place: ".file-bar") == unsaved
  _ = downloaded(tab)
  expect tab.downloads().map(file => file.name) == ["invented-drive-1.csv"]
  expect notice(tab, place: ".file-bar") == unsaved

  for label in ["Back to mine.csv", "Coats"] { tab.click(label) }
  expect rows(tab) == [
    "A1 110 −25 °C Chingeltei Ordinary Handed over C2: 110, −25 °C Sükhbaatar Undo",
    "A2 122 −25 °C Bayangol Ordinary Waiting",
    "A3 122 −40 °C Chingeltei Urgent Handed over C1: 122, −40 °C Bayangol Undo",
  ]
  expect tab.has_text(css(".ledger .changes"), "2 changes haven't been downloaded.")
  expect notice(tab, place: ".file-bar") == "" and not tab.is_visible("Back to mine.csv")
}

test "after 60 filters on an invented drive, the loaded one can be downloaded from there" {
  set_time_limit(2m)
  tab = open_with(small_file(), name: "mine.csv")
  for label in ["Hand over A1", "Back to the invented drives"] { press(tab, label) }
  for _ in 0..60 { tab.click("Bayangol") }
  expect notice(tab, place: ".file-bar")
    == "1 change to mine.csv hasn't been downloaded. A reload or another file would lose it."
  tab.click("Download now")
  saved = csv.rows(tab.downloads()[0].text(), ',')[1..]
  expect tab.downloads()[0].name == "drive-plan.csv" and saved.size == 8
  expect saved[0].join(",") == "request,A1,coat,110,-25,Chingeltei,no,C2,yes,Sükhbaatar"
  expect notice(tab, place: ".file-bar") == "" and tab.is_visible("Back to mine.csv")
  tab.reload()
  expect not tab.screen().contains("mine.csv") and not tab.is_visible("Download now")
}

test "the way back keeps the loaded drive's trials, and is there with nothing to download" {
  tab = open_with(small_file(), name: "mine.csv")
  tab.click("Suppose it's answered")
  shown = tab.texts(css(".masthead, .dashboard"))
  tab.back()
  tab.click("Invent another drive")
  expect notice(tab, place: ".file-bar") == "" and tab.count(css(".trials li")) == 0
  tab.click("Back to mine.csv")
  expect tab.texts(css(".masthead, .dashboard")) == shown and tab.count(css(".trials li")) == 1
}

test "loading a file, leaving it and going back to it each keep the garment, and no other filter" {
  tab = open_tab("/?drive=5&garment=deel&depot=bayangol")
  expect filters_shown(tab) == ["Bayangol"]
  load(tab, small_file(), name: "mine.csv")
  expect garment_shown(tab) == "Deels" and filters_shown(tab) == []
  expect rows(tab) == ["A4 M −10 °C Khan-Uul Ordinary Waiting"]

  for label in ["Khan-Uul", "Back to the invented drives"] { press(tab, label) }
  expect tab.is_visible("Ulaanbaatar · invented drive no. 1") and filters_shown(tab) == []
  expect tab.texts(css("h1"))[0].starts_with("185 deels for 144 requests.")

  for label in ["Snow trousers", "Under 5", "Back to mine.csv"] { press(tab, label) }
  expect tab.texts(css("h1")) == ["No requests for snow trousers yet."] and filters_shown(tab) == []
}

test "a file that's loaded from the invented drives leaves nothing of the last, even through Back" {
  tab = open_with(small_file(), name: "mine.csv")
  for label in ["Hand over A1", "Hand over A3", "Undo A3", "Suppose it's answered"] {
    press(tab, label)
  }

  expect tab.count(css(".trials li")) == 1 and tab.is_visible("Put the mark back")
  press(tab, "Back to the invented drives")
  expect notice(tab, place: ".file-bar").starts_with("1 change to mine.csv hasn't")

  load(tab, small_file(first: "no,C1,yes"), name: "two.csv")
  expect statuses(tab) == ["Handed over", "Waiting", "Waiting"]
  expect rows(tab)[0].contains("Handed over C1:") and notice(tab) == ""
  expect tab.count(css(".trials li, .trial-notice")) == 0
  expect not tab.is_visible("Put the mark back")
  second = tab.texts(css(".masthead, .dashboard"))

  tab.back()
  expect tab.is_visible("Ulaanbaatar · invented drive no. 1") and tab.is_visible("Back to two.csv")
  expect notice(tab, place: "main") == ""
  tab.back()
  expect tab.is_visible("Ulaanbaatar · two.csv") and not tab.screen().contains("mine.csv")
  expect tab.texts(css(".masthead, .dashboard")) == second
}

test "on a phone, a long name stays inside the page" {
  set_time_limit(2m)
  tab = open_with(small_file(), name: "{"winter_drive_".repeat(8)}.csv")
  press(tab, "Hand over A1")
  tab.back()
  tab.resize(360, 800)
  expect notice(tab, place: ".file-bar") != ""
    and not tab.overflows_horizontally(css("html, .file-bar"))
}

const ways_about: List<Text> = [
  "Back",
  "Back",
  "Forward",
  "Deels",
  "Coats",
  "Bayangol",
  "Back to the invented drives",
  "Invent another drive",
  "A refused file",
  "Download the drive",
]

// Takes a step, if it can be taken from here. `place` is how far the tab is along its history.
fn go(tab: BrowserTab, way: Str, edit place: Int, edit last_place: Int) {
  before = tab.address()
  match way {
    "Back" => if place > 0 {
      tab.back()
      place -= 1
    }
    "Forward" => if place < last_place {
      tab.forward()
      place += 1
    }
    "A refused file" => load(tab, "type,id", name: "bad.csv")
    else => {
      if tab.is_visible(way) { tab.click(way) }
      if tab.address() != before { (place, last_place) = (place + 1, place + 1) }
    }
  }
}

// The steps are drawn from a seed, since 200 generated runs would take several minutes.
test "wherever the coordinator goes, the page counts what's unsaved, and leads to every handover" {
  set_time_limit(2m)
  var rng = random.new(each(0..8)), place = 1, last_place = 1, is_saved = false
  tab = open_with(small_file(), name: "mine.csv")
  for label in ["Hand over A1", "Hand over A3"] { press(tab, label) }
  for _ in 0..10 {
    way = ways_about[rng.below(ways_about.size)]
    if way == "Download the drive" and tab.address().contains("drive=file") { is_saved = true }
    go(tab, way, edit place, edit last_place)
    expect tab.texts(css(".changes p")).map(text => Text(text.first_bytes(9)))
      == if is_saved { [] } else { ["2 changes"] }
  }

  if not tab.address().contains("drive=file") { tab.click(css("button", showing: "mine.csv")) }
  expect csv.rows(downloaded(tab), ',').filter(row => row[8] == "yes").map(row => row[1] + row[7])
    == ["A1C2", "A3C1"]
}

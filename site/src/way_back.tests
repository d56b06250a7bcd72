// What the invented drives say and offer while a file is loaded.
import test_tabs { BrowserTab, css, open_tab }
import ./examples { small_file }
import ./reading { downloaded, load }

with test_tabs

fn open_mine() -> BrowserTab {
  tab = open_tab("/")
  load(tab, small_file(), name: "mine.csv")
  tab
}

fn notice(tab: BrowserTab) -> Text { tab.texts(css(".file-bar .changes p")).join("") }

test "once Back and a filter have taken the loaded drive out of the history, there's still a way to it" {
  tab = open_mine()
  for label in ["Hand over A1", "Hand over A3"] { tab.click(label) }
  tab.back()
  tab.click("Deels")
  unsaved =
    "2 changes to mine.csv haven't been downloaded. A reload or another file would lose them."
  expect notice(tab) == unsaved
  _ = downloaded(tab)
  expect tab.downloads().map(file => file.name) == ["invented-drive-1.csv"]
  expect notice(tab) == unsaved

  for label in ["Back to mine.csv", "Coats"] { tab.click(label) }
  expect tab.texts(css("tbody tr")) == [
    "A1 110 −25 °C Chingeltei Ordinary Handed over C2: 110, −25 °C Sükhbaatar Undo",
    "A2 122 −25 °C Bayangol Ordinary Waiting",
    "A3 122 −40 °C Chingeltei Urgent Handed over C1: 122, −40 °C Bayangol Undo",
  ]
  expect tab.has_text(css(".ledger .changes"), "2 changes haven't been downloaded.")
  expect notice(tab) == "" and not tab.is_visible("Back to mine.csv")
}

test "after 60 filters on an invented drive, the loaded one can be downloaded from there" {
  set_time_limit(2m)
  tab = open_mine()
  for label in ["Hand over A1", "Back to the invented drives"] { tab.click(label) }
  for _ in 0..60 { tab.click("Bayangol") }
  expect notice(tab)
    == "1 change to mine.csv hasn't been downloaded. A reload or another file would lose it."
  tab.click("Download now")
  rows = tab.downloads()[0].text().lines()[1..]
  expect tab.downloads()[0].name == "drive-plan.csv" and rows.size == 8
  expect rows[0] == "request,A1,coat,110,-25,Chingeltei,no,C2,yes,Sükhbaatar"
  expect notice(tab) == "" and tab.is_visible("Back to mine.csv")
  tab.reload()
  expect not tab.screen().contains("mine.csv") and not tab.is_visible("Download now")
}

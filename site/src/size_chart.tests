import test_tabs { BrowserTab, css, open_tab }
import ./shown { bar_count }

with test_tabs

fn drawn(tab: BrowserTab, size: Str, bar: Str) -> Int? {
  bar_count(tab, "[aria-label='Size {size}'] {bar}")
}

test "the charts have each size's requests and stock" {
  tab = open_tab("/")
  expect tab.texts(css(".above .count")).join(" ") == "36 48 79 63 71 54 84 50 87 58 40"
  expect tab.texts(css(".below .count")).join(" ") == "88 78 42 50 24 30 45 100 147 144 76"
  expect tab.texts(css(".totals dd")).join("|")
    == "670|824 in stock|565|171 a size up|105|1 urgent|259|on the shelves"

  bars = [".above .matched", ".size-up", ".waiting", ".below .matched", ".elsewhere", ".spare"]
  expect bars.map(bar => drawn(tab, "146", bar)) == [5, 32, 17, 22, 0, 8]
  expect tab.attribute(css("[aria-label='Size 146']"), "data-tip")
    == "Requests: 5 matched, 32 a size up, 17 waiting. Stock: 22 promised, 8 spare."
}

test "choosing a size shows the stock that others were promised, and frees none of it" {
  tab = open_tab("/")
  tab.click("Size 122")
  expect tab.texts(css(".totals dd")).join("|")
    == "63|74 in stock|40|2 a size up|23|0 urgent|0|34 promised to others"

  bars = [".above .matched", ".above .outline", ".below .matched", ".elsewhere", ".spare"]
  expect bars.map(bar => drawn(tab, "122", bar)) == [38, 63, 38, 12, 0]
  expect bars.map(bar => drawn(tab, "134", bar)) == [0, 71, 2, 22, 0]
}

test "a filter goes at a second click, at its chip, at Clear filters and at Back" {
  tab = open_tab("/")
  tab.click("Size 122")
  match each("Size 122", "Remove filter: Size 122", "Clear filters", "Back") {
    "Back" => tab.back()
    control => tab.click(control)
  }

  expect tab.texts(css(".totals .figure")) == ["670", "565", "105", "259"]
}

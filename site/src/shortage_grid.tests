import test_tabs { css, open_tab }

with test_tabs

const citywide = "+6 · 10 12 10 11 7 · · +16 +6 "
  + "+29 +5 15 11 22 6 1 · · +36 +16 "
  + "+17 +25 · · · +8 · +26 +27 +28 +14"

test "the grid has what's short and what's spare, from the warmest down" {
  tab = open_tab("/")
  expect tab.texts(css(".shortages button")).join(" ") == citywide
}

test "a shortage filters the charts to its requests, and the stock that would fit them" {
  tab = open_tab("/")
  tab.click("Size 122, −40 °C")
  expect tab.texts(css(".totals dd")).join("|")
    == "23|16 in stock|11|0 a size up|12|0 urgent|0|5 promised to others"
  expect tab.texts(css(".above .count")).join("") == "23"
  expect tab.count(css(".shortages [aria-pressed=true]")) == 1
  expect tab.texts(css(".shortages button")).join(" ") == citywide
}

test "a chosen shortage is still chosen after a reload" {
  tab = open_tab("/")
  tab.click("Size 134, −25 °C")
  tab.reload()
  expect tab.texts(css(".totals .short")) == ["22"]
}

test "a depot's grid has its own district's shortages, and its own shelves" {
  tab = open_tab("/?depot=songinokhairkhan")
  expect tab.texts(css(".shortages button")).join(" ")
    == "· · 4 2 4 7 1 · · · · +1 · 4 5 8 3 · · · · · · · · · · · · · +2 · +3"
}

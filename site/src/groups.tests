import test_tabs { css, open_tab }
import ./shown { bar_count }

with test_tabs

test "each age group and depot says how many of its requests are waiting" {
  tab = open_tab("/")
  expect tab.texts(css(".ages small"))
    == ["25 of 163 waiting", "55 of 134 waiting", "25 of 138 waiting", "0 of 235 waiting"]
  expect tab.texts(css(".depots strong")) == ["38", "15", "9", "24", "7", "12"]
  expect tab.has_text(css("[aria-label='Khan-Uul']"), "12 of 60 waiting")
  expect bar_count(tab, "[aria-label='Khan-Uul'] .matched") == 48
  expect bar_count(tab, "[aria-label='Khan-Uul'] .waiting") == 12
}

test "a depot's stock that's promised to other districts isn't offered to its own" {
  tab = open_tab("/")
  tab.click("Khan-Uul")
  expect tab.texts(css(".totals dd")).join("|")
    == "60|248 at this depot|48|13 a size up|12|0 urgent|104|96 promised to others"
  expect tab.is_visible("Stock at Khan-Uul")
}

test "an age group's stock includes the next size up, which older children may have been promised" {
  tab = open_tab("/")
  tab.click("Ages 5–9")
  expect tab.texts(css(".totals dd")).join("|")
    == "134|104 in stock|79|19 a size up|55|1 urgent|8|17 promised to others"
  expect tab.texts(css(".below .count")).filter(text => text != "") == ["50", "24", "30"]
}

test "the age groups follow the depot, and the depots follow the shortage" {
  tab = open_tab("/")
  tab.click("Chingeltei")
  expect tab.texts(css(".ages strong")) == ["5", "8", "2", "0"]
  tab.click("Size 122, −40 °C")
  expect tab.texts(css(".depots strong")) == ["2", "2", "0", "6", "0", "2"]
  expect tab.texts(css(".filter-chip")) == ["Chingeltei", "Size 122, −40 °C"]
}

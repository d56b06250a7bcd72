import test_tabs { css, open_tab }

with test_tabs

const narrowed = "/?drive=2&garment=deel&age=primary&depot=chingeltei&size=cm122&warmth=deep"

test "a chip lets go of its own choice, and of no other" {
  chips = ["Chingeltei", "Ages 5–9", "Size 122, −40 °C"]
  removed = chips[each(0..3)]
  tab = open_tab(narrowed)
  tab.click("Remove filter: {removed}")
  expect tab.texts(css(".filter-chip")).join("|") == chips.filter(chip => chip != removed).join("|")
}

test "Clear filters keeps the garment and the drive" {
  tab = open_tab(narrowed)
  tab.click("Clear filters")
  expect tab.address() == "/?drive=2&garment=deel"
}

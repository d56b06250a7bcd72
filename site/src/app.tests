// These figures were counted from the drives' requests one by one, apart from the page's tallies.
import test_tabs { BrowserTab, css, open_tab }
import ./examples
import ./shown { filters_shown }
import ./steps { open_with, press, try_donation }

with test_tabs

test "the page opens on the totals, and on what they hide" {
  tab = open_tab("/")
  expect tab.texts(css("h1"))
    == ["824 coats for 670 requests. 105 children still have none that fits."]
  expect tab.is_visible("The 259 left on the shelves are the wrong size, or not warm enough.")

  // In size 110, 25 of 79 are waiting, and in size 158 it's 8 of 84.
  expect tab.texts(css("figure li > :last-child"))
    == ["all", "all", "68%", "63%", "54%", "68%", "90%", "all", "all", "all", "all"]
}

test "each garment has its own totals" {
  tab = open_tab("/")
  tab.click("Deels")
  expect tab.texts(css("h1"))
    == ["185 deels for 144 requests. 43 children still have none that fits."]
}

test "another drive can be invented, and Back returns to the first" {
  tab = open_tab("/")
  tab.click("Invent another drive")
  expect tab.texts(css("h1"))
    == ["768 coats for 610 requests. 119 children still have none that fits."]
  tab.back()
  expect tab.has_text(css("h1"), "824 coats")
}

test "inventing another drive keeps the garment, and no other filter" {
  tab = open_tab("/?drive=5&garment=deel&depot=bayangol")
  press(tab, "Invent another drive")
  expect tab.is_visible("Ulaanbaatar · invented drive no. 6") and filters_shown(tab) == []
  expect tab.texts(css("h1"))[0].starts_with("185 deels for 152 requests.")
}

test "an address that makes no sense shows the first drive's coats" {
  tab = open_tab("/?drive=-4&garment=hat&size=9&warmth=deep")
  expect tab.has_text(css("h1"), "824 coats")
}

test "the page fits a phone, a tablet and a laptop" {
  set_time_limit(2m)
  tab = open_tab("/?depot=songinokhairkhan&size=cm122&warmth=winter")
  for width in [360, 700, 900, 1280] {
    tab.resize(width, 800)
    expect not tab.overflows_horizontally(css("html"))
  }
}

test "adults who are waiting aren't counted as children" {
  tab = open_tab("/?drive=8&garment=trousers")
  expect tab.texts(css("h1 em")) == ["66 children still have none that fits."]
  expect tab.has_text(css("hgroup"), "7 adults are waiting too.")
  expect tab.has_text(css(".appeal"), "73 requests for children and adults")
}

test "an adult who is the only one waiting isn't said to be waiting too" {
  tab = open_tab("/?drive=17&garment=deel")
  for size in ["86", "98", "110", "122", "134"] { try_donation(tab, "50", size, "−40 °C") }
  expect tab.has_text(css("h1"), "Every child has one that fits.")
  expect tab.has_text(css("hgroup"), "1 adult is still waiting.")
}

test "the headline has the right words, whether children wait, or adults, or both, or nobody" {
  (children_wait, adults_wait) = (each(true, false), each(true, false))
  tab = open_tab("/?drive=17&garment=deel")
  var sizes = List<Text>()
  if not children_wait { sizes += ["86", "98", "110", "122", "134"] }
  if not adults_wait { sizes += ["S", "M", "L", "XL"] }
  for size in sizes { try_donation(tab, "50", size, "−40 °C") }
  expect tab.has_text(css("h1"), "children still have none") == children_wait
  expect tab.texts(css("hgroup > p"))[0].starts_with(match (children_wait, adults_wait) {
    (true, true) => "1 adult is waiting too. The "
    (true, false) => "The "
    (false, true) => "1 adult is still waiting. The "
    (false, false) => "Every request is met"
  })
}

// If a reload leaves the page shorter than where it was scrolled to, it's held at its foot until a
// wheel or a key is used. A person needs one of those to scroll, but a test doesn't, hence Shift.
test "whatever is clicked or typed, the page doesn't break" {
  set_time_limit(3m)
  tab = open_tab("/")
  for _ in 0..60 {
    tab.run_random_steps(1)
    tab.press("shift")
  }
}

test "after a reload that shortens the page, its top can be scrolled to and used" {
  set_time_limit(2m)
  tab = open_tab("/?garment=trousers")
  tab.click("Try this donation")
  tab.type("Rows per page", "25")
  tab.reload()
  tab.scroll_by("Search", 0.0, -100.0)
  tab.click("Who's competing ↓")
  expect tab.address() == "/?garment=trousers#competition"
}

test "a garment on the rail is filled from its hem, as far as its size is met" {
  tab = open_tab("/")
  level = (tab.attribute(css("figure li:nth-child(3) svg svg"), "y") else "").to_float() else 0.0
  expect ((70.0 - level) / 67.0).to_fixed(2) == "0.68"
}

test "on a tablet, the appeal can be copied after scrolling down to it" {
  set_time_limit(2m)
  tab = open_tab("/")
  tab.resize(1024, 768)
  tab.focus("Copy the appeal")
  expect not tab.bounding_box(css(".groups")).overlaps(tab.bounding_box(css(".appeal")))
  tab.click("Copy the appeal")
  expect tab.is_visible("The appeal is copied.")
}

// Each width has a layout of its own, and the window is tall enough for the filters to follow it.
test "however far the page is scrolled, no panel covers another" {
  set_time_limit(2m)
  tab = open_tab(each("/", "/?age=adult"))
  for width in [390, 1024, 1400] {
    tab.resize(width, 768)
    for control in ["Coats", "Size 122", "Every garment", "Search", "Next page"] {
      tab.focus(control)
      panels = tab.bounding_boxes(css(".panel"))
      for at, panel in panels { expect not panels[..at].any(other => other.overlaps(panel)) }
    }
  }
}

test "the filters stay in reach beside the competition" {
  set_time_limit(2m)
  tab = open_tab("/")
  tab.resize(1400, 768)
  tab.click("Size 122")
  tab.scroll_by("Size 122", 0.0, 500.0)
  expect tab.bounding_box(css("h1")).y < 0.0 and tab.bounding_box(css(".ages")).y >= 0.0
}

test "whatever has a tooltip can be reached by the keyboard" {
  tab = open_tab(each("/", "/?depot=bayangol&size=cm122"))
  expect tab.count(css("[data-tip]")) > 0
  expect tab.count(css("[data-tip]:not(button, a[href], [tabindex='0'])")) == 0
}

test "after large trials, the headline's figures all have commas" {
  tab = open_tab("/")
  tab.type("How many", "500")
  for _ in 0..2 { tab.click("Try this donation") }
  expect tab.has_text(css("h1"), "1,824 coats") and tab.has_text(css("hgroup"), "The 1,259 left")
}

// All that can be read, on the screen or from a tooltip or a label.
fn all_words(tab: BrowserTab) -> Text {
  var selectors: List<Text> = [".flows path", ".ages button:nth-of-type(2)"]
  for label in ["Size 122", "Size 134", "Size XL", "Size 122, −25 °C", "Size XL, −25 °C"] {
    selectors.push("[aria-label='{label}']")
  }

  var text = tab.texts(css("h1, p, small, .trials li, .appeal li, body :not(:has(*))")).join(" ")
  for selector in selectors {
    for name in ["data-tip", "aria-label", "aria-description"] {
      if tab.count(css(selector)) == 1 { text.add(" {tab.attribute(css(selector), name) else ""}") }
    }
  }

  text
}

// An id, such as N1234, begins with a letter.
fn bare_thousands(text: Str) -> List<Str> {
  text.words().list().filter(word => {
    digits = word.strip_prefix("+") else word.strip_prefix("(") else word
    digits.size >= 4 and digits.bytes[..4].all(byte => byte.is_digit())
  })
}

expect bare_thousands("1,000 (1000 +1000. N1000 999") == ["(1000", "+1000."]

test "in a drive of thousands, every figure has its commas" {
  set_time_limit(2m)
  file = examples.file_of([
    (3500, "request", "coat,122,-25"),
    (1200, "request", "coat,110,-25"),
    (1100, "donation", "coat,122,-25"),
    (1100, "donation", "coat,XL,-25"),
  ])
  tab = open_with(file.replace("Bayangol,,,", "Bayangol,yes,,"))
  expect tab.texts(css(".appeal li")).first() == "1,200 × size 110, for −25 °C 1,200 urgent"
  tab.click("Copy the appeal")
  expect bare_thousands(tab.copied() else panic("it was copied")) == []
  for choice in ["Every garment", "Size 110", "Suppose it's answered", "Clear filters"] {
    tab.click(choice)
    expect bare_thousands(all_words(tab)) == []
  }

  expect all_words(tab).contains("1–10 of 4,700") and all_words(tab).contains("An appeal for 1,200")
}

test "on a phone, figures in thousands stay inside their columns" {
  set_time_limit(2m)
  tab = open_with(examples.file_of([
    (1000, "request", "coat,122,-25"), (1000, "donation", "coat,XL,-25"),
  ]))
  tab.resize(360, 800)
  expect not tab.overflows_horizontally(css("html"))
  for label in ["Size 122", "Size XL", "Size 122, −25 °C", "Size XL, −25 °C"] {
    expect not tab.overflows_horizontally(css("[aria-label='{label}']"))
  }
}

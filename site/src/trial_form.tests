import test_tabs { BrowserTab, css, open_tab }
import ./clothes { Garment }
import ./invent
import ./shown { asked_for, totals }
import ./steps { try_donation }

with test_tabs

test "fifty adult coats help nobody, and ten in a child's size help ten" {
  tab = open_tab("/")
  tab.click("Try this donation")
  expect totals(tab) == "670 565 105 309"
  try_donation(tab, "10", "122", "−40 °C")
  expect totals(tab) == "670 575 95 309"
  expect tab.texts(css(".trials li")) == [
    "50 coats, size L, −25 °C Meets no more requests",
    "10 coats, size 122, −40 °C Meets 10 more requests",
  ]
  expect tab.has_text(css(".appeal"), "This counts 60 trial garments as donated.")
  expect tab.texts(css(".appeal h3")) == ["Wanted: 95 coats"]

  tab.click("Undo the last")
  expect totals(tab) == "670 565 105 309"
  tab.click(css(".appeal .trial-notice button"))
  expect totals(tab) == "670 565 105 259"
  expect tab.count(css(".trial-notice")) == 0
}

test "the form keeps what was tried, for the next donation" {
  tab = open_tab("/")
  try_donation(tab, "10", "122", "−40 °C")
  tab.click("Try this donation")
  expect tab.texts(css(".trials li")).map(it => it.starts_with("10 coats, size 122, −40 °C "))
    == [true, true]
}

test "a quantity that's blank or out of range adds nothing" {
  tab = open_tab("/")
  try_donation(tab, each("", "0", "-3", "501", "2.5", "lots"), "122", "−40 °C")
  expect totals(tab) == "670 565 105 259"
}

test "if the whole appeal is answered, nobody is left waiting" {
  tab = open_tab("/")
  tab.click("Suppose it's answered")
  expect tab.is_visible("That meets 105 more requests.")
  expect tab.texts(css("h1")) == ["929 coats for 670 requests. Every child has one that fits."]
  expect tab.is_visible("Every request is met, with 259 to spare.")
}

test "the answer to one depot's appeal is shared with those ahead in line, and the page says so" {
  tab = open_tab("/")
  tab.click("Chingeltei")
  tab.click("Suppose it's answered")
  left = tab.texts(css(".totals .figure"))[2].to_int() else panic("it's a number")
  expect left > 0
  expect tab.is_visible(
    "That meets 15 more requests: {15 - left} here, and {left} outside this filter."
  )
}

test "the answer to a depot's appeal is left at that depot, and at no other" {
  tab = open_tab("/?depot=khan_uul")
  expect tab.is_visible("248 at this depot") and tab.is_visible("Wanted: 12 coats")
  tab.click("Suppose it's answered")
  expect tab.is_visible("260 at this depot")
  expect tab.has_text(css("h1"), "836 coats")
}

test "if the appeal for every garment is answered, nobody waits for any" {
  tab = open_tab("/")
  tab.click("Every garment")
  tab.click("Suppose it's answered")
  expect tab.is_visible("That meets 225 more requests.")
  expect tab.is_visible("Nobody here is waiting, so there's nothing to ask for.")
}

test "with a shortage chosen, only those who waited for it count as helped here" {
  tab = open_tab("/?size=cm134&warmth=winter")
  tab.click("Every garment")
  before = asked_for(tab)
  tab.click("Suppose it's answered")
  left = asked_for(tab)
  expect 0 < left < before
  expect tab.is_visible(
    "That meets {before} more requests: {before - left} here, and {left} outside this filter."
  )
}

test "trials stay with the drive that they were tried on" {
  tab = open_tab("/")
  tab.click("Try this donation")
  tab.click("Invent another drive")
  expect tab.has_text(css("h1"), "768 coats") and tab.count(css(".trials li")) == 0
  tab.back()
  expect tab.has_text(css("h1"), "874 coats") and tab.count(css(".trials li")) == 1
}

test "a trial stays out of the address, and lasts until a reload" {
  tab = open_tab("/?depot=bayangol")
  tab.click("Try this donation")
  expect tab.has_text(css("h1"), "874 coats") and tab.address() == "/?depot=bayangol"
  tab.reload()
  expect tab.has_text(css("h1"), "824 coats")
}

test "a trial is of the chosen garment, and is left at the chosen depot" {
  tab = open_tab("/?garment=deel&depot=chingeltei")
  expect tab.is_visible("20 at this depot")
  try_donation(tab, "7", "XL", "−10 °C")
  expect tab.has_text(css("h1"), "192 deels")
  expect tab.is_visible("27 at this depot")
}

test "a trial of deels isn't said to be among the coats" {
  tab = open_tab("/?garment=deel")
  tab.click("Try this donation")
  expect tab.has_text(css("hgroup"), "This counts 50 trial garments as donated.")
  tab.click("Coats")
  expect tab.has_text(css("h1"), "824 coats")
  expect tab.count(css(".trial-notice")) == 0
}

fn expect_notice(tab: BrowserTab, place: Str, added: Int) {
  notices = tab.texts(css("{place} .trial-notice")).map(text => Text(text.cut('.').0))
  expect notices == if added == 0 { [] } else { ["This counts {added} trial garments as donated"] }
}

test "whatever is tried, a notice counts just what its figures have beyond the real donations" {
  set_time_limit(2m)
  tab = open_tab("/")
  tab.click(Garment.all[each(0..Garment.all.size)].title)
  tab.click("Try this donation")
  tab.click("Every garment")
  if each(false, true) { tab.click("Suppose it's answered") }

  given = invent.drive(1).donations
  var added = List<Int>()
  for garment in Garment.all {
    tab.click(garment.title)
    shown = tab.texts(css("h1"))[0].cut(' ').0.to_int() else panic("it's a number")
    added.push(shown - given.count(donation => donation.kind.garment == garment))
    expect_notice(tab, "hgroup", added[Int(garment)])
  }

  expect_notice(tab, ".appeal", added.sum())
  tab.click("Every garment")
  expect_notice(tab, ".appeal", added[Int(Garment.deel)])
}

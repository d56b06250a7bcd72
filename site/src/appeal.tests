import test_tabs { BrowserTab, css, open_tab }
import ./address
import ./clothes { AgeGroup, Garment }
import ./drive { District }
import ./invent
import ./matching
import ./plain
import ./shown { asked_for }
import ./steps { try_donation }

with test_tabs

test "the appeal lists each shortage, and what there's enough of" {
  tab = open_tab("/")
  expect tab.texts(css(".appeal h3")) == ["Wanted: 105 coats"]
  expect tab.texts(css(".appeal li strong")).join(" ") == "10 15 12 11 10 22 11 6 7 1"
  expect tab.has_text(css(".appeal"), "10 × size 134, for −40 °C 1 urgent")
  expect tab.is_visible("We have enough coats in sizes 86, L and XL, thank you.")
}

test "under every depot and age group, the appeal asks for as many as are waiting" {
  tab = open_tab("/")
  for depot in District.all {
    tab.click(depot.title)
    for age in AgeGroup.all {
      tab.click(age.title)
      expect "{asked_for(tab)}" == tab.texts(css(".totals .figure"))[2]
    }
  }
}

test "what's copied and downloaded is the appeal that's showing" {
  tab = open_tab("/")
  tab.click("Bayanzürkh")
  tab.click("Size 122, −40 °C")
  tab.click("Copy the appeal")
  expect tab.is_visible("The appeal is copied.")
  copied = tab.copied() else panic("it was copied")
  expect copied.starts_with("Wanted: 6 coats\n")
  expect copied.contains("Coats:\n- 6 × size 122, for −40 °C\n\n")
  tab.click("Download")
  expect tab.downloads().map(file => file.text()) == [copied]
}

test "every line that's shown, copied and downloaded is as a plain count has it" {
  set_time_limit(2m)
  filter = plain.filters[each(0..plain.filters.size)]
  tab = open_tab("/{address.write(:invented(1), filter)}")
  var garments: List<Garment> = [filter.garment]
  if each(false, true) {
    tab.click("Every garment")
    garments = Garment.all
  }

  plan = matching.best_plan(invent.drive(1))
  lines = garments.flat_map(garment => plain.appeal_lines(plan, Filter { ..filter, garment }))
  expect tab.texts(css(".appeal li")) == lines.map(plain.as_shown)

  tab.click("Copy the appeal")
  copied = tab.copied() else panic("it was copied")
  expect copied.lines().filter(line => line.starts_with("- ")).map(line => Text(line)) == lines
  tab.click("Download")
  expect tab.downloads().map(file => file.text()) == [copied]

  in_city = garments.sum(garment => plain.waiting(plan, Filter { garment }).size)
  expect copied.contains("a part") == (asked_for(tab) < in_city)
  expect copied.contains("In the whole city, {in_city} requests") == (asked_for(tab) < in_city)

  // The page has the same title, opening, headings and closing as the text, which adds one
  // paragraph.
  var shown = tab.texts(css(".appeal article > :not(ul, h4)"))
  shown.insert(
    1,
    "This isn't a real appeal. It's for invented drive no. 1, and only the places are real.",
  )
  paragraphs = copied.trim().split_text("\n\n").list().map(paragraph => Text(paragraph))
  expect paragraphs.filter(paragraph => not paragraph.contains("\n- ")) == shown
  headings = paragraphs.filter(it => it.contains("\n- ")).map(it => Text(it.cut(':').0))
  expect tab.texts(css(".appeal h4")) == if headings.size > 1 { headings } else { [] }
}

test "an appeal can be for every garment" {
  tab = open_tab("/")
  tab.click("Every garment")

  // 225 of the first drive's requests are unmet.
  expect tab.texts(css(".appeal h3"))
    == ["Wanted: 105 coats, 77 pairs of snow trousers and 43 deels"]
  expect asked_for(tab) == 225
}

test "there's nothing to copy if nobody is waiting" {
  tab = open_tab("/")
  tab.click("15 and over")
  expect tab.is_visible("Nobody here is waiting, so there's nothing to ask for.")
  expect not tab.is_visible("Copy the appeal")
  expect tab.count(css(".appeal article")) == 0 and tab.count(css(".flows")) == 0
}

test "an appeal that's copied during a trial says so" {
  tab = open_tab("/")
  try_donation(tab, "200", "122", "−40 °C")
  tab.click("Copy the appeal")
  copied = tab.copied() else panic("it was copied")
  expect copied.starts_with("Wanted: 57 coats\n")
  expect copied.contains("This is only a trial, which counts 200 garments that nobody has given.")
}

fn says(tab: BrowserTab, words: Str) -> Bool { tab.has_text(css(".appeal article"), words) }

test "an appeal for one shortage names it, and says that it's a part of the city's need" {
  tab = open_tab("/")
  expect says(tab, "Wanted: 105 coats") and not says(tab, "a part")
  tab.click("Size 122, −40 °C")
  expect says(tab, "Wanted: 12 coats")
  expect says(tab, "We can't meet 12 requests in size 122 (−40 °C) for children aged 5 to 9 in")
  expect says(
    tab,
    "only a part of the need. In the whole city, 105 requests for coats are waiting.",
  )
  tab.click("Every garment")
  expect says(tab, "Wanted: 12 coats, 4 pairs of snow trousers and 9 deels")
  expect says(tab, "We can't meet 25 requests in size 122 (−40 °C)")
  expect says(tab, "225 requests for coats, snow trousers and deels are waiting.")
}

test "an appeal for one size names no warmth" {
  tab = open_tab("/?size=cm122")
  expect says(tab, "We can't meet 23 requests in size 122 for children")
  expect says(tab, "In the whole city, 105 requests")
}

test "an appeal stops being a part once nobody else in the city waits" {
  tab = open_tab("/?age=primary")
  expect says(tab, "Wanted: 55 coats") and says(tab, "In the whole city, 105 requests")
  try_donation(tab, "200", "122", "−40 °C")
  expect says(tab, "Wanted: 32 coats") and says(tab, "In the whole city, 57 requests")
  try_donation(tab, "200", "158", "−40 °C")
  expect says(tab, "Wanted: 32 coats") and not says(tab, "a part") and not says(tab, "whole city")
}

test "a depot's appeal warns that gifts may go to another district, as most of Bayangol's do" {
  tab = open_tab("/")
  expect not says(tab, "district")
  tab.click("Bayangol")
  expect says(tab, "Wanted: 7 coats") and says(tab, "In the whole city, 105 requests")
  expect says(tab, "to the Bayangol depot.")
  expect says(tab, "first in line in the city") and says(tab, "may go to another district")
  tab.click("Suppose it's answered")
  expect says(tab, "Wanted: 5 coats") and says(tab, "In the whole city, 98 requests")
  expect says(tab, "This is only a trial, which counts 7 garments")
}

test "an appeal only for −40 °C offers to take a larger one, but not a warmer one" {
  tab = open_tab("/")
  expect says(tab, "One size larger, or a warmer one, will do as well.")
  tab.click("Size 122")
  expect says(tab, "One size larger, or a warmer one, will do as well.")
  tab.click("Size 122, −40 °C")
  expect not says(tab, "warmer") and says(tab, "One size larger will do as well.")
}

test "the copied appeal says that it's invented" {
  tab = open_tab("/")
  tab.click("Copy the appeal")
  expect tab.copied()?.contains("invented drive no. 1,") == true
}

test "whatever is copied or downloaded names the invented drive that's showing" {
  set_time_limit(2m)
  (first, next) = each((1, 2), (37, 38), (9999, 1))
  tab = open_tab("/?drive={first}{each("", "&depot=chingeltei")}")
  tab.click("Every garment")
  var copies = List<Text>()
  for number in [first, next] {
    tab.click("Copy the appeal")
    tab.click("Download")
    copied = tab.copied() else panic("it was copied")
    expect copied.contains("This isn't a real appeal. It's for invented drive no. {number},")
    copies.push(copied)
    tab.click("Invent another drive")
  }

  expect tab.downloads().map(file => file.text()) == copies
}

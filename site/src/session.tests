// The plan here is made once, before anything is chosen. So if a filter changed the page's plan, or
// a view counted by the wrong filter, what's shown would stop agreeing with it.
import random { Rng }
import test_tabs { BrowserTab, css, open_tab }
import ./address { DriveNumber }
import ./clothes { AgeGroup, ClothingSize, Garment, Kind, Warmth }
import ./download
import ./drive { District, Donation }
import ./plain
import ./steps { try_donation }

with test_tabs

type Choice =
  | garment(Garment)
  | age(AgeGroup)
  | depot(District)
  | size(ClothingSize)
  | shortage(ClothingSize, Warmth)

// Returns the filter that the click should lead to.
fn click(tab: BrowserTab, before: Filter, choice: Choice) -> Filter {
  (label, after) = match choice {
    :garment(garment) => (Text(garment.title), before.with_garment(garment))
    :age(age) => (Text(age.title), before.toggle_age(age))
    :depot(depot) => (Text(depot.title), before.toggle_depot(depot))
    :size(size) => (size.title(), before.toggle_size(size))
    :shortage(size, warmth) =>
      (size.title(warmth: warmth), before.toggle_size(size, warmth: warmth))
  }

  tab.click(label)
  after
}

fn expect_totals(tab: BrowserTab, whole: Plan, chosen: Filter, is_loaded: Bool) {
  all = plain.count(whole, chosen, _ => true)
  (in_city, at_depot) = if is_loaded {
    ("donated", "donated here")
  } else {
    ("in stock", "at this depot")
  }

  expect tab.texts(css(".totals dd")) == [
    "{all.asked}",
    "{all.stock} {if chosen.depot is none { in_city } else { at_depot }}",
    "{all.asked - all.waiting}",
    "{all.size_up} a size up" + if is_loaded { ", {all.handed_over} handed over" } else { "" },
    "{all.waiting}",
    "{all.urgent} urgent",
    "{all.spare}",
    if chosen == Filter { garment: chosen.garment } {
      "on the shelves"
    } else {
      "{all.to_others} promised to others"
    },
  ]
}

fn expect_groups(tab: BrowserTab, whole: Plan, chosen: Filter) {
  ages = AgeGroup.all.map(age => Filter { garment: chosen.garment, depot: chosen.depot, age })
  depots = District.all.map(depot => Filter { ..chosen, depot })
  expect tab.texts(css(".groups small")) == (ages + depots).map(group => {
    counts = plain.count(whole, group, _ => true)
    "{counts.waiting} of {counts.asked} waiting"
  })
}

fn expect_grid(tab: BrowserTab, whole: Plan, chosen: Filter) {
  var cells = List<Text>()
  for warmth in [Warmth.deep, :winter, :light] {
    for size in ClothingSize.all {
      at_depot = Filter { garment: chosen.garment, depot: chosen.depot }
      cell = plain.count(whole, at_depot, kind => kind.size == size and kind.warmth == warmth)
      expect cell.waiting == 0 or cell.spare == 0
      cells.push(
        if cell.waiting > 0 {
          "{cell.waiting}"
        } else if cell.spare > 0 {
          "+{cell.spare}"
        } else {
          "·"
        }
      )
    }
  }

  expect tab.texts(css(".shortages button")) == cells
}

fn expect_size_chart(tab: BrowserTab, whole: Plan, chosen: Filter) {
  for size in ClothingSize.all {
    it = plain.count(whole, chosen, kind => kind.size == size)
    others = if it.to_others > 0 { ", {it.to_others} to others" } else { "" }
    expect tab.attribute(css("[aria-label='Size {size.label}']"), "data-tip")
      == "Requests: {it.asked - it.size_up - it.waiting} matched, {it.size_up} a size up, {it.waiting} waiting. "
        + "Stock: {it.stock - it.to_others - it.spare} promised{others}, {it.spare} spare."
  }
}

// The top of the page is about the whole city, whatever else is chosen.
fn expect_headline(tab: BrowserTab, whole: Plan, garment: Garment) {
  city = plain.count(whole, Filter { garment }, _ => true)
  children = plain.count(whole, Filter { garment }, kind => kind.size.height <= 158).waiting
  expect tab.texts(css("h1")) == [
    "{city.stock} {garment.plural} for {city.asked} requests. {children} children still have none that fits.",
  ]
  expect tab.has_text(css("hgroup"), "The {city.spare} left on the shelves")
  expect tab.texts(css("figure li > :last-child")) == ClothingSize.all.map(size => {
    it = plain.count(whole, Filter { garment }, kind => kind.size == size)
    if it.asked == 0 {
      "–"
    } else if it.waiting == 0 {
      "all"
    } else {
      "{100 * (it.asked - it.waiting) / it.asked}%"
    }
  })
}

fn expect_competition(tab: BrowserTab, whole: Plan, chosen: Filter) {
  waiting = plain.waiting(whole, chosen)
  fitting = whole.donations.count(gift => waiting.any(request => gift.kind.fits(request.kind)))
  expect tab.texts(css(".stock small"))
      .sum(text => text.cut(' ').0.to_int() else panic("it's a number"))
    == fitting
  expect tab.has_text(css(".competition"), match (waiting.size, fitting) {
    (0, _) => "Nobody here is waiting"
    (_, 0) => "Nothing in the whole city"
    (1, _) => "the one person waiting here"
    else => "the {waiting.size} people waiting here"
  })
}

fn expect_page(tab: BrowserTab, whole: Plan, chosen: Filter, is_loaded: Bool) {
  expect_headline(tab, whole, chosen.garment)
  expect_totals(tab, whole, chosen, is_loaded)
  expect_groups(tab, whole, chosen)
  expect_grid(tab, whole, chosen)
  expect_size_chart(tab, whole, chosen)
  expect_competition(tab, whole, chosen)

  rows = plain.rows(whole, chosen, is_loaded: is_loaded)
  expect tab.texts(css("tbody tr:has(.status)")) == rows[..min(rows.size, 10)]
  expect tab.texts(css(".appeal li")) == plain.appeal_lines(whole, chosen).map(plain.as_shown)
}

// Every third request takes home the first garment that fits, whoever needed it more.
fn hand_some_over(edit given: Drive) {
  var left = List<Size>.filled_by(given.donations.size, at => at)
  for at in 0..given.requests.size by 3 {
    found = left.find_where(it => given.donations[it].kind.fits(given.requests[at].kind))
    if found is some(place) { given.requests[at].handed_over = left.remove(place) }
  }
}

// Each drive has a trial too, since a filter mustn't drop that or move it.
fn expect_one_plan(number: DriveNumber, choices: [Choice], is_loaded: Bool = false) {
  var given = invent.drive(number)
  tab = open_tab("/?drive={number}")
  if is_loaded {
    hand_some_over(edit given)
    steps.load(tab, download.text(numbered(given)))
  }

  kind = Kind { garment: :coat, size: :cm122, warmth: :winter }
  given.donations.grow_by(9, Donation { kind, depot: :sukhbaatar, is_trial: true })
  whole = matching.best_plan(given)

  try_donation(tab, "9", "122", "−25 °C")

  var chosen = Filter {}
  expect_page(tab, whole, chosen, is_loaded)
  for choice in choices {
    chosen = click(tab, chosen, choice)
    expect_page(tab, whole, chosen, is_loaded)
  }
}

test "through each sort of choice, the figures and garments are those of one plan" {
  set_time_limit(2m)
  expect_one_plan(
    8,
    [
      :depot(:songinokhairkhan),
      :age(:primary),
      :shortage(:cm122, :winter),
      :depot(:songinokhairkhan),
      :size(:cm146),
      :garment(:trousers),
      :age(:adult),
      :shortage(:xl, :deep),
      :depot(:khan_uul),
      :shortage(:cm86, :light),
    ],
    is_loaded: each(false, true),
  )
}

fn any_choice(edit rng: Rng) -> Choice {
  size = ClothingSize.all[rng.below(ClothingSize.all.size)]
  match rng.below(5) {
    0 => :garment(Garment.all[rng.below(Garment.all.size)])
    1 => :age(size.age)
    2 => :depot(District.all[rng.below(District.all.size)])
    3 => :size(size)
    else => :shortage(size, Warmth.all[rng.below(Warmth.all.size)])
  }
}

// The choices are drawn from the drive's number, since 200 generated runs would take five minutes.
test "through random choices on other drives, the figures and garments are those of one plan" {
  set_time_limit(2m)
  seed: DriveNumber = each(1, 2, 37, 9999)
  var rng = random.new(seed), choices = List<Choice>()
  for _ in 0..10 { choices.push(any_choice(edit rng)) }
  expect_one_plan(seed, choices)
}

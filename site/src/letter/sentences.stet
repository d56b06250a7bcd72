// A letter's sentences, in the order that they're read. A spec function says what one should be,
// apart from the code below it that writes it.
part of letter

// The title

spec fn counted(garment: Garment, count: Int) -> [u8] {
  decimal_with_commas(count) + " " + if count == 1 { garment.singular } else { garment.plural }
}

// What the title should say of a section, as in "105 coats".
spec fn total_of(section: Section, plan: Plan, filter: Filter) -> [u8] {
  counted(section.garment, tally.count_unmet(plan, Filter { ..filter, garment: section.garment }))
}

fn wanted(section: Section) -> Text {
  claim result == counted(section.garment, section.needs.sum(need => need.quantity))

  section.garment.counted(section.needs.sum(need => need.quantity))
}

// The opening

// How the opening should begin, as in "We can't meet 12 requests in size 122 (−40 °C) for ".
spec fn lead(count: Int, filter: Filter) -> [u8] {
  "We can't meet "
    + decimal_with_commas(count)
    + (if count == 1 { " request" } else { " requests" })
    + (if filter.size is some(size) { " in size " + size.label } else { "" })
    + (if filter.warmth is some(warmth) {
      " (−" + signed_decimal(warmth.frost) + " °C)"
    } else {
      ""
    })
    + " for "
}

fn opening(filter: Filter, asked: [Need]) -> Text {
  claim result.starts_with(lead(asked.sum(need => need.quantity), filter))

  size = if filter.size is some(chosen) { " in size {chosen.label}" } else { "" }
  warmth = if filter.warmth is some(chosen) { " ({chosen.rating()})" } else { "" }
  place = filter.depot?.title else "Ulaanbaatar"
  (total, urgent) = (asked.sum(need => need.quantity), asked.sum(need => need.urgent))
  urgency = match urgent {
    0 => ""
    1 if total == 1 => " It is urgent."
    else => " {urgent.with_commas()} of them {if urgent == 1 { "is" } else { "are" }} urgent."
  }

  "We can't meet {total.with_noun("request", "requests")}{size}{warmth} for "
    + "{people(asked)} in {place}, because nothing left on our shelves fits.{urgency}"
}

// Names those who are waiting as narrowly as is true.
fn people(asked: [Need]) -> Text {
  ages = asked.map(need => need.kind.size.age)
  if ages.first() is some(age) and ages.all(other => other == age) { return age.people }
  if ages.has(:adult) { "children and adults" } else { "children" }
}

fn caveat(tried: Int) -> Text {
  if tried == 0 { return "" }
  " This is only a trial, which counts {tried.with_noun("garment", "garments")} that nobody has given."
}

// The rest of the city's need

// The city's figure is counted with no filter, so that a slip in one can't change it too.
spec fn is_waiting_for(plan: Plan, garments: [Garment], request: Int) -> Bool {
  plan.requests.get(request) is some(found)
    and plan.promised[request] is none
    and garments.has(found.kind.garment)
}

spec fn count_in_city(plan: Plan, garments: [Garment]) -> Int {
  range_list(0, plan.requests.size).count(at => is_waiting_for(plan, garments, at))
}

spec fn part_of(in_city: Int, garments: [Garment]) -> [u8] {
  "This is only a part of the need. In the whole city, "
    + decimal_with_commas(in_city)
    + " requests for "
    + listed(garments.map(garment => garment.title.lower_ascii().bytes))
    + " are waiting."
}

fn wider_need(plan: Plan, garments: [Garment], asked: Int) -> Text? {
  claim (result is not none) == (asked < count_in_city(plan, garments))
  claim if garments.size <= 3 and result is some(words) {
    words == part_of(count_in_city(plan, garments), garments)
  }

  in_city = tally.waiting_in_city(plan, garments)
  if asked >= in_city { return none }
  names = prose.with_and(garments.map(garment => garment.title.lower_ascii()))
  "This is only a part of the need. In the whole city, {in_city.with_commas()} requests for {names} are waiting."
}

// The closing

// This looks through the tables, so that it doesn't rely on which size and warmth come last.
spec fn offer_for(lines: [Need]) -> [u8] {
  has_larger = any need in lines {
    any size: ClothingSize { size.height > need.kind.size.height }
  }

  has_warmer = any need in lines {
    any warmth: Warmth { warmth.frost > need.kind.warmth.frost }
  }

  if has_larger {
    "One size larger" + (if has_warmer { ", or a warmer one," } else { "" }) + " will do as well. "
  } else if has_warmer {
    "A warmer one will do as well. "
  } else {
    ""
  }
}

fn offer(asked: [Need]) -> Text {
  has_larger = asked.any(need => need.kind.size != :xl)
  has_warmer = asked.any(need => need.kind.warmth != :deep)
  match (has_larger, has_warmer) {
    (true, true) => "One size larger, or a warmer one, will do as well. "
    (true, false) => "One size larger will do as well. "
    (false, true) => "A warmer one will do as well. "
    (false, false) => ""
  }
}

fn where_to_bring(filter: Filter) -> Text {
  if filter.depot is some(depot) {
    "Please bring what you can to the {depot.title} depot."
  } else {
    "Please bring what you can to any of our depots."
  }
}

const shared_stock = "Gifts go to whoever is first in line in the city, urgent requests first, so yours may go to another district."

fn plenty(plan: Plan, garment: Garment) -> Text? {
  labels = spare_sizes(plan, garment).map(size => Text(size.label))
  if labels.is_empty() { return none }
  "We have enough {garment.title.lower_ascii()} in {if labels.size == 1 { "size" } else { "sizes" }} {prose.with_and(labels)}, thank you."
}

// If even the warmest of a size is spare, one more of that size can't help anyone.
fn spare_sizes(plan: Plan, garment: Garment) -> List<ClothingSize> {
  // No size is turned away while someone is waiting who could wear it.
  claim if wastes_nothing(plan) {
    every size in result {
      every at, request in plan.requests {
        plan.promised[at] is not none
          or not Kind { garment, size, warmth: :deep }.fits(request.kind)
      }
    }
  }

  ClothingSize.all.filter(size => has_enough(plan, garment, size))
}

fn has_enough(plan: Plan, garment: Garment, size: ClothingSize) -> Bool {
  claim if result {
    any at, donation in plan.donations {
      donation.kind == Kind { garment, size, warmth: :deep } and plan.holders[at] is none
    }
  }

  tally.supply(plan, Filter { garment }, shelf: Shelf { size, warmth: :deep }).spare > 0
}

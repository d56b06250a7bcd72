// Puts an appeal into words.
import ./address { Source }
import ./clothes { ClothingSize, Garment, Kind, Warmth }
import ./drive { District }
import ./filter { Filter }
import ./needs { Need }
import ./optimal { wastes_nothing }
import ./plan { Plan }
import ./prose { listed }
import ./tally { Shelf }

const shared_stock = "Gifts go to whoever is first in line in the city, urgent requests first, so yours may go to another district."

pub data Section { key garment: Garment, needs: List<Need> }

// No other file can make or change a letter, so what `write` claims holds wherever one goes.
pub type Letter {
  pub readonly title: Text,
  pub readonly opening: Text,
  // What it says of the whole city's need, if it only asks for a part of that.
  pub readonly wider_need: Text?,
  pub readonly sections: List<Section>,
  pub readonly closing: List<Text>,
  // Where it asks people to bring things, if it names one place.
  pub readonly depot: District?,
}

// Whether a letter has to ask for this request. Whatever else is chosen holds for each garment.
spec fn is_wanted(plan: Plan, filter: Filter, garments: [Garment], request: Int) -> Bool {
  plan.requests.get(request) is some(found)
    and plan.promised[request] is none
    and garments.has(found.kind.garment)
    and Filter { ..filter, garment: found.kind.garment }.has_request(found)
}

spec fn count_wanted(plan: Plan, filter: Filter, garments: [Garment]) -> Int {
  range_list(0, plan.requests.size).count(at => is_wanted(plan, filter, garments, at))
}

spec fn count_wanted_of(plan: Plan, filter: Filter, garments: [Garment], kind: Kind) -> Int {
  range_list(0, plan.requests.size)
    .count(at => is_wanted(plan, filter, garments, at) and plan.requests[at].kind == kind)
}

// The city's figure is counted with no filter, so that a slip in one can't change it too.
spec fn is_waiting_for(plan: Plan, garments: [Garment], request: Int) -> Bool {
  plan.requests.get(request) is some(found)
    and plan.promised[request] is none
    and garments.has(found.kind.garment)
}

spec fn count_in_city(plan: Plan, garments: [Garment]) -> Int {
  range_list(0, plan.requests.size).count(at => is_waiting_for(plan, garments, at))
}

pub spec fn lines_of(sections: [Section]) -> [Need] { sections.flat_map(section => section.needs) }

// The quantities equal the unmet requests, both in all and kind by kind.
spec fn adds_up(lines: [Need], plan: Plan, filter: Filter, garments: [Garment]) -> Bool {
  lines.sum(need => need.quantity) == count_wanted(plan, filter, garments) and every kind: Kind {
    lines.sum(need => needs.quantity_of(need, kind))
      == count_wanted_of(plan, filter, garments, kind)
  }
}

// Each line is under its own garment's heading, and has all who wait for its kind.
spec fn is_exact(section: Section, plan: Plan, filter: Filter) -> Bool {
  section.needs.size > 0
    and section.needs.sum(need => need.quantity)
      == tally.count_unmet(plan, Filter { ..filter, garment: section.garment })
    and every need in section.needs {
      need.kind.garment == section.garment
        and need.quantity > 0
        and needs.is_exact(need, plan, Filter { ..filter, garment: section.garment })
    }
}

// What the title should say of a section, as in "105 coats".
spec fn total_of(section: Section, plan: Plan, filter: Filter) -> [u8] {
  counted(section.garment, tally.count_unmet(plan, Filter { ..filter, garment: section.garment }))
}

// How the opening should begin, as in "We can't meet 12 requests in size 122 (−40 °C) for ".
spec fn lead(count: Int, filter: Filter) -> [u8] {
  "We can't meet "
    + decimal_with_commas(count)
    + (if count == 1 { " request" } else { " requests" })
    + (if filter.size is some(size) { " in size " + size.label } else { "" })
    + (if filter.warmth is some(warmth) {
      " (−" + signed_decimal(warmth.frost) + " °C)"
    } else {
      ""
    })
    + " for "
}

spec fn part_of(in_city: Int, garments: [Garment]) -> [u8] {
  "This is only a part of the need. In the whole city, "
    + decimal_with_commas(in_city)
    + " requests for "
    + listed(garments.map(garment => garment.title.lower_ascii().bytes))
    + " are waiting."
}

// This looks through the tables, so that it doesn't rely on which size and warmth come last.
spec fn offer_for(lines: [Need]) -> [u8] {
  has_larger = any need in lines {
    any size: ClothingSize { size.height > need.kind.size.height }
  }

  has_warmer = any need in lines {
    any warmth: Warmth { warmth.frost > need.kind.warmth.frost }
  }

  if has_larger {
    "One size larger" + (if has_warmer { ", or a warmer one," } else { "" }) + " will do as well. "
  } else if has_warmer {
    "A warmer one will do as well. "
  } else {
    ""
  }
}

// Asks for the filter's garment or for all of them, for the people in the filter. There's no letter
// if none of them is waiting.
pub fn write(plan: Plan, filter: Filter, has_every_garment: Bool = false) -> Letter? {
  spec asked = if has_every_garment { Garment.all[..] } else { [filter.garment] }
  claim (result is none) == (count_wanted(plan, filter, asked) == 0)
  claim if result is some(letter) {
    adds_up(lines_of(letter.sections), plan, filter, asked)
      and every section in letter.sections { is_exact(section, plan, filter) }
  }

  // The title and the opening give the same numbers.
  claim if result is some(letter) {
    letter.title == "Wanted: " + listed(letter.sections.map(it => total_of(it, plan, filter)))
  }

  // The opening also names the size and warmth that its number is limited to.
  claim if result is some(letter) {
    letter.opening.starts_with(lead(count_wanted(plan, filter, asked), filter))
  }

  // A letter says that it's a part just when it is one, and gives the whole city's figure.
  spec in_city = count_in_city(plan, asked)
  claim if result is some(letter) {
    (letter.wider_need is not none) == (count_wanted(plan, filter, asked) < in_city)
  }

  claim if result is some(letter) and letter.wider_need is some(words) {
    words == part_of(in_city, asked)
  }

  // One that says nothing of that has left nobody out.
  claim if result is some(letter) and letter.wider_need is none {
    every at in 0..plan.requests.size {
      if is_waiting_for(plan, asked, at) { is_wanted(plan, filter, asked, at) }
    }
  }

  // Trial garments make a letter ask for too little, so one that counts any says how many.
  spec tried = plan.donations.count(it => it.is_trial and asked.has(it.kind.garment))
  claim if tried > 0 and result is some(letter) {
    letter.opening.ends_with(
      " This is only a trial, which counts "
        + decimal_with_commas(tried)
        + (if tried == 1 { " garment" } else { " garments" })
        + " that nobody has given."
    )
  }

  // It offers to take a larger or a warmer one just when there is one for some line.
  claim if result is some(letter) {
    letter.closing.first() is some(first)
      and first.starts_with(offer_for(lines_of(letter.sections)) + "Please bring")
  }

  // A depot's letter sends people to that depot.
  claim if result is some(letter) {
    letter.depot == filter.depot
      and if letter.depot is some(depot) {
        letter.closing.first() is some(first) and first.ends_with("to the {depot.title} depot.")
      }
  }

  // Just those letters warn that a gift may not stay there.
  claim if result is some(letter) {
    letter.closing.has(shared_stock) == (letter.depot is not none)
  }

  garments: List<Garment> = if has_every_garment { Garment.all } else { [filter.garment] }
  prove garments == asked
  sections = sections_for(plan, filter, garments)
  if sections.is_empty() { return none }

  lines = sections.flat_map(section => section.needs)
  var closing: List<Text> = [offer(lines) + where_to_bring(filter)]
  if filter.depot is not none { closing.push(shared_stock) }
  for section in sections {
    if plenty(plan, section.garment) is some(sentence) { closing.push(sentence) }
  }

  Letter {
    title: "Wanted: {prose.with_and(sections.map(wanted))}",
    opening: opening(filter, lines) + caveat(tally.trial_stock(plan, garments)),
    wider_need: wider_need(plan, garments, lines.sum(need => need.quantity)),
    sections,
    closing,
    depot: filter.depot,
  }
}

fn sections_for(plan: Plan, filter: Filter, garments: [Garment]) -> List<Section> {
  proved require garments.all_distinct(garment => garment)
  claim adds_up(lines_of(result), plan, filter, garments)
  claim every section in result { is_exact(section, plan, filter) }
  claim result.size <= garments.size
  claim result.is_empty() == (count_wanted(plan, filter, garments) == 0)

  var sections = List<Section>()
  for at, garment in garments {
    invariant adds_up(lines_of(sections), plan, filter, garments[..at])
    invariant every section in sections { is_exact(section, plan, filter) }
    invariant sections.is_empty() == (count_wanted(plan, filter, garments[..at]) == 0)

    lines = needs.of(plan, Filter { ..filter, garment })
    proof one_more_garment(plan, filter, garments[..at], garment)
    prove garments[..at + 1] == garments[..at] + [garment]
    spec expected = lines_of(sections) + lines
    if not lines.is_empty() { sections.push(Section { garment, needs: lines }) }
    prove lines_of(sections) == expected
  }

  sections
}

// No request is for two garments, so their counts add up.
proof fn one_more_garment(plan: Plan, filter: Filter, done: [Garment], garment: Garment) {
  require not done.has(garment)
  claim count_wanted(plan, filter, done + [garment])
    == count_wanted(plan, filter, done) + tally.count_unmet(plan, Filter { ..filter, garment })
  claim every kind: Kind {
    count_wanted_of(plan, filter, done + [garment], kind)
      == count_wanted_of(plan, filter, done, kind)
        + needs.count_unmet_of(plan, Filter { ..filter, garment }, kind)
  }
}

pub fn describe(need: Need) -> Text {
  claim result == "size {need.kind.size.label}, for −{need.kind.warmth.frost} °C"

  "size {need.kind.size.label}, for {need.kind.warmth.rating()}"
}

pub fn Letter.needs(self) -> List<Need> {
  claim result == lines_of(@sections)

  @sections.flat_map(section => section.needs)
}

// These two spell out the text apart from the code that writes it.
spec fn line_bytes(need: Need) -> [u8] {
  "\n- "
    + decimal_with_commas(need.quantity)
    + " × size "
    + need.kind.size.label
    + ", for −"
    + signed_decimal(need.kind.warmth.frost)
    + " °C"
    + if need.urgent > 0 { " (" + decimal_with_commas(need.urgent) + " urgent)" } else { "" }
}

spec fn section_bytes(section: Section) -> [u8] {
  "\n\n" + section.garment.title + ":" + section.needs.flat_map(need => line_bytes(need))
}

spec fn disclaimer(source: Source) -> [u8] {
  :invented(number) = source else return []
  "\n\nThis isn't a real appeal. It's for invented drive no. "
    + signed_decimal(number)
    + ", and only the places are real."
}

// The text leaves the page, so it has to say for itself if it's invented.
pub fn Letter.as_text(self, source: Source) -> Text {
  // The text has every line of every section, once and with its own figures, and no other.
  claim result
    == @title
      + disclaimer(source)
      + "\n\n"
      + @opening
      + (if @wider_need is some(words) { "\n\n" + words } else { "" })
      + @sections.flat_map(section => section_bytes(section))
      + @closing.flat_map(paragraph => "\n\n{paragraph}".bytes)
      + "\n"

  invented = match source {
    :invented(number) => "\n\nThis isn't a real appeal. It's for invented drive no. {number}, and only the places are real."
    :file => ""
  }

  var text = "{@title}{invented}\n\n{@opening}"
  if @wider_need is some(words) { text.add("\n\n{words}") }
  for section in @sections { text.add(section_text(section)) }
  for paragraph in @closing { text.add("\n\n{paragraph}") }
  text + "\n"
}

fn section_text(section: Section) -> Text {
  claim result == section_bytes(section)

  var text = "\n\n{section.garment.title}:"
  for need in section.needs {
    urgent = if need.urgent > 0 { " ({need.urgent.with_commas()} urgent)" } else { "" }
    text.add("\n- {need.quantity.with_commas()} × {describe(need)}{urgent}")
  }

  text
}

spec fn counted(garment: Garment, count: Int) -> [u8] {
  decimal_with_commas(count) + " " + if count == 1 { garment.singular } else { garment.plural }
}

fn wanted(section: Section) -> Text {
  claim result == counted(section.garment, section.needs.sum(need => need.quantity))

  section.garment.counted(section.needs.sum(need => need.quantity))
}

fn opening(filter: Filter, asked: [Need]) -> Text {
  claim result.starts_with(lead(asked.sum(need => need.quantity), filter))

  size = if filter.size is some(chosen) { " in size {chosen.label}" } else { "" }
  warmth = if filter.warmth is some(chosen) { " ({chosen.rating()})" } else { "" }
  place = filter.depot?.title else "Ulaanbaatar"
  (total, urgent) = (asked.sum(need => need.quantity), asked.sum(need => need.urgent))
  urgency = match urgent {
    0 => ""
    1 if total == 1 => " It is urgent."
    else => " {urgent.with_commas()} of them {if urgent == 1 { "is" } else { "are" }} urgent."
  }

  "We can't meet {total.with_noun("request", "requests")}{size}{warmth} for "
    + "{people(asked)} in {place}, because nothing left on our shelves fits.{urgency}"
}

fn wider_need(plan: Plan, garments: [Garment], asked: Int) -> Text? {
  claim (result is not none) == (asked < count_in_city(plan, garments))
  claim if garments.size <= 3 and result is some(words) {
    words == part_of(count_in_city(plan, garments), garments)
  }

  in_city = tally.waiting_in_city(plan, garments)
  if asked >= in_city { return none }
  names = prose.with_and(garments.map(garment => garment.title.lower_ascii()))
  "This is only a part of the need. In the whole city, {in_city.with_commas()} requests for {names} are waiting."
}

fn caveat(tried: Int) -> Text {
  if tried == 0 { return "" }
  " This is only a trial, which counts {tried.with_noun("garment", "garments")} that nobody has given."
}

// Names those who are waiting as narrowly as is true.
fn people(asked: [Need]) -> Text {
  ages = asked.map(need => need.kind.size.age)
  if ages.first() is some(age) and ages.all(other => other == age) { return age.people }
  if ages.has(:adult) { "children and adults" } else { "children" }
}

fn offer(asked: [Need]) -> Text {
  has_larger = asked.any(need => need.kind.size != :xl)
  has_warmer = asked.any(need => need.kind.warmth != :deep)
  match (has_larger, has_warmer) {
    (true, true) => "One size larger, or a warmer one, will do as well. "
    (true, false) => "One size larger will do as well. "
    (false, true) => "A warmer one will do as well. "
    (false, false) => ""
  }
}

fn where_to_bring(filter: Filter) -> Text {
  if filter.depot is some(depot) {
    "Please bring what you can to the {depot.title} depot."
  } else {
    "Please bring what you can to any of our depots."
  }
}

// If even the warmest of a size is spare, one more of that size can't help anyone.
fn spare_sizes(plan: Plan, garment: Garment) -> List<ClothingSize> {
  // No size is turned away while someone is waiting who could wear it.
  claim if wastes_nothing(plan) {
    every size in result {
      every at, request in plan.requests {
        plan.promised[at] is not none
          or not Kind { garment, size, warmth: :deep }.fits(request.kind)
      }
    }
  }

  ClothingSize.all.filter(size => has_enough(plan, garment, size))
}

fn has_enough(plan: Plan, garment: Garment, size: ClothingSize) -> Bool {
  claim if result {
    any at, donation in plan.donations {
      donation.kind == Kind { garment, size, warmth: :deep } and plan.holders[at] is none
    }
  }

  tally.supply(plan, Filter { garment }, shelf: Shelf { size, warmth: :deep }).spare > 0
}

fn plenty(plan: Plan, garment: Garment) -> Text? {
  labels = spare_sizes(plan, garment).map(size => Text(size.label))
  if labels.is_empty() { return none }
  "We have enough {garment.title.lower_ascii()} in {if labels.size == 1 { "size" } else { "sizes" }} {prose.with_and(labels)}, thank you."
}

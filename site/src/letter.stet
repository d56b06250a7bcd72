// Puts an appeal into words.
import ./clothes { ClothingSize, Garment }
import ./filter { Filter }
import ./needs { Need }
import ./plan { Plan }
import ./tally { Shelf }

pub data Section { key garment: Garment, needs: List<Need> }

pub data Letter { title: Text, opening: Text, sections: List<Section>, closing: List<Text> }

// Asks for each of these garments, for the people in the filter. There's no letter if none of them
// is waiting.
pub fn write(plan: Plan, filter: Filter, garments: [Garment]) -> Letter? {
  sections = garments
    .map(garment => Section { garment, needs: needs.of(plan, Filter { ..filter, garment }) })
    .filter(section => not section.needs.is_empty())
  if sections.is_empty() { return none }

  var closing: List<Text> = [
    "One size larger, or a warmer one, will do as well. {where_to_bring(filter)}",
  ]
  for section in sections {
    if plenty(plan, section.garment) is some(sentence) { closing.push(sentence) }
  }

  Letter {
    title: "Wanted: {in_words(sections.map(wanted))}",
    opening: opening(filter, sections.flat_map(section => section.needs)),
    sections,
    closing,
  }
}

pub fn describe(need: Need) -> Text {
  "size {need.kind.size.label}, for {need.kind.warmth.rating()}"
}

pub fn Letter.needs(self) -> List<Need> { @sections.flat_map(section => section.needs) }

pub fn Letter.as_text(self) -> Text {
  var paragraphs: List<Text> = [@title, @opening]
  for section in @sections {
    lines = section.needs.map(need => {
      urgent = if need.urgent > 0 { " ({need.urgent} urgent)" } else { "" }
      "- {need.quantity} × {describe(need)}{urgent}"
    })

    paragraphs.push("{section.garment.title}:\n{lines.join("\n")}")
  }

  (paragraphs + @closing).join("\n\n") + "\n"
}

fn wanted(section: Section) -> Text {
  section.garment.counted(section.needs.sum(need => need.quantity))
}

fn opening(filter: Filter, asked: [Need]) -> Text {
  place = filter.depot?.title else "Ulaanbaatar"
  (total, urgent) = (asked.sum(need => need.quantity), asked.sum(need => need.urgent))
  urgency = match urgent {
    0 => ""
    1 if total == 1 => " It is urgent."
    else => " {urgent} of them {if urgent == 1 { "is" } else { "are" }} urgent."
  }

  "We can't meet {total.with_noun("request", "requests")} for {people(asked)} in {place}, "
    + "because nothing left on our shelves fits.{urgency}"
}

// Names those who are waiting as narrowly as is true.
fn people(asked: [Need]) -> Text {
  ages = asked.map(need => need.kind.size.age)
  if ages.first() is some(age) and ages.all(other => other == age) { return age.people }
  if ages.has(:adult) { "children and adults" } else { "children" }
}

fn where_to_bring(filter: Filter) -> Text {
  if filter.depot is some(depot) {
    "Please bring what you can to the {depot.title} depot."
  } else {
    "Please bring what you can to any of our depots."
  }
}

// If even the warmest of a size is spare, one more of that size can't help anyone.
fn spare_sizes(plan: Plan, garment: Garment) -> List<ClothingSize> {
  ClothingSize.all.filter(size => {
    tally.supply(plan, Filter { garment }, shelf: Shelf { size, warmth: :deep }).spare > 0
  })
}

fn plenty(plan: Plan, garment: Garment) -> Text? {
  labels = spare_sizes(plan, garment).map(size => Text(size.label))
  if labels.is_empty() { return none }
  "We have enough {garment.title.lower_ascii()} in {if labels.size == 1 { "size" } else { "sizes" }} {in_words(labels)}, thank you."
}

// Joins a list as a sentence would, as in "86, L and XL".
fn in_words(items: [Text]) -> Text {
  if items.size < 2 { return items.join("") }
  "{items[..items.size - 1].join(", ")} and {items[items.size - 1]}"
}

// Puts an appeal into words. `write` has the claims about a whole letter, and the parts do the
// work.
import ./address { Source }
import ./clothes { ClothingSize, Garment, Kind, Warmth }
import ./drive { District }
import ./filter { Filter }
import ./needs { Need }
import ./optimal { wastes_nothing }
import ./plan { Plan }
import ./prose { listed }
import ./tally { Shelf }

part letter/sections, letter/sentences, letter/copied_text

// No other file can make or change a letter, so what `write` claims holds wherever one goes.
pub type Letter {
  pub readonly title: Text,
  pub readonly opening: Text,
  // What it says of the whole city's need, if it only asks for a part of that.
  pub readonly wider_need: Text?,
  pub readonly sections: List<Section>,
  pub readonly closing: List<Text>,
  // Where it asks people to bring things, if it names one place.
  pub readonly depot: District?,
}

pub fn Letter.needs(self) -> List<Need> {
  claim result == lines_of(@sections)

  @sections.flat_map(section => section.needs)
}

// Asks for the filter's garment or for all of them, for the people in the filter. There's no letter
// if none of them is waiting.
pub fn write(plan: Plan, filter: Filter, has_every_garment: Bool = false) -> Letter? {
  spec asked = if has_every_garment { Garment.all[..] } else { [filter.garment] }
  claim (result is none) == (count_wanted(plan, filter, asked) == 0)
  claim if result is some(letter) {
    adds_up(lines_of(letter.sections), plan, filter, asked)
      and every section in letter.sections { is_exact(section, plan, filter) }
  }

  // The title and the opening give the same numbers.
  claim if result is some(letter) {
    letter.title == "Wanted: " + listed(letter.sections.map(it => total_of(it, plan, filter)))
  }

  // The opening also names the size and warmth that its number is limited to.
  claim if result is some(letter) {
    letter.opening.starts_with(lead(count_wanted(plan, filter, asked), filter))
  }

  // A letter says that it's a part just when it is one, and gives the whole city's figure.
  spec in_city = count_in_city(plan, asked)
  claim if result is some(letter) {
    (letter.wider_need is not none) == (count_wanted(plan, filter, asked) < in_city)
  }

  claim if result is some(letter) and letter.wider_need is some(words) {
    words == part_of(in_city, asked)
  }

  // One that says nothing of that has left nobody out.
  claim if result is some(letter) and letter.wider_need is none {
    every at in 0..plan.requests.size {
      if is_waiting_for(plan, asked, at) { is_wanted(plan, filter, asked, at) }
    }
  }

  // Trial garments make a letter ask for too little, so one that counts any says how many.
  spec tried = plan.donations.count(it => it.is_trial and asked.has(it.kind.garment))
  claim if tried > 0 and result is some(letter) {
    letter.opening.ends_with(
      " This is only a trial, which counts "
        + decimal_with_commas(tried)
        + (if tried == 1 { " garment" } else { " garments" })
        + " that nobody has given."
    )
  }

  // It offers to take a larger or a warmer one just when there is one for some line.
  claim if result is some(letter) {
    letter.closing.first() is some(first)
      and first.starts_with(offer_for(lines_of(letter.sections)) + "Please bring")
  }

  // A depot's letter sends people to that depot.
  claim if result is some(letter) {
    letter.depot == filter.depot
      and if letter.depot is some(depot) {
        letter.closing.first() is some(first) and first.ends_with("to the {depot.title} depot.")
      }
  }

  // Just those letters warn that a gift may not stay there.
  claim if result is some(letter) {
    letter.closing.has(shared_stock) == (letter.depot is not none)
  }

  garments: List<Garment> = if has_every_garment { Garment.all } else { [filter.garment] }
  prove garments == asked
  sections = sections_for(plan, filter, garments)
  if sections.is_empty() { return none }

  lines = sections.flat_map(section => section.needs)
  var closing: List<Text> = [offer(lines) + where_to_bring(filter)]
  if filter.depot is not none { closing.push(shared_stock) }
  for section in sections {
    if plenty(plan, section.garment) is some(sentence) { closing.push(sentence) }
  }

  Letter {
    title: "Wanted: {prose.with_and(sections.map(wanted))}",
    opening: opening(filter, lines) + caveat(tally.trial_stock(plan, garments)),
    wider_need: wider_need(plan, garments, lines.sum(need => need.quantity)),
    sections,
    closing,
    depot: filter.depot,
  }
}

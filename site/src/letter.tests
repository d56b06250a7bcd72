import ./address { DriveNumber }
import ./clothes { AgeGroup }
import ./drive { Drive, Request }
import ./examples { asks }
import ./invent
import ./matching
import ./plain

const small = matching.best_plan(examples.small_drive())

test "a letter for every garment" {
  expect write(small, Filter {}, has_every_garment: true)?.as_text(:invented(7)) == """
    Wanted: 4 coats and 1 deel

    This isn't a real appeal. It's for invented drive no. 7, and only the places are real.

    We can't meet 5 requests for children in Ulaanbaatar, because nothing left on our shelves fits. 1 of them is urgent.

    Coats:
    - 1 × size 110, for −25 °C
    - 2 × size 122, for −40 °C (1 urgent)
    - 1 × size 122, for −25 °C

    Deels:
    - 1 × size 122, for −25 °C

    One size larger, or a warmer one, will do as well. Please bring what you can to any of our depots.

    We have enough coats in size XL, thank you.

    """
}

test "a depot's letter names its district, and the age of those who wait there" {
  letter = write(small, Filter { depot: :chingeltei }) else panic("two are waiting")
  expect letter.title == "Wanted: 2 coats"
  expect letter.opening.contains("2 requests for children aged 5 to 9 in Chingeltei")
  expect letter.closing[0].ends_with("to the Chingeltei depot.")
}

test "with every garment, a chosen shortage holds for the other garments too" {
  shortage = Filter { size: :cm122, warmth: :deep }
  expect write(small, shortage, has_every_garment: true)?.title == "Wanted: 2 coats"
  expect write(small, Filter { ..shortage, warmth: :winter }, has_every_garment: true)?.title
    == "Wanted: 1 coat and 1 deel"
}

fn opening_for(requests: List<Request>) -> Text? {
  write(matching.best_plan(Drive { requests, donations: [] }), Filter {})?.opening
}

test "the opening counts urgent requests, and not the lines that have them" {
  urgent = asks(:cm122, is_urgent: true)
  expect opening_for([urgent, urgent, asks(:cm122)])?.ends_with("fits. 2 of them are urgent.")
    == true
  expect opening_for([urgent])?.ends_with("fits. It is urgent.") == true
  expect opening_for([asks(:cm122)])?.ends_with("fits.") == true
}

test "the opening only speaks of adults if one is waiting" {
  expect opening_for([asks(:cm86), asks(:cm158)])?.contains("for children in") == true
  expect opening_for([asks(:cm86), asks(:s)])?.contains("for children and adults in") == true
  expect opening_for([asks(:s), asks(:xl)])?.contains("for people aged 15 and over in") == true
}

test "a letter offers to take a larger or a warmer one just if any of its lines has one" {
  coat = asks(each(:l, ClothingSize.xl), each(:light, :winter, Warmth.deep))
  deel = asks(each(:cm86, ClothingSize.xl), each(:winter, Warmth.deep), garment: :deel)
  plan = matching.best_plan(Drive { requests: [coat, deel], donations: [] })
  has_every_garment = each(false, true)
  asked: List<Request> = if has_every_garment { [coat, deel] } else { [coat] }
  letter = write(plan, Filter {}, has_every_garment: has_every_garment) else panic("both wait")
  text = letter.closing.join(" ")
  expect text.contains("larger") == asked.any(request => request.kind.size != :xl)
  expect text.contains("warmer") == asked.any(request => request.kind.warmth is :light | :winter)
  expect text.contains("will do") == (text.contains("larger") or text.contains("warmer"))
}

test "there's no letter if nobody is waiting" {
  expect write(small, Filter { age: :adult }, has_every_garment: true) is none
}

test "more of the sizes that a letter turns away would help nobody" {
  var drive = invent.drive(each(1..=3))
  before = matching.best_plan(drive)
  expect not spare_sizes(before, :coat).is_empty()
  for size in spare_sizes(before, :coat) {
    drive.donations.grow_by(50, examples.gives(size, warmth: :deep))
  }

  expect tally.demand(matching.best_plan(drive), Filter {}).waiting
    == tally.demand(before, Filter {}).waiting
}

// A filter, and each age group, size and shortage within it.
fn filters_within(widest: Filter) -> List<Filter> {
  var filters: List<Filter> = [widest]
  for age in AgeGroup.all { filters.push(Filter { ..widest, age }) }
  for size in ClothingSize.all {
    filters.push(Filter { ..widest, size })
    for warmth in Warmth.all { filters.push(Filter { ..widest, size, warmth }) }
  }

  filters
}

// Judges a letter by its text alone, against those whom it asks for and all who wait in the city.
fn expect_true_alone(text: Str, filter: Filter, ours: [Request], in_city: Int) {
  expect text.contains("a part") == (ours.size < in_city)
  expect text.contains("In the whole city, {in_city} requests") == (ours.size < in_city)

  var start = "We can't meet {ours.size} {if ours.size == 1 { "request" } else { "requests" }}"
  if filter.size is some(size) { start += " in size {size.label}" }
  if filter.warmth is some(warmth) { start += " (−{warmth.frost} °C)" }
  expect text.contains("{start} for ")

  names_a_depot = District.all.any(depot => text.contains(depot.title))
  expect names_a_depot == (filter.depot is not none)
  expect text.contains("Gifts go to whoever is first in line in the city") == names_a_depot
  expect text.contains("may go to another district") == names_a_depot
}

test "whatever is chosen, a letter's text is true on its own" {
  set_time_limit(2m)
  number: DriveNumber = each(1, 8)
  plan = matching.best_plan(invent.drive(number))
  (garment, has_every_garment) = (Garment.all[each(0..Garment.all.size)], each(false, true))
  garments: List<Garment> = if has_every_garment { Garment.all } else { [garment] }
  in_city = garments.sum(it => plain.waiting(plan, Filter { garment: it }).size)
  at_depots = District.all.flat_map(depot => filters_within(Filter { garment, depot }))
  for filter in filters_within(Filter { garment }) + at_depots {
    ours = garments.flat_map(it => plain.waiting(plan, Filter { ..filter, garment: it }))
    written = write(plan, filter, has_every_garment: has_every_garment)
    expect (written is none) == ours.is_empty()
    if written is some(letter) {
      expect_true_alone(letter.as_text(:invented(number)), filter, ours, in_city)
    }
  }
}

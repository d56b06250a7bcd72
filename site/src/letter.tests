import ./drive { Drive, Request }
import ./examples { asks }
import ./invent
import ./matching

const small = matching.best_plan(examples.small_drive())

test "a letter for every garment" {
  expect write(small, Filter {}, has_every_garment: true)?.as_text() == """
    Wanted: 4 coats and 1 deel

    We can't meet 5 requests for children in Ulaanbaatar, because nothing left on our shelves fits. 1 of them is urgent.

    Coats:
    - 1 × size 110, for −25 °C
    - 2 × size 122, for −40 °C (1 urgent)
    - 1 × size 122, for −25 °C

    Deels:
    - 1 × size 122, for −25 °C

    One size larger, or a warmer one, will do as well. Please bring what you can to any of our depots.

    We have enough coats in size XL, thank you.

    """
}

test "a depot's letter names its district, and the age of those who wait there" {
  letter = write(small, Filter { depot: :chingeltei }) else panic("two are waiting")
  expect letter.title == "Wanted: 2 coats"
  expect letter.opening.contains("2 requests for children aged 5 to 9 in Chingeltei")
  expect letter.closing[0].ends_with("to the Chingeltei depot.")
}

test "with every garment, a chosen shortage holds for the other garments too" {
  shortage = Filter { size: :cm122, warmth: :deep }
  expect write(small, shortage, has_every_garment: true)?.title == "Wanted: 2 coats"
  expect write(small, Filter { ..shortage, warmth: :winter }, has_every_garment: true)?.title
    == "Wanted: 1 coat and 1 deel"
}

fn opening_for(requests: List<Request>) -> Text? {
  write(matching.best_plan(Drive { requests, donations: [] }), Filter {})?.opening
}

test "the opening counts urgent requests, and not the lines that have them" {
  urgent = asks(:cm122, is_urgent: true)
  expect opening_for([urgent, urgent, asks(:cm122)])?.ends_with("fits. 2 of them are urgent.")
    == true
  expect opening_for([urgent])?.ends_with("fits. It is urgent.") == true
  expect opening_for([asks(:cm122)])?.ends_with("fits.") == true
}

test "the opening only speaks of adults if one is waiting" {
  expect opening_for([asks(:cm86), asks(:cm158)])?.contains("for children in") == true
  expect opening_for([asks(:cm86), asks(:s)])?.contains("for children and adults in") == true
  expect opening_for([asks(:s), asks(:xl)])?.contains("for people aged 15 and over in") == true
}

test "there's no letter if nobody is waiting" {
  expect write(small, Filter { age: :adult }, has_every_garment: true) is none
}

test "more of the sizes that a letter turns away would help nobody" {
  var drive = invent.drive(each(1..=3))
  before = matching.best_plan(drive)
  expect not spare_sizes(before, :coat).is_empty()
  for size in spare_sizes(before, :coat) {
    drive.donations.grow_by(50, examples.gives(size, warmth: :deep))
  }

  expect tally.demand(matching.best_plan(drive), Filter {}).waiting
    == tally.demand(before, Filter {}).waiting
}

expect in_words(["86", "L", "XL"]) == "86, L and XL"

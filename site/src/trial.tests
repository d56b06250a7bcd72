import ./clothes { ClothingSize, Warmth }
import ./filter { Filter }
import ./invent
import ./matching

test "a donation never leaves someone waiting who had been matched" {
  drive = invent.drive(1)
  kind = Kind {
    garment: :coat,
    size: each(:cm110, ClothingSize.cm146),
    warmth: each(:winter, Warmth.deep),
  }

  before = matching.best_plan(drive)
  after = matching.best_plan(added_to(drive, [of_kind(kind, 15, none)]))
  expect after.donations.size == before.donations.size + 15
  for at, promise in before.promised { expect promise is none or after.promised[at] is not none }
}

test "each garment of an answered appeal meets one more request" {
  drive = invent.drive(1)
  before = matching.best_plan(drive)
  appeal = letter.write(before, Filter { depot: :chingeltei }) else panic("fifteen are waiting")
  answer = answering(appeal)
  after = matching.best_plan(added_to(drive, [answer]))
  expect answer.donations.size == 15
  expect after.promised.count(it => it is none) == before.promised.count(it => it is none) - 15
}

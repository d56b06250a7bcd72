// Makes up a drive. It has more of every garment than is asked for, but people mostly give adult
// sizes and autumn weights, and mostly ask for children's sizes that will do for January.
import random { Rng }
import ./clothes { ClothingSize, Garment, Kind, Warmth }
import ./drive { District, Donation, Drive, Request }

// How often something is asked for and how often it's given, compared with others of its sort.
data Odds { asked: F64, given: F64 }

table size_odds(size: ClothingSize) -> Odds {
  :cm86  => Odds { asked: 5.0, given: 9.0 }
  :cm98  => Odds { asked: 7.0, given: 8.0 }
  :cm110 => Odds { asked: 10.0, given: 6.0 }
  :cm122 => Odds { asked: 13.0, given: 5.0 }
  :cm134 => Odds { asked: 13.0, given: 5.0 }
  :cm146 => Odds { asked: 11.0, given: 5.5 }
  :cm158 => Odds { asked: 9.0, given: 7.0 }
  :s     => Odds { asked: 7.0, given: 12.0 }
  :m     => Odds { asked: 9.0, given: 18.0 }
  :l     => Odds { asked: 7.0, given: 16.0 }
  :xl    => Odds { asked: 4.0, given: 10.0 }
}

table warmth_odds(warmth: Warmth) -> Odds {
  :light  => Odds { asked: 16.0, given: 30.0 }
  :winter => Odds { asked: 48.0, given: 44.0 }
  :deep   => Odds { asked: 36.0, given: 26.0 }
}

// The ger districts on the city's edge ask for the most, and the center gives the most.
table district_odds(district: District) -> Odds {
  :songinokhairkhan => Odds { asked: 30.0, given: 9.0 }
  :chingeltei       => Odds { asked: 19.0, given: 9.0 }
  :sukhbaatar       => Odds { asked: 10.0, given: 21.0 }
  :bayanzurkh       => Odds { asked: 25.0, given: 16.0 }
  :bayangol         => Odds { asked: 8.0, given: 20.0 }
  :khan_uul         => Odds { asked: 8.0, given: 25.0 }
}

table fewest_requests(garment: Garment) -> Int {
  :coat     => 600
  :trousers => 260
  :deel     => 140
}

// Those who need the warmest clothes are the likeliest to need them today.
table chance_of_urgency(warmth: Warmth) -> F64 {
  :light  => 0.05
  :winter => 0.18
  :deep   => 0.45
}

// The same number always gives the same drive.
pub fn drive(number: Int) -> Drive {
  claim every request in result.requests { request.handed_over is none }
  claim every donation in result.donations { not donation.is_trial }

  var rng = random.new(number), requests = List<Request>(), donations = List<Donation>()
  for garment in Garment.all {
    asked = fewest_requests(garment) + rng.below(fewest_requests(garment) / 6)
    given = asked * rng.between(115, 130) / 100

    demand = Mix.uneven(edit rng, odds => odds.asked)
    for _ in 0..asked {
      (kind, district) = demand.draw(edit rng, garment)
      requests.push(Request {
        kind,
        district,
        is_urgent: rng.chance(chance_of_urgency(kind.warmth)),
      })
    }

    supply = Mix.uneven(edit rng, odds => odds.given)
    for _ in 0..given {
      (kind, depot) = supply.draw(edit rng, garment)
      donations.push(Donation { kind, depot })
    }
  }

  rng.shuffle(edit requests)
  rng.shuffle(edit donations)
  Drive { requests, donations }
}

// The weights by which one side of a drive is drawn.
type Mix { sizes: List<F64>, warmths: List<F64>, districts: List<F64> }

// The sizes' odds are nudged, so that each drive has shortages of its own.
fn Mix.uneven(edit rng: Rng, side: fn(Odds) -> F64) -> Mix {
  Mix {
    sizes: ClothingSize.all.map(size => side(size_odds(size)) * (0.7 + 0.6 * rng.float())),
    warmths: Warmth.all.map(warmth => side(warmth_odds(warmth))),
    districts: District.all.map(district => side(district_odds(district))),
  }
}

fn Mix.draw(self, edit rng: Rng, garment: Garment) -> (Kind, District) {
  size = ClothingSize.all[pick(edit rng, @sizes)]
  warmth = Warmth.all[pick(edit rng, @warmths)]
  (Kind { garment, size, warmth }, District.all[pick(edit rng, @districts)])
}

fn pick(edit rng: Rng, weights: [F64]) -> Int {
  rng.weighted(weights) else panic("every weight is positive")
}

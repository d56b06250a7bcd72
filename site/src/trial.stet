// A trial is a donation that hasn't been made, added to a drive to see whom it would help.
import ./clothes { Kind }
import ./drive { District, Donation, Drive }
import ./letter { Letter }
import ./needs

pub type Quantity = Int where 1 <= it <= 500, "Try from 1 to 500."

// `helped` is how many more requests were met once it had been added.
pub type Trial {
  pub readonly title: Text,
  pub readonly donations: List<Donation>,
  pub readonly helped: Int = 0,
}
  claim every donation in @donations { donation.is_trial }

pub fn Trial.having_helped(self, helped: Int) -> Trial { Trial { ..self, helped } }

// A trial is left at the chosen depot, or else at the one in the middle of the city.
const central_depot = District.sukhbaatar

pub fn of_kind(kind: Kind, quantity: Quantity, depot: District?) -> Trial {
  claim result.donations.size == quantity
  claim every donation in result.donations { donation.kind == kind and is_left_at(donation, depot) }

  Trial {
    title: "{kind.garment.counted(quantity)}, size {kind.size.label}, {kind.warmth.rating()}",
    donations: List.filled(quantity, Donation {
      kind,
      depot: depot else central_depot,
      is_trial: true,
    }),
  }
}

spec fn is_left_at(donation: Donation, chosen: District?) -> Bool {
  if chosen is some(depot) { donation.depot == depot } else { donation.depot == :sukhbaatar }
}

// The depot comes from the letter, so that no caller can send the answer to another.
pub fn answering(appeal: Letter) -> Trial {
  claim every donation in result.donations { is_left_at(donation, appeal.depot) }
  claim every kind: Kind {
    result.donations.count(donation => donation.kind == kind)
      == letter.lines_of(appeal.sections).sum(need => needs.quantity_of(need, kind))
  }

  depot = appeal.depot else central_depot
  donations = appeal.needs().flat_map(need => {
    List.filled(need.quantity, Donation { kind: need.kind, depot, is_trial: true })
  })

  Trial { title: "An appeal for {donations.size.with_commas()}, answered", donations }
}

pub fn added_to(drive: Drive, trials: [Trial]) -> Drive {
  // A trial only adds stock. Every request, and every real donation, stays where it was.
  claim result.requests == drive.requests and drive.donations.is_prefix_of(result.donations)
  claim result.donations[drive.donations.size..] == trials.flat_map(trial => trial.donations)

  Drive { ..drive, donations: drive.donations + trials.flat_map(trial => trial.donations) }
}

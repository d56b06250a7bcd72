// A trial is a donation that hasn't been made, added to a drive to see whom it would help.
import ./clothes { Kind }
import ./drive { District, Donation, Drive }
import ./needs { Need }

pub type Quantity = Int where 1 <= it <= 500, "Try from 1 to 500."

// `helped` is how many more requests were met once it had been added.
pub data Trial { title: Text, donations: List<Donation>, helped: Int = 0 }

// A trial is left at the chosen depot, or else at the one in the middle of the city.
const central_depot = District.sukhbaatar

pub fn of_kind(kind: Kind, quantity: Quantity, depot: District?) -> Trial {
  Trial {
    title: "{kind.garment.counted(quantity)}, size {kind.size.label}, {kind.warmth.rating()}",
    donations: List.filled(quantity, Donation { kind, depot: depot else central_depot }),
  }
}

pub fn answering(asked: [Need], depot: District?) -> Trial {
  donations = asked.flat_map(need => {
    List.filled(need.quantity, Donation { kind: need.kind, depot: depot else central_depot })
  })

  Trial { title: "An appeal for {donations.size}, answered", donations }
}

pub fn added_to(drive: Drive, trials: [Trial]) -> Drive {
  Drive { ..drive, donations: drive.donations + trials.flat_map(trial => trial.donations) }
}

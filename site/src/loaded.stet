// A drive that came from a file, whose handovers can then be marked and undone on the page.
import ./matching
import ./plan { Plan }
import ./sheet { Sheet }

pub type Loaded { pub readonly name: Text, pub readonly sheet: Sheet }

pub fn Loaded.new(name: Text, sheet: Sheet) -> Loaded { Loaded { name, sheet } }

// Gives a request the garment that the page's plan promises it. That plan may have trials in it.
// Returns false if one of them made room for this, so that it would cost someone a real garment.
pub fn Loaded.hand_over(edit self, shown: Plan, request: Size) -> Bool {
  proved require is_plan_for(shown, @sheet)
  require can_hand_over(shown, request)
  claim if result {
    @sheet.is_marked(old @sheet, request, shown.promised[request])
  } else {
    identical(self, old self)
  }

  claim result or shown.donations.any(donation => donation.is_trial)

  var marked = copy @sheet
  marked.mark(request, shown.promised[request])
  has_trials = shown.donations.size > @sheet.drive.donations.size
  if has_trials and not do_the_same_wait(@sheet, marked) { return false }
  @sheet = marked
  true
}

// This matches the sheets' own drives, as a download does.
pub fn do_the_same_wait(one: Sheet, other: Sheet) -> Bool {
  (first, second) = (matching.best_plan(one.drive), matching.best_plan(other.drive))
  first.promised.map(promise => promise is none) == second.promised.map(promise => promise is none)
}

// The plan has the sheet's requests and donations, and then any trials.
pub spec fn is_plan_for(shown: Plan, sheet: Sheet) -> Bool {
  shown.requests == sheet.drive.requests
    and sheet.drive.donations.is_prefix_of(shown.donations)
    and every at in sheet.drive.donations.size..shown.donations.size {
      shown.donations[at].is_trial
    }
}

// A trial's garment doesn't exist, so nobody can take it home.
pub fn can_hand_over(shown: Plan, request: Size) -> Bool {
  shown.promised.get(request) is some(some(given)) and not shown.donations[given].is_trial
}

pub fn Loaded.undo(edit self, request: Size) {
  require request < @sheet.drive.requests.size
  claim @sheet.is_marked(old @sheet, request, none)

  @sheet.mark(request, none)
}

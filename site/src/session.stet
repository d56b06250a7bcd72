// What the page is showing. The plan follows the drive and its trials, so no filter can change it.
import router
import ./address { DriveNumber }
import ./filter { Filter }
import ./invent
import ./kept_trials
import ./matching
import ./plan { Plan }
import ./sheet { numbered }
import ./trial { Trial }

pub live number = number_in_address()
pub live filter = address.read_filter(name => router.query(name) else "")
pub live trials = kept_trials.of(@number)

pub live sheet = numbered(invent.drive(@number))
pub live plan = match_drive()
live unmet = @plan.promised.count(promise => promise is none)

fn number_in_address() -> DriveNumber {
  claim before router.query(name) { name == "drive" }

  address.read_number(router.query("drive") else "")
}

// The filter is only in the address, and the plan reads nothing of that but the drive's number.
// These claims also cover the live values that it reads, and those that they read.
fn match_drive() -> Plan {
  claim never uses router.query except [number_in_address]
  claim never uses router.url except [number_in_address]
  claim never uses router.Screens except [number_in_address]

  matching.best_plan(trial.added_to(@sheet.drive, @trials))
}

// Choosing a filter changes neither of the two things that the plan follows.
pub fn choose(chosen: Filter) {
  claim never uses kept_trials.keep
  claim before router.step(to) {
    last number_in_address returned current and to.starts_with("?drive={current}&")
  }

  if chosen != @filter { router.step(address.write(number_in_address(), chosen)) }
}

pub fn invent_another() {
  router.step(address.write(address.number_after(@number), Filter { garment: @filter.garment }))
}

// Returns how many more requests are met.
pub fn add_trial(tried: Trial) -> Int {
  (earlier, unmet_before) = (copy @trials, copy @unmet)
  kept_trials.keep(@number, earlier + [tried])
  helped = unmet_before - @unmet
  kept_trials.keep(@number, earlier + [tried.having_helped(helped)])
  helped
}

pub fn undo_trial() {
  var earlier = copy @trials
  _ = earlier.pop()
  kept_trials.keep(@number, earlier)
}

pub fn clear_trials() { kept_trials.keep(@number, []) }

// What the page is showing. The plan follows the drive and its trials, so no filter can change it.
import router
import ./address
import ./filter { Filter }
import ./invent
import ./matching
import ./trial { Trial }

pub live number = address.read_number(router.query("drive") else "")
pub live filter = address.read_filter(name => router.query(name) else "")

// Each drive has trials of its own, so that Back never carries them into another.
var trials_by_drive = Map<Int, List<Trial>>()
pub live trials = @trials_by_drive.get(@number) else []

live invented = invent.drive(@number)
live drive = trial.added_to(@invented, @trials)
pub live plan = matching.best_plan(@drive)
live unmet = @plan.promised.count(promise => promise is none)

pub fn choose(chosen: Filter) {
  if chosen != @filter { router.step(address.write(@number, chosen)) }
}

pub fn invent_another() {
  router.step(address.write(address.number_after(@number), Filter { garment: @filter.garment }))
}

// Returns how many more requests are met.
pub fn add_trial(tried: Trial) -> Int {
  (earlier, unmet_before) = (copy @trials, copy @unmet)
  @trials_by_drive[@number] = earlier + [tried]
  helped = unmet_before - @unmet
  @trials_by_drive[@number] = earlier + [Trial { ..tried, helped }]
  helped
}

pub fn undo_trial() { _ = @trials_by_drive.get_or_insert(@number, []).pop() }

pub fn clear_trials() { @trials_by_drive[@number] = [] }

// What the page is showing. The plan follows the drive and its trials, so no filter can change it.
import router
import ./address { Source }
import ./drive { Drive }
import ./filter { Filter }
import ./invent
import ./kept_file
import ./kept_trials
import ./loaded { Handover, Loaded }
import ./matching
import ./plan { Plan }
import ./sheet { Sheet, numbered }
import ./trial { Trial }

pub live source = source_in_address()
pub live filter = address.read_filter(name => router.query(name) else "")
pub live trials = kept_trials.of(@source)

// Just one of these three is true. The page needs a file after a reload, or from a link, when the
// address asks for one that it doesn't have.
pub live is_invented = @source != :file
pub live is_loaded = @source == :file and kept_file.loaded is not none
pub live needs_file = @source == :file and kept_file.loaded is none

pub live sheet: Sheet = match @source {
  :invented(number) => numbered(invent.drive(number))
  :file => kept_file.loaded?.sheet else numbered(Drive { requests: [], donations: [] })
}

// These are the loaded drive's, whichever drive is showing.
pub live file_name: Text? = kept_file.loaded?.name
pub live undone: Handover? = kept_file.loaded?.undone
pub live changes = kept_file.loaded?.changes() else 0

live drive = trial.added_to(@sheet.drive, @trials)
pub live plan = match_drive()
live unmet = @plan.promised.count(promise => promise is none)

fn source_in_address() -> Source {
  claim before router.query(name) { name == "drive" }

  address.read_source(router.query("drive") else "")
}

// The filter is only in the address, and the plan reads nothing of that but which drive it is.
// These claims also cover the live values that it reads, and those that they read.
fn match_drive() -> Plan {
  claim never uses router.query except [source_in_address]
  claim never uses router.url except [source_in_address]
  claim never uses router.Screens except [source_in_address]

  matching.best_plan(@drive)
}

// Choosing a filter changes none of the three things that the plan follows.
pub fn choose(chosen: Filter) {
  claim never uses kept_trials.keep
  claim never uses kept_file.keep
  claim before router.step(to) {
    last source_in_address returned current and to.starts_with("?drive={current.word()}&")
  }

  if chosen != @filter { router.step(address.write(source_in_address(), chosen)) }
}

pub fn invent_another() {
  :invented(number) = @source else panic("the page is showing an invented drive")
  show(:invented(address.number_after(number)))
}

pub fn show_invented() { show(:invented(1)) }

pub fn show_file() { show(:file) }

// Going to another drive keeps the garment, and clears the other filters.
fn show(next: Source) {
  router.step(address.write(next, Filter { garment: @filter.garment }))
}

pub fn load(name: Text, read: Sheet) {
  // If the page was asking for this file, the filter in its address is kept, as a link's would be.
  // If there's no filter to clear, a step to the same place would only give Back nothing to undo.
  keeps_address = @needs_file or @is_loaded and not @filter.is_narrowed()
  kept_file.keep(Loaded(name, read))
  kept_trials.keep(:file, [])
  if not keeps_address { show_file() }
}

// Returns false, and changes nothing, if it's only a trial that makes room for this.
pub fn hand_over(request: Size) -> Bool {
  var file = file_shown()
  if not file.hand_over(@plan, request) { return false }
  keep_handovers(file)
  true
}

pub fn undo_handover(request: Size) {
  var file = file_shown()
  file.undo(request)
  keep_handovers(file)
}

pub fn put_back_handover() {
  var file = file_shown()
  file.put_back()
  keep_handovers(file)
}

// How many a trial helps depends on the handovers, so each one is tried again.
fn keep_handovers(file: Loaded) {
  earlier = copy @trials
  kept_file.keep(file)
  clear_trials()
  for tried in earlier { _ = add_trial(tried) }
}

// Returns the loaded drive's sheet, whichever drive is showing, and counts its changes as saved.
pub fn sheet_to_download() -> Sheet {
  var file = copy kept_file.loaded else panic("it's only offered while a file is loaded")
  file.note_download()
  kept_file.keep(file)
  file.sheet
}

fn file_shown() -> Loaded {
  (:file, some(file)) = (@source, kept_file.loaded) else panic("the page is showing a file")
  file
}

// Returns how many more requests are met.
pub fn add_trial(tried: Trial) -> Int {
  (earlier, unmet_before) = (copy @trials, copy @unmet)

  // Only the page's one plan can say how many it helps, and that follows the trials that are kept.
  // So the trial is kept once to be matched, and then again with its count.
  kept_trials.keep(@source, earlier + [tried])
  helped = unmet_before - @unmet
  kept_trials.keep(@source, earlier + [tried.having_helped(helped)])
  helped
}

pub fn undo_trial() {
  var earlier = copy @trials
  _ = earlier.pop()
  kept_trials.keep(@source, earlier)
}

pub fn clear_trials() { kept_trials.keep(@source, []) }

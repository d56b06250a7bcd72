// A drive that came from a file, whose handovers can then be marked and undone on the page.
import ./drive { Request }
import ./matching
import ./optimal { have_same_waiting, is_fair }
import ./plan { Plan }
import ./sheet { Sheet }

pub data Handover { request: Size, garment: Size }

pub type Loaded {
  pub readonly name: Text,
  pub readonly sheet: Sheet,
  // Each request's handover when the drive was last loaded or downloaded.
  pub readonly saved: List<Size?>,
  // The mark that the last press took off, if that was an Undo.
  pub readonly undone: Handover? = none,
}
  claim @saved.size == @sheet.drive.requests.size
  // So putting it back can't replace a mark, or take a garment that has since gone to another.
  claim if @undone is some(mark) { is_open(mark, @sheet) }

spec fn is_open(mark: Handover, sheet: Sheet) -> Bool {
  sheet.drive.requests.get(mark.request) is some(request)
    and sheet.drive.donations.get(mark.garment) is some(donation)
    and request.handed_over is none
    and donation.kind.fits(request.kind)
    and every other in sheet.drive.requests { other.handed_over != mark.garment }
}

pub fn Loaded.new(name: Text, sheet: Sheet) -> Loaded {
  claim result.name == name and result.sheet == sheet and result.undone is none
  claim every at, request in sheet.drive.requests { result.saved[at] == request.handed_over }

  Loaded { name, sheet, saved: sheet.drive.requests.map(request => request.handed_over) }
}

// From here on, changes are counted from the download.
pub fn Loaded.note_download(edit self) {
  claim @name == old @name and @sheet == old @sheet and @undone == old @undone
  claim every at, request in @sheet.drive.requests { @saved[at] == request.handed_over }

  @saved = @sheet.drive.requests.map(request => request.handed_over)
}

// How many requests have a handover that no file has yet, or have lost one that a file still has.
pub fn Loaded.changes(self) -> Int {
  spec requests = @sheet.drive.requests
  claim result == range_list(0, requests.size).count(at => requests[at].handed_over != @saved[at])

  // So the page is never silent while a reload would lose something.
  claim (result == 0) == every at, request in requests { request.handed_over == @saved[at] }

  var count = 0
  for at, request in @sheet.drive.requests {
    if request.handed_over != @saved[at] { count += 1 }
  }

  count
}

// Gives a request the garment that the page's plan promises it. That plan may have trials in it.
// Returns false if one of them made room for this, so that it would cost someone a real garment.
pub fn Loaded.hand_over(edit self, shown: Plan, request: Size) -> Bool {
  require is_plan_for(shown, @sheet) and can_hand_over(shown, request)
  claim if result {
    @sheet.is_marked(old @sheet, request, shown.promised[request]) and @undone is none
  } else {
    identical(self, old self)
  }

  claim @saved == old @saved

  // It's only refused during a trial, and only if it would change who waits without that.
  spec handed = Request { ..shown.requests[request], handed_over: shown.promised[request] }
  spec if_marked = shown.requests.with_item_at(request, handed)
  claim result or shown.donations.any(donation => donation.is_trial)
  claim result or not have_same_waiting(shown.requests, if_marked, @sheet.drive.donations)

  // It never changes who is waiting, with the trials or without them.
  claim if result and is_fair(shown) {
    have_same_waiting(shown.requests, @sheet.drive.requests, shown.donations)
      and have_same_waiting(shown.requests, @sheet.drive.requests, @sheet.drive.donations)
  }

  var marked = copy @sheet
  marked.mark(request, shown.promised[request])
  proof if is_fair(shown) { optimal.promises_can_be_kept(shown, marked.drive.requests) }
  has_trials = shown.donations.size > @sheet.drive.donations.size
  if has_trials and not wait_alike(@sheet, marked) { return false }
  (@sheet, @undone) = (marked, none)
  true
}

// This matches the sheets' own drives, as a download does.
pub fn wait_alike(one: Sheet, other: Sheet) -> Bool {
  proved require one.drive.donations == other.drive.donations
  proved require one.drive.requests.size == other.drive.requests.size
  claim result == have_same_waiting(one.drive.requests, other.drive.requests, one.drive.donations)

  (first, second) = (matching.best_plan(one.drive), matching.best_plan(other.drive))
  for at, promise in first.promised {
    if (promise is none) != (second.promised[at] is none) { return false }
  }

  proof optimal.one_plan_tells(first, second)
  true
}

// The plan has the sheet's requests and donations, and then any trials.
fn is_plan_for(shown: Plan, sheet: Sheet) -> Bool {
  real = sheet.drive.donations
  shown.requests == sheet.drive.requests
    and real.size <= shown.donations.size
    and shown.donations[..real.size] == real
    and shown.donations[real.size..].all(donation => donation.is_trial)
}

// A trial's garment doesn't exist, so nobody can take it home.
pub fn can_hand_over(shown: Plan, request: Size) -> Bool {
  shown.promised.get(request) is some(some(given)) and not shown.donations[given].is_trial
}

pub fn Loaded.undo(edit self, request: Size) {
  require @sheet.drive.requests.get(request)?.handed_over is not none
  claim @sheet.is_marked(old @sheet, request, none) and @saved == old @saved
  claim @undone is some(mark)
    and mark.request == request
    and mark.garment == (old @sheet).drive.requests[request].handed_over

  garment = @sheet.drive.requests[request].handed_over else panic("it was handed over")
  @sheet.mark(request, none)
  @undone = Handover { request, garment }
}

// Unlike handing over, this may make someone wait, as the same mark in a file would.
pub fn Loaded.put_back(edit self) {
  require @undone is not none
  claim old @undone is some(mark) and @sheet.is_marked(old @sheet, mark.request, mark.garment)
  claim @undone is none and @saved == old @saved

  mark = @undone.take() else panic("there's a mark to put back")
  @sheet.mark(mark.request, mark.garment)
}

spec fn undone_and_put_back(file: Loaded, request: Size) -> Loaded {
  require file.sheet.drive.requests.get(request)?.handed_over is not none

  var after = file
  after.undo(request)
  after.put_back()
  after
}

// A mistaken Undo needn't cost anything, whatever the matching has done with the garment since.
pub proof fn undo_can_be_put_right(file: Loaded, request: Size) {
  require file.sheet.drive.requests.get(request)?.handed_over is not none
  claim undone_and_put_back(file, request).sheet == file.sheet
  claim undone_and_put_back(file, request).saved == file.saved
}

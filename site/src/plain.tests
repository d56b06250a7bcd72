// A slow and plain account of what a filter shows, written from the brief. It calls none of the
// page's own filters or tallies, so that a slip in those can't be in both.
import ./clothes { ClothingSize, Garment, Kind, Warmth }
import ./drive { Donation, Request }
import ./filter { Filter }
import ./plan { Plan }

pub fn is_chosen(filter: Filter, request: Request) -> Bool {
  request.kind.garment == filter.garment
    and request.district == (filter.depot else request.district)
    and request.kind.size.age == (filter.age else request.kind.size.age)
    and request.kind.size == (filter.size else request.kind.size)
    and request.kind.warmth == (filter.warmth else request.kind.warmth)
}

// Stock is in view if it's at the chosen depot, and someone in a chosen size could wear it.
fn is_in_stock(filter: Filter, donation: Donation) -> Bool {
  (size, warmth) = (donation.kind.size, donation.kind.warmth)
  wearers = [size, ClothingSize.all[max(Int(size) - 1, 0)]]
  donation.kind.garment == filter.garment
    and donation.depot == (filter.depot else donation.depot)
    and warmth.frost >= (filter.warmth else warmth).frost
    and wearers.any(it => it == (filter.size else it) and it.age == (filter.age else it.age))
}

pub data Counts {
  asked: Int = 0,
  size_up: Int = 0,
  handed_over: Int = 0,
  waiting: Int = 0,
  urgent: Int = 0,
  stock: Int = 0,
  to_others: Int = 0,
  spare: Int = 0,
}

// Counts the filter's requests and stock of just those kinds that pass a test.
pub fn count(plan: Plan, filter: Filter, is_counted: fn(Kind) -> Bool) -> Counts {
  var counts = Counts {}, takers = Map<Size, Request>()
  for at, request in plan.requests {
    if plan.promised[at] is some(given) { takers[given] = request }
    if not (is_chosen(filter, request) and is_counted(request.kind)) { continue }
    counts.asked += 1
    counts.handed_over += Int(request.handed_over is not none)
    if plan.promised[at] is some(given) {
      counts.size_up += Int(plan.donations[given].kind.size != request.kind.size)
    } else {
      counts.waiting += 1
      counts.urgent += Int(request.is_urgent)
    }
  }

  for at, donation in plan.donations {
    if not (is_in_stock(filter, donation) and is_counted(donation.kind)) { continue }
    counts.stock += 1
    if takers.get(at) is some(taker) {
      counts.to_others += Int(not is_chosen(filter, taker))
    } else {
      counts.spare += 1
    }
  }

  counts
}

// Each request in the filter, as its row of the table should read.
pub fn rows(plan: Plan, filter: Filter, is_loaded: Bool = false) -> List<Text> {
  var found = List<Text>()
  for at, request in plan.requests {
    if not is_chosen(filter, request) { continue }
    outcome = if plan.promised[at] is some(given) {
      (kind, depot) = (plan.donations[given].kind, plan.donations[given].depot)
      var status = if kind.size == request.kind.size { "Matched" } else { "A size up" }
      if request.handed_over == given { status = "Handed over" }
      is_unnumbered = is_loaded and plan.donations[given].is_trial
      id = if is_unnumbered { "Trial garment" } else { "G{(given + 1).zero_pad(4)}" }
      var button = if request.handed_over is none { " Hand over" } else { " Undo" }
      if not is_loaded or plan.donations[given].is_trial { button = "" }
      "{status} {id}: {kind.size.label}, −{kind.warmth.frost} °C {depot.title}{button}"
    } else {
      "Waiting"
    }

    priority = if request.is_urgent { "Urgent" } else { "Ordinary" }
    asked = "{request.kind.size.label} −{request.kind.warmth.frost} °C {request.district.title}"
    found.push("R{(at + 1).zero_pad(4)} {asked} {priority} {outcome}")
  }

  found
}

pub fn waiting(plan: Plan, filter: Filter) -> List<Request> {
  var found = List<Request>()
  for at, request in plan.requests {
    if is_chosen(filter, request) and plan.promised[at] is none { found.push(request) }
  }

  found
}

// Each promised garment that would fit someone who waits in the filter, and who was promised it.
pub fn contested(plan: Plan, filter: Filter) -> List<(Kind, Request)> {
  unmet = waiting(plan, filter)
  var found = List<(Kind, Request)>()
  for at, request in plan.requests {
    given = plan.promised[at] else continue
    kind = plan.donations[given].kind
    if unmet.any(other => kind.fits(other.kind)) { found.push((kind, request)) }
  }

  found
}

// The competition only names a warmth if a size is chosen.
pub fn bracket_name(filter: Filter, kind: Kind) -> Text {
  "Size {kind.size.label}" + if filter.size is none { "" } else { ", −{kind.warmth.frost} °C" }
}

// The lines that an appeal for one garment should have, as they're copied.
pub fn appeal_lines(plan: Plan, filter: Filter) -> List<Text> {
  unmet = waiting(plan, filter)
  var lines = List<Text>()
  for size in ClothingSize.all {
    for warmth in [Warmth.deep, :winter, :light] {
      alike = unmet.filter(request => request.kind.size == size and request.kind.warmth == warmth)
      if alike.is_empty() { continue }
      urgent = alike.count(request => request.is_urgent)
      note = if urgent > 0 { " ({urgent} urgent)" } else { "" }
      lines.push("- {alike.size} × size {size.label}, for −{warmth.frost} °C{note}")
    }
  }

  lines
}

pub fn as_shown(line: Text) -> Text { line[2..].replace("(", "").replace(")", "") }

// One of each sort of choice, alone and together, where somebody in the first drive is waiting.
pub const filters: List<Filter> = [
  Filter {},
  Filter { garment: :trousers },
  Filter { garment: :deel, depot: :songinokhairkhan },
  Filter { age: :primary },
  Filter { age: :under_five, depot: :chingeltei },
  Filter { size: :cm134 },
  Filter { size: :cm122, warmth: :deep },
  Filter { garment: :trousers, age: :primary, depot: :bayanzurkh, size: :cm122, warmth: :winter },
]

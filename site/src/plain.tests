// A slow and plain account of what a filter shows, written from the brief. It calls none of the
// page's own filters or tallies, so that a slip in those can't be in both.
import ./clothes { ClothingSize, Garment, Kind, Warmth }
import ./drive { Request }
import ./filter { Filter }
import ./plan { Plan }

pub fn is_chosen(filter: Filter, request: Request) -> Bool {
  request.kind.garment == filter.garment
    and request.district == (filter.depot else request.district)
    and request.kind.size.age == (filter.age else request.kind.size.age)
    and request.kind.size == (filter.size else request.kind.size)
    and request.kind.warmth == (filter.warmth else request.kind.warmth)
}

pub fn waiting(plan: Plan, filter: Filter) -> List<Request> {
  var found = List<Request>()
  for at, request in plan.requests {
    if is_chosen(filter, request) and plan.promised[at] is none { found.push(request) }
  }

  found
}

// The lines that an appeal for one garment should have, as they're copied.
pub fn appeal_lines(plan: Plan, filter: Filter) -> List<Text> {
  unmet = waiting(plan, filter)
  var lines = List<Text>()
  for size in ClothingSize.all {
    for warmth in [Warmth.deep, :winter, :light] {
      alike = unmet.filter(request => request.kind.size == size and request.kind.warmth == warmth)
      if alike.is_empty() { continue }
      urgent = alike.count(request => request.is_urgent)
      note = if urgent > 0 { " ({urgent} urgent)" } else { "" }
      lines.push("- {alike.size} × size {size.label}, for −{warmth.frost} °C{note}")
    }
  }

  lines
}

// One of each sort of choice, alone and together, where somebody in the first drive is waiting.
pub const filters: List<Filter> = [
  Filter {},
  Filter { garment: :trousers },
  Filter { garment: :deel, depot: :songinokhairkhan },
  Filter { age: :primary },
  Filter { age: :under_five, depot: :chingeltei },
  Filter { size: :cm134 },
  Filter { size: :cm122, warmth: :deep },
  Filter { garment: :trousers, age: :primary, depot: :bayanzurkh, size: :cm122, warmth: :winter },
]

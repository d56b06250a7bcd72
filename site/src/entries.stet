// What the table of requests says of each one.
import fields
import ./clothes { ClothingSize }
import ./filter { Filter }
import ./loaded
import ./plan { Plan }
import ./sheet { Sheet, serial }

pub table Status | label: Str    | tone: Literal {
  waiting        | "Waiting"     | "danger"
  size_up        | "A size up"   | "primary"
  matched        | "Matched"     | "success"
  handed_over    | "Handed over" | "handed-over"
}

// `position` is the request's place in the drive, and `request` is its id.
pub data Entry {
  position: Size,
  request: Text,
  size: ClothingSize,
  warmth: Text,
  district: Text,
  priority: Text,
  status: Status,
  garment: Text = "",
  depot: Text = "",
  has_real_garment: Bool = false,
}

pub Entry is fields.Fields

// The plan is the sheet's, with any trials.
pub fn of(sheet: Sheet, plan: Plan, filter: Filter, is_loaded: Bool) -> List<Entry> {
  var entries = List<Entry>()
  for at, request in plan.requests {
    if filter.has_request(request) { entries.push(entry_for(sheet, plan, at, is_loaded)) }
  }

  entries
}

fn entry_for(sheet: Sheet, plan: Plan, at: Size, is_loaded: Bool) -> Entry {
  // A press goes by the position, so that has to be of the request whose id is shown.
  claim result.position == at and result.request == sheet.request_ids[at]

  request = plan.requests[at]
  waiting = Entry {
    position: at,
    request: sheet.request_ids[at],
    size: request.kind.size,
    warmth: request.kind.warmth.rating(),
    district: request.district.title,
    priority: if request.is_urgent { "Urgent" } else { "Ordinary" },
    status: :waiting,
  }

  promised = plan.promised[at] else return waiting
  (kind, depot) = (plan.donations[promised].kind, plan.donations[promised].depot)
  Entry {
    ..waiting,
    status: if request.handed_over is not none {
      :handed_over
    } else if kind.size == request.kind.size {
      :matched
    } else {
      :size_up
    },
    garment: "{garment_id(sheet, promised, is_loaded)}: {kind.size.label}, {kind.warmth.rating()}",
    depot: depot.title,
    has_real_garment: loaded.can_hand_over(plan, at),
  }
}

// Trial garments come after the sheet's own. Numbering them could repeat one of a file's ids.
fn garment_id(sheet: Sheet, at: Size, is_loaded: Bool) -> Text {
  if sheet.donation_ids.get(at) is some(id) { return id }
  if is_loaded { "Trial garment" } else { serial("G", at) }
}

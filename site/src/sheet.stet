// A drive as its spreadsheet has it, with an id for each request and donation. It has room for
// nothing else that was in a file, and for no trial.
import ./drive { Drive, Request, are_sound_handovers }

pub type Sheet {
  pub readonly drive: Drive,
  pub readonly request_ids: List<Text>,
  pub readonly donation_ids: List<Text>,
}
  claim @request_ids.size == @drive.requests.size and @donation_ids.size == @drive.donations.size
  claim is_fit_for_a_sheet(@drive)

pub spec fn is_fit_for_a_sheet(drive: Drive) -> Bool {
  are_sound_handovers(drive.requests, drive.donations)
    and every donation in drive.donations { not donation.is_trial }
}

pub fn Sheet.new(drive: Drive, request_ids: List<Text>, donation_ids: List<Text>) -> Sheet {
  proved require request_ids.size == drive.requests.size
  proved require donation_ids.size == drive.donations.size
  proved require is_fit_for_a_sheet(drive)

  Sheet { drive, request_ids, donation_ids }
}

// Sets what one request has been handed, as its last two cells in a file would.
pub fn Sheet.mark(edit self, request: Size, handed_over: Size?) {
  proved require request < @drive.requests.size
  proved require if handed_over is some(given) {
    given < @drive.donations.size
      and @drive.donations[given].kind.fits(@drive.requests[request].kind)
      and every at, other in @drive.requests { at == request or other.handed_over != given }
  }

  claim @is_marked(old self, request, handed_over)

  @drive.requests[request].handed_over = handed_over
}

// This is the earlier sheet with that one handover, and with nothing else changed.
pub spec fn Sheet.is_marked(self, earlier: Sheet, request: Size, handed_over: Size?) -> Bool {
  earlier.drive.requests.get(request) is some(asked)
    and @drive.requests
      == earlier.drive.requests.with_item_at(request, Request { ..asked, handed_over })
    and @drive.donations == earlier.drive.donations
    and @request_ids == earlier.request_ids
    and @donation_ids == earlier.donation_ids
}

// Gives an invented drive its ids, from R0001 and G0001.
pub fn numbered(drive: Drive) -> Sheet {
  proved require is_fit_for_a_sheet(drive)

  Sheet {
    drive,
    request_ids: List.filled_by(drive.requests.size, at => serial("R", at)),
    donation_ids: List.filled_by(drive.donations.size, at => serial("G", at)),
  }
}

pub fn serial(letter: Str, at: Int) -> Text { "{letter}{(at + 1).zero_pad(4)}" }

// Writes a drive and its plan as a file that a spreadsheet can open, and that can be loaded again.
import csv
import ./clothes { Kind }
import ./drive { District }
import ./matching
import ./plan { Plan }
import ./sheet { Column, Sheet }

// This matches the sheet's own drive, so no trial or filter can reach the file.
pub fn text(sheet: Sheet) -> Text {
  plan = matching.best_plan(sheet.drive)

  // A spreadsheet would turn an id such as 007 or 1-2 into a number or a date, so that gets a '.
  formats: List<csv.ColumnFormat> =
    Column.all.map(column => if column is :id | :promised { :words } else { :general })
  var writer = csv.Writer.for_people(',', formats)
  writer.write_row(Column.all.map(column => Text(column.heading)) + ["from_depot"])
  for at in 0..plan.requests.size { writer.write_row(request_row(sheet, plan, at)) }
  for at, donation in sheet.drive.donations {
    cells = first_cells("donation", sheet.donation_ids[at], donation.kind, donation.depot)
    writer.write_row(cells + ["", "", "", ""])
  }

  // Without a byte-order mark, Excel garbles the ü in Sükhbaatar.
  "\u{feff}{writer.take_text()}"
}

fn request_row(sheet: Sheet, plan: Plan, at: Size) -> List<Text> {
  proved require plan.requests == sheet.drive.requests and plan.donations == sheet.drive.donations
  proved require at < plan.requests.size
  claim result.size == 10 and result[1] == sheet.request_ids[at]
  claim (result[8] == "yes") == (sheet.drive.requests[at].handed_over is not none)

  // Whatever is promised is one of the sheet's own donations, which are never a trial's.
  claim if plan.promised[at] is some(given) {
    result[7] == sheet.donation_ids[given]
      and result[9] == sheet.drive.donations[given].depot.title
      and not sheet.drive.donations[given].is_trial
  } else {
    result[7] == "" and result[9] == ""
  }

  request = plan.requests[at]
  first_cells("request", sheet.request_ids[at], request.kind, request.district) + [
    yes_or_no(request.is_urgent),
    if plan.promised[at] is some(given) { sheet.donation_ids[given] } else { "" },
    yes_or_no(request.handed_over is not none),
    if plan.promised[at] is some(given) { plan.donations[given].depot.title } else { "" },
  ]
}

// The warmth has a plain hyphen, which a spreadsheet reads as a minus.
fn first_cells(row_type: Str, id: Str, kind: Kind, district: District) -> List<Text> {
  [row_type, id, kind.garment.name, kind.size.label, "-{kind.warmth.frost}", district.title]
}

fn yes_or_no(is_so: Bool) -> Text {
  if is_so { "yes" } else { "no" }
}

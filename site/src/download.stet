// Writes a drive and its plan as a file that a spreadsheet can open, and that can be loaded again.
import csv
import ./clothes { Kind }
import ./drive { District }
import ./layout { Column }
import ./matching
import ./plan { Plan }
import ./sheet { Sheet }

// This matches the sheet's own drive, so no trial or filter can reach the file.
pub fn text(sheet: Sheet) -> Text {
  plan = matching.best_plan(sheet.drive)

  // A spreadsheet would turn an id such as 007 or 1-2 into a number or a date, so that gets a '.
  formats: List<csv.ColumnFormat> =
    Column.all.map(column => if column.holds_an_id { :words } else { :general })
  var writer = csv.Writer.for_people(',', formats)
  writer.write_row(Column.all.map(column => Text(column.heading)))
  for at in 0..plan.requests.size { writer.write_row(request_row(sheet, plan, at)) }
  for at, donation in sheet.drive.donations {
    id = sheet.donation_ids[at]
    writer.write_row(
      Column.all.map(column => shared_cell(column, "donation", id, donation.kind, donation.depot))
    )
  }

  // Without a byte-order mark, Excel garbles the ü in Sükhbaatar.
  "\u{feff}{writer.take_text()}"
}

spec fn under(row: [Text], column: Column) -> Text? { row.get(Int(column)) }

fn request_row(sheet: Sheet, plan: Plan, at: Size) -> List<Text> {
  proved require plan.requests == sheet.drive.requests and plan.donations == sheet.drive.donations
  proved require at < plan.requests.size
  claim result.size == Column.all.size and under(result, :id) == sheet.request_ids[at]
  claim (under(result, :handed_over) == "yes") == (sheet.drive.requests[at].handed_over is not none)

  // Whatever is promised is one of the sheet's own donations, which are never a trial's.
  claim if plan.promised[at] is some(given) {
    under(result, :promised) == sheet.donation_ids[given]
      and under(result, :from_depot) == sheet.drive.donations[given].depot.title
      and not sheet.drive.donations[given].is_trial
  } else {
    under(result, :promised) == "" and under(result, :from_depot) == ""
  }

  (request, promised) = (plan.requests[at], plan.promised[at])
  Column.all.map(column => match column {
    :urgent => yes_or_no(request.is_urgent)
    :promised => if promised is some(given) { sheet.donation_ids[given] } else { "" }
    :handed_over => yes_or_no(request.handed_over is not none)
    :from_depot => if promised is some(given) { plan.donations[given].depot.title } else { "" }
    else => shared_cell(column, "request", sheet.request_ids[at], request.kind, request.district)
  })
}

// Fills the columns that requests and donations both have, and leaves the others blank.
fn shared_cell(column: Column, row_type: Str, id: Str, kind: Kind, district: District) -> Text {
  match column {
    :row_type => row_type
    :id => id
    :garment => kind.garment.name
    :size => kind.size.label
    // This has a plain hyphen, which a spreadsheet reads as a minus.
    :warmth => "-{kind.warmth.frost}"
    :district => district.title
    :urgent | :promised | :handed_over | :from_depot => ""
  }
}

fn yes_or_no(is_so: Bool) -> Text {
  if is_so { "yes" } else { "no" }
}

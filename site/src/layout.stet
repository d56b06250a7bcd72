// How a drive's file is laid out. Loading, the download and the page's guide all go by this.
import ./clothes { ClothingSize, Garment, Warmth }
import ./drive { District }
import ./prose

pub const most_rows = 10_000
pub const longest_id = 20

// A refusal lists no more faults than this.
pub const most_faults = 10

// Loading ignores a column that's only written, as it does one that isn't ours.
pub type Role = required | optional | only_written

// A download has the columns in this order.
pub table Column | heading: Str  | role: Role    | holds_an_id: Bool {
  row_type       | "type"        | :required     | false
  id             | "id"          | :required     | true
  garment        | "garment"     | :required     | false
  size           | "size"        | :required     | false
  warmth         | "warmth"      | :required     | false
  district       | "district"    | :required     | false
  urgent         | "urgent"      | :optional     | false
  promised       | "promised"    | :optional     | true
  handed_over    | "handed_over" | :optional     | false
  from_depot     | "from_depot"  | :only_written | false
}

pub const read_columns = Column.all.filter(column => column.role != :only_written)

// The guide and the reasons for a refusal both use these words.
pub fn Column.holds(self) -> Text {
  match self {
    :row_type => "request or donation"
    :id => "1 to {longest_id} letters, digits or inner hyphens"
    :garment => prose.with_or(Garment.all.map(garment => Text(garment.name)))
    :size => prose.with_or(ClothingSize.all.map(size => Text(size.label)))
    :warmth => prose.with_or(Warmth.all.map(warmth => "-{warmth.frost}"))
    :district | :from_depot => prose.with_or(District.all.map(district => Text(district.title)))
    :urgent | :handed_over => "yes, no or blank"
    :promised => "a donation's id, or blank"
  }
}

// What the guide adds to those words.
pub table remark(column: Column) -> Str {
  :id                     => ", on no other row"
  :district               => ". For a donation, its depot"
  :urgent or :handed_over => ", which means no"
  :promised               => ". It only counts once it's handed over"
  else                    => ""
}

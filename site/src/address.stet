// The page's address says which drive is showing, and holds the filter, so that Back undoes a
// click, and a link shows someone else the same thing.
import ./clothes { AgeGroup, ClothingSize, Garment, Warmth }
import ./drive { District }
import ./filter { Filter }

pub type DriveNumber = Int where 1 <= it <= 9999

// Where the drive comes from. Of a file, the address only says that there is one.
pub type Source = invented(DriveNumber) | file

pub fn Source.word(self) -> Text {
  match self {
    :invented(number) => "{number}"
    :file => "file"
  }
}

pub fn read_source(text: Str) -> Source {
  claim every number: DriveNumber {
    if text == "{number}" { result == :invented(number) }
  }

  claim (result == :file) == (text == "file")
  claim every source: Source {
    if text == source.word() { result == source }
  }

  if text == "file" { :file } else { :invented(DriveNumber.of(text.to_int() else 1) else 1) }
}

pub fn number_after(number: DriveNumber) -> DriveNumber { DriveNumber.of(number + 1) else 1 }

// An address may have been edited by hand, so any part that makes no sense is left out.
pub fn read_filter(part: fn(Str) -> Text) -> Filter {
  filter = Filter {
    garment: Garment.from_name(part("garment")) else :coat,
    age: AgeGroup.from_name(part("age")),
    depot: District.from_name(part("depot")),
  }

  size = ClothingSize.from_name(part("size")) else return filter
  filter.toggle_size(size, warmth: Warmth.from_name(part("warmth")))
}

pub fn write(source: Source, filter: Filter) -> Href {
  // Whatever the filter, the drive comes first, and so is the one that's read back.
  claim result.starts_with("?drive={source.word()}&")

  var query = "?drive={source.word()}&garment={filter.garment.name}"
  if filter.age is some(age) { query += "&age={age.name}" }
  if filter.depot is some(depot) { query += "&depot={depot.name}" }
  if filter.size is some(size) { query += "&size={size.name}" }
  if filter.warmth is some(warmth) { query += "&warmth={warmth.name}" }
  safe_href(query) else panic("a query of plain names is a safe address")
}

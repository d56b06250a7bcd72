// Reads what a person has put in one cell, once the spaces around it are gone.
import unicode
import ./clothes { ClothingSize, Garment, Warmth }
import ./drive { District }
import ./layout { longest_id }

pub type RowType = request | donation

// Returns what a heading is known by, so that "Handed over" is the same as "handed_over".
pub fn heading(cell: Str) -> Text {
  var kept = ""
  for char in cell.chars {
    if not is_space_or_punctuation(char) { kept.push_char(char.lower_ascii()) }
  }

  kept
}

// Every mark on an English keyboard counts, though Unicode calls some, such as +, symbols.
fn is_space_or_punctuation(char: Char) -> Bool {
  if char.utf8_size() == 1 { return not (unicode.is_letter(char) or char.is_digit()) }
  category = unicode.category(char)
  category.label.starts_with("P") or category is :space_separator | :format
}

pub fn row_type(cell: Str) -> RowType? { RowType.from_name(cell.lower_ascii()) }

// The letters may be of any alphabet, since a sheet may be kept in Mongolian.
pub fn is_id(cell: Str) -> Bool {
  for char in cell.chars {
    if not (unicode.is_letter(char) or unicode.is_digit(char) or char == '-') { return false }
  }

  1 <= cell.char_count() <= longest_id and not cell.starts_with("-") and not cell.ends_with("-")
}

pub fn garment(cell: Str) -> Garment? { Garment.from_name(cell.lower_ascii()) }

pub fn size(cell: Str) -> ClothingSize? {
  ClothingSize.all.first_where(size => cell.equals_no_case_ascii(size.label))
}

pub fn warmth(cell: Str) -> Warmth? {
  degrees = try (cell.strip_prefix("-") else cell.strip_prefix("−"))
  Warmth.all.first_where(warmth => degrees == "{warmth.frost}")
}

pub fn district(cell: Str) -> District? {
  name = plain_spelling(cell)
  District.all.first_where(district => plain_spelling(district.title) == name)
}

// Some systems write ü as a u and then its two dots.
fn plain_spelling(name: Str) -> Text {
  name.lower_ascii().replace("ü", "u").replace("Ü", "u").replace("u\u{308}", "u")
}

pub fn yes_or_no(cell: Str) -> Bool? {
  match cell.lower_ascii() {
    "yes" => true
    "no" | "" => false
    else => none
  }
}

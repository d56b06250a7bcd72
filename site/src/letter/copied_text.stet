// A letter as plain text, to copy or to download. The spec functions here spell it out apart
// from the code that writes it.
part of letter

spec fn disclaimer(source: Source) -> [u8] {
  :invented(number) = source else return []
  "\n\nThis isn't a real appeal. It's for invented drive no. "
    + signed_decimal(number)
    + ", and only the places are real."
}

// The text leaves the page, so it has to say for itself if it's invented.
pub fn Letter.as_text(self, source: Source) -> Text {
  // The text has every line of every section, once and with its own figures, and no other.
  claim result
    == @title
      + disclaimer(source)
      + "\n\n"
      + @opening
      + (if @wider_need is some(words) { "\n\n" + words } else { "" })
      + @sections.flat_map(section => section_bytes(section))
      + @closing.flat_map(paragraph => "\n\n{paragraph}".bytes)
      + "\n"

  invented = match source {
    :invented(number) => "\n\nThis isn't a real appeal. It's for invented drive no. {number}, and only the places are real."
    :file => ""
  }

  var text = "{@title}{invented}\n\n{@opening}"
  if @wider_need is some(words) { text.add("\n\n{words}") }
  for section in @sections { text.add(section_text(section)) }
  for paragraph in @closing { text.add("\n\n{paragraph}") }
  text + "\n"
}

spec fn line_bytes(need: Need) -> [u8] {
  "\n- "
    + decimal_with_commas(need.quantity)
    + " × size "
    + need.kind.size.label
    + ", for −"
    + signed_decimal(need.kind.warmth.frost)
    + " °C"
    + if need.urgent > 0 { " (" + decimal_with_commas(need.urgent) + " urgent)" } else { "" }
}

spec fn section_bytes(section: Section) -> [u8] {
  "\n\n" + section.garment.title + ":" + section.needs.flat_map(need => line_bytes(need))
}

fn section_text(section: Section) -> Text {
  claim result == section_bytes(section)

  var text = "\n\n{section.garment.title}:"
  for need in section.needs {
    urgent = if need.urgent > 0 { " ({need.urgent.with_commas()} urgent)" } else { "" }
    text.add("\n- {need.quantity.with_commas()} × {describe(need)}{urgent}")
  }

  text
}

pub fn describe(need: Need) -> Text {
  claim result == "size {need.kind.size.label}, for −{need.kind.warmth.frost} °C"

  "size {need.kind.size.label}, for {need.kind.warmth.rating()}"
}

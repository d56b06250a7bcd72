// Writes small numbers and lists as a sentence would.

pub fn number(count: Size) -> Text {
  words = ["no", "one", "two", "three", "four", "five", "six", "seven", "eight", "nine", "ten"]
  if words.get(count) is some(word) { word } else { count.with_commas() }
}

// The claims need only a letter's garments, of which there are at most three.
pub spec fn listed(items: [[u8]]) -> [u8] {
  match items {
    [only] => only
    [first, second] => first + " and " + second
    [first, second, third] => first + ", " + second + " and " + third
    else => []
  }
}

pub fn with_and(items: [Text]) -> Text {
  claim if items.size <= 3 { result == listed(items.map(item => item.bytes)) }

  joined(items, "and")
}

pub fn with_or(items: [Text]) -> Text { joined(items, "or") }

fn joined(items: [Text], last_word: Str) -> Text {
  if items.size < 2 { return items.join("") }
  "{items[..items.size - 1].join(", ")} {last_word} {items[items.size - 1]}"
}

expect [number(2), number(10), number(11)] == ["two", "ten", "11"]
expect with_and(["86", "L", "XL"]) == "86, L and XL"
expect with_or(["86", "L", "XL"]) == "86, L or XL"

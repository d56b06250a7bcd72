fn read_back(href: Href) -> Filter {
  var parts = Map<Text, Text>()
  for part in href[1..].split('&') {
    if part.cut('=') is (name, some(value)) { parts[name] = value }
  }

  read_filter(name => parts.get(name) else "")
}

test "a filter survives being written as an address" (
  depot: District?,
  size: ClothingSize,
  warmth: Warmth?,
) {
  filter = Filter { garment: :deel, age: size.age, depot, size, warmth }
  expect read_back(write(:invented(3), filter)) == filter
}

test "parts that contradict each other, or that lack another, are left out" {
  expect read_back("?age=adult&size=cm86") == Filter { size: :cm86 }
  expect read_back("?warmth=deep") == Filter {}
}

expect number_after(9999) == 1

const needed = Kind { garment: :coat, size: :cm122, warmth: :winter }

test "a child can wear their own size or the next one up" {
  sizes = ClothingSize.all.filter(size => Kind { ..needed, size }.fits(needed))
  expect sizes == [:cm122, :cm134]
}

test "a warmer garment will do, and a lighter one won't" {
  levels = Warmth.all.filter(warmth => Kind { ..needed, warmth }.fits(needed))
  expect levels == [:winter, :deep]
}

test "trousers don't stand in for a coat" {
  expect not Kind { ..needed, garment: :trousers }.fits(needed)
}

test "the largest children can wear the smallest adult size" {
  expect Kind { ..needed, size: :s }.fits(Kind { ..needed, size: :cm158 })
}

expect Garment.trousers.counted(1) == "1 pair of snow trousers"
expect Garment.coat.counted(12) == "12 coats"

fn stretch_of(
  index: Index<Int, Int, Int>,
  first: Int?,
  second: Int?,
  third: Int?,
) -> List<(Int, Int, Int)> {
  index.stretch(first, second, third).map((key, _) => (key.first, key.second, key.third))
}

test "a triple is stored once, until it's removed" {
  var index = Index<Text, Int, Bool>.new()
  expect index.add("a", 1, true) and not index.add("a", 1, true)
  expect index.has("a", 1, true) and not index.has("a", 1, false) and index.size() == 1
  expect index.remove("a", 1, true) and not index.remove("a", 1, true)
  expect index.size() == 0
}

test "a stretch reaches the least and greatest values, and stops short of its neighbors" {
  low = Int.min_value()
  high = Int.max_value()
  var index = Index<Int, Int, Int>.new()
  for a in [2, 1, 0] {
    for b in [high, low] {
      for c in [high, low] { _ = index.add(a, b, c) }
    }
  }

  expect stretch_of(index, 1, none, none)
    == [(1, low, low), (1, low, high), (1, high, low), (1, high, high)]
  expect stretch_of(index, 1, high, none) == [(1, high, low), (1, high, high)]
  expect stretch_of(index, 1, high, low) == [(1, high, low)]
  expect stretch_of(index, 1, 0, none).is_empty()
  expect stretch_of(index, none, none, none).size == 12
}

test "every stretch of an empty index is empty" {
  expect stretch_of(Index.new(), each(some(1), none), none, none).is_empty()
}

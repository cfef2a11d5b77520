fn Arrivals.origins_at(self, destination: Int) -> List<u32> {
  var origins = List<u32>(), link = @at(destination)
  while @follow(edit link) is some(word) { origins.push(word.origin) }
  origins
}

test "each destination has just its own words, the latest first, until they're cleared" {
  var words = Arrivals(3)
  for origin, destination in [2, 1, 2] { words.add(u32(origin), destination, 0) }
  expect words.origins_at(0) == [] and words.origins_at(1) == [1] and words.origins_at(2) == [2, 0]

  words.clear()
  expect words.origins_at(2) == []
}

type Few = Int where 0 <= it <= 9

test "the turns needed are the fewest that give enough paths" (sizes: List<Few>, wanted: Few) {
  var fewest = 0
  while fewest < wanted and sizes.sum(size => min(size, fewest)) < wanted { fewest += 1 }
  expect turns_needed(sizes.map(size => Int(size)), wanted) == fewest
}

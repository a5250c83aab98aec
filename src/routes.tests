import ./sketch

test "a space leads to a goal only through the doors that may be used" {
  site = sketch.build(
    [("Office", 1), ("Store", 1), ("Hall", 0)],
    [("Office", "Hall", 1), ("Hall", "outside", 1)],
  )
  expect spaces_leading_to(site, [true, true], site.outside()) == [true, false, true, true]
  expect spaces_leading_to(site, [false, true], site.outside()) == [false, false, true, true]
  expect spaces_leading_to(site, [true, false], site.outside()) == [false, false, false, true]
  expect spaces_leading_to(site, [true, true], 2) == [true, false, true, false]
}

test "walking back from a space finds only what leads to it by the doors that may be used" {
  site = sketch.build(
    [("Office", 1), ("Store", 1), ("Hall", 0)],
    [("Office", "Hall", 1), ("Store", "Hall", 1), ("Hall", "outside", 1)],
  )
  may_use = [true, false, true]
  ways_in = doors_into_each(site, may_use)
  expect ways_in == [[], [], [0], [2]]
  expect upstream_of(site, may_use, ways_in, 2).keys().sorted() == [0, 2]
  expect upstream_of(site, may_use, ways_in, 1).keys() == [1]
}

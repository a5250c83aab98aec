import ./sketch

test "each door is wide enough, overloaded or unused" {
  site = sketch.build(
    [("A", 10), ("Hall", 0), ("Dead end", 0)],
    [("A", "Hall", 10), ("A", "Dead end", 5), ("Hall", "outside", 9)],
  )
  expect Trial.run(site, [10, 0, 0]).verdicts() == [:wide_enough, :unused, :overloaded]
}

expect difference(true, :overloaded) == :overlooked and difference(false, :wide_enough) == :cleared
expect difference(false, :overloaded) is none and difference(true, :wide_enough) is none
expect difference(false, :unused) is none and difference(true, :unused) is none

test "a trial fails if a door is overloaded or anyone has no route" {
  site = sketch.build([("A", 1), ("B", 1)], [("A", "outside", 5)])
  expect Trial.run(site, [5, 0]).passes()
  expect not Trial.run(site, [6, 0]).passes() and not Trial.run(site, [5, 1]).passes()
}

test "a door can be overlooked only when an exit is unavailable" {
  site = sketch.build(
    [("A", 10), ("Hall", 0)],
    [("A", "Hall", 10), ("A", "outside", 10), ("Hall", "outside", 9)],
  )
  survey = older.survey(site)
  var findings = Findings.new(site)
  findings.add(Trial.run(site, survey.loads), survey)
  for exit in site.exits() { findings.add(Trial.run(site, survey.loads, exit), survey) }

  expect findings == Findings { failed: [1], directed: [], overlooked_in: [[], [], [1]] }
}

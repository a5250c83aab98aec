import ./inputs
import ./sketch

// The shares with every door open. The spaces and doors have to be given in their tables' order.
fn shares_in(spaces: [(Str, Int)], doors: [(Str, Str, Int)]) -> List<(Int, Int)> {
  loads = spaces.map(((_, load)) => People(load))
  ends(rounded(sketch.build(spaces, doors), loads, List.filled(doors.size, true)))
}

fn ends(ranges: [Range]) -> List<(Int, Int)> { ranges.map(range => (range.least, range.most)) }

test "thirds of a person add up to a whole one" {
  doors = [
    ("A", "Hall", 1),
    ("A", "outside", 2),
    ("B", "Hall", 2),
    ("B", "outside", 1),
    ("Hall", "outside", 1),
  ]
  expect shares_in([("A", 4), ("B", 1), ("Hall", 0)], doors)
    == [(1, 2), (2, 3), (0, 1), (0, 1), (2, 2)]
}

test "a closed door, and one with no route beyond it, has no share" {
  site = sketch.build(
    [("A", 7), ("Hall", 0)],
    [("A", "Hall", 1), ("A", "outside", 1), ("Hall", "outside", 1)],
  )
  expect ends(rounded(site, [7, 0], [true, true, true])) == [(3, 4), (3, 4), (3, 4)]
  expect ends(rounded(site, [7, 0], [true, true, false])) == [(0, 0), (7, 7), (0, 0)]
  expect ends(rounded(site, [7, 0], [true, false, false])) == [(0, 0), (0, 0), (0, 0)]
}

test "the largest crowd is shared between the widest doors to the person" {
  (most, wide) = (Int.max_value(), 3_000_000_000_000)
  site = sketch.build(
    [("A", 1), ("Hall", 0), ("Lobby", 0)],
    [("A", "Hall", wide), ("A", "Lobby", 2 * wide), ("Hall", "Lobby", 1), ("Lobby", "outside", 1)],
  )
  third = most / 3
  expect ends(rounded(site, [most, 0, 0], [true; 4]))
    == [(third, third + 1), (2 * third, 2 * third + 1), (third, third + 1), (most, most)]
}

test "a crowd that divides and meets again a thousand times is still whole" {
  names = List.filled_by(1000, at => "Hall {at}") + ["outside"]
  var plan = sketch.plan([(names[0], 1)], [])
  for name in names[1..1000] { plan.corridors.push(name) }
  for at in 0..1000 {
    for width in [901 + at, 850] {
      plan.doors.push(inputs.Door {
        name: "{at} {width}",
        from: names[at],
        to: names[at + 1],
        width: sketch.measure(width),
      })
    }
  }

  plan.doors[1999].width = plan.doors[1998].width
  site = Building.new(plan, sketch.unit_code())
  loads = List.filled_by(1000, at => People(if at == 0 { 1_000_000_000_000_000_002 } else { 0 }))
  half = 500_000_000_000_000_001
  expect ends(rounded(site, loads, List.filled(2000, true))).last_items(2)
    == [(half, half), (half, half)]
}

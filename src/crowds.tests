// Splits a crowd between doors that all have the same width per person.
fn split_at(per_person: Width, crowd: People, widths: [Width]) -> List<People> {
  split(crowd, widths, widths.map(width => width / per_person))
}

expect split_at(5, 240, [1500, 900]) == [150, 90]
expect split_at(5, 0, [1, 2]) == [0, 0]

// In a tie, the earlier door takes the person who's left over.
expect split_at(5, 100, [900, 900, 900]) == [34, 33, 33]

// At 5 for each person, these doors hold 180 and 1,000. Their portions are 180.7 and 999.3.
expect split_at(5, 1180, [904, 5000]) == [180, 1000]

// A stair that holds 157, and a door that holds 160. The stair's portion of 263 is 157.8.
expect split(263, [1200, 800], [157, 160]) == [157, 106]
expect split(263, [800, 1200], [160, 157]) == [106, 157]

// Nobody skips it if there isn't room for everyone, or if its portion of 180.6 overloads it anyway.
expect split(263, [1200, 800], [157, 105]) == [158, 105]
expect split(301, [1200, 800], [157, 160]) == [181, 120]

test "the largest crowd can be split between the widest doors" {
  most = Int.max_value()
  expect split_at(1, most, [most, most, 1]) == [most / 2 + 1, most / 2, 0]
  expect split_at(1, most, [1]) == [most]
}

type Narrow = Int where 1 <= it <= 12

test "it's as if people chose their doors one by one" (
  crowd: u8,
  first: Narrow,
  others: List<Narrow>,
  per_person: Narrow,
) {
  var widths: List<Width> = [first]
  for width in others { widths.push(width) }

  var expected = List.filled(widths.size, 0)
  for _ in 0..crowd {
    var chosen = 0
    for door, width in widths {
      if F64(expected[door] + 1) / F64(width) < F64(expected[chosen] + 1) / F64(widths[chosen]) {
        chosen = door
      }
    }

    expected[chosen] += 1
  }

  expect split_at(per_person, crowd, widths) == expected
}

test "capacities change a split only if rounding would overload a door while there's room" {
  widths: List<Width> = [each(3, 12), each(5, 12), 7]
  for crowd in 0..=18 {
    by_width_alone = split_at(1, crowd, widths)
    for digits in 0..7 * 7 * 7 {
      capacities: List<People> = [digits / 49, digits / 7 % 7, digits % 7]
      should_fit = [0, 1, 2].filter(door => {
        crowd <= capacities.sum() and crowd * widths[door] / widths.sum() <= capacities[door]
      })

      counts = split(crowd, widths, capacities)
      expect should_fit.all(door => counts[door] <= capacities[door])
      expect (counts == by_width_alone)
        == should_fit.all(door => by_width_alone[door] <= capacities[door])
    }
  }
}

expect split(240, [1500, 900]) == [150, 90]
expect split(0, [1, 2]) == [0, 0]

// In a tie, the earlier door takes the person who's left over.
expect split(100, [900, 900, 900]) == [34, 33, 33]

// At 5 for each person, these doors hold 180 and 1,000. The exact shares are 180.7 and 999.3.
expect split(1180, [904, 5000]) == [180, 1000]

test "the largest crowd can be split between the widest doors" {
  most = Int.max_value()
  expect split(most, [most, most, 1]) == [most / 2 + 1, most / 2, 0]
  expect split(most, [1]) == [most]
}

type Narrow = Int where 1 <= it <= 12

test "it's as if people chose their doors one by one" (
  crowd: u8,
  first: Narrow,
  others: List<Narrow>,
) {
  var widths: List<Width> = [first]
  for width in others { widths.push(width) }

  var expected = List.filled(widths.size, 0)
  for _ in 0..crowd {
    var chosen = 0
    for door, width in widths {
      if F64(expected[door] + 1) / F64(width) < F64(expected[chosen] + 1) / F64(widths[chosen]) {
        chosen = door
      }
    }

    expected[chosen] += 1
  }

  expect split(crowd, widths) == expected
}

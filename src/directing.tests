import ./first_counts
import ./sketch { hall }

test "nobody is directed to an unavailable exit, or toward one" {
  is_open = [true, true, true, false, true]
  start = first_counts.find(hall(), [150, 0, 0], is_open)
  expect is_needed(hall(), start)
  expect find(hall(), [150, 0, 0], is_open, start)
    == :directed(Evacuation { through: [0, 20, 130, 0, 20], remaining: [0, 0, 0] })
}

import ./sketch { hall }

test "nobody is directed to an unavailable exit, or toward one" {
  is_open = [true, true, true, false, true]
  by_width = evacuation.evacuate(hall(), [150, 0, 0], is_open)
  expect not has_room(hall(), by_width)
  expect find(hall(), [150, 0, 0], is_open, by_width)
    == :directed(Evacuation { through: [0, 20, 130, 0, 20], remaining: [0, 0, 0] })
}

// Makes plans from a seed, of the kinds that generated values seldom reach.
import random
import ./plans { Door, Model, Space, outside }

// Generated plans are mostly far too small or far too roomy. These have a few narrow doors.
pub fn crowded_model(seed: Int) -> Model {
  var rng = random.new(u64(seed)), doors = List<Door>()
  for _ in 0..9 + rng.below(4) {
    from = rng.below(outside)
    to = min(from + 1 + rng.below(4), outside)
    is_narrow = from > 0 and rng.below(3) == 0
    doors.push(Door {
      from,
      to,
      width: if is_narrow { 1 + rng.below(12) } else { 20 + rng.below(40) },
      stair: false,
    })
  }

  var spaces = [Space { area: 0, use: :office, rank: 0 }; 5]
  for at, most in [12, 12, 8, 4, 4] {
    spaces[at].area = max(rng.below(most) - 1, 0)
    spaces[at].rank = rng.below(outside)
  }

  for edit door in doors { door.stair = rng.below(3) == 0 }

  stair_width_per_person = 2 + rng.below(6)
  Model { spaces, doors, area_per_person: [1, 1], width_per_person: 3, stair_width_per_person }
}

// The first three spaces are small rooms, and each has doors to the other two, which have exits
// that are within a person or two of their shares. So rounding often decides a verdict.
pub fn close_model(seed: Int) -> Model {
  var rng = random.new(u64(seed)), doors = List<Door>()
  var spaces = [Space { area: 0, use: :office, rank: 0 }; 5]
  for room in 0..3 {
    spaces[room].area = 1 + rng.below(7)
    for to in [3, 4] {
      doors.push(Door { from: room, to, width: 30 + rng.below(8), stair: false })
    }
  }

  half = spaces.sum(space => space.area) / 2
  for from in [3, 4] {
    stair = rng.below(2) == 0
    width = half * (if stair { 4 } else { 3 }) + rng.below(7)
    doors.push(Door { from, to: outside, width, stair })
  }

  for _ in 0..rng.below(4) {
    from = rng.below(outside)
    to = from + 1 + rng.below(outside - from)
    doors.push(Door { from, to, width: 1 + rng.below(30), stair: rng.below(3) == 0 })
  }

  rng.shuffle(edit doors)
  Model { spaces, doors, area_per_person: [1, 1], width_per_person: 3, stair_width_per_person: 4 }
}

// Divides a crowd between doors, in whole people.
import ./older { People }

pub type Width = Int where it > 0

// Returns how many people take each door. It's as if they left one by one, each by the door that
// would then have the fewest people for its width, or the first such door (Jefferson's method).
// Rounding each door's portion by itself could overload one door while another had room.
//
// A stair and a door fill at different rates, so between those even this method could. That's why,
// if the doors together have room, the people left over by rounding down skip any that's exactly
// full.
pub fn split(crowd: People, widths: [Width], capacities: [People]) -> List<People> {
  require widths.size > 0 and capacities.size == widths.size
  claim result.size == widths.size

  // **Nobody is lost to rounding,** and nobody is invented.
  claim result.sum() == crowd
  claim is_split(result, crowd, widths, capacities)

  var room: i128 = 0
  for capacity in capacities { room += capacity }

  var counts = rounded_down_counts(crowd, widths)
  for placed in counts.sum()..crowd {
    invariant counts.size == widths.size and counts.sum() == placed
    invariant is_split(counts, crowd, widths, capacities)

    counts[roomiest(counts, widths, capacities, skips_full: crowd <= room)] += 1
  }

  counts
}

// Each count is rounded as it should be, and they're balanced but for the doors that were skipped.
// Together with the size of the crowd, this settles every count.
pub spec fn is_split(counts: [People], crowd: Int, widths: [Width], capacities: [People]) -> Bool {
  has_room = crowd <= capacities.sum()
  counts.size == widths.size and capacities.size == widths.size and every i in 0..counts.size {
    is_rounded(counts[i], capacities[i], has_room, crowd * widths[i], widths.sum())
      and every j in 0..counts.size {
        would_stay(counts[i], widths[i], counts[j], widths[j], j < i)
          or (has_room and counts[j] == capacities[j])
      }
  }
}

// A door's portion of the crowd is `part` over `whole`. It gets at least that, rounded down. If
// that fits, and the doors together have room, it gets no more than its capacity.
pub spec fn is_rounded(count: Int, capacity: Int, has_room: Bool, part: Int, whole: Int) -> Bool {
  rounds_down_to_at_most(part, whole, count)
    and if has_room and rounds_down_to_at_most(part, whole, capacity) { count <= capacity }
}

pub spec fn rounds_down_to_at_most(part: Int, whole: Int, count: Int) -> Bool {
  part < (count + 1) * whole
}

// No door is more crowded than any other would be with one more person, and in a tie the earlier
// door has that person.
pub spec fn is_balanced(counts: [People], widths: [Width]) -> Bool {
  counts.size == widths.size and every i in 0..counts.size {
    every j in 0..counts.size {
      would_stay(counts[i], widths[i], counts[j], widths[j], j < i)
    }
  }
}

// Whether the last person at one door had no reason to take the other.
pub spec fn would_stay(
  count: Int,
  width: Int,
  other_count: Int,
  other_width: Int,
  other_is_first: Bool,
) -> Bool {
  if other_is_first {
    count * other_width < (other_count + 1) * width
  } else {
    count * other_width <= (other_count + 1) * width
  }
}

// This leaves fewer people over than there are doors.
fn rounded_down_counts(crowd: People, widths: [Width]) -> List<People> {
  require widths.size > 0
  claim result.sum() <= crowd and is_balanced(result, widths)
  claim every i, count in result {
    count * widths.sum() <= crowd * widths[i] < (count + 1) * widths.sum()
  }

  var total: i128 = 0
  for width in widths { total += width }

  var counts = List<People>()
  for at, width in widths {
    invariant counts.size == at and counts.sum() * total <= crowd * widths[..at].sum()
    invariant every i in 0..at { counts[i] == crowd * widths[i] / total }

    counts.push(Int(i128(crowd) * width / total))
  }

  prove every i in 0..widths.size {
    every j in 0..widths.size { counts[i] * widths[j] < (counts[j] + 1) * widths[i] }
  } by {
    rounding_down_is_balanced(crowd, total, widths[i], widths[j])
  }

  counts
}

proof fn rounding_down_is_balanced(crowd: Int, total: Int, a: Int, b: Int) {
  require crowd >= 0 and total > 0 and a > 0 and b > 0
  claim (crowd * a / total) * b < (crowd * b / total + 1) * a

  prove (crowd * a / total) * total * b <= crowd * a * b
}

// Returns the first of the doors that one more person would leave least crowded.
fn roomiest(counts: [People], widths: [Width], capacities: [People], skips_full: Bool) -> Size {
  require counts.size == widths.size and capacities.size == widths.size and widths.size > 0
  proved require not skips_full or counts.sum() < capacities.sum()
  claim result < widths.size and not (skips_full and counts[result] == capacities[result])
  claim every i in 0..widths.size {
    (counts[result] + 1) * widths[i] <= (counts[i] + 1) * widths[result]
      or (skips_full and counts[i] == capacities[i])
  }

  claim every i in 0..result {
    (counts[result] + 1) * widths[i] < (counts[i] + 1) * widths[result]
      or (skips_full and counts[i] == capacities[i])
  }

  var best: Size = 0
  while skips_full and counts[best] == capacities[best] {
    invariant best < widths.size
      and every i in 0..best { skips_full and counts[i] == capacities[i] }
    decreases widths.size - best

    best += 1
  }

  for at in best..widths.size {
    if skips_full and counts[at] == capacities[at] { continue }
    if (i128(counts[at]) + 1) * widths[best] < (i128(counts[best]) + 1) * widths[at] { best = at }
  }

  best
}

// So a claim that counts are a split, and add up, says what each of them is.
pub proof fn there_is_only_one_split(
  counts: [People],
  others: [People],
  widths: [Width],
  capacities: [People],
) {
  require is_split(counts, counts.sum(), widths, capacities)
    and is_split(others, counts.sum(), widths, capacities)
    and counts.sum() == others.sum()
  claim counts == others

  prove every i in 0..widths.size {
    every j in 0..widths.size { counts[i] <= others[i] or counts[j] >= others[j] }
  }
}

pub proof fn full_beside_overloaded(
  count: Int,
  width: Int,
  other_count: Int,
  other_width: Int,
  per_person: Int,
) {
  require width > 0 and other_width > 0 and per_person > 0 and other_count >= 0
  require count > width / per_person
  require count * other_width <= (other_count + 1) * width
    or other_count == other_width / per_person
  claim other_count >= other_width / per_person

  prove count * per_person > width
}

// With one width per person, nobody who fits at their own door would have taken a full one.
pub proof fn stays_beside_full(count: Int, width: Int, other_width: Int, per_person: Int) {
  require width > 0 and other_width > 0 and per_person > 0 and count >= 0
  claim if count <= width / per_person {
    count * other_width < (other_width / per_person + 1) * width
  }

  if count > width / per_person { return }
  prove count * per_person * other_width <= width * other_width
}

// Divides a crowd between doors, in whole people.
import ./older { People }

pub type Width = Int where it > 0

// Returns how many people take each door. It's as if they left one by one, each by the door that
// would then have the fewest people for its width, or the first such door (Jefferson's method).
// Rounding each door's share by itself could overload one door while another had room.
//
// A stair and a door fill at different rates, so between those even this method could. That's why,
// if the doors together have room, the people left over by rounding down skip any that's exactly
// full.
pub fn split(crowd: People, widths: [Width], capacities: [People]) -> List<People> {
  require widths.size > 0 and capacities.size == widths.size
  claim result.size == widths.size

  // **Nobody is lost to rounding,** and nobody is invented.
  claim result.sum() == crowd
  claim is_split(result, crowd, widths, capacities)

  var room: i128 = 0
  for capacity in capacities { room += capacity }

  var shares = rounded_down_shares(crowd, widths)
  for placed in shares.sum()..crowd {
    invariant shares.size == widths.size and shares.sum() == placed
    invariant is_split(shares, crowd, widths, capacities)

    shares[roomiest(shares, widths, capacities, skips_full: crowd <= room)] += 1
  }

  shares
}

// Each share is rounded as it should be, and they're balanced but for the doors that were skipped.
// Together with the size of the crowd, this settles every share.
pub spec fn is_split(shares: [People], crowd: Int, widths: [Width], capacities: [People]) -> Bool {
  has_room = crowd <= capacities.sum()
  shares.size == widths.size and capacities.size == widths.size and every i in 0..shares.size {
    is_rounded(shares[i], capacities[i], has_room, crowd * widths[i], widths.sum())
      and every j in 0..shares.size {
        would_stay(shares[i], widths[i], shares[j], widths[j], j < i)
          or (has_room and shares[j] == capacities[j])
      }
  }
}

// A door's exact share is `part` over `whole`. It gets at least that, rounded down. If that fits,
// and the doors together have room, it gets no more than its capacity.
pub spec fn is_rounded(share: Int, capacity: Int, has_room: Bool, part: Int, whole: Int) -> Bool {
  rounds_down_to_at_most(part, whole, share)
    and if has_room and rounds_down_to_at_most(part, whole, capacity) { share <= capacity }
}

pub spec fn rounds_down_to_at_most(part: Int, whole: Int, count: Int) -> Bool {
  part < (count + 1) * whole
}

// No door is more crowded than any other would be with one more person, and in a tie the earlier
// door has that person.
pub spec fn is_balanced(shares: [People], widths: [Width]) -> Bool {
  shares.size == widths.size and every i in 0..shares.size {
    every j in 0..shares.size {
      would_stay(shares[i], widths[i], shares[j], widths[j], j < i)
    }
  }
}

// Whether the last person at one door had no reason to take the other.
pub spec fn would_stay(
  share: Int,
  width: Int,
  other_share: Int,
  other_width: Int,
  other_is_first: Bool,
) -> Bool {
  if other_is_first {
    share * other_width < (other_share + 1) * width
  } else {
    share * other_width <= (other_share + 1) * width
  }
}

// This leaves fewer people over than there are doors.
fn rounded_down_shares(crowd: People, widths: [Width]) -> List<People> {
  require widths.size > 0
  claim result.sum() <= crowd and is_balanced(result, widths)
  claim every i, share in result {
    share * widths.sum() <= crowd * widths[i] < (share + 1) * widths.sum()
  }

  var total: i128 = 0
  for width in widths { total += width }

  var shares = List<People>()
  for at, width in widths {
    invariant shares.size == at and shares.sum() * total <= crowd * widths[..at].sum()
    invariant every i in 0..at { shares[i] == crowd * widths[i] / total }

    shares.push(Int(i128(crowd) * width / total))
  }

  prove every i in 0..widths.size {
    every j in 0..widths.size { shares[i] * widths[j] < (shares[j] + 1) * widths[i] }
  } by {
    rounding_down_is_balanced(crowd, total, widths[i], widths[j])
  }

  shares
}

proof fn rounding_down_is_balanced(crowd: Int, total: Int, a: Int, b: Int) {
  require crowd >= 0 and total > 0 and a > 0 and b > 0
  claim (crowd * a / total) * b < (crowd * b / total + 1) * a

  prove (crowd * a / total) * total * b <= crowd * a * b
}

// Returns the first of the doors that one more person would leave least crowded.
fn roomiest(shares: [People], widths: [Width], capacities: [People], skips_full: Bool) -> Size {
  require shares.size == widths.size and capacities.size == widths.size and widths.size > 0
  proved require not skips_full or shares.sum() < capacities.sum()
  claim result < widths.size and not (skips_full and shares[result] == capacities[result])
  claim every i in 0..widths.size {
    (shares[result] + 1) * widths[i] <= (shares[i] + 1) * widths[result]
      or (skips_full and shares[i] == capacities[i])
  }

  claim every i in 0..result {
    (shares[result] + 1) * widths[i] < (shares[i] + 1) * widths[result]
      or (skips_full and shares[i] == capacities[i])
  }

  var best: Size = 0
  while skips_full and shares[best] == capacities[best] {
    invariant best < widths.size
      and every i in 0..best { skips_full and shares[i] == capacities[i] }
    decreases widths.size - best

    best += 1
  }

  for at in best..widths.size {
    if skips_full and shares[at] == capacities[at] { continue }
    if (i128(shares[at]) + 1) * widths[best] < (i128(shares[best]) + 1) * widths[at] { best = at }
  }

  best
}

// So a claim that shares are a split, and add up, says what each of them is.
pub proof fn only_one_is_balanced(
  shares: [People],
  others: [People],
  widths: [Width],
  capacities: [People],
) {
  require is_split(shares, shares.sum(), widths, capacities)
    and is_split(others, shares.sum(), widths, capacities)
    and shares.sum() == others.sum()
  claim shares == others

  prove every i in 0..widths.size {
    every j in 0..widths.size { shares[i] <= others[i] or shares[j] >= others[j] }
  }
}

// With one width per person, **no door is overloaded** if the doors together have room for the
// crowd.
pub proof fn fits_if_there_is_room(
  crowd: People,
  widths: [Width],
  capacities: [People],
  per_person: Width,
  door: Size,
) {
  require capacities.size == widths.size
  require every i, width in widths { capacities[i] == width / per_person }
  require door < widths.size and crowd <= capacities.sum()
  claim split(crowd, widths, capacities)[door] <= widths[door] / per_person

  // If this door were over its capacity, the balance would make every other one full.
  shares = split(crowd, widths, capacities)
  if shares[door] > widths[door] / per_person {
    prove every i in 0..widths.size { shares[i] >= widths[i] / per_person } by {
      full_beside_overloaded(shares[door], widths[door], shares[i], widths[i], per_person)
    }
  }
}

pub proof fn full_beside_overloaded(
  share: Int,
  width: Int,
  other_share: Int,
  other_width: Int,
  per_person: Int,
) {
  require width > 0 and other_width > 0 and per_person > 0 and other_share >= 0
  require share > width / per_person
  require share * other_width <= (other_share + 1) * width
    or other_share == other_width / per_person
  claim other_share >= other_width / per_person

  prove share * per_person > width
}

// With one width per person, nobody who fits at their own door would have taken a full one.
pub proof fn stays_beside_full(share: Int, width: Int, other_width: Int, per_person: Int) {
  require width > 0 and other_width > 0 and per_person > 0 and share >= 0
  claim if share <= width / per_person {
    share * other_width < (other_width / per_person + 1) * width
  }

  if share > width / per_person { return }
  prove share * per_person * other_width <= width * other_width
}

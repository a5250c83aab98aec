// Divides a crowd between doors, in whole people.
import ./older { People }

pub type Width = Int where it > 0

// Returns how many people take each door. It's as if they left one by one, each by the door that
// would then have the fewest people for its width, or the first such door (Jefferson's method).
// Rounding each door's share by itself could overload one door while another had room.
//
// So could this method, between a stair and a door, which fill at different rates. So if the doors
// together have room, the people left over by rounding down skip any that's exactly full.
pub fn split(crowd: People, widths: [Width], capacities: [People]) -> List<People> {
  require widths.size > 0 and capacities.size == widths.size
  claim result.size == widths.size

  // **Nobody is lost to rounding,** and nobody is invented.
  claim result.sum() == crowd
  claim is_balanced(result, widths)

  var room: i128 = 0
  for capacity in capacities { room += capacity }

  var shares = rounded_down_shares(crowd, widths)
  for placed in shares.sum()..crowd {
    invariant shares.size == widths.size and shares.sum() == placed and is_balanced(shares, widths)

    shares[roomiest(shares, widths, capacities, skips_full: crowd <= room)] += 1
  }

  shares
}

// No door is more crowded than any other would be with one more person, and in a tie the earlier
// door has that person. Together with the size of the crowd, this settles every share.
pub spec fn is_balanced(shares: [People], widths: [Width]) -> Bool {
  shares.size == widths.size and every i in 0..shares.size {
    every j in 0..shares.size {
      would_stay(shares[i], widths[i], shares[j], widths[j], j < i)
    }
  }
}

// Whether the last person at one door had no reason to take the other.
pub spec fn would_stay(
  share: Int,
  width: Int,
  other_share: Int,
  other_width: Int,
  other_is_first: Bool,
) -> Bool {
  if other_is_first {
    share * other_width < (other_share + 1) * width
  } else {
    share * other_width <= (other_share + 1) * width
  }
}

// This leaves fewer people over than there are doors.
fn rounded_down_shares(crowd: People, widths: [Width]) -> List<People> {
  require widths.size > 0
  claim result.sum() <= crowd and is_balanced(result, widths)

  var total: i128 = 0
  for width in widths { total += width }

  var shares = List<People>()
  for at, width in widths {
    invariant shares.size == at and shares.sum() * total <= crowd * widths[..at].sum()
    invariant every i in 0..at { shares[i] == crowd * widths[i] / total }

    shares.push(Int(i128(crowd) * width / total))
  }

  prove every i in 0..widths.size {
    every j in 0..widths.size { shares[i] * widths[j] < (shares[j] + 1) * widths[i] }
  } by {
    rounding_down_is_balanced(crowd, total, widths[i], widths[j])
  }

  shares
}

proof fn rounding_down_is_balanced(crowd: Int, total: Int, a: Int, b: Int) {
  require crowd >= 0 and total > 0 and a > 0 and b > 0
  claim (crowd * a / total) * b < (crowd * b / total + 1) * a

  prove (crowd * a / total) * total * b <= crowd * a * b
}

// Returns the first of the doors that one more person would leave least crowded.
fn roomiest(shares: [People], widths: [Width], capacities: [People], skips_full: Bool) -> Size {
  require shares.size == widths.size and capacities.size == widths.size and widths.size > 0
  claim result < widths.size
  claim every i in 0..widths.size {
    (shares[result] + 1) * widths[i] <= (shares[i] + 1) * widths[result]
  }

  claim every i in 0..result {
    (shares[result] + 1) * widths[i] < (shares[i] + 1) * widths[result]
  }

  var best: Size = 0
  while skips_full and shares[best] == capacities[best] { best += 1 }

  for at in best..widths.size {
    if skips_full and shares[at] == capacities[at] { continue }
    if (i128(shares[at]) + 1) * widths[best] < (i128(shares[best]) + 1) * widths[at] { best = at }
  }

  best
}

// So a claim that shares are balanced, and add up, says what each of them is.
pub proof fn only_one_is_balanced(shares: [People], others: [People], widths: [Width]) {
  require is_balanced(shares, widths)
    and is_balanced(others, widths)
    and shares.sum() == others.sum()
  claim shares == others

  prove every i in 0..widths.size {
    every j in 0..widths.size { shares[i] <= others[i] or shares[j] >= others[j] }
  }
}

// **Rounding never overloads a door** if the doors together have room for the crowd.
pub proof fn fits_if_there_is_room(
  crowd: People,
  widths: [Width],
  capacities: [People],
  per_person: Width,
  door: Size,
) {
  require capacities == widths.map(width => width / per_person)
  require door < widths.size and crowd <= capacities.sum()
  claim split(crowd, widths, capacities)[door] <= widths[door] / per_person

  // If this door were over its capacity, the balance would make every other one full.
  shares = split(crowd, widths, capacities)
  if shares[door] > widths[door] / per_person {
    prove every i in 0..widths.size { shares[i] >= widths[i] / per_person } by {
      full_beside_overloaded(shares[door], widths[door], shares[i], widths[i], per_person)
    }
  }
}

pub proof fn full_beside_overloaded(
  share: Int,
  width: Int,
  other_share: Int,
  other_width: Int,
  per_person: Int,
) {
  require width > 0 and other_width > 0 and per_person > 0 and other_share >= 0
  require share > width / per_person and share * other_width <= (other_share + 1) * width
  claim other_share >= other_width / per_person

  prove share * per_person > width
}

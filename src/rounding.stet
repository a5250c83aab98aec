// The split by width. Rounding each crowd in its own space can add up along a route, so those first
// counts are corrected if they'd pass a door that's too narrow, or overload one that isn't.
import ./building { Building, Door }
import ./evacuation { Evacuation }
import ./first_counts
import ./nearest
import ./older { People }
import ./shares
import ./sharings { Range, is_nearest }

// Whether a door's exact share, rounded down, is over its capacity.
pub spec fn is_too_narrow(site: Building, door: Door, share: Range) -> Bool {
  site.is_over_capacity(door, share.least)
}

// Whether these counts overload just the doors that are too narrow.
pub spec fn may_stand(flow: Evacuation, site: Building, rounded: [Range]) -> Bool {
  flow.through.size == site.doors.size
    and rounded.size == site.doors.size
    and every at, door in site.doors {
      site.is_over_capacity(door, flow.through[at]) == is_too_narrow(site, door, rounded[at])
    }
}

// Whether this sharing fits, and gives every door at least its share rounded down.
pub spec fn fits_with_shares(
  flow: Evacuation,
  site: Building,
  loads: [People],
  is_open: [Bool],
  rounded: [Range],
) -> Bool {
  sharings.is_fitting_sharing(flow, site, loads, is_open)
    and rounded.size == site.doors.size
    and every door, share in rounded { share.least <= flow.through[door] }
}

pub spec fn none_fits_with_shares(
  site: Building,
  loads: [People],
  is_open: [Bool],
  rounded: [Range],
) -> Bool {
  every flow: Evacuation { not fits_with_shares(flow, site, loads, is_open, rounded) }
}

pub fn split_by_width(site: Building, loads: [People], is_open: [Bool]) -> Evacuation {
  require loads.size == site.spaces.size and is_open.size == site.doors.size
  claim sharings.is_sharing(result, site, loads, is_open)

  // **The first counts stand** if they overload just the doors that are too narrow.
  spec uncorrected = first_counts.find(site, loads, is_open)
  spec door_shares = shares.rounded(site, loads, is_open)
  claim if may_stand(uncorrected, site, door_shares) { result == uncorrected }

  // Otherwise, if some sharing fits and gives every door its share, **the nearest is used.**
  claim may_stand(uncorrected, site, door_shares)
    or none_fits_with_shares(site, loads, is_open, door_shares)
    or is_nearest(
      result,
      uncorrected,
      other => fits_with_shares(other, site, loads, is_open, door_shares),
    )

  // If none does, **each share is rounded up or down,** as near to the first counts as can be.
  claim may_stand(uncorrected, site, door_shares)
    or fits_with_shares(result, site, loads, is_open, door_shares)
    or is_nearest(
      result,
      uncorrected,
      other => sharings.is_sharing_within(other, site, loads, is_open, door_shares),
    )

  // Whichever it is, a door that's too narrow is overloaded, and one with room for its share isn't.
  claim every at, door in site.doors {
    if site.is_over_capacity(door, result.through[at]) {
      site.is_over_capacity(door, door_shares[at].most)
    } else {
      not is_too_narrow(site, door, door_shares[at])
    }
  }

  first = first_counts.find(site, loads, is_open)
  rounded = shares.rounded(site, loads, is_open)
  if stands(first, site, rounded) { return first }
  if nearest_that_fits(site, loads, is_open, rounded, first) is some(flow) { return flow }

  // A flow that meets whole bounds in fractions, as the exact shares do, can do so in whole people.
  :found(flow) = nearest.find(site, loads, is_open, rounded, first) else {
    panic("the search couldn't round the exact shares")
  }

  flow
}

// This is kept apart from `may_stand`, which checks it.
fn stands(flow: Evacuation, site: Building, rounded: [Range]) -> Bool {
  require flow.through.size == site.doors.size and rounded.size == site.doors.size
  claim result == may_stand(flow, site, rounded)

  for at, door in site.doors {
    capacity = site.capacity(door)
    if (flow.through[at] > capacity) != (rounded[at].least > capacity) { return false }
  }

  true
}

fn nearest_that_fits(
  site: Building,
  loads: [People],
  is_open: [Bool],
  rounded: [Range],
  first: Evacuation,
) -> Evacuation? {
  require rounded.size == site.doors.size
  proved require sharings.is_sharing(first, site, loads, is_open)
  claim if result is some(flow) {
    is_nearest(flow, first, other => fits_with_shares(other, site, loads, is_open, rounded))
  } else {
    none_fits_with_shares(site, loads, is_open, rounded)
  }

  limits = nearest.door_limits(site, is_open)
  var ranges = List<Range>()
  for at, share in rounded {
    invariant ranges.size == at and every done, range in ranges {
      range.least == rounded[done].least and range.most == limits[done]
    }

    if share.least > limits[at] { return none }
    ranges.push(Range { least: share.least, most: limits[at] })
  }

  prove every other: Evacuation {
    if sharings.is_sharing(other, site, loads, is_open) {
      fits_with_shares(other, site, loads, is_open, rounded)
        == sharings.is_within(other.through, ranges)
    }
  }

  :found(flow) = nearest.find(site, loads, is_open, ranges, first) else return none
  flow
}

// The split by width. Rounding each crowd in its own space can add up along a route, so those first
// counts are corrected if they'd pass a door that's too narrow, or overload one that isn't.
import ./building { Building }
import ./evacuation { Evacuation }
import ./nearest
import ./older { People }
import ./shares
import ./sharings { Range }

pub fn split_by_width(site: Building, loads: [People], is_open: [Bool]) -> Evacuation {
  require loads.size == site.spaces.size and is_open.size == site.doors.size
  claim sharings.is_sharing(result, site, loads, is_open)

  first = evacuation.evacuate(site, loads, is_open)
  rounded = shares.rounded(site, loads, is_open)
  if stands(site, first.through, rounded) { return first }

  if fitting_ranges(rounded, nearest.door_limits(site, is_open)) is some(ranges)
      and nearest.find(site, loads, is_open, ranges, first) is :found(flow) {
    return flow
  }

  // A flow that meets whole bounds in fractions, as the exact shares do, can do so in whole people.
  :found(flow) = nearest.find(site, loads, is_open, rounded, first) else {
    panic("the search couldn't round the exact shares")
  }

  flow
}

// Whether these counts overload just the doors that are too narrow for their shares.
fn stands(site: Building, counts: [People], rounded: [Range]) -> Bool {
  require counts.size == site.doors.size and rounded.size == site.doors.size

  for at, door in site.doors {
    capacity = site.capacity(door)
    if (counts[at] > capacity) != (rounded[at].least > capacity) { return false }
  }

  true
}

// Returns the range from each door's share, rounded down, to its limit, unless one is too narrow.
fn fitting_ranges(rounded: [Range], limits: [People]) -> List<Range>? {
  require limits.size == rounded.size

  var ranges = List<Range>()
  for at, share in rounded {
    if share.least > limits[at] { return none }
    ranges.push(Range { least: share.least, most: limits[at] })
  }

  ranges
}

// Finds the sharing that keeps each door within a range, and changes the counts least. Nothing is
// proved about the search in rerouting.stet, so what it proposes is checked here.
import ./building { Building }
import ./evacuation { Evacuation }
import ./older { People }
import ./rerouting
import ./sharings { Range }
import ./routes

pub type Nearest =
  | found(Evacuation)
  // Whether each space, and the outside, is in a set that the ranges don't let everyone leave.
  | trapped(List<Bool>)

// Whether this sharing is within the ranges, and no other that is changes less.
pub spec fn is_nearest(
  flow: Evacuation,
  site: Building,
  loads: [People],
  is_open: [Bool],
  ranges: [Range],
  start: Evacuation,
) -> Bool {
  sharings.is_sharing(flow, site, loads, is_open)
    and sharings.is_within(flow.through, ranges)
    and every other: Evacuation {
      if sharings.is_sharing(other, site, loads, is_open)
          and sharings.is_within(other.through, ranges) {
        sharings.change(flow.through, start.through)
          <= sharings.change(other.through, start.through)
      }
    }
}

pub fn find(
  site: Building,
  loads: [People],
  is_open: [Bool],
  ranges: [Range],
  start: Evacuation,
) -> Nearest {
  proved require sharings.is_sharing(start, site, loads, is_open)
  proved require ranges.size == site.doors.size
    and every door, range in ranges { evacuation.is_usable(site, is_open, door) or range.most == 0 }

  claim if result is :found(flow) { is_nearest(flow, site, loads, is_open, ranges, start) }

  (through, prices) = match rerouting.propose(site, ranges, start.through) {
    :counts(counts, final_prices) => (counts, final_prices)
    :trapped(is_trapped) => return :trapped(is_trapped)
  }

  flow = evacuation.follow(site, loads, through)
  if flow.remaining != start.remaining
      or not is_best(site, ranges, start.through, through, prices) {
    panic("the search proposed counts that lose someone, are out of range or change too much")
  }

  prove every other: Evacuation {
    if sharings.is_sharing(other, site, loads, is_open)
        and sharings.is_within(other.through, ranges) {
      sharings.change(flow.through, start.through) <= sharings.change(other.through, start.through)
    }
  } by {
    sharings.all_earn_the_same(flow, other, site, loads, is_open, prices)
    best_changes_least(site, ranges, start.through, flow.through, other.through, prices)
  }

  :found(flow)
}

// Suppose that everyone who passes through a door earns the fall in price across it. All sharings
// earn the same in total, since their people start and end in the same places. So a sharing changes
// least if no door by itself could do better, for its change less its earnings.
fn is_best(
  site: Building,
  ranges: [Range],
  start: [People],
  through: [People],
  prices: [Int],
) -> Bool {
  require ranges.size == site.doors.size
    and start.size == ranges.size
    and through.size == ranges.size
  claim if result { sharings.is_within(through, ranges) }

  claim if result { is_best_at_each_door(site, ranges, start, through, prices) }

  if prices.size != site.outside() + 1 { return false }
  for at, door in site.doors {
    fall = prices[door.from] - prices[door.to]
    if not is_best_count(through[at], ranges[at], start[at], fall) { return false }
  }

  true
}

spec fn is_best_at_each_door(
  site: Building,
  ranges: [Range],
  start: [People],
  through: [People],
  prices: [Int],
) -> Bool {
  prices.size == site.spaces.size + 1
    and ranges.size == site.doors.size
    and start.size == ranges.size
    and through.size == ranges.size
    and every at, door in site.doors {
      none_does_better(through[at], ranges[at], start[at], prices[door.from] - prices[door.to])
    }
}

spec fn none_does_better(count: Int, range: Range, start: Int, fall: Int) -> Bool {
  every other in range.least..=range.most {
    (count - start).abs() - count * fall <= (other - start).abs() - other * fall
  }
}

proof fn best_changes_least(
  site: Building,
  ranges: [Range],
  start: [People],
  through: [People],
  others: [People],
  prices: [Int],
) {
  require is_best_at_each_door(site, ranges, start, through, prices)
  require sharings.is_within(others, ranges)
  require sharings.earnings(site, through, prices) == sharings.earnings(site, others, prices)
  claim sharings.change(through, start) <= sharings.change(others, start)

  sum_le(
    range_list(0, site.doors.size),
    at => sharings.change_at(through, start, at) - sharings.earned_at(site, through, prices, at),
    at => sharings.change_at(others, start, at) - sharings.earned_at(site, others, prices, at),
  )
}

// Whether a count is within its range, and neither one more person nor one fewer would do better.
fn is_best_count(count: People, range: Range, start: People, fall: Int) -> Bool {
  claim if result {
    range.least <= count <= range.most and none_does_better(count, range, start, fall)
  }

  cost_of_next = if count < start { -1 } else { 1 }
  cost_of_last = if count > start { 1 } else { -1 }
  range.least <= count <= range.most
    and (count == range.most or cost_of_next >= fall)
    and (count == range.least or cost_of_last <= fall)
}

// Returns each door's capacity, or 0 if it's closed or has no route beyond it.
pub fn door_limits(site: Building, is_open: [Bool]) -> List<People> {
  claim result.size == site.doors.size
  claim every at, door in site.doors {
    result[at]
      == if evacuation.is_usable(site, is_open, at) {
        door.width.units / site.per_person(door)
      } else {
        0
      }
  }

  has_route = routes.spaces_leading_to(site, is_open, site.outside())
  List.filled_by(site.doors.size, at => {
    door = site.doors[at]
    if is_open[at] and has_route[door.to] { site.capacity(door) } else { 0 }
  })
}

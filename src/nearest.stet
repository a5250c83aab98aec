// Finds the sharing that keeps each door within a range, and changes the counts least. Nothing is
// proved about the search in rerouting.stet, so what it proposes is checked here.
import ./building { Building }
import ./evacuation { Evacuation }
import ./older { People }
import ./rerouting
import ./routes
import ./sharings { Range, is_sharing_within }

pub type Nearest =
  | found(Evacuation)
  // Whether each space, and the outside, is in a set that the ranges don't let everyone leave.
  | trapped(List<Bool>)

pub fn find(
  site: Building,
  loads: [People],
  is_open: [Bool],
  ranges: [Range],
  start: Evacuation,
) -> Nearest {
  proved require sharings.is_sharing(start, site, loads, is_open)
  proved require ranges.size == site.doors.size
    and every door, range in ranges { evacuation.is_usable(site, is_open, door) or range.most == 0 }

  claim if result is :found(flow) {
    sharings.is_nearest(
      flow,
      start,
      other => is_sharing_within(other, site, loads, is_open, ranges),
    )
  }

  claim if result is :trapped(_) {
    every flow: Evacuation { not is_sharing_within(flow, site, loads, is_open, ranges) }
  }

  (through, prices) = match rerouting.propose(site, ranges, start.through) {
    :counts(counts, final_prices) => (counts, final_prices)
    :trapped(is_trapped) => {
      if not is_trap(site, ranges, start.through, is_trapped) {
        panic("the search gave up, though there may be a sharing within the ranges")
      }

      prove every other: Evacuation {
        not is_sharing_within(other, site, loads, is_open, ranges)
      } by {
        sharings.all_earn_the_same(start, other, site, loads, is_open, prices_of(is_trapped))
        trap_earns_less(site, ranges, start.through, other.through, is_trapped)
      }

      return :trapped(is_trapped)
    }
  }

  flow = evacuation.follow(site, loads, through)
  if flow.remaining != start.remaining
      or not is_best(site, ranges, start.through, through, prices) {
    panic("the search proposed counts that lose someone, are out of range or change too much")
  }

  prove every other: Evacuation {
    if is_sharing_within(other, site, loads, is_open, ranges) {
      sharings.change(flow.through, start.through) <= sharings.change(other.through, start.through)
    }
  } by {
    sharings.all_earn_the_same(flow, other, site, loads, is_open, prices)
    best_changes_least(site, ranges, start.through, flow.through, other.through, prices)
  }

  :found(flow)
}

// Suppose that everyone who passes through a door earns the fall in price across it. All sharings
// earn the same in total, since their people start and end in the same places. So a sharing changes
// least if no door by itself could do better, for its change less its earnings.
fn is_best(
  site: Building,
  ranges: [Range],
  start: [People],
  through: [People],
  prices: [Int],
) -> Bool {
  require ranges.size == site.doors.size
    and start.size == ranges.size
    and through.size == ranges.size
  claim if result { sharings.is_within(through, ranges) }

  claim if result { is_best_at_each_door(site, ranges, start, through, prices) }

  if prices.size != site.outside() + 1 { return false }
  for at, door in site.doors {
    fall = prices[door.from] - prices[door.to]
    if not is_best_count(through[at], ranges[at], start[at], fall) { return false }
  }

  true
}

spec fn is_best_at_each_door(
  site: Building,
  ranges: [Range],
  start: [People],
  through: [People],
  prices: [Int],
) -> Bool {
  prices.size == site.spaces.size + 1
    and ranges.size == site.doors.size
    and start.size == ranges.size
    and through.size == ranges.size
    and every at, door in site.doors {
      none_does_better(through[at], ranges[at], start[at], prices[door.from] - prices[door.to])
    }
}

spec fn none_does_better(count: Int, range: Range, start: Int, fall: Int) -> Bool {
  every other in range.least..=range.most {
    (count - start).abs() - count * fall <= (other - start).abs() - other * fall
  }
}

proof fn best_changes_least(
  site: Building,
  ranges: [Range],
  start: [People],
  through: [People],
  others: [People],
  prices: [Int],
) {
  require is_best_at_each_door(site, ranges, start, through, prices)
  require sharings.is_within(others, ranges)
  require sharings.earnings(site, through, prices) == sharings.earnings(site, others, prices)
  claim sharings.change(through, start) <= sharings.change(others, start)

  sum_le(
    range_list(0, site.doors.size),
    at => sharings.change_at(through, start, at) - sharings.earned_at(site, through, prices, at),
    at => sharings.change_at(others, start, at) - sharings.earned_at(site, others, prices, at),
  )
}

// Whether a count is within its range, and neither one more person nor one fewer would do better.
fn is_best_count(count: People, range: Range, start: People, fall: Int) -> Bool {
  claim if result {
    range.least <= count <= range.most and none_does_better(count, range, start, fall)
  }

  cost_of_next = if count < start { -1 } else { 1 }
  cost_of_last = if count > start { 1 } else { -1 }
  range.least <= count <= range.most
    and (count == range.most or cost_of_next >= fall)
    and (count == range.least or cost_of_last <= fall)
}

// Every sharing takes as many people out of a set of spaces as `start` does, less those that it
// brings in. So none is within the ranges if they force that number down.
fn is_trap(site: Building, ranges: [Range], start: [People], is_trapped: [Bool]) -> Bool {
  require ranges.size == site.doors.size and start.size == ranges.size
  require is_trapped.size == site.spaces.size + 1
  claim result
    == (range_list(0, ranges.size).sum(at => held_back(site, ranges, start, is_trapped, at)) > 0)

  var people: i128 = 0
  for at, door in site.doors {
    if is_trapped[door.from] and not is_trapped[door.to] { people += start[at] - ranges[at].most }
    if is_trapped[door.to] and not is_trapped[door.from] { people += ranges[at].least - start[at] }
  }

  people > 0
}

spec fn prices_of(is_trapped: [Bool]) -> [Int] {
  is_trapped.map(flag => if flag { 1 } else { 0 })
}

// The fewest people that a door's range adds to the trapped spaces.
spec fn held_back(
  site: Building,
  ranges: [Range],
  start: [People],
  is_trapped: [Bool],
  at: Int,
) -> Int {
  door = site.doors.get(at) else return 0
  range = ranges.get(at) else return 0
  count = start.get(at) else return 0
  if is_trapped.get(door.from) == is_trapped.get(door.to) { return 0 }
  if is_trapped.get(door.from) == true { count - range.most } else { range.least - count }
}

proof fn trap_earns_less(
  site: Building,
  ranges: [Range],
  start: [People],
  others: [People],
  is_trapped: [Bool],
) {
  require ranges.size == site.doors.size and start.size == ranges.size
  require is_trapped.size == site.spaces.size + 1 and sharings.is_within(others, ranges)

  spec prices = prices_of(is_trapped)
  claim range_list(0, ranges.size).sum(at => held_back(site, ranges, start, is_trapped, at))
    <= sharings.earnings(site, start, prices) - sharings.earnings(site, others, prices)
}

// Returns each door's capacity, or 0 if it's closed or has no route beyond it.
pub fn door_limits(site: Building, is_open: [Bool]) -> List<People> {
  claim result.size == site.doors.size
  claim every at, door in site.doors {
    result[at] == if evacuation.is_usable(site, is_open, at) { site.spec_capacity(door) } else { 0 }
  }

  has_route = routes.spaces_leading_to(site, is_open, site.outside())
  List.filled_by(site.doors.size, at => {
    door = site.doors[at]
    if is_open[at] and has_route[door.to] { site.capacity(door) } else { 0 }
  })
}

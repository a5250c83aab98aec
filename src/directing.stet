// Directs crowds that don't fit when they divide by width. Nothing is proved about the search in
// rerouting.stet, so what it proposes is checked here.
import ./bottlenecks { Bottleneck }
import ./building { Building }
import ./evacuation { Evacuation }
import ./older { People }
import ./rerouting
import ./routes
import ./sharings

pub type Outcome = directed(Evacuation) | too_small(List<Bottleneck>)

// Returns the sharing that fits and changes least, or else the reasons that none fits.
pub fn find(site: Building, loads: [People], is_open: [Bool], by_width: Evacuation) -> Outcome {
  proved require sharings.is_sharing(by_width, site, loads, is_open)

  // **Directing never loses or invents anyone, overloads a door or uses one that's closed.**
  claim if result is :directed(flow) { sharings.is_fitting_sharing(flow, site, loads, is_open) }

  // **No sharing that fits changes less.**
  claim if result is :directed(flow) {
    sharings.changes_least(flow.through, by_width.through, site, loads, is_open)
  }

  // Otherwise **no sharing fits,** and each bottleneck holds more people than its doors can take.
  claim if result is :too_small(found) {
    sharings.none_fits(site, loads, is_open)
      and found.size > 0
      and every bottleneck in found { bottleneck.is_real(site, loads, is_open) }
  }

  limits = door_limits(site, is_open)
  (through, prices) = match rerouting.propose(site, limits, by_width.through) {
    :counts(counts, final_prices) => (counts, final_prices)
    :trapped(is_trapped) => return :too_small(bottlenecks.among(site, loads, is_open, is_trapped))
  }

  flow = evacuation.follow(site, loads, through)
  if flow.remaining != by_width.remaining
      or not is_best(site, limits, by_width.through, through, prices) {
    panic("the search proposed counts that lose someone, don't fit or change too much")
  }

  prove every other: Evacuation {
    if sharings.is_fitting_sharing(other, site, loads, is_open) {
      sharings.change(flow.through, by_width.through)
        <= sharings.change(other.through, by_width.through)
    }
  } by {
    sharings.all_earn_the_same(flow, other, site, loads, is_open, prices)
    best_changes_least(site, limits, by_width.through, flow.through, other.through, prices)
  }

  :directed(flow)
}

// Whether no door carries more than its capacity.
pub fn has_room(site: Building, flow: Evacuation) -> Bool {
  require flow.through.size == site.doors.size
  claim result == sharings.fits(flow, site)

  for at, door in site.doors {
    if flow.through[at] > site.capacity(door) { return false }
  }

  true
}

// Returns each door's capacity, or 0 if it's closed or has no route beyond it.
fn door_limits(site: Building, is_open: [Bool]) -> List<People> {
  claim result.size == site.doors.size
  claim every at, door in site.doors {
    result[at]
      == if evacuation.is_usable(site, is_open, at) {
        door.width.units / site.per_person(door)
      } else {
        0
      }
  }

  has_route = routes.spaces_leading_to(site, is_open, site.outside())
  List.filled_by(site.doors.size, at => {
    door = site.doors[at]
    if is_open[at] and has_route[door.to] { site.capacity(door) } else { 0 }
  })
}

// Suppose that everyone who passes through a door earns the fall in price across it. All sharings
// earn the same in total, since their people start and end in the same places. So a sharing changes
// least if no door by itself could do better, for its change less its earnings.
fn is_best(
  site: Building,
  limits: [People],
  by_width: [People],
  through: [People],
  prices: [Int],
) -> Bool {
  require limits.size == site.doors.size
    and by_width.size == limits.size
    and through.size == limits.size
  claim if result {
    every door, count in through { count <= limits[door] }
  }

  claim if result {
    is_best_at_each_door(site, limits, by_width, through, prices)
  }

  if prices.size != site.outside() + 1 { return false }
  for at, door in site.doors {
    fall = prices[door.from] - prices[door.to]
    if not is_best_count(through[at], limits[at], by_width[at], fall) { return false }
  }

  true
}

spec fn is_best_at_each_door(
  site: Building,
  limits: [People],
  by_width: [People],
  through: [People],
  prices: [Int],
) -> Bool {
  prices.size == site.spaces.size + 1
    and limits.size == site.doors.size
    and by_width.size == limits.size
    and through.size == limits.size
    and every at, door in site.doors {
      none_does_better(through[at], limits[at], by_width[at], prices[door.from] - prices[door.to])
    }
}

spec fn none_does_better(count: Int, limit: Int, by_width: Int, fall: Int) -> Bool {
  every other in 0..=limit {
    (count - by_width).abs() - count * fall <= (other - by_width).abs() - other * fall
  }
}

proof fn best_changes_least(
  site: Building,
  limits: [People],
  by_width: [People],
  through: [People],
  others: [People],
  prices: [Int],
) {
  require is_best_at_each_door(site, limits, by_width, through, prices)
  require others.size == limits.size and every door, count in others { count <= limits[door] }
  require sharings.earnings(site, through, prices) == sharings.earnings(site, others, prices)
  claim sharings.change(through, by_width) <= sharings.change(others, by_width)

  sum_le(
    range_list(0, site.doors.size),
    at => sharings.change_at(through, by_width, at) - sharings.earned_at(site, through, prices, at),
    at => sharings.change_at(others, by_width, at) - sharings.earned_at(site, others, prices, at),
  )
}

// Whether a count is within its limit, and neither one more person nor one fewer would do better.
fn is_best_count(count: People, limit: People, by_width: People, fall: Int) -> Bool {
  claim if result {
    count <= limit and none_does_better(count, limit, by_width, fall)
  }

  cost_of_next = if count < by_width { -1 } else { 1 }
  cost_of_last = if count > by_width { 1 } else { -1 }
  count <= limit
    and (count == limit or cost_of_next >= fall)
    and (count == 0 or cost_of_last <= fall)
}

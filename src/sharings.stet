// What a sharing is. Apart from Range, this is only for claims, and isn't built.
import ./building { Building }
import ./evacuation { Evacuation }
import ./older { People }
import ./routes

// The fewest and the most people that a door may carry.
pub data Range { least: People, most: People } where least <= most

// Whether this takes everyone who has a route to an open exit, along declared routes.
pub spec fn is_sharing(flow: Evacuation, site: Building, loads: [People], is_open: [Bool]) -> Bool {
  evacuation.accounts_for(flow, site, loads)
    and (every space, load in loads {
      flow.remaining[space]
        == if routes.leads_to(site, is_open, space, site.spaces.size) { 0 } else { load }
    })
    and every door, people in flow.through {
      evacuation.is_usable(site, is_open, door) or people == 0
    }
}

pub spec fn fits(flow: Evacuation, site: Building) -> Bool {
  flow.through.size == site.doors.size
    and every at, door in site.doors { not site.is_over_capacity(door, flow.through[at]) }
}

pub spec fn is_fitting_sharing(
  flow: Evacuation,
  site: Building,
  loads: [People],
  is_open: [Bool],
) -> Bool {
  is_sharing(flow, site, loads, is_open) and fits(flow, site)
}

pub spec fn none_fits(site: Building, loads: [People], is_open: [Bool]) -> Bool {
  every flow: Evacuation { not is_fitting_sharing(flow, site, loads, is_open) }
}

pub spec fn is_within(through: [People], ranges: [Range]) -> Bool {
  through.size == ranges.size
    and every door, range in ranges { range.least <= through[door] <= range.most }
}

pub spec fn is_sharing_within(
  flow: Evacuation,
  site: Building,
  loads: [People],
  is_open: [Bool],
  ranges: [Range],
) -> Bool {
  is_sharing(flow, site, loads, is_open) and is_within(flow.through, ranges)
}

// The sum, over all doors, of how far each count is from where it started.
pub spec fn change(through: [People], start: [People]) -> Int {
  range_list(0, start.size).sum(at => change_at(through, start, at))
}

pub spec fn change_at(through: [People], start: [People], at: Int) -> Int {
  ((through.get(at) else 0) - (start.get(at) else 0)).abs()
}

// Whether this sharing is allowed, and no other that's allowed changes `start` less.
pub spec fn is_nearest(
  flow: Evacuation,
  start: Evacuation,
  is_allowed: fn(Evacuation) -> Bool,
) -> Bool {
  is_allowed(flow) and every other: Evacuation {
    if is_allowed(other) {
      change(flow.through, start.through) <= change(other.through, start.through)
    }
  }
}

// What everyone earns together, if passing through a door earns the fall in price across it.
// There's a price for each space, and one for the outside.
pub spec fn earnings(site: Building, through: [People], prices: [Int]) -> Int {
  range_list(0, site.doors.size).sum(at => earned_at(site, through, prices, at))
}

pub spec fn price(prices: [Int], space: Int) -> Int { prices.get(space) else 0 }

pub spec fn earned_at(site: Building, through: [People], prices: [Int], at: Int) -> Int {
  door = site.doors.get(at) else return 0
  (through.get(at) else 0) * (price(prices, door.from) - price(prices, door.to))
}

pub spec fn net_leaving(site: Building, through: [People], space: Int) -> Int {
  evacuation.leaving(site, through, space) - evacuation.entering(site, through, space)
}

// Earnings depend only on where people start and end, and not on the way that they take.
pub proof fn earnings_by_space(site: Building, through: [People], prices: [Int]) {
  require prices.size == site.spaces.size + 1 and through.size == site.doors.size
  claim earnings(site, through, prices) == range_list(0, prices.size)
    .sum(space => price(prices, space) * net_leaving(site, through, space))

  spaces = range_list(0, prices.size)
  doors = range_list(0, site.doors.size)
  prove every space in spaces {
    price(prices, space) * net_leaving(site, through, space)
      == doors.sum(at => price(prices, space) * crossing(site, through, space, at))
  } by {
    prove net_leaving(site, through, space) == doors.sum(at => crossing(site, through, space, at))
    sum_scaled(
      doors,
      price(prices, space),
      at => crossing(site, through, space, at),
      at => price(prices, space) * crossing(site, through, space, at),
    )
  }

  prove every at in doors {
    earned_at(site, through, prices, at)
      == spaces.sum(space => price(prices, space) * crossing(site, through, space, at))
  } by {
    only_its_ends_count(site, through, prices, at, prices.size)
  }

  sum_by_rows_or_columns(
    spaces,
    doors,
    (space, at) => price(prices, space) * crossing(site, through, space, at),
    space => price(prices, space) * net_leaving(site, through, space),
    at => earned_at(site, through, prices, at),
  )
}

// How many people a door takes out of a space, which is negative if it leads in.
spec fn crossing(site: Building, through: [People], space: Int, at: Int) -> Int {
  door = site.doors.get(at) else return 0
  people = through.get(at) else 0
  (if door.from == space { people } else { 0 }) - if door.to == space { people } else { 0 }
}

proof fn only_its_ends_count(site: Building, through: [People], prices: [Int], at: Int, end: Int) {
  require 0 <= at < site.doors.size and through.size == site.doors.size and 0 <= end <= prices.size
  decreases end

  spec door = site.doors[at]
  claim range_list(0, end).sum(space => price(prices, space) * crossing(site, through, space, at))
    == (if door.from < end { prices[door.from] * through[at] } else { 0 })
      - if door.to < end { prices[door.to] * through[at] } else { 0 }

  if end > 0 { only_its_ends_count(site, through, prices, at, end - 1) }
}

pub proof fn all_earn_the_same(
  flow: Evacuation,
  other: Evacuation,
  site: Building,
  loads: [People],
  is_open: [Bool],
  prices: [Int],
) {
  require is_sharing(flow, site, loads, is_open) and is_sharing(other, site, loads, is_open)
  require prices.size == site.spaces.size + 1
  claim earnings(site, flow.through, prices) == earnings(site, other.through, prices)

  prove flow.remaining == other.remaining
  prove every space in 0..prices.size {
    net_leaving(site, flow.through, space) == net_leaving(site, other.through, space)
  }

  earnings_by_space(site, flow.through, prices)
  earnings_by_space(site, other.through, prices)
}

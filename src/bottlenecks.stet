// The parts of a building that hold more people than the doors out of them can take.
import graph { Graph }
import ./building { Building }
import ./evacuation { Evacuation }
import ./older { People }
import ./positions
import ./routes
import ./sharings

// These are positions among a building's spaces and doors, in order.
pub data Bottleneck {
  spaces: List<Size>,
  doors: List<Size>,  // the usable ones that lead out of those spaces
  load: People,
  capacity: People,
} where load > capacity

// Whether its spaces have routes, its doors are all the usable ones out of them, and it adds up.
pub spec fn Bottleneck.is_real(self, site: Building, loads: [People], is_open: [Bool]) -> Bool {
  positions.is_in_order(@spaces, site.spaces.size)
    and positions.is_in_order(@doors, site.doors.size)
    and (every space in @spaces { routes.leads_to(site, is_open, space, site.spaces.size) })
    and (every at, door in site.doors {
      @doors.has(at)
        == (evacuation.is_usable(site, is_open, at)
          and @spaces.has(door.from)
          and not @spaces.has(door.to))
    })
    and @load == @spaces.sum(space => load_of(loads, space))
    and @capacity == @doors.sum(door => capacity_of(site, door))
    and @load > @capacity
}

spec fn load_of(loads: [People], space: Int) -> Int { loads.get(space) else 0 }

spec fn capacity_of(site: Building, at: Int) -> Int {
  door = site.doors.get(at) else return 0
  site.spec_capacity(door)
}

// Divides the trapped spaces into parts that no door joins, in the order of their first spaces.
// Those are rooms, since a corridor is only trapped if a trapped space leads into it.
pub fn among(
  site: Building,
  loads: [People],
  is_open: [Bool],
  is_trapped: [Bool],
) -> List<Bottleneck> {
  require loads.size == site.spaces.size and is_open.size == site.doors.size
  claim result.size > 0 and every found in result { found.is_real(site, loads, is_open) }
  claim sharings.none_fits(site, loads, is_open)

  has_route = routes.spaces_leading_to(site, is_open, site.outside())
  var joins = List.filled(site.spaces.size, List<Int>())
  for door in site.doors {
    if is_trapped[door.from] and is_trapped[door.to] { joins[door.from].push(door.to) }
  }

  var found = List<Bottleneck>()
  for part in Graph.of_lists(joins).connected_components().to_lists() {
    if not is_trapped[part[0]] { continue }
    found.push(Bottleneck.new(site, loads, is_open, has_route, part.map(space => Size(space))))
  }

  if found.is_empty() { panic("the search found neither a sharing nor a bottleneck") }
  prove every flow: Evacuation { not sharings.is_fitting_sharing(flow, site, loads, is_open) } by {
    rules_out(found[0], flow, site, loads, is_open)
  }

  found
}

// Panics unless these spaces really are too full.
fn Bottleneck.new(
  site: Building,
  loads: [People],
  is_open: [Bool],
  has_route: [Bool],
  spaces: [Size],
) -> Bottleneck {
  require loads.size == site.spaces.size
    and is_open.size == site.doors.size
    and has_route.size == loads.size + 1
  require every i in 1..spaces.size { spaces[i - 1] < spaces[i] }
  require every space in spaces { space < loads.size and has_route[space] }
  proved require every space, flag in has_route {
    flag == routes.leads_to(site, is_open, space, site.spaces.size)
  }

  claim result.is_real(site, loads, is_open)

  doors = doors_out_of(site, is_open, has_route, spaces)
  Bottleneck {
    spaces,
    doors,
    load: spaces.sum(space => loads[space]),
    capacity: doors.sum(door => site.capacity(site.doors[door])),
  }
}

// Looks only at these spaces' own doors, since a plan can have as many bottlenecks as rooms.
fn doors_out_of(site: Building, is_open: [Bool], has_route: [Bool], spaces: [Size]) -> List<Size> {
  require is_open.size == site.doors.size and has_route.size == site.spaces.size + 1
  proved require positions.is_in_order(spaces, site.spaces.size)
  claim positions.is_in_order(result, site.doors.size)
  claim every at, door in site.doors {
    result.has(at)
      == (is_open[at] and has_route[door.to] and spaces.has(door.from) and not spaces.has(door.to))
  }

  inside = Set.of(spaces)
  var doors = List<Size>()
  for done, space in spaces {
    invariant positions.is_in_order(doors, site.doors.size)
    invariant every at, door in site.doors {
      doors.has(at)
        == (is_open[at]
          and has_route[door.to]
          and spaces[..done].has(door.from)
          and not spaces.has(door.to))
    }

    ways = evacuation.ways_out(site, space, is_open, has_route)
    leading_out = ways.filter(door => not inside.has(site.doors[door].to))
    prove positions.is_in_order(leading_out, site.doors.size)
    prove every earlier in doors { site.doors[earlier].from < space }
    prove every earlier in doors {
      every later in leading_out { earlier < later }
    }

    doors += leading_out
  }

  doors
}

// **No sharing fits a building that has a bottleneck.** If its spaces have a price of 1 and the
// rest have 0, any sharing earns its load, but can't earn more than its capacity without
// overloading.
pub proof fn rules_out(
  bottleneck: Bottleneck,
  flow: Evacuation,
  site: Building,
  loads: [People],
  is_open: [Bool],
) {
  require bottleneck.is_real(site, loads, is_open)
  claim not sharings.is_fitting_sharing(flow, site, loads, is_open)

  if not sharings.is_fitting_sharing(flow, site, loads, is_open) { return }
  prices = range_list(0, site.spaces.size + 1)
    .map(space => if bottleneck.spaces.has(space) { 1 } else { 0 })
  prove sharings.earnings(site, flow.through, prices) == bottleneck.load by {
    sharings.earnings_by_space(site, flow.through, prices)
    positions.sum_over_positions(bottleneck.spaces, prices.size, space => load_of(loads, space))
    sum_same(
      range_list(0, prices.size),
      space => sharings.price(prices, space) * sharings.net_leaving(site, flow.through, space),
      space => if bottleneck.spaces.has(space) { load_of(loads, space) } else { 0 },
    )
  }

  prove sharings.earnings(site, flow.through, prices) <= bottleneck.capacity by {
    positions.sum_over_positions(bottleneck.doors, site.doors.size, door => capacity_of(site, door))
    sum_le(
      range_list(0, site.doors.size),
      door => sharings.earned_at(site, flow.through, prices, door),
      door => if bottleneck.doors.has(door) { capacity_of(site, door) } else { 0 },
    )
  }
}

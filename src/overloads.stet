// The new door check: which doors are overloaded by all who pass through, and who feeds them.
import ./building { Building }
import ./evacuation { Evacuation }
import ./older { People }
import ./positions
import ./routes

// These are positions among a building's doors and spaces.
pub data Overload { door: Size, fed_by: List<Size> }

// Whether this has every overloaded door and no other, once each, with the rooms feeding it.
pub spec fn are_listed(
  found: [Overload],
  site: Building,
  loads: [People],
  flow: Evacuation,
) -> Bool {
  flow.through.size == site.doors.size
    and (every at, door in site.doors {
      found.any(overload => overload.door == at) == site.is_over_capacity(door, flow.through[at])
    })
    and positions.is_in_order(found.map(overload => overload.door), site.doors.size)
    and every overload in found { names_feeders(overload, site, loads, doors_in_use(flow)) }
}

pub fn find(site: Building, loads: [People], flow: Evacuation) -> List<Overload> {
  proved require evacuation.accounts_for(flow, site, loads)
  claim are_listed(result, site, loads, flow)

  is_used = doors_in_use(flow)
  ways_in = routes.doors_into_each(site, is_used)
  var overloads = List<Overload>()
  for at, door in site.doors {
    invariant every overload in overloads {
      overload.door < at and names_feeders(overload, site, loads, is_used)
    }

    // Of the doors so far, exactly those that are overloaded have been listed.
    invariant every done in 0..at {
      overloads.any(overload => overload.door == done)
        == site.is_over_capacity(site.doors[done], flow.through[done])
    }

    if flow.through[at] <= site.capacity(door) { continue }

    proof some_room_feeds(site, loads, flow, is_used, at, door.from)
    fed_by = rooms_feeding(site, loads, is_used, ways_in, door.from)
    overloads.push(Overload { door: at, fed_by })
  }

  overloads
}

fn doors_in_use(flow: Evacuation) -> List<Bool> {
  claim result.size == flow.through.size
  claim every door, people in flow.through { result[door] == (people > 0) }

  flow.through.map(people => people > 0)
}

// Crowds mix where they meet, so a room feeds every door that people use beyond a space it feeds.
spec fn feeds(site: Building, loads: [People], is_used: [Bool], room: Int, space: Int) -> Bool {
  0 <= room < loads.size and loads[room] > 0 and routes.leads_to(site, is_used, room, space)
}

spec fn names_feeders(
  overload: Overload,
  site: Building,
  loads: [People],
  is_used: [Bool],
) -> Bool {
  overload.door < site.doors.size
    and overload.fed_by.size > 0
    and positions.is_in_order(overload.fed_by, loads.size)
    and every room in 0..loads.size {
      overload.fed_by.has(room) == feeds(site, loads, is_used, room, site.doors[overload.door].from)
    }
}

fn rooms_feeding(
  site: Building,
  loads: [People],
  is_used: [Bool],
  ways_in: [List<Size>],
  space: Size,
) -> List<Size> {
  require loads.size == site.spaces.size and space < loads.size
  proved require routes.are_ways_in(ways_in, site, is_used)
  claim every room in 0..loads.size { result.has(room) == feeds(site, loads, is_used, room, space) }
  claim positions.is_in_order(result, loads.size)

  var rooms =
    routes.upstream_of(site, is_used, ways_in, space).into_list().filter(room => loads[room] > 0)
  rooms.sort_by_int(room => room)
  rooms
}

// The people at a door came from somewhere, so walking back from it ends in an occupied room.
proof fn some_room_feeds(
  site: Building,
  loads: [People],
  flow: Evacuation,
  is_used: [Bool],
  door: Size,
  goal: Int,
) {
  require evacuation.accounts_for(flow, site, loads) and is_used.size == site.doors.size
  require every at, people in flow.through { is_used[at] == (people > 0) }
  require door < site.doors.size
    and is_used[door]
    and routes.leads_to(site, is_used, site.doors[door].from, goal)
  decreases site.doors[door].from
  claim any room in 0..loads.size { feeds(site, loads, is_used, room, goal) }

  space = site.doors[door].from
  if loads[space] > 0 {
    prove feeds(site, loads, is_used, space, goal)
    return
  }

  prove evacuation.leaving(site, flow.through, space) > 0
  prove evacuation.entering(site, flow.through, space) > 0
  prove any at in 0..site.doors.size { site.doors[at].to == space and is_used[at] }
  if range_list(0, site.doors.size).find_where(at => site.doors[at].to == space and is_used[at])
      is some(way_in) {
    some_room_feeds(site, loads, flow, is_used, way_in, goal)
  }
}

// The first counts, which round each crowd to whole people in its own space. That can add up along
// a route, so a verdict needs the split by width, from rounding.stet.
import ./building { Building, Door }
import ./crowds
import ./evacuation { Evacuation, is_usable, leaving }
import ./older { People }
import ./positions
import ./routes
import ./sharings

pub fn find(site: Building, loads: [People], is_open: [Bool]) -> Evacuation {
  require loads.size == site.spaces.size and is_open.size == site.doors.size
  claim sharings.is_sharing(result, site, loads, is_open)

  // **Each crowd is split in its own space,** between the usable doors.
  claim every space in 0..loads.size { splits_its_crowd(site, is_open, result.through, space) }

  // **With no stairs, no door is skipped.** Nor is one if every door out of its space is a stair.
  claim every space in 0..loads.size {
    if has_one_factor(site, space) { skips_no_door(site, is_open, result.through, space) }
  } by {
    none_is_skipped(site, is_open, result.through, space)
  }

  // **No door is overloaded while there's room** at the doors beside it, unless their factors
  // differ and its portion is too large before any rounding up.
  claim every at, door in site.doors {
    result.through[at] <= site.spec_capacity(door)
      or leaving(site, result.through, door.from) > room_to_leave(site, is_open, door.from)
      or (not has_one_factor(site, door.from)
        and has_too_large_a_portion(site, is_open, result.through, door))
  } by {
    overloaded_only_if_full(site, is_open, result.through, at)
  }

  has_route = routes.spaces_leading_to(site, is_open, site.outside())
  var progress = Evacuation { through: List.filled(site.doors.size, 0), remaining: copy loads }

  // In walking order, everyone who passes through a space has reached it before it's emptied.
  for space in 0..loads.size {
    // So a space that has been emptied stays empty.
    invariant every other in 0..space { not has_route[other] or progress.remaining[other] == 0 }

    invariant every door, people in progress.through {
      people == 0 or (site.doors[door].from < space and is_usable(site, is_open, door))
    }

    invariant every other in 0..space { splits_its_crowd(site, is_open, progress.through, other) }

    if not has_route[space] { continue }

    ways = evacuation.ways_out(site, space, is_open, has_route)
    widths: List<crowds.Width> = ways.map(door => site.doors[door].width.units)
    capacities: List<People> = ways.map(door => site.capacity(site.doors[door]))
    counts = crowds.split(progress.remaining[space], widths, capacities)
    spec earlier = progress.through
    spec crowd = progress.remaining[space]
    proof totals_of_ways(site, is_open, space, ways, widths, capacities)
    for at, door in ways {
      invariant every i in 0..ways.size {
        progress.through[ways[i]] == if i < at { counts[i] } else { 0 }
      }

      invariant every other, people in progress.through {
        ways.has(other) or people == earlier[other]
      }

      // Everyone is accounted for after each door, and not only at the end.
      invariant evacuation.accounts_for(progress, site, loads)

      invariant progress.remaining[space] == counts[at..].sum()
      invariant leaving(site, progress.through, space) + progress.remaining[space] == crowd
      invariant every other in 0..space {
        leaving(site, progress.through, other) == leaving(site, earlier, other)
      }

      invariant every other in 0..space { not has_route[other] or progress.remaining[other] == 0 }

      progress.pass(site, door, counts[at])
    }

    prove splits_crowd_of(site, is_open, progress.through, space, crowd)
    prove every other in 0..space {
      splits_crowd_of(site, is_open, progress.through, other, leaving(site, earlier, other))
    }
  }

  progress
}

// Whether a space's crowd is divided between all of its usable doors as `crowds.split` has it, by
// their own widths.
spec fn splits_its_crowd(site: Building, is_open: [Bool], through: [People], space: Int) -> Bool {
  splits_crowd_of(site, is_open, through, space, leaving(site, through, space))
}

spec fn splits_crowd_of(
  site: Building,
  is_open: [Bool],
  through: [People],
  space: Int,
  crowd: Int,
) -> Bool {
  has_room = crowd <= room_to_leave(site, is_open, space)
  whole = evacuation.width_to_leave(site, is_open, space)
  through.size == site.doors.size and every a, door in site.doors {
    if door.from == space and is_usable(site, is_open, a) {
      crowds.is_rounded(
        through[a],
        room_at(site, is_open, space, a),
        has_room,
        crowd * door.width.units,
        whole,
      )
        and every b, other in site.doors {
          if other.from == space and is_usable(site, is_open, b) {
            crowds.would_stay(through[a], door.width.units, through[b], other.width.units, b < a)
              or (has_room and through[b] == room_at(site, is_open, space, b))
          }
        }
    }
  }
}

// Whether it's divided just as it would be if no door were ever skipped for being full.
spec fn skips_no_door(site: Building, is_open: [Bool], through: [People], space: Int) -> Bool {
  through.size == site.doors.size and every a, door in site.doors {
    every b, other in site.doors {
      if door.from == space
          and other.from == space
          and is_usable(site, is_open, a)
          and is_usable(site, is_open, b) {
        crowds.would_stay(through[a], door.width.units, through[b], other.width.units, b < a)
      }
    }
  }
}

// Whether the doors out of a space all have the same width per person, as they do with no stairs.
spec fn has_one_factor(site: Building, space: Int) -> Bool {
  every door in site.doors {
    every other in site.doors {
      if door.from == space and other.from == space {
        site.per_person(door) == site.per_person(other)
      }
    }
  }
}

// Whether a door's portion of its crowd is over its capacity even when it's rounded down.
spec fn has_too_large_a_portion(
  site: Building,
  is_open: [Bool],
  through: [People],
  door: Door,
) -> Bool {
  not crowds.rounds_down_to_at_most(
    leaving(site, through, door.from) * door.width.units,
    evacuation.width_to_leave(site, is_open, door.from),
    site.spec_capacity(door),
  )
}

// How many people the usable doors out of a space are wide enough for, together.
spec fn room_to_leave(site: Building, is_open: [Bool], space: Int) -> Int {
  range_list(0, site.doors.size).sum(at => room_at(site, is_open, space, at))
}

spec fn room_at(site: Building, is_open: [Bool], space: Int, door: Int) -> Int {
  if is_usable(site, is_open, door) and site.doors[door].from == space {
    site.spec_capacity(site.doors[door])
  } else {
    0
  }
}

// With one factor, if a door is over its capacity, the balance makes every usable door beside it
// full.
proof fn overloaded_only_if_full(site: Building, is_open: [Bool], through: [People], door: Size) {
  require door < site.doors.size and splits_its_crowd(site, is_open, through, site.doors[door].from)
  require is_usable(site, is_open, door) or through[door] == 0

  spec space = site.doors[door].from
  spec width = site.doors[door].width.units
  spec per_person = site.per_person(site.doors[door])
  spec capacity = site.spec_capacity(site.doors[door])
  claim through[door] <= capacity
    or leaving(site, through, space) > room_to_leave(site, is_open, space)
    or not has_one_factor(site, space)

  if through[door] <= capacity or not has_one_factor(site, space) { return }
  prove every at, other in site.doors {
    if other.from == space and is_usable(site, is_open, at) {
      through[at] >= site.spec_capacity(other)
    }
  } by {
    crowds.full_beside_overloaded(through[door], width, through[at], other.width.units, per_person)
  }
}

// With one factor and room for everyone, the balance never calls for a door that's full.
proof fn none_is_skipped(site: Building, is_open: [Bool], through: [People], space: Int) {
  require splits_its_crowd(site, is_open, through, space) and has_one_factor(site, space)
  claim skips_no_door(site, is_open, through, space)

  if leaving(site, through, space) > room_to_leave(site, is_open, space) { return }
  prove every a, door in site.doors {
    every b, other in site.doors {
      if door.from == space
          and other.from == space
          and is_usable(site, is_open, a)
          and is_usable(site, is_open, b) {
        crowds.would_stay(through[a], door.width.units, through[b], other.width.units, b < a)
      }
    }
  } by {
    overloaded_only_if_full(site, is_open, through, a)
    crowds.stays_beside_full(through[a], door.width.units, other.width.units, site.per_person(door))
  }
}

// The totals that a crowd is split by are those of its space's usable doors.
proof fn totals_of_ways(
  site: Building,
  is_open: [Bool],
  space: Int,
  ways: [Size],
  widths: [crowds.Width],
  capacities: [People],
) {
  require positions.is_in_order(ways, site.doors.size)
  require every at, door in site.doors {
    ways.has(at) == (door.from == space and is_usable(site, is_open, at))
  }

  require widths.size == ways.size and capacities.size == ways.size
  require every i, at in ways {
    widths[i] == evacuation.width_at(site, is_open, space, at)
      and capacities[i] == room_at(site, is_open, space, at)
  }

  claim widths.sum() == evacuation.width_to_leave(site, is_open, space)
  claim capacities.sum() == room_to_leave(site, is_open, space)

  prove widths.sum() == ways.sum(at => evacuation.width_at(site, is_open, space, at))
  prove capacities.sum() == ways.sum(at => room_at(site, is_open, space, at))

  positions.sum_over_positions(
    ways,
    site.doors.size,
    at => evacuation.width_at(site, is_open, space, at),
  )
  positions.sum_over_positions(ways, site.doors.size, at => room_at(site, is_open, space, at))
}

// Carries everyone along the declared routes, and counts the people who pass through each door.
// `evacuate` rounds each crowd in its own space, so it only gives the first counts. A verdict needs
// those from rounding.stet.
import ./building { Building }
import ./crowds
import ./older { People }
import ./overloads
import ./routes
import ./positions

pub data Evacuation {
  through: List<People>,    // for each door
  remaining: List<People>,  // for each space. At the end, these are the people with no route.
}

// How many people come into a space. For the outside, that's the count at the final exits.
pub spec fn entering(site: Building, through: [People], space: Int) -> Int {
  range_list(0, site.doors.size)
    .sum(at => if site.doors[at].to == space { through.get(at) else 0 } else { 0 })
}

pub spec fn leaving(site: Building, through: [People], space: Int) -> Int {
  range_list(0, site.doors.size)
    .sum(at => if site.doors[at].from == space { through.get(at) else 0 } else { 0 })
}

pub spec fn accounts_for(result: Evacuation, site: Building, loads: [People]) -> Bool {
  result.through.size == site.doors.size
    and result.remaining.size == site.spaces.size
    and loads.size == site.spaces.size
    // **Everyone is counted once,** at a final exit or where they remain.
    and entering(site, result.through, site.spaces.size) + result.remaining.sum() == loads.sum()
    // **People accumulate.** Whoever starts in a space or enters it, leaves it or remains.
    and every space in 0..loads.size {
      loads[space] + entering(site, result.through, space)
        == leaving(site, result.through, space) + result.remaining[space]
    }
}

// Whether a door is open, and has a route beyond it.
pub spec fn is_usable(site: Building, is_open: [Bool], door: Int) -> Bool {
  0 <= door < site.doors.size
    and is_open.get(door) == true
    and routes.leads_to(site, is_open, site.doors[door].to, site.spaces.size)
}

// Whether a space's crowd is divided between all of its usable doors as `crowds.split` has it, by
// their own widths.
pub spec fn divides_by_width(
  site: Building,
  is_open: [Bool],
  through: [People],
  space: Int,
) -> Bool {
  divides_crowd(site, is_open, through, space, leaving(site, through, space))
}

spec fn divides_crowd(
  site: Building,
  is_open: [Bool],
  through: [People],
  space: Int,
  crowd: Int,
) -> Bool {
  has_room = crowd <= room_to_leave(site, is_open, space)
  whole = width_to_leave(site, is_open, space)
  through.size == site.doors.size and every a, door in site.doors {
    if door.from == space and is_usable(site, is_open, a) {
      crowds.is_rounded(
        through[a],
        room_at(site, is_open, space, a),
        has_room,
        crowd * door.width.units,
        whole,
      )
        and every b, other in site.doors {
          if other.from == space and is_usable(site, is_open, b) {
            crowds.would_stay(through[a], door.width.units, through[b], other.width.units, b < a)
              or (has_room and through[b] == room_at(site, is_open, space, b))
          }
        }
    }
  }
}

// Whether it's divided just as it would be if no door were ever skipped for being full.
pub spec fn divides_by_width_alone(
  site: Building,
  is_open: [Bool],
  through: [People],
  space: Int,
) -> Bool {
  through.size == site.doors.size and every a, door in site.doors {
    every b, other in site.doors {
      if door.from == space
          and other.from == space
          and is_usable(site, is_open, a)
          and is_usable(site, is_open, b) {
        crowds.would_stay(through[a], door.width.units, through[b], other.width.units, b < a)
      }
    }
  }
}

// Whether the doors out of a space all have the same width per person, as they do with no stairs.
pub spec fn has_one_factor(site: Building, space: Int) -> Bool {
  every door in site.doors {
    every other in site.doors {
      if door.from == space and other.from == space {
        site.per_person(door) == site.per_person(other)
      }
    }
  }
}

// Whether a door's share by width is over its capacity even when it's rounded down.
pub spec fn has_too_large_a_share(
  site: Building,
  is_open: [Bool],
  through: [People],
  door: building.Door,
) -> Bool {
  not crowds.rounds_down_to_at_most(
    leaving(site, through, door.from) * door.width.units,
    width_to_leave(site, is_open, door.from),
    door.width.units / site.per_person(door),
  )
}

pub spec fn width_to_leave(site: Building, is_open: [Bool], space: Int) -> Int {
  range_list(0, site.doors.size).sum(at => width_at(site, is_open, space, at))
}

pub spec fn width_at(site: Building, is_open: [Bool], space: Int, door: Int) -> Int {
  if is_usable(site, is_open, door) and site.doors[door].from == space {
    site.doors[door].width.units
  } else {
    0
  }
}

// How many people the usable doors out of a space are wide enough for, together.
pub spec fn room_to_leave(site: Building, is_open: [Bool], space: Int) -> Int {
  range_list(0, site.doors.size).sum(at => room_at(site, is_open, space, at))
}

spec fn room_at(site: Building, is_open: [Bool], space: Int, door: Int) -> Int {
  if is_usable(site, is_open, door) and site.doors[door].from == space {
    site.doors[door].width.units / site.per_person(site.doors[door])
  } else {
    0
  }
}

pub fn evacuate(site: Building, loads: [People], is_open: [Bool]) -> Evacuation {
  require loads.size == site.spaces.size and is_open.size == site.doors.size
  claim accounts_for(result, site, loads)

  // The people who remain are exactly those whose own room has no route.
  claim every space, load in loads {
    result.remaining[space]
      == if routes.leads_to(site, is_open, space, site.outside()) { 0 } else { load }
  }

  claim every door, people in result.through { is_open[door] or people == 0 }

  // **Each crowd divides by width** between the usable doors, and takes no others.
  claim every space in 0..loads.size { divides_by_width(site, is_open, result.through, space) }
  claim every door, people in result.through { is_usable(site, is_open, door) or people == 0 }

  // **With no stairs, no door is skipped.** Nor is one if every door out of its space is a stair.
  claim every space in 0..loads.size {
    if has_one_factor(site, space) { divides_by_width_alone(site, is_open, result.through, space) }
  } by {
    none_is_skipped(site, is_open, result.through, space)
  }

  // **No door is overloaded while there's room** at the doors beside it, unless their factors
  // differ and its share is too large before any rounding up.
  claim every at, door in site.doors {
    result.through[at] <= door.width.units / site.per_person(door)
      or leaving(site, result.through, door.from) > room_to_leave(site, is_open, door.from)
      or (not has_one_factor(site, door.from)
        and has_too_large_a_share(site, is_open, result.through, door))
  } by {
    overloaded_only_if_full(site, is_open, result.through, at)
  }

  has_route = routes.spaces_leading_to(site, is_open, site.outside())
  var progress = Evacuation { through: List.filled(site.doors.size, 0), remaining: copy loads }

  // In walking order, everyone who passes through a space has reached it before it's emptied.
  for space in 0..loads.size {
    // So a space that has been emptied stays empty.
    invariant every other in 0..space { not has_route[other] or progress.remaining[other] == 0 }

    invariant every door, people in progress.through {
      people == 0 or (site.doors[door].from < space and is_usable(site, is_open, door))
    }

    invariant every other in 0..space { divides_by_width(site, is_open, progress.through, other) }

    if not has_route[space] { continue }

    ways = ways_out(site, space, is_open, has_route)
    widths: List<crowds.Width> = ways.map(door => site.doors[door].width.units)
    capacities: List<People> = ways.map(door => site.capacity(site.doors[door]))
    shares = crowds.split(progress.remaining[space], widths, capacities)
    spec earlier = progress.through
    spec crowd = progress.remaining[space]
    proof totals_of_ways(site, is_open, space, ways, widths, capacities)
    for at, door in ways {
      invariant every i in 0..ways.size {
        progress.through[ways[i]] == if i < at { shares[i] } else { 0 }
      }

      invariant every other, people in progress.through {
        ways.has(other) or people == earlier[other]
      }

      // Everyone is accounted for after each door, and not only at the end.
      invariant accounts_for(progress, site, loads)

      invariant progress.remaining[space] == shares[at..].sum()
      invariant leaving(site, progress.through, space) + progress.remaining[space] == crowd
      invariant every other in 0..space {
        leaving(site, progress.through, other) == leaving(site, earlier, other)
      }

      invariant every other in 0..space { not has_route[other] or progress.remaining[other] == 0 }

      progress.pass(site, door, shares[at])
    }

    prove divides_crowd(site, is_open, progress.through, space, crowd)
    prove every other in 0..space {
      divides_crowd(site, is_open, progress.through, other, leaving(site, earlier, other))
    }
  }

  progress
}

// Sends the given number of people through each door. Panics if a space has too few to send.
pub fn follow(site: Building, loads: [People], counts: [People]) -> Evacuation {
  require loads.size == site.spaces.size and counts.size == site.doors.size
  claim accounts_for(result, site, loads) and result.through == counts

  var progress = Evacuation { through: List.filled(site.doors.size, 0), remaining: copy loads }
  for door, people in counts {
    invariant every at, count in progress.through {
      count == if at < door { counts[at] } else { 0 }
    }

    progress.pass(site, door, people)
  }

  progress
}

// Nobody takes a door that's closed, or one that has no route beyond it.
pub fn ways_out(site: Building, space: Size, is_open: [Bool], has_route: [Bool]) -> List<Size> {
  require is_open.size == site.doors.size and has_route.size == site.spaces.size + 1
  claim every door in result {
    door < site.doors.size
      and site.doors[door].from == space
      and is_open[door]
      and has_route[site.doors[door].to]
  }

  claim every at, door in site.doors {
    if door.from == space and is_open[at] and has_route[door.to] { result.has(at) }
  }

  claim every i in 0..result.size {
    every j in 0..i { result[j] < result[i] }
  }

  (first, end) = site.doors_from(space)
  var ways = List<Size>()
  for door in first..end {
    if is_open[door] and has_route[site.doors[door].to] { ways.push(door) }
  }

  ways
}

fn Evacuation.pass(edit self, site: Building, door: Size, people: People) {
  require door < site.doors.size
    and @through.size == site.doors.size
    and @remaining.size == site.spaces.size
  spec from = site.doors[door].from
  spec to = site.doors[door].to
  claim @through == (old @through).with_item_at(door, (old @through)[door] + people)
  claim @remaining.size == site.spaces.size
  claim every space, count in @remaining {
    count
      == (old @remaining)[space]
        - (if space == from { people } else { 0 })
        + (if space == to { people } else { 0 })
  }

  claim @remaining.sum() == (old @remaining).sum() - if to == site.spaces.size { people } else { 0 }
  claim every space in 0..=site.spaces.size {
    entering(site, @through, space)
      == entering(site, old @through, space) + if space == to { people } else { 0 }
  }

  claim every space in 0..=site.spaces.size {
    leaving(site, @through, space)
      == leaving(site, old @through, space) + if space == from { people } else { 0 }
  }

  step = site.doors[door]
  spec before = @through
  @through[door] += people
  proof one_door_changes(site, before, @through, door)
  @remaining[step.from] -= people
  if step.to != site.outside() { @remaining[step.to] += people }
}

proof fn one_door_changes(site: Building, before: [People], after: [People], door: Size) {
  require door < site.doors.size and before.size == site.doors.size and after.size == before.size
  require every at, people in before { at == door or after[at] == people }

  spec added = after[door] - before[door]
  claim every space in 0..=site.spaces.size {
    entering(site, after, space)
      == entering(site, before, space) + if space == site.doors[door].to { added } else { 0 }
  } by {
    sum_differs_at(
      range_list(0, site.doors.size),
      door,
      at => if site.doors[at].to == space { before.get(at) else 0 } else { 0 },
      at => if site.doors[at].to == space { after.get(at) else 0 } else { 0 },
    )
  }

  claim every space in 0..=site.spaces.size {
    leaving(site, after, space)
      == leaving(site, before, space) + if space == site.doors[door].from { added } else { 0 }
  } by {
    sum_differs_at(
      range_list(0, site.doors.size),
      door,
      at => if site.doors[at].from == space { before.get(at) else 0 } else { 0 },
      at => if site.doors[at].from == space { after.get(at) else 0 } else { 0 },
    )
  }
}

// With one factor, if a door is over its capacity, the balance makes every usable door beside it
// full.
proof fn overloaded_only_if_full(site: Building, is_open: [Bool], through: [People], door: Size) {
  require door < site.doors.size and divides_by_width(site, is_open, through, site.doors[door].from)
  require is_usable(site, is_open, door) or through[door] == 0

  spec space = site.doors[door].from
  spec width = site.doors[door].width.units
  spec per_person = site.per_person(site.doors[door])
  claim through[door] <= width / per_person
    or leaving(site, through, space) > room_to_leave(site, is_open, space)
    or not has_one_factor(site, space)

  if through[door] <= width / per_person or not has_one_factor(site, space) { return }
  prove every at, other in site.doors {
    if other.from == space and is_usable(site, is_open, at) {
      through[at] >= other.width.units / per_person
    }
  } by {
    crowds.full_beside_overloaded(through[door], width, through[at], other.width.units, per_person)
  }
}

// With one factor and room for everyone, the balance never calls for a door that's full.
proof fn none_is_skipped(site: Building, is_open: [Bool], through: [People], space: Int) {
  require divides_by_width(site, is_open, through, space) and has_one_factor(site, space)
  claim divides_by_width_alone(site, is_open, through, space)

  if leaving(site, through, space) > room_to_leave(site, is_open, space) { return }
  prove every a, door in site.doors {
    every b, other in site.doors {
      if door.from == space
          and other.from == space
          and is_usable(site, is_open, a)
          and is_usable(site, is_open, b) {
        crowds.would_stay(through[a], door.width.units, through[b], other.width.units, b < a)
      }
    }
  } by {
    overloaded_only_if_full(site, is_open, through, a)
    crowds.stays_beside_full(through[a], door.width.units, other.width.units, site.per_person(door))
  }
}

// The totals that a crowd is split by are those of its space's usable doors.
proof fn totals_of_ways(
  site: Building,
  is_open: [Bool],
  space: Int,
  ways: [Size],
  widths: [crowds.Width],
  capacities: [People],
) {
  require positions.is_in_order(ways, site.doors.size)
  require every at, door in site.doors {
    ways.has(at) == (door.from == space and is_usable(site, is_open, at))
  }

  require widths.size == ways.size and capacities.size == ways.size
  require every i, at in ways {
    widths[i] == width_at(site, is_open, space, at)
      and capacities[i] == room_at(site, is_open, space, at)
  }

  claim widths.sum() == width_to_leave(site, is_open, space)
  claim capacities.sum() == room_to_leave(site, is_open, space)

  prove widths.sum() == ways.sum(at => width_at(site, is_open, space, at))
  prove capacities.sum() == ways.sum(at => room_at(site, is_open, space, at))

  positions.sum_over_positions(ways, site.doors.size, at => width_at(site, is_open, space, at))
  positions.sum_over_positions(ways, site.doors.size, at => room_at(site, is_open, space, at))
}

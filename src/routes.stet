// Finds which spaces lead to which.
import ./building { Building }

// Whether someone in `space` can walk to `goal`, using only the doors that are flagged.
pub spec fn leads_to(site: Building, may_use: [Bool], space: Int, goal: Int) -> Bool {
  decreases site.spaces.size - space

  space == goal or any at, door in site.doors {
    door.from == space and may_use.get(at) == true and leads_to(site, may_use, door.to, goal)
  }
}

// Returns a flag for each space, and one more for the outside.
pub fn spaces_leading_to(site: Building, may_use: [Bool], goal: Size) -> List<Bool> {
  require may_use.size == site.doors.size and goal <= site.outside()
  claim result.size == site.spaces.size + 1
  claim every space, flag in result { flag == leads_to(site, may_use, space, goal) }

  var leads = List.filled(site.spaces.size + 1, false)
  leads[goal] = true

  // Going backwards, the space beyond each door has been settled already.
  for at, door in reverse site.doors {
    invariant every space, flag in leads {
      flag
        == (space == goal or any done in at..site.doors.size {
          site.doors[done].from == space
            and may_use[done]
            and leads_to(site, may_use, site.doors[done].to, goal)
        })
    }

    if may_use[at] and leads[door.to] { leads[door.from] = true }
  }

  leads
}

// Whether these are, for each space and the outside, the flagged doors that lead into it.
pub spec fn are_ways_in(ways_in: [List<Size>], site: Building, may_use: [Bool]) -> Bool {
  ways_in.size == site.spaces.size + 1 and every space, ways in ways_in {
    (every at in ways { may_use.get(at) == true and site.doors.get(at)?.to == space })
      and every at, door in site.doors {
        if door.to == space and may_use.get(at) == true { ways.has(at) }
      }
  }
}

pub fn doors_into_each(site: Building, may_use: [Bool]) -> List<List<Size>> {
  require may_use.size == site.doors.size
  claim are_ways_in(result, site, may_use)

  var ways_in = List.filled(site.spaces.size + 1, List<Size>())
  for at, door in site.doors {
    if may_use[at] { ways_in[door.to].push(at) }
  }

  ways_in
}

// Finds the same spaces as `spaces_leading_to`, but looks at no others. So it's quick enough to
// call for every door of a building.
pub fn upstream_of(
  site: Building,
  may_use: [Bool],
  ways_in: [List<Size>],
  goal: Size,
) -> Set<Size> {
  proved require are_ways_in(ways_in, site, may_use) and goal <= site.spaces.size
  claim every space in result { space <= goal }
  claim every space in 0..=site.spaces.size {
    result.has(space) == leads_to(site, may_use, space, goal)
  }

  var found = Set.of([goal]), waiting: List<Size> = [goal]
  while waiting.pop() is some(space) {
    invariant found.has(goal) and every other in waiting { found.has(other) }
    invariant every other in found { other <= goal and leads_to(site, may_use, other, goal) }

    // Unless a space is still waiting, those that lead straight into it have been found.
    invariant every at, door in site.doors {
      if may_use.get(at) == true and found.has(door.to) {
        waiting.has(door.to) or found.has(door.from)
      }
    }

    for done, way in ways_in[space] {
      invariant found.has(goal) and found.has(space) and every other in waiting { found.has(other) }
      invariant every other in found { other <= goal and leads_to(site, may_use, other, goal) }
      invariant every i in 0..done { found.has(site.doors[ways_in[space][i]].from) }
      invariant every at, door in site.doors {
        if may_use.get(at) == true and found.has(door.to) and door.to != space {
          waiting.has(door.to) or found.has(door.from)
        }
      }

      from = site.doors[way].from
      if found.add(from) { waiting.push(from) }
    }
  }

  prove every space in 0..=site.spaces.size {
    found.has(space) or not leads_to(site, may_use, space, goal)
  } by {
    none_is_missed(site, may_use, found, space, goal)
  }

  found
}

proof fn none_is_missed(
  site: Building,
  may_use: [Bool],
  found: Set<Size>,
  space: Size,
  goal: Size,
) {
  require found.has(goal) and every at, door in site.doors {
    if may_use.get(at) == true and found.has(door.to) { found.has(door.from) }
  }

  decreases site.spaces.size - space
  claim found.has(space) or not leads_to(site, may_use, space, goal)

  prove every door in site.doors {
    if door.from == space {
      found.has(door.to) or not leads_to(site, may_use, door.to, goal)
    }
  } by {
    none_is_missed(site, may_use, found, door.to, goal)
  }
}

// The accounting that every sharing uses: how many people pass through each door, how many remain
// in each space, and which doors they can take.
import ./building { Building }
import ./older { People }
import ./routes

pub data Evacuation {
  through: List<People>,    // for each door
  remaining: List<People>,  // for each space. At the end, these are the people with no route.
}

// How many people come into a space. For the outside, that's the count at the final exits.
pub spec fn entering(site: Building, through: [People], space: Int) -> Int {
  range_list(0, site.doors.size)
    .sum(at => if site.doors[at].to == space { through.get(at) else 0 } else { 0 })
}

pub spec fn leaving(site: Building, through: [People], space: Int) -> Int {
  range_list(0, site.doors.size)
    .sum(at => if site.doors[at].from == space { through.get(at) else 0 } else { 0 })
}

pub spec fn accounts_for(result: Evacuation, site: Building, loads: [People]) -> Bool {
  result.through.size == site.doors.size
    and result.remaining.size == site.spaces.size
    and loads.size == site.spaces.size
    // **Everyone is counted once,** at a final exit or where they remain.
    and entering(site, result.through, site.spaces.size) + result.remaining.sum() == loads.sum()
    // **People accumulate.** Whoever starts in a space or enters it, leaves it or remains.
    and every space in 0..loads.size {
      loads[space] + entering(site, result.through, space)
        == leaving(site, result.through, space) + result.remaining[space]
    }
}

// Whether a door is open, and has a route beyond it.
pub spec fn is_usable(site: Building, is_open: [Bool], door: Int) -> Bool {
  0 <= door < site.doors.size
    and is_open.get(door) == true
    and routes.leads_to(site, is_open, site.doors[door].to, site.spaces.size)
}

pub spec fn width_to_leave(site: Building, is_open: [Bool], space: Int) -> Int {
  range_list(0, site.doors.size).sum(at => width_at(site, is_open, space, at))
}

pub spec fn width_at(site: Building, is_open: [Bool], space: Int, door: Int) -> Int {
  if is_usable(site, is_open, door) and site.doors[door].from == space {
    site.doors[door].width.units
  } else {
    0
  }
}

// Sends the given number of people through each door. Panics if a space has too few to send.
pub fn follow(site: Building, loads: [People], counts: [People]) -> Evacuation {
  require loads.size == site.spaces.size and counts.size == site.doors.size
  claim accounts_for(result, site, loads) and result.through == counts

  var progress = Evacuation { through: List.filled(site.doors.size, 0), remaining: copy loads }
  for door, people in counts {
    invariant every at, count in progress.through {
      count == if at < door { counts[at] } else { 0 }
    }

    progress.pass(site, door, people)
  }

  progress
}

// Nobody takes a door that's closed, or one that has no route beyond it.
pub fn ways_out(site: Building, space: Size, is_open: [Bool], has_route: [Bool]) -> List<Size> {
  require is_open.size == site.doors.size and has_route.size == site.spaces.size + 1
  claim every door in result {
    door < site.doors.size
      and site.doors[door].from == space
      and is_open[door]
      and has_route[site.doors[door].to]
  }

  claim every at, door in site.doors {
    if door.from == space and is_open[at] and has_route[door.to] { result.has(at) }
  }

  claim every i in 0..result.size {
    every j in 0..i { result[j] < result[i] }
  }

  (first, end) = site.doors_from(space)
  var ways = List<Size>()
  for door in first..end {
    if is_open[door] and has_route[site.doors[door].to] { ways.push(door) }
  }

  ways
}

pub fn Evacuation.pass(edit self, site: Building, door: Size, people: People) {
  require door < site.doors.size
    and @through.size == site.doors.size
    and @remaining.size == site.spaces.size
  spec from = site.doors[door].from
  spec to = site.doors[door].to
  claim @through == (old @through).with_item_at(door, (old @through)[door] + people)
  claim @remaining.size == site.spaces.size
  claim every space, count in @remaining {
    count
      == (old @remaining)[space]
        - (if space == from { people } else { 0 })
        + (if space == to { people } else { 0 })
  }

  claim @remaining.sum() == (old @remaining).sum() - if to == site.spaces.size { people } else { 0 }
  claim every space in 0..=site.spaces.size {
    entering(site, @through, space)
      == entering(site, old @through, space) + if space == to { people } else { 0 }
  }

  claim every space in 0..=site.spaces.size {
    leaving(site, @through, space)
      == leaving(site, old @through, space) + if space == from { people } else { 0 }
  }

  step = site.doors[door]
  spec before = @through
  @through[door] += people
  proof one_door_changes(site, before, @through, door)
  @remaining[step.from] -= people
  if step.to != site.outside() { @remaining[step.to] += people }
}

proof fn one_door_changes(site: Building, before: [People], after: [People], door: Size) {
  require door < site.doors.size and before.size == site.doors.size and after.size == before.size
  require every at, people in before { at == door or after[at] == people }

  spec added = after[door] - before[door]
  claim every space in 0..=site.spaces.size {
    entering(site, after, space)
      == entering(site, before, space) + if space == site.doors[door].to { added } else { 0 }
  } by {
    sum_differs_at(
      range_list(0, site.doors.size),
      door,
      at => if site.doors[at].to == space { before.get(at) else 0 } else { 0 },
      at => if site.doors[at].to == space { after.get(at) else 0 } else { 0 },
    )
  }

  claim every space in 0..=site.spaces.size {
    leaving(site, after, space)
      == leaving(site, before, space) + if space == site.doors[door].from { added } else { 0 }
  } by {
    sum_differs_at(
      range_list(0, site.doors.size),
      door,
      at => if site.doors[at].from == space { before.get(at) else 0 } else { 0 },
      at => if site.doors[at].from == space { after.get(at) else 0 } else { 0 },
    )
  }
}

// The parts of a building that hold more people than the doors out of them can take.
import graph { Graph }
import ./building { Building }
import ./older { People }

// These are positions among a building's spaces and doors, in order.
pub data Bottleneck {
  spaces: List<Size>,
  doors: List<Size>,  // the usable ones that lead out of those spaces
  load: People,
  capacity: People,
} where load > capacity

// Divides the trapped spaces into parts that no door joins, in the order of their first spaces.
// Those are rooms, since a corridor is only trapped if a trapped space leads into it.
pub fn among(
  site: Building,
  loads: [People],
  is_usable: [Bool],
  is_trapped: [Bool],
) -> List<Bottleneck> {
  var joins = List.filled(site.spaces.size, List<Int>())
  for door in site.doors {
    if is_trapped[door.from] and is_trapped[door.to] { joins[door.from].push(door.to) }
  }

  var found = List<Bottleneck>()
  for part in Graph.of_lists(joins).connected_components().to_lists() {
    if is_trapped[part[0]] {
      found.push(Bottleneck.new(site, loads, is_usable, part.map(space => Size(space))))
    }
  }

  if found.is_empty() { panic("the search found neither a sharing nor a bottleneck") }
  found
}

// Panics unless these spaces really are too full.
fn Bottleneck.new(
  site: Building,
  loads: [People],
  is_usable: [Bool],
  spaces: [Size],
) -> Bottleneck {
  doors = doors_out_of(site, is_usable, spaces)
  Bottleneck {
    spaces,
    doors,
    load: spaces.sum(space => loads[space]),
    capacity: doors.sum(door => site.capacity(site.doors[door])),
  }
}

// Looks only at these spaces' own doors, since a plan can have as many bottlenecks as rooms.
fn doors_out_of(site: Building, is_usable: [Bool], spaces: [Size]) -> List<Size> {
  inside = Set.of(spaces)
  var doors = List<Size>()
  for space in spaces {
    (first, end) = site.doors_from(space)
    for door in first..end {
      if is_usable[door] and not inside.has(site.doors[door].to) { doors.push(door) }
    }
  }

  doors
}

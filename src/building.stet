// A plan whose names have been resolved, with its spaces in the order that people walk through
// them.
import graph
import unicode
import ./inputs { Code, Measure, Plan }
import ./listing

pub data Room { use: Text, area: Measure, area_per_person: Measure }
pub data Space { name: Text, room: Room? }  // A space that isn't a room is a corridor.

// `from` and `to` are positions among a building's spaces. One past the last is the outside.
pub data Door {
  name: Text,
  from: Size,
  to: Size,
  width: Measure,
  stair_factor: Measure?,  // the width per person, if it's a stair
}

// Rule 8: **Circular routes are refused.** Every door leads to a later space, so a Building can't
// have one. The doors are in the order of the spaces that they leave.
pub type Building {
  pub readonly spaces: List<Space>,
  pub readonly doors: List<Door>,
  pub readonly width_per_person: Measure,
} where every door in doors { door.from < door.to <= spaces.size }
  claim every i in 0..@doors.size {
    every j in i..@doors.size { @doors[i].from <= @doors[j].from }
  }

pub type Refusal =
  | no_rooms
  | reserved_name
  | repeated_space(name: Text)
  | repeated_door(name: Text)
  | unknown_use(room: Text, use: Text)
  | unknown_space(door: Text, space: Text)
  | no_stair_factor(stair: Text)
  | circular_route(spaces: List<Text>)

pub fn Refusal.message(self) -> Text {
  match self {
    :no_rooms => "the plan has no rooms, so there's nobody to count"
    :reserved_name => "a room or corridor can't be named \"{inputs.outside}\""
    :repeated_space(name) => "two rooms or corridors are named \"{name}\""
    :repeated_door(name) => "two doors are named \"{name}\""
    :unknown_use(room, use) => "room \"{room}\": the code has no factor for \"{use}\""
    :unknown_space(door, space) => "door \"{door}\": no room or corridor is named \"{space}\""
    :no_stair_factor(stair) => "stair \"{stair}\": the code has no stair_width_per_person"
    :circular_route(spaces) => "circular route: {spaces.join(" -> ")} -> {spaces[0]}"
  }
}

// A room's name, use, area and factor. A corridor has only a name.
spec fn as_written(space: Space) -> (Text, Text?, Measure?, Measure?) {
  if space.room is some(room) {
    (space.name, room.use, room.area, room.area_per_person)
  } else {
    (space.name, none, none, none)
  }
}

spec fn written_spaces(plan: Plan, code: Code) -> List<(Text, Text?, Measure?, Measure?)> {
  plan.rooms.map(
    room => (room.name, some(room.use), some(room.area), code.area_per_person.get(room.use))
  ) + plan.corridors.map(name => (name, none, none, none))
}

spec fn name_at(spaces: [Space], at: Int) -> Text {
  if 0 <= at < spaces.size { spaces[at].name } else { inputs.outside }
}

// A door's name, the names of its ends, its width, and its factor if it's a stair.
spec fn door_as_written(door: Door, spaces: [Space]) -> (Text, Text, Text, Measure, Measure?) {
  (door.name, name_at(spaces, door.from), name_at(spaces, door.to), door.width, door.stair_factor)
}

spec fn written_doors(plan: Plan, code: Code) -> List<(Text, Text, Text, Measure, Measure?)> {
  plan.doors.map(door => {
    stair_factor = if door.stair { code.stair_width_per_person } else { none }
    (door.name, door.from, door.to, door.width, stair_factor)
  })
}

spec fn has_needed_factor(plan: Plan, code: Code) -> Bool {
  code.stair_width_per_person is not none or every door in plan.doors { not door.stair }
}

spec fn has_clear_names(spaces: [Space]) -> Bool {
  every i, space in spaces {
    space.name != inputs.outside and every j in 0..i { spaces[j].name != space.name }
  }
}

// No two of the names are the same but for spaces at their ends.
spec fn differ_when_trimmed(names: [Text]) -> Bool {
  every i, name in names {
    every j in 0..i { unicode.trim(names[j]) != unicode.trim(name) }
  }
}

pub fn Building.new(plan: Plan, code: Code) -> Building {
  // **A plan with no rooms is refused,** and no other is refused for that reason.
  claim (fails :no_rooms) == plan.rooms.is_empty()

  // Rule 9: **A space at the end of a name never makes a second room, corridor or door.**
  claim if succeeds {
    differ_when_trimmed(plan.rooms.map(room => room.name) + plan.corridors)
  }

  claim if succeeds { differ_when_trimmed(plan.doors.map(door => door.name)) }

  // **Every room and corridor is kept,** once each, with its own use, area and factor.
  claim if succeeds {
    is_permutation(result.spaces.map(space => as_written(space)), written_spaces(plan, code))
  }

  // **Every door is kept,** once each, with its own ends and width. Only a stair has the stair
  // factor.
  claim if succeeds {
    is_permutation(
      result.doors.map(door => door_as_written(door, result.spaces)),
      written_doors(plan, code),
    )
  }

  // **A stair is never taken for an ordinary door** for want of a factor.
  claim if succeeds { has_needed_factor(plan, code) }

  // A name means one place, so a door with the right names joins the right spaces.
  claim if succeeds { has_clear_names(result.spaces) }
  claim if succeeds { result.width_per_person == code.width_per_person }

  if plan.rooms.is_empty() { fail Refusal.no_rooms }

  declared = declared_spaces(plan, code)
  turns = listing.turns(route_graph(declared, resolve_doors(plan, code, declared)), plan.rooms.size)
  spaces = in_turn(declared, turns)
  doors = resolve_doors(plan, code, spaces).sorted_by(door => door.from)
  Building { spaces, doors, width_per_person: code.width_per_person }
}

// Nothing is proved about the turns, but sorting by them can't lose or repeat a space.
fn in_turn(spaces: [Space], turns: [Size]) -> List<Space> {
  require turns.size == spaces.size
  claim is_permutation(result, spaces)

  var order = List.filled_by(spaces.size, at => at)
  spec unsorted = order
  prove unsorted.map(at => spaces[at]) == spaces
  order.sort_by(at => turns[at])
  proof permutation_map(order, unsorted, at => spaces[at])
  order.map(at => spaces[at])
}

fn declared_spaces(plan: Plan, code: Code) -> List<Space> {
  claim if succeeds {
    result.map(space => as_written(space)) == written_spaces(plan, code)
  }

  claim never (fails :no_rooms)

  var spaces = List<Space>()
  for room in plan.rooms {
    area_per_person =
      code.area_per_person.get(room.use) else fail Refusal.unknown_use(room.name, room.use)
    spaces.push(Space {
      name: room.name,
      room: Room { use: room.use, area: room.area, area_per_person },
    })
  }

  for name in plan.corridors { spaces.push(Space { name, room: none }) }

  spaces
}

fn positions_by_name(spaces: [Space]) -> Map<Text, Size> {
  claim if succeeds { has_clear_names(spaces) }
  claim if succeeds {
    every name, at in result { at < spaces.size and spaces[at].name == name }
  }

  var positions = Map<Text, Size>()
  for at, space in spaces {
    if space.name == inputs.outside { fail Refusal.reserved_name }
    if positions.has(space.name) { fail Refusal.repeated_space(space.name) }
    positions[space.name] = at
  }

  positions
}

fn resolve_doors(plan: Plan, code: Code, spaces: [Space]) -> List<Door> {
  claim if succeeds { has_clear_names(spaces) and has_needed_factor(plan, code) }
  claim if succeeds {
    result.map(door => door_as_written(door, spaces)) == written_doors(plan, code)
  }

  claim if succeeds { differ_when_trimmed(plan.doors.map(door => door.name)) }
  claim never (fails :no_rooms)

  positions = positions_by_name(spaces)
  var doors = List<Door>(), names = Set<Text>()
  for done, door in plan.doors {
    invariant every i in 0..done { names.has(plan.doors[i].name) }
    invariant every i in 0..done {
      every j in 0..i { plan.doors[j].name != plan.doors[i].name }
    }

    if names.has(door.name) { fail Refusal.repeated_door(door.name) }
    names.add(door.name)

    from = positions.get(door.from) else fail Refusal.unknown_space(door.name, door.from)
    to = if door.to == inputs.outside {
      spaces.size
    } else {
      positions.get(door.to) else fail Refusal.unknown_space(door.name, door.to)
    }

    stair_factor = if door.stair { code.stair_width_per_person } else { none }
    if door.stair and stair_factor is none { fail Refusal.no_stair_factor(door.name) }

    doors.push(Door { name: door.name, from, to, width: door.width, stair_factor })
  }

  doors
}

// Returns which spaces lead into which, unless a route is circular.
fn route_graph(spaces: [Space], doors: [Door]) -> graph.Graph {
  claim never (fails :no_rooms)

  var entered_from = List.filled(spaces.size, List<Int>())
  for door in doors {
    if door.to < spaces.size { entered_from[door.to].push(door.from) }
  }

  against_the_flow = graph.Graph.of_lists(entered_from)
  _ = against_the_flow.reverse_toposort() catch cycle {
    fail Refusal.circular_route(cycle.nodes.reversed().map(at => spaces[at].name))
  }

  against_the_flow.reversed()
}

// The `to` of a final exit.
pub fn Building.outside(self) -> Size { @spaces.size }

// Returns the positions of the doors that lead outside.
pub fn Building.exits(self) -> List<Size> {
  claim every exit in result { exit < @doors.size and @doors[exit].to == @spaces.size }
  claim every at, door in @doors { door.to != @spaces.size or result.has(at) }

  var exits = List<Size>()
  for at, door in @doors {
    if door.to == @outside() { exits.push(at) }
  }

  exits
}

pub fn Building.name_of(self, space: Size) -> Str {
  if space == @outside() { inputs.outside } else { @spaces[space].name }
}

// Returns the range of `doors` that lead out of a space.
pub fn Building.doors_from(self, space: Size) -> (Size, Size) {
  claim result.0 <= result.1 <= @doors.size
  claim every at, door in @doors {
    (at < result.0) == (door.from < space) and (at < result.1) == (door.from <= space)
  }

  (
    @doors.partition_point(door => door.from < space),
    @doors.partition_point(door => door.from <= space),
  )
}

// The width that each person needs at a door, in a Measure's units.
pub spec fn Building.per_person(self, door: Door) -> Int {
  if door.stair_factor is some(factor) { factor.units } else { @width_per_person.units }
}

// A door's capacity, as claims have it. This is kept apart from `capacity`, which it checks.
pub spec fn Building.spec_capacity(self, door: Door) -> Int { door.width.units / @per_person(door) }

pub spec fn Building.is_over_capacity(self, door: Door, people: Int) -> Bool {
  people * @per_person(door) > door.width.units
}

// The most people that a door is wide enough for.
pub fn Building.capacity(self, door: Door) -> Int {
  claim result * @per_person(door) <= door.width.units < (result + 1) * @per_person(door)

  door.width.units / (door.stair_factor else @width_per_person).units
}

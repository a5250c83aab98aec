// The slow model's building: its spaces, routes and factors, and the two files that describe it.
import ../inputs { Code, Measure, Plan }

// Spaces are named by their numbers, and the highest number is the outside.
pub const outside = 5

// Areas, widths and factors are in tenths.
type Area = Int where 0 <= it <= 40
type Width = Int where 1 <= it <= 60
type Factor = Int where 1 <= it <= 12

type Place = Int where 0 <= it <= outside
pub type Use = office | shop
pub data Space { area: Area, use: Use, rank: Place }  // It's a corridor if it has no area.
pub data Door { from: Place, to: Place, width: Width, stair: Bool }
type Doors = List<Door> where it.size <= 12

pub data Model {
  spaces: [Space; 5],
  doors: Doors,
  area_per_person: [Factor; 2],  // for each use
  width_per_person: Factor,
  stair_width_per_person: Factor,
}

pub fn place_name(place: Int) -> Text {
  if place == outside { "outside" } else { "S{place}" }
}

fn measure(tenths: Int) -> Measure { Measure.units(tenths * 100_000) }

pub fn Model.is_room(self, space: Int) -> Bool { @spaces[space].area > 0 }

pub fn Model.has_rooms(self) -> Bool { @spaces.any(space => space.area > 0) }

pub fn Model.load(self, space: Int) -> Int {
  @spaces[space].area.ceil_div(@area_per_person[Int(@spaces[space].use)])
}

pub fn Model.capacity(self, door: Int) -> Int {
  @doors[door].width / if @doors[door].stair { @stair_width_per_person } else { @width_per_person }
}

pub fn Model.older_passes(self, door: Int) -> Bool {
  @load(@doors[door].from) * @width_per_person <= @doors[door].width
}

pub fn Model.without_stairs(self) -> Model {
  Model { ..self, doors: @doors.map(door => Door { ..door, stair: false }) }
}

// The spaces in the plan's order, which needn't be walking order.
fn Model.written(self) -> List<Int> { [3, 0, 4, 2, 1].sorted_by(space => @spaces[space].rank) }

pub fn Model.code(self) -> Code {
  Code {
    area_per_person: Map.of(Use.all, use => ("{use.name}", measure(@area_per_person[Int(use)]))),
    width_per_person: measure(@width_per_person),
    stair_width_per_person: measure(@stair_width_per_person),
  }
}

pub fn Model.plan(self) -> Plan {
  var plan = Plan { rooms: [], doors: [] }
  for at in @written() {
    name = place_name(at)
    space = @spaces[at]
    if @is_room(at) {
      plan.rooms.push(inputs.Room { name, use: space.use.name, area: measure(space.area) })
    } else {
      plan.corridors.push(name)
    }
  }

  for at, door in @doors {
    from = place_name(door.from)
    to = place_name(door.to)
    width = measure(door.width)
    plan.doors.push(inputs.Door { name: "D{at}", from, to, width, stair: door.stair })
  }

  plan
}

pub fn can_walk(doors: [Door], start: Int, goal: Int) -> Bool {
  var reached = Set.of([start])
  for _ in 0..outside {
    for door in doors {
      if reached.has(door.from) { reached.add(door.to) }
    }
  }

  reached.has(goal)
}

// The order of the spaces in the report, as NOTES.md gives it.
pub fn Model.listed_spaces(self) -> List<Int> {
  rooms = @written().filter(space => @is_room(space))
  var unlisted = @written().sorted_by(space => {
    rooms.find_where(room => if @is_room(space) {
      room == space
    } else {
      can_walk(@doors, space, room)
    }) else rooms.size
  })

  var listed = List<Int>()
  while unlisted.find_where(space => @doors.all(door => door.to != space or listed.has(door.from)))
      is some(next) {
    listed.push(unlisted.remove(next))
  }

  listed
}

pub fn Model.listed_rooms(self) -> List<Int> { @listed_spaces().filter(space => @is_room(space)) }

pub fn Model.listed_doors(self) -> List<Int> {
  @listed_spaces()
    .flat_map(space => List.filled_by(@doors.size, at => at).filter(at => @doors[at].from == space))
}

// Whether a door is left once the unavailable exit and the spaces with no route are set aside.
pub fn Model.is_usable(self, closed: Int?, door: Int) -> Bool {
  var open = copy @doors
  if closed is some(exit) { _ = open.remove(exit) }
  closed != door and can_walk(open, @doors[door].to, outside)
}

pub fn Model.usable_doors(self, closed: Int?) -> List<Int> {
  @listed_doors().filter(door => @is_usable(closed, door))
}

pub fn Model.spaces_with_routes(self, closed: Int?) -> List<Int> {
  usable = @usable_doors(closed)
  @listed_spaces().filter(space => usable.any(door => @doors[door].from == space))
}

pub fn Model.doors_out_of(self, closed: Int?, spaces: [Int]) -> List<Int> {
  @usable_doors(closed).filter(at => spaces.has(@doors[at].from) and not spaces.has(@doors[at].to))
}

// Compares the command with a slow model, in which people walk out of the plan one at a time.
import json
import unicode
import server/scenarios { CommandResult, run_command, write_file }
import ./building { Building }
import ./inputs { Code, Measure, Plan }
import ./main

// Spaces are named by their numbers, and the highest number is the outside.
const outside = 5

// Areas, widths and factors are in tenths.
type Area = Int where 0 <= it <= 40
type Width = Int where 1 <= it <= 60
type Factor = Int where 1 <= it <= 12

type Place = Int where 0 <= it <= outside
type Use = office | shop
data Space { area: Area, use: Use, rank: Place }  // It's a corridor if it has no area.
data Door { from: Place, to: Place, width: Width }
type Doors = List<Door> where it.size <= 12

data Model {
  spaces: [Space; 5],
  doors: Doors,
  area_per_person: [Factor; 2],  // for each use
  width_per_person: Factor,
}

fn place_name(place: Int) -> Text {
  if place == outside { "outside" } else { "S{place}" }
}

fn measure(tenths: Int) -> Measure { Measure.units(tenths * 100_000) }

fn decimal(tenths: Int) -> Text {
  if tenths % 10 == 0 { "{tenths / 10}" } else { "{tenths / 10}.{tenths % 10}" }
}

fn Model.is_room(self, space: Int) -> Bool { @spaces[space].area > 0 }

fn Model.has_rooms(self) -> Bool { @spaces.any(space => space.area > 0) }

fn Model.load(self, space: Int) -> Int {
  @spaces[space].area.ceil_div(@area_per_person[Int(@spaces[space].use)])
}

fn Model.capacity(self, door: Int) -> Int { @doors[door].width / @width_per_person }
fn Model.older_passes(self, door: Int) -> Bool { @load(@doors[door].from) <= @capacity(door) }

// The spaces in the plan's order, which needn't be walking order.
fn Model.written(self) -> List<Int> { [3, 0, 4, 2, 1].sorted_by(space => @spaces[space].rank) }

fn Model.code(self) -> Code {
  Code {
    area_per_person: Map.of(Use.all, use => ("{use.name}", measure(@area_per_person[Int(use)]))),
    width_per_person: measure(@width_per_person),
  }
}

fn Model.plan(self) -> Plan {
  var plan = Plan { rooms: [], doors: [] }
  for at in @written() {
    name = place_name(at)
    space = @spaces[at]
    if @is_room(at) {
      plan.rooms.push(inputs.Room { name, use: space.use.name, area: measure(space.area) })
    } else {
      plan.corridors.push(name)
    }
  }

  for at, door in @doors {
    from = place_name(door.from)
    to = place_name(door.to)
    plan.doors.push(inputs.Door { name: "D{at}", from, to, width: measure(door.width) })
  }

  plan
}

fn can_walk(doors: [Door], start: Int, goal: Int) -> Bool {
  var reached = Set.of([start])
  for _ in 0..outside {
    for door in doors {
      if reached.has(door.from) { reached.add(door.to) }
    }
  }

  reached.has(goal)
}

// The order of the spaces in the report, as NOTES.md gives it.
fn Model.listed_spaces(self) -> List<Int> {
  rooms = @written().filter(space => @is_room(space))
  var unlisted = @written().sorted_by(space => {
    rooms.find_where(room => if @is_room(space) {
      room == space
    } else {
      can_walk(@doors, space, room)
    }) else rooms.size
  })

  var listed = List<Int>()
  while unlisted.find_where(space => @doors.all(door => door.to != space or listed.has(door.from)))
      is some(next) {
    listed.push(unlisted.remove(next))
  }

  listed
}

fn Model.listed_rooms(self) -> List<Int> { @listed_spaces().filter(space => @is_room(space)) }

fn Model.listed_doors(self) -> List<Int> {
  @listed_spaces()
    .flat_map(space => List.filled_by(@doors.size, at => at).filter(at => @doors[at].from == space))
}

// Returns the door that the next person out of `space` takes.
fn next_door(doors: [Door], closed: Int?, counts: [Int], space: Int) -> Int? {
  var open = copy doors, choices = List<Int>()
  if closed is some(exit) { _ = open.remove(exit) }
  for at, door in doors {
    if closed != at and door.from == space and can_walk(open, door.to, outside) { choices.push(at) }
  }

  choices.min_by(at => F64(counts[at] + 1) / F64(doors[at].width))
}

data Walk {
  closed: Int?,
  counts: List<Int>,  // for each door
  escaped: Int = 0,
  stuck: Map<Text, Int> = Map(),
  overloaded: List<Int> = [],
}

fn Model.walk(self, closed: Int?) -> Walk {
  var walk = Walk { closed, counts: List.filled(@doors.size, 0) }
  for room in @listed_rooms() {
    for _ in 0..@load(room) {
      var place = room
      while next_door(@doors, closed, walk.counts, place) is some(door) {
        walk.counts[door] += 1
        place = @doors[door].to
      }

      if place == outside { walk.escaped += 1 } else { walk.stuck.increment(place_name(room)) }
    }
  }

  walk.overloaded = @listed_doors().filter(door => walk.counts[door] > @capacity(door))
  walk
}

fn Walk.passes(self) -> Bool { @overloaded.is_empty() and @stuck.is_empty() }

fn Walk.condition(self) -> Text {
  @closed.map(exit => "D{exit} unavailable") else "every exit open"
}

fn word(passes: Bool) -> Str {
  if passes { "pass" } else { "FAIL" }
}

fn in_brackets(items: [Text]) -> Text {
  if items.is_empty() { "" } else { " ({items.join(", ")})" }
}

fn Model.room_table(self) -> Text {
  var rows: List<List<Text>> = [["Room", "Use", "Area", "People"]]
  for room in @listed_rooms() {
    space = @spaces[room]
    rows.push([place_name(room), space.use.name, decimal(space.area), "{@load(room)}"])
  }

  rows.push(["Total", "", "", "{@listed_rooms().sum(room => @load(room))}"])
  "Room loads\n" + unicode.format_table(rows, [:left, :left, :right, :right])
}

fn Model.door_table(self, walk: Walk) -> Text {
  var rows: List<List<Text>> = [
    ["Door", "From", "To", "Width", "Capacity", "Own room", "Older", "On routes", "New"],
  ]
  for at in @listed_doors() {
    door = @doors[at]
    is_used = walk.counts[at] > 0
    passes = not walk.overloaded.has(at)
    agrees = not is_used or passes == @older_passes(at)
    rows.push([
      "D{at}",
      place_name(door.from),
      place_name(door.to),
      decimal(door.width),
      "{@capacity(at)}",
      "{@load(door.from)}",
      word(@older_passes(at)),
      "{walk.counts[at]}",
      if is_used { word(passes) } else { "unused" },
      if agrees { "" } else if passes { "cleared" } else { "overlooked" },
    ])
  }

  "Doors, with every exit open\n"
    + unicode.format_table(rows, [:left, :left, :left, :right, :right, :right, :left, :right])
}

fn Model.outcome(self, walk: Walk) -> Text {
  var used = List<Door>(), exits = List<Text>()
  for at in @listed_doors() {
    if walk.counts[at] > 0 { used.push(@doors[at]) }
    if @doors[at].to == outside and walk.closed != at { exits.push("D{at}: {walk.counts[at]}") }
  }

  no_route = walk.stuck.map((name, people) => "{name}: {people}")
  var text = "With {walk.condition()}: {word(walk.passes())}\n"
  text.add("  At exits: {walk.escaped}{in_brackets(exits)}\n")
  text.add("  No route: {walk.stuck.values().sum()}{in_brackets(no_route)}\n")

  for at in walk.overloaded {
    remark = if @older_passes(at) { " (overlooked)" } else { "" }
    rooms = @listed_rooms().filter(room => can_walk(used, room, @doors[at].from))
    text.add("  Overloaded: D{at} carries {walk.counts[at]}, capacity {@capacity(at)}{remark}\n")
    text.add("    Fed by: {rooms.map(room => place_name(room)).join(", ")}\n")
  }

  text
}

fn conditions(walks: [Walk]) -> Text { walks.map(walk => "with {walk.condition()}").join("; ") }

fn Model.overlooked(self, walks: [Walk]) -> Text {
  var lines = ""
  for at in @listed_doors() {
    found_in = walks.filter(walk => walk.overloaded.has(at))
    if @older_passes(at) and found_in.size > 0 { lines.add("  D{at}: {conditions(found_in)}\n") }
  }

  "Doors that the older check overlooked\n" + if lines.is_empty() { "  None\n" } else { lines }
}

fn Model.expected(self) -> CommandResult {
  if not @has_rooms() {
    stderr = "occupancy: plan: the plan has no rooms, so there's nobody to count\n"
    return CommandResult { exit_code: 2, stderr }
  }

  var walks: List<Walk> = [@walk(none)]
  for at in @listed_doors() {
    if @doors[at].to == outside { walks.push(@walk(at)) }
  }

  failed = walks.filter(walk => not walk.passes())
  var sections: List<Text> = [@room_table(), @door_table(walks[0])]
  for walk in walks { sections.push(@outcome(walk)) }

  sections.push(@overlooked(walks))
  sections.push(
    if failed.is_empty() { "Result: pass\n" } else { "Result: FAIL {conditions(failed)}\n" }
  )
  CommandResult { exit_code: if failed.is_empty() { 0 } else { 1 }, stdout: sections.join("\n") }
}

test "the report agrees with people who walk out one at a time" (drawn: Model) with scenarios {
  // Doors are turned toward the higher number. Circular routes have their own test.
  doors = drawn.doors.filter(door => door.from != door.to).map(door => {
    Door { ..door, from: min(door.from, door.to), to: max(door.from, door.to) }
  })

  model = Model { ..drawn, doors }

  scenarios.run(main.main, autostart: false, () => {
    write_file("code", json.encode(model.code()))
    write_file("plan", json.encode(model.plan()))
    expect run_command("code plan") == model.expected()
  })
}

test "a plan is refused exactly when it has no rooms or a door leads back to itself" (
  drawn: Model,
) {
  doors = drawn.doors.filter(door => door.from != outside)
  model = Model { ..drawn, doors }
  if not model.has_rooms() {
    expect Building.new(model.plan(), model.code()) fails :no_rooms
  } else if doors.any(door => can_walk(doors, door.to, door.from)) {
    expect Building.new(model.plan(), model.code()) fails :circular_route(_)

    // The route that's named is one that people could walk.
    _ = Building.new(model.plan(), model.code()) catch :circular_route(names) {
      for at, name in names {
        next = names[(at + 1) % names.size]
        expect doors.any(door => place_name(door.from) == name and place_name(door.to) == next)
      }
    }
  } else {
    expect Building.new(model.plan(), model.code()).doors.size == doors.size
  }
}

// The report that the slow model expects the command to print.
import unicode
import server/scenarios { CommandResult }
import ./counting { Walk }
import ./plans { Door, Model, can_walk, outside, place_name }

fn decimal(tenths: Int) -> Text {
  if tenths % 10 == 0 { "{tenths / 10}" } else { "{tenths / 10}.{tenths % 10}" }
}

fn word(passes: Bool) -> Str {
  if passes { "pass" } else { "FAIL" }
}

fn in_brackets(items: [Text]) -> Text {
  if items.is_empty() { "" } else { " ({items.join(", ")})" }
}

fn Model.room_table(self) -> Text {
  var rows: List<List<Text>> = [["Room", "Use", "Area", "People"]]
  for room in @listed_rooms() {
    space = @spaces[room]
    rows.push([place_name(room), space.use.name, decimal(space.area), "{@load(room)}"])
  }

  rows.push(["Total", "", "", "{@listed_rooms().sum(room => @load(room))}"])
  "Room loads\n" + unicode.format_table(rows, [:left, :left, :right, :right])
}

fn Model.door_table(self, walk: Walk) -> Text {
  var rows: List<List<Text>> = [
    ["Door", "From", "To", "Width", "Capacity", "Own room", "Older", "On routes", "New"],
  ]
  for at in @listed_doors() {
    door = @doors[at]
    is_used = walk.counts[at] > 0
    passes = not walk.overloaded.has(at)
    agrees = not is_used or passes == @older_passes(at)
    rows.push([
      "D{at}",
      place_name(door.from),
      place_name(door.to),
      decimal(door.width),
      "{@capacity(at)}",
      "{@load(door.from)}",
      word(@older_passes(at)),
      "{walk.counts[at]}",
      if is_used { word(passes) } else { "unused" },
      if agrees { "" } else if passes { "cleared" } else { "overlooked" },
    ])
  }

  stairs = @listed_doors().filter(at => @doors[at].stair).map(at => "D{at}")
  stairs_line = "Stairs, at {decimal(@stair_width_per_person)} per person: {stairs.join(", ")}\n"
  "Doors, with every exit open\n"
    + unicode.format_table(rows, [:left, :left, :left, :right, :right, :right, :left, :right])
    + if stairs.is_empty() { "" } else { stairs_line }
}

fn Model.outcome(self, walk: Walk) -> Text {
  var used = List<Door>(), exits = List<Text>()
  for at in @listed_doors() {
    if walk.counts[at] > 0 { used.push(@doors[at]) }
    if @doors[at].to == outside and walk.closed != at { exits.push("D{at}: {walk.counts[at]}") }
  }

  no_route = walk.stuck.map((name, people) => "{name}: {people}")
  proviso = if walk.passes() and walk.instead_of is not none { " if directed" } else { "" }
  var text = "With {walk.condition()}: {word(walk.passes())}{proviso}\n"
  text.add("  At exits: {walk.escaped}{in_brackets(exits)}\n")
  text.add("  No route: {walk.stuck.values().sum()}{in_brackets(no_route)}\n")

  by_width = walk.instead_of else walk.counts
  for at in @listed_doors().filter(door => walk.counts[door] != by_width[door]) {
    text.add("  Directed: D{at} carries {walk.counts[at]} instead of {by_width[at]}\n")
  }

  for at in walk.overloaded {
    remark = if @older_passes(at) { " (overlooked)" } else { "" }
    rooms = @listed_rooms().filter(room => can_walk(used, room, @doors[at].from))
    text.add("  Overloaded: D{at} carries {walk.counts[at]}, capacity {@capacity(at)}{remark}\n")
    text.add("    Fed by: {rooms.map(room => place_name(room)).join(", ")}\n")
  }

  for part in walk.bottlenecks {
    rooms = part.filter(space => @is_room(space))
    doors = @doors_out_of(walk.closed, part)
    (load, capacity) = (rooms.sum(room => @load(room)), doors.sum(door => @capacity(door)))
    text.add("  Bottleneck: load {load}, capacity {capacity}, short by {load - capacity}\n")
    text.add("    Rooms: {rooms.map(room => place_name(room)).join(", ")}\n")
    text.add("    Doors: {doors.map(door => "D{door}").join(", ")}\n")
  }

  text
}

fn conditions(walks: [Walk]) -> Text { walks.map(walk => "with {walk.condition()}").join("; ") }

fn Model.overlooked(self, walks: [Walk]) -> Text {
  var lines = ""
  for at in @listed_doors() {
    found_in = walks.filter(walk => walk.overloaded.has(at))
    if @older_passes(at) and found_in.size > 0 { lines.add("  D{at}: {conditions(found_in)}\n") }
  }

  "Doors that the older check overlooked\n" + if lines.is_empty() { "  None\n" } else { lines }
}

// `directed_report` is what the command printed, if it was given `--directed`.
pub fn expected(model: Model, directed_report: Str?) -> CommandResult {
  if not model.has_rooms() {
    stderr = "occupancy: plan: the plan has no rooms, so there's nobody to count\n"
    return CommandResult { exit_code: 2, stderr }
  }

  walks = counting.final_walks(model, directed_report)
  failed = walks.filter(walk => not walk.passes())
  directed = walks.filter(walk => walk.instead_of is not none)
  var sections: List<Text> = [model.room_table(), model.door_table(walks[0])]
  for walk in walks { sections.push(model.outcome(walk)) }

  sections.push(model.overlooked(walks))
  pass = if directed.is_empty() { "pass" } else { "pass if directed {conditions(directed)}" }
  sections.push(
    if failed.is_empty() { "Result: {pass}\n" } else { "Result: FAIL {conditions(failed)}\n" }
  )
  CommandResult { exit_code: if failed.is_empty() { 0 } else { 1 }, stdout: sections.join("\n") }
}

// Compares the command with a slow model, in which people walk out of the plan one at a time.
import json
import random
import unicode
import server/scenarios { CommandResult, run_command, write_file }
import ./building { Building }
import ./inputs { Code, Measure, Plan }
import ./main
import ./older { People }
import ./trials { Trial }

// Spaces are named by their numbers, and the highest number is the outside.
const outside = 5

// Areas, widths and factors are in tenths.
type Area = Int where 0 <= it <= 40
type Width = Int where 1 <= it <= 60
type Factor = Int where 1 <= it <= 12

type Place = Int where 0 <= it <= outside
type Use = office | shop
data Space { area: Area, use: Use, rank: Place }  // It's a corridor if it has no area.
data Door { from: Place, to: Place, width: Width, stair: Bool }
type Doors = List<Door> where it.size <= 12

data Model {
  spaces: [Space; 5],
  doors: Doors,
  area_per_person: [Factor; 2],  // for each use
  width_per_person: Factor,
  stair_width_per_person: Factor,
}

fn place_name(place: Int) -> Text {
  if place == outside { "outside" } else { "S{place}" }
}

fn measure(tenths: Int) -> Measure { Measure.units(tenths * 100_000) }

fn decimal(tenths: Int) -> Text {
  if tenths % 10 == 0 { "{tenths / 10}" } else { "{tenths / 10}.{tenths % 10}" }
}

fn Model.is_room(self, space: Int) -> Bool { @spaces[space].area > 0 }

fn Model.has_rooms(self) -> Bool { @spaces.any(space => space.area > 0) }

fn Model.load(self, space: Int) -> Int {
  @spaces[space].area.ceil_div(@area_per_person[Int(@spaces[space].use)])
}

fn Model.capacity(self, door: Int) -> Int {
  @doors[door].width / if @doors[door].stair { @stair_width_per_person } else { @width_per_person }
}

fn Model.older_passes(self, door: Int) -> Bool {
  @load(@doors[door].from) * @width_per_person <= @doors[door].width
}

fn Model.without_stairs(self) -> Model {
  Model { ..self, doors: @doors.map(door => Door { ..door, stair: false }) }
}

// The spaces in the plan's order, which needn't be walking order.
fn Model.written(self) -> List<Int> { [3, 0, 4, 2, 1].sorted_by(space => @spaces[space].rank) }

fn Model.code(self) -> Code {
  Code {
    area_per_person: Map.of(Use.all, use => ("{use.name}", measure(@area_per_person[Int(use)]))),
    width_per_person: measure(@width_per_person),
    stair_width_per_person: measure(@stair_width_per_person),
  }
}

fn Model.plan(self) -> Plan {
  var plan = Plan { rooms: [], doors: [] }
  for at in @written() {
    name = place_name(at)
    space = @spaces[at]
    if @is_room(at) {
      plan.rooms.push(inputs.Room { name, use: space.use.name, area: measure(space.area) })
    } else {
      plan.corridors.push(name)
    }
  }

  for at, door in @doors {
    from = place_name(door.from)
    to = place_name(door.to)
    width = measure(door.width)
    plan.doors.push(inputs.Door { name: "D{at}", from, to, width, stair: door.stair })
  }

  plan
}

fn can_walk(doors: [Door], start: Int, goal: Int) -> Bool {
  var reached = Set.of([start])
  for _ in 0..outside {
    for door in doors {
      if reached.has(door.from) { reached.add(door.to) }
    }
  }

  reached.has(goal)
}

// The order of the spaces in the report, as NOTES.md gives it.
fn Model.listed_spaces(self) -> List<Int> {
  rooms = @written().filter(space => @is_room(space))
  var unlisted = @written().sorted_by(space => {
    rooms.find_where(room => if @is_room(space) {
      room == space
    } else {
      can_walk(@doors, space, room)
    }) else rooms.size
  })

  var listed = List<Int>()
  while unlisted.find_where(space => @doors.all(door => door.to != space or listed.has(door.from)))
      is some(next) {
    listed.push(unlisted.remove(next))
  }

  listed
}

fn Model.listed_rooms(self) -> List<Int> { @listed_spaces().filter(space => @is_room(space)) }

fn Model.listed_doors(self) -> List<Int> {
  @listed_spaces()
    .flat_map(space => List.filled_by(@doors.size, at => at).filter(at => @doors[at].from == space))
}

// Whether the first counts keep this door within its capacity, as the crowd divides between `ways`.
fn Model.is_spared(self, door: Int, ways: [Int], crowd: Int) -> Bool {
  crowd <= ways.sum(at => @capacity(at))
    and crowd * @doors[door].width / ways.sum(at => @doors[at].width) <= @capacity(door)
}

// Returns the door that the next person in a crowd takes.
fn Model.next_door(self, ways: [Int], crowd: Int, counts: [Int]) -> Int? {
  choices = ways.filter(at => counts[at] < @capacity(at) or not @is_spared(at, ways, crowd))
  choices.min_by(at => F64(counts[at] + 1) / F64(@doors[at].width))
}

data Walk {
  closed: Int?,
  counts: List<Int>,  // for each door
  escaped: Int = 0,
  stuck: Map<Text, Int> = Map(),
  overloaded: List<Int> = [],
  instead_of: List<Int>? = none,      // the counts by width, if people were directed
  bottlenecks: List<List<Int>> = [],  // the spaces in each
}

fn Model.walk(self, closed: Int?) -> Walk {
  var walk = Walk { closed, counts: List.filled(@doors.size, 0) }
  var arrived = List.filled(outside + 1, 0)
  usable = @usable_doors(closed)
  for space in @listed_spaces() {
    ways = usable.filter(at => @doors[at].from == space)
    crowd = @load(space) + arrived[space]
    for _ in 0..crowd {
      if @next_door(ways, crowd, walk.counts) is some(door) {
        walk.counts[door] += 1
        arrived[@doors[door].to] += 1
      } else {
        walk.stuck.increment(place_name(space))
      }
    }
  }

  walk.escaped = arrived[outside]
  walk.overloaded = @over_capacity(walk.counts)
  walk
}

fn Model.over_capacity(self, counts: [Int]) -> List<Int> {
  @listed_doors().filter(door => counts[door] > @capacity(door))
}

fn Walk.passes(self) -> Bool { @overloaded.is_empty() and @stuck.is_empty() }

fn Walk.condition(self) -> Text {
  @closed.map(exit => "D{exit} unavailable") else "every exit open"
}

// Whether a door is left once the unavailable exit and the spaces with no route are set aside.
fn Model.is_usable(self, closed: Int?, door: Int) -> Bool {
  var open = copy @doors
  if closed is some(exit) { _ = open.remove(exit) }
  closed != door and can_walk(open, @doors[door].to, outside)
}

fn Model.usable_doors(self, closed: Int?) -> List<Int> {
  @listed_doors().filter(door => @is_usable(closed, door))
}

fn Model.spaces_with_routes(self, closed: Int?) -> List<Int> {
  usable = @usable_doors(closed)
  @listed_spaces().filter(space => usable.any(door => @doors[door].from == space))
}

fn Model.doors_out_of(self, closed: Int?, spaces: [Int]) -> List<Int> {
  @usable_doors(closed).filter(at => spaces.has(@doors[at].from) and not spaces.has(@doors[at].to))
}

fn Model.shortfall(self, closed: Int?, spaces: [Int]) -> Int {
  spaces.sum(space => @load(space)) - @doors_out_of(closed, spaces).sum(door => @capacity(door))
}

// Tries every set of spaces, and divides the one that's shortest of room.
fn Model.bottlenecks(self, closed: Int?) -> List<List<Int>> {
  var sets: List<List<Int>> = [[]]
  for space in @spaces_with_routes(closed) { sets += sets.map(set => set + [space]) }

  worst = sets.sorted_by(set => (-@shortfall(closed, set), set.size))[0]
  inner = @doors.filter(door => worst.has(door.from) and worst.has(door.to))
  either_way = inner + inner.map(door => Door { ..door, from: door.to, to: door.from })
  var parts = List<List<Int>>()
  for room in worst.filter(space => @is_room(space)) {
    parts.push_unique(worst.filter(space => can_walk(either_way, room, space)))
  }

  parts
}

fn change(counts: [Int], by_width: [Int]) -> Int {
  List.filled_by(counts.size, door => (counts[door] - by_width[door]).abs()).sum()
}

// The fewest and the most people that each door may carry.
data Bounds { least: List<Int>, most: List<Int> }

fn Bounds.allow(self, counts: [Int]) -> Bool {
  List
    .filled_by(counts.size, at => @least[at] <= counts[at] <= @most[at])
    .all(is_within => is_within)
}

fn Model.capacities(self) -> List<Int> { List.filled_by(@doors.size, at => @capacity(at)) }

// Each person that a door is short of its least outweighs any change.
fn Bounds.cost(self, counts: [Int], start: [Int]) -> (Int, Int) {
  (List.filled_by(counts.size, at => max(@least[at] - counts[at], 0)).sum(), change(counts, start))
}

// Adds one person by the way that adds least to the cost, which may turn others back at a door.
fn Model.add_person(
  self,
  walk: Walk,
  bounds: Bounds,
  usable: [Int],
  counts: [Int],
  room: Int,
) -> List<Int>? {
  var best = List<List<Int>?>.filled(outside + 1, none)  // the counts, if they walk to each place
  best[room] = copy counts
  for _ in 0..outside {
    for at in usable {
      door = @doors[at]
      for (from, to, step) in [(door.from, door.to, 1), (door.to, door.from, -1)] {
        var next = best[from] else continue
        next[at] += step
        is_better = best[to].map(
          known => bounds.cost(next, walk.counts) < bounds.cost(known, walk.counts)
        ) else true
        if is_better and 0 <= next[at] <= bounds.most[at] { best[to] = next }
      }
    }
  }

  best[outside]
}

// Returns the least change of any sharing that's within the bounds, if there is one.
fn Model.least_change(self, walk: Walk, bounds: Bounds) -> Int? {
  usable = @usable_doors(walk.closed)
  var counts = List.filled(@doors.size, 0)
  for room in @spaces_with_routes(walk.closed) {
    for _ in 0..@load(room) { counts = try @add_person(walk, bounds, usable, counts, room) }
  }

  if bounds.allow(counts) { change(counts, walk.counts) } else { none }
}

fn Model.is_sharing(self, closed: Int?, counts: [Int]) -> Bool {
  doors = @listed_doors()
  doors.all(at => counts[at] == 0 or @is_usable(closed, at))
    and @spaces_with_routes(closed).all(space => {
      @load(space) + doors.filter(at => @doors[at].to == space).sum(at => counts[at])
        == doors.filter(at => @doors[at].from == space).sum(at => counts[at])
    })
}

// Returns each door's exact share, rounded down and up. People are cut into so many parts that
// every division is exact.
fn Model.shares(self, closed: Int?) -> Bounds {
  usable = @usable_doors(closed)
  widths = List.filled_by(outside, space => {
    usable.filter(at => @doors[at].from == space).sum(at => @doors[at].width)
  })

  var person = 1
  for space in @spaces_with_routes(closed) { person *= widths[space] }

  var parts = List.filled(@doors.size, 0)
  for at in usable {
    space = @doors[at].from
    arrived = usable.filter(other => @doors[other].to == space).sum(other => parts[other])
    parts[at] = (@load(space) * person + arrived) / widths[space] * @doors[at].width
  }

  Bounds { least: parts.map(part => part / person), most: parts.map(part => part.ceil_div(person)) }
}

// The report doesn't give every count of a case with an exit unavailable, so this asks the program.
fn Model.program_counts(self, closed: Int?) -> List<Int> {
  site = Building.new(@plan(), @code()) catch _ { panic("the plan was accepted") }
  loads = @listed_spaces().map(space => People(@load(space)))
  listed = @listed_doors()
  trial = Trial.run(site, loads, closed.map(exit => listed.find(exit) else panic("an exit")))

  var counts = List.filled(@doors.size, 0)
  for row, at in listed { counts[at] = trial.flow.through[row] }

  counts
}

// Where a case's counts come from, in the order that README.md tries them.
type Source = first_counts | fitting_sharing | rounded_shares

fn Model.source(self, walk: Walk) -> Source {
  shares = @shares(walk.closed)
  if walk.overloaded == @over_capacity(shares.least) { return :first_counts }
  fitting = Bounds { ..shares, most: @capacities() }
  if @least_change(walk, fitting) is none { :rounded_shares } else { :fitting_sharing }
}

// In a tie any sharing will do, so this takes the program's, once it's shown to be one of the best.
fn Model.correct(self, walk: Walk) -> Walk {
  shares = @shares(walk.closed)
  bounds = match @source(walk) {
    :first_counts => return walk
    :fitting_sharing => Bounds { ..shares, most: @capacities() }
    :rounded_shares => shares
  }

  counts = @program_counts(walk.closed)
  expect @is_sharing(walk.closed, counts) and bounds.allow(counts)
  expect change(counts, walk.counts) == @least_change(walk, bounds)
  Walk { ..walk, counts, overloaded: @over_capacity(counts) }
}

// Returns the counts by width, as the report's `Directed` lines for this case amend them.
fn Walk.directed_counts(self, report: Str) -> List<Int> {
  var counts = copy @counts
  for section in report.split_text("\n\n") {
    if not section.starts_with("With {@condition()}:") { continue }
    for line in section.lines() {
      ["Directed:", door, "carries", people, ..] = line.words().list() else continue
      counts[door[1..].to_int() else panic("a door")] = people.to_int() else panic("a count")
    }
  }

  counts
}

// In a tie any sharing will do, so this takes the report's, once it's shown to be one of the best.
fn Model.direct(self, walk: Walk, report: Str) -> Walk {
  if walk.overloaded.is_empty() { return walk }
  fitting = Bounds { least: List.filled(@doors.size, 0), most: @capacities() }
  least = @least_change(walk, fitting)
    else return Walk { ..walk, bottlenecks: @bottlenecks(walk.closed) }

  counts = walk.directed_counts(report)
  expect @is_sharing(walk.closed, counts) and fitting.allow(counts)
  expect change(counts, walk.counts) == least
  Walk { ..walk, counts, overloaded: [], instead_of: walk.counts }
}

fn word(passes: Bool) -> Str {
  if passes { "pass" } else { "FAIL" }
}

fn in_brackets(items: [Text]) -> Text {
  if items.is_empty() { "" } else { " ({items.join(", ")})" }
}

fn Model.room_table(self) -> Text {
  var rows: List<List<Text>> = [["Room", "Use", "Area", "People"]]
  for room in @listed_rooms() {
    space = @spaces[room]
    rows.push([place_name(room), space.use.name, decimal(space.area), "{@load(room)}"])
  }

  rows.push(["Total", "", "", "{@listed_rooms().sum(room => @load(room))}"])
  "Room loads\n" + unicode.format_table(rows, [:left, :left, :right, :right])
}

fn Model.door_table(self, walk: Walk) -> Text {
  var rows: List<List<Text>> = [
    ["Door", "From", "To", "Width", "Capacity", "Own room", "Older", "On routes", "New"],
  ]
  for at in @listed_doors() {
    door = @doors[at]
    is_used = walk.counts[at] > 0
    passes = not walk.overloaded.has(at)
    agrees = not is_used or passes == @older_passes(at)
    rows.push([
      "D{at}",
      place_name(door.from),
      place_name(door.to),
      decimal(door.width),
      "{@capacity(at)}",
      "{@load(door.from)}",
      word(@older_passes(at)),
      "{walk.counts[at]}",
      if is_used { word(passes) } else { "unused" },
      if agrees { "" } else if passes { "cleared" } else { "overlooked" },
    ])
  }

  stairs = @listed_doors().filter(at => @doors[at].stair).map(at => "D{at}")
  stairs_line = "Stairs, at {decimal(@stair_width_per_person)} per person: {stairs.join(", ")}\n"
  "Doors, with every exit open\n"
    + unicode.format_table(rows, [:left, :left, :left, :right, :right, :right, :left, :right])
    + if stairs.is_empty() { "" } else { stairs_line }
}

fn Model.outcome(self, walk: Walk) -> Text {
  var used = List<Door>(), exits = List<Text>()
  for at in @listed_doors() {
    if walk.counts[at] > 0 { used.push(@doors[at]) }
    if @doors[at].to == outside and walk.closed != at { exits.push("D{at}: {walk.counts[at]}") }
  }

  no_route = walk.stuck.map((name, people) => "{name}: {people}")
  proviso = if walk.passes() and walk.instead_of is not none { " if directed" } else { "" }
  var text = "With {walk.condition()}: {word(walk.passes())}{proviso}\n"
  text.add("  At exits: {walk.escaped}{in_brackets(exits)}\n")
  text.add("  No route: {walk.stuck.values().sum()}{in_brackets(no_route)}\n")

  by_width = walk.instead_of else walk.counts
  for at in @listed_doors().filter(door => walk.counts[door] != by_width[door]) {
    text.add("  Directed: D{at} carries {walk.counts[at]} instead of {by_width[at]}\n")
  }

  for at in walk.overloaded {
    remark = if @older_passes(at) { " (overlooked)" } else { "" }
    rooms = @listed_rooms().filter(room => can_walk(used, room, @doors[at].from))
    text.add("  Overloaded: D{at} carries {walk.counts[at]}, capacity {@capacity(at)}{remark}\n")
    text.add("    Fed by: {rooms.map(room => place_name(room)).join(", ")}\n")
  }

  for part in walk.bottlenecks {
    rooms = part.filter(space => @is_room(space))
    doors = @doors_out_of(walk.closed, part)
    (load, capacity) = (rooms.sum(room => @load(room)), doors.sum(door => @capacity(door)))
    text.add("  Bottleneck: load {load}, capacity {capacity}, short by {load - capacity}\n")
    text.add("    Rooms: {rooms.map(room => place_name(room)).join(", ")}\n")
    text.add("    Doors: {doors.map(door => "D{door}").join(", ")}\n")
  }

  text
}

fn conditions(walks: [Walk]) -> Text { walks.map(walk => "with {walk.condition()}").join("; ") }

fn Model.overlooked(self, walks: [Walk]) -> Text {
  var lines = ""
  for at in @listed_doors() {
    found_in = walks.filter(walk => walk.overloaded.has(at))
    if @older_passes(at) and found_in.size > 0 { lines.add("  D{at}: {conditions(found_in)}\n") }
  }

  "Doors that the older check overlooked\n" + if lines.is_empty() { "  None\n" } else { lines }
}

// With every exit open, and then with each one unavailable.
fn Model.walks(self) -> List<Walk> {
  var walks: List<Walk> = [@walk(none)]
  for at in @listed_doors() {
    if @doors[at].to == outside { walks.push(@walk(at)) }
  }

  walks
}

// `directed_report` is what the command printed, if it was given `--directed`.
fn Model.expected(self, directed_report: Str? = none) -> CommandResult {
  if not @has_rooms() {
    stderr = "occupancy: plan: the plan has no rooms, so there's nobody to count\n"
    return CommandResult { exit_code: 2, stderr }
  }

  var walks = @walks().map(walk => @correct(walk))
  if directed_report is some(report) { walks = walks.map(walk => @direct(walk, report)) }

  failed = walks.filter(walk => not walk.passes())
  directed = walks.filter(walk => walk.instead_of is not none)
  var sections: List<Text> = [@room_table(), @door_table(walks[0])]
  for walk in walks { sections.push(@outcome(walk)) }

  sections.push(@overlooked(walks))
  pass = if directed.is_empty() { "pass" } else { "pass if directed {conditions(directed)}" }
  sections.push(
    if failed.is_empty() { "Result: {pass}\n" } else { "Result: FAIL {conditions(failed)}\n" }
  )
  CommandResult { exit_code: if failed.is_empty() { 0 } else { 1 }, stdout: sections.join("\n") }
}

test "the report agrees with people who walk out one at a time" (drawn: Model) with scenarios {
  // Doors are turned toward the higher number. Circular routes have their own test.
  doors = drawn.doors.filter(door => door.from != door.to).map(door => {
    Door { ..door, from: min(door.from, door.to), to: max(door.from, door.to) }
  })

  with_stairs = Model { ..drawn, doors }

  scenarios.run(main.main, autostart: false, () => {
    for model in [with_stairs.without_stairs(), with_stairs] {
      write_file("code", json.encode(model.code()))
      write_file("plan", json.encode(model.plan()))
      expect run_command("code plan") == model.expected()

      directed = run_command("--directed code plan")
      expect directed == model.expected(directed.stdout)
    }
  })
}

// Generated plans are mostly far too small or far too roomy. These have a few narrow doors.
fn crowded_model(seed: Int) -> Model {
  var rng = random.new(u64(seed)), doors = List<Door>()
  for _ in 0..9 + rng.below(4) {
    from = rng.below(outside)
    to = min(from + 1 + rng.below(4), outside)
    is_narrow = from > 0 and rng.below(3) == 0
    doors.push(Door {
      from,
      to,
      width: if is_narrow { 1 + rng.below(12) } else { 20 + rng.below(40) },
      stair: false,
    })
  }

  var spaces = [Space { area: 0, use: :office, rank: 0 }; 5]
  for at, most in [12, 12, 8, 4, 4] {
    spaces[at].area = max(rng.below(most) - 1, 0)
    spaces[at].rank = rng.below(outside)
  }

  for edit door in doors { door.stair = rng.below(3) == 0 }

  stair_width_per_person = 2 + rng.below(6)
  Model { spaces, doors, area_per_person: [1, 1], width_per_person: 3, stair_width_per_person }
}

test "directing agrees with the model in plans that have a few narrow doors" with scenarios {
  set_time_limit(120s)
  has_stairs = each(false, true)
  var reports = List<Text>()
  scenarios.run(main.main, autostart: false, () => {
    for seed in 0..1000 {
      model = if has_stairs { crowded_model(seed) } else { crowded_model(seed).without_stairs() }
      write_file("code", json.encode(model.code()))
      write_file("plan", json.encode(model.plan()))
      directed = run_command("code plan --directed")
      expect directed == model.expected(directed.stdout)
      expect run_command("--directed code plan") == directed
      reports.push(directed.stdout)
    }
  })

  // The plans reach each kind of outcome, including two bottlenecks in one case.
  for words in ["Result: pass\n", "Result: pass if directed", "Directed: ", "Bottleneck: "] {
    expect reports.count(report => report.contains(words)) >= 5
  }

  cases =
    reports.flat_map(report => report.split_text("\n\n").map(case => case.count("Bottleneck: ")))
  expect cases.any(bottlenecks => bottlenecks >= 2)
}

// The first three spaces are small rooms, and each has doors to the other two, which have exits
// that are within a person or two of their shares. So rounding often decides a verdict.
fn close_model(seed: Int) -> Model {
  var rng = random.new(u64(seed)), doors = List<Door>()
  var spaces = [Space { area: 0, use: :office, rank: 0 }; 5]
  for room in 0..3 {
    spaces[room].area = 1 + rng.below(7)
    for to in [3, 4] {
      doors.push(Door { from: room, to, width: 30 + rng.below(8), stair: false })
    }
  }

  half = spaces.sum(space => space.area) / 2
  for from in [3, 4] {
    stair = rng.below(2) == 0
    width = half * (if stair { 4 } else { 3 }) + rng.below(7)
    doors.push(Door { from, to: outside, width, stair })
  }

  for _ in 0..rng.below(4) {
    from = rng.below(outside)
    to = from + 1 + rng.below(outside - from)
    doors.push(Door { from, to, width: 1 + rng.below(30), stair: rng.below(3) == 0 })
  }

  rng.shuffle(edit doors)
  Model { spaces, doors, area_per_person: [1, 1], width_per_person: 3, stair_width_per_person: 4 }
}

test "the report agrees with the model in plans whose verdicts are close" with scenarios {
  set_time_limit(120s)
  var sources = List<Source>()
  scenarios.run(main.main, autostart: false, () => {
    for seed in 0..600 {
      model = close_model(seed)
      write_file("code", json.encode(model.code()))
      write_file("plan", json.encode(model.plan()))
      expect run_command("code plan") == model.expected()

      directed = run_command("--directed code plan")
      expect directed == model.expected(directed.stdout)
      sources += model.walks().map(walk => model.source(walk))
    }
  })

  for source in Source.all { expect sources.count(found => found == source) >= 50 }
}

test "a plan is refused exactly when it has no rooms or a door leads back to itself" (
  drawn: Model,
) {
  doors = drawn.doors.filter(door => door.from != outside)
  model = Model { ..drawn, doors }
  if not model.has_rooms() {
    expect Building.new(model.plan(), model.code()) fails :no_rooms
  } else if doors.any(door => can_walk(doors, door.to, door.from)) {
    expect Building.new(model.plan(), model.code()) fails :circular_route(_)

    // The route that's named is one that people could walk.
    _ = Building.new(model.plan(), model.code()) catch :circular_route(names) {
      for at, name in names {
        next = names[(at + 1) % names.size]
        expect doors.any(door => place_name(door.from) == name and place_name(door.to) == next)
      }
    }
  } else {
    expect Building.new(model.plan(), model.code()).doors.size == doors.size
  }
}

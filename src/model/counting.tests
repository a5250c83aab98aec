// How the slow model counts: people walk out of the plan one at a time.
import ../building { Building }
import ../older { People }
import ../trials { Trial }
import ./plans { Door, Model, can_walk, outside, place_name }

// Whether the first counts keep this door within its capacity, as the crowd divides between `ways`.
fn Model.is_spared(self, door: Int, ways: [Int], crowd: Int) -> Bool {
  crowd <= ways.sum(at => @capacity(at))
    and crowd * @doors[door].width / ways.sum(at => @doors[at].width) <= @capacity(door)
}

// Returns the door that the next person in a crowd takes.
fn Model.next_door(self, ways: [Int], crowd: Int, counts: [Int]) -> Int? {
  choices = ways.filter(at => counts[at] < @capacity(at) or not @is_spared(at, ways, crowd))
  choices.min_by(at => F64(counts[at] + 1) / F64(@doors[at].width))
}

pub data Walk {
  closed: Int?,
  counts: List<Int>,  // for each door
  escaped: Int = 0,
  stuck: Map<Text, Int> = Map(),
  overloaded: List<Int> = [],
  instead_of: List<Int>? = none,      // the counts by width, if people were directed
  bottlenecks: List<List<Int>> = [],  // the spaces in each
}

fn Model.walk(self, closed: Int?) -> Walk {
  var walk = Walk { closed, counts: List.filled(@doors.size, 0) }
  var arrived = List.filled(outside + 1, 0)
  usable = @usable_doors(closed)
  for space in @listed_spaces() {
    ways = usable.filter(at => @doors[at].from == space)
    crowd = @load(space) + arrived[space]
    for _ in 0..crowd {
      if @next_door(ways, crowd, walk.counts) is some(door) {
        walk.counts[door] += 1
        arrived[@doors[door].to] += 1
      } else {
        walk.stuck.increment(place_name(space))
      }
    }
  }

  walk.escaped = arrived[outside]
  walk.overloaded = @over_capacity(walk.counts)
  walk
}

fn Model.over_capacity(self, counts: [Int]) -> List<Int> {
  @listed_doors().filter(door => counts[door] > @capacity(door))
}

pub fn Walk.passes(self) -> Bool { @overloaded.is_empty() and @stuck.is_empty() }

pub fn Walk.condition(self) -> Text {
  @closed.map(exit => "D{exit} unavailable") else "every exit open"
}

fn Model.shortfall(self, closed: Int?, spaces: [Int]) -> Int {
  spaces.sum(space => @load(space)) - @doors_out_of(closed, spaces).sum(door => @capacity(door))
}

// Tries every set of spaces, and divides the one that's shortest of room.
fn Model.bottlenecks(self, closed: Int?) -> List<List<Int>> {
  var sets: List<List<Int>> = [[]]
  for space in @spaces_with_routes(closed) { sets += sets.map(set => set + [space]) }

  worst = sets.sorted_by(set => (-@shortfall(closed, set), set.size))[0]
  inner = @doors.filter(door => worst.has(door.from) and worst.has(door.to))
  either_way = inner + inner.map(door => Door { ..door, from: door.to, to: door.from })
  var parts = List<List<Int>>()
  for room in worst.filter(space => @is_room(space)) {
    parts.push_unique(worst.filter(space => can_walk(either_way, room, space)))
  }

  parts
}

fn change(counts: [Int], by_width: [Int]) -> Int {
  List.filled_by(counts.size, door => (counts[door] - by_width[door]).abs()).sum()
}

// The fewest and the most people that each door may carry.
data Bounds { least: List<Int>, most: List<Int> }

fn Bounds.allow(self, counts: [Int]) -> Bool {
  List
    .filled_by(counts.size, at => @least[at] <= counts[at] <= @most[at])
    .all(is_within => is_within)
}

fn Model.capacities(self) -> List<Int> { List.filled_by(@doors.size, at => @capacity(at)) }

// Each person that a door is short of its least outweighs any change.
fn Bounds.cost(self, counts: [Int], start: [Int]) -> (Int, Int) {
  (List.filled_by(counts.size, at => max(@least[at] - counts[at], 0)).sum(), change(counts, start))
}

// Adds one person by the way that adds least to the cost, which may turn others back at a door.
fn Model.add_person(
  self,
  walk: Walk,
  bounds: Bounds,
  usable: [Int],
  counts: [Int],
  room: Int,
) -> List<Int>? {
  var best = List<List<Int>?>.filled(outside + 1, none)  // the counts, if they walk to each place
  best[room] = copy counts
  for _ in 0..outside {
    for at in usable {
      door = @doors[at]
      for (from, to, step) in [(door.from, door.to, 1), (door.to, door.from, -1)] {
        var next = best[from] else continue
        next[at] += step
        is_better = best[to].map(
          known => bounds.cost(next, walk.counts) < bounds.cost(known, walk.counts)
        ) else true
        if is_better and 0 <= next[at] <= bounds.most[at] { best[to] = next }
      }
    }
  }

  best[outside]
}

// Returns the least change of any sharing that's within the bounds, if there is one.
fn Model.least_change(self, walk: Walk, bounds: Bounds) -> Int? {
  usable = @usable_doors(walk.closed)
  var counts = List.filled(@doors.size, 0)
  for room in @spaces_with_routes(walk.closed) {
    for _ in 0..@load(room) { counts = try @add_person(walk, bounds, usable, counts, room) }
  }

  if bounds.allow(counts) { change(counts, walk.counts) } else { none }
}

fn Model.is_sharing(self, closed: Int?, counts: [Int]) -> Bool {
  doors = @listed_doors()
  doors.all(at => counts[at] == 0 or @is_usable(closed, at))
    and @spaces_with_routes(closed).all(space => {
      @load(space) + doors.filter(at => @doors[at].to == space).sum(at => counts[at])
        == doors.filter(at => @doors[at].from == space).sum(at => counts[at])
    })
}

// Returns each door's exact share, rounded down and up. People are cut into so many parts that
// every division is exact.
fn Model.shares(self, closed: Int?) -> Bounds {
  usable = @usable_doors(closed)
  widths = List.filled_by(outside, space => {
    usable.filter(at => @doors[at].from == space).sum(at => @doors[at].width)
  })

  var person = 1
  for space in @spaces_with_routes(closed) { person *= widths[space] }

  var parts = List.filled(@doors.size, 0)
  for at in usable {
    space = @doors[at].from
    arrived = usable.filter(other => @doors[other].to == space).sum(other => parts[other])
    parts[at] = (@load(space) * person + arrived) / widths[space] * @doors[at].width
  }

  Bounds { least: parts.map(part => part / person), most: parts.map(part => part.ceil_div(person)) }
}

// The report doesn't give every count of a case with an exit unavailable, so this asks the program.
fn Model.program_counts(self, closed: Int?) -> List<Int> {
  site = Building.new(@plan(), @code()) catch _ { panic("the plan was accepted") }
  loads = @listed_spaces().map(space => People(@load(space)))
  listed = @listed_doors()
  trial = Trial.run(site, loads, closed.map(exit => listed.find(exit) else panic("an exit")))

  var counts = List.filled(@doors.size, 0)
  for row, at in listed { counts[at] = trial.flow.through[row] }

  counts
}

// Where a case's counts come from, in the order that README.md tries them.
pub type Source = first_counts | fitting_sharing | rounded_shares

fn Model.source(self, walk: Walk) -> Source {
  shares = @shares(walk.closed)
  if walk.overloaded == @over_capacity(shares.least) { return :first_counts }
  fitting = Bounds { ..shares, most: @capacities() }
  if @least_change(walk, fitting) is none { :rounded_shares } else { :fitting_sharing }
}

// In a tie any sharing will do, so this takes the program's, once it's shown to be one of the best.
fn Model.correct(self, walk: Walk) -> Walk {
  shares = @shares(walk.closed)
  bounds = match @source(walk) {
    :first_counts => return walk
    :fitting_sharing => Bounds { ..shares, most: @capacities() }
    :rounded_shares => shares
  }

  counts = @program_counts(walk.closed)
  expect @is_sharing(walk.closed, counts) and bounds.allow(counts)
  expect change(counts, walk.counts) == @least_change(walk, bounds)
  Walk { ..walk, counts, overloaded: @over_capacity(counts) }
}

// Returns the counts by width, as the report's `Directed` lines for this case amend them.
fn Walk.directed_counts(self, report: Str) -> List<Int> {
  var counts = copy @counts
  for section in report.split_text("\n\n") {
    if not section.starts_with("With {@condition()}:") { continue }
    for line in section.lines() {
      ["Directed:", door, "carries", people, ..] = line.words().list() else continue
      counts[door[1..].to_int() else panic("a door")] = people.to_int() else panic("a count")
    }
  }

  counts
}

// In a tie any sharing will do, so this takes the report's, once it's shown to be one of the best.
fn Model.direct(self, walk: Walk, report: Str) -> Walk {
  if walk.overloaded.is_empty() { return walk }
  fitting = Bounds { least: List.filled(@doors.size, 0), most: @capacities() }
  least = @least_change(walk, fitting)
    else return Walk { ..walk, bottlenecks: @bottlenecks(walk.closed) }

  counts = walk.directed_counts(report)
  expect @is_sharing(walk.closed, counts) and fitting.allow(counts)
  expect change(counts, walk.counts) == least
  Walk { ..walk, counts, overloaded: [], instead_of: walk.counts }
}

// The first counts with every exit open, and then with each one unavailable.
fn Model.first_walks(self) -> List<Walk> {
  var walks: List<Walk> = [@walk(none)]
  for at in @listed_doors() {
    if @doors[at].to == outside { walks.push(@walk(at)) }
  }

  walks
}

// Returns how each case ends. `directed_report` is what the command printed, if it was given
// `--directed`.
pub fn final_walks(model: Model, directed_report: Str?) -> List<Walk> {
  by_width = model.first_walks().map(walk => model.correct(walk))
  report = directed_report else return by_width
  by_width.map(walk => model.direct(walk, report))
}

pub fn sources(model: Model) -> List<Source> { model.first_walks().map(walk => model.source(walk)) }

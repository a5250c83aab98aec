// The sections of the printed report.
import unicode
import ./bottlenecks { Bottleneck }
import ./building { Building }
import ./inputs { Measure }
import ./older { People, Survey }
import ./trials { Findings, Trial, Verdict }

fn plain(measure: Measure) -> Text { measure.text().without_trailing_zeros() }

fn pass_or_fail(passes: Bool) -> Str {
  if passes { "pass" } else { "FAIL" }
}

table verdict_word(verdict: Verdict) -> Str {
  :wide_enough => "pass"
  :overloaded  => "FAIL"
  :unused      => "unused"
}

table heading_word(passes: Bool, is_directed: Bool) -> Str {
  true  | false => "pass"
  true  | true  => "pass if directed"
  false | _     => "FAIL"
}

pub fn room_loads(site: Building, loads: [People]) -> Text {
  var rows: List<List<Text>> = [["Room", "Use", "Area", "People"]]
  for at, space in site.spaces {
    room = space.room else continue
    rows.push([space.name, room.use, plain(room.area), "{loads[at]}"])
  }

  rows.push(["Total", "", "", "{loads.sum()}"])
  "Room loads\n" + unicode.format_table(rows, [:left, :left, :right, :right])
}

// Sets the two verdicts on each door side by side, each after the crowd that it's based on.
pub fn verdicts(site: Building, survey: Survey, trial: Trial) -> Text {
  new_verdicts = trial.verdicts()
  var rows: List<List<Text>> = [
    ["Door", "From", "To", "Width", "Capacity", "Own room", "Older", "On routes", "New"],
  ]
  for at, door in site.doors {
    rows.push([
      door.name,
      site.name_of(door.from),
      site.name_of(door.to),
      plain(door.width),
      "{site.capacity(door)}",
      "{survey.loads[door.from]}",
      pass_or_fail(survey.doors_pass[at]),
      "{trial.flow.through[at]}",
      verdict_word(new_verdicts[at]),
      trials.difference(survey.doors_pass[at], new_verdicts[at])?.name else "",
    ])
  }

  "\nDoors, with every exit open\n"
    + unicode.format_table(rows, [:left, :left, :left, :right, :right, :right, :left, :right])
    + stairs_line(site)
}

// Every stair has the code's one stair factor. There's no line if there are no stairs.
fn stairs_line(site: Building) -> Text {
  stairs = site.doors.filter(door => door.stair_factor is not none)
  factor = stairs.first()?.stair_factor else return ""
  "Stairs, at {plain(factor)} per person: {stairs.map(stair => stair.name).join(", ")}\n"
}

// Says where everyone ends up, which doors are directed or overloaded, and names any bottlenecks.
pub fn outcome(site: Building, survey: Survey, trial: Trial) -> Text {
  var at_exits = List<(Str, People)>(), no_route = List<(Str, People)>()
  for exit in site.exits() {
    if trial.closed != exit {
      at_exits.push((site.doors[exit].name, trial.flow.through[exit]))
    }
  }

  for space, people in trial.flow.remaining {
    if people > 0 { no_route.push((site.name_of(space), people)) }
  }

  var text =
    "\nWith {condition(site, trial.closed)}: {heading_word(trial.passes(), trial.is_directed())}\n"
  text.add("  At exits: {head_count(at_exits)}\n")
  text.add("  No route: {head_count(no_route)}\n")

  if trial.instead_of is some(by_width) {
    for at, people in trial.flow.through {
      if people == by_width[at] { continue }
      text.add("  Directed: {site.doors[at].name} carries {people} instead of {by_width[at]}\n")
    }
  }

  for overload in trial.overloads {
    door = site.doors[overload.door]
    people = trial.flow.through[overload.door]
    difference = trials.difference(survey.doors_pass[overload.door], :overloaded)
    remark = difference.map(found => " ({found.name})") else ""
    text.add("  Overloaded: {door.name} carries {people}, capacity {site.capacity(door)}{remark}\n")
    text.add("    Fed by: {overload.fed_by.map(room => site.name_of(room)).join(", ")}\n")
  }

  for bottleneck in trial.bottlenecks { text.add(describe(site, bottleneck)) }

  text
}

fn describe(site: Building, bottleneck: Bottleneck) -> Text {
  (load, capacity) = (bottleneck.load, bottleneck.capacity)
  rooms = bottleneck.spaces.filter(space => site.spaces[space].room is not none)
  "  Bottleneck: load {load}, capacity {capacity}, short by {load - capacity}\n"
    + "    Rooms: {rooms.map(room => site.name_of(room)).join(", ")}\n"
    + "    Doors: {bottleneck.doors.map(door => site.doors[door].name).join(", ")}\n"
}

fn condition(site: Building, closed: Size?) -> Text {
  if closed is some(exit) { "{site.doors[exit].name} unavailable" } else { "every exit open" }
}

// As in "12 (Front: 7, Back: 5)".
fn head_count(places: [(Str, People)]) -> Text {
  if places.is_empty() { return "0" }
  parts = places.map(((name, people)) => "{name}: {people}")
  "{places.sum(((_, people)) => people)} ({parts.join(", ")})"
}

pub fn summary(site: Building, findings: Findings) -> Text {
  var text = "\nDoors that the older check overlooked\n"
  if findings.overlooked_in.all(closures => closures.is_empty()) { text.add("  None\n") }
  for door, closures in findings.overlooked_in {
    if closures.is_empty() { continue }
    text.add("  {site.doors[door].name}: {conditions(site, closures)}\n")
  }

  result = if not findings.failed.is_empty() {
    "FAIL {conditions(site, findings.failed)}"
  } else if not findings.directed.is_empty() {
    "pass if directed {conditions(site, findings.directed)}"
  } else {
    "pass"
  }

  text + "\nResult: {result}\n"
}

fn conditions(site: Building, closures: [Size?]) -> Text {
  closures.map(closed => "with {condition(site, closed)}").join("; ")
}

// Compares the command with a slow model, in which people walk out of the plan one at a time.
import json
import server/scenarios { CommandResult }
import ../building { Building }
import ../command
import ./counting { Source }
import ./makers { close_model, crowded_model }
import ./plans { Door, Model, can_walk, outside, place_name }
import ./printing

fn run(model: Model, arguments: Str) -> CommandResult {
  command.run(json.encode(model.plan()), json.encode(model.code()), arguments)
}

// Expects the command to give the model's report and exit code, and returns them.
fn expect_agreement(model: Model, arguments: Str) -> CommandResult {
  ran = run(model, arguments)
  directed_report: Str? = if arguments.contains("--directed") { ran.stdout } else { none }
  expect ran == printing.expected(model, directed_report)
  ran
}

test "the report agrees with people who walk out one at a time" (drawn: Model) with scenarios {
  // Doors are turned toward the higher number. Circular routes have their own test.
  doors = drawn.doors.filter(door => door.from != door.to).map(door => {
    Door { ..door, from: min(door.from, door.to), to: max(door.from, door.to) }
  })

  with_stairs = Model { ..drawn, doors }
  for model in [with_stairs.without_stairs(), with_stairs] {
    _ = expect_agreement(model, "code plan")
    _ = expect_agreement(model, "--directed code plan")
  }
}

test "directing agrees with the model in plans that have a few narrow doors" with scenarios {
  set_time_limit(120s)
  has_stairs = each(false, true)
  var reports = List<Text>()
  for seed in 0..1000 {
    model = if has_stairs { crowded_model(seed) } else { crowded_model(seed).without_stairs() }
    directed = expect_agreement(model, "code plan --directed")
    expect run(model, "--directed code plan") == directed
    reports.push(directed.stdout)
  }

  // The plans reach each kind of outcome, including two bottlenecks in one case.
  for words in ["Result: pass\n", "Result: pass if directed", "Directed: ", "Bottleneck: "] {
    expect reports.count(report => report.contains(words)) >= 5
  }

  cases =
    reports.flat_map(report => report.split_text("\n\n").map(case => case.count("Bottleneck: ")))
  expect cases.any(bottlenecks => bottlenecks >= 2)
}

test "the report agrees with the model in plans whose verdicts are close" with scenarios {
  set_time_limit(120s)
  var sources = List<Source>()
  for seed in 0..600 {
    model = close_model(seed)
    _ = expect_agreement(model, "code plan")
    _ = expect_agreement(model, "--directed code plan")
    sources += counting.sources(model)
  }

  for source in Source.all { expect sources.count(found => found == source) >= 50 }
}

test "a plan is refused exactly when it has no rooms or a door leads back to itself" (
  drawn: Model,
) {
  doors = drawn.doors.filter(door => door.from != outside)
  model = Model { ..drawn, doors }
  if not model.has_rooms() {
    expect Building.new(model.plan(), model.code()) fails :no_rooms
  } else if doors.any(door => can_walk(doors, door.to, door.from)) {
    expect Building.new(model.plan(), model.code()) fails :circular_route(_)

    // The route that's named is one that people could walk.
    _ = Building.new(model.plan(), model.code()) catch :circular_route(names) {
      for at, name in names {
        next = names[(at + 1) % names.size]
        expect doors.any(door => place_name(door.from) == name and place_name(door.to) == next)
      }
    }
  } else {
    expect Building.new(model.plan(), model.code()).doors.size == doors.size
  }
}

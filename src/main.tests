// What the command accepts and refuses, and what it does if Python fails. A test of what a report
// says goes in reports/, under its topic.
import glue
import sim
import server/scenarios { CommandResult }
import ./command { example_code, example_plan }
import ./older { Older }

fn refused(message: Str) -> CommandResult {
  CommandResult { exit_code: 2, stderr: "occupancy: {message}\n" }
}

test "a file that can't be used is named, and nothing is reported" with scenarios {
  expect command.run(example_plan, example_code, arguments: "code lost")
    == refused("lost: no such file or folder")

  no_area = `{"rooms": [{"name": "A", "use": "office", "area": 0}], "doors": []}`
  expect command.run(no_area, example_code) == refused("plan: rooms[0].area: must be above 0")

  expect command.run(example_plan, code: "\{\"width_per_person\": 5,\n oops")
    == refused("code: must be JSON, but has a syntax error at line 2, column 2")
}

test "a circular route is refused" with scenarios {
  plan = example_plan.replace(`"to": "outside", "width": 1100`, `"to": "Hall", "width": 1100`)
  expect command.run(plan, example_code) == refused("plan: circular route: Lobby -> Hall -> Lobby")
}

test "a circular route is refused even if no room leads to it" with scenarios {
  plan = `
    {"rooms": [{"name": "Hall", "use": "hall", "area": 100}],
     "corridors": ["North", "South"],
     "doors": [{"name": "Front", "from": "Hall", "to": "outside", "width": 900},
               {"name": "Back", "from": "Hall", "to": "outside", "width": 900},
               {"name": "Link", "from": "North", "to": "South", "width": 900},
               {"name": "Return", "from": "South", "to": "North", "width": 900}]}
    `
  expect command.run(plan) == refused("plan: circular route: South -> North -> South")
}

test "a plan with no rooms is refused" with scenarios {
  front = `{"name": "Front", "from": "Lobby", "to": "outside", "width": 900}`
  plan = each(
    `{"rooms": [], "doors": []}`,
    `{"rooms": [], "corridors": ["Lobby"], "doors": [` + front + "]}",
    `{"rooms": [], "doors": [` + front + "]}",
  )
  expect command.run(plan) == refused("plan: the plan has no rooms, so there's nobody to count")
}

test "a plan with a stair can't be checked without a stair factor" with scenarios {
  expect command.run(command.offices_with_stairs)
    == refused(`plan: stair "Lower flight": the code has no stair_width_per_person`)
}

test "a misspelled stair is refused, and not taken for a door" with scenarios {
  plan = `
    {"rooms": [{"name": "Hall", "use": "hall", "area": 150}],
     "corridors": [],
     "doors": [{"name": "Front", "from": "Hall", "to": "outside", "width": 900},
               {"name": "Steps", "from": "Hall", "to": "outside", "width": 900, "stairs": true}]}
    `
  expect command.run(plan, command.code_with_stairs("7.6"))
    == refused("plan: doors[1].stairs: line 4: stairs isn't allowed here. Did you mean stair?")
}

test "a space at the end of a name doesn't make a second exit" with scenarios {
  plan = `
    {"rooms": [{"name": "Hall", "use": "hall", "area": 150}],
     "doors": [{"name": "Front", "from": "Hall", "to": "outside", "width": 900},
               {"name": "Front ", "from": "Hall", "to": "outside", "width": 900}]}
    `
  expect command.run(plan) == refused("plan: doors[1].name: can't begin or end with a space")
}

const hall_with_two_exits = `
  {"rooms": [{"name": "Hall, east", "use": "hall", "area": 150}],
   "corridors": ["Lobby"],
   "doors": [{"name": "Front door", "from": "Hall, east", "to": "outside", "width": 900},
             {"name": "Back door", "from": "Hall, east", "to": "outside", "width": 750}]}
  `

test "a name with a space at either end is refused, wherever it is" with scenarios {
  (place, field, name) = each(
    ("rooms[0].name", "", "Hall, east"),
    ("rooms[0].use", "", "hall"),
    ("corridors[0]", "", "Lobby"),
    ("doors[0].name", "", "Front door"),
    ("doors[0].from", `"from": `, "Hall, east"),
    ("doors[0].to", "", "outside"),
  )
  (spaced, reason) = each(
    ("{name} ", "can't begin or end with a space"),
    ("\u{a0}{name}", "can't begin or end with a space"),
    ("  ", "can't be blank"),
  )
  plan = hall_with_two_exits.replace("{field}\"{name}\"", "{field}\"{spaced}\"")
  expect command.run(plan) == refused("plan: {place}: {reason}")
}

test "spaces and commas inside a name are fine" with scenarios {
  stdout = """
    Room loads
    Room        Use   Area  People
    Hall, east  hall   150     150
    Total                      150

    Doors, with every exit open
    Door        From        To       Width  Capacity  Own room  Older  On routes  New
    Front door  Hall, east  outside    900       180       150  pass          82  pass
    Back door   Hall, east  outside    750       150       150  pass          68  pass

    With every exit open: pass
      At exits: 150 (Front door: 82, Back door: 68)
      No route: 0

    With Front door unavailable: pass
      At exits: 150 (Back door: 150)
      No route: 0

    With Back door unavailable: pass
      At exits: 150 (Front door: 150)
      No route: 0

    Doors that the older check overlooked
      None

    Result: pass

    """
  expect command.run(hall_with_two_exits) == CommandResult { exit_code: 0, stdout }
}

type Broken {}

Broken is Older {
  fn check(
    self,
    _spaces: [building.Space],
    _doors: [building.Door],
    _per_person: inputs.Measure,
  ) -> Survey {
    fail glue.LibraryError { message: "out of order" }
  }
}

test "nothing is reported if the older module fails" with scenarios, Older = Broken {} {
  expect command.run(example_plan, example_code) == refused("the older module failed: out of order")
}

// A call to a foreign module panics if its process is killed or runs out of memory.
type Crashing {}

Crashing is Older {
  fn check(
    self,
    _spaces: [building.Space],
    _doors: [building.Door],
    _per_person: inputs.Measure,
  ) -> Survey {
    panic("the library's process ended")
  }
}

test "there's no verdict if Python's process dies" with scenarios, Older = Crashing {} {
  sim.allow_panics(1)
  ran = command.run(example_plan, example_code)
  expect ran.exit_code == 2 and ran.stdout == ""
  expect ran.stderr.contains("occupancy: the older module crashed")
}

test "nothing is reported if the older module's answer can't be used" with scenarios {
  Older.check.answer_next(Survey { loads: [], doors_pass: [] })
  expect command.run(example_plan, example_code)
    == refused("the older module didn't give one answer for each room and door")
}

test "a building doesn't pass if the older module counts nobody in it" with scenarios {
  Older.check.answer_next(Survey { loads: [0, 0], doors_pass: [true, true] })
  expect command.run(hall_with_two_exits) == refused("the older module counted nobody in any room")
}

test "a command line with no plan isn't a pass" with scenarios {
  ran = command.run(example_plan, example_code, arguments: "code")
  expect ran.exit_code == 2 and ran.stdout == "" and ran.stderr.contains("PLAN")
}

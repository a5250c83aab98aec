// Reports that follow people along their routes, and compare the two verdicts on each door.
import server/scenarios { CommandResult }
import ../command { example_code, example_plan, example_report }

test "the example's report" with scenarios {
  expect command.run(example_plan, example_code)
    == CommandResult { exit_code: 1, stdout: example_report.utf8_lossy() }
}

test "a room with no doors is still checked, and its people have no route" with scenarios {
  stdout = """
    Room loads
    Room   Use   Area  People
    Hall   hall   0.5       1
    Total                   1

    Doors, with every exit open
    Door  From  To  Width  Capacity  Own room  Older  On routes  New

    With every exit open: FAIL
      At exits: 0
      No route: 1 (Hall: 1)

    Doors that the older check overlooked
      None

    Result: FAIL with every exit open

    """
  expect command.run(`{"rooms": [{"name": "Hall", "use": "hall", "area": 0.5}], "doors": []}`)
    == CommandResult { exit_code: 1, stdout }
}

test "a building passes only if it can do without any one exit" with scenarios {
  room = `"rooms": [{"name": "A", "use": "office", "area": 1000}]`
  front = `{"name": "Front", "from": "A", "to": "outside", "width": 500}`
  back = `{"name": "Back", "from": "A", "to": "outside", "width": 500}`
  two_exits = command.run("\{{room}, \"doors\": [{front}, {back}]}", example_code)
  expect two_exits.exit_code == 0
  expect two_exits.stdout.ends_with("overlooked\n  None\n\nResult: pass\n")

  one_exit = command.run("\{{room}, \"doors\": [{front}]}", example_code)
  expect one_exit.exit_code == 1
  expect one_exit.stdout.contains(
    "With Front unavailable: FAIL\n  At exits: 0\n  No route: 100 (A: 100)\n"
  )
  expect one_exit.stdout.ends_with("\nResult: FAIL with Front unavailable\n")
}

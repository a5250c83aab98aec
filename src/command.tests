// How a test runs the whole command: the real main and the real Python, on a simulated machine.
import server/scenarios { CommandResult, run_command }
import ./main

pub const example_code: [u8] = embed "../example/code.json"
pub const example_plan: [u8] = embed "../example/centre.json"
pub const example_report: [u8] = embed "../example/centre.txt"

// A hall's area is its load, an office's is ten times its load, and a person needs a width of 5.
const factors = `"area_per_person": {"hall": 1, "office": 10}, "width_per_person": 5`
const plain_code: Text = "\{{factors}}"

pub fn code_with_stairs(factor: Str) -> Text {
  "\{{factors}, \"stair_width_per_person\": {factor}}"
}

pub const offices_with_stairs = `
  {"rooms": [{"name": "Top office", "use": "office", "area": 800},
             {"name": "Mid office", "use": "office", "area": 640}],
   "corridors": ["Landing", "Lobby"],
   "doors": [{"name": "Lower flight", "from": "Landing", "to": "Lobby", "width": 1100,
              "stair": true},
             {"name": "Upper flight", "from": "Top office", "to": "Landing", "width": 1100,
              "stair": true},
             {"name": "Mid door", "from": "Mid office", "to": "Landing", "width": 850,
              "stair": false},
             {"name": "Front", "from": "Lobby", "to": "outside", "width": 1200},
             {"name": "Back", "from": "Lobby", "to": "outside", "width": 1200}]}
  `

// Runs the command with two files, which are named "code" and "plan".
pub fn run(plan: [u8], code: [u8] = plain_code, arguments: Str = "code plan") -> CommandResult {
  var ran: CommandResult? = none
  scenarios.run(main.main, autostart: false, files: [("code", code), ("plan", plan)], () => {
    ran = run_command(arguments)
  })

  ran else panic("the scene always runs")
}

// The parts of a report: its two tables, each case, the overlooked doors and the result.
pub fn sections(ran: CommandResult) -> List<Str> { ran.stdout.split_text("\n\n").list() }

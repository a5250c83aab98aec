// How a test runs the whole command: the real main and the real Python, on a simulated machine.
import server/scenarios { CommandResult, run_command }
import ./main

pub const example_code: [u8] = embed "../example/code.json"
pub const example_plan: [u8] = embed "../example/centre.json"
pub const example_report: [u8] = embed "../example/centre.txt"

// A hall's area is its load, an office's is ten times its load, and a person needs a width of 5.
const factors = `"area_per_person": {"hall": 1, "office": 10}, "width_per_person": 5`
const plain_code: Text = "\{{factors}}"

pub fn code_with_stairs(factor: Str) -> Text {
  "\{{factors}, \"stair_width_per_person\": {factor}}"
}

// Runs the command with two files, which are named "code" and "plan".
pub fn run(plan: [u8], code: [u8] = plain_code, arguments: Str = "code plan") -> CommandResult {
  var ran: CommandResult? = none
  scenarios.run(main.main, autostart: false, files: [("code", code), ("plan", plan)], () => {
    ran = run_command(arguments)
  })

  ran else panic("the scene always runs")
}

// The parts of a report: its two tables, each case, the overlooked doors and the result.
pub fn sections(ran: CommandResult) -> List<Str> { ran.stdout.split_text("\n\n").list() }

// occupancy [--directed] CODE PLAN
//
// Reads an inspector's code and a building's plan, and prints the report on that building.
import cli
import glue
import io
import json
import system
import ./building { Building }
import ./inputs { Code, Plan }
import ./older { Survey }
import ./report
import ./trials { Findings, Trial }

// Checks each door of a building against everyone who passes through it on the way out.
data Options {
  code: cli.File,  // a JSON file of the factors in your code
  plan: cli.File,  // a JSON file of the rooms, corridors and doors
  directed: Bool,  // direct crowds that don't fit, or else say where the building is too small
}

Options is cli.Cli { code as "CODE", plan as "PLAN" }

type NotChecked { reason: Text }

fn read_input<T: Owned>(file: cli.File, parse: fn([u8]) -> T fails json.Error) -> T {
  source = io.read(file.path()) catch e { fail NotChecked { reason: e.unquoted() } }
  parse(source) catch e {
    place = if e.path.is_empty() { "" } else { "{e.path}: " }
    fail NotChecked { reason: "{file}: {place}{e.reason}" }
  }
}

// Returns whether the building passes.
fn run(options: Options) -> Bool {
  // The building is made from the plan and the code just as they were read.
  claim before Building.new(given_plan, given_code) {
    last Plan.read returned given_plan and last Code.read returned given_code
  }

  // Rule 10: What's inspected is that building, with Python's answer about it.
  claim before inspect(inspected, given, _) {
    last Building.new returned built
      and built == inspected
      and last older.survey(asked) returned answer
      and asked == inspected
      and answer == given
  }

  claim if succeeds { last inspect returned passes and passes == result }

  // Rule 11: **There's no verdict unless at least one person was counted.**
  claim before inspect(_, given, _) { given.loads.sum() >= 1 }

  claim before inspect(_, _, may_direct) { may_direct == options.directed }

  code = read_input(options.code, source => Code.read(source))
  plan = read_input(options.plan, source => Plan.read(source))
  site = Building.new(plan, code) catch refusal {
    fail NotChecked { reason: "{options.plan}: {refusal.message()}" }
  }

  survey = older.survey(site) catch e {
    fail match e {
      older.SurveyError(problem) => NotChecked { reason: problem.message }
      glue.LibraryError(problem) => NotChecked {
        reason: "the older module failed: {problem.message}",
      }
    }
  }

  inspect(site, survey, options.directed)
}

// Prints the report, and returns whether the building passes.
fn inspect(site: Building, survey: Survey, may_direct: Bool) -> Bool {
  // **It passes exactly when every trial does,** with every exit open and with each unavailable.
  claim if succeeds {
    result
      == (Trial.run(site, survey.loads, none, may_direct).passes()
        and every at, door in site.doors {
          door.to != site.spaces.size or Trial.run(site, survey.loads, at, may_direct).passes()
        })
  }

  // **The summary is given exactly the overlooked doors,** each with the trials that show it.
  claim before report.summary(_, found) {
    found.overlooked_in.size == site.doors.size and every door, closures in found.overlooked_in {
      closures.has(none)
          == Trial.run(site, survey.loads, none, may_direct).shows_overlooked(survey, door)
        and every at, exit in site.doors {
          closures.has(at)
            == (exit.to == site.spaces.size
              and Trial.run(site, survey.loads, at, may_direct).shows_overlooked(survey, door))
        }
    }
  }

  all_open = Trial.run(site, survey.loads, none, may_direct)
  print(report.room_loads(site, survey.loads))
  print(report.verdicts(site, survey, all_open))
  print(report.outcome(site, survey, all_open))

  var findings = Findings.new(site)
  findings.add(all_open, survey)
  exits = site.exits()
  for done, exit in exits {
    invariant findings.failed.is_empty()
      == (all_open.passes()
        and every i in 0..done { Trial.run(site, survey.loads, exits[i], may_direct).passes() })
    invariant every door, closures in findings.overlooked_in {
      closures.has(none) == all_open.shows_overlooked(survey, door)
        and every at in 0..site.doors.size {
          closures.has(at)
            == (exits[..done].has(at)
              and Trial.run(site, survey.loads, at, may_direct).shows_overlooked(survey, door))
        }
    }

    trial = Trial.run(site, survey.loads, exit, may_direct)
    print(report.outcome(site, survey, trial))
    findings.add(trial, survey)
  }

  print(report.summary(site, findings))
  findings.failed.is_empty()
}

fn print(section: Str) {
  io.write_stdout(section) catch e { fail NotChecked { reason: "the report is incomplete: {e}" } }
}

fn main() -> u8 {
  // **The exit code is the building's verdict,** or 2 if there isn't one.
  claim if run returned true { result == 0 }
  claim if run returned false { result == 1 }
  claim if run failed _ { result == 2 }
  claim run called or cli.read failed _

  options = cli.read<Options>("occupancy") catch e { return cli.report(e) }
  passes = run(options) catch e {
    return io.report(2, "occupancy: {system.unquoted_line(e.reason)}")
  }

  if passes { 0 } else { 1 }
}

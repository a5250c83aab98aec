// What the older Python module, older/occupancy.py, says of a building. older.py answers the port.
import glue
import tasks
import ./building { Building, Door, Space }
import ./inputs { Measure }

pub type People = Int where it >= 0

pub data Survey {
  loads: List<People>,     // for each space
  doors_pass: List<Bool>,  // for each door
}

pub port Older {
  check(spaces: [Space], doors: [Door], width_per_person: Measure) readonly -> Survey
    fails glue.LibraryError
}

pub table SurveyError | message: Str {
  crashed             | "the older module crashed, or gave an answer that can't be used"
  wrong_size          | "the older module didn't give one answer for each room and door"
  nobody_counted      | "the older module counted nobody in any room"
  too_many_people     | "the rooms hold more people than can be counted"
}

// Nothing is proved about the Python, so its answer is checked for what later steps rely on.
pub fn survey(site: Building) -> Survey {
  claim if succeeds {
    result.loads.size == site.spaces.size and result.doors_pass.size == site.doors.size
  }

  claim if succeeds { 1 <= result.loads.sum() <= Int.max_value() }

  // Rule 10: **The loads and the older verdicts are Python's,** about this building, unchanged.
  claim before Older.check(spaces, doors, width_per_person) {
    spaces == site.spaces and doors == site.doors and width_per_person == site.width_per_person
  }

  claim if succeeds { Older.check returned result }

  // The call panics if Python's process dies, or if its answer doesn't fit a Survey.
  answer = tasks.isolated(
    () => Older.check(site.spaces, site.doors, site.width_per_person)
  ) catch tasks.StopReport(_) {
    fail SurveyError.crashed
  }

  if answer.loads.size != site.spaces.size or answer.doors_pass.size != site.doors.size {
    fail SurveyError.wrong_size
  }

  var total = 0
  for load in answer.loads {
    total = total.checked_add(load) else fail SurveyError.too_many_people
  }

  // Every building has a room, whose load is rounded up, so only a fault in the Python gives 0.
  if total == 0 { fail SurveyError.nobody_counted }

  answer
}

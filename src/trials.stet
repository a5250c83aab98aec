// One run of the new check, and how its verdicts compare with the older ones.
import ./building { Building }
import ./evacuation { Evacuation }
import ./older { People }
import ./overloads { Overload }

pub data Trial { flow: Evacuation, overloads: List<Overload> }

pub fn Trial.run(site: Building, loads: [People]) -> Trial {
  flow = evacuation.evacuate(site, loads, List.filled(site.doors.size, true))
  Trial { overloads: overloads.find(site, loads, flow), flow }
}

pub fn Trial.passes(self) -> Bool {
  @overloads.is_empty() and @flow.remaining.all(people => people == 0)
}

// A door that nobody takes, such as one into a dead end, hasn't been shown to be wide enough.
pub type Verdict = wide_enough | overloaded | unused

// Returns the new verdict on each door.
pub fn Trial.verdicts(self) -> List<Verdict> {
  var verdicts =
    @flow.through.map(people => if people == 0 { Verdict.unused } else { Verdict.wide_enough })
  for overload in @overloads { verdicts[overload.door] = :overloaded }

  verdicts
}

pub type Difference = overlooked | cleared

pub table difference(older_passes: Bool, verdict: Verdict) -> Difference? {
  true  | :overloaded  => :overlooked
  false | :wide_enough => :cleared
  _     | _            => none
}

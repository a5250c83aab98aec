// One run of the new check, which README.md calls a case, and how its verdicts compare with the
// older ones.
import ./bottlenecks { Bottleneck }
import ./building { Building }
import ./directing
import ./evacuation { Evacuation }
import ./first_counts
import ./older { People, Survey }
import ./overloads { Overload }
import ./rounding
import ./routes
import ./shares
import ./sharings { is_fitting_sharing, is_nearest }

pub data Trial {
  closed: Size?,  // the exit that's unavailable, if any
  flow: Evacuation,
  overloads: List<Overload>,
  instead_of: List<People>?,      // each door's count by width, if people were directed
  bottlenecks: List<Bottleneck>,  // if directing was tried, and no sharing fits
}

// The rules are numbered as in NOTES.md.
pub fn Trial.run(
  site: Building,
  loads: [People],
  closed: Size? = none,
  may_direct: Bool = false,
) -> Trial {
  spec open = open_doors(site, closed)
  spec first = first_counts.find(site, loads, open)
  spec rounded = shares.rounded(site, loads, open)
  spec by_width = rounding.split_by_width(site, loads, open)

  // Rule 1: **Nobody is lost or invented.**
  claim result.closed == closed and sharings.is_sharing(result.flow, site, loads, open)

  // Rule 2: **Every overloaded door is reported,** and names the rooms feeding it.
  claim overloads.are_listed(result.overloads, site, loads, result.flow)

  // Rule 3: **A stair is held to the stair factor.**
  claim every at, door in site.doors {
    if door.stair_factor is some(factor)
        and result.flow.through[at] * factor.units > door.width.units {
      not result.passes() and result.is_overloaded(at)
    }
  }

  // Rule 4: **Verdicts follow the exact shares.**
  claim every at, door in site.doors {
    if shares.exact(site, loads, open, at).is_at_most(site.spec_capacity(door)) {
      not result.is_overloaded(at)
    }
  }

  claim result.is_directed() or every at, door in site.doors {
    if shares.exact(site, loads, open, at).is_at_least(site.spec_capacity(door) + 1) {
      not result.passes() and result.is_overloaded(at)
    }
  }

  // Rule 5: **Rounding up overloads a door only as a last resort.**
  claim every overload in result.overloads {
    rounding.is_too_narrow(site, site.doors[overload.door], rounded[overload.door])
      or rounding.none_fits_with_shares(site, loads, open, rounded)
  }

  // Rule 6: **Directing has to be asked for, and never overloads a door.** It isn't tried if the
  // split by width fits.
  claim if not may_direct or sharings.fits(by_width, site) {
    not result.is_directed() and result.bottlenecks.is_empty()
  }

  claim if result.is_directed() {
    sharings.fits(result.flow, site) and result.bottlenecks.is_empty()
  }

  // Rule 7: **With `--directed`, a door is overloaded only if no sharing fits.**
  claim if may_direct and result.overloads.size > 0 {
    sharings.none_fits(site, loads, open) and result.bottlenecks.size > 0
  }

  claim every bottleneck in result.bottlenecks { bottleneck.is_real(site, loads, open) }

  // The counts are the split by width, or if directed, the nearest to it that fit.
  claim if result.instead_of is some(counts) {
    counts == by_width.through
      and is_nearest(result.flow, by_width, other => is_fitting_sharing(other, site, loads, open))
  } else {
    result.flow == by_width
  }

  // So where the first counts stand, all that `first_counts.find` claims holds here too.
  claim if rounding.may_stand(first, site, rounded) { result.is_directed() or result.flow == first }

  // It passes exactly when the counts fit and every occupied room has a route, so a pass never
  // leaves anyone inside.
  claim result.passes()
    == (sharings.fits(result.flow, site) and every space, load in loads {
      load == 0 or routes.leads_to(site, open, space, site.spaces.size)
    })

  claim if result.passes() {
    evacuation.entering(site, result.flow.through, site.spaces.size) == loads.sum()
  }

  is_open = open_doors(site, closed)
  var flow = rounding.split_by_width(site, loads, is_open), instead_of: List<People>? = none
  var too_small = List<Bottleneck>()
  if may_direct and directing.is_needed(site, flow) {
    match directing.find(site, loads, is_open, flow) {
      :directed(sharing) => instead_of = replace(edit flow, sharing).through
      :too_small(found) => too_small = found
    }
  }

  Trial {
    closed,
    overloads: overloads.find(site, loads, flow),
    flow,
    instead_of,
    bottlenecks: too_small,
  }
}

fn open_doors(site: Building, closed: Size?) -> List<Bool> {
  claim result.size == site.doors.size
  claim every door, is_open in result { is_open == (closed != door) }

  List.filled_by(site.doors.size, door => closed != door)
}

pub fn Trial.passes(self) -> Bool {
  @overloads.is_empty() and @flow.remaining.all(people => people == 0)
}

pub fn Trial.is_directed(self) -> Bool { @instead_of is not none }

spec fn Trial.is_overloaded(self, door: Int) -> Bool {
  @overloads.any(overload => overload.door == door)
}

// A door that nobody takes, such as one into a dead end, hasn't been shown to be wide enough.
pub type Verdict = wide_enough | overloaded | unused

// Returns the new verdict on each door.
pub fn Trial.verdicts(self) -> List<Verdict> {
  claim result.size == @flow.through.size
  claim every door, verdict in result {
    verdict
      == if @is_overloaded(door) {
        Verdict.overloaded
      } else if @flow.through[door] == 0 {
        Verdict.unused
      } else {
        Verdict.wide_enough
      }
  }

  var verdicts =
    @flow.through.map(people => if people == 0 { Verdict.unused } else { Verdict.wide_enough })
  for overload in @overloads { verdicts[overload.door] = :overloaded }

  verdicts
}

pub type Difference = overlooked | cleared

pub table difference(older_passes: Bool, verdict: Verdict) -> Difference? {
  true  | :overloaded  => :overlooked
  false | :wide_enough => :cleared
  _     | _            => none
}

// Whether the older check passes a door that's overloaded in this trial.
pub spec fn Trial.shows_overlooked(self, survey: Survey, door: Int) -> Bool {
  survey.doors_pass.get(door) == true and @is_overloaded(door)
}

// What the trials have found so far. The trials themselves aren't kept, since their lists of rooms
// can be far larger than the plan.
pub data Findings {
  failed: List<Size?>,               // the `closed` of each trial that failed
  directed: List<Size?>,             // the same, for each in which people were directed
  overlooked_in: List<List<Size?>>,  // the same, for each door that was overlooked
}

pub fn Findings.new(site: Building) -> Findings {
  Findings { failed: [], directed: [], overlooked_in: List.filled(site.doors.size, List<Size?>()) }
}

pub fn Findings.add(edit self, trial: Trial, survey: Survey) {
  claim @failed == if trial.passes() { old @failed } else { old @failed + [trial.closed] }
  claim @directed
    == if trial.is_directed() { old @directed + [trial.closed] } else { old @directed }
  claim @overlooked_in.size == (old @overlooked_in).size
  claim every door, closures in @overlooked_in {
    closures
      == if trial.shows_overlooked(survey, door) {
        (old @overlooked_in)[door] + [trial.closed]
      } else {
        (old @overlooked_in)[door]
      }
  }

  if not trial.passes() { @failed.push(trial.closed) }
  if trial.is_directed() { @directed.push(trial.closed) }
  for door, verdict in trial.verdicts() {
    if difference(survey.doors_pass[door], verdict) == :overlooked {
      @overlooked_in[door].push(trial.closed)
    }
  }
}
